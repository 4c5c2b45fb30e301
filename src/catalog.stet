// What the operator has declared about the host: what it may be asked, and what it may say.
import json { Json }
import ./shape { Shape }

pub type Effect = harmless | changes

// `effect` has no default, since taking a change for harmless would send it twice.
pub data QuestionEntry { request: Text, effect: Effect }

// The catalog as it's written in the operator's file.
pub data CatalogFile is Json { questions: List<QuestionEntry> }

type Kind { request: Shape, effect: Effect }

pub type Catalog { kinds: List<Kind> }

// A line from a clerk that the catalog allows.
pub data Request { text: List<u8>, effect: Effect }

pub fn compile(file: CatalogFile) -> Catalog fails shape.BadShape {
  Catalog { kinds: file.questions.map(entry => compile_kind(entry)) }
}

fn compile_kind(entry: QuestionEntry) -> Kind fails shape.BadShape {
  Kind { request: shape.parse(entry.request), effect: entry.effect }
}

// Returns none if the line isn't a declared question. If it fits several entries, it's harmless
// only if all of them are, so the order of the entries doesn't matter.
pub fn Catalog.request(self, line: [u8]) -> Request? {
  kinds = @kinds.filter(kind => kind.request.fits(line))
  if kinds.is_empty() or line.trim().is_empty() { return none }
  effect: Effect = if kinds.any(kind => kind.effect is :changes) { :changes } else { :harmless }
  Request { text: line, effect }
}
