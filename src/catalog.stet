// What the operator has declared about the host: what it may be asked, and what it may say.
import json { Json }
import ./shape { BadShape, Shape }

pub type Effect = harmless | changes

// `effect` has no default, since taking a change for harmless would send it twice.
pub data QuestionEntry { request: Text, effect: Effect, replies: Replies }

pub type Replies = List<Text> where not it.is_empty(), "can't be empty"
pub data EchoEntry { request: Text, reply: Text }

// The catalog as it's written in the operator's file.
pub data CatalogFile is Json {
  echo: EchoEntry,
  notices: List<Text> = [],
  questions: List<QuestionEntry>,
}

const marker_name = "marker"
const marker_word = "\{{marker_name}}"

type Kind { request: Shape, effect: Effect, replies: List<Shape> }

pub type Catalog {
  echo_template: Text,
  echo_request: Shape,
  echo_reply: Shape,
  notices: List<Shape>,
  kinds: List<Kind>,
}

// A line from a clerk that the catalog allows, with the shapes that its reply may have.
pub data Request { text: List<u8>, effect: Effect, replies: List<Shape> }

pub fn Request.accepts(self, reply: [u8]) -> Bool { @replies.any(shape => shape.fits(reply)) }

spec fn are_parsed_from(shapes: [Shape], texts: [Text]) -> Bool {
  shapes.size == texts.size and every at, text in texts {
    shape.parse(text) returns parsed and identical(shapes[at], parsed)
  }
}

pub fn compile(file: CatalogFile) -> Catalog fails BadShape {
  // Each question keeps the effect that the operator gave it, and none is left out.
  claim if succeeds {
    result.kinds.size == file.questions.size and every at, entry in file.questions {
      result.kinds[at].effect == entry.effect
        and shape.parse(entry.request) returns request
        and identical(result.kinds[at].request, request)
    }
  }

  // No reply or notice is left out or made up. Either could make a wrong matching seem certain.
  claim if succeeds {
    are_parsed_from(result.notices, file.notices) and every at, entry in file.questions {
      are_parsed_from(result.kinds[at].replies, entry.replies)
    }
  }

  Catalog {
    echo_template: file.echo.request,
    echo_request: compile_echo(file.echo.request),
    echo_reply: compile_echo(file.echo.reply),
    notices: file.notices.map(text => shape.parse(text)),
    kinds: file.questions.map(entry => compile_kind(entry)),
  }
}

fn compile_echo(text: Str) -> Shape fails BadShape {
  echo = shape.parse(text)
  [name] = echo.names() else fail BadShape { shape: text, problem: "it needs one {marker_word}" }
  if name != marker_name {
    fail BadShape { shape: text, problem: "it needs {marker_word}" }
  }

  echo
}

fn compile_kind(entry: QuestionEntry) -> Kind fails BadShape {
  request = shape.parse(entry.request)
  replies = entry.replies.map(text => {
    reply = shape.parse(text)
    if reply.names().first_where(name => not request.names().has(name)) is some(name) {
      fail BadShape { shape: text, problem: "its request has no word named {name}" }
    }

    reply
  })

  Kind { request, effect: entry.effect, replies }
}

// Returns none if the line isn't a declared question in ASCII, or is an echo request, which only
// the relay may send. If it fits several entries, it may get the reply of any of them, and is
// harmless only if all of them are.
pub fn Catalog.request(self, line: [u8]) -> Request? {
  claim (result is not none)
    == ((any kind in @kinds { kind.request.fits(line) })
      and line.is_ascii()
      and not @echo_request.fits(line))

  // A line that any entry calls a change is never taken for harmless, and no other is a change.
  claim if result is some(request) {
    (request.effect is :changes)
      == any kind in @kinds { kind.effect is :changes and kind.request.fits(line) }
  }

  // The host is to get the clerk's own text, and no second request can hide in it.
  claim if result is some(request) { request.text == line and shape.is_one_line(request.text) }

  // A host that drops each byte's top bit reads that same text.
  claim if result is some(request) {
    every byte in request.text { byte % 128 == byte }
  }

  // Its reply may have any shape that's declared for it. Without one, another question could seem
  // to be the only one that a reply fits.
  claim if result is some(request) {
    every kind in @kinds {
      if kind.request.fits(line) {
        every reply in kind.replies { request.replies.has(reply.narrowed(kind.request, line)) }
      }
    }
  }

  // It takes no other shape, such as that of a different question's reply.
  claim if result is some(request) {
    every accepted in request.replies {
      any kind in @kinds {
        kind.request.fits(line)
          and any reply in kind.replies { accepted == reply.narrowed(kind.request, line) }
      }
    }
  }

  kinds = @kinds.filter(kind => kind.request.fits(line))
  if kinds.is_empty() or not line.is_ascii() or @echo_request.fits(line) { return none }
  Request {
    text: line,
    effect: if kinds.any(kind => kind.effect is :changes) { :changes } else { :harmless },
    replies: kinds.flat_map(kind => kind.replies.map(reply => reply.narrowed(kind.request, line))),
  }
}

pub fn Catalog.echo_of(self, marker: Str) -> Text { @echo_template.replace(marker_word, marker) }

// Returns the word that's in the marker's place, if the line has an echo's shape.
pub fn Catalog.echoed_word(self, line: [u8]) -> List<u8>? {
  if @echo_reply.fits(line) { @echo_reply.word_for(marker_name, line) } else { none }
}

// What a line from the host can be, going by its shape alone.
pub type Reading = reply | notice | reply_or_notice | undeclared

pub fn Catalog.reading(self, line: [u8]) -> Reading {
  // A line counts as a reply just if it has a reply's shape, and can't be a notice.
  claim (result is :reply)
    == ((any kind in @kinds {
      any reply in kind.replies { reply.fits(line) }
    }) and every notice in @notices { not notice.fits(line) })

  claim if result is :reply { shape.is_one_line(line) }

  fits_reply = @kinds.any(kind => kind.replies.any(reply => reply.fits(line)))
  reading_of(fits_reply, @notices.any(notice => notice.fits(line)))
}

table reading_of(fits_reply: Bool, fits_notice: Bool) -> Reading {
  true  | false => :reply
  false | true  => :notice
  true  | true  => :reply_or_notice
  false | false => :undeclared
}
