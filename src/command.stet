// The commands that a clerk can give a relay that keeps a ledger.
import ./catalog { Catalog, Request }
import ./shape

const max_reference_size = 32

// A clerk's name for a change. It's kept in capitals, so that case is ignored.
pub type Reference = Text
  where 1 <= it.size <= max_reference_size
    and it.bytes.all(byte => byte is 'A'..='Z' | '0'..='9' | '-')

// `request` is none unless the catalog allows these words as a change. They may still be a repeat
// from before the catalog was changed, which only the ledger can tell.
pub data Once { reference: Reference, words: List<u8>, request: Request? }

pub type Command =
  | once(Once)
  | outcome(Reference)
  | doubt(Int)
  | checked(Reference)
  | cancel(Reference)

pub fn is_command(line: [u8]) -> Bool {
  line.words().first() is some(word) and word.equals_no_case_ascii("RELAY")
}

// Returns none unless the line is a well-formed command.
pub fn parse(catalog: Catalog, line: [u8]) -> Command? {
  // The catalog never makes a `RELAY ONCE` malformed.
  claim if split_once(line) is some((reference, words)) {
    result is some(:once(once)) and once.reference == reference and once.words == words
  }

  claim if result is some(:once(once)) {
    (once.request is not none)
      == (catalog.request(once.words) is some(request) and request.effect is :changes)
  }

  if split_once(line) is some((reference, words)) {
    return :once(Once { reference, request: change_in(catalog, words), words })
  }

  match (try in_capitals(line)).words().list() {
    ["RELAY", "OUTCOME", word] => :outcome(try Reference.of(word))
    ["RELAY", "DOUBT", word] => :doubt(try parse_position(word))
    ["RELAY", "CHECKED", word] => :checked(try Reference.of(word))
    ["RELAY", "CANCEL", word] => :cancel(try Reference.of(word))
    else => none
  }
}

fn change_in(catalog: Catalog, words: [u8]) -> Request? {
  request = try catalog.request(words)
  if request.effect is :changes { request } else { none }
}

// Returns the reference and the words of a `RELAY ONCE`.
fn split_once(line: [u8]) -> (Reference, List<u8>)? {
  text = try in_capitals(line)
  ["RELAY", "ONCE", word, ..] = text.words().list() else return none
  (try Reference.of(word), copy after_words(line, 3))
}

fn in_capitals(line: [u8]) -> Text? {
  if shape.has_control_byte(line) { none } else { line.upper_ascii().into_text() }
}

fn parse_position(word: Str) -> Int? {
  if not word.bytes.all(byte => byte.is_digit()) { return none }
  position = word.to_int() else Int.max_value()  // Either is past the end of any list.
  if position >= 1 { position } else { none }
}

fn after_words(line: [u8], count: Size) -> [u8] {
  var rest = line.trim_start()
  for _ in 0..count {
    rest = rest[(rest.find_where(byte => byte.is_space()) else rest.size)..].trim_start()
  }

  rest
}
