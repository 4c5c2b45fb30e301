// The declared form of a line, such as `FLT {flight} GATE # ...`. Lines are compared word by word,
// and ASCII case is ignored, since an old host may repeat a clerk's words in capitals.

type Word = exact(List<u8>) | named(Text) | number | anything

pub type Shape { words: List<Word>, allows_more: Bool }

pub data BadShape { shape: Text, problem: Text }

BadShape is Shown {
  fn text(self) -> LogLine { "the shape {@shape} is wrong: {@problem}" }
}

pub fn parse(text: Str) -> Shape fails BadShape {
  if has_control_byte(text) {
    fail BadShape { shape: text, problem: "it has a control character" }
  }

  var parts = text.words().list()
  if parts.is_empty() { fail BadShape { shape: text, problem: "it's empty" } }
  allows_more = parts.last() == "..."
  if allows_more { _ = parts.pop() }

  var words = List<Word>()
  for part in parts {
    word = parse_word(part) else fail BadShape { shape: text, problem: "{part} can't stand there" }
    if word is :named(_) and words.has(word) {
      fail BadShape { shape: text, problem: "it has {part} twice" }
    }

    words.push(word)
  }

  Shape { words, allows_more }
}

fn parse_word(part: Str) -> Word? {
  if part == "*" { return :anything }
  if part == "#" { return :number }
  if part == "..." { return none }
  if not part.has('{') and not part.has('}') { return :exact(copy part.bytes) }
  name = try (try part.strip_prefix(`{`)).strip_suffix(`}`)
  if name.is_empty() or name.has('{') or name.has('}') { none } else { :named(name) }
}

// A line with a control byte fits no shape. With a CR inside, it could pass for two lines.
pub fn has_control_byte(line: [u8]) -> Bool {
  line.any(byte => byte < ' ' and byte != '\t' or byte == 127)
}

// Whether the other end would take these bytes for one line of text, whatever it ends lines with.
pub spec fn is_one_line(text: [u8]) -> Bool {
  every byte in text { byte != '\n' and byte != '\r' }
}

fn Word.fits(self, word: [u8]) -> Bool {
  match self {
    :exact(expected) => word.equals_no_case_ascii(expected)
    :number => word.all(byte => byte.is_digit())
    :named(_) | :anything => true
  }
}

// A blank line fits no shape, not even `...`.
pub fn Shape.fits(self, line: [u8]) -> Bool {
  spec words = line.word_list()
  claim result
    == (words.size > 0
      and not has_control_byte(line)
      and (words.size == @words.size or (@allows_more and words.size > @words.size))
      and every at in 0..@words.size { @words[at].fits(words[at]) })
  claim if result { is_one_line(line) }

  var count = 0
  for word in line.words() {
    invariant count <= @words.size and count <= words.size and _rest.remaining() == words[count..]
    invariant every at in 0..count { @words[at].fits(words[at]) }

    expected = @words.get(count) else return @allows_more and not has_control_byte(line)
    if not expected.fits(word) { return false }
    count += 1
  }

  count > 0 and count == @words.size and not has_control_byte(line)
}

pub fn Shape.names(self) -> List<Text> {
  @words.filter_map(word => if word is :named(name) { some(copy name) } else { none })
}

// Returns the word that stands for `name` in a line that fits, or none if there's no such name.
pub fn Shape.word_for(self, name: Str, line: [u8]) -> List<u8>? {
  copy try line.words().get(try @words.find(:named(name)))
}

// Narrows a reply's shape to one request: each name has to be the word that the clerk gave for it.
pub fn Shape.narrowed(self, request: Shape, line: [u8]) -> Shape {
  var narrow = copy self
  for edit word in narrow.words {
    if word is :named(name) and request.word_for(name, line) is some(given) { word = :exact(given) }
  }

  narrow
}
