import random
import ./helpers { airline, request }

fn attempts_of(questions: [Str]) -> List<Attempt> {
  List.filled_by(questions.size, at => {
    Attempt { question: at, number: 1, request: request(questions[at]) }
  })
}

fn Line.hear_now(edit self, text: Str) -> Heard { @hear(airline(), text, Clock.monotonic()) }

fn ready_line() -> Line {
  var line = Line(airline(), "M", 10s, Clock.monotonic())
  _ = line.take_output()
  _ = line.hear_now("ECHO M1")
  line
}

// Returns a line that has just sent these questions. Its next marker was M2.
fn asking(questions: [Str]) -> Line {
  var line = ready_line()
  line.send_batch(airline(), attempts_of(questions), Clock.monotonic())
  line
}

fn show(verdicts: [Verdict]) -> List<Text> {
  verdicts.map(verdict => verdict.reply?.utf8_lossy() else "-")
}

// Returns the reply of each question that these lines settle, or "-" if it gets none.
fn Line.hear_all(edit self, said: Str) -> List<Text> {
  var shown = List<Text>()
  for text in said.split('|') {
    if @hear_now(text) is :settled(verdicts) | :no_matching(verdicts) {
      shown.append(show(verdicts))
    }
  }

  shown
}

fn outcome(questions: [Str], said: Str) -> List<Text> {
  var line = asking(questions)
  line.hear_all(said)
}

test "a new line ignores what's left from an earlier call" {
  var line = Line(airline(), "M", 10s, Clock.monotonic())
  expect encode(line.take_output()) == "ECHO M1\n"
  expect line.hear_now("12 SEATS") == :stray
  expect line.hear_now("ECHO OLD1") == :set_aside(:undeclared)
  expect not line.is_ready()
  _ = line.hear_now("echo m1")
  expect line.is_ready()
}

test "first tries share a marker, and a change or a retry has its own" {
  var line = ready_line()
  var batch = attempts_of(["SEATS A", "SEATS B", "BOOK C ANN", "SEATS D", "SEATS E", "SEATS F"])
  batch[5].number = 2
  line.send_batch(airline(), batch, Clock.monotonic())
  expect encode(line.take_output()).utf8_lossy().replace("\n", "|")
    == "SEATS A|SEATS B|ECHO M2|BOOK C ANN|ECHO M3|SEATS D|SEATS E|ECHO M4|SEATS F|ECHO M5|"
  expect encode(line.take_output()) == ""
}

test "replies are held until the marker, and notices are passed over" {
  var line = asking(["SEATS A", "SEATS B"])
  expect line.hear_all("NOTICE HI|1 SEATS|@#!|2 SEATS") == []
  expect line.hear_all("ECHO M2") == ["1 SEATS", "2 SEATS"]
  expect line.is_ready()
}

test "a skipped reply puts in doubt only those that look like it" {
  expect outcome(["SEATS A", "SEATS B", "STATUS C"], "2 SEATS|FLT C LATE|ECHO M2")
    == ["-", "-", "FLT C LATE"]
  expect outcome(["SEATS A", "STATUS C", "SEATS B"], "FLT C LATE|2 SEATS|ECHO M2")
    == ["-", "FLT C LATE", "2 SEATS"]
  expect outcome(["STATUS A", "STATUS B"], "FLT B LATE|ECHO M2") == ["-", "FLT B LATE"]
}

test "a line that may be a notice is never delivered" {
  expect outcome(["STATUS A"], "FLT A DIVERTED|ECHO M2") == ["-"]
  expect outcome(["STATUS A"], "FLT A DIVERTED|FLT A LATE|ECHO M2") == ["FLT A LATE"]
}

test "a skipped marker joins two stretches" {
  bookings = ["BOOK A ANN", "BOOK A BOB"]
  expect outcome(bookings, "BOOKED X|FULL|ECHO M3") == ["BOOKED X", "FULL"]
  expect outcome(bookings, "FULL|ECHO M3") == ["-", "-"]
  expect outcome(bookings, "ECHO M2|FULL|ECHO M3") == ["-", "FULL"]
}

test "nothing in a stretch is delivered if no matching fits it" {
  extra = each("2 SEATS", "FLT A LATE", "2 SEATS|3 SEATS|4 SEATS|5 SEATS")
  expect outcome(["SEATS A", "BOOK A ANN"], "1 SEATS|{extra}|ECHO M2|FULL|ECHO M3") == ["-", "FULL"]
}

test "a line that closes delivers what's certain so far" {
  var line = asking(["BOOK A ANN", "SEATS A", "SEATS B"])
  _ = line.hear_all("BOOKED X|1 SEATS")
  expect show(line.close()) == ["BOOKED X", "-", "-"]
}

test "a line that closes delivers nothing if no matching fits" {
  var line = asking(["BOOK A ANN"])
  _ = line.hear_all(each("1 SEATS", "BOOKED X|BOOKED Y", "BOOKED X|FULL|FULL|FULL"))
  expect show(line.close()) == ["-"]
}

test "a flood of replies spoils only its own stretch" {
  var line = asking(["SEATS A"])
  expect line.hear_all("{"1 SEATS|".repeat(100)}ECHO M2") == ["-"]
  line.send_batch(airline(), attempts_of(["SEATS B"]), Clock.monotonic())
  expect line.hear_all("2 SEATS|ECHO M3") == ["2 SEATS"]
}

test "only this line's prefix and a number make a marker" {
  var line = asking(["SEATS A"])
  expect line.hear_now(each("ECHO X2", "ECHO XM2", "ECHO M", "ECHO M2X", "ECHO M2 X", "SAID M2"))
    == :set_aside(:undeclared)
}

test "after an echo that's out of order, nothing is delivered" {
  var line = asking(["SEATS A"])
  _ = line.hear_all("1 SEATS")
  expect line.hear_now(each("ECHO M1", "ECHO M3")) == :out_of_order
  expect show(line.close()) == ["-"]
}

test "the echo of a spare probe settles none of the next batch" {
  var line = asking(["SEATS A"])
  expect line.take_alarm(airline(), line.next_alarm_at()) == :probe
  expect line.hear_all("1 SEATS|ECHO M2") == ["1 SEATS"]
  line.send_batch(airline(), attempts_of(["SEATS B"]), Clock.monotonic())
  expect line.hear_all("ECHO M3") == [] and not line.is_ready()
  expect line.hear_all("2 SEATS|ECHO M4") == ["2 SEATS"]
}

// Has the line ask for seats once for each text, which the host says before it echoes.
fn Line.ask_each(edit self, said: [Str]) {
  for text in said {
    @send_batch(airline(), attempts_of(["SEATS A"]), Clock.monotonic())
    if not text.is_empty() { _ = @hear_all(text) }
    _ = @hear_now("ECHO M{@markers_sent}")
  }
}

test "a line is silent after three questions with nothing but echoes and notices" {
  var line = ready_line()
  said = each("", "NOTICE HI", "@#!", "FLT B DIVERTED")
  line.ask_each(["1 SEATS", said, said])
  expect not line.is_silent()
  line.ask_each([said])
  expect line.is_silent()
}

test "it's questions that count toward silence, and not echoes" {
  var line = asking(["SEATS A", "SEATS B"])
  for _ in 0..3 { _ = line.take_alarm(airline(), line.next_alarm_at()) }
  _ = line.hear_all("ECHO M2|ECHO M3|ECHO M4")
  expect not line.is_silent()

  line = asking(["SEATS A", "SEATS B", "SEATS C"])
  _ = line.hear_all("ECHO M2")
  expect line.is_silent()
}

test "a reply of any kind starts the count again" {
  var line = ready_line()
  line.ask_each(["", ""])
  if each(false, true) {
    line.ask_each([each("1 SEATS", "FULL")])
  } else {
    _ = line.hear_now("FULL")
  }

  line.ask_each(["", ""])
  expect not line.is_silent()
  line.ask_each([""])
  expect line.is_silent()
}

test "a silence ends just with something that may be a reply to an open question" {
  var line = ready_line()
  line.ask_each(["", "", ""])
  _ = line.hear_now("FLT A LATE")
  line.send_batch(airline(), attempts_of(["STATUS A"]), Clock.monotonic())
  _ = line.hear_all("NOTICE HI|@#!|1 SEATS|FLT B LATE|FLT B DIVERTED")
  expect line.is_silent()
  _ = line.hear_now(each("FLT A LATE", "FLT A DIVERTED", "NO SUCH FLIGHT"))
  expect not line.is_silent()
}

// A slow model, from the spec's words. It lists every way to explain all that the host said, with
// notices and markers included, and shares no code with the line.

type Asked = seats | status_a | status_b | booking
type Sent = question(Asked) | marker(Text)

table Asked.line(self) -> Str {
  :seats    => "SEATS A"
  :status_a => "STATUS A"
  :status_b => "STATUS B"
  :booking  => "BOOK A ANN"
}

fn may_answer(sent: Sent, text: Str) -> Bool {
  match sent {
    :marker(echo) => text == echo
    :question(_) if text == "NO SUCH FLIGHT" => true
    :question(:seats) => text.ends_with("SEATS")
    :question(:status_a) => text.starts_with("FLT A")
    :question(:status_b) => text.starts_with("FLT B")
    :question(:booking) => text.starts_with("BOOKED")
  }
}

// Each matching gives each of the host's lines a position in `sent`, or none for a notice.
fn all_matchings(sent: [Sent], said: [Text], from: Int) -> List<List<Int?>> {
  text = said.first() else return [[]]
  var found = List<List<Int?>>()
  if text.starts_with("NOTICE") or text.contains("DIVERTED") or text == "@#!" {
    for rest in all_matchings(sent, said[1..], from) { found.push([none] + rest) }
  }

  for at in from..sent.size {
    if not may_answer(sent[at], text) { continue }
    for rest in all_matchings(sent, said[1..], at + 1) { found.push([some(at)] + rest) }
  }

  found
}

fn model_outcome(sent: [Sent], said: [Text], matchings: [List<Int?>]) -> List<Text> {
  var shown = List<Text>()
  for at, entry in sent {
    if entry is :marker(_) { continue }
    certain = List.filled_by(said.size, i => i).first_where(i => matchings.all(m => m[i] == at))
    shown.push(if certain is some(i) { copy said[i] } else { "-" })
  }

  shown
}

// Returns what a host might say to one request: perhaps a notice, and then perhaps its reply.
fn some_response(sent: Sent, serial: Int, edit rng: random.Rng) -> List<Text> {
  var said = List<Text>()
  if rng.below(4) == 0 {
    said.push(["NOTICE HI", "FLT A DIVERTED", "@#!"][rng.below(3)])
  }

  if rng.below(4) == 0 { return said }
  said.push(match sent {
    :marker(echo) => copy echo
    :question(_) if rng.below(4) == 0 => "NO SUCH FLIGHT"
    :question(:seats) => "{serial} SEATS"
    :question(:status_a) => if rng.below(4) == 0 { "FLT A DIVERTED" } else { "FLT A GATE {serial}" }
    :question(:status_b) => "FLT B GATE {serial}"
    :question(:booking) => "BOOKED X{serial}"
  })

  said
}

test "a line delivers exactly the replies that all matchings agree on" (seed: u32) {
  var rng = random.new(seed)
  for _ in 0..20 {
    asked = List.filled_by(1 + rng.below(8), _ => Asked.all[rng.below(4)])
    var line = asking(asked.map(each => each.line()))
    sent: List<Sent> = encode(line.take_output()).utf8_lossy().lines().map(text => {
      kind = Asked.all.first_where(each => each.line() == text) else return Sent.marker(text)
      Sent.question(kind)
    })

    var said = List<Text>()
    for serial, entry in sent { said.append(some_response(entry, serial, edit rng)) }
    delivered = line.hear_all(said.join("|")) + show(line.close())
    matchings = all_matchings(sent, said, 0)
    expect not matchings.is_empty()
    expect delivered == model_outcome(sent, said, matchings)
  }
}
