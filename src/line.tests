import ./helpers { airline, request }

fn attempts_of(questions: [Str]) -> List<Attempt> {
  List.filled_by(questions.size, at => {
    Attempt { question: at, number: 1, request: request(questions[at]) }
  })
}

fn Line.hear_now(edit self, text: Str) -> Heard { @hear(airline(), text, Clock.monotonic()) }

fn ready_line() -> Line {
  var line = Line(airline(), "M", 10s, Clock.monotonic())
  _ = line.take_output()
  _ = line.hear_now("ECHO M1")
  line
}

// Returns a line that has just sent these questions. Its next marker was M2.
fn asking(questions: [Str]) -> Line {
  var line = ready_line()
  line.send_batch(airline(), attempts_of(questions), Clock.monotonic())
  line
}

fn show(verdicts: [Verdict]) -> List<Text> {
  verdicts.map(verdict => verdict.reply?.utf8_lossy() else "-")
}

// Returns the reply of each question that these lines settle, or "-" if it gets none.
fn Line.hear_all(edit self, said: Str) -> List<Text> {
  var shown = List<Text>()
  for text in said.split('|') {
    if @hear_now(text) is :settled(verdicts) | :no_matching(verdicts) {
      shown.append(show(verdicts))
    }
  }

  shown
}

fn outcome(questions: [Str], said: Str) -> List<Text> {
  var line = asking(questions)
  line.hear_all(said)
}

test "a new line ignores what's left from an earlier call" {
  var line = Line(airline(), "M", 10s, Clock.monotonic())
  expect line.take_output() == "ECHO M1\n"
  expect line.hear_now("12 SEATS") == :stray
  expect line.hear_now("ECHO OLD1") == :set_aside(:undeclared)
  expect not line.is_ready()
  _ = line.hear_now("echo m1")
  expect line.is_ready()
}

test "first tries share a marker, and a change or a retry has its own" {
  var line = ready_line()
  var batch = attempts_of(["SEATS A", "SEATS B", "BOOK C ANN", "SEATS D", "SEATS E", "SEATS F"])
  batch[5].number = 2
  line.send_batch(airline(), batch, Clock.monotonic())
  expect line.take_output().utf8_lossy().replace("\n", "|")
    == "SEATS A|SEATS B|ECHO M2|BOOK C ANN|ECHO M3|SEATS D|SEATS E|ECHO M4|SEATS F|ECHO M5|"
  expect line.take_output() == ""
}

test "replies are held until the marker, and notices are passed over" {
  var line = asking(["SEATS A", "SEATS B"])
  expect line.hear_all("NOTICE HI|1 SEATS|@#!|2 SEATS") == []
  expect line.hear_all("ECHO M2") == ["1 SEATS", "2 SEATS"]
  expect line.is_ready()
}

test "a skipped reply puts in doubt only those that look like it" {
  expect outcome(["SEATS A", "SEATS B", "STATUS C"], "2 SEATS|FLT C LATE|ECHO M2")
    == ["-", "-", "FLT C LATE"]
  expect outcome(["SEATS A", "STATUS C", "SEATS B"], "FLT C LATE|2 SEATS|ECHO M2")
    == ["-", "FLT C LATE", "2 SEATS"]
  expect outcome(["STATUS A", "STATUS B"], "FLT B LATE|ECHO M2") == ["-", "FLT B LATE"]
}

test "a line that may be a notice is never delivered" {
  expect outcome(["STATUS A"], "FLT A DIVERTED|ECHO M2") == ["-"]
  expect outcome(["STATUS A"], "FLT A DIVERTED|FLT A LATE|ECHO M2") == ["FLT A LATE"]
}

test "a skipped marker joins two stretches" {
  bookings = ["BOOK A ANN", "BOOK A BOB"]
  expect outcome(bookings, "BOOKED X|FULL|ECHO M3") == ["BOOKED X", "FULL"]
  expect outcome(bookings, "FULL|ECHO M3") == ["-", "-"]
  expect outcome(bookings, "ECHO M2|FULL|ECHO M3") == ["-", "FULL"]
}

test "nothing in a stretch is delivered if no matching fits it" {
  extra = each("2 SEATS", "FLT A LATE", "2 SEATS|3 SEATS|4 SEATS|5 SEATS")
  expect outcome(["SEATS A", "BOOK A ANN"], "1 SEATS|{extra}|ECHO M2|FULL|ECHO M3") == ["-", "FULL"]
}

test "a line that closes delivers what's certain so far" {
  var line = asking(["BOOK A ANN", "SEATS A", "SEATS B"])
  _ = line.hear_all("BOOKED X|1 SEATS")
  expect show(line.close()) == ["BOOKED X", "-", "-"]
}

test "after an echo that's out of order, nothing is delivered" {
  var line = asking(["SEATS A"])
  _ = line.hear_all("1 SEATS")
  expect line.hear_now(each("ECHO M1", "ECHO M3")) == :out_of_order
  expect show(line.close()) == ["-"]
}

test "the echo of a spare probe settles none of the next batch" {
  var line = asking(["SEATS A"])
  expect line.take_alarm(airline(), line.next_alarm_at()) == :probe
  expect line.hear_all("1 SEATS|ECHO M2") == ["1 SEATS"]
  line.send_batch(airline(), attempts_of(["SEATS B"]), Clock.monotonic())
  expect line.hear_all("ECHO M3") == [] and not line.is_ready()
  expect line.hear_all("2 SEATS|ECHO M4") == ["2 SEATS"]
}
