// The helpers of all the scenes. A scene runs the real main on a simulated network, disk and clock.
import tasks
import server/scenarios {
  checkpoint, close, connect_to, kill, power_loss, send_sigterm, start, wait, write_bytes,
  write_bytes_until,
}
import ../../demo/fake_host { Host, Response, true_reply }
import ../helpers { airline_json }
import ../main

// ---- Starting and stopping the relay ----

pub const usual_arguments = "--catalog catalog.json --clerks 127.0.0.1:8090 --lines 127.0.0.1:9000"

pub const second_relay =
  "--catalog catalog.json --clerks 127.0.0.1:8091 --lines 127.0.0.1:9001 --ledger desk/ledger"

pub fn with_relay(options: Str = "", catalog_json: [u8] = airline_json, scenario: fn()) {
  arguments = "{usual_arguments} {options}"
  scenarios.run(
    main.main,
    settings: arguments.words().list(),
    files: [("catalog.json", catalog_json)],
    scenario,
  )
}

pub fn with_ledger(timeout: Duration = 10s, scenario: fn()) {
  with_relay("--ledger desk/ledger --timeout {timeout}", scenario)
}

// Stops the relay in each of the three ways, and starts it again.
pub fn restart_each_way() {
  match each(0..3) {
    0 => send_sigterm()
    1 => kill()
    else => power_loss()
  }

  start([])
}

// Restarts the relay with a catalog in which this text is replaced.
pub fn restart_with_catalog(before: Str, after: Str) {
  scenarios.write_file("catalog.json", airline_json.replace(before, after))
  send_sigterm()
  start([])
}

// ---- A clerk ----

// Sends text on the named connection, which stays open, and returns what arrives at once.
pub fn send(connection: Str, text: Str) -> Text {
  write_bytes(connection, text, 10ms).bytes().utf8_lossy()
}

pub fn receive(connection: Str) -> Text { send(connection, "") }

// Sends `RELAY` and these words, and returns what arrives at once.
pub fn order(clerk: Str, words: Str) -> Text { send(clerk, "RELAY {words}\n") }

// Returns a command's answer, or "" if the connection breaks.
pub fn order_and_wait(clerk: Str, words: Str) -> Text {
  write_bytes_until(clerk, "RELAY {words}\n", 70s, reply => reply.bytes().has('\n'))
    .bytes()
    .utf8_lossy()
}

// ---- A line that the test plays step by step ----

// One of the host's lines, played by the test. It writes the marker numbered 2 as `ECHO 2`, and `|`
// for the end of a line of text.
pub data HostLine { name: Text, marker_prefix: Text }

// Dials in, but leaves the first marker for the test to echo.
pub fn dial(name: Str) -> HostLine {
  connect_to(name, 9000)
  HostLine { name, marker_prefix: receive(name).strip_suffix("1\n") else panic("no marker came") }
}

pub fn ready_line(name: Str) -> HostLine {
  line = dial(name)
  expect line.say("ECHO 1|") == ""
  line
}

// Returns what the relay sends next.
pub fn HostLine.say(self, text: Str) -> Text {
  sent = send(@name, text.replace("ECHO ", @marker_prefix).replace("|", "\r\n"))
  sent.replace(@marker_prefix, "ECHO ").replace("\n", "|")
}

pub fn HostLine.receive(self) -> Text { @say("") }

// Echoes the markers that have come, and answers the questions unless it's mute. Returns those.
pub fn HostLine.respond(self, is_mute: Bool, first_says: Str = "") -> List<Text> {
  var questions = List<Text>(), sent = @say(first_says)
  while not sent.is_empty() {
    var to_say = ""
    for request in sent.trim_suffix("|").split('|') {
      if not is_marker(request) { questions.push(request) }
      if is_marker(request) or not is_mute { to_say.add("{true_reply(request)}|") }
    }

    sent = @say(to_say)
  }

  questions
}

// Lets time pass, while the line echoes its markers. It mustn't be given a question.
pub fn HostLine.idle(self, time: Duration) {
  until = checkpoint().at + time.ms()
  while checkpoint().at < until {
    wait(min(2s, Duration.from_ms(until - checkpoint().at)))
    expect @respond(is_mute: false).is_empty()
  }
}

// Dials in the only line, which skips all three tries of a question. Its last marker was 4.
pub fn silent_line(name: Str) -> HostLine {
  line = ready_line(name)
  _ = send("first", "SEATS BA42\n")
  expect line.receive() == "SEATS BA42|ECHO 2|"
  expect line.say("ECHO 2|") == "SEATS BA42|ECHO 3|"
  expect line.say("ECHO 3|") == "SEATS BA42|ECHO 4|"
  expect line.say("ECHO 4|") == ""
  expect receive("first") == "FAILED unmatched\n"
  line
}

// Dials in, and answers all that's waiting. Returns those questions.
pub fn answer_on_new_line(name: Str) -> List<Text> {
  dial(name).respond(is_mute: false, first_says: "ECHO 1|")
}

// ---- Lines that play by themselves ----

// A scene's waits can't be canceled, so this tells the lines when to stop.
pub shared port Play = Progress { finish, is_finished }

pub data Progress { is_over: Bool = false }

fn Progress.finish(edit self) { @is_over = true }

fn Progress.is_finished(self) -> Bool { @is_over }

pub type Manner =
  | as_host         // It does what the test's Host does, which may be to hang up.
  | slow(Duration)  // It takes this long over each batch.
  | mute            // It echoes its markers at once, and answers nothing.

fn is_marker(request: Str) -> Bool { request.starts_with("ECHO") }

// Plays one of the host's lines until the play is over, and dials again whenever the line closes.
pub fn play_line(name: Str, manner: Manner = :as_host) {
  connect_to(name, 9000)
  var heard = "", to_say = ""
  while not Play.is_finished() {
    arrived = write_bytes(name, replace(edit to_say, ""), 500ms)
    heard.add(arrived.bytes().utf8_lossy())
    if manner is :slow(delay) and not heard.lines().all(request => is_marker(request)) {
      _ = tasks.sleep(delay)
    }

    var is_over = arrived.is_closed()
    while not is_over and heard.cut('\n') is (request, some(rest)) {
      is_skipped = manner is :mute and not is_marker(request)
      response = if is_skipped { Response {} } else { Host.respond(request) }
      if response.is_late {
        _ = tasks.sleep(if request.size % 2 == 0 { 4s } else { 12s })
      }

      to_say.add(response.text)
      is_over = response.hangs_up
      heard = copy rest
    }

    if is_over {
      expect manner is :as_host  // The relay has no cause to hang up on the others.
      _ = send(name, replace(edit to_say, ""))
      close(name)
      heard.clear()
    }
  }
}

// Runs `f` while a host answers on one line.
pub fn with_host<R: Owned>(f: fn() -> R) -> R {
  with Play = Progress {} {
    tasks.all(
      () => {
        result = f()
        Play.finish()
        result
      },
      () => {
        play_line("line")
        _ = receive("line")  // Only a connection that's open can be closed.
        close("line")
      },
    ).0
  }
}

// ---- Steps that tests share ----

// Where a question went, and what its clerk was told.
pub data Route { on_mute: List<Text>, on_sound: List<Text>, answer: Text }

pub fn ask_of_two(mute: HostLine, sound: HostLine, question: Str) -> Route {
  _ = send("ann", "{question}\n")
  on_mute = mute.respond(is_mute: true)
  on_sound = sound.respond(is_mute: false)
  Route { on_mute, on_sound, answer: receive("ann") }
}

// Sends an unknown first line with a booking behind it, which has to be made unless the line is
// another protocol's. Then the connection has to close, and the host has to see nothing.
pub fn check_first_line(text: [u8], is_foreign: Bool) {
  with_relay(() => {
    line = ready_line("line")
    reply = write_bytes("ann", concat([text, "\r\nBOOK BA1 ANN\n"]), 10ms)
    expect reply.is_closed() == is_foreign
    if is_foreign {
      expect line.receive() == ""
    } else {
      expect reply.bytes() == "FAILED unknown_question\n"
      expect line.say("BOOKED ANN|ECHO 2|") == "BOOK BA1 ANN|ECHO 2|"
      expect receive("ann") == "OK BOOKED ANN\n"
    }
  })
}

pub fn check_plain_questions(line: HostLine) {
  for question in ["STATUS BA117", "BOOK BA117 BOB"] {
    _ = send("bob", "{question}\n")
    expect line.respond(is_mute: false) == [question]
    expect receive("bob") == "OK {true_reply(question)}\n"
  }
}

// Has the only line take Ann's booking under A1, and say nothing until her time has run out.
pub fn time_out_booking() -> HostLine {
  _ = order("ann", "ONCE A1 BOOK BA117 ANN")
  line = dial("line")
  expect line.say("ECHO 1|") == "ECHO 2|BOOK BA117 ANN|ECHO 3|"
  wait(1500ms)
  expect receive("ann") == "UNCERTAIN timeout\n"
  line
}

// The host skips two bookings, and a supervisor checks the first.
pub fn check_one_of_two(line: HostLine) {
  for booking in ["A1 BOOK BA117 ANN", "A2 BOOK BA117 BOB"] {
    _ = order("ann", "ONCE {booking}")
    expect line.respond(is_mute: true).size == 1
    expect receive("ann") == "UNCERTAIN unmatched\n"
  }

  expect order("boss", "DOUBT 2") == "OK 2 A2 BOOK BA117 BOB\n"
  expect order("boss", "DOUBT 3") == "OK 2\n"
  for _ in 0..2 { expect order("boss", "CHECKED a1") == "OK CHECKED\n" }
  expect order("boss", "DOUBT 1") == "OK 1 A2 BOOK BA117 BOB\n"
  expect order("ann", "ONCE A1 BOOK BA117 ANN") == "UNCERTAIN unmatched\n"
  expect line.receive() == ""
}

// Another clerk cancels Ann's booking under A1, while no line is dialed in.
pub fn cancel_booking() {
  expect order("ann", "ONCE A1 BOOK BA117 ANN") == ""
  expect order("bob", "CANCEL A1") == "OK CANCELED\n"
  expect receive("ann") == "FAILED canceled\n"
}

// Ann's clerk types her booking twice while no line is dialed in, and another clerk cancels it.
pub fn cancel_booking_typed_twice() {
  for _ in 0..2 {
    expect order("ann", "ONCE A1 BOOK BA117 ANN") == ""
    wait(500ms)
  }

  expect order("bob", "CANCEL A1") == "OK CANCELED\n"
  expect receive("ann") == "FAILED canceled\n".repeat(2)
  expect answer_on_new_line("line").is_empty()
  for words in ["OUTCOME A1", "CANCEL A1"] { expect order("bob", words) == "FAILED not_sent\n" }
  expect order("bob", "DOUBT 1") == "OK 0\n"
}

// Leaves this many changes uncertain, under the references D0, D1 and so on.
pub fn make_doubts(count: Int) {
  _ = tasks.map_index(count, at => order("doubter-{at}", "ONCE D{at} BOOK BA117 ANN"))
  kill()
  start([])
}

// ---- Many clerks at once, and what they may be told ----

pub data Exchange { clerk: Text, question: Text, answer: Text }

pub fn play_clerk(number: Int) -> List<Exchange> {
  clerk = "PAX{number}"
  questions: List<Text> = ["SEATS BA{number}", "STATUS BA{number}", "BOOK BA1 {clerk}"]
  List.filled_by(3, turn => {
    question = questions[(number + turn) % 3]
    reply = write_bytes_until(clerk, "{question}\n", 11s, reply => reply.bytes().has('\n'))
    Exchange { clerk, question, answer: reply.bytes().utf8_lossy() }
  })
}

// Runs the clerks at the same time over two lines, and then gives the host time to catch up.
pub fn play_all(clerk_count: Int, catch_up: Duration) -> List<Exchange> {
  tasks.all(
    () => {
      exchanges = tasks.map_index(clerk_count, number => play_clerk(number))
      _ = tasks.sleep(catch_up)
      Play.finish()
      exchanges.flat_map(each => copy each)
    },
    () => tasks.each_index(2, line => play_line("line-{line}")),
  ).0
}

pub fn check_exchange(exchange: Exchange) {
  is_booking = exchange.question.starts_with("BOOK")
  times_booked = Host.times_booked(exchange.clerk)
  match exchange.answer.words().list() {
    ["FAILED", _] => expect not is_booking or times_booked == 0
    ["UNCERTAIN", _] => expect is_booking and times_booked <= 1
    else => {
      expect exchange.answer == "OK {true_reply(exchange.question)}\n"
      expect not is_booking or times_booked == 1
    }
  }

  expect receive(exchange.clerk) == ""
}

// A passenger's name is also their booking's reference.
pub data Booking { passenger: Text, answer: Text }

pub fn book(clerk: Str, passenger: Str) -> Booking {
  Booking { passenger, answer: order_and_wait(clerk, "ONCE {passenger} BOOK BA1 {passenger}") }
}

// Two clerks book each passenger at once.
pub fn book_in_pairs(names: [Text], round: Int) -> List<Booking> {
  tasks.map_index(names.size * 2, at => book("clerk-{round}-{at}", names[at / 2]))
}

// Checks an answer against what the host has seen, and what the ledger says now. A reply may only
// have been lost if the disk has failed.
pub fn check_reference(told: Booking, has_disk_failed: Bool) {
  name = told.passenger
  now = order_and_wait("auditor", "OUTCOME {name}")
  reply = "OK BOOKED {name}\n"
  match now.words().list() {
    ["FAILED", "not_sent"] => expect Host.times_booked(name) == 0
    ["UNCERTAIN", _] => expect Host.times_booked(name) <= 1
    else => expect now == reply and Host.times_booked(name) == 1
  }

  if told.answer == "" or told.answer.starts_with("FAILED") { return }
  expect told.answer == reply or told.answer.starts_with("UNCERTAIN")
  expect now == told.answer or now == reply or (has_disk_failed and now == "UNCERTAIN restarted\n")
}

// What was told to the clerk who booked a passenger, and to two who canceled that.
pub data Race { booking: Booking, cancels: List<Text> }

// Books each passenger at once. The first is canceled at once too, and each of the rest a bit
// later.
pub fn book_and_cancel(names: [Text], gap: Duration) -> List<Race> {
  tasks.map_index(names.size, at => {
    name = names[at]
    (booking, cancels) = tasks.all(
      () => book(clerk: name, passenger: name),
      () => tasks.map_index(2, clerk => {
        _ = tasks.sleep(gap * at)
        order_and_wait("{name}-{clerk}", "CANCEL {name}")
      }),
    )

    Race { booking, cancels }
  })
}

pub fn Race.is_canceled(self) -> Bool { @cancels.has("OK CANCELED\n") }
