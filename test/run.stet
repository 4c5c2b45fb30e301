// Runs the built relay on real sockets, with many clerks and questions of the largest size. The
// host is first sound, and then unreliable. It also has clerks leave in ways that a scene can't,
// fills the relay, and kills one that has a large ledger.
import tasks
import ../demo/fake_host { FakeHost, Host, true_reply }
import ./harness {
  Caller, Dialing, Setup, beside_host, check_answers, connect_clerk, largest_question, with_relay,
}

// Calls `play` with a new relay, and a host that has booked nothing.
fn afresh<E>(
  setup: Setup = Setup {},
  dialing: Dialing = Dialing {},
  trouble_percent: Int = 0,
  play: concurrent fn() fails E,
) {
  Host.start_over(trouble_percent)
  with_relay(setup, () => beside_host(dialing, play))
}

fn check_booked(name: Str, expected: Int) {
  times = Host.times_booked(name)
  if times != expected { panic("{name} was booked {times} times, and not {expected}") }
}

data Exchange { question: Text, answer: Text }

fn question_for(clerk: Int, turn: Int) -> Text {
  serial = clerk * 1000 + turn
  match serial % 4 {
    0 => "BOOK BA1 PAX{serial}"
    1 => "STATUS BA{serial}".pad_end(largest_question, 'X')
    else => "SEATS BA{serial}"
  }
}

fn play_clerk(number: Int, turns: Int) -> List<Exchange> {
  var clerk = connect_clerk()
  List.filled_by(turns, turn => {
    question = question_for(number, turn)
    Exchange { answer: clerk.ask(question), question }
  })
}

// Panics if the answer breaks a rule. Returns whether it's a reply.
fn check(exchange: Exchange) -> Bool {
  is_reply = exchange.answer == "OK {true_reply(exchange.question)}"
  is_failure = exchange.answer.starts_with("FAILED ")
  is_right = if exchange.question.words().list() is ["BOOK", _, name] {
    match Host.times_booked(name) {
      0 => is_failure or exchange.answer.starts_with("UNCERTAIN ")
      1 => is_reply or exchange.answer.starts_with("UNCERTAIN ")
      else => false
    }
  } else {
    is_reply or is_failure
  }

  if not is_right { panic("{exchange.question} got {exchange.answer}") }
  is_reply
}

fn check_load(timeout: Duration, trouble_percent: Int, clerks: Int, turns: Int, min_replies: Int) {
  afresh(Setup { timeout }, Dialing { lines: 4, late_by: timeout / 2 }, trouble_percent, () => {
    started = Clock.monotonic()
    exchanges = tasks.map_index(clerks, clerk => play_clerk(clerk, turns))
    replies = exchanges.sum(each => each.count(exchange => check(exchange)))
    Log.line("{replies} replies to {clerks * turns} questions in {Clock.monotonic() - started}")
    if replies < min_replies { panic("fewer than {min_replies} questions got a reply") }
  })
}

// How a clerk leaves while their booking waits for a line. `blank_lines` follow the booking.
data Leaving { blank_lines: Size, half_closes: Bool, resets: Bool }

fn book_and_leave(name: Str, leaving: Leaving) -> Text? {
  var clerk = connect_clerk()
  clerk.write("BOOK BA1 {name}\n{"\n".repeat(leaving.blank_lines)}")
  if leaving.half_closes { clerk.close_sending_side() }
  _ = tasks.sleep(200ms)
  answer = if leaving.resets { none } else { some(clerk.read_line()) }
  clerk.reset()
  answer
}

// Clerks book before any line has dialed in. Whatever else they've done, a reset withdraws the
// booking, and nothing else does. The listener stops reading ahead at 64 KB.
fn check_clerks_who_leave() {
  var ways = List<Leaving>()
  for blank_lines in [0, 10, 80_000] {
    for half_closes in [false, true] {
      for resets in [false, true] { ways.push(Leaving { blank_lines, half_closes, resets }) }
    }
  }

  afresh(dialing: Dialing { after: 1s }, () => {
    answers = tasks.map_index(ways.size, at => book_and_leave("PAX{at}", ways[at]))
    for at, way in ways {
      times = Host.times_booked("PAX{at}")
      is_right = if way.resets {
        times == 0
      } else {
        times == 1 and answers[at] == "OK BOOKED PAX{at}"
      }

      if not is_right {
        panic("{way} was booked {times} times, and got {answers[at] else "-"}")
      }
    }
  })
}

// Wherever a clerk's input stops, each whole line gets its answer, and any rest is cut short.
fn check_every_cut() {
  lines = ["SEATS BA42\r\n", " \n", "BOOK BA117 SMITH\n"]
  answers = ["OK 42 SEATS\n", "FAILED unknown_question\n", "OK BOOKED SMITH\n"]
  for at, line in lines {
    sent = lines[..at].join("")
    answered = answers[..at].join("")
    check_answers(sent, answered)
    for size in 1..line.size {
      check_answers(sent + line.first_bytes(size), "{answered}FAILED cut_short\n")
    }
  }
}

fn check_last_lines() {
  afresh(() => {
    check_answers("SEATS BA42\nBOOK BA117 SMI", "OK 42 SEATS\nFAILED cut_short\n")
    check_every_cut()
    check_answers("STATUS ".pad_end(largest_question, 'X'), "FAILED cut_short\n")
    check_answers("POST / HTTP/1.1\r\n\r\nBOOK BA117 SMITH", "")
    for name in ["S", "SM", "SMI", "SMIT", "SMITH"] { check_booked(name, 0) }
  })
}

// More clerks book than the relay has room for, and only then does a line dial in.
fn check_full_relay() {
  afresh(Setup { max_files: 256 }, Dialing { after: 1s }, () => {
    exchanges = tasks.map_index(120, clerk => play_clerk(clerk, turns: 1)[0])
    replies = exchanges.count(exchange => check(exchange))
    refusals = exchanges.count(exchange => exchange.answer == "FAILED busy")
    if replies == 0 or refusals == 0 or replies + refusals != exchanges.size {
      panic("a full relay gave {replies} replies and {refusals} refusals")
    }
  })
}

fn book_under_reference_and_reset() {
  clerk = connect_clerk()
  clerk.write("RELAY ONCE A1 BOOK BA117 ANN\n")
  _ = tasks.sleep(500ms)
  clerk.reset()
}

// A reset doesn't withdraw a change that has a reference, and all who ask about it get its answer.
fn check_reset_with_reference() {
  afresh(Setup { ledger: "reset" }, Dialing { after: 1500ms }, () => {
    book_under_reference_and_reset()
    tasks.each_index(20, clerk => {
      _ = tasks.sleep(if clerk < 10 { 500ms } else { 700ms })
      words = if clerk < 10 { "OUTCOME A1" } else { "ONCE A1 BOOK BA117 ANN" }
      check_answers("RELAY {words}\n", "OK BOOKED ANN\n")
    })

    check_booked("ANN", 1)
  })
}

// Another connection can still call that change off.
fn check_cancel_after_reset() {
  afresh(Setup { ledger: "cancel" }, Dialing { after: forever }, () => {
    book_under_reference_and_reset()
    check_answers("RELAY CANCEL A1\n".repeat(2), "OK CANCELED\nFAILED not_sent\n")
    beside_host(() => check_answers("SEATS BA42\n", "OK 42 SEATS\n"))  // It would queue behind Ann.
    check_booked("ANN", 0)
  })
}

// The longest reference, and a name that makes the longest line of `once(serial)`.
fn reference_of(serial: Int) -> Text { serial.zero_pad(32) }

fn name_of(serial: Int) -> Text { "PAX{serial}".pad_end(largest_question - 53, 'X') }

fn once(serial: Int) -> Text {
  "RELAY ONCE {reference_of(serial)} BOOK BA1 {name_of(serial)}"
}

// Has 200 clerks book under this many references.
fn book_many(count: Int) {
  tasks.each_index(200, first => {
    var clerk = connect_clerk()
    for serial in first..count by 200 {
      answer = clerk.ask(once(serial))
      if answer != "OK BOOKED {name_of(serial)}" { panic("reference {serial} got {answer}") }
      check_booked(name_of(serial), 1)
    }
  })
}

fn check_large_ledger() {
  dialing = Dialing { lines: 4 }
  afresh(Setup { ledger: "large", is_killed: true }, dialing, () => book_many(100_000))

  started = Clock.monotonic()
  with_relay(Setup { ledger: "large" }, () => {
    if Clock.monotonic() - started > 10s { panic("a large ledger took too long to open") }
    beside_host(dialing, () => book_many(100_000))
  })
}

// Has a clerk book, and cancels that from a second connection as soon as its reference is taken.
// Returns whether it was called off.
fn book_and_cancel(edit booker: Caller, edit canceler: Caller, serial: Int) -> Bool {
  booker.send(once(serial))
  booker.flush()
  var said = "FAILED not_sent"
  while said == "FAILED not_sent" { said = canceler.ask("RELAY CANCEL {reference_of(serial)}") }

  answer = booker.read_line()
  if said == "OK CANCELED" and answer == "FAILED canceled" { return true }
  if said == "FAILED too_late" and answer == "OK BOOKED {name_of(serial)}" { return false }
  panic("reference {serial} got {answer}, and its cancel got {said}")
}

// 200 clerks cancel bookings of the largest size, while two lines take what they can.
fn check_many_cancels() {
  afresh(Setup { ledger: "cancels" }, Dialing { lines: 2 }, () => {
    by_clerk = tasks.map_index(200, clerk => {
      var booker = connect_clerk(), canceler = connect_clerk()
      List.filled_by(50, turn => book_and_cancel(edit booker, edit canceler, clerk * 50 + turn))
    })

    were_canceled = by_clerk.flat_map(each => copy each)
    for serial, was_canceled in were_canceled {
      check_booked(name_of(serial), if was_canceled { 0 } else { 1 })
    }

    Log.line("{were_canceled.count(each => each)} of {were_canceled.size} cancels were in time")
  })
}

fn main() {
  with Host = FakeHost(1, 0) {
    check_clerks_who_leave()
    check_last_lines()
    check_full_relay()
    check_reset_with_reference()
    check_cancel_after_reset()
    check_many_cancels()
    check_large_ledger()
    check_load(30s, trouble_percent: 0, clerks: 400, turns: 100, min_replies: 40_000)
    check_load(1s, trouble_percent: 10, clerks: 40, turns: 25, min_replies: 500)
  }
}
