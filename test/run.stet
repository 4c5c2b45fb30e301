// Runs the built relay on real sockets, with many clerks and questions of the largest size. The
// host is first sound, and then unreliable. It also has clerks leave in ways that a scene can't,
// fills the relay, and kills one that has a large ledger.
import net
import tasks
import server/listener
import ../demo/fake_host { FakeHost, Host, true_reply }
import ./harness { check_answers, with_relay }

const largest_question = 1024

data Exchange { question: Text, answer: Text }

fn question_for(clerk: Int, turn: Int) -> Text {
  serial = clerk * 1000 + turn
  match serial % 4 {
    0 => "BOOK BA1 PAX{serial}"
    1 => "STATUS BA{serial}".pad_end(largest_question, 'X')
    else => "SEATS BA{serial}"
  }
}

fn play_clerk(port: net.Port, clerk: Int, turns: Int) -> List<Exchange> {
  socket = net.connect("127.0.0.1", port)
  var connection = listener.wrap_outgoing(socket.id(), 60s)
  List.filled_by(turns, turn => {
    question = question_for(clerk, turn)
    connection.send("{question}\n")
    Exchange { question, answer: connection.read_line(2048).utf8_lossy() }
  })
}

// Panics if the answer breaks a rule. Returns whether it's a reply.
fn check(exchange: Exchange) -> Bool {
  is_reply = exchange.answer == "OK {true_reply(exchange.question)}"
  is_failure = exchange.answer.starts_with("FAILED ")
  is_right = if exchange.question.words().list() is ["BOOK", _, name] {
    match Host.times_booked(name) {
      0 => is_failure or exchange.answer.starts_with("UNCERTAIN ")
      1 => is_reply or exchange.answer.starts_with("UNCERTAIN ")
      else => false
    }
  } else {
    is_reply or is_failure
  }

  if not is_right { panic("{exchange.question} got {exchange.answer}") }
  is_reply
}

// Returns the number of questions that got a reply.
fn run_relay(timeout: Duration, trouble_percent: Int, clerks: Int, turns: Int) -> Int {
  var replies = 0
  with Host = FakeHost(1, trouble_percent) {
    with_relay(timeout, (port, line_port) => {
      started = Clock.monotonic()
      exchanges = tasks.cancel_when(
        () => tasks.map_index(clerks, clerk => play_clerk(port, clerk, turns)),
        () => tasks.each_index(4, _ => fake_host.keep_line("127.0.0.1", line_port, timeout / 2)),
      )
      replies = exchanges.sum(each => each.count(exchange => check(exchange)))
      Log.line("{replies} replies to {clerks * turns} questions in {Clock.monotonic() - started}")
    })
  }

  replies
}

// How a clerk leaves while their booking waits for a line. `blank_lines` follow the booking.
data Leaving { blank_lines: Size, half_closes: Bool, resets: Bool }

fn book_and_leave(port: net.Port, name: Str, leaving: Leaving) -> Text? {
  socket = net.connect("127.0.0.1", port)
  socket.add("BOOK BA1 {name}\n{"\n".repeat(leaving.blank_lines)}")
  if leaving.half_closes { Net.shutdown(socket) }
  _ = tasks.sleep(200ms)
  if leaving.resets {
    net.reset(socket)
    return none
  }

  var connection = listener.wrap_outgoing(socket.id(), 60s)
  answer = connection.read_line(2048).utf8_lossy()
  net.reset(socket)
  answer
}

// Clerks book before any line has dialed in. Whatever else they've done, a reset withdraws the
// booking, and nothing else does. The listener stops reading ahead at 64 KB.
fn check_clerks_who_leave() {
  var ways = List<Leaving>()
  for blank_lines in [0, 10, 80_000] {
    for half_closes in [false, true] {
      for resets in [false, true] { ways.push(Leaving { blank_lines, half_closes, resets }) }
    }
  }

  with Host = FakeHost(1, 0) {
    with_relay(30s, (port, line_port) => {
      answers = tasks.cancel_when(
        () => tasks.map_index(ways.size, at => book_and_leave(port, "PAX{at}", ways[at])),
        () => {
          _ = tasks.sleep(1s)
          fake_host.keep_line("127.0.0.1", line_port, 0s)
        },
      )

      for at, way in ways {
        times = Host.times_booked("PAX{at}")
        is_right = if way.resets {
          times == 0
        } else {
          times == 1 and answers[at] == "OK BOOKED PAX{at}"
        }

        if not is_right {
          panic("{way} was booked {times} times, and got {answers[at] else "-"}")
        }
      }
    })
  }
}

// Wherever a clerk's input stops, each whole line gets its answer, and any rest is cut short.
fn check_every_cut(port: net.Port) {
  lines = ["SEATS BA42\r\n", " \n", "BOOK BA117 SMITH\n"]
  answers = ["OK 42 SEATS\n", "FAILED unknown_question\n", "OK BOOKED SMITH\n"]
  for at, line in lines {
    sent = lines[..at].join("")
    answered = answers[..at].join("")
    check_answers(port, sent, answered)
    for size in 1..line.size {
      check_answers(port, sent + line.first_bytes(size), "{answered}FAILED cut_short\n")
    }
  }
}

fn check_last_lines() {
  with Host = FakeHost(1, 0) {
    with_relay(30s, (port, line_port) => {
      tasks.cancel_when(
        () => {
          check_answers(port, "SEATS BA42\nBOOK BA117 SMI", "OK 42 SEATS\nFAILED cut_short\n")
          check_every_cut(port)
          check_answers(port, "STATUS ".pad_end(largest_question, 'X'), "FAILED cut_short\n")
          check_answers(port, "POST / HTTP/1.1\r\n\r\nBOOK BA117 SMITH", "")
        },
        () => fake_host.keep_line("127.0.0.1", line_port, 0s),
      )

      for name in ["S", "SM", "SMI", "SMIT", "SMITH"] {
        if Host.times_booked(name) > 0 { panic("{name} was cut short, and booked") }
      }
    })
  }
}

// More clerks book than the relay has room for, and only then does a line dial in.
fn check_full_relay() {
  with Host = FakeHost(1, 0) {
    with_relay(30s, limit: "ulimit -n 256", (port, line_port) => {
      exchanges = tasks.cancel_when(
        () => tasks.map_index(120, clerk => play_clerk(port, clerk, turns: 1)[0]),
        () => {
          _ = tasks.sleep(1s)
          fake_host.keep_line("127.0.0.1", line_port, 0s)
        },
      )

      replies = exchanges.count(exchange => check(exchange))
      refusals = exchanges.count(exchange => exchange.answer == "FAILED busy")
      if replies == 0 or refusals == 0 or replies + refusals != exchanges.size {
        panic("a full relay gave {replies} replies and {refusals} refusals")
      }
    })
  }
}

// A reset doesn't withdraw a change that has a reference, and all who ask about it get its answer.
fn check_reset_with_reference() {
  with Host = FakeHost(1, 0) {
    with_relay(30s, options: "--ledger=reset", (port, line_port) => {
      socket = net.connect("127.0.0.1", port)
      socket.add("RELAY ONCE A1 BOOK BA117 ANN\n")
      _ = tasks.sleep(500ms)
      net.reset(socket)
      _ = tasks.cancel_when(
        () => tasks.map_index(20, clerk => {
          _ = tasks.sleep(if clerk < 10 { 500ms } else { 700ms })
          words = if clerk < 10 { "OUTCOME A1" } else { "ONCE A1 BOOK BA117 ANN" }
          check_answers(port, "RELAY {words}\n", "OK BOOKED ANN\n")
        }),
        () => {
          _ = tasks.sleep(1s)
          fake_host.keep_line("127.0.0.1", line_port, 0s)
        },
      )

      if Host.times_booked("ANN") != 1 { panic("a reference didn't book once") }
    })
  }
}

// Another connection can still call that change off.
fn check_cancel_after_reset() {
  with Host = FakeHost(1, 0) {
    with_relay(30s, options: "--ledger=cancel", (port, line_port) => {
      socket = net.connect("127.0.0.1", port)
      socket.add("RELAY ONCE A1 BOOK BA117 ANN\n")
      _ = tasks.sleep(500ms)
      net.reset(socket)
      check_answers(port, "RELAY CANCEL A1\n".repeat(2), "OK CANCELED\nFAILED not_sent\n")
      tasks.cancel_when(
        () => check_answers(port, "SEATS BA42\n", "OK 42 SEATS\n"),  // This would queue behind it.
        () => fake_host.keep_line("127.0.0.1", line_port, 0s),
      )

      if Host.times_booked("ANN") != 0 { panic("a canceled change was sent") }
    })
  }
}

// The longest reference, and a name that makes the longest line of `once(serial)`.
fn reference_of(serial: Int) -> Text { serial.zero_pad(32) }

fn name_of(serial: Int) -> Text { "PAX{serial}".pad_end(largest_question - 53, 'X') }

fn once(serial: Int) -> Text {
  "RELAY ONCE {reference_of(serial)} BOOK BA1 {name_of(serial)}\n"
}

// Has 200 clerks book under this many references. Returns how many got `FAILED ledger`.
fn book_many(port: net.Port, line_port: net.Port, count: Int) -> Int {
  tasks
    .cancel_when(
      () => tasks.map_index(200, clerk => {
        socket = net.connect("127.0.0.1", port)
        var connection = listener.wrap_outgoing(socket.id(), 60s), refusals = 0
        for serial in clerk..count by 200 {
          connection.send(once(serial))
          answer = connection.read_line(2048).utf8_lossy()
          if answer == "FAILED ledger" {
            refusals += 1
          } else if answer != "OK BOOKED {name_of(serial)}" {
            panic("reference {serial} got {answer}")
          }

          if Host.times_booked(name_of(serial)) != if answer == "FAILED ledger" { 0 } else { 1 } {
            panic("reference {serial} was booked the wrong number of times")
          }
        }

        refusals
      }),
      () => tasks.each_index(4, _ => fake_host.keep_line("127.0.0.1", line_port, 0s)),
    )
    .sum()
}

fn check_large_ledger() {
  with Host = FakeHost(1, 0) {
    with_relay(30s, options: "--ledger=large", is_killed: true, (port, line_port) => {
      if book_many(port, line_port, 100_000) > 0 { panic("a reference wasn't saved") }
    })

    started = Clock.monotonic()
    with_relay(30s, options: "--ledger=large", (port, line_port) => {
      if Clock.monotonic() - started > 10s { panic("a large ledger took too long to open") }
      if book_many(port, line_port, 100_000) > 0 { panic("a reference was lost") }
    })
  }
}

// Has a clerk book, and cancels that from a second connection as soon as its reference is taken.
// Returns whether it was called off.
fn book_and_cancel(
  edit booker: listener.Connection,
  edit canceler: listener.Connection,
  serial: Int,
) -> Bool {
  booker.send(once(serial))
  booker.flush()
  var said = "FAILED not_sent"
  while said == "FAILED not_sent" {
    canceler.send("RELAY CANCEL {reference_of(serial)}\n")
    said = canceler.read_line(2048).utf8_lossy()
  }

  answer = booker.read_line(2048).utf8_lossy()
  if said == "OK CANCELED" and answer == "FAILED canceled" { return true }
  if said == "FAILED too_late" and answer == "OK BOOKED {name_of(serial)}" { return false }
  panic("reference {serial} got {answer}, and its cancel got {said}")
}

// 200 clerks cancel bookings of the largest size, while two lines take what they can.
fn check_many_cancels() {
  with Host = FakeHost(1, 0) {
    with_relay(30s, options: "--ledger=cancels", (port, line_port) => {
      by_clerk = tasks.cancel_when(
        () => tasks.map_index(200, clerk => {
          (first, second) = (net.connect("127.0.0.1", port), net.connect("127.0.0.1", port))
          var booker = listener.wrap_outgoing(first.id(), 60s)
          var canceler = listener.wrap_outgoing(second.id(), 60s)
          List.filled_by(50, turn => book_and_cancel(edit booker, edit canceler, clerk * 50 + turn))
        }),
        () => tasks.each_index(2, _ => fake_host.keep_line("127.0.0.1", line_port, 0s)),
      )

      were_canceled = by_clerk.flat_map(each => copy each)
      for serial, was_canceled in were_canceled {
        if Host.times_booked(name_of(serial)) != if was_canceled { 0 } else { 1 } {
          panic("reference {serial} was booked the wrong number of times")
        }
      }

      Log.line("{were_canceled.count(each => each)} of {were_canceled.size} cancels were in time")
    })
  }
}

// A ledger that has outgrown the relay's memory takes no more references, and stops nothing else.
fn check_ledger_without_room() {
  with Host = FakeHost(1, 0) {
    with_relay(
      30s,
      limit: "export STET_MEMORY=100M",
      options: "--ledger=full",
      (port, line_port) => {
        if book_many(port, line_port, 50_000) == 0 { panic("the ledger didn't fill") }
        tasks.cancel_when(
          () => check_answers(
            port,
            "SEATS BA42\n{once(0)}",
            "OK 42 SEATS\nOK BOOKED {name_of(0)}\n",
          ),
          () => fake_host.keep_line("127.0.0.1", line_port, 0s),
        )
      },
    )
  }
}

fn main() {
  check_clerks_who_leave()
  check_last_lines()
  check_full_relay()
  check_reset_with_reference()
  check_cancel_after_reset()
  check_many_cancels()
  check_large_ledger()
  check_ledger_without_room()
  if run_relay(30s, trouble_percent: 0, clerks: 400, turns: 100) != 40_000 {
    panic("a sound host's reply was lost")
  }

  if run_relay(1s, trouble_percent: 10, clerks: 40, turns: 25) < 500 {
    panic("the relay didn't recover")
  }
}
