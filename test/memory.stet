// Fills the built relay's ledger under small limits on its memory, which a scene doesn't have. The
// book grows in jumps, so each way of filling it is tried under several limits.
import exec
import net
import tasks
import server/listener
import ../demo/fake_host { true_reply }
import ./harness { check_answers, relay_command, try_relay, with_relay }

const largest_reply = 16 << 10

// What the ledger is filled with. The flight tells `play_line` how to answer.
table Filling | flight: Str | name_size: Size | clerks: Size {
  short       | "BA117"     | 5               | 50
  long_words  | "BA117"     | 990             | 50
  long_reply  | "LONG"      | 5               | 200
  uncertain   | "SKIP"      | 5               | 50
  canceled    | "BA117"     | 5               | 100
}

fn Filling.passenger(self) -> Text { "SMITH".pad_end(@name_size, 'X') }

fn Filling.answer(self) -> Text {
  match self {
    :short | :long_words => "OK BOOKED {@passenger()}"
    :long_reply => "OK {"BOOKED ".pad_end(largest_reply, 'X')}"
    :uncertain => "UNCERTAIN unmatched"
    :canceled => "FAILED canceled"
  }
}

// Plays one line until it's canceled, and panics if it's hung up.
fn play_line(line_port: net.Port) {
  socket = net.connect("127.0.0.1", line_port) catch _ { panic("a line couldn't dial in") }
  var connection = listener.wrap_outgoing(socket.id(), forever)
  {
    loop {
      request = connection.read_line(2048).utf8_lossy()
      match request.words().list() {
        ["BOOK", "SKIP", _] => {}
        ["BOOK", "LONG", _] => connection.send("{"BOOKED ".pad_end(largest_reply, 'X')}\n")
        else => connection.send("{true_reply(request)}\n")
      }
    }
  } catch _ {
    if not tasks.is_canceled() { panic("a line was hung up") }
  }
}

fn ask(edit connection: listener.Connection, line: Str) -> Text {
  connection.send("{line}\n")
  connection.read_line(2 * largest_reply).utf8_lossy()
}

// Calls `book` with new references until it returns a refusal. Returns how many weren't refused.
fn book_until_refused<E>(clerk: Int, filling: Filling, book: fn(Str, Str) -> Text fails E) -> Int {
  var taken = 0
  loop {
    reference = "R{clerk}-{taken + 1}"
    answer = book(reference, "RELAY ONCE {reference} BOOK {filling.flight} {filling.passenger()}")
    if answer == "FAILED ledger" { return taken }
    if answer != filling.answer() { panic("reference {reference} got {answer}") }
    taken += 1
  }
}

fn play_clerk(port: net.Port, clerk: Int, filling: Filling) -> Int {
  socket = net.connect("127.0.0.1", port)
  var booker = listener.wrap_outgoing(socket.id(), 60s)
  if filling is not :canceled {
    return book_until_refused(clerk, filling, (_, line) => ask(edit booker, line))
  }

  second = net.connect("127.0.0.1", port)
  var canceler = listener.wrap_outgoing(second.id(), 60s)
  book_until_refused(clerk, filling, (reference, line) => {
    booker.send("{line}\n")
    booker.flush()
    while ask(edit canceler, "RELAY CANCEL {reference}") != "OK CANCELED" {
      if Net.peek(socket.id()) is :has_input { break }
    }

    booker.read_line(2048).utf8_lossy()
  })
}

// Returns how many references each clerk took.
fn fill(port: net.Port, line_port: net.Port, filling: Filling) -> List<Int> {
  tasks.cancel_when(
    () => tasks.map_index(filling.clerks, clerk => play_clerk(port, clerk, filling)),
    () => if filling is :canceled { _ = tasks.sleep(forever) } else { play_line(line_port) },
  )
}

fn check_other_questions(port: net.Port, line_port: net.Port, filling: Filling, taken: [Int]) {
  is_free = filling is :canceled or taken[7] == 0
  outcome = if is_free { "FAILED not_sent" } else { filling.answer() }
  doubts = if filling is :uncertain { taken.sum() } else { 0 }
  tasks.cancel_when(
    () => check_answers(
      port,
      "STATUS BA117\nBOOK BA117 BOB\nRELAY OUTCOME R7-1\nRELAY DOUBT {doubts + 1}\n",
      "OK FLT BA117 ON TIME\nOK BOOKED BOB\n{outcome}\nOK {doubts}\n",
    ),
    () => play_line(line_port),
  )
}

// More clerks connect than the relay has room for, and then all ask the longest question at once.
fn check_crowd(port: net.Port, line_port: net.Port, megabytes: Int) {
  question = "STATUS ".pad_end(1024, 'X')
  answers = tasks.cancel_when(
    () => tasks.map_index(min(25 * megabytes, 900), _ => {
      socket = net.connect("127.0.0.1", port)
      var connection = listener.wrap_outgoing(socket.id(), 60s)
      _ = tasks.sleep(100ms)
      if Net.peek(socket.id()) is :quiet { connection.send("{question}\n") }
      connection.read_line(2048).utf8_lossy()
    }),
    () => {
      _ = tasks.sleep(300ms)  // By then all the questions are queued.
      play_line(line_port)
    },
  )

  replies = answers.count(answer => answer == "OK {true_reply(question)}")
  refusals = answers.count(answer => answer == "FAILED busy")
  if replies < 12 * megabytes or replies + refusals != answers.size {
    panic("a crowd of {answers.size} got {replies} replies and {refusals} refusals")
  }
}

fn limit_of(megabytes: Int) -> Text { "export STET_MEMORY={megabytes}M" }

fn ledger_of(filling: Filling, megabytes: Int) -> Text { "--ledger={filling.name}-{megabytes}" }

// Fills a ledger, and starts on it again after a kill and after a shutdown.
fn check_full_ledger(filling: Filling, megabytes: Int) -> List<Int> {
  var taken = List<Int>()
  for run in 0..3 {
    with_relay(
      30s,
      limit_of(megabytes),
      ledger_of(filling, megabytes),
      is_killed: run == 0,
      (port, line_port) => {
        if run == 0 { taken = fill(port, line_port, filling) }
        check_other_questions(port, line_port, filling, taken)
        if run == 1 { check_crowd(port, line_port, megabytes) }
      },
    )
  }

  Log.line("{megabytes}M held {taken.sum()} references ({filling.name})")
  if taken.sum() < megabytes { panic("references were refused while there was room") }
  taken
}

// Lowers the limit by a megabyte at a time. The relay has to answer questions under each limit
// until it refuses to start, and from then on it has to say why.
fn check_lowered_limits(filling: Filling, megabytes: Int) {
  taken = check_full_ledger(filling, megabytes)
  var refusals = 0
  for lower in reverse 16..megabytes {
    (limit, options) = (limit_of(lower), ledger_of(filling, megabytes))
    if refusals == 0 and try_relay(30s, limit, options, (port, line_port) => {
      check_other_questions(port, line_port, filling, taken)
    }) {
      continue
    }

    refusals += 1
    ran = exec.run(relay_command(30s, limit, options), timeout: 20s)
    if ran.status is not :exited(1) or not ran.error.contains("leaves no room") {
      panic("under {lower}M the relay said {ran.error.utf8_lossy()}")
    }
  }

  if refusals == 0 { panic("the ledger fit under every limit") }
}

fn main() {
  for filling in Filling.all {
    for megabytes in [16, 19, 23, 28] { _ = check_full_ledger(filling, megabytes) }
  }

  for megabytes in [40, 48] { _ = check_full_ledger(:short, megabytes) }
  check_lowered_limits(:short, 64)
  check_lowered_limits(:uncertain, 64)
}
