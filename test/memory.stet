// Fills the built relay's ledger under small limits on its memory, which a scene doesn't have. The
// book grows in jumps, so each way of filling it is tried under several limits.
import exec
import tasks
import ../demo/fake_host { FakeHost, Host, true_reply }
import ./harness {
  Setup, check_answers, connect_clerk, dial_line, largest_question, largest_reply, relay_command,
  try_relay, with_relay,
}

// What the ledger is filled with. The flight tells `play_line` how to answer.
table Filling | flight: Str | name_size: Size | clerks: Size {
  short       | "BA117"     | 5               | 50
  long_words  | "BA117"     | 990             | 50
  long_reply  | "LONG"      | 5               | 200
  uncertain   | "SKIP"      | 5               | 50
  canceled    | "BA117"     | 5               | 100
}

fn Filling.passenger(self) -> Text { "SMITH".pad_end(@name_size, 'X') }

fn Filling.once(self, reference: Str) -> Text {
  "RELAY ONCE {reference} BOOK {@flight} {@passenger()}"
}

fn Filling.answer(self) -> Text {
  match self {
    :short | :long_words => "OK BOOKED {@passenger()}"
    :long_reply => "OK {"BOOKED ".pad_end(largest_reply, 'X')}"
    :uncertain => "UNCERTAIN unmatched"
    :canceled => "FAILED canceled"
  }
}

// Plays one line until it's canceled, and panics if it's hung up.
fn play_line() {
  var line = dial_line() catch _ { panic("a line couldn't dial in") }
  {
    loop {
      request = line.read_line()
      response = Host.respond(request)
      match request.words().list() {
        ["BOOK", "SKIP", _] => {}
        ["BOOK", "LONG", _] => line.send("BOOKED ".pad_end(largest_reply, 'X'))
        else => line.send(response.text.trim_end())
      }
    }
  } catch _ {
    if not tasks.is_canceled() { panic("a line was hung up") }
  }
}

// Calls `book` with new references until it returns a refusal. Returns how many weren't refused.
fn book_until_refused<E>(clerk: Int, filling: Filling, book: fn(Str, Str) -> Text fails E) -> Int {
  var taken = 0
  loop {
    reference = "R{clerk}-{taken + 1}"
    answer = book(reference, filling.once(reference))
    if answer == "FAILED ledger" { return taken }
    if answer != filling.answer() { panic("reference {reference} got {answer}") }
    taken += 1
  }
}

fn play_clerk(clerk: Int, filling: Filling) -> Int {
  var booker = connect_clerk()
  if filling is not :canceled {
    return book_until_refused(clerk, filling, (_, line) => booker.ask(line))
  }

  var canceler = connect_clerk()
  book_until_refused(clerk, filling, (reference, line) => {
    booker.send(line)
    booker.flush()
    while canceler.ask("RELAY CANCEL {reference}") != "OK CANCELED" {
      if not booker.is_quiet() { break }
    }

    booker.read_line()
  })
}

// Returns how many references each clerk took.
fn fill(filling: Filling) -> List<Int> {
  tasks.cancel_when(
    () => tasks.map_index(filling.clerks, clerk => play_clerk(clerk, filling)),
    () => if filling is :canceled { _ = tasks.sleep(forever) } else { play_line() },
  )
}

fn check_other_questions(filling: Filling, taken: [Int]) {
  is_free = filling is :canceled or taken[7] == 0
  outcome = if is_free { "FAILED not_sent" } else { filling.answer() }
  doubts = if filling is :uncertain { taken.sum() } else { 0 }
  tasks.cancel_when(
    () => check_answers(
      "STATUS BA117\nBOOK BA117 BOB\nRELAY OUTCOME R7-1\nRELAY DOUBT {doubts + 1}\n",
      "OK FLT BA117 ON TIME\nOK BOOKED BOB\n{outcome}\nOK {doubts}\n",
    ),
    play_line,
  )
}

// A repeat is still answered, and the host has had one change for each reference that wasn't
// refused or canceled.
fn check_repeat(filling: Filling, taken: [Int]) {
  clerk = taken.find_where(count => count > 0) else panic("no reference was taken")
  tasks.cancel_when(
    () => check_answers("{filling.once("R{clerk}-1")}\n", "{filling.answer()}\n"),
    play_line,
  )

  booked = Host.times_booked(filling.passenger())
  if booked != if filling is :canceled { 0 } else { taken.sum() } {
    panic("{taken.sum()} references made {booked} bookings ({filling.name})")
  }
}

// More clerks connect than the relay has room for, and then all ask the longest question at once.
fn check_crowd(megabytes: Int) {
  question = "STATUS ".pad_end(largest_question, 'X')
  answers = tasks.cancel_when(
    () => tasks.map_index(min(25 * megabytes, 900), _ => {
      var clerk = connect_clerk()
      _ = tasks.sleep(100ms)
      if clerk.is_quiet() { clerk.send(question) }
      clerk.read_line()
    }),
    () => {
      _ = tasks.sleep(300ms)  // By then all the questions are queued.
      play_line()
    },
  )

  replies = answers.count(answer => answer == "OK {true_reply(question)}")
  refusals = answers.count(answer => answer == "FAILED busy")
  if replies < min(12 * megabytes, answers.size) or replies + refusals != answers.size {
    panic("a crowd of {answers.size} got {replies} replies and {refusals} refusals")
  }
}

fn setup_of(filling: Filling, megabytes: Int) -> Setup {
  Setup { ledger: "{filling.name}-{megabytes}", megabytes }
}

// Fills a ledger, and starts on it again after a kill and after a shutdown.
fn check_full_ledger(filling: Filling, megabytes: Int) -> List<Int> {
  Host.start_over(trouble_percent: 0)
  var taken = List<Int>()
  for run in 0..3 {
    with_relay(Setup { ..setup_of(filling, megabytes), is_killed: run == 0 }, () => {
      if run == 0 { taken = fill(filling) }
      check_other_questions(filling, taken)
      check_repeat(filling, taken)
      if run == 1 { check_crowd(megabytes) }
    })
  }

  Log.line("{megabytes}M held {taken.sum()} references ({filling.name})")
  if taken.sum() < megabytes { panic("references were refused while there was room") }
  taken
}

// Lowers the limit by a megabyte at a time. The relay has to answer questions under each limit
// until it refuses to start, and from then on it has to say why.
fn check_lowered_limits(filling: Filling, megabytes: Int) {
  taken = check_full_ledger(filling, megabytes)
  var refusals = 0
  for lower in reverse 16..megabytes {
    setup = Setup { ..setup_of(filling, megabytes), megabytes: lower }
    if refusals == 0 and try_relay(setup, () => check_other_questions(filling, taken)) { continue }

    refusals += 1
    ran = exec.run(relay_command(setup), timeout: 20s)
    if ran.status is not :exited(1) or not ran.error.contains("leaves no room") {
      panic("under {lower}M the relay said {ran.error.utf8_lossy()}")
    }
  }

  if refusals == 0 { panic("the ledger fit under every limit") }
}

fn main() {
  with Host = FakeHost(1, 0) {
    for filling in Filling.all {
      for megabytes in [16, 19, 23, 28] { _ = check_full_ledger(filling, megabytes) }
    }

    for megabytes in [40, 48] { _ = check_full_ledger(:short, megabytes) }
    _ = check_full_ledger(:long_words, 100)
    check_lowered_limits(:short, 64)
    check_lowered_limits(:uncertain, 64)
  }
}
