// Fills the built relay's ledger under small limits on its memory, which a scene doesn't have.
import exec
import net
import tasks
import server/listener
import ../demo/fake_host { true_reply }
import ./harness { check_answers, relay_command, with_relay }

// Plays one line until it's canceled, and panics if it's hung up.
fn play_line(line_port: net.Port) {
  socket = net.connect("127.0.0.1", line_port) catch _ { panic("a line could not dial in") }
  var connection = listener.wrap_outgoing(socket.id(), forever)
  {
    loop {
      connection.send("{true_reply(connection.read_line(2048).utf8_lossy())}\n")
    }
  } catch _ {
    if not tasks.is_canceled() { panic("a line was hung up") }
  }
}

// Books under new references until one is refused.
fn book_until_refused(port: net.Port, clerk: Int) {
  socket = net.connect("127.0.0.1", port)
  var connection = listener.wrap_outgoing(socket.id(), 60s), turn = 0
  loop {
    turn += 1
    connection.send("RELAY ONCE R{clerk}-{turn} BOOK BA117 SMITH\n")
    answer = connection.read_line(2048).utf8_lossy()
    if answer == "FAILED ledger" { return }
    if answer != "OK BOOKED SMITH" { panic("reference R{clerk}-{turn} got {answer}") }
  }
}

fn check_other_questions(port: net.Port, line_port: net.Port) {
  tasks.cancel_when(
    () => check_answers(
      port,
      "STATUS BA117\nBOOK BA117 BOB\nRELAY OUTCOME R7-1\nRELAY DOUBT 1\n",
      "OK FLT BA117 ON TIME\nOK BOOKED BOB\nOK BOOKED SMITH\nOK 0\n",
    ),
    () => play_line(line_port),
  )
}

fn check_full_ledger(megabytes: Int) {
  limit = "export STET_MEMORY={megabytes}M"
  options = "--ledger=full-{megabytes}"
  with_relay(30s, limit, options, (port, line_port) => {
    tasks.cancel_when(
      () => _ = tasks.map_index(50, clerk => book_until_refused(port, clerk)),
      () => play_line(line_port),
    )
    check_other_questions(port, line_port)
  })

  with_relay(30s, limit, options, (port, line_port) => check_other_questions(port, line_port))
}

fn check_lowered_limit() {
  command = relay_command(30s, "export STET_MEMORY=16M", "--ledger=full-48")
  ran = exec.run(command, timeout: 20s)
  if ran.status is not :exited(1) or not ran.error.contains("leaves no room") {
    panic("a ledger that doesn't fit wasn't refused: {ran.error.utf8_lossy()}")
  }
}

fn main() {
  check_full_ledger(48)
  check_full_ledger(40)
  check_lowered_limit()
}
