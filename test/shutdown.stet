// Stops the built relay while clerks keep it busy, each sending a new change as soon as their last
// is answered. A scene's clerks are never quick enough to keep a connection open that way.
import io
import net
import tasks
import server/listener
import ../demo/fake_host { FakeHost, Host }
import ./harness { ports, with_relay }

fn is_listening(port: net.Port) -> Bool {
  _ = net.connect("127.0.0.1", port) catch _ { return false }
  true
}

// Books until the connection closes.
fn keep_booking(port: net.Port, clerk: Int) {
  socket = net.connect("127.0.0.1", port) catch _ { panic("a clerk couldn't connect") }
  var connection = listener.wrap_outgoing(socket.id(), 60s), turn = 0
  loop {
    turn += 1
    connection.send("RELAY ONCE R{clerk}-{turn} BOOK BA117 SMITH\n") catch _ { return }
    answer = (connection.read_line(2048) catch _ { return }).utf8_lossy()
    if answer is not "OK BOOKED SMITH" | "FAILED stopping" { panic("a shutdown gave {answer}") }
  }
}

fn check_shutdown(run: Int) {
  (port, line_port) = ports()
  _ = tasks.all(
    () => with_relay(10s, options: "--ledger=data-{run} 2>log", (_, _) => _ = tasks.sleep(1s)),
    () => {
      while not is_listening(port) { _ = tasks.sleep(10ms) }
      tasks.cancel_when(
        () => tasks.each_index(20, clerk => keep_booking(port, clerk)),
        () => fake_host.keep_line("127.0.0.1", line_port, 0s),
      )
    },
  )

  if io.read("log").contains("can't be saved") { panic("a shutdown blamed a healthy disk") }
}

fn main() {
  for run in 0..5 {
    with Host = FakeHost(1, 0) {
      check_shutdown(run)
      if Host.times_booked("SMITH") == 0 { panic("nothing was booked before the shutdown") }
    }
  }
}
