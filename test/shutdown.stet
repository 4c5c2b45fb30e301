// Stops the built relay while clerks keep it busy, each sending a new change as soon as their last
// is answered. A scene's clerks are never quick enough to keep a connection open that way.
import io
import tasks
import ../demo/fake_host { FakeHost, Host }
import ./harness { Setup, beside_host, connect_clerk, with_relay }

fn is_listening() -> Bool {
  _ = connect_clerk() catch _ { return false }
  true
}

// Books until the connection closes.
fn keep_booking(number: Int) {
  var clerk = connect_clerk() catch _ { panic("a clerk couldn't connect") }
  var turn = 0
  loop {
    turn += 1
    answer = clerk.ask("RELAY ONCE R{number}-{turn} BOOK BA117 SMITH") catch _ { return }
    if answer is not "OK BOOKED SMITH" | "FAILED stopping" { panic("a shutdown gave {answer}") }
  }
}

fn check_shutdown(run: Int) {
  setup = Setup { timeout: 10s, ledger: "data-{run}", log_file: "log" }
  _ = tasks.all(
    () => with_relay(setup, () => _ = tasks.sleep(1s)),
    () => {
      while not is_listening() { _ = tasks.sleep(10ms) }
      beside_host(() => tasks.each_index(20, number => keep_booking(number)))
    },
  )

  if io.read("log").contains("can't be saved") { panic("a shutdown blamed a healthy disk") }
}

fn main() {
  for run in 0..5 {
    with Host = FakeHost(1, 0) {
      check_shutdown(run)
      if Host.times_booked("SMITH") == 0 { panic("nothing was booked before the shutdown") }
    }
  }
}
