// Has strace hold up one of the built relay's calls on its ledger for a minute. That blocks a
// thread, which a scene can't show. README.md says how to run it.
import tasks
import ../demo/fake_host { FakeHost, Host }
import ../test/harness { Setup, beside_host, check_answers, with_relay }

fn check_stall(call: Str) {
  setup = Setup { timeout: 10s, ledger: call }

  // Opening a ledger takes those calls too, so strace only joins in after a second. The relay is
  // killed at the end, as strace holds up each thread's first call.
  strace = "strace -f -q -o /dev/null -p $$ -e inject={call}:delay_enter=60s:when=1"
  with_relay(Setup { ..setup, shell_prelude: "( (sleep 1; {strace}) & )", is_killed: true }, () => {
    _ = tasks.sleep(2s)
    started = Clock.monotonic()
    beside_host(() => {
      check_answers("RELAY ONCE A1 BOOK BA117 ANN\n", "FAILED ledger\n")
      if Clock.monotonic() - started > 32s { panic("the clerk was told too late") }

      _ = tasks.sleep(started + 35s - Clock.monotonic())
      check_answers("STATUS BA117\n", "OK FLT BA117 ON TIME\n")
      check_answers("BOOK BA117 BOB\n", "OK BOOKED BOB\n")
      if Clock.monotonic() - started > 36s { panic("a plain question waited for the disk") }

      _ = tasks.sleep(started + 65s - Clock.monotonic())
      check_answers("RELAY OUTCOME A1\n", "FAILED not_sent\n")
    })
  })

  with_relay(setup, () => check_answers("RELAY OUTCOME A1\n", "FAILED not_sent\n"))
  if Host.times_booked("ANN") != 0 { panic("a change that had failed was sent") }
}

fn main() {
  with Host = FakeHost(1, 0) {
    for call in ["fdatasync", "pwrite64"] { check_stall(call) }
  }
}
