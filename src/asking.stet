// How long a question is waited for, whether a clerk's connection or the ledger has asked it.
import shared_state
import ./catalog { Request }
import ./relay { Shared }
import ./watchdog

// However the wait ends, the relay forgets the question, and so doesn't send it later.
pub unique type Pending { pub readonly id: Int } cleanup forget(id)

fn forget(id: Int) { shared_state.change(Shared, (relay, _) => relay.forget(id)) }

pub fn begin(request: Request) -> Pending {
  Pending { id: shared_state.change(Shared, (relay, tx) => relay.ask(edit tx, request)) }
}

// Waits until the question has ended, its time is up, or the asker can't wait any longer.
// `wait_until` waits until a time, but returns false as soon as the first or last of those happens.
//
// One that no line has taken gives up while a reply would still have had time, and a retry that's
// waiting then gives way. Or else a long queue would send every question just as it timed out.
pub fn wait_for_end(id: Int, timeout: Duration, wait_until: fn(MonotonicTime) -> Bool) {
  deadline = Clock.monotonic() + timeout
  if not wait_until(deadline - watchdog.overdue_after(timeout)) { return }
  if not shared_state.read(Shared, relay => relay.was_sent(id)) { return }
  shared_state.change(Shared, (relay, _) => relay.give_way(id))
  _ = wait_until(deadline)
}
