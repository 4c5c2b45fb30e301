// The stages of a shutdown, and how its time is shared among them.
import shared_state
import tasks
import server/listener
import ./relay { Shared }

// Both listeners have ended this long after SIGTERM.
pub const time_limit = 4s

// The listeners' own rule: they keep this much for goodbyes, and end the connections before it.
const time_for_goodbyes = 600ms

// The stages, in order.
const time_to_notice = 200ms
const time_for_host = 2s       // The host may finish what it has been sent.
const time_for_saving = 800ms  // A slow disk may save how those questions ended.

// After that, a batch only gets this long before the disk counts as slow. Two may be left: the one
// that's being saved, and the one behind it.
pub const time_for_last_batch = 150ms

// Every stage is over while the clerks can still be answered.
claim time_to_notice + time_for_host + time_for_saving + time_for_last_batch * 2
  < time_limit - time_for_goodbyes

// Runs until it's canceled, and takes the relay through a shutdown once the listeners begin one.
pub fn watch(when_out_of_time: fn()) {
  while not listener.is_draining() {
    if tasks.sleep(time_to_notice) is not :woke { return }
  }

  shared_state.change(Shared, (relay, tx) => relay.enter(edit tx, :draining))
  if tasks.sleep(time_for_host) is not :woke { return }
  shared_state.change(Shared, (relay, tx) => relay.enter(edit tx, :closing))
  if tasks.sleep(time_for_saving) is not :woke { return }
  when_out_of_time()
  _ = tasks.sleep(forever)
}
