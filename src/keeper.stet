// Does the ledger's work: hands its events to the scribe, brings back the disk's receipts, and
// takes its changes to the host. None of that belongs to a connection, so a clerk who leaves
// doesn't stop it.
import shared_state
import tasks
import ./asking
import ./command { Reference }
import ./ledger { SharedLedger, Change }
import ./question { Outcome }
import ./relay { Shared }
import ./room
import ./scribe
import ./shutdown
import ./tray { Receipt, Tray }

// This is just under the 30 s after which the log blocks the scribe's thread.
const max_wait_for_disk = 29900ms

// Keeps the ledger while `serve` runs. Each task is canceled after those that give it work.
pub fn run(timeout: Duration, serve: fn()) {
  // A stalled disk blocks the thread that uses it, and this is the one that serves the clerks.
  claim never uses files

  // `scribe.open` last looked before the final record, and before the doubt list was built.
  if not room.is_left_for_questions() { fail room.none_left() }
  tasks.cancel_when(() => tasks.cancel_when(serve, () => carry_out_all(timeout)), keep_saving)
  Tray.close(SharedLedger.begin_save())
}

fn keep_saving() {
  var was_failing = false
  loop {
    pause = if SharedLedger.owes_disk() { scribe.retry_interval } else { forever }
    _ = ledger.work_to_save.wait_until(pause, () => SharedLedger.has_work())
    if tasks.is_canceled() { return }
    is_failing = not (save_batch() else continue)

    // The relay stopped waiting, which is no fault of the disk's.
    if tasks.is_canceled() { return }
    if is_failing and not was_failing { Log.line("the ledger can't be saved") }
    if was_failing and not is_failing { Log.line("the ledger is being saved again") }
    was_failing = is_failing
  }
}

// Returns whether all of its events were saved, or none if it only had answers.
fn save_batch() -> Bool? {
  claim before SharedLedger.end_save(given) {
    if given.is_synced { last Tray.collect returned given }
  }

  events = SharedLedger.begin_save()
  receipt = if not events.is_empty() and Tray.offer(events) {
    wait_for_receipt()
    Tray.collect()
  } else {
    Receipt { accepted: 0, is_synced: false }
  }

  SharedLedger.end_save(receipt)
  if events.is_empty() { none } else { receipt.is_synced and receipt.accepted == events.size }
}

fn wait_for_receipt() {
  slow_at = Clock.monotonic() + shutdown.time_for_last_batch
  tasks.cancel_when(
    () => _ = tray.work_finished.wait_until(max_wait_for_disk, () => Tray.has_receipt()),
    () => if ledger.time_ran_out.wait_until(forever, () => SharedLedger.is_out_of_time()) {
      _ = tasks.sleep(slow_at - Clock.monotonic())
    },
  )
}

fn carry_out_all(timeout: Duration) {
  tasks.workers(
    max_tasks: tasks.unlimited,
    () => ledger.change_cleared.wait_for_item(() => SharedLedger.take_cleared()),
    change => carry_out(change, timeout),
  )
}

// If a panic or a limit stops a change's task, those who wait for it still get a safe answer.
unique type Errand { reference: Reference } cleanup abandon(reference)

fn abandon(reference: Reference) { SharedLedger.end(reference, :uncertain(:stopping)) }

fn carry_out(change: Change, timeout: Duration) {
  // The change is asked once, and what's recorded for it is that question's outcome or late reply.
  claim asking.begin.calls.size <= 1
  claim before asking.begin(request) { identical(request, change.request) }
  claim never uses SharedLedger.end except [record, abandon]
  claim before record(reference, recorded) {
    reference == change.reference
      and if asking.begin called {
        last relay.Relay.ask returned id
          and (last relay.Relay.conclude(_, id) returned recorded
            or (recorded is :reply(text)
              and last relay.Relay.late_reply(_, id) returned some(text)))
      } else {
        recorded is :failed(:canceled) and last SharedLedger.has_cancel(reference) returned true
      }
  }

  // One that's canceled before it's asked never is, and a cancel only reaches its own question.
  claim before asking.begin(_) { not record called }
  claim before wait_for_cancel(reference, watched) {
    reference == change.reference and last relay.Relay.ask returned watched
  }

  if SharedLedger.has_cancel(change.reference) {
    return record(change.reference, :failed(:canceled))
  }

  errand = Errand { reference: change.reference }
  pending = asking.begin(change.request)
  outcome = tasks.cancel_when(
    () => {
      // These belong together, or a line could take the question just after its time had run out.
      asking.wait_for_end(pending.id, timeout, time => wait_until(pending.id, time))
      shared_state.change(Shared, (relay, _) => relay.conclude(pending.id))
    },
    () => wait_for_cancel(change.reference, pending.id),
  )

  errand.cancel_cleanup()
  record(change.reference, outcome)
  if wait_for_late_reply(pending.id) is some(reply) {
    record(change.reference, :reply(reply))
    Log.line("reference {change.reference} got a late reply")  // A reply may name a passenger.
  }
}

fn record(reference: Reference, outcome: Outcome) { SharedLedger.end(reference, outcome) }

// Returns once a cancel has called the question off, and refuses those that come too late.
fn wait_for_cancel(reference: Reference, id: Int) {
  claim before relay.Relay.call_off(_, called_off) {
    called_off == id and last SharedLedger.has_cancel(reference) returned true
  }

  claim before SharedLedger.refuse_cancels(refused) {
    refused == reference and last relay.Relay.call_off returned false
  }

  while ledger.cancel_of(reference).wait_until(forever, () => SharedLedger.has_cancel(reference)) {
    if shared_state.change(Shared, (relay, _) => relay.call_off(id)) { return }
    SharedLedger.refuse_cancels(reference)
  }
}

// This doesn't wait for ever, since a line that doesn't settle its questions is hung up.
fn wait_for_late_reply(id: Int) -> List<u8>? {
  _ = relay.end_of(id)
    .wait_until(forever, () => not shared_state.read(Shared, relay => relay.may_reply_late(id)))
  shared_state.read(Shared, relay => relay.late_reply(id))
}

// Waits until that time. Returns false as soon as the question ends or the task is canceled.
fn wait_until(id: Int, time: MonotonicTime) -> Bool {
  has_ended = relay.end_of(id).wait_until(
    time - Clock.monotonic(),
    () => shared_state.read(Shared, relay => relay.has_ended(id)),
  )
  not has_ended and not tasks.is_canceled()
}
