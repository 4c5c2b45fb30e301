// Does the ledger's work: saves its events, and takes its changes to the host. None of that belongs
// to a connection, so a clerk who leaves doesn't stop it.
import bytes
import error
import shared_state
import tasks
import server/config
import server/wal
import ./asking
import ./book { Book, Event }
import ./command { Reference }
import ./ledger { Books, Change }
import ./question { Outcome }
import ./relay { Shared }
import ./room

const retry_interval = 1s

// Opens and locks the ledger in this folder, or makes one, and applies its events to the book.
pub fn open(folder: Path, edit book: Book) -> wal.Writer {
  var has_room = true
  var log = wal.open(folder, "ledger", record => {
    has_room = room.is_left_for_questions()
    has_room and replay(edit book, record)
  }) catch e {
    if not has_room { fail no_room() }
    fail config.exit_error(1, "the ledger can't be opened: {e.detail()}")
  }

  log.disable_checkpoints()
  log
}

fn no_room() -> error.Error {
  config.exit_error(1, "the ledger leaves no room to answer questions, so raise STET_MEMORY")
}

fn replay(edit book: Book, record: [u8]) -> Bool {
  bytes.try_decode<Event>(record) is some(event) and book.apply(event)
}

// Keeps the ledger while `serve` runs. Each task is canceled after those that give it work.
pub fn run(timeout: Duration, serve: fn()) {
  // A stalled disk blocks the thread that uses it, and this is the one that serves the clerks.
  claim never uses files

  tasks.cancel_when(
    () => {
      if not room.is_left_for_questions() { fail no_room() }
      tasks.cancel_when(() => tasks.cancel_when(serve, () => carry_out_all(timeout)), keep_saving)
      _ = write_all(Books.begin_save())  // The writer syncs these as it closes.
    },
    () => wal.run_writer(dump: _ => false, can_replay: _ => true),  // It makes no checkpoints.
  )
}

fn keep_saving() {
  var was_failing = false
  loop {
    pause = if Books.owes_disk() { retry_interval } else { forever }
    _ = ledger.work_to_save.wait_until(pause, () => Books.has_work())
    if tasks.is_canceled() { return }
    is_failing = not (save_batch() else continue)
    if is_failing and not was_failing { Log.line("the ledger can't be saved") }
    if was_failing and not is_failing { Log.line("the ledger is being saved again") }
    was_failing = is_failing
  }
}

// Returns whether all of its events were saved, or none if it only had answers.
fn save_batch() -> Bool? {
  claim before Books.end_save(_, is_safe) {
    if is_safe { last wal.wait_synced returned true }
  }

  events = Books.begin_save()
  accepted = write_all(events)
  is_synced = accepted > 0 and wait_for_sync()
  Books.end_save(accepted, is_synced)
  if events.is_empty() { none } else { is_synced and accepted == events.size }
}

fn wait_for_sync() -> Bool {
  tasks.cancel_when(
    () => wal.wait_synced(wal.last_seq()),
    () => _ = ledger.hurried.wait_until(forever, () => Books.is_hurried()),
  )
}

// Stops at the first event that's refused, so that none is overtaken. Returns how many weren't.
fn write_all(events: [Event]) -> Size {
  for at, event in events {
    _ = wal.write(bytes.encode(event)) catch _ { return at }
  }

  events.size
}

fn carry_out_all(timeout: Duration) {
  tasks.workers(
    max_tasks: tasks.unlimited,
    () => ledger.change_cleared.wait_for_item(() => Books.take_cleared()),
    change => carry_out(change, timeout),
  )
}

// If a panic or a limit stops a change's task, those who wait for it still get a safe answer.
unique type Errand { reference: Reference } cleanup abandon(reference)

fn abandon(reference: Reference) { Books.end(reference, :uncertain(:stopping)) }

fn carry_out(change: Change, timeout: Duration) {
  // The change is asked once, and what's recorded for it is that question's outcome or late reply.
  claim asking.begin.calls.size <= 1
  claim before asking.begin(request) { identical(request, change.request) }
  claim never uses Books.end except [record, abandon]
  claim before record(reference, recorded) {
    reference == change.reference
      and if asking.begin called {
        last relay.Relay.ask returned id
          and (last relay.Relay.conclude(_, id) returned recorded
            or (recorded is :reply(text)
              and last relay.Relay.late_reply(_, id) returned some(text)))
      } else {
        recorded is :failed(:canceled) and last Books.has_cancel(reference) returned true
      }
  }

  // One that's canceled before it's asked never is, and a cancel only reaches its own question.
  claim before asking.begin(_) { not record called }
  claim before wait_for_cancel(reference, watched) {
    reference == change.reference and last relay.Relay.ask returned watched
  }

  if Books.has_cancel(change.reference) { return record(change.reference, :failed(:canceled)) }

  errand = Errand { reference: change.reference }
  ticket = asking.begin(change.request)
  outcome = tasks.cancel_when(
    () => {
      // These belong together, or a line could take the question just after its time had run out.
      asking.wait_for_end(ticket.id, timeout, time => wait_until(ticket.id, time))
      shared_state.change(Shared, (relay, _) => relay.conclude(ticket.id))
    },
    () => wait_for_cancel(change.reference, ticket.id),
  )

  errand.cancel_cleanup()
  record(change.reference, outcome)
  if wait_for_late_reply(ticket.id) is some(reply) {
    record(change.reference, :reply(reply))
    Log.line("reference {change.reference} got a late reply")  // A reply may name a passenger.
  }
}

fn record(reference: Reference, outcome: Outcome) { Books.end(reference, outcome) }

// Returns once a cancel has called the question off, and refuses those that come too late.
fn wait_for_cancel(reference: Reference, id: Int) {
  claim before relay.Relay.call_off(_, called_off) {
    called_off == id and last Books.has_cancel(reference) returned true
  }

  claim before Books.refuse_cancels(refused) {
    refused == reference and last relay.Relay.call_off returned false
  }

  while ledger.cancel_of(reference).wait_until(forever, () => Books.has_cancel(reference)) {
    if shared_state.change(Shared, (relay, _) => relay.call_off(id)) { return }
    Books.refuse_cancels(reference)
  }
}

// This doesn't wait for ever, since a line that doesn't settle its questions is hung up.
fn wait_for_late_reply(id: Int) -> List<u8>? {
  _ = relay.end_of(id)
    .wait_until(forever, () => not shared_state.read(Shared, relay => relay.may_reply_late(id)))
  shared_state.read(Shared, relay => relay.late_reply(id))
}

// Waits until that time. Returns false as soon as the question ends or the task is canceled.
fn wait_until(id: Int, time: MonotonicTime) -> Bool {
  has_ended = relay.end_of(id).wait_until(
    time - Clock.monotonic(),
    () => shared_state.read(Shared, relay => relay.has_ended(id)),
  )
  not has_ended and not tasks.is_canceled()
}
