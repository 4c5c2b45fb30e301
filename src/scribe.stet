// Reads and writes the ledger's log, on a thread of its own. A disk that stalls blocks the thread
// that uses it, so no other may.
import bytes
import cores
import error
import tasks
import server/config
import server/wal
import ./book { Book, Event }
import ./room
import ./tray { Handover, Receipt, Tray }

pub const retry_interval = 1s

locked port Thread = cores.Crew<()>

// How the book gets from the scribe's thread to the one that serves.
locked port Opening = Slot { put, is_filled, take_book }

type Opened = book(Book) | refused(error.Error)
type Slot { opened: Opened? = none }

const has_opened = tasks.Notify.new()

fn Slot.put(edit self, take opened: Opened) {
  @opened = opened
  has_opened.wake_all()
}

fn Slot.is_filled(self) -> Bool { @opened is not none }

fn Slot.take_book(edit self) -> Opened? { @opened.take() }

// Opens and locks the ledger in this folder, or makes one, and calls `keep` with its book. Until
// `keep` closes the tray, what's left there is written to the log.
pub fn run(folder: Path, keep: concurrent fn(take Book) fails error.Error) {
  with Thread = cores.Crew<()>.new(max_threads: 1), Opening = Slot {} {
    cores.with_threads(Thread, () => keep(start()), _ => work(folder))
  }
}

fn start() -> Book {
  if not Thread.start(()) {
    fail config.exit_error(1, "the ledger's thread can't be started")
  }

  _ = has_opened.wait_until(forever, () => Opening.is_filled())
  match take (Opening.take_book() else panic("nothing cancels the wait for the book")) {
    :book(book) => book
    :refused(why) => fail why
  }
}

fn work(folder: Path) {
  var book = Book()
  var log = open(folder, edit book) catch e { return Opening.put(:refused(e)) }
  Opening.put(:book(book))
  with wal.Wal = edit log {
    tasks.cancel_when(
      () => {
        tasks.cancel_when(
          () => _ = tray.closed.wait_until(forever, () => Tray.is_closed()),
          keep_writing,
        )
        _ = write_all(Tray.unwritten())  // The writer syncs these as it closes.
      },
      () => wal.run_writer(dump: _ => false, can_replay: _ => true),  // It makes no checkpoints.
    )
  }
}

// This looks for room before each record, or a ledger that's far too large would run the process
// out of memory before `keeper.run` could refuse it.
fn open(folder: Path, edit book: Book) -> wal.Writer {
  var has_room = true
  var log = wal.open(folder, "ledger", record => {
    has_room = room.is_left_for_questions()
    has_room and replay(edit book, record)
  }) catch e {
    if not has_room { fail room.none_left() }
    fail config.exit_error(1, "the ledger can't be opened: {e.detail()}")
  }

  log.disable_checkpoints()
  log
}

fn replay(edit book: Book, record: [u8]) -> Bool {
  bytes.try_decode<Event>(record) is some(event) and book.apply(event)
}

fn keep_writing() {
  while tray.work_offered.wait_until(forever, () => Tray.has_work()) and not tasks.is_canceled() {
    write_batch()
  }
}

fn write_batch() {
  claim before Tray.finish(receipt) {
    if receipt.is_synced { last wal.wait_synced returned true }
  }

  events = Tray.unwritten()
  accepted = write_all(events)
  is_synced = (accepted > 0 or events.is_empty()) and wal.wait_synced(wal.last_seq())
  if not Tray.finish(Receipt { accepted, is_synced }) { _ = tasks.sleep(retry_interval) }
}

// Stops at the first event that's refused, so that none is overtaken. Returns how many weren't.
fn write_all(events: [Event]) -> Size {
  for at, event in events {
    _ = wal.write(bytes.encode(event)) catch _ { return at }
  }

  events.size
}
