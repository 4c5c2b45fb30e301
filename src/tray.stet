// Where the keeper leaves a batch of events for the scribe, and gets back what became of them.
// They're on different threads, so that the keeper can stop waiting whatever the disk does.
import tasks
import ./book { Event }

pub const work_offered = tasks.Notify.new()
pub const work_finished = tasks.Notify.new()
pub const closed = tasks.Notify.new()

pub locked port Tray = Handover {
  offer,
  has_receipt,
  collect,
  close,
  is_closed,
  has_work,
  unwritten,
  finish,
}

// The disk accepted this many of the batch's first events, and may have made those safe.
pub data Receipt { accepted: Size, is_synced: Bool }

// What became of one event. The disk goes on trying one that's unconfirmed, so a restart may or may
// not find it.
pub type Fate = saved | unconfirmed | refused

pub fn Receipt.fate_of(self, at: Int) -> Fate {
  if at >= @accepted { :refused } else if @is_synced { :saved } else { :unconfirmed }
}

type Stage =
  | empty
  | offered
  | finished(Receipt)
  | left  // The keeper has stopped waiting, and counts on the scribe to write the whole batch.

pub type Handover { stage: Stage = :empty, events: List<Event> = [], is_over: Bool = false }
  // A receipt only ever comes from the scribe.
  claim every method except [finish] { @stage is not :finished(_) or @stage == old @stage }

pub fn Handover.new() -> Handover { Handover {} }

// Returns false while an earlier batch is still not safe. Otherwise call `collect` next.
pub fn Handover.offer(edit self, take events: List<Event>) -> Bool {
  if @stage is not :empty { return false }
  @stage = :offered
  @events = events
  work_offered.wake_all()
  true
}

pub fn Handover.has_receipt(self) -> Bool { @stage is :finished(_) }

// If the scribe hasn't finished, any of the events may reach the disk. So then they all must, or
// those that follow them wouldn't make sense there.
pub fn Handover.collect(edit self) -> Receipt {
  claim if result.is_synced { old @stage == :finished(result) }

  if @stage is :finished(receipt) {
    @stage = :empty
    return receipt
  }

  @stage = :left
  Receipt { accepted: @events.size, is_synced: false }
}

// Adds the last events, which nobody waits for.
pub fn Handover.close(edit self, events: [Event]) {
  @events.extend(events)
  @is_over = true
  closed.wake_all()
}

pub fn Handover.is_closed(self) -> Bool { @is_over }

pub fn Handover.has_work(self) -> Bool { @stage is :offered | :left }

pub fn Handover.unwritten(self) -> List<Event> { @events }

// Takes the scribe's receipt for what `unwritten` last gave it. Returns false if the scribe has to
// try again.
pub fn Handover.finish(edit self, receipt: Receipt) -> Bool {
  claim if @stage is :finished(kept) and @stage != old @stage {
    old @stage is :offered and kept == receipt
  }

  if @stage is :offered {
    @stage = :finished(receipt)
    @events.clear()
    work_finished.wake_all()
  } else {
    @events.remove_range(0, receipt.accepted)
    if @events.is_empty() and receipt.is_synced { @stage = :empty }
  }

  @stage is not :left
}
