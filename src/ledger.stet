// Decides each command's answer, and what has to be on the disk first. The keeper hands those
// events to the scribe, who saves them.
//
// Writes go to the disk in batches, in the order that they arose. An answer is held with the next
// batch, so a clerk is told nothing until all that came before has been saved or has failed to be.
import tasks
import ./book { Book, Event }
import ./catalog { Request }
import ./command { Command, Once, Reference }
import ./doubts { Doubts }
import ./ending { Ending }
import ./question { Outcome, Reason }
import ./tray { Fate, Receipt }

const ok_checked: Outcome = :reply("CHECKED")

pub const work_to_save = tasks.Notify.new()
pub const change_cleared = tasks.Notify.new()
pub const time_ran_out = tasks.Notify.new()
const answered = tasks.Notify.new()
const cancel_asked = tasks.Notify.new()

pub fn answer_to(ticket: Int) -> tasks.Notify { answered.derive(ticket) }

pub fn cancel_of(reference: Reference) -> tasks.Notify { cancel_asked.derive_from_text(reference) }

// This is edited in place, as it's too large to draft. So a panic in it ends the process.
pub shared port SharedLedger = Ledger {
  submit,
  under_way,
  has_answer,
  take_answer,
  end,
  take_cleared,
  has_cancel,
  refuse_cancels,
  has_work,
  begin_save,
  end_save,
  owes_disk,
  run_out_of_time,
  is_out_of_time,
}

pub data Change { reference: Reference, request: Request }

type Write =
  | take_reference(Change)  // The change waits for this, and fails if it isn't saved.
  | check(Reference, Int)   // So does the check with this ticket.
  | end(Ending)             // This has happened, whether or not it's saved.
  | record(Event)           // So has this, and nobody waits for it.

fn Write.event(self) -> Event {
  match self {
    :take_reference(change) => :taken(change.reference, change.request.text)
    :check(reference, _) => :checked(reference, true)
    :end(ending) => :ended(ending.reference, ending.outcome)
    :record(event) => event
  }
}

data Batch { writes: List<Write> = [], answers: List<(Int, Outcome)> = [] }

// A ticket is the number of one command, under which its clerk collects the answer.
pub type Ledger {
  book: Book,
  doubts: Doubts,
  waiters: Map<Reference, List<Int>> = Map(),  // the tickets that wait for each change under way
  cancels: Map<Reference, List<Int>> = Map(),  // and those that ask for it to be called off
  next: Batch = Batch {},
  saving: Batch = Batch {},
  owed: List<Event> = [],  // what the disk still needs to agree with the book, ahead of `next`
  cleared: Deque<Change> = Deque(),  // changes whose references are saved, so they may be sent
  answers: Map<Int, Outcome> = Map(),
  last_ticket: Int = 0,
  is_out_of_time: Bool = false,
  // The reference of each change that `take_cleared` has given out, and of each that then failed.
  given_out: ProofOnly<List<Reference>> = proof_only([]),
  failed: ProofOnly<List<Reference>> = proof_only([]),
}
  // A reference has one change given out or on its way, besides those that failed, and a free
  // reference has none.
  claim every reference: Reference { @spare_sends(reference) >= 0 }
  claim every pub method except [take_cleared] { @given_out == old @given_out }
  claim every pub method except [end] { @failed == old @failed }

  claim every method { @book.continues((old self).book) }

  // A cancel is never forgotten, and a free reference is never taken for words canceled under it.
  claim every method { @book.keeps_cancels_of((old self).book) }
  claim every pub method {
    every reference: Reference {
      if @book.entries.get(reference) is some(entry)
          and not (old self).book.entries.has(reference) {
        not (old self).book.has_canceled(reference, entry.request)
      }
    }
  }

  // Only a save clears a change.
  claim every pub method except [end_save, take_cleared] { identical(@cleared, old @cleared) }

spec fn takes(writes: [Write], reference: Reference) -> Int {
  writes.count(write => write is :take_reference(change) and change.reference == reference)
}

spec fn Ledger.spare_sends(self, reference: Reference) -> Int {
  allowed = @failed.count(each => each == reference)
    + if @book.entries.has(reference) { 1 } else { 0 }
  allowed
    - @given_out.count(each => each == reference)
    - @cleared.count(change => change.reference == reference)
    - takes(@saving.writes, reference)
    - takes(@next.writes, reference)
}

// Starts from the book as the disk had it.
pub fn Ledger.new(take book: Book) -> Ledger {
  book.restart()
  Ledger { doubts: Doubts(book), book }
}

// Takes a command, and returns its ticket. With a `refusal`, no new reference is taken. Returns
// none for a change that the catalog doesn't allow, unless it's a repeat.
pub fn Ledger.submit(edit self, command: Command, refusal: Reason?) -> Int? {
  claim (result is none)
    == (command is :once(once) and once.request is none and not (old self).is_repeat(once))

  // Whatever the catalog says, a repeat only asks for its reference's outcome.
  claim if command is :once(once) and (old self).is_repeat(once) {
    result is some(ticket)
      and Ledger.give_outcome(_, ticket, once.reference) called
      and Ledger.start never called
  }

  @last_ticket += 1
  ticket = @last_ticket
  match command {
    :once(once) if @is_repeat(once) => @give_outcome(ticket, once.reference)
    :once(once) => @start(ticket, once.reference, try once.request, refusal)
    :outcome(reference) => @give_outcome(ticket, reference)
    :doubt(position) => @hold(ticket, :reply(@describe_doubt(position)))
    :checked(reference) => @check(ticket, reference)
    :cancel(reference) => @cancel(ticket, reference)
  }

  work_to_save.wake_all()
  ticket
}

// The number of changes that have no outcome yet. Each has at least its own clerk's ticket waiting.
pub fn Ledger.under_way(self) -> Size { @waiters.size }

fn Ledger.is_repeat(self, once: Once) -> Bool {
  @book.entries.get(once.reference) is some(entry) and entry.has_words_of(once.words)
}

// Takes the reference for a change that isn't a repeat, or else says why not.
fn Ledger.start(edit self, ticket: Int, reference: Reference, request: Request, refusal: Reason?) {
  if @book.entries.has(reference) { return @hold(ticket, :failed(:reference_in_use)) }
  if @book.has_canceled(reference, request.text) { return @hold(ticket, :failed(:canceled)) }
  if refusal is some(reason) { return @hold(ticket, :failed(reason)) }

  @apply(:taken(reference, request.text))
  @next.writes.push(:take_reference(Change { reference, request }))
  @give_outcome(ticket, reference)
}

fn Ledger.give_outcome(edit self, ticket: Int, reference: Reference) {
  claim @next.answers
    == old @next.answers + match @book.entries.get(reference) {
      none => [(ticket, Outcome.failed(:not_sent))]
      some(entry) => if entry.outcome is some(outcome) { [(ticket, outcome)] } else { [] }
    }

  entry = @book.entries.get(reference) else return @hold(ticket, :failed(:not_sent))
  match entry.outcome {
    some(outcome) => @hold(ticket, outcome)
    none => @waiters.get_or_insert(reference, []).push(ticket)
  }
}

fn Ledger.describe_doubt(self, position: Int) -> List<u8> {
  total = "{@doubts.total()}"
  reference = @doubts.nth(position) else return total.into_bytes()
  concat(["{total} {reference} ", @book.entries[reference].request])
}

fn Ledger.check(edit self, ticket: Int, reference: Reference) {
  match @book.entries.get(reference) {
    some(entry) if entry.is_in_doubt() and @is_out_of_time => @hold(ticket, :failed(:stopping))
    some(entry) if entry.is_in_doubt() => @next.writes.push(:check(reference, ticket))
    some(entry) if entry.is_uncertain() => @hold(ticket, ok_checked)
    else => @hold(ticket, :failed(:not_uncertain))
  }
}

// Only the keeper can tell if a change under way has been sent, so the cancel is left for it. Until
// then the reference stays taken, so that its events reach the disk in order.
fn Ledger.cancel(edit self, ticket: Int, reference: Reference) {
  claim identical(@book, old @book) and identical(@next.writes, old @next.writes)
  claim every other: Reference {
    other == reference or @cancels.get(other) == (old @cancels).get(other)
  }

  claim @next.answers
    == old @next.answers + match @book.entries.get(reference) {
      none => [(ticket, Outcome.failed(:not_sent))]
      some(entry) => if entry.outcome is none { [] } else { [(ticket, Outcome.failed(:too_late))] }
    }

  entry = @book.entries.get(reference) else return @hold(ticket, :failed(:not_sent))
  if entry.outcome is not none { return @hold(ticket, :failed(:too_late)) }
  @cancels.get_or_insert(reference, []).push(ticket)
  cancel_of(reference).wake_all()
}

pub fn Ledger.has_cancel(self, reference: Reference) -> Bool { @cancels.has(reference) }

// Call this if the change has been sent.
pub fn Ledger.refuse_cancels(edit self, reference: Reference) {
  for ticket in @take_cancels(reference) { @hold(ticket, :failed(:too_late)) }
  work_to_save.wake_all()
}

fn Ledger.take_cancels(edit self, reference: Reference) -> List<Int> {
  @cancels.swap_remove(reference) else []
}

fn Ledger.apply(edit self, event: Event) {
  proved require if event is :ended(freed, :failed(_)) { @spare_sends(freed) >= 1 }

  if not @book.apply(event) { panic("the ledger's events are in order") }
  if event is :ended(reference, _) | :checked(reference, _)
      and @book.entries.get(reference) is some(entry) {
    @doubts.update(reference, entry)
  }
}

fn Ledger.hold(edit self, ticket: Int, take answer: Outcome) {
  @next.answers.push((ticket, answer))
}

fn Ledger.release(edit self, ticket: Int, take answer: Outcome) {
  @answers[ticket] = answer
  answer_to(ticket).wake_all()
}

pub fn Ledger.has_answer(self, ticket: Int) -> Bool { @answers.has(ticket) }

pub fn Ledger.take_answer(edit self, ticket: Int) -> Outcome? { @answers.swap_remove(ticket) }

pub fn Ledger.take_cleared(edit self) -> Change? {
  claim @given_out
    == if result is some(change) { old @given_out + [change.reference] } else { old @given_out }

  change = try @cleared.pop_front()
  @given_out = proof_only(@given_out + [change.reference])
  change
}

// Records how a change that was cleared has ended, or its late reply.
pub fn Ledger.end(edit self, reference: Reference, outcome: Outcome) {
  claim before Book.apply(_, event) { event == :ended(reference, outcome) }
  claim before Ledger.write_ending(_, ended, how, _) { ended == reference and how == outcome }
  claim @failed == if outcome is :failed(_) { old @failed + [reference] } else { old @failed }

  if outcome is :failed(_) { @failed = proof_only(@failed + [reference]) }
  @apply(:ended(reference, outcome))
  for ticket in @take_waiters(reference) { @hold(ticket, outcome) }
  @write_ending(reference, outcome, is_reference_saved: true)
  work_to_save.wake_all()
}

fn Ledger.write_ending(
  edit self,
  reference: Reference,
  outcome: Outcome,
  is_reference_saved: Bool,
) {
  proved require if outcome is :failed(_) { not @book.entries.has(reference) }

  // It takes this reference's cancels with it, and no others.
  spec waiting = (old @cancels).get(reference) else []
  claim @next.writes
    == old @next.writes
      + [Write.end(Ending { reference, outcome, cancels: waiting, is_reference_saved })]

  cancels = @take_cancels(reference)
  @next.writes.push(:end(Ending { reference, outcome, cancels, is_reference_saved }))
}

fn Ledger.take_waiters(edit self, reference: Reference) -> List<Int> {
  @waiters.swap_remove(reference) else []
}

pub fn Ledger.has_work(self) -> Bool { not (@next.writes.is_empty() and @next.answers.is_empty()) }

pub fn Ledger.owes_disk(self) -> Bool { not @owed.is_empty() }

// Call this when a shutdown leaves no more time for new checks, or to wait for a slow disk.
pub fn Ledger.run_out_of_time(edit self) {
  @is_out_of_time = true
  time_ran_out.wake_all()
}

pub fn Ledger.is_out_of_time(self) -> Bool { @is_out_of_time }

// Returns the events to add to the disk. Call `end_save` before the next call.
pub fn Ledger.begin_save(edit self) -> List<Event> {
  batch = replace(edit @next, Batch {})
  again = replace(edit @owed, []).map(event => Write.record(event))
  @saving = Batch { ..batch, writes: again + batch.writes }
  @saving.writes.map(write => write.event())
}

// Takes the disk's answer to the events that `begin_save` returned.
pub fn Ledger.end_save(edit self, receipt: Receipt) {
  // A change is cleared only if the event that took its reference is safe.
  claim every change in @cleared {
    (old @cleared).any(each => each == change)
      or (receipt.is_synced and any at in 0..(old @saving.writes).size {
        at < receipt.accepted and (old @saving.writes)[at] == :take_reference(change)
      })
  }

  var batch = replace(edit @saving, Batch {})
  for at, write in batch.writes {
    invariant every reference: Reference {
      @spare_sends(reference) >= takes(batch.writes[at..], reference)
    }

    invariant every reference: Reference {
      if @book.entries.has(reference) { (old self).book.entries.has(reference) }
    }

    fate = receipt.fate_of(at)
    match write {
      :take_reference(change) => @finish_taking(change, fate)
      :check(reference, ticket) => @finish_check(reference, ticket, fate)
      :end(ending) => {
        if fate is :refused { @owed.push(write.event()) }
        batch.answers.append(ending.answers(fate))
      }
      :record(event) => if fate is :refused { @owed.push(event) }
    }
  }

  for (ticket, answer) in batch.answers { @release(ticket, answer) }
}

fn Ledger.finish_taking(edit self, change: Change, fate: Fate) {
  proved require @spare_sends(change.reference) >= 1
  claim every reference: Reference {
    @spare_sends(reference)
      == (old self).spare_sends(reference) - if reference == change.reference { 1 } else { 0 }
  }

  claim every reference: Reference {
    if @book.entries.has(reference) { (old self).book.entries.has(reference) }
  }

  if fate is :saved {
    @cleared.push_back(change)
    change_cleared.wake_all()
  } else if @has_cancel(change.reference) {
    @cancel_unsaved(change, fate)
  } else {
    @fail_unsaved(change.reference, fate)
  }
}

// The disk only needs to hear of this failure if the reference may have reached it.
fn Ledger.fail_unsaved(edit self, reference: Reference, fate: Fate) {
  proved require @spare_sends(reference) >= 1

  @free(reference, :ledger)
  if fate is :unconfirmed { @owed.push(:ended(reference, :failed(:ledger))) }
}

// The disk always needs to hear of a cancel, and of its words, or a restart would send a repeat.
fn Ledger.cancel_unsaved(edit self, change: Change, fate: Fate) {
  proved require @spare_sends(change.reference) >= 1

  @free(change.reference, :canceled)
  if fate is :refused { @owed.push(:taken(change.reference, change.request.text)) }
  @write_ending(change.reference, :failed(:canceled), is_reference_saved: false)
}

// Fails a change that was never cleared, and tells those who wait for it.
fn Ledger.free(edit self, reference: Reference, reason: Reason) {
  proved require @spare_sends(reference) >= 1
  claim every other: Reference {
    @book.entries.has(other) == (other != reference and (old self).book.entries.has(other))
  }

  @apply(:ended(reference, :failed(reason)))
  for ticket in @take_waiters(reference) { @release(ticket, :failed(reason)) }
}

fn Ledger.finish_check(edit self, reference: Reference, ticket: Int, fate: Fate) {
  if fate is :saved { @apply(:checked(reference, true)) }

  // Another clerk's check may have been saved, though this one wasn't.
  if @book.entries[reference].is_checked { return @release(ticket, ok_checked) }
  if fate is :unconfirmed { @owed.push(:checked(reference, false)) }
  @release(ticket, :failed(:ledger))
}
