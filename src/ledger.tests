import ./ending { ok_canceled }
import ./helpers { airline }

fn Ledger.try_give(edit self, words: Str) -> Int? {
  @submit(try command.parse(airline(), "RELAY {words}"), refusal: none)
}

fn Ledger.give(edit self, words: Str) -> Int { @try_give(words) else panic("an unknown command") }

fn Ledger.save(edit self) -> List<Event> {
  events = @begin_save()
  @end_save(Receipt { accepted: events.size, is_synced: true })
  events
}

// Gives a command that doesn't wait for the host, and returns its answer.
fn Ledger.answer(edit self, words: Str) -> Outcome? {
  ticket = @give(words)
  _ = @save()
  @take_answer(ticket)
}

test "a change is cleared once, and only after its reference is saved" {
  var ledger = Ledger(Book())
  for _ in 0..2 { _ = ledger.give("ONCE A1 BOOK BA1 ANN") }
  expect ledger.begin_save() == [:taken("A1", "BOOK BA1 ANN")]
  _ = ledger.give("ONCE A2 BOOK BA1 BOB")
  expect ledger.take_cleared() is none
  ledger.end_save(Receipt { accepted: 1, is_synced: true })
  expect ledger.take_cleared()?.reference == "A1" and ledger.take_cleared() is none
}

test "a line that isn't a change in the catalog is refused, and leaves no work" {
  var ledger = Ledger(Book())
  if each(false, true) { _ = ledger.answer("ONCE A1 BOOK BA1 ANN") }
  expect ledger.try_give(each("ONCE A1", "ONCE BOOK BA1 ANN", "ONCE A1 STATUS BA1")) is none
  expect not ledger.has_work()
}

test "nobody is told an outcome until it's saved" {
  var ledger = Ledger(Book())
  first = ledger.give("ONCE A1 BOOK BA1 ANN")
  _ = ledger.save()
  ledger.end("A1", :reply("FULL"))
  expect ledger.begin_save() == [:ended("A1", :reply("FULL"))]
  second = ledger.give("OUTCOME A1")
  expect not ledger.has_answer(first) and not ledger.has_answer(second)

  ledger.end_save(Receipt { accepted: 1, is_synced: true })
  expect ledger.take_answer(first) == :reply("FULL") and ledger.has_work()
  expect ledger.save().is_empty() and ledger.take_answer(second) == :reply("FULL")
  expect not ledger.has_work() and ledger.answers.is_empty() and ledger.waiters.is_empty()
}

test "whoever waits for a change that fails gets its answer, though the reference is taken again" {
  var ledger = Ledger(Book())
  tickets = [ledger.give("ONCE A1 BOOK BA1 ANN"), ledger.give("OUTCOME A1")]
  expect ledger.answer("ONCE A1 BOOK BA1 BOB") == :failed(:reference_in_use)
  ledger.end("A1", :failed(:no_line))
  expect ledger.answer("OUTCOME A1") == :failed(:not_sent)

  expect ledger.answer("ONCE A1 BOOK BA1 BOB") is none
  ledger.end("A1", :reply("BOOKED BOB"))
  expect ledger.answer("OUTCOME A1") == :reply("BOOKED BOB")
  for ticket in tickets { expect ledger.take_answer(ticket) == :failed(:no_line) }
}

test "a reference that can't be saved is free again, and on the disk too if it got there" {
  var ledger = Ledger(Book())
  tickets = [ledger.give("ONCE A1 BOOK BA1 ANN"), ledger.give("OUTCOME A1")]
  _ = ledger.begin_save()
  was_accepted = each(false, true)
  ledger.end_save(Receipt {
    accepted: if was_accepted { 1 } else { 0 },
    is_synced: not was_accepted,
  })

  for ticket in tickets { expect ledger.take_answer(ticket) == :failed(:ledger) }
  expect ledger.take_cleared() is none

  _ = ledger.give("ONCE A1 BOOK BA1 BOB")
  undo: List<Event> = if was_accepted { [:ended("A1", :failed(:ledger))] } else { [] }
  expect ledger.save() == undo + [Event.taken("A1", "BOOK BA1 BOB")]
}

test "an outcome that the disk refuses is still given, and is saved ahead of what comes later" {
  var ledger = Ledger(Book())
  ticket = ledger.give("ONCE A1 BOOK BA1 ANN")
  _ = ledger.save()
  ledger.end("A1", :failed(:no_line))
  _ = ledger.begin_save()
  ledger.end_save(Receipt { accepted: 0, is_synced: false })
  expect ledger.take_answer(ticket) == :failed(:no_line) and ledger.owes_disk()

  _ = ledger.give("ONCE A1 BOOK BA1 BOB")
  expect ledger.save() == [:ended("A1", :failed(:no_line)), :taken("A1", "BOOK BA1 BOB")]
  expect not ledger.owes_disk()
}

// Each reference's booking has ended as uncertain, the last one first.
fn ledger_in_doubt(references: [Reference]) -> Ledger {
  var ledger = Ledger(Book())
  for reference in references { _ = ledger.give("ONCE {reference} book  BA1 Ann") }
  _ = ledger.save()
  for _, reference in reverse references { ledger.end(reference, :uncertain(:timeout)) }
  _ = ledger.save()
  ledger
}

test "doubts are listed in the order that they were asked, until they're checked or answered" {
  var ledger = ledger_in_doubt(["C", "A", "B"])
  expect ledger.answer("DOUBT 1") == :reply("3 C book  BA1 Ann")
  expect ledger.answer("CHECKED C") == ok_checked
  ledger.end("A", :reply("FULL"))
  expect ledger.answer("DOUBT 1") == :reply("1 B book  BA1 Ann")
  expect ledger.answer("DOUBT 2") == :reply("1")

  ledger.end("C", :reply("FULL"))
  expect ledger.answer("OUTCOME C") == :reply("FULL")
  _ = ledger.give("ONCE D BOOK BA1 DAN")
  expect ledger.answer("CHECKED {each("A", "C", "D", "E")}") == :failed(:not_uncertain)
}

test "a check that isn't saved is undone, unless another has been" {
  var ledger = ledger_in_doubt(["A1"])
  first = ledger.give("CHECKED A1")
  _ = ledger.begin_save()
  second = ledger.give("CHECKED A1")
  is_first_saved = each(false, true)
  ledger.end_save(Receipt { accepted: 1, is_synced: is_first_saved })
  ledger.end_save(Receipt { accepted: ledger.begin_save().size, is_synced: false })

  for ticket in [first, second] {
    expect ledger.take_answer(ticket) == if is_first_saved { ok_checked } else { :failed(:ledger) }
  }

  expect ledger.save() == if is_first_saved { [] } else { [Event.checked("A1", false)] }
  expect ledger.doubts.total() == if is_first_saved { 0 } else { 1 }
}

test "a cancel of a free reference, or of one that has an outcome, changes nothing" {
  var ledger = ledger_in_doubt(["A1"])
  if each(false, true) { ledger.end("A1", :reply("FULL")) }
  _ = ledger.save()
  tickets = [ledger.give("CANCEL A1"), ledger.give("CANCEL A2")]
  expect ledger.save().is_empty() and ledger.cancels.is_empty()
  expect tickets.map(ticket => ledger.take_answer(ticket))
    == [:failed(:too_late), :failed(:not_sent)]
}

test "cancels that wait are answered by how their own change ends, once that's saved" {
  endings: List<(Outcome, Outcome, Outcome)> = [
    (:failed(:canceled), ok_canceled, :failed(:not_sent)),
    (:failed(:stopping), :failed(:not_sent), :failed(:not_sent)),
    (:uncertain(:timeout), :failed(:too_late), :failed(:too_late)),
    (:reply("FULL"), :failed(:too_late), :failed(:too_late)),
  ]
  (outcome, to_first, to_second) = each(endings)
  var ledger = Ledger(Book())
  for reference in ["A1", "A2"] { _ = ledger.give("ONCE {reference} BOOK BA1 ANN") }
  _ = ledger.save()
  (first, second) = (ledger.give("CANCEL A1"), ledger.give("CANCEL A1"))
  expect ledger.has_cancel("A1") and not ledger.has_cancel("A2")
  other = ledger.give("CANCEL A2")

  ledger.end("A1", outcome)
  expect not ledger.has_cancel("A1") and not ledger.has_answer(first)
  expect ledger.save() == [:ended("A1", outcome)]
  expect ledger.take_answer(first) == to_first and ledger.take_answer(second) == to_second
  expect not ledger.has_answer(other)
}

test "a cancel that's refused leaves the change under way" {
  var ledger = Ledger(Book())
  booking = ledger.give("ONCE A1 BOOK BA1 ANN")
  _ = ledger.save()
  cancel = ledger.give("CANCEL A1")
  ledger.refuse_cancels("A1")
  expect ledger.save().is_empty() and ledger.take_answer(cancel) == :failed(:too_late)
  expect not ledger.has_cancel("A1") and not ledger.has_answer(booking)
}

test "a change that's canceled while its reference fails to be saved is undone once" {
  var ledger = Ledger(Book())
  booking = ledger.give("ONCE A1 BOOK BA1 ANN")
  _ = ledger.begin_save()
  cancel = ledger.give("CANCEL A1")
  was_accepted = each(false, true)
  ledger.end_save(Receipt { accepted: if was_accepted { 1 } else { 0 }, is_synced: false })
  expect ledger.take_answer(booking) == :failed(:canceled) and ledger.take_cleared() is none

  _ = ledger.give("ONCE A1 BOOK BA1 ANNE")
  again: List<Event> = if was_accepted { [] } else { [:taken("A1", "BOOK BA1 ANN")] }
  expect ledger.save()
    == again + [Event.ended("A1", :failed(:canceled)), :taken("A1", "BOOK BA1 ANNE")]
  expect ledger.take_answer(cancel) == ok_canceled and not ledger.has_cancel("A1")
}

test "a cancel that a crash could undo isn't told OK, but stops repeats and is saved later" {
  var ledger = Ledger(Book())
  _ = ledger.give("ONCE A1 BOOK BA1 ANN")
  (first, second) = (ledger.give("CANCEL A1"), ledger.give("CANCEL A1"))
  for _ in 0..2 {
    _ = ledger.begin_save()
    ledger.end_save(Receipt { accepted: 0, is_synced: false })
  }

  expect ledger.take_answer(first) == :failed(:ledger)
  expect ledger.take_answer(second) == :failed(:not_sent)
  repeat = ledger.give("ONCE A1 BOOK BA1 ANN")
  expect ledger.save() == [:taken("A1", "BOOK BA1 ANN"), :ended("A1", :failed(:canceled))]
  expect ledger.take_answer(repeat) == :failed(:canceled)
}

// Few values, so that a history's steps often meet.
type Slot = a1 | a2
type Passenger = ann | bob
type Few = Int where 0 <= it <= 2
type Disk = works | fails_to_sync | refuses_after(Few)

type Step =
  | book(Slot, Passenger)
  | cancel(Slot)
  | save(Disk)
  | carry_out(Bool)  // The changes that are cleared and not canceled get a reply, or fail.
  | crash(Few)       // This many of the events that weren't synced survive.

fn passenger_in(request: [u8]) -> Passenger {
  if request.upper_ascii().contains("ANN") { :ann } else { :bob }
}

// A ledger, with a plain keeper and disk, and what its clerks have been told.
type World {
  ledger: Ledger = Ledger(Book()),
  disk: List<Event> = [],
  synced: Size = 0,
  cancels: Map<Int, (Reference, Passenger)> = Map(),  // the change that each ticket would call off
  canceled: List<(Reference, Passenger)> = [],        // those that got OK CANCELED
}

fn World.take_step(edit self, step: Step) {
  match step {
    :book(slot, passenger) => _ = @ledger.give("ONCE {slot.name} BOOK BA1 {passenger.name}")
    :cancel(slot) => {
      reference: Reference = slot.name.upper_ascii()
      ticket = @ledger.give("CANCEL {reference}")
      entry = @ledger.book.entries.get(reference) else return
      @cancels[ticket] = (reference, passenger_in(entry.request))
    }
    :save(disk) => @save(disk)
    :carry_out(has_line) => @carry_out(has_line)
    :crash(kept) => {
      @disk.truncate(@synced + kept)
      @synced = @disk.size
      var book = Book()
      for event in @disk { expect book.apply(event) }
      @ledger = Ledger(book)
      @cancels.clear()
    }
  }
}

fn World.save(edit self, disk: Disk) {
  events = @ledger.begin_save()
  accepted = events.first_items(if disk is :refuses_after(count) { count } else { events.size })
  @disk.extend(accepted)
  is_synced = disk is not :fails_to_sync and not accepted.is_empty()
  if is_synced { @synced = @disk.size }
  @ledger.end_save(Receipt { accepted: accepted.size, is_synced })
  for ticket, change in @cancels {
    if @ledger.take_answer(ticket) == ok_canceled { @canceled.push(change) }
  }
}

fn World.carry_out(edit self, has_line: Bool) {
  while @ledger.take_cleared() is some(change) {
    expect not @canceled.has((change.reference, passenger_in(change.request.text)))
    @ledger.end(change.reference, match (@ledger.has_cancel(change.reference), has_line) {
      (true, _) => :failed(:canceled)
      (false, true) => :reply("FULL")
      (false, false) => :failed(:no_line)
    })
  }
}

// Takes the steps, and then repeats each change that a clerk was told is canceled.
fn check_history(steps: [Step]) {
  var world = World {}
  for step in steps { world.take_step(step) }
  for (reference, passenger) in copy world.canceled {
    _ = world.ledger.give("ONCE {reference} book  ba1\t{passenger.name.upper_ascii()} ")
    world.save(:works)
    world.carry_out(has_line: true)
  }
}

test "whatever happens, no repeat is let go once a clerk has been told OK CANCELED" (
  before: List<Step>,
  disks: (Disk, Disk, Disk),
  after: List<Step>,
) {
  cancel: List<Step> = [
    :book(:a1, :ann),
    :cancel(:a1),
    :save(disks.0),
    :carry_out(false),
    :save(disks.1),
  ]
  check_history(before + cancel + [Step.save(disks.2)] + after)
}

test "however the disk fails around a cancel, a crash doesn't undo OK CANCELED" {
  disks: List<Disk> = [:works, :fails_to_sync, :refuses_after(0), :refuses_after(1)]
  check_history([
    :book(:a1, :ann),
    :cancel(:a1),
    :save(each(disks)),
    :carry_out(false),
    :save(each(disks)),
    :save(each(disks)),
    :crash(each(0, 1, 2)),
  ])
}
