import ./helpers { airline }

fn Ledger.give(edit self, words: Str) -> Int {
  @submit(
    command.parse(airline(), "RELAY {words}") else panic("a malformed command"),
    has_room: true,
  )
}

fn Ledger.save(edit self) -> List<Event> {
  events = @begin_save()
  @end_save(accepted: events.size, is_synced: true)
  events
}

// Gives a command that doesn't wait for the host, and returns its answer.
fn Ledger.answer(edit self, words: Str) -> Outcome? {
  ticket = @give(words)
  _ = @save()
  @take_answer(ticket)
}

test "a change is cleared once, and only after its reference is saved" {
  var ledger = Ledger(Book())
  for _ in 0..2 { _ = ledger.give("ONCE A1 BOOK BA1 ANN") }
  expect ledger.begin_save() == [:taken("A1", "BOOK BA1 ANN")]
  _ = ledger.give("ONCE A2 BOOK BA1 BOB")
  expect ledger.take_cleared() is none
  ledger.end_save(accepted: 1, is_synced: true)
  expect ledger.take_cleared()?.reference == "A1" and ledger.take_cleared() is none
}

test "nobody is told an outcome until it's saved" {
  var ledger = Ledger(Book())
  first = ledger.give("ONCE A1 BOOK BA1 ANN")
  _ = ledger.save()
  ledger.end("A1", :reply("FULL"))
  expect ledger.begin_save() == [:ended("A1", :reply("FULL"))]
  second = ledger.give("OUTCOME A1")
  expect not ledger.has_answer(first) and not ledger.has_answer(second)

  ledger.end_save(accepted: 1, is_synced: true)
  expect ledger.take_answer(first) == :reply("FULL") and ledger.has_work()
  expect ledger.save().is_empty() and ledger.take_answer(second) == :reply("FULL")
  expect not ledger.has_work() and ledger.answers.is_empty() and ledger.waiters.is_empty()
}

test "whoever waits for a change that fails gets its answer, though the reference is taken again" {
  var ledger = Ledger(Book())
  tickets = [ledger.give("ONCE A1 BOOK BA1 ANN"), ledger.give("OUTCOME A1")]
  expect ledger.answer("ONCE A1 BOOK BA1 BOB") == :failed(:reference_in_use)
  ledger.end("A1", :failed(:no_line))
  expect ledger.answer("OUTCOME A1") == :failed(:not_sent)

  expect ledger.answer("ONCE A1 BOOK BA1 BOB") is none
  ledger.end("A1", :reply("BOOKED BOB"))
  expect ledger.answer("OUTCOME A1") == :reply("BOOKED BOB")
  for ticket in tickets { expect ledger.take_answer(ticket) == :failed(:no_line) }
}

test "a reference that can't be saved is free again, and on the disk too if it got there" {
  var ledger = Ledger(Book())
  tickets = [ledger.give("ONCE A1 BOOK BA1 ANN"), ledger.give("OUTCOME A1")]
  _ = ledger.begin_save()
  was_accepted = each(false, true)
  ledger.end_save(accepted: if was_accepted { 1 } else { 0 }, is_synced: not was_accepted)
  for ticket in tickets { expect ledger.take_answer(ticket) == :failed(:ledger) }
  expect ledger.take_cleared() is none

  _ = ledger.give("ONCE A1 BOOK BA1 BOB")
  undo: List<Event> = if was_accepted { [:ended("A1", :failed(:ledger))] } else { [] }
  expect ledger.save() == undo + [Event.taken("A1", "BOOK BA1 BOB")]
}

test "an outcome that the disk refuses is still given, and is saved ahead of what comes later" {
  var ledger = Ledger(Book())
  ticket = ledger.give("ONCE A1 BOOK BA1 ANN")
  _ = ledger.save()
  ledger.end("A1", :failed(:no_line))
  _ = ledger.begin_save()
  ledger.end_save(accepted: 0, is_synced: false)
  expect ledger.take_answer(ticket) == :failed(:no_line) and ledger.owes_disk()

  _ = ledger.give("ONCE A1 BOOK BA1 BOB")
  expect ledger.save() == [:ended("A1", :failed(:no_line)), :taken("A1", "BOOK BA1 BOB")]
  expect not ledger.owes_disk()
}

// Each reference's booking has ended as uncertain, the last one first.
fn ledger_in_doubt(references: [Reference]) -> Ledger {
  var ledger = Ledger(Book())
  for reference in references { _ = ledger.give("ONCE {reference} book  BA1 Ann") }
  _ = ledger.save()
  for _, reference in reverse references { ledger.end(reference, :uncertain(:timeout)) }
  _ = ledger.save()
  ledger
}

test "doubts are listed in the order that they were asked, until they're checked or answered" {
  var ledger = ledger_in_doubt(["C", "A", "B"])
  expect ledger.answer("DOUBT 1") == :reply("3 C book  BA1 Ann")
  expect ledger.answer("CHECKED C") == ok_checked
  ledger.end("A", :reply("FULL"))
  expect ledger.answer("DOUBT 1") == :reply("1 B book  BA1 Ann")
  expect ledger.answer("DOUBT 2") == :reply("1")

  ledger.end("C", :reply("FULL"))
  expect ledger.answer("OUTCOME C") == :reply("FULL")
  _ = ledger.give("ONCE D BOOK BA1 DAN")
  expect ledger.answer("CHECKED {each("A", "C", "D", "E")}") == :failed(:not_uncertain)
}

test "a check that isn't saved is undone, unless another has been" {
  var ledger = ledger_in_doubt(["A1"])
  first = ledger.give("CHECKED A1")
  _ = ledger.begin_save()
  second = ledger.give("CHECKED A1")
  is_first_saved = each(false, true)
  ledger.end_save(accepted: 1, is_synced: is_first_saved)
  ledger.end_save(accepted: ledger.begin_save().size, is_synced: false)

  for ticket in [first, second] {
    expect ledger.take_answer(ticket) == if is_first_saved { ok_checked } else { :failed(:ledger) }
  }

  expect ledger.save() == if is_first_saved { [] } else { [Event.checked("A1", false)] }
  expect ledger.doubts.total() == if is_first_saved { 0 } else { 1 }
}

test "a cancel of a free reference, or of one that has an outcome, changes nothing" {
  var ledger = ledger_in_doubt(["A1"])
  if each(false, true) { ledger.end("A1", :reply("FULL")) }
  _ = ledger.save()
  tickets = [ledger.give("CANCEL A1"), ledger.give("CANCEL A2")]
  expect ledger.save().is_empty() and ledger.cancels.is_empty()
  expect tickets.map(ticket => ledger.take_answer(ticket))
    == [:failed(:too_late), :failed(:not_sent)]
}

test "cancels that wait are answered by how their own change ends, once that's saved" {
  endings: List<(Outcome, Outcome, Outcome)> = [
    (:failed(:canceled), ok_canceled, :failed(:not_sent)),
    (:failed(:stopping), :failed(:not_sent), :failed(:not_sent)),
    (:uncertain(:timeout), :failed(:too_late), :failed(:too_late)),
    (:reply("FULL"), :failed(:too_late), :failed(:too_late)),
  ]
  (outcome, to_first, to_second) = each(endings)
  var ledger = Ledger(Book())
  for reference in ["A1", "A2"] { _ = ledger.give("ONCE {reference} BOOK BA1 ANN") }
  _ = ledger.save()
  (first, second) = (ledger.give("CANCEL A1"), ledger.give("CANCEL A1"))
  expect ledger.has_cancel("A1") and not ledger.has_cancel("A2")
  other = ledger.give("CANCEL A2")

  ledger.end("A1", outcome)
  expect not ledger.has_cancel("A1") and not ledger.has_answer(first)
  expect ledger.save() == [:ended("A1", outcome)]
  expect ledger.take_answer(first) == to_first and ledger.take_answer(second) == to_second
  expect not ledger.has_answer(other)
}

test "a cancel that's refused leaves the change under way" {
  var ledger = Ledger(Book())
  booking = ledger.give("ONCE A1 BOOK BA1 ANN")
  _ = ledger.save()
  cancel = ledger.give("CANCEL A1")
  ledger.refuse_cancels("A1")
  expect ledger.save().is_empty() and ledger.take_answer(cancel) == :failed(:too_late)
  expect not ledger.has_cancel("A1") and not ledger.has_answer(booking)
}

test "a change that's canceled while its reference fails to be saved is undone once" {
  var ledger = Ledger(Book())
  booking = ledger.give("ONCE A1 BOOK BA1 ANN")
  _ = ledger.begin_save()
  cancel = ledger.give("CANCEL A1")
  was_accepted = each(false, true)
  ledger.end_save(accepted: if was_accepted { 1 } else { 0 }, is_synced: false)
  expect ledger.take_answer(booking) == :failed(:canceled) and ledger.take_cleared() is none

  _ = ledger.give("ONCE A1 BOOK BA1 ANNE")
  undo: List<Event> = if was_accepted { [:ended("A1", :failed(:canceled))] } else { [] }
  expect ledger.save() == undo + [Event.taken("A1", "BOOK BA1 ANNE")]
  expect ledger.take_answer(cancel) == ok_canceled and not ledger.has_cancel("A1")
}
