fn book_of(events: [Event]) -> Book {
  var book = Book()
  for event in events { expect book.apply(event) }
  book
}

const ann: Event = :taken("A1", "BOOK BA1 ANN")

test "a reference that's taken can't be taken again, until its change fails" {
  var book = book_of([ann])
  expect not book.apply(:taken("A1", "BOOK BA1 BOB"))
  expect book.apply(:ended("A1", :failed(:no_line))) and book.apply(:taken("A1", "BOOK BA1 BOB"))
  expect book.entries["A1"] == Entry { number: 2, request: "BOOK BA1 BOB" }
}

test "only a reply can replace an outcome, and only an uncertain one" {
  first: Outcome = each(:reply("FULL"), :uncertain(:timeout))
  second: Outcome = each(:reply("BOOKED ANN"), :uncertain(:line_lost), :failed(:no_line))
  is_late_reply = first is :uncertain(_) and second is :reply(_)
  var book = book_of([ann, :ended("A1", first)])
  expect book.apply(:ended("A1", second)) == is_late_reply
  expect book.entries["A1"].outcome == if is_late_reply { second } else { first }
}

test "a cancel is remembered, even from an older ledger in which its words were then sent" {
  var book = book_of([ann, :ended("A1", :failed(:canceled)), ann])
  expect book.apply(:ended("A1", each(:reply("FULL"), :failed(:no_line))))
  expect book.has_canceled("A1", " book  ba1 Ann")
  expect not book.has_canceled("A1", "BOOK BA1 ANNE")
    and not book.has_canceled("A2", "BOOK BA1 ANN")
}

test "a free reference takes no outcome" {
  var book = Book()
  expect not book.apply(:ended("A1", :reply("FULL"))) and book.entries.is_empty()
}

test "a restart makes just the changes that were under way uncertain" {
  var book = book_of([ann, :taken("A2", "BOOK BA1 BOB"), :ended("A2", :uncertain(:timeout))])
  book.restart()
  expect book.entries["A1"].outcome == :uncertain(:restarted)
  expect book.entries["A2"].outcome == :uncertain(:timeout)
}

test "requests are compared by their words, ignoring case" {
  entry = Entry { number: 1, request: "BOOK BA1 Ann" }
  expect entry.has_words_of("book \tba1  ANN ")
  expect not entry.has_words_of(each("BOOK BA1 ANNE", "BOOK BA1", "BOOK BA1 ANN X", "BOOK BA1A NN"))
}
