import ./helpers { request }

test "a harmless question is sent three times, and then fails" {
  var question = Question(request("STATUS BA1"))
  for attempt in 1..=3 {
    expect question.stage == :waiting
    expect question.send(line_id: 1) == attempt
    question.miss(attempt, :unmatched)
  }

  expect question.outcome() == :failed(:unmatched)
}

test "a change that misses its reply is uncertain, and stays so" {
  var question = Question(request("BOOK BA1 ANN"))
  question.miss(question.send(line_id: 1), :line_lost)
  question.deliver("BOOKED X1")
  expect question.outcome() == :uncertain(:line_lost)
}

test "a change that was never sent fails" {
  var question = Question(request("BOOK BA1 ANN"))
  question.give_up(:no_line)
  expect question.outcome() == :failed(:no_line)
}

test "news of an earlier attempt doesn't disturb a later one" {
  var question = Question(request("STATUS BA1"))
  first = question.send(line_id: 1)
  question.miss(first, :unmatched)
  _ = question.send(line_id: 1)
  question.miss(first, :line_lost)
  expect question.stage == :sent
}

test "only a harmless question's latest attempt is marked overdue, and only while it has tries left" {
  var booking = Question(request("BOOK BA1 ANN"))
  booking.mark_overdue(booking.send(line_id: 1))
  expect booking.stage == :sent

  var question = Question(request("STATUS BA1"))
  question.mark_overdue(question.send(line_id: 1))
  expect question.stage == :waiting
  second = question.send(line_id: 1)
  question.mark_overdue(second - 1)
  expect question.stage == :sent
  question.mark_overdue(second)
  question.mark_overdue(question.send(line_id: 1))
  expect question.stage == :sent
}

test "a question that waits for another try still takes the reply to its last" {
  var question = Question(request("STATUS BA1"))
  question.mark_overdue(question.send(line_id: 1))
  question.deliver("FLT BA1 LATE")
  expect question.outcome() == :reply("FLT BA1 LATE")
}
