test "replies that all look alike are certain only if none is missing" {
  expect certain_questions([[0, 1], [0, 1]]) is some([some(0), some(1)])
  expect certain_questions([[0, 1, 2], [0, 1, 2]]) is some([none, none])
}

test "a reply with a shape of its own pins down its neighbors" {
  // The questions are A, B, A, A, and the replies are A, B, A.
  expect certain_questions([[0, 2, 3], [1], [0, 2, 3]]) is some([some(0), some(1), none])
}

test "no matching fits replies that are too many, out of order or of the wrong shape" {
  expect certain_questions([[0], [0]]) is none
  expect certain_questions([[1], [0]]) is none
  expect certain_questions([[0], []]) is none
}

test "the host may skip everything" { expect certain_questions([]) is some([]) }
