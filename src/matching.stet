// Works out which question each reply answers. Replies and questions are known here only by their
// positions, and `fits[reply]` lists the questions whose declared shape that reply has.
//
// The host answers in order and may skip any question. So in every matching, a reply's question
// lies between the one it gets when each reply takes the earliest that it can, and the one it gets
// when each takes the latest. Where those two agree, all matchings do.

// `matching[reply]` is the question that the reply is given to.
pub spec fn is_matching(fits: [List<Size>], matching: [Size]) -> Bool {
  matching.size == fits.size
    and (every reply in 0..fits.size { fits[reply].has(matching[reply]) })
    and (every reply in 1..fits.size { matching[reply - 1] < matching[reply] })
}

// Returns, for each reply, the question that every matching gives it to, or none where they differ.
// Returns none if there's no matching at all.
pub fn certain_questions(fits: [List<Size>]) -> List<Size?>? {
  claim (result is not none) == any matching: List<Size> { is_matching(fits, matching) }
  claim if result is some(certain) { certain.size == fits.size }

  // Whatever the host really did, a reply never goes to another question than its own.
  claim if result is some(certain) {
    every truth: List<Size> {
      if is_matching(fits, truth) {
        every reply in 0..fits.size { certain[reply] is none or certain[reply] == truth[reply] }
      }
    }
  }

  // A reply is held back only if two matchings disagree about it.
  claim if result is some(certain) {
    every reply in 0..fits.size {
      if certain[reply] is none {
        any a: List<Size>, b: List<Size> {
          is_matching(fits, a) and is_matching(fits, b) and a[reply] != b[reply]
        }
      }
    }
  }

  earliest = try earliest_matching(fits)
  latest = try latest_matching(fits)
  List.filled_by(fits.size, reply => {
    if earliest[reply] == latest[reply] { some(earliest[reply]) } else { none }
  })
}

fn earliest_matching(fits: [List<Size>]) -> List<Size>? {
  claim if result is some(earliest) { is_matching(fits, earliest) }
  claim every other: List<Size> {
    if is_matching(fits, other) {
      result is some(earliest) and every reply in 0..fits.size { earliest[reply] <= other[reply] }
    }
  }

  var matching: List<Size> = List.filled(fits.size, 0)
  for reply in 0..fits.size {
    invariant every other: List<Size> {
      if is_matching(fits, other) {
        every done in 0..reply { matching[done] <= other[done] }
      }
    }

    possible = fits[reply].filter(question => reply == 0 or question > matching[reply - 1])
    matching[reply] = try possible.min()
  }

  matching
}

fn latest_matching(fits: [List<Size>]) -> List<Size>? {
  claim if result is some(latest) { is_matching(fits, latest) }
  claim every other: List<Size> {
    if is_matching(fits, other) {
      result is some(latest) and every reply in 0..fits.size { latest[reply] >= other[reply] }
    }
  }

  var matching: List<Size> = List.filled(fits.size, 0)
  for reply in reverse 0..fits.size {
    invariant every other: List<Size> {
      if is_matching(fits, other) {
        every done in reply..fits.size { matching[done] >= other[done] }
      }
    }

    is_last = reply == fits.size - 1
    possible = fits[reply].filter(question => is_last or question < matching[reply + 1])
    matching[reply] = try possible.max()
  }

  matching
}
