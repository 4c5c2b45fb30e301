// What's recorded under each reference, and the events that rebuild it after a restart.
import bytes { Bytes }
import ./command { Reference }
import ./question { Outcome }

// One record on the disk.
pub type Event =
  | taken(Reference, List<u8>)
  | ended(Reference, Outcome)  // A change that has failed frees its reference.
  | checked(Reference, Bool)   // False undoes a check whose clerk was told that it had failed.

pub Event is Bytes

// `number` gives the order in which changes were asked. There's no outcome while it's under way.
pub data Entry {
  number: Int,
  request: List<u8>,
  outcome: Outcome? = none,
  is_checked: Bool = false,
}

pub fn Entry.is_uncertain(self) -> Bool { @outcome is some(:uncertain(_)) }

pub fn Entry.is_in_doubt(self) -> Bool { @is_uncertain() and not @is_checked }

pub fn Entry.has_words_of(self, request: [u8]) -> Bool { words_of(@request) == words_of(request) }

// The form in which requests are compared, where case and spacing don't count.
fn words_of(request: [u8]) -> List<u8> { request.upper_ascii().words().list().join(" ") }

pub type Book {
  pub readonly entries: Map<Reference, Entry> = Map(),
  canceled: Set<(Reference, List<u8>)> = Set(),  // all the words ever canceled under each reference
  last_number: Int = 0,
}
  claim every method { @continues(old self) and @keeps_cancels_of(old self) }

// Whether each reference that had an outcome is still taken for the same change, and has that
// outcome or a late reply in place of an uncertain one. So a reply never changes.
pub spec fn Book.continues(self, before: Book) -> Bool {
  every reference: Reference {
    if before.entries.get(reference) is some(was) and was.outcome is some(outcome) {
      @entries.get(reference) is some(now)
        and now.request == was.request
        and now.number == was.number
        and (now.outcome == outcome
          or (outcome is :uncertain(_) and now.outcome is some(:reply(_))))
    }
  }
}

pub spec fn Book.keeps_cancels_of(self, before: Book) -> Bool {
  every words: (Reference, List<u8>) {
    if before.canceled.has(words) { @canceled.has(words) }
  }
}

pub fn Book.new() -> Book { Book {} }

pub fn Book.has_canceled(self, reference: Reference, request: [u8]) -> Bool {
  @canceled.has((reference, words_of(request)))
}

// Returns false, and changes nothing, if the event can't follow those before it.
pub fn Book.apply(edit self, event: Event) -> Bool {
  claim result or identical(self, old self)

  // Only a free reference is taken, and only its own change's failure frees it.
  claim if event is :taken(reference, _) { result == not (old @entries).has(reference) }
  claim every reference: Reference {
    @entries.has(reference) == match event {
      :taken(taken, _) if taken == reference => true
      :ended(ended, :failed(_)) if ended == reference and result => false
      else => (old @entries).has(reference)
    }
  }

  // An outcome is only recorded under the reference that it's for.
  claim every reference: Reference {
    if @entries.get(reference) is some(entry) and entry.outcome is some(outcome) {
      event == :ended(reference, outcome)
        or ((old @entries).get(reference) is some(was) and was.outcome == outcome)
    }
  }

  // A change's words are remembered just if it was canceled.
  claim if result and event is :ended(reference, :failed(:canceled)) {
    (old @entries).get(reference) is some(was) and @has_canceled(reference, was.request)
  } else {
    identical(@canceled, old @canceled)
  }

  match event {
    :taken(reference, request) => {
      if @entries.has(reference) { return false }
      @last_number += 1
      @entries[reference] = Entry { number: @last_number, request }
    }
    :ended(reference, outcome) => {
      edit entry = @entries.get(reference) else return false
      if not may_follow(entry.outcome, outcome) { return false }
      if outcome is :failed(reason) {
        if reason is :canceled { @canceled.add((reference, words_of(entry.request))) }
        _ = @entries.swap_remove(reference)
      } else {
        entry.outcome = outcome
      }
    }
    // The entry may have no outcome yet, if a restart made it uncertain, or a late reply already.
    :checked(reference, is_checked) => {
      edit entry = @entries.get(reference) else return false
      entry.is_checked = is_checked
    }
  }

  true
}

// Only a late reply can replace an outcome.
fn may_follow(recorded: Outcome?, outcome: Outcome) -> Bool {
  recorded is none or (recorded is some(:uncertain(_)) and outcome is :reply(_))
}

// Call this once the disk's events have been applied. It needs no event, as every start does it.
pub fn Book.restart(edit self) {
  for _, edit entry in @entries {
    if entry.outcome is none { entry.outcome = :uncertain(:restarted) }
  }
}
