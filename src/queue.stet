// The ids of the questions that wait for a line. They're kept in lanes by which lines may take
// them, so that a line needn't search through those that it can't.
import shared_state { KeyQueue, Visitor }

pub type Lane =
  | harmless  // first tries of harmless questions
  | changes
  | retries

pub type Queue {
  pub readonly harmless: KeyQueue<Int> = KeyQueue(),
  pub readonly changes: KeyQueue<Int> = KeyQueue(),
  pub readonly retries: KeyQueue<Int> = KeyQueue(),
}

pub fn Queue.new() -> Queue { Queue {} }

pub fn Queue.visit(edit self, edit visitor: Visitor) {
  @harmless.visit(edit visitor)
  @changes.visit(edit visitor)
  @retries.visit(edit visitor)
}

pub fn Queue.has(self, id: Int) -> Bool {
  @harmless.has(id) or @changes.has(id) or @retries.has(id)
}

// Returns some question in the queue, or none if it's empty.
pub fn Queue.any(self) -> Int? {
  @retries.first() else @changes.first() else @harmless.first()
}

pub fn Queue.push(edit self, id: Int, lane: Lane) {
  match lane {
    :harmless => @harmless.push_back(id)
    :changes => @changes.push_back(id)
    :retries => @retries.push_back(id)
  }
}

pub fn Queue.remove(edit self, id: Int) {
  @harmless.remove(id)
  @changes.remove(id)
  @retries.remove(id)
}

// Returns the oldest of the questions that lead their lanes, leaving out retries that aren't
// wanted. Ids count up, so that's the lowest. A retry thus goes ahead of later questions, but those
// that a silent line took out of turn can't keep an earlier booking waiting for ever.
pub fn Queue.next(self, wants_retry: fn(Int) -> Bool) -> Int? {
  claim if result is some(id) {
    @harmless.has(id) or @changes.has(id) or (@retries.has(id) and wants_retry(id))
  }

  older(@first_retry(wants_retry), older(first_in(@changes), @first_harmless()))
}

pub fn Queue.first_harmless(self) -> Int? { first_in(@harmless) }

fn Queue.first_retry(self, is_wanted: fn(Int) -> Bool) -> Int? {
  first = try first_in(@retries)
  if is_wanted(first) { return first }  // This saves listing them all.
  member_of(@retries, try @retries.keys().first_where(id => is_wanted(id)))
}

fn first_in(lane: KeyQueue<Int>) -> Int? { member_of(lane, try lane.first()) }

// A KeyQueue doesn't claim to hold the keys that it gives out, and the relay's proofs need that.
fn member_of(lane: KeyQueue<Int>, id: Int) -> Int {
  require lane.has(id)

  id
}

fn older(a: Int?, b: Int?) -> Int? {
  if a is some(x) and b is some(y) { min(x, y) } else { a else b }
}
