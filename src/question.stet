// The life of one question: when it may be sent, when it's tried again, and how it ends.
import ./catalog { Request }

const max_sends = 3

pub type Reason =
  | no_line           // No line could take it while there was still time for a reply.
  | unmatched         // No reply could be matched to it for certain.
  | line_lost         // Its line closed first.
  | timeout           // Its time ran out after it was sent.
  | stopping          // The relay is shutting down.
  | restarted         // It was under way when the relay last stopped.
  | ledger            // The ledger couldn't save it.
  | not_sent          // Its reference is free.
  | reference_in_use  // Its reference was taken for other words.
  | not_uncertain     // Its reference has no uncertain change to check.
  | canceled          // A clerk called it off before it was sent.
  | too_late          // The change under its reference can't be called off.

pub type Outcome = reply(List<u8>) | failed(Reason) | uncertain(Reason)
pub type Stage = waiting | sent | ended(Outcome)

pub type Question {
  pub readonly request: Request,
  pub readonly sends: Size = 0,
  pub readonly sent_to: List<Int> = [],  // the line of each send
  pub readonly stage: Stage = :waiting,
}
  // A change is never sent twice.
  claim if @request.effect is :changes { @sends <= 1 }

  // A change that may have reached the host is never said to have failed.
  claim if @request.effect is :changes and @stage is :ended(:failed(_)) { @sends == 0 }

  // Only a change that was sent is ever uncertain.
  claim if @stage is :ended(:uncertain(_)) { @request.effect is :changes and @sends == 1 }

  // A question that was never sent has no reply.
  claim if @stage is :ended(:reply(_)) { @sends > 0 }

  claim @sends <= max_sends and @sent_to.size == @sends
  claim if @stage is :waiting {
    @sends == 0 or (@request.effect is :harmless and @sends < max_sends)
  }
  claim if @stage is :sent { @sends > 0 }

  // A question ends only once, and no send is ever forgotten.
  claim every method {
    if old @stage is :ended(_) { identical(self, old self) }
  }
  claim every method { @sends >= old @sends and identical(@request, old @request) }

  // No try is used up except by sending it.
  claim every method except [send] { @sends == old @sends and @sent_to == old @sent_to }

pub fn Question.new(take request: Request) -> Question {
  claim identical(result.request, request) and result.sends == 0 and result.stage is :waiting

  Question { request }
}

pub fn Question.outcome(self) -> Outcome? {
  if @stage is :ended(outcome) { outcome } else { none }
}

// Call this before the question goes to a line. It returns the number of this attempt, from 1.
pub fn Question.send(edit self, line_id: Int) -> Size {
  require @stage is :waiting
  claim @sends == old @sends + 1 and result == @sends and @stage is :sent
  claim @sent_to == old @sent_to + [line_id]

  @sends += 1
  @sent_to.push(line_id)
  @stage = :sent
  @sends
}

// Takes a reply to any attempt, since they all asked the same thing.
pub fn Question.deliver(edit self, take reply: List<u8>) {
  require @sends > 0
  claim if old @stage is not :ended(_) { @stage is :ended(:reply(given)) and given == reply }

  if @stage is not :ended(_) { @stage = :ended(:reply(reply)) }
}

fn Question.is_relying_on(self, attempt: Size) -> Bool { @stage is :sent and @sends == attempt }

fn Question.may_send_again(self) -> Bool { @request.effect is :harmless and @sends < max_sends }

// Records that an attempt won't get a reply. That changes nothing if a later one has replaced it.
pub fn Question.miss(edit self, attempt: Size, reason: Reason) {
  claim if old @stage is :sent and attempt == old @sends {
    match @request.effect {
      :changes => @stage == :ended(:uncertain(reason))
      :harmless => @stage == if attempt < 3 { :waiting } else { :ended(:failed(reason)) }
    }
  } else {
    identical(self, old self)
  }

  if not @is_relying_on(attempt) { return }
  if @may_send_again() { @stage = :waiting } else { @give_up(reason) }
}

// Records that an attempt is overdue, so that another line can try if that's safe. Otherwise the
// question goes on waiting for this attempt's reply.
pub fn Question.mark_overdue(edit self, attempt: Size) {
  claim if old @stage is not :ended(_) { @stage is not :ended(_) }
  claim if old @stage is :sent
      and attempt == old @sends
      and @request.effect is :harmless
      and attempt < 3 {
    @stage is :waiting
  } else {
    identical(self, old self)
  }

  if @is_relying_on(attempt) and @may_send_again() { @stage = :waiting }
}

// Ends the question now, unless it has already ended.
pub fn Question.give_up(edit self, reason: Reason) {
  claim @stage is :ended(_)
  claim if old @stage is not :ended(_) {
    @stage == :ended(:failed(reason)) or @stage == :ended(:uncertain(reason))
  }

  if @stage is :ended(_) { return }
  may_have_changed = @request.effect is :changes and @sends > 0
  @stage = :ended(if may_have_changed { :uncertain(reason) } else { :failed(reason) })
}
