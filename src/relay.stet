// The state that all connections share: the questions, the queue of those that wait, and the lines.
import shared_state { SharedState, Table, Tx, Visitor }
import tasks
import ./catalog { Catalog, Request }
import ./line { Attempt, Line, Outgoing, Verdict }
import ./question { Outcome, Question, Reason }
import ./queue { Queue }

const max_batch_size = 8

pub const news_for_lines = tasks.Notify.new()
const question_ended = tasks.Notify.new()

pub fn end_of(question_id: Int) -> tasks.Notify { question_ended.derive(question_id) }

pub shared port Shared = SharedState<Relay>

// In a shutdown, no more is sent. Lines first wait for what's open, and then hang up regardless.
pub type Phase = serving | draining | closing

// A question is kept only while its clerk or the ledger waits, so a line may have news of one
// that's gone. Ids are never used again, so that news can't reach another question.
pub type Relay {
  questions: Table<Int, Question> = Table(),
  queue: Queue = Queue(),
  lines: Table<Int, Line> = Table(),
  // For a change whose line settled it after its time ran out, the reply if one was certain.
  late: Table<Int, List<u8>?> = Table(),
  last_id: Int = 0,
  phase: Phase = :serving,
  // Every attempt that `next_output` has ever returned, for any line.
  written: ProofOnly<List<Attempt>> = proof_only([]),
}
  // No change is written twice, even after its clerk has gone.
  claim every attempt in @written {
    if attempt.request.effect is :changes { times_in(@written, attempt.question) == 1 }
  }

  // A question's record counts just what has been written for it.
  claim every id: Int {
    if @questions.get(id) is some(question) { question.sends == times_in(@written, id) }
  }
  claim every attempt in @written { @was_asked(attempt) }
  claim every pub method except [next_output] { @written == old @written }

  // No line keeps an attempt back, to be written later.
  claim every id: Int {
    if @lines.get(id) is some(kept) { line.attempts_in(kept.output).is_empty() }
  }

  // The queue holds exactly the questions that are waiting, and each is in the right lane.
  claim every id: Int { @queue.has(id) == @is_waiting(id) and @is_in_lane(id) }
  claim every id: Int {
    if @questions.has(id) { id <= @last_id }
  }

  // No question is lost or replaced, no id is used again, and one that has ended stays as it is.
  claim every pub method except [ask, forget] { @has_same_questions(old self) }

  // Nothing else starts a shutdown, in which `has_settled` promises less.
  claim every pub method except [enter] { @phase == old @phase }

  // A reply only ever comes from a line's verdicts.
  claim every pub method except [hear, disconnect] { @has_replies_from(old self, []) }

spec fn times_in(attempts: [Attempt], id: Int) -> Int {
  attempts.count(attempt => attempt.question == id)
}

// Whether the attempt has its own question's request, as long as that question is kept.
spec fn Relay.was_asked(self, attempt: Attempt) -> Bool {
  attempt.question <= @last_id
    and if @questions.get(attempt.question) is some(question) {
      attempt.request == question.request
    }
}

spec fn Relay.is_waiting(self, id: Int) -> Bool {
  @questions.get(id) is some(question) and question.stage is :waiting
}

spec fn Relay.is_in_lane(self, id: Int) -> Bool {
  question = @questions.get(id) else return true
  (if @queue.harmless.has(id) { question.sends == 0 and question.request.effect is :harmless })
    and (if @queue.changes.has(id) { question.sends == 0 and question.request.effect is :changes })
    and (if @queue.retries.has(id) { question.sends > 0 })
}

spec fn Relay.is_sound(self, line_id: Int) -> Bool {
  @lines.get(line_id) is some(found) and found.is_sound()
}

spec fn Relay.has_had(self, line_id: Int, id: Int) -> Bool {
  @questions.get(id) is some(question) and question.sent_to.has(line_id)
}

// Whether the question is waiting, and needn't wait for another line than this.
spec fn Relay.may_take(self, line_id: Int, id: Int) -> Bool {
  question = @questions.get(id) else return false
  if question.stage is not :waiting { return false }
  if question.sends == 0 and question.request.effect is :harmless { return true }
  every other: Int {
    if @is_sound(other) {
      @is_sound(line_id) and (question.sent_to.has(other) or not question.sent_to.has(line_id))
    }
  }
}

spec fn Relay.has_same_questions(self, before: Relay) -> Bool {
  @last_id >= before.last_id
    and every id: Int { continues(before.questions.get(id), @questions.get(id)) }
}

spec fn continues(before: Question?, after: Question?) -> Bool {
  was = before else return after is none
  now = after else return false
  now.request == was.request
    and was.sent_to.is_prefix_of(now.sent_to)
    and if was.stage is :ended(_) { now == was }
}

spec fn Relay.reply_to(self, id: Int) -> List<u8>? {
  if @questions.get(id) is some(question) and question.stage is :ended(:reply(text)) {
    some(text)
  } else {
    none
  }
}

// Whether each reply that's new, late or not, was given to that same question by one of these
// verdicts.
spec fn Relay.has_replies_from(self, before: Relay, verdicts: [Verdict]) -> Bool {
  (every id: Int {
    @reply_to(id) is none or @reply_to(id) == before.reply_to(id) or any verdict in verdicts {
      verdict.attempt.question == id and verdict.reply == @reply_to(id)
    }
  })
    and every id: Int {
      @late_reply(id) is none
        or @late_reply(id) == before.late_reply(id)
        or any verdict in verdicts {
          verdict.attempt.question == id and verdict.reply == @late_reply(id)
        }
    }
}

// Whether a question that hadn't ended got the verdict's reply. If there's none and it was relying
// on this attempt, it has to wait for another try if it may have one, and otherwise to end.
spec fn Relay.has_acted_on(self, before: Relay, verdict: Verdict) -> Bool {
  attempt = verdict.attempt
  was = before.questions.get(attempt.question) else return true
  now = @questions.get(attempt.question) else return false
  if was.stage is :ended(_) { return true }
  if verdict.reply is some(text) { return now.stage is :ended(:reply(given)) and given == text }
  if was.stage is :waiting or was.sends != attempt.number { return now == was }
  if was.request.effect is :harmless and was.sends < 3 {
    now.stage is :waiting
  } else {
    now.stage is :ended(_)
  }
}

// A shutdown can end a question before its verdict is reached, so then only its reply is covered.
spec fn Relay.has_settled(self, before: Relay, verdicts: [Verdict]) -> Bool {
  @has_replies_from(before, verdicts)
    and if @phase is :serving {
      every verdict in verdicts { @has_acted_on(before, verdict) }
    }
}

fn Relay.visit_tables(edit self, edit visitor: Visitor) {
  @questions.visit(edit visitor)
  @queue.visit(edit visitor)
  @lines.visit(edit visitor)
  @late.visit(edit visitor)
}

pub fn new() -> SharedState<Relay> { shared_state.new(Relay {}, Relay.visit_tables) }

// Queues a question, and returns its id.
pub fn Relay.ask(edit self, edit tx: Tx, take request: Request) -> Int {
  claim result > old @last_id and result == @last_id
  claim @questions.get(result) is some(question) and question.request == request
  claim every id: Int {
    id == result or continues((old self).questions.get(id), @questions.get(id))
  }

  claim if @phase is :serving { @queue.has(result) }

  @last_id += 1
  @queue.push(@last_id, if request.effect is :changes { :changes } else { :harmless })
  @questions.put(@last_id, Question(request))
  @offer_queue(edit tx)
  @last_id
}

pub fn Relay.enter(edit self, edit tx: Tx, phase: Phase) {
  @phase = phase
  @offer_queue(edit tx)
}

// Tells the lines to look at the queue. In a shutdown, its questions end instead.
fn Relay.offer_queue(edit self, edit tx: Tx) {
  claim identical(self, Relay { ..old self, questions: @questions, queue: @queue })
  claim @has_same_questions(old self)
  claim every id: Int { @reply_to(id) == (old self).reply_to(id) }
  claim if @phase is :serving { identical(self, old self) }

  tx.wake_all(news_for_lines)
  while @phase is not :serving and @queue.any() is some(id) {
    invariant every each: Int { @queue.has(each) == @is_waiting(each) and @is_in_lane(each) }
    invariant @has_same_questions(old self)
    invariant every each: Int {
      if @questions.get(each) is some(kept) { kept.sends == times_in(@written, each) }
    }

    invariant every each: Int { @reply_to(each) == (old self).reply_to(each) }

    @queue.remove(id)
    @questions.at_to_edit(id).give_up(:stopping)
    tx.wake_all(end_of(id))
  }
}

pub fn Relay.has_ended(self, id: Int) -> Bool { @questions.at(id).stage is :ended(_) }

// Whether the change ran out of time on a line that hasn't settled it yet, so a reply may still
// come.
pub fn Relay.may_reply_late(self, id: Int) -> Bool {
  @questions.at(id).stage is :ended(:uncertain(:timeout)) and not @late.has(id)
}

pub fn Relay.late_reply(self, id: Int) -> List<u8>? { try @late.get(id) }

pub fn Relay.was_sent(self, id: Int) -> Bool { @questions.at(id).sends > 0 }

// If the question is waiting for another try, moves it behind the other retries.
pub fn Relay.give_way(edit self, id: Int) {
  if not @queue.retries.has(id) { return }
  @queue.remove(id)
  @queue.push(id, :retries)
}

// Ends the question, unless a line has been given it. Returns false if one has.
pub fn Relay.call_off(edit self, id: Int) -> Bool {
  claim result == (times_in(@written, id) == 0)
  claim result or identical(self, old self)

  // It has failed, so it will never be written.
  claim if result {
    @questions.get(id) is some(question) and question.stage is :ended(:failed(_))
  }

  claim if result and (old self).is_waiting(id) {
    @questions.get(id) is some(question) and question.stage is :ended(:failed(:canceled))
  }

  // No other question or line is touched.
  claim identical(self, Relay { ..old self, questions: @questions, queue: @queue })
  claim every other: Int {
    other == id or identical(@questions.get(other), (old self).questions.get(other))
  }

  if @was_sent(id) { return false }
  @questions.at_to_edit(id).give_up(:canceled)
  @queue.remove(id)
  true
}

// Returns the question's outcome. If it has none yet, its time has run out, and it ends now.
pub fn Relay.conclude(edit self, id: Int) -> Outcome {
  claim @questions.get(id) is some(question) and question.stage == :ended(result)

  // A change that's said to have failed was never written. Nor will it be, now that it has ended.
  claim if result is :failed(_) {
    every attempt in @written {
      attempt.question != id or attempt.request.effect is :harmless
    }
  }

  edit question = @questions.at_to_edit(id)
  question.give_up(if question.sends == 0 { :no_line } else { :timeout })
  @queue.remove(id)
  question.outcome() else panic("a question that's given up has ended")
}

pub fn Relay.forget(edit self, id: Int) {
  claim not @questions.has(id) and @last_id == old @last_id
  claim every other: Int {
    other == id or @questions.get(other) == (old self).questions.get(other)
  }

  @questions.remove(id)
  @late.remove(id)
  @queue.remove(id)
}

// What a line has found out about an attempt.
type News = reply(List<u8>) | missed(Reason) | overdue

// Changes a question if it's still here, and keeps the queue and its clerk up to date.
fn Relay.update(edit self, edit tx: Tx, attempt: Attempt, take news: News) {
  claim identical(self, Relay { ..old self, questions: @questions, queue: @queue, late: @late })
  claim @has_same_questions(old self)
  claim every id: Int {
    @reply_to(id) == (old self).reply_to(id)
      or (id == attempt.question and news is :reply(text) and @reply_to(id) == text)
  }

  claim every id: Int {
    @late_reply(id) is none
      or @late_reply(id) == (old self).late_reply(id)
      or (id == attempt.question and news is :reply(text) and @late_reply(id) == text)
  }

  claim if @phase is :serving {
    (every id: Int {
      id == attempt.question or identical(@questions.get(id), (old self).questions.get(id))
    })
      and match news {
        :reply(text) => @has_acted_on(old self, Verdict { attempt, reply: text })
        :missed(_) => @has_acted_on(old self, Verdict { attempt })
        :overdue => true
      }
  }

  id = attempt.question
  edit question = @questions.get_to_edit(id) else return
  if question.stage is :ended(:uncertain(:timeout)) and news is not :overdue {
    @late.put(id, if news is :reply(text) { some(text) } else { none })
  }

  match news {
    :reply(text) => question.deliver(text)
    :missed(reason) => question.miss(attempt.number, reason)
    :overdue => question.mark_overdue(attempt.number)
  }

  match question.stage {
    :waiting => if not @queue.has(id) {
      @queue.push(id, :retries)
      @offer_queue(edit tx)
    }
    :sent => {}
    :ended(_) => {
      @queue.remove(id)
      tx.wake_all(end_of(id))
    }
  }
}

fn Relay.settle(edit self, edit tx: Tx, verdicts: [Verdict], reason: Reason) {
  proved require every j in 0..verdicts.size {
    every i in 0..j { verdicts[i].attempt.question != verdicts[j].attempt.question }
  }

  claim @has_settled(old self, verdicts)
  claim identical(self, Relay { ..old self, questions: @questions, queue: @queue, late: @late })
  claim @has_same_questions(old self)

  for at, verdict in verdicts {
    invariant @has_replies_from(old self, verdicts)
    invariant if @phase is :serving {
      every done in 0..at { @has_acted_on(old self, verdicts[done]) }
    }

    invariant if @phase is :serving {
      every left in at..verdicts.size {
        identical(
          @questions.get(verdicts[left].attempt.question),
          (old self).questions.get(verdicts[left].attempt.question),
        )
      }
    }

    invariant @has_same_questions(old self)

    @update(
      edit tx,
      verdict.attempt,
      if verdict.reply is some(text) { :reply(text) } else { :missed(reason) },
    )
  }
}

fn Relay.mark_overdue(edit self, edit tx: Tx, attempts: [Attempt]) {
  claim identical(self, Relay { ..old self, questions: @questions, queue: @queue, late: @late })
  claim @has_same_questions(old self)
  claim @has_replies_from(old self, [])

  for attempt in attempts { @update(edit tx, attempt, :overdue) }
}

// Adds a line that has dialed in, and returns its id.
pub fn Relay.connect(
  edit self,
  edit tx: Tx,
  catalog: Catalog,
  marker_prefix: Str,
  timeout: Duration,
) -> Int {
  @last_id += 1
  @lines.put(@last_id, Line(catalog, marker_prefix, timeout, Clock.monotonic()))
  tx.log_after_commit("line {@last_id} dialed in")
  @last_id
}

pub fn Relay.disconnect(edit self, edit tx: Tx, line_id: Int) {
  claim if (old self).lines.get(line_id) is some(closed) {
    any verdicts: List<Verdict> {
      line.are_right(verdicts, closed.all_open(), closed.heard) and @has_settled(old self, verdicts)
    }
  } else {
    identical(self, old self)
  }

  verdicts = (@lines.get(line_id) else return).close()
  @lines.remove(line_id)
  @settle(edit tx, verdicts, :line_lost)
  tx.wake_all(news_for_lines)  // Questions may have been waiting for this line.
  tx.log_after_commit("line {line_id} closed")
}

pub fn Relay.next_alarm_at(self, line_id: Int) -> MonotonicTime {
  @lines.at(line_id).next_alarm_at()
}

// Acts on the line's alarms that are due. Returns false if the line has to be closed.
pub fn Relay.sound_alarms(edit self, edit tx: Tx, catalog: Catalog, line_id: Int) -> Bool {
  while @lines.at_to_edit(line_id).take_alarm(catalog, Clock.monotonic()) is some(alarm) {
    invariant @has_same_questions(old self)

    match alarm {
      :probe => {}
      :overdue => {
        tx.wake_all(news_for_lines)  // Questions may have been waiting for this line.

        // They stay open on this line too, so that a late reply is still known for what it is.
        // In a shutdown no other line would take them, so they'd only fail sooner.
        if @phase is :serving { @mark_overdue(edit tx, @lines.at(line_id).open_attempts()) }
      }
      :dead => {
        tx.log_after_commit("line {line_id}: no echo for too long")
        return false
      }
    }
  }

  true
}

pub fn Relay.is_done_with(self, line_id: Int) -> Bool {
  match @phase {
    :serving => false
    :draining => @lines.at(line_id).open_attempts().is_empty()
    :closing => true
  }
}

pub fn Relay.has_batch_for(self, line_id: Int) -> Bool {
  @lines.at(line_id).is_ready() and @next_for(line_id) is not none
}

// Returns the question that this line should take next, passing over those that wait for others.
fn Relay.next_for(self, line_id: Int) -> Int? {
  claim if result is some(id) { @may_take(line_id, id) }

  if @lines.at(line_id).is_sound() { return @queue.next(id => @suits_retry(line_id, id)) }
  if @has_sound_line(besides: []) { @queue.first_harmless() } else { @queue.next(_ => true) }
}

// A sound line takes a retry that it has had before only if every sound line has had it.
fn Relay.suits_retry(self, line_id: Int, question_id: Int) -> Bool {
  sent_to = @questions.at(question_id).sent_to
  not sent_to.has(line_id) or not @has_sound_line(besides: sent_to)
}

fn Relay.has_sound_line(self, besides: [Int]) -> Bool {
  claim result or every id: Int {
    if @is_sound(id) { besides.has(id) }
  }

  @lines.any((id, each) => each.is_sound() and not besides.has(id))
}

// Gives the line a batch if it can take one, and returns what to write to it. The questions count
// as sent from now on, even if that write fails.
pub fn Relay.next_output(edit self, catalog: Catalog, line_id: Int) -> List<Outgoing> {
  claim last Line.take_output returned result
  claim @written == old @written + line.attempts_in(result)
  claim every attempt in line.attempts_in(result) {
    (old self).may_take(line_id, attempt.question) and @has_had(line_id, attempt.question)
  }

  // While a sound line is dialed in, a change is never put on a silent one.
  claim if @lines.get(line_id) is some(given) and given.is_silent() {
    every other: Int {
      if (old self).is_sound(other) {
        every attempt in line.attempts_in(result) { attempt.request.effect is :harmless }
      }
    }
  }

  // A question isn't asked again on the same line while a sound line hasn't had it.
  claim every attempt in line.attempts_in(result) {
    if (old self).has_had(line_id, attempt.question) {
      every other: Int {
        if (old self).is_sound(other) { (old self).has_had(other, attempt.question) }
      }
    }
  }

  // A line that can take a batch is given one, and it's that line which waits for the replies.
  claim if (old self).has_batch_for(line_id) {
    not line.attempts_in(result).is_empty()
      and @lines.get(line_id) is some(given)
      and given.all_open() == line.attempts_in(result)
  }

  if @has_batch_for(line_id) {
    batch = @take_batch(line_id)
    @lines.at_to_edit(line_id).send_batch(catalog, batch, Clock.monotonic())
  }

  @lines.at_to_edit(line_id).take_output()
}

fn Relay.take_batch(edit self, line_id: Int) -> List<Attempt> {
  claim identical(self, Relay {
    ..old self,
    questions: @questions,
    queue: @queue,
    written: @written,
  })

  claim @has_same_questions(old self)
  claim @written == old @written + result
  claim every attempt in result {
    (old self).may_take(line_id, attempt.question) and @has_had(line_id, attempt.question)
  }

  claim line.are_distinct(result)
  claim @has_replies_from(old self, [])

  var batch = List<Attempt>()
  while batch.size < max_batch_size and @next_for(line_id) is some(id) {
    invariant every each: Int {
      if @is_waiting(each) {
        identical(@questions.get(each), (old self).questions.get(each))
      }
    }

    invariant every attempt in batch {
      (old self).may_take(line_id, attempt.question)
        and @has_had(line_id, attempt.question)
        and not @is_waiting(attempt.question)
    }

    batch.push(@take_question(line_id, id))
  }

  batch
}

fn Relay.take_question(edit self, line_id: Int, id: Int) -> Attempt {
  proved require @is_waiting(id)
  claim identical(self, Relay {
    ..old self,
    questions: @questions,
    queue: @queue,
    written: @written,
  })

  claim @has_same_questions(old self)
  claim @written == old @written + [result]
  claim result.question == id and @has_had(line_id, id)
  claim @questions.get(id) is some(question) and question.stage is :sent
  claim every other: Int {
    other == id or identical(@questions.get(other), (old self).questions.get(other))
  }

  @queue.remove(id)
  edit question = @questions.at_to_edit(id)
  number = question.send(line_id)
  attempt = Attempt { question: id, number, request: question.request }
  @written = proof_only(@written + [attempt])
  attempt
}

// Takes one line of text from the host. Returns false if the line has to be closed. A line that may
// be a reply isn't logged, since it may name a passenger.
pub fn Relay.hear(edit self, edit tx: Tx, catalog: Catalog, line_id: Int, text: [u8]) -> Bool {
  claim (old self).lines.get(line_id) is some(was) and any verdicts: List<Verdict> {
    line.are_right(verdicts, was.settled_by(catalog, text), was.heard)
      and @has_settled(old self, verdicts)
  }

  // The line hears the text once and unchanged, and is closed only if an echo is out of order.
  claim Line.hear.calls.size == 1
  claim before Line.hear(text: passed) { passed == text }
  claim result == not Line.hear returned :out_of_order

  was_silent = @lines.at(line_id).is_silent()
  heard = @lines.at_to_edit(line_id).hear(catalog, text, Clock.monotonic())
  prove (old self).lines.get(line_id) is some(was) and match heard {
    :settled(verdicts) | :no_matching(verdicts) =>
      line.are_right(verdicts, was.settled_by(catalog, text), was.heard)
    else =>
      line.are_right([], was.settled_by(catalog, text), was.heard) and @has_settled(old self, [])
  }

  match (was_silent, @lines.at(line_id).is_silent()) {
    (false, true) => {
      tx.wake_all(news_for_lines)  // Questions may have been waiting for this line.
      tx.log_after_commit("line {line_id} is silent")
    }
    (true, false) => tx.log_after_commit("line {line_id} is answering again")
    else => {}
  }

  match heard {
    :held => {}
    :settled(verdicts) => @settle(edit tx, verdicts, :unmatched)
    :no_matching(verdicts) => {
      tx.log_after_commit("line {line_id}: no matching fits the replies, so check the catalog")
      @settle(edit tx, verdicts, :unmatched)
    }
    :set_aside(:notice) => tx.log_after_commit("line {line_id}: notice {text.utf8_lossy()}")
    :set_aside(reading) => tx.log_after_commit("line {line_id}: dropped a line ({reading.name})")
    :stray => tx.log_after_commit("line {line_id}: dropped a reply, as no question is open")
    :out_of_order => {
      tx.log_after_commit("line {line_id}: an echo came out of order")
      return false
    }
  }

  true
}
