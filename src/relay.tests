// Runs clerks and lines against the relay in any order, and judges it by what the host saw.
import random
import tasks
import ../demo/fake_host { true_reply }
import ./helpers { airline, request }

// The host's end of a line, with the requests that it hasn't dealt with yet.
data Call {
  line_id: Int,
  backlog: Deque<Text> = Deque(),
  is_mute: Bool = false,  // whether it echoes markers and answers nothing
  health: Health = Health {},
}

// A slow model of a line's health, from the rules in NOTES.md and the text that has passed.
data Health {
  has_echoed: Bool = false,
  unclosed: List<Text> = [],  // the questions and markers that no echo has closed
  owed_since: MonotonicTime? = none,
  is_overdue: Bool = false,
  has_answered: Bool = false,   // since the last echo
  unanswered: List<Text> = [],  // the questions that were closed since the last answer
}

fn is_marker(text: Str) -> Bool { text.starts_with("ECHO") }

fn Health.is_sound(self) -> Bool { @has_echoed and not @is_overdue and @unanswered.size < 3 }

fn Health.sent(edit self, text: Str) {
  @unclosed.push(text)
  if @owed_since is none { @owed_since = Clock.monotonic() }
}

fn Health.said(edit self, text: Str) {
  if is_marker(text) {
    count = (@unclosed.find(text) else panic("an echo has its marker")) + 1
    if not @has_answered {
      @unanswered.append(@unclosed[..count].filter(each => not is_marker(each)))
    }

    @unclosed.remove_range(0, count)
    @has_echoed = true
    @has_answered = false
    if @unclosed.all(each => is_marker(each)) {
      @owed_since = none
      @is_overdue = false
    }
  } else if @unclosed.any(asked => {
    text == true_reply(asked) or (text == "FLT BA1 DIVERTED" and asked == "STATUS BA1")
  }) {
    @has_answered = true
    @unanswered.clear()
  }
}

// Each clerk's question has a text and a reply of its own.
data Clerk { id: Int, text: Text, outcome: Outcome? = none, is_canceled: Bool = false }

type World {
  catalog: Catalog = airline(),
  relay: Relay = Relay {},
  tx: Tx = Tx.for_test(),
  calls: List<Call> = [],
  clerks: List<Clerk> = [],
  written_to: Map<Text, List<Int>> = Map(),  // the lines that have had each question
}

fn World.ask(edit self, kind: Int) {
  serial = @clerks.size
  kinds: List<Text> = ["SEATS BA{serial}", "STATUS BA{serial}", "BOOK BA1 PAX{serial}"]
  @clerks.push(Clerk { id: @relay.ask(edit @tx, request(kinds[kind])), text: kinds[kind] })
}

fn World.leave(edit self, clerk: Int) {
  if @clerks[clerk].outcome is not none { return }
  @clerks[clerk].outcome = @relay.conclude(@clerks[clerk].id)
  @relay.forget(@clerks[clerk].id)
}

// A change can be called off just if no line has had it, and that ends nobody else's question.
fn World.cancel(edit self, at: Int) {
  clerk = @clerks[at]
  if clerk.outcome is not none or not clerk.text.starts_with("BOOK") { return }
  expect @relay.call_off(clerk.id) == not @written_to.has(clerk.text)
  @clerks[at].is_canceled = not @written_to.has(clerk.text)
}

fn World.dial(edit self) {
  @calls.push(Call { line_id: @relay.connect(edit @tx, @catalog, "M{@relay.last_id}N", 10s) })
}

fn World.hang_up(edit self, call: Int) { @relay.disconnect(edit @tx, @calls.remove(call).line_id) }

// Does what a line's task does before it waits.
fn World.write(edit self, call: Int) {
  line_id = @calls[call].line_id
  if not @relay.sound_alarms(edit @tx, @catalog, line_id) { return @hang_up(call) }
  if @calls[call].health.owed_since is some(since) {
    @calls[call].health.is_overdue = Clock.monotonic() - since >= 3s
  }

  output = line.encode(@relay.next_output(@catalog, line_id)).utf8_lossy()
  texts = output.lines()
  questions = texts.filter(text => not is_marker(text))
  for text in questions { expect @may_go_to(call, text) }

  // A line that's given less than it has room for has left nothing behind that it may take.
  health = @calls[call].health
  was_idle = health.has_echoed and health.owed_since is none and texts.is_empty()
  if was_idle or 0 < questions.size < 8 {
    for clerk in @clerks {
      expect not (@relay.queue.has(clerk.id) and @may_go_to(call, clerk.text))
    }
  }

  for text in questions { @written_to.get_or_insert(text, []).push(line_id) }
  for text in texts {
    @calls[call].health.sent(text)
    @calls[call].backlog.push_back(text)
  }
}

fn World.may_go_to(self, call: Int, text: Str) -> Bool {
  had_it = @written_to.get(text) else []
  sound = @calls.filter(each => each.health.is_sound()).map(each => each.line_id)
  if sound.is_empty() or (had_it.is_empty() and not text.starts_with("BOOK")) { return true }
  untried = sound.filter(line_id => not had_it.has(line_id))
  (if untried.is_empty() { sound } else { untried }).has(@calls[call].line_id)
}

fn World.say(edit self, call: Int, text: Str) {
  expect @relay.hear(edit @tx, @catalog, @calls[call].line_id, text)
  @calls[call].health.said(text)
}

fn World.answer(edit self, call: Int) {
  text = @calls[call].backlog.pop_front() else return
  if is_marker(text) or not @calls[call].is_mute { @say(call, true_reply(text)) }
}

fn World.take_step(edit self, edit rng: random.Rng) {
  if @calls.is_empty() { return @dial() }
  call = rng.below(@calls.size)
  match rng.below(44) {
    0..=5 => @ask(rng.below(3))
    6 => if not @clerks.is_empty() { @leave(rng.below(@clerks.size)) }
    7 => if @calls.size < 3 { @dial() } else { @hang_up(call) }
    8 | 9 => _ = tasks.sleep(1s * rng.below(5))
    10..=13 => _ = @calls[call].backlog.pop_front()
    14 => @say(call, ["NOTICE HI", "FLT BA1 DIVERTED", "@#!"][rng.below(3)])
    15..=23 => @write(call)
    24 | 25 => @calls[call].is_mute = not @calls[call].is_mute
    26 | 27 => if not @clerks.is_empty() {
      @cancel(@clerks.size - 1 - rng.below(min(@clerks.size, 6)))  // Older ones have been sent.
    }
    else => @answer(call)
  }
}

// The host behaves from now on, for long enough to catch up.
fn World.recover(edit self) {
  for edit call in @calls { call.is_mute = false }
  for _ in 0..20 {
    if @calls.is_empty() { @dial() }
    for call in reverse 0..@calls.size {
      while not @calls[call].backlog.is_empty() { @answer(call) }
      @write(call)
    }

    _ = tasks.sleep(2s)
  }
}

fn World.check(self, clerk: Clerk, outcome: Outcome) {
  times = @written_to.get(clerk.text)?.size else 0
  is_change = clerk.text.starts_with("BOOK")
  expect times <= if is_change { 1 } else { 3 }
  expect clerk.is_canceled == (outcome is :failed(:canceled))
  match outcome {
    :reply(text) => expect text == true_reply(clerk.text) and times > 0
    :uncertain(_) => expect is_change and times == 1
    :failed(:no_line | :canceled) => expect times == 0
    :failed(:timeout) => expect not is_change and times > 0
    :failed(_) => expect not is_change and times == 3
  }
}

test "whatever the host and the clerks do, every question ends truthfully" (seed: u32) {
  set_time_limit(120s)
  var rng = random.new(seed), world = World {}
  for _ in 0..400 { world.take_step(edit rng) }
  world.recover()

  // No question needs its timeout to end, and what went wrong hasn't spoiled the lines.
  expect world.clerks.all(clerk => clerk.outcome is not none or world.relay.has_ended(clerk.id))
  troubled = world.clerks.size
  for at in 0..9 { world.ask(at % 3) }
  world.recover()

  for at in 0..world.clerks.size {
    world.leave(at)
    outcome = world.clerks[at].outcome else panic("a clerk who has left has an outcome")
    world.check(world.clerks[at], outcome)
    expect at < troubled or outcome is :reply(_)
  }

  expect world.relay.questions.is_empty() and world.relay.queue.any() is none
}

test "a batch has eight questions at most, and a retry goes ahead of the rest" {
  var world = World {}
  for _ in 0..10 { world.ask(1) }
  world.dial()
  world.write(0)
  world.answer(0)
  world.write(0)
  expect world.calls[0].backlog.count(text => text.starts_with("STATUS")) == 8

  _ = world.calls[0].backlog.pop_front()
  while not world.calls[0].backlog.is_empty() { world.answer(0) }
  world.write(0)
  expect world.calls[0].backlog.map(text => copy text).filter(text => text.starts_with("STATUS"))
    == ["STATUS BA0", "STATUS BA8", "STATUS BA9"]
}

test "what a silent line takes out of turn goes back to its place in the queue" {
  var world = World {}
  for call in 0..2 {
    world.dial()
    world.write(call)
    world.answer(call)
  }

  world.calls[0].is_mute = true
  for kind in [1, 1, 1, 2, 1, 2, 1] {
    world.ask(kind)
    if kind == 1 { world.write(0) }
    while not world.calls[0].backlog.is_empty() { world.answer(0) }
  }

  world.write(1)
  expect world.calls[1].backlog.map(text => copy text).filter(text => not is_marker(text)) == [
    "STATUS BA0", "STATUS BA1", "STATUS BA2", "BOOK BA1 PAX3", "STATUS BA4", "BOOK BA1 PAX5",
    "STATUS BA6",
  ]
}

test "a change whose time has run out is given a late reply just if that's certain" {
  var world = World {}
  for _ in 0..2 { world.ask(2) }
  world.dial()
  world.write(0)
  world.answer(0)
  world.write(0)
  for clerk in world.clerks {
    expect world.relay.conclude(clerk.id) == :uncertain(:timeout)
  }

  // The host gives or skips each of the two replies, and the marker between them.
  gives = [each(false, true), each(false, true), each(false, true), true]
  for is_given in gives {
    expect world.relay.may_reply_late(world.clerks[1].id)
    if is_given { world.answer(0) } else { _ = world.calls[0].backlog.pop_front() }
  }

  for at, clerk in world.clerks {
    is_certain = gives[2 * at] and (gives[1] or gives[0] == gives[2])
    reply: List<u8>? = if is_certain { copy true_reply(clerk.text).bytes } else { none }
    expect not world.relay.may_reply_late(clerk.id) and world.relay.late_reply(clerk.id) == reply
    world.relay.forget(clerk.id)
  }

  expect world.relay.late.is_empty()
}

test "a question that's forgotten while it waits is never sent" {
  var world = World {}
  world.ask(2)
  world.relay.forget(world.clerks[0].id)
  world.recover()
  expect not world.written_to.has("BOOK BA1 PAX0")
}

test "a question that has ended keeps its outcome when it's called off" {
  var world = World {}
  world.ask(2)
  world.relay.enter(edit world.tx, :draining)
  expect world.relay.call_off(world.clerks[0].id)
  expect world.relay.conclude(world.clerks[0].id) == :failed(:stopping)
}
