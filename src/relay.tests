// Runs clerks and lines against the relay in any order, and judges it by what the host saw.
import random
import tasks
import ../demo/fake_host { true_reply }
import ./helpers { airline, request }

// The host's end of a line, with the requests that it hasn't dealt with yet.
data Call { line_id: Int, backlog: Deque<Text> = Deque() }

// Each clerk's question has a text and a reply of its own.
data Clerk { id: Int, text: Text, outcome: Outcome? = none }

type World {
  catalog: Catalog = airline(),
  relay: Relay = Relay {},
  tx: Tx = Tx.for_test(),
  calls: List<Call> = [],
  clerks: List<Clerk> = [],
  times_written: Map<Text, Int> = Map(),
}

fn World.ask(edit self, kind: Int) {
  serial = @clerks.size
  kinds: List<Text> = ["SEATS BA{serial}", "STATUS BA{serial}", "BOOK BA1 PAX{serial}"]
  @clerks.push(Clerk { id: @relay.ask(edit @tx, request(kinds[kind])), text: kinds[kind] })
}

fn World.leave(edit self, clerk: Int) {
  if @clerks[clerk].outcome is not none { return }
  @clerks[clerk].outcome = @relay.conclude(@clerks[clerk].id)
  @relay.forget(@clerks[clerk].id)
}

fn World.dial(edit self) {
  @calls.push(Call { line_id: @relay.connect(edit @tx, @catalog, "M{@relay.last_id}N", 10s) })
}

fn World.hang_up(edit self, call: Int) { @relay.disconnect(edit @tx, @calls.remove(call).line_id) }

// Does what a line's task does before it waits.
fn World.write(edit self, call: Int) {
  line_id = @calls[call].line_id
  if not @relay.sound_alarms(edit @tx, @catalog, line_id) { return @hang_up(call) }
  for text in line.encode(@relay.next_output(@catalog, line_id)).utf8_lossy().lines() {
    @times_written.increment(text)
    @calls[call].backlog.push_back(text)
  }
}

fn World.say(edit self, call: Int, text: Str) {
  expect @relay.hear(edit @tx, @catalog, @calls[call].line_id, text)
}

fn World.answer(edit self, call: Int) {
  if @calls[call].backlog.pop_front() is some(text) { @say(call, true_reply(text)) }
}

fn World.take_step(edit self, edit rng: random.Rng) {
  if @calls.is_empty() { return @dial() }
  call = rng.below(@calls.size)
  match rng.below(40) {
    0..=5 => @ask(rng.below(3))
    6 => if not @clerks.is_empty() { @leave(rng.below(@clerks.size)) }
    7 => if @calls.size < 3 { @dial() } else { @hang_up(call) }
    8 | 9 => _ = tasks.sleep(1s * rng.below(5))
    10..=13 => _ = @calls[call].backlog.pop_front()
    14 => @say(call, ["NOTICE HI", "FLT BA1 DIVERTED", "@#!"][rng.below(3)])
    15..=23 => @write(call)
    else => @answer(call)
  }
}

// The host behaves from now on, for long enough to catch up.
fn World.recover(edit self) {
  for _ in 0..20 {
    if @calls.is_empty() { @dial() }
    for call in reverse 0..@calls.size {
      while not @calls[call].backlog.is_empty() { @answer(call) }
      @write(call)
    }

    _ = tasks.sleep(2s)
  }
}

fn World.check(self, clerk: Clerk, outcome: Outcome) {
  times = @times_written.get(clerk.text) else 0
  is_change = clerk.text.starts_with("BOOK")
  expect times <= if is_change { 1 } else { 3 }
  match outcome {
    :reply(text) => expect text == true_reply(clerk.text) and times > 0
    :uncertain(_) => expect is_change and times == 1
    :failed(:no_line) => expect times == 0
    :failed(:timeout) => expect not is_change and times > 0
    :failed(_) => expect not is_change and times == 3
  }
}

test "whatever the host and the clerks do, every question ends truthfully" (seed: u32) {
  set_time_limit(120s)
  var rng = random.new(seed), world = World {}
  for _ in 0..200 { world.take_step(edit rng) }
  world.recover()

  // No question needs its timeout to end, and what went wrong hasn't spoiled the lines.
  expect world.clerks.all(clerk => clerk.outcome is not none or world.relay.has_ended(clerk.id))
  troubled = world.clerks.size
  for at in 0..9 { world.ask(at % 3) }
  world.recover()

  for at in 0..world.clerks.size {
    world.leave(at)
    outcome = world.clerks[at].outcome else panic("a clerk who has left has an outcome")
    world.check(world.clerks[at], outcome)
    expect at < troubled or outcome is :reply(_)
  }

  expect world.relay.questions.is_empty() and world.relay.queue.is_empty()
}

test "a batch has eight questions at most, and a retry goes ahead of the rest" {
  var world = World {}
  for _ in 0..10 { world.ask(1) }
  world.dial()
  world.write(0)
  world.answer(0)
  world.write(0)
  expect world.calls[0].backlog.count(text => text.starts_with("STATUS")) == 8

  _ = world.calls[0].backlog.pop_front()
  while not world.calls[0].backlog.is_empty() { world.answer(0) }
  world.write(0)
  expect world.calls[0].backlog.map(text => copy text).filter(text => text.starts_with("STATUS"))
    == ["STATUS BA0", "STATUS BA8", "STATUS BA9"]
}

test "a question that's forgotten while it waits is never sent" {
  var world = World {}
  world.ask(2)
  world.relay.forget(world.clerks[0].id)
  world.recover()
  expect not world.times_written.has("BOOK BA1 PAX0")
}
