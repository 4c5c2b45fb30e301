// One line to the host: what was sent down it, and what has come back.
//
// Questions go down in batches, with numbered markers among them and one at the end. Replies are
// held until a marker's echo arrives. By then the host has dealt with all that came before that
// marker, so those questions are matched with the replies that are held, and settled. A marker
// that the host skips just joins the stretches on its two sides.
import ./catalog { Catalog, Reading, Request }
import ./matching
import ./silence { Silence }
import ./watchdog { Alarm, Watchdog }

// One sending of a question. `number` counts that question's attempts from 1.
pub data Attempt { question: Int, number: Size, request: Request }

// `reply` is none if no reply is certain to be this attempt's.
pub data Verdict { attempt: Attempt, reply: List<u8>? = none }

// One line of text for the host: an attempt, or a marker's number and its echo request.
pub type Outgoing = question(Attempt) | marker(Int, Text)

pub spec fn attempts_in(output: [Outgoing]) -> [Attempt] {
  output.flat_map(each => if each is :question(attempt) { [attempt] } else { [] })
}

// An attempt that isn't settled yet, and the number of the first marker that was sent after it.
type Open { attempt: Attempt, marker: Int }

pub type Line {
  // Every marker begins with this. It's random, so no clerk can make the host say one, and an echo
  // that's left over from an earlier call isn't taken for one.
  marker_prefix: Text,
  markers_sent: Int = 0,
  last_echo: Int = 0,
  open: List<Open> = [],
  replies: List<List<u8>> = [],
  // Every reply since the last echo, including those that `replies` has no room for.
  pub readonly heard: ProofOnly<List<List<u8>>> = proof_only([]),
  pub readonly output: List<Outgoing> = [],
  watchdog: Watchdog,
  silence: Silence = Silence(),
}
  // A reply is left out only when there are already more replies than questions.
  claim @replies == @heard or (@replies.size > @open.size and @heard.size > @open.size)
  claim @replies.size <= @open.size + 1
  claim every reply in @heard { reply.size <= Size.max_items() }

  // A batch starts afresh, with no question or reply left over from an earlier one.
  claim if @watchdog.is_ready { @open.is_empty() }
  claim if @open.is_empty() { @heard.is_empty() }

  claim every j in 0..@open.size {
    every i in 0..j { @open[i].attempt.question != @open[j].attempt.question }
  }

  claim 0 <= @last_echo <= @markers_sent
  claim every open in @open { @last_echo < open.marker <= @markers_sent }

  // No marker's number is used again.
  claim every method { @markers_sent >= old @markers_sent }

  // Only what the host says can add a reply or settle a question.
  claim every pub method except [hear] { @heard == old @heard and @last_echo == old @last_echo }
  claim every pub method except [hear, send_batch] { @open == old @open }

  // A question is only written as part of a batch.
  claim every pub method except [send_batch, take_output] {
    attempts_in(@output) == attempts_in(old @output)
  }

pub spec fn are_distinct(attempts: [Attempt]) -> Bool {
  every j in 0..attempts.size {
    every i in 0..j { attempts[i].question != attempts[j].question }
  }
}

// The open attempts that were sent before this marker.
pub spec fn Line.sent_before(self, marker: Int) -> [Attempt] {
  claim are_distinct(result)

  @open.filter(open => open.marker <= marker).map(open => open.attempt)
}

pub spec fn Line.all_open(self) -> [Attempt] { @open.map(open => open.attempt) }

// The attempts that this line of text settles, which are none unless it's an echo that was due.
pub spec fn Line.settled_by(self, catalog: Catalog, text: [u8]) -> [Attempt] {
  marker = @echoed_marker(catalog, text) else return []
  if @last_echo < marker <= @markers_sent { @sent_before(marker) } else { [] }
}

// What a line of text from the host turned out to be.
pub type Heard =
  | held                        // a reply, which waits for the next echo
  | set_aside(Reading)          // something that may be a notice
  | stray                       // a reply, when no question is open
  | settled(List<Verdict>)      // an echo
  | no_matching(List<Verdict>)  // an echo, after replies that the declared shapes can't explain
  | out_of_order                // an echo that came twice, or after a later one

// A new line isn't ready until it has echoed a marker. Whatever the host still owed on an earlier
// call comes before that echo, and so can't be taken for a reply.
pub fn Line.new(
  catalog: Catalog,
  take marker_prefix: Text,
  timeout: Duration,
  now: MonotonicTime,
) -> Line {
  claim not result.is_ready() and result.all_open().is_empty()
  claim result.output is [:marker(1, _)]

  var line = Line { marker_prefix, watchdog: Watchdog(timeout, now) }
  line.send_marker(catalog)
  line
}

// Whether it can take a batch.
pub fn Line.is_ready(self) -> Bool { @watchdog.is_ready }

pub fn Line.is_silent(self) -> Bool { @silence.is_silent }

// Whether it can be trusted with a change or a retry, now or when it's next ready.
pub fn Line.is_sound(self) -> Bool {
  @last_echo > 0 and not @watchdog.is_overdue and not @silence.is_silent
}

pub fn Line.open_attempts(self) -> List<Attempt> { @open.map(open => open.attempt) }

pub fn Line.next_alarm_at(self) -> MonotonicTime { @watchdog.next_alarm_at() }

// Returns an alarm that's due. If it's a probe, the marker has been added to the output.
pub fn Line.take_alarm(edit self, catalog: Catalog, now: MonotonicTime) -> Alarm? {
  // A probe is a new marker, so it comes after every open attempt.
  claim if result is some(:probe) {
    @output.last() is some(:marker(number, _))
      and number > old @markers_sent
      and @output[..@output.size - 1] == old @output
  } else {
    @output == old @output
  }

  alarm = try @watchdog.take_alarm(now)
  if alarm is :probe { @send_marker(catalog) }
  alarm
}

// Returns what has to be written to the host. Nothing is returned twice.
pub fn Line.take_output(edit self) -> List<Outgoing> {
  claim result == old @output and @output.is_empty()

  replace(edit @output, [])
}

pub fn encode(output: [Outgoing]) -> List<u8> {
  claim result == output.flat_map(each => match each {
    :question(attempt) => attempt.request.text + "\n"
    :marker(_, text) => text.bytes + "\n"
  })

  var bytes = List<u8>()
  for each in output {
    match each {
      :question(attempt) => bytes.extend(attempt.request.text)
      :marker(_, text) => bytes.extend(text)
    }

    bytes.push('\n')
  }

  bytes
}

fn numbered_marker(catalog: Catalog, prefix: Str, number: Int) -> Outgoing {
  :marker(number, catalog.echo_of("{prefix}{number}"))
}

fn Line.send_marker(edit self, catalog: Catalog) {
  @markers_sent += 1
  @output.push(numbered_marker(catalog, @marker_prefix, @markers_sent))
}

// A change can't be tried again, and a retry has failed once already. So each of those goes between
// markers of its own, where another question's missing reply can't put it in doubt.
fn Attempt.goes_alone(self) -> Bool { @request.effect is :changes or @number > 1 }

pub fn Line.send_batch(edit self, catalog: Catalog, take batch: List<Attempt>, now: MonotonicTime) {
  require @is_ready() and not batch.is_empty()
  proved require are_distinct(batch)
  spec start = old @output.size

  // Each attempt is written once and in order, and is then open.
  claim (old @output).is_prefix_of(@output) and attempts_in(@output[start..]) == batch
  claim @all_open() == batch

  // A marker's echo will settle just the attempts that were written before it. No earlier marker's
  // echo will settle any, and the last marker's will settle them all.
  claim every at in start..@output.size {
    if @output[at] is :marker(number, _) { @sent_before(number) == attempts_in(@output[start..at]) }
  }

  claim @sent_before(old @markers_sent).is_empty()
  claim @output.last() is some(:marker(number, _)) and number == @markers_sent

  @watchdog.expect_echo(now)
  for at, attempt in batch {
    invariant @markers_sent >= old @markers_sent
    invariant (old @output).is_prefix_of(@output) and attempts_in(@output[start..]) == batch[..at]
    invariant @open.map(open => open.attempt) == batch[..at]
    invariant every open in @open { old @markers_sent < open.marker <= @markers_sent + 1 }
    invariant if at == batch.size {
      (every open in @open { open.marker <= @markers_sent })
        and @output.last() is some(:marker(number, _))
        and number == @markers_sent
    }

    invariant every i in start..@output.size {
      if @output[i] is :marker(number, _) {
        number <= @markers_sent
          and @open.filter(open => open.marker <= number).map(open => open.attempt)
            == attempts_in(@output[start..i])
      }
    }

    marker = @markers_sent + 1
    @output.push(:question(attempt))
    @open.push(Open { attempt, marker })
    shares_marker = batch.get(at + 1) is some(next) and not next.goes_alone()
    if attempt.goes_alone() or not shares_marker {
      @markers_sent = marker
      @output.push(numbered_marker(catalog, @marker_prefix, marker))
    }
  }
}

pub fn Line.hear(edit self, catalog: Catalog, text: [u8], now: MonotonicTime) -> Heard {
  claim if @echoed_marker(catalog, text) is some(marker) {
    if old @last_echo < marker <= @markers_sent {
      // An echo settles just the attempts before its marker, by all the replies since the last one.
      result is :settled(verdicts) | :no_matching(verdicts)
        and are_right(verdicts, (old self).sent_before(marker), old @heard)
        and @open == (old @open).filter(open => open.marker > marker)
        and @last_echo == marker
    } else {
      result is :out_of_order and @open == old @open
    }
  } else {
    result is :held | :set_aside(_) | :stray and @open == old @open and @last_echo == old @last_echo
  }

  // A line is held just if it can only be a reply, and some question is open. None outlasts an
  // echo.
  claim if @echoed_marker(catalog, text) is not none {
    @heard.is_empty()
  } else if catalog.reading(text) is :reply and not @open.is_empty() {
    @heard == old @heard + [text]
  } else {
    @heard == old @heard
  }

  // Whatever went wrong before it, the echo of the last question's marker frees the line.
  claim if result is :settled(_) | :no_matching(_) and @open.is_empty() { @is_ready() }

  if @echoed_marker(catalog, text) is some(marker) { return @hear_echo(marker, now) }

  reading = catalog.reading(text)
  if reading is :reply | :reply_or_notice
      and @open.any(open => open.attempt.request.accepts(text)) {
    @silence.hear_answer()
  } else if reading is :reply {
    @silence.hear_misfit(has_open_questions: not @open.is_empty())
  }

  // If a line may be a notice, then for each matching that gives it to a question there's another
  // that doesn't, and is otherwise the same. So it's never certain, and says nothing of the others.
  if reading is not :reply { return :set_aside(reading) }
  if @open.is_empty() { return :stray }

  // One reply too many already rules out every matching, so a flood needn't be kept.
  if @replies.size <= @open.size { @replies.push(text) }
  @heard = proof_only(@heard + [text])
  :held
}

fn Line.echoed_marker(self, catalog: Catalog, text: [u8]) -> Int? {
  word = (try catalog.echoed_word(text)).upper_ascii()
  (try word.strip_prefix(@marker_prefix)).to_int()
}

fn Line.hear_echo(edit self, marker: Int, now: MonotonicTime) -> Heard {
  claim if result is :settled(verdicts) | :no_matching(verdicts) {
    are_right(verdicts, (old self).sent_before(marker), old @heard)
  }

  if not @last_echo < marker <= @markers_sent {
    @replies.clear()  // They mustn't be delivered when the line is closed.
    @heard = proof_only([])
    return :out_of_order
  }

  @last_echo = marker
  attempts = @open.filter(open => open.marker <= marker).map(open => open.attempt)
  proof if @replies != @heard {
    too_many_replies(attempts, @replies)
    too_many_replies(attempts, @heard)
  }

  @open.retain(open => open.marker > marker)
  @silence.hear_echo(closed: attempts.size)
  if @open.is_empty() { @watchdog.rest(now) }
  replies = replace(edit @replies, [])
  @heard = proof_only([])
  :settled(judge(attempts, replies) else return :no_matching(unanswered(attempts)))
}

// Settles all that's open, since nothing more will arrive.
pub fn Line.close(self) -> List<Verdict> {
  claim are_right(result, @all_open(), @heard)

  attempts = @open_attempts()
  proof if @replies != @heard {
    too_many_replies(attempts, @replies)
    too_many_replies(attempts, @heard)
  }

  judge(attempts, @replies) else unanswered(attempts)
}

fn unanswered(attempts: [Attempt]) -> List<Verdict> { attempts.map(attempt => Verdict { attempt }) }

// Whether the host, answering in order and in the declared shapes, could have meant each reply for
// the attempt at `meant[reply]`.
spec fn could_mean(attempts: [Attempt], replies: [List<u8>], meant: [Size]) -> Bool {
  meant.size == replies.size
    and (every reply in 0..replies.size {
      meant[reply] < attempts.size and attempts[meant[reply]].request.accepts(replies[reply])
    })
    and (every reply in 1..replies.size { meant[reply - 1] < meant[reply] })
}

// Whether some matching fits, and every one that does gives this reply to the attempt at `at`.
spec fn belongs_to(attempts: [Attempt], replies: [List<u8>], reply: Int, at: Int) -> Bool {
  0 <= reply < replies.size
    and (any meant: List<Size> { could_mean(attempts, replies, meant) })
    and every meant: List<Size> {
      if could_mean(attempts, replies, meant) { meant[reply] == at }
    }
}

// Whether each attempt has a verdict, with the reply that belongs to it if there's one, and no
// other.
pub spec fn are_right(verdicts: [Verdict], attempts: [Attempt], replies: [List<u8>]) -> Bool {
  verdicts.size == attempts.size and every at, verdict in verdicts {
    verdict.attempt == attempts[at] and match verdict.reply {
      some(text) => any reply in 0..replies.size {
        replies[reply] == text and belongs_to(attempts, replies, reply, at)
      }
      none => every reply in 0..replies.size { not belongs_to(attempts, replies, reply, at) }
    }
  }
}

// Returns a verdict on each attempt, or none if no matching fits.
fn judge(attempts: [Attempt], replies: [List<u8>]) -> List<Verdict>? {
  claim (result is not none) == any meant: List<Size> { could_mean(attempts, replies, meant) }
  claim if result is some(verdicts) {
    verdicts.size == attempts.size
      and every at in 0..attempts.size { identical(verdicts[at].attempt, attempts[at]) }
  }

  // A reply that's certain is never held back.
  claim if result is some(verdicts) { are_right(verdicts, attempts, replies) }

  // Whatever the host meant, an attempt is only given the reply that was meant for it.
  claim if result is some(verdicts) {
    every meant: List<Size> {
      every at in 0..attempts.size {
        if could_mean(attempts, replies, meant) and verdicts[at].reply is some(text) {
          any reply in 0..replies.size { meant[reply] == at and replies[reply] == text }
        }
      }
    }
  }

  fits = replies.map(reply => accepting(attempts, reply))
  certain = try matching.certain_questions(fits)
  List.filled_by(attempts.size, at => {
    Verdict { attempt: attempts[at], reply: certain.find(at).map(reply => copy replies[reply]) }
  })
}

// Returns the positions of the attempts that this reply has the shape for.
fn accepting(attempts: [Attempt], reply: [u8]) -> List<Size> {
  claim every at: Size {
    result.has(at) == (at < attempts.size and attempts[at].request.accepts(reply))
  }

  var positions = List<Size>()
  for at, attempt in attempts {
    if attempt.request.accepts(reply) { positions.push(at) }
  }

  positions
}

// More replies than attempts leave no matching, so it doesn't matter what the extra ones were.
proof fn too_many_replies(attempts: [Attempt], replies: [List<u8>]) {
  require replies.size > attempts.size
  claim every meant: List<Size> { not could_mean(attempts, replies, meant) }
}
