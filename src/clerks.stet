// Serves a clerk's connection. Each line is a question or a command, and gets one line back, in
// order.
import net
import shared_state
import tasks
import server/listener
import ./asking
import ./catalog { Catalog, Request }
import ./desk { Desk, Handled, NoLedger, WithLedger }
import ./question { Outcome }
import ./relay { Shared }
import ./room
import ./shape
import ./shutdown

const max_question_size = 1024
const reset_check_interval = 100ms

pub const options: listener.Options = listener.Options {
  idle_timeout: 1h,
  request_read_timeout: 1m,
  shutdown_timeout: shutdown.time_limit,
  files_per_connection: 0,
  limits: tasks.Limits { cpu: :per_slice(10s), memory: 4 << 20 },
}

pub const options_beside_ledger: listener.Options = listener.Options {
  ..options,
  memory_per_connection: room.memory_per_clerk,
}

spec fn was_handled(catalog: Catalog, line: [u8], handled: Handled) -> Bool {
  last WithLedger.handle(_, catalog, line) returned handled
    or last NoLedger.handle(_, catalog, line) returned handled
}

pub fn serve(
  edit connection: listener.Connection,
  catalog: Catalog,
  timeout: Duration,
  desk: any Desk,
) {
  // Each line is answered once before the next is read, and is asked as the catalog reads it.
  claim before listener.Connection.read_line(_, _) {
    tell.calls.size == listener.Connection.read_line.calls.size
  }

  claim before tell(_, _) { tell.calls.size < listener.Connection.read_line.calls.size }
  claim never uses listener.Connection.send except [tell]
  claim before answer(request: asked) {
    last listener.Connection.read_line returned line
      and identical(catalog.request(line), some(asked))
      and was_handled(catalog, line, :not_a_command)
  }

  // The desk gets each line once at most, and a command's answer is the desk's to that line.
  claim before WithLedger.handle(_, _, handled) {
    last listener.Connection.read_line returned handled
      and WithLedger.handle.calls.size < listener.Connection.read_line.calls.size
  }

  claim before pass_on(_, outcome) {
    last listener.Connection.read_line returned line
      and was_handled(catalog, line, :answered(outcome))
  }

  // No command is refused unless the desk says so, and no other line that the catalog allows.
  claim never uses tell except [answer, pass_on, refuse, refuse_cut_short]
  claim before refuse(_) {
    last listener.Connection.read_line returned line
      and (was_handled(catalog, line, :unknown)
        or (was_handled(catalog, line, :not_a_command) and catalog.request(line) is none))
  }

  // Only text that's left when the clerk has stopped sending is said to be cut short.
  claim before refuse_cut_short(_) { listener.Connection.read_line failed :closed }

  var is_first = true
  loop {
    invariant WithLedger.handle.calls.size <= listener.Connection.read_line.calls.size

    connection.mark_idle()
    line = connection.read_line(max_question_size) catch :closed {
      if connection.buffered_size() > 0 { refuse_cut_short(edit connection) }
      return
    }

    match desk.handle(catalog, line) {
      :answered(outcome) => pass_on(edit connection, outcome)
      :not_a_command if catalog.request(line) is some(request) =>
        answer(edit connection, request, timeout)
      :not_a_command | :unknown => {
        refuse(edit connection)
        if is_first and is_another_protocol(line) { return }
      }
    }

    is_first = false
  }
}

// A web page can make a browser call this port, with a booking behind its first line. The listener
// stops a well-formed HTTP request before it's read, and this stops a looser one.
fn is_another_protocol(line: [u8]) -> Bool {
  shape.has_control_byte(line)
    or (line.words().list() is [_, _, .., version] and version.upper_ascii().starts_with("HTTP/"))
}

fn refuse(edit connection: listener.Connection) {
  tell(edit connection, "FAILED unknown_question\n")
}

fn refuse_cut_short(edit connection: listener.Connection) {
  tell(edit connection, "FAILED cut_short\n")
}

fn answer(edit connection: listener.Connection, request: Request, timeout: Duration) {
  // The clerk is sent one answer, unless the connection breaks.
  claim if succeeds { listener.Connection.send.calls.size == 1 }

  // After any other failure, `send_goodbye` might say FAILED of a change that was sent.
  claim if fails { fails :aborted }

  // The question is asked once, and the answer is how that ended.
  claim ask.calls.size <= 1
  claim before ask(request: asked) { identical(asked, request) }
  claim before listener.Connection.send(_, line) {
    last ask returned outcome and line == answer_line(outcome)
  }

  outcome = ask(edit connection, request, timeout)
  tell(edit connection, answer_line(outcome))
}

fn pass_on(edit connection: listener.Connection, outcome: Outcome) {
  claim if succeeds { listener.Connection.send.calls.size == 1 }
  claim if fails { fails :aborted }
  claim before listener.Connection.send(_, line) { line == answer_line(outcome) }

  tell(edit connection, answer_line(outcome))
}

// Sends at once, so that an answer isn't held up by the next question, or overtaken by a goodbye.
fn tell(edit connection: listener.Connection, line: [u8]) {
  claim if succeeds {
    after listener.Connection.send returned _ { listener.Connection.flush called }
  }

  connection.send(line) catch _ { fail listener.EndReason.aborted }
  connection.flush()
}

fn ask(edit connection: listener.Connection, request: Request, timeout: Duration) -> Outcome {
  // Only the first change queues the request. Calls can't be counted, as a draft may be made again.
  claim before relay.Relay.ask(request: queued) {
    identical(queued, request) and not shared_state.change called
  }

  // The outcome is that question's, and no other's.
  claim last relay.Relay.ask returned id and last relay.Relay.conclude(_, id) returned result

  // The question isn't kept once its clerk has the outcome.
  claim last relay.Relay.ask returned id and relay.Relay.forget(_, id) called

  pending = asking.begin(request)
  asking.wait_for_end(pending.id, timeout, time => wait_until(edit connection, pending.id, time))
  shared_state.change(Shared, (relay, _) => relay.conclude(pending.id))
}

// Waits until that time. Returns false as soon as the question ends or the connection can't wait.
fn wait_until(edit connection: listener.Connection, id: Int, time: MonotonicTime) -> Bool {
  loop {
    time_left = time - Clock.monotonic()
    if time_left <= 0s { return true }

    // `wait_for` misses a reset that's behind a half close or unread input, so then look for one.
    next_check = match Net.peek(connection.socket) {
      :broken => return false
      :has_input => min(time_left, reset_check_interval)
      :quiet => time_left
    }

    event = connection.wait_for(
      relay.end_of(id),
      next_check,
      () => shared_state.read(Shared, relay => relay.has_ended(id)),
    ) catch _ {
      return false
    }

    // A clerk who has closed the sending side may still be reading, so that doesn't end the wait.
    if event is :condition_met { return false }
  }
}

fn answer_line(outcome: Outcome) -> List<u8> {
  // A clerk acts on the first word, so FAILED is never said of something that may have happened.
  claim result.starts_with("OK ") == (outcome is :reply(_))
  claim result.starts_with("FAILED ") == (outcome is :failed(_))
  claim result.starts_with("UNCERTAIN ") == (outcome is :uncertain(_))
  claim if outcome is :reply(text) { result == "OK " + text + "\n" }

  match outcome {
    :reply(text) => concat(["OK ", text, "\n"])
    :failed(reason) => concat(["FAILED {reason.name}\n"])
    :uncertain(reason) => concat(["UNCERTAIN {reason.name}\n"])
  }
}

pub fn send_goodbye(socket: net.Conn, reason: listener.EndReason) {
  // These are the ways for a connection to end while its question is with the host.
  claim if reason is :aborted | :stopped(_) { Net.write never called }
  claim before Net.write(_, goodbye) { goodbye.starts_with("FAILED ") }

  match reason {
    :full => _ = Net.write(socket, "FAILED busy\n")
    :too_long => _ = Net.write(socket, "FAILED too_long\n")
    :draining | :idle | :stopped(_) | :closed | :aborted => {}
  }
}
