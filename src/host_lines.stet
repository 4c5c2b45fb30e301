// Serves a line that the host has dialed in on.
import codec
import shared_state
import tasks
import server/listener
import ./catalog { Catalog }
import ./line
import ./relay { Shared }
import ./shutdown

pub const max_reply_size = 16 << 10

pub const options: listener.Options = listener.Options {
  max_connections: 256,
  idle_timeout: forever,
  shutdown_timeout: shutdown.time_limit,
  files_per_connection: 0,
  memory_per_connection: 256 << 10,
  limits: tasks.Limits { cpu: :per_slice(10s), memory: 16 << 20 },
}

// However the connection ends, even in a panic, its open questions are settled.
unique type Call { line_id: Int } cleanup hang_up(line_id)

fn hang_up(line_id: Int) {
  shared_state.change(Shared, (relay, tx) => relay.disconnect(edit tx, line_id))
}

pub fn serve(edit connection: listener.Connection, catalog: Catalog, timeout: Duration) {
  claim never uses network.io except [
    write_output,
    listener.Connection.wait_for_more_input_or,
    listener.Connection.read_line,
  ]

  prefix = "M{codec.hex(Random.bytes(8)).upper_ascii()}N"
  call = Call {
    line_id: shared_state.change(
      Shared,
      (relay, tx) => relay.connect(edit tx, catalog, prefix, timeout),
    ),
  }

  // This never calls `mark_idle`, or a shutdown could drop the line while a reply is on its way.
  line_id = call.line_id
  while shared_state.change(Shared, (relay, tx) => relay.sound_alarms(edit tx, catalog, line_id)) {
    write_output(edit connection, catalog, line_id)
    event = connection.wait_for_more_input_or(
      relay.news_for_lines,
      shared_state.read(Shared, relay => relay.next_alarm_at(line_id)) - Clock.monotonic(),
      () => shared_state.read(
        Shared,
        relay => relay.has_batch_for(line_id) or relay.is_done_with(line_id),
      ),
    )
    if event is :input and not hear_buffered(edit connection, catalog, line_id) { return }
    if shared_state.read(Shared, relay => relay.is_done_with(line_id)) { return }
  }
}

fn write_output(edit connection: listener.Connection, catalog: Catalog, line_id: Int) {
  // The host gets just what the relay gave out for this line, and a write is never tried again.
  claim listener.Connection.send.calls.size <= 1
  claim if succeeds { listener.Connection.send called }
  claim before listener.Connection.send(_, bytes) {
    last relay.Relay.next_output(_, _, line_id) returned output and bytes == line.encode(output)
  }

  output = shared_state.change(Shared, (relay, _) => relay.next_output(catalog, line_id))
  connection.send(line.encode(output))
  connection.flush()
}

// Passes on each whole line of text that has arrived. Returns false if the line has to be closed.
fn hear_buffered(edit connection: listener.Connection, catalog: Catalog, line_id: Int) -> Bool {
  claim before relay.Relay.hear(line_id: id, text: passed) {
    id == line_id and last listener.Connection.read_line returned passed
  }

  // None is passed on twice, or the copy could be taken for the next question's reply.
  claim before shared_state.change(_) {
    shared_state.change.calls.size < listener.Connection.read_line.calls.size
  }

  while connection.buffered().has('\n') or connection.buffered_size() > max_reply_size + 1 {
    text = connection.read_line(max_reply_size)
    if not shared_state.change(Shared, (relay, tx) => relay.hear(edit tx, catalog, line_id, text)) {
      return false
    }
  }

  true
}
