// Serves a clerk's connection. Each line is a question, and gets one line back, in order.
import net
import tasks
import server/listener
import ./catalog { Catalog }

const max_question_size = 1024

pub const options: listener.Options = listener.Options {
  idle_timeout: 1h,
  request_read_timeout: 1m,
  shutdown_timeout: 4s,
  files_per_connection: 0,
  limits: tasks.Limits { cpu: :per_slice(10s), memory: 4 << 20 },
}

pub fn serve(edit connection: listener.Connection, catalog: Catalog) {
  var has_asked = false
  loop {
    connection.mark_idle()
    if catalog.request(connection.read_line(max_question_size)) is none {
      connection.send("FAILED unknown_question\n")

      // A client that begins this way may be speaking another protocol.
      if not has_asked { return }
      continue
    }

    has_asked = true
    connection.send("FAILED no_line\n")
  }
}

pub fn send_goodbye(socket: net.Conn, reason: listener.EndReason) {
  match reason {
    :full => _ = Net.write(socket, "FAILED busy\n")
    :too_long => _ = Net.write(socket, "FAILED too_long\n")
    :draining | :idle | :stopped(_) | :closed | :aborted => {}
  }
}
