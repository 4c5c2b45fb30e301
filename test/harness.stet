// What the scripts share: running the built relay, and asking it questions.
import exec
import io
import net
import settings
import server/listener

const catalog_json: [u8] = embed "../demo/catalog.json"

// The relay's ports for clerks and for lines.
pub fn ports() -> (net.Port, net.Port) {
  port = settings.port("PORT") else panic("PORT isn't set")
  (port, net.Port.of(port.number() + 1) else panic("PORT is too high"))
}

// `limit` is a shell command to run first.
pub fn relay_command(timeout: Duration, limit: Str, options: Str) -> exec.Command {
  io.save("catalog.json", catalog_json)
  program = Env.get("PROGRAM") else panic("PROGRAM isn't set")
  (port, line_port) = ports()
  exec.any_program("sh", [
    "-c",
    "{limit} && exec \"$0\" \"$@\" {options}",
    copy Str(program),
    "--catalog=catalog.json",
    "--clerks=127.0.0.1:{port}",
    "--lines=127.0.0.1:{line_port}",
    "--timeout={timeout}",
  ])
}

// Runs the relay, and calls `play` with its ports for clerks and for lines.
pub fn with_relay<E>(
  timeout: Duration,
  limit: Str = "true",
  options: Str = "",
  is_killed: Bool = false,
  play: fn(net.Port, net.Port) fails E,
) {
  if not try_relay(timeout, limit, options, is_killed, play) { panic("the relay didn't start") }
}

// The same, but returns false if the relay ends before it's listening.
pub fn try_relay<E>(
  timeout: Duration,
  limit: Str,
  options: Str,
  is_killed: Bool = false,
  play: fn(net.Port, net.Port) fails E,
) -> Bool {
  command = relay_command(timeout, limit, options)
  :started(relay) = exec.start(command, exec.Start { output: :pipe, error: :inherit })
    else panic("the relay didn't start")
  var said = List<u8>()
  while said.count(byte => byte == '\n') < 2 {
    said.extend(Exec.stream(relay, :output)?.next() else return false)
  }

  (port, line_port) = ports()
  play(port, line_port)
  ending = exec.stop(relay, if is_killed { :kill } else { :term }, 10s)
  if not is_killed and ending is not :exited(0) { panic("the relay didn't stop cleanly") }
  true
}

// Sends the text, closes the sending side, and returns all that the relay says before it closes.
pub fn send_and_close(port: net.Port, text: Str) -> Text {
  socket = net.connect("127.0.0.1", port)
  socket.add(text)
  Net.shutdown(socket)
  var connection = listener.wrap_outgoing(socket.id(), 60s), said = ""
  loop {
    said.add((connection.read_some(2048) catch :closed { return said }).utf8_lossy())
  }
}

pub fn check_answers(port: net.Port, text: Str, expected: Str) {
  said = send_and_close(port, text)
  if said != expected { panic("{text} got {said}") }
}
