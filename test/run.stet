// Runs the built relay on real sockets.
import exec
import io
import net
import settings

const catalog_json: [u8] = embed "../demo/catalog.json"

fn main() {
  program = Env.get("PROGRAM") else panic("PROGRAM isn't set")
  port = settings.port("PORT") else panic("PORT isn't set")
  io.save("catalog.json", catalog_json)
  command = exec.any_program(program, [
    "--catalog",
    "catalog.json",
    "--clerks",
    "127.0.0.1:{port}",
    "--lines",
    "127.0.0.1:{port + 1}",
    "--timeout",
    "100ms",
  ])
  :started(relay) = exec.start(command, exec.Start { output: :pipe, error: :inherit })
    else panic("the relay didn't start")
  var said = List<u8>()
  while said.count(byte => byte == '\n') < 2 {
    said.extend(Exec.stream(relay, :output)?.next() else panic("the relay didn't start"))
  }

  clerk = net.connect("127.0.0.1", port)
  clerk.add("STATUS BA117\n".bytes)
  if (clerk.next() else []) != "FAILED no_line\n" { panic("wrong answer") }
  if exec.stop(relay, :term, 10s) is not :exited(0) { panic("the relay didn't stop cleanly") }
}
