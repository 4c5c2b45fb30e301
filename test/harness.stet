// What the scripts share: running the built relay, and being its clerks and its lines.
import exec
import io
import net
import settings
import tasks
import server/listener
import ../demo/fake_host

const catalog_json: [u8] = embed "../demo/catalog.json"

pub const largest_question = 1024
pub const largest_reply = 16 << 10

pub fn clerk_port() -> net.Port { settings.port("PORT") else panic("PORT isn't set") }

fn line_port() -> net.Port {
  net.Port.of(clerk_port().number() + 1) else panic("PORT is too high")
}

// How the relay is run.
pub data Setup {
  timeout: Duration = 30s,
  ledger: Text? = none,
  megabytes: Int? = none,       // its limit on memory
  max_files: Int? = none,       // its limit on open files
  log_file: Text? = none,       // where it logs, if not where the script does
  shell_prelude: Text? = none,  // a command for the shell whose process then becomes the relay
  is_killed: Bool = false,      // whether it's ended by a kill, and not by a shutdown
}

pub fn relay_command(setup: Setup) -> exec.Command {
  io.save("catalog.json", catalog_json)
  program = Env.get("PROGRAM") else panic("PROGRAM isn't set")
  var steps = List<Text>()
  if setup.megabytes is some(megabytes) { steps.push("export STET_MEMORY={megabytes}M") }
  if setup.max_files is some(count) { steps.push("ulimit -n {count}") }
  if setup.log_file is some(file) { steps.push("exec 2>{file}") }
  if setup.shell_prelude is some(prelude) { steps.push(prelude) }
  steps.push("exec \"$0\" \"$@\"")

  var arguments: List<Text> = [
    "-c",
    steps.join(" && "),
    copy Str(program),
    "--catalog=catalog.json",
    "--clerks=127.0.0.1:{clerk_port()}",
    "--lines=127.0.0.1:{line_port()}",
    "--timeout={setup.timeout}",
  ]
  if setup.ledger is some(folder) { arguments.push("--ledger={folder}") }
  exec.any_program("sh", arguments)
}

// Runs the relay, and calls `play` once it's listening.
pub fn with_relay<E>(setup: Setup, play: fn() fails E) {
  if not try_relay(setup, play) { panic("the relay didn't start") }
}

// The same, but returns false if the relay ends before it's listening.
pub fn try_relay<E>(setup: Setup, play: fn() fails E) -> Bool {
  :started(relay) = exec.start(relay_command(setup), exec.Start { output: :pipe, error: :inherit })
    else panic("the relay didn't start")
  var said = List<u8>()
  while said.count(byte => byte == '\n') < 2 {
    said.extend(Exec.stream(relay, :output)?.next() else return false)
  }

  play()
  ending = exec.stop(relay, if setup.is_killed { :kill } else { :term }, 10s)
  if not setup.is_killed and ending is not :exited(0) { panic("the relay didn't stop cleanly") }
  true
}

// How the demo's host dials in.
pub data Dialing { lines: Size = 1, after: Duration = 0s, late_by: Duration = 0s }

// Calls `play` while the demo's host keeps its lines dialed in.
pub fn beside_host<R: Owned, E>(
  dialing: Dialing = Dialing {},
  play: concurrent fn() -> R fails E,
) -> R {
  port = line_port()
  tasks.cancel_when(play, () => {
    _ = tasks.sleep(dialing.after)
    tasks.each_index(dialing.lines, _ => fake_host.keep_line("127.0.0.1", port, dialing.late_by))
  })
}

// A connection to the relay, as a clerk or as a line.
pub type Caller { connection: listener.Connection, socket: net.Conn }

fn call(port: net.Port, patience: Duration) -> Caller {
  socket = net.connect("127.0.0.1", port)
  Caller { connection: listener.wrap_outgoing(socket.id(), patience), socket }
}

pub fn connect_clerk() -> Caller { call(clerk_port(), 60s) }

pub fn dial_line() -> Caller { call(line_port(), forever) }

// This may hold the line back until the next read or `flush`.
pub fn Caller.send(edit self, line: Str) { @connection.send("{line}\n") }

pub fn Caller.flush(edit self) { @connection.flush() }

// Sends just this text, at once.
pub fn Caller.write(self, text: Str) { @socket.add(text) }

pub fn Caller.read_line(edit self) -> Text { @connection.read_line(2 * largest_reply).utf8_lossy() }

pub fn Caller.ask(edit self, line: Str) -> Text {
  @send(line)
  @read_line()
}

pub fn Caller.is_quiet(self) -> Bool { Net.peek(@socket.id()) is :quiet }

pub fn Caller.close_sending_side(self) { Net.shutdown(@socket) }

pub fn Caller.reset(take self) { net.reset(take @socket) }

// Sends the text, closes the sending side, and checks all that the relay says before it closes.
pub fn check_answers(text: Str, expected: Str) {
  var clerk = connect_clerk(), said = ""
  clerk.write(text)
  clerk.close_sending_side()
  loop {
    said.add((clerk.connection.read_some(2048) catch :closed { break }).utf8_lossy())
  }

  if said != expected { panic("{text} got {said}") }
}
