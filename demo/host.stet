// host --relay HOST:PORT [--lines 2] [--trouble 20]
//
// Plays an unreliable host, so that the relay can be tried without a real one.
import cli
import settings
import tasks
import ./fake_host { FakeHost, Host }

type LineCount = Int where 1 <= it <= 256
type Percent = Int where 0 <= it <= 100

data Options is cli.Cli {
  relay: settings.Peer,   // the relay's address for lines
  lines: LineCount = 2,   // how many lines dial in
  trouble: Percent = 20,  // how many requests in 100 meet a skip, a notice, a delay or a hang-up
}

fn main() {
  options = cli.read<Options>("host")
  with Host = FakeHost(Random.below(1 << 32), options.trouble) {
    tasks.each_index(
      options.lines,
      _ => fake_host.keep_line(options.relay.host, options.relay.port, 4s),
    )
  }
}
