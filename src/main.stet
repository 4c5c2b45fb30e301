// relay --catalog FILE --clerks HOST:PORT --lines HOST:PORT [--timeout 10s] [--ledger DIR]
//
// Shares a few lines to an old host among many clerks. README.md has the protocol.

import cli
import net
import settings
import tasks
import server/config
import server/listener
import ./catalog { Catalog, CatalogFile }
import ./clerks
import ./desk { Desk, NoLedger, WithLedger }
import ./host_lines
import ./keeper
import ./ledger { SharedLedger, Ledger }
import ./relay { Shared }
import ./scribe
import ./shutdown
import ./tray { Handover, Tray }

data Options is cli.Cli {
  catalog: cli.File,         // the JSON file that declares the host's questions and replies
  clerks: net.Address,       // where clerks connect
  lines: net.Address,        // where the host's lines dial in
  timeout: Duration = 10s,   // how long a clerk waits for an answer
  ledger: cli.File? = none,  // the folder in which to record changes that have a reference
}

fn load_catalog(file: cli.File) -> Catalog {
  declared = settings.json_file<CatalogFile>(file.path())
  catalog.compile(declared) catch e { fail config.exit_error(2, "{e}") }
}

fn serve_clerks(options: Options, declared: Catalog, desk: any Desk) {
  has_listened = listener.serve(
    options.clerks.host,
    options.clerks.port,
    if options.ledger is none { clerks.options } else { clerks.options_beside_ledger },
    port => Console.line("clerks connect to {options.clerks.line_with_port(port)}"),
    connection => clerks.serve(edit connection, declared, options.timeout, desk),
    clerks.send_goodbye,
  )
  if not has_listened { tasks.quit(1) }
}

fn serve_lines(options: Options, declared: Catalog) {
  has_listened = listener.serve(
    options.lines.host,
    options.lines.port,
    host_lines.options,
    port => Console.line("lines dial in to {options.lines.line_with_port(port)}"),
    connection => host_lines.serve(edit connection, declared, options.timeout),
    // The host would take a goodbye for a request.
    (_, reason) => Log.line("a line ended: {reason}"),
  )
  if not has_listened { tasks.quit(1) }
}

fn serve(options: Options, declared: Catalog, desk: any Desk) {
  _ = tasks.cancel_when(
    () => tasks.all(
      () => serve_lines(options, declared),
      () => serve_clerks(options, declared, desk),
    ),
    () => shutdown.watch(when_out_of_time: () => desk.run_out_of_time()),
  )
}

// The exit code is 2 for a bad option or catalog, and 1 for any other failure.
fn main() {
  options = cli.read<Options>("relay")
  if options.timeout < 10ms {
    fail config.exit_error(2, "--timeout has to be 10ms or more")
  }

  declared = load_catalog(options.catalog)
  with Shared = relay.new() {
    if options.ledger is some(folder) {
      with Tray = Handover() {
        scribe.run(folder.path(), book => {
          // allow(per-core-state): Only the main thread runs this.
          with SharedLedger = Ledger(book) {
            keeper.run(options.timeout, () => serve(options, declared, WithLedger {}))
          }
        })
      }
    } else {
      serve(options, declared, NoLedger {})
    }
  }
}
