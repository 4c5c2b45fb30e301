// relay --catalog FILE --clerks HOST:PORT
//
// Shares a few lines to an old host among many clerks. README.md has the protocol.

import cli
import net
import settings
import tasks
import server/config
import server/listener
import ./catalog { Catalog, CatalogFile }
import ./clerks

data Options is cli.Cli {
  catalog: cli.File,    // the JSON file that declares the host's questions and replies
  clerks: net.Address,  // where clerks connect
}

fn load_catalog(file: cli.File) -> Catalog {
  declared = settings.json_file<CatalogFile>(file.path())
  catalog.compile(declared) catch e { fail config.exit_error(2, "{e}") }
}

// The exit code is 2 for a bad option or catalog, and 1 for any other failure.
fn main() {
  options = cli.read<Options>("relay")
  declared = load_catalog(options.catalog)
  has_listened = listener.serve(
    options.clerks.host,
    options.clerks.port,
    clerks.options,
    port => Console.line("clerks connect to {options.clerks.line_with_port(port)}"),
    connection => clerks.serve(edit connection, declared),
    clerks.send_goodbye,
  )
  if not has_listened { tasks.quit(1) }
}
