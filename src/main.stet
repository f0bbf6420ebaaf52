// plate-finder --listen HOST:PORT --catalog FILE
//
// Finds the glass plates that covered a moving star, and helps a caller order scans of them.

import cli
import net
import tasks
import server/listener
import ./capacity
import ./catalog
import ./talk

data Options {
  listen: net.Address,  // where callers connect
  catalog: cli.File,    // the archive's plates, in JSON
}

Options is cli.Cli { catalog as "--catalog" }

// The exit code is 2 for a bad option or catalog or too little memory, and 1 for any other failure.
fn main() {
  Options { listen: address, catalog: file } = cli.read<Options>("plate-finder")
  plates = Frozen.of(catalog.load(file.path()))
  room = capacity.for_catalog(plates)
  has_listened = listener.serve(
    address.host,
    address.port,
    talk.options(room),
    port => Console.line("listening on {address.line_with_port(port)}"),
    connection => talk.handle_connection(edit connection, plates, room),
    talk.send_goodbye,
  )
  if not has_listened { tasks.quit(1) }
}
