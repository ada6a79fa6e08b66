// The Growing Parade Dragon: a cooperative game, played over TCP a line at a time.

import cli
import net
import tasks
import server/listener
import ./connection { handle_connection, listener_options, send_goodbye }
import ./hub { Shared }

type Patience = Duration where it >= 1s, "has to be at least 1s"

// Serves The Growing Parade Dragon to line-by-line clients, such as nc.
data Options is cli.Cli {
  listen: net.Address,       // where players connect
  patience: Patience = 45s,  // how long a turn waits for the others once someone has stepped
}

fn main() {
  Options { listen: address, patience } = cli.read<Options>("dragon")
  with Shared = hub.new(patience) {
    has_listened = listener.serve(
      address.host,
      address.port,
      listener_options,
      port => Console.line("listening on {address.line_with_port(port)}"),
      connection => handle_connection(edit connection),
      send_goodbye,
      background: hub.beat_drum,
    )
    if not has_listened { tasks.quit(1) }
  }
}
