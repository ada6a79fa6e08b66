// The Growing Parade Dragon: a cooperative game, played over TCP a line at a time.

import cli
import net
import tasks
import server/listener
import ./hub { Shared }
import ./talk

// Serves The Growing Parade Dragon to line-by-line clients, such as nc.
data Options is cli.Cli {
  listen: net.Address,  // where players connect
}

fn main() {
  Options { listen: address } = cli.read<Options>("dragon")
  with Shared = hub.new() {
    has_listened = listener.serve(
      address.host,
      address.port,
      talk.options,
      port => Console.line("listening on {address.line_with_port(port)}"),
      connection => talk.handle_connection(edit connection),
      talk.send_goodbye,
    )
    if not has_listened { tasks.quit(1) }
  }
}
