// scanner --listen HOST:PORT
//
// A simulated scanner for exam answer sheets. README.md describes its protocol.

import cli
import net
import shared_state
import tasks
import server/listener
import ./machine { Scanner }
import ./talk

// Nothing but a caller's request changes the machine.
claim never uses shared_state.change except [talk.respond]
claim never uses talk.respond except [talk.handle_connection]

data Options is cli.Cli {
  listen: net.Address,  // where callers connect
}

// The exit code is 2 for a bad option, and 1 for any other failure.
fn main() {
  Options { listen: address } = cli.read<Options>("scanner")
  with Scanner = machine.new() {
    has_listened = listener.serve(
      address.host,
      address.port,
      talk.options,
      port => Console.line("listening on {address.line_with_port(port)}"),
      connection => talk.handle_connection(edit connection),
      talk.send_goodbye,
    )
    if not has_listened { tasks.quit(1) }
  }
}
