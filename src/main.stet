// who-took-my-b --listen HOST:PORT
//
// A game in which players share one typesetting machine that has too few letters.

import cli
import net
import tasks
import server/listener
import ./state { Shared }
import ./talk

data Options is cli.Cli {
  listen: net.Address,  // where players connect
}

// The exit code is 2 for a bad option, and 1 for any other failure.
fn main() {
  Options { listen: address } = cli.read<Options>("who-took-my-b")
  with Shared = state.new(Random.bytes(8).load_le64(0)) {
    has_listened = listener.serve(
      address.host,
      address.port,
      talk.options,
      port => Console.line("listening on {address.line_with_port(port)}"),
      connection => talk.handle_connection(edit connection),
      talk.send_goodbye,
      background: state.run_clock,
    )
    if not has_listened { tasks.quit(1) }
  }
}
