// A server that answers funnel questions about made-up visitors. README.md has the protocol.
import cli
import net
import tasks
import server/listener
import ./dataset { Dataset, VisitorCount }
import ./registry { Groups }
import ./room { Rooms }
import ./session { PortionSize }
import ./talk

data Options is cli.Cli {
  listen: net.Address,                 // where clients connect
  visitors: VisitorCount = 1_000_000,  // how many visitors to make up
  seed: Int = 1,                       // the same seed gives the same histories
  portion: PortionSize = 20_000,       // how many visitors a call goes through between replies
  pause: Duration = 0s,                // a wait between portions, to follow a call by eye
}

// The exit code is 2 for a bad option, and 1 for any other failure.
fn main() {
  // Every connection is handed the options that were given.
  claim before talk.handle_connection(_, used) {
    any cli.read<Options>(_, _, _, _, _) returned given {
      used.source.seed == given.seed
        and used.source.visitors == given.visitors
        and used.portion_size == given.portion
        and used.pause == given.pause
    }
  }

  Options { listen: address, visitors, seed, portion, pause } = cli.read<Options>("funnels")
  settings = talk.Settings { source: Dataset { seed, visitors }, portion_size: portion, pause }
  with Groups = registry.new(), Rooms = room.new_ledger() {
    has_listened = listener.serve(
      address.host,
      address.port,
      talk.options,
      port => Console.line("listening on {address.line_with_port(port)}"),
      connection => talk.handle_connection(edit connection, settings),
      talk.send_goodbye,
    )
    if not has_listened { tasks.quit(1) }
  }
}
