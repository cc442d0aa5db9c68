// catalog --listen HOST:PORT [--max-cost N]
import cli
import net
import tasks
import server/listener
import ./cost
import ./talk

// Answers nested selections of a store's catalog, with quick fields first and slow ones as patches.
data Options is cli.Cli {
  listen: net.Address,                        // where clients connect
  max_cost: cost.Limit = cost.default_limit,  // the most values that one answer may hold
}

// The exit code is 2 for a bad option, and 1 for any other failure.
fn main() {
  Options { listen: address, max_cost } = cli.read<Options>("catalog")
  has_listened = listener.serve(
    address.host,
    address.port,
    talk.options,
    port => Console.line("listening on {address.line_with_port(port)}"),
    connection => talk.handle_connection(edit connection, max_cost),
    talk.send_goodbye,
  )
  if not has_listened { tasks.quit(1) }
}
