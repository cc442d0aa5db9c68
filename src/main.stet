// catalog --listen HOST:PORT --catalog FILE [--max-cost N]
import cli
import net
import settings
import tasks
import server/listener
import ./answering
import ./catalog { Catalog }
import ./cost
import ./lookups { Sources }
import ./simulated { SimulatedSources }
import ./talk

// Nothing reaches a source without passing the check of its cost.
claim never uses Sources except [answering.answer]

// Answers nested selections of a store's catalog, with quick fields first and slow ones as patches.
data Options is cli.Cli {
  listen: net.Address,                        // where clients connect
  catalog: cli.File,                          // the products, and how the sources behave, in JSON
  max_cost: cost.Limit = cost.default_limit,  // the most that one query may cost
}

// The exit code is 2 for a bad option or catalog, and 1 for any other failure.
fn main() {
  options = cli.read<Options>("catalog")
  contents = settings.json_file<Catalog>(options.catalog.path())
  sources = SimulatedSources(contents) catch e { fail settings.invalid("--catalog", "{e}") }

  with Sources = take sources {
    has_listened = listener.serve(
      options.listen.host,
      options.listen.port,
      talk.options,
      port => Console.line("listening on {options.listen.line_with_port(port)}"),
      connection => talk.handle_connection(edit connection, options.max_cost),
      talk.send_goodbye,
    )
    if not has_listened { tasks.quit(1) }
  }
}
