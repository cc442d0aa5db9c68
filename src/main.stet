// catalog --listen HOST:PORT --catalog FILE [--max-cost N]
import cli
import net
import runtime
import settings
import tasks
import server/listener
import ./answering
import ./capacity { Capacity }
import ./catalog { Catalog }
import ./cost
import ./lookups { Sources }
import ./simulated { SimulatedSources }
import ./talk

// Nothing reaches a source without passing the check of its cost.
claim never uses Sources except [answering.answer]

// Answers nested selections of a store's catalog, with quick fields first and slow ones as patches.
data Options is cli.Cli {
  listen: net.Address,                        // where clients connect
  catalog: cli.File,                          // the products, and how the sources behave, in JSON
  max_cost: cost.Limit = cost.default_limit,  // the most that one query may cost
}

// The exit code is 2 for a bad option or catalog or too little memory, and 1 for any other failure.
fn main() {
  options = cli.read<Options>("catalog")
  sources = load(options.catalog)
  room = measure_capacity(options.max_cost)

  with Sources = take sources {
    has_listened = listener.serve(
      options.listen.host,
      options.listen.port,
      talk.options(room.connections),
      port => Console.line("listening on {options.listen.line_with_port(port)}"),
      connection => talk.handle_connection(edit connection, room.allowed),
      talk.send_goodbye,
    )
    if not has_listened { tasks.quit(1) }
  }
}

// The file's contents are freed when this returns, so only the sources' records are measured.
fn load(file: cli.File) -> SimulatedSources {
  contents = settings.json_file<Catalog>(file.path())
  SimulatedSources(contents) catch e { fail settings.invalid("--catalog", "{e}") }
}

// All that's in use by now counts as the catalog. A simulation has no memory to measure.
fn measure_capacity(limit: cost.Limit) -> Capacity {
  memory = Size(runtime.read(:memory_limit) else Size.max_items())
  catalog_size = Size(runtime.read(:memory) else 0)
  needed = capacity.least_memory(catalog_size, limit)
  if memory < needed {
    // The advice has a tenth to spare, since the catalog's size differs a little between starts.
    advised = (needed + needed / 10).ceil_div(1 << 20)
    var reason: LogLine = "the server needs more memory than {memory >> 20} MB for its catalog of "
    reason.add("{catalog_size >> 20} MB, one connection and one query at the cost limit. ")
    reason.add("Start it with STET_MEMORY={advised}M or more")
    fail settings.invalid("STET_MEMORY", reason)
  }

  room = Capacity(memory, catalog_size, limit)
  Log.line(
    "catalog: {catalog_size >> 20} MB, connections: {room.connections}, budget: {room.allowed.budget}"
  )
  room
}
