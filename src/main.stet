// catalog --listen HOST:PORT --catalog FILE [--max-cost N]
import cli
import net
import runtime
import settings
import tasks
import server/listener
import ./answering
import ./capacity { Capacity }
import ./catalog { Catalog }
import ./cost
import ./lookups { Sources }
import ./simulated { SimulatedSources }
import ./talk

// Nothing reaches a source without passing the check of its cost.
claim never uses Sources except [answering.answer]

// Answers nested selections of a store's catalog, with quick fields first and slow ones as patches.
data Options is cli.Cli {
  listen: net.Address,                        // where clients connect
  catalog: cli.File,                          // the products, and how the sources behave, in JSON
  max_cost: cost.Limit = cost.default_limit,  // the most that one query may cost
}

// The exit code is 2 for a bad option or catalog or too little memory, and 1 for any other failure.
fn main() {
  options = cli.read<Options>("catalog")
  sources = load(options.catalog)
  memory = measure_memory()
  check_is_enough(memory, options.max_cost)
  shares = Capacity(memory.total, memory.catalog_size, options.max_cost)
  log_capacity(memory, shares)

  with Sources = take sources {
    has_listened = listener.serve(
      options.listen.host,
      options.listen.port,
      talk.options(shares.connections),
      port => Console.line("listening on {options.listen.line_with_port(port)}"),
      connection => talk.handle_connection(edit connection, shares.allowed),
      talk.send_goodbye,
    )
    if not has_listened { tasks.quit(1) }
  }
}

// The file's contents are freed when this returns, so only the sources' records are measured.
fn load(file: cli.File) -> SimulatedSources {
  contents = settings.json_file<Catalog>(file.path())
  SimulatedSources(contents) catch e { fail settings.invalid("--catalog", "{e}") }
}

// In bytes: what the server may use, and what its catalog takes.
data Memory { total: Size, catalog_size: Size }

// All that's in use by now counts as the catalog. A simulation has no memory to measure.
fn measure_memory() -> Memory {
  Memory {
    total: Size(runtime.read(:memory_limit) else Size.max_items()),
    catalog_size: Size(runtime.read(:memory) else 0),
  }
}

fn check_is_enough(memory: Memory, limit: cost.Limit) {
  needed = capacity.least_memory(memory.catalog_size, limit)
  if memory.total < needed {
    fail settings.invalid("STET_MEMORY", shortage(memory, needed))
  }
}

fn shortage(memory: Memory, needed: Int) -> LogLine {
  var reason: LogLine = "the server needs more memory than {memory.total >> 20} MB for its catalog "
  reason.add("of {memory.catalog_size >> 20} MB, one connection and one query at the cost limit. ")
  reason.add("Start it with STET_MEMORY={advised_megabytes(needed)}M or more")
  reason
}

// The advice has a tenth to spare, since the catalog's size differs a little between starts.
fn advised_megabytes(needed: Int) -> Int { (needed + needed / 10).ceil_div(1 << 20) }

fn log_capacity(memory: Memory, shares: Capacity) {
  (megabytes, budget) = (memory.catalog_size >> 20, shares.allowed.budget)
  Log.line("catalog: {megabytes} MB, connections: {shares.connections}, budget: {budget}")
}
