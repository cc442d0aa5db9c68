part of execution

pub proof fn Execution.knows_less_than_its_cost(self) {
  claim @progress.known.size < cost.object_cost(@progress.selections)

  @asks_less_than_its_cost(@progress.known.keys())
}

pub proof fn Execution.asks_less_than_its_cost(self, lookups: [Lookup]) {
  require lookups.all_distinct(lookup => lookup), every lookup in lookups { @has_asked(lookup) }
  claim lookups.size < cost.object_cost(@progress.selections)

  progress = @progress
  resolve.reaches_less_than_its_cost(progress.selections, store_id, progress.known)
  pigeonhole(lookups, lookup => lookup, reached(progress.selections, store_id, progress.known))
}
