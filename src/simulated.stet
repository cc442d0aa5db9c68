// Sources that answer from the catalog file, each after its own delay.
import tasks
import ./catalog { Behavior, Catalog }
import ./lookups { Batch, Lookup, Outcome, Record, Sources }
import ./schema { Source }

pub type SimulatedSources { records: Map<Lookup, Frozen<Record>>, behaviors: Map<Source, Behavior> }

pub fn SimulatedSources.new(contents: Catalog) -> SimulatedSources {
  var records = Map<Lookup, Frozen<Record>>()
  for lookup, record in contents.records() { records[lookup] = Frozen.of(record) }
  SimulatedSources { records, behaviors: contents.behaviors() }
}

pub fn SimulatedSources.outcome(self, lookup: Lookup) -> Outcome {
  if @behaviors[lookup.source].failing.has(lookup.id) { return :failed }
  :found(@records.get(lookup) else return :not_found)
}

pub SimulatedSources is Sources {
  // A call takes as long for many lookups as for one.
  fn fetch(self, batch: Batch) -> Sources.fetch {
    behavior = @behaviors[batch.source]
    delay = behavior.delay_ms.map(ms => Duration.from_ms(ms)) else batch.source.usual_delay
    if tasks.sleep(delay) is not :woke or behavior.is_down { return :down }
    :answered(batch.lookups.map(lookup => @outcome(lookup)))
  }
}
