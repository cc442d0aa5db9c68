// Counts what each source has been asked since the server started, by all clients.
import json { Json }
import ./schema { Source }

pub data Totals is Json { calls: Int = 0, lookups: Int = 0 }

pub shared port Stats = Counters { count_call, totals }

default Stats = Counters {}

pub type Counters { by_source: Map<Source, Totals> = Map() }

pub fn Counters.count_call(edit self, source: Source, lookups: Size) {
  edit totals = @by_source.get_or_insert(source, Totals {})
  totals.calls += 1
  totals.lookups += lookups
}

pub fn Counters.totals(self) -> Map<Text, Totals> {
  Map.of(Source.all, source => (copy source.name, @by_source.get(source) else Totals {}))
}
