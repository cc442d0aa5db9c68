// Groups a query's lookups into calls to the sources.
import ./lookups { Batch, Lookup }
import ./resolve { has_quick }
import ./schema { Source }

// Returns the calls to make now. A query has one call at a time to each source, and what it comes
// to want meanwhile goes in the next. The slow sources wait until the quick lookups are done, since
// those find more ids for the same calls, and may show that some aren't needed.
pub fn next_batches(wanted: [Lookup], busy: Set<Source>) -> List<Batch> {
  claim result.all_distinct(batch => batch.source)
  claim every batch in result {
    batch.is_sound()
      and not busy.has(batch.source)
      and (batch.source.is_quick or not has_quick(wanted))
      and every lookup in batch.lookups { wanted.has(lookup) }
  }

  // A lookup is only put off if its source is busy, or if it's slow and a quick one is wanted.
  claim every lookup in wanted {
    busy.has(lookup.source)
      or (has_quick(wanted) and not lookup.source.is_quick)
      or any batch in result { batch.lookups.has(lookup) }
  }

  wants_quick = wanted.any(lookup => lookup.source.is_quick)
  var batches = List<Batch>()
  for at, source in Source.all {
    invariant every lookup in wanted {
      Int(lookup.source) >= at
        or busy.has(lookup.source)
        or (wants_quick and not lookup.source.is_quick)
        or any batch in batches { batch.lookups.has(lookup) }
    }

    if busy.has(source) or (wants_quick and not source.is_quick) { continue }
    distinct = Set.of(wanted.filter(lookup => lookup.source == source))
    if not distinct.is_empty() {
      batches.push(Batch { source, lookups: Frozen.of(distinct.keys()) })
    }
  }

  batches
}
