// Groups a query's lookups into calls to the sources.
import ./lookups { Batch, Lookup }
import ./schema { Source }

// Returns the calls to make now. A query has one call at a time to each source, and what it comes
// to want meanwhile goes in the next. The slow sources wait until the quick lookups are done, since
// those find more ids for the same calls, and may show that some aren't needed.
pub fn next_batches(wanted: [Lookup], busy: Set<Source>) -> List<Batch> {
  wants_quick = wanted.any(lookup => lookup.source.is_quick)
  var batches = List<Batch>()
  for source in Source.all {
    if busy.has(source) or (wants_quick and not source.is_quick) { continue }
    distinct = Set.of(wanted.filter(lookup => lookup.source == source))
    if not distinct.is_empty() { batches.push(Batch { source, lookups: distinct.keys() }) }
  }

  batches
}
