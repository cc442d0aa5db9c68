// A query's progress, along with its calls to the sources. Nothing here waits.
part proofs/execution

import ./batching
import ./cost
import ./lookups { Batch, Lookup, Outcome, store_id }
import ./patch { Patch, applied }
import ./progress { Progress }
import ./query { Selection, awaits_only_quick }
import ./request { FirstReply }
import ./resolve { reached }
import ./schema { Source }

pub type Execution {
  pub readonly progress: Progress,
  // those that haven't been answered yet
  pub readonly calls: Map<Source, Frozen<List<Lookup>>> = Map(),
}
  claim every source, lookups in @calls {
    lookups.size > 0
      and lookups.all_distinct(lookup => lookup)
      and every lookup in lookups { lookup.source == source and not @progress.known.has(lookup) }
  }

  claim every lookup: Lookup {
    if @has_asked(lookup) {
      reached(@progress.selections, store_id, @progress.known).has(lookup)
    }
  }

pub fn Execution.new(take selections: List<Selection>, first_reply: FirstReply) -> Execution {
  require selections.size > 0 and selections[0].field.owner is :store
  claim result.progress.answer is :pending and result.calls.is_empty()
  claim result.progress.selections == selections

  Execution { progress: Progress(selections, first_reply) }
}

// Whether this lookup has been answered, or is in a call that's under way.
pub spec fn Execution.has_asked(self, lookup: Lookup) -> Bool {
  @progress.known.has(lookup) or (@calls.get(lookup.source) is some(call) and call.has(lookup))
}

// Returns the calls to make now, and counts them as under way.
pub fn Execution.start_calls(edit self) -> List<Batch> {
  claim identical(@progress, old @progress)
  claim @calls.size == (old @calls).size + result.size
  claim @progress.is_done() or @calls.size > 0
  claim if @progress.answer is :pending and awaits_only_quick(@progress.selections) {
    every batch in result { batch.source.is_quick }
  }

  claim every lookup in @progress.wanted {
    if lookup.source.is_quick { @has_asked(lookup) or (old @calls).has(lookup.source) }
  }

  claim result.all_distinct(batch => batch.source)
  claim every batch in result {
    batch.is_sound()
      and @calls.get(batch.source) == batch.lookups
      and every lookup in batch.lookups { @has_asked(lookup) and not (old self).has_asked(lookup) }
  }

  claim every lookup: Lookup {
    if (old self).has_asked(lookup) { @has_asked(lookup) }
  }

  batches = batching.next_batches(@progress.wanted, Set.of(@calls.keys()))
  for at, batch in batches {
    invariant @calls.size == (old @calls).size + at
    invariant every n in 0..at { @calls.get(batches[n].source) == batches[n].lookups }
    invariant every source: Source {
      @calls.get(source) == (old @calls).get(source)
        or any n in 0..at { batches[n].source == source }
    }

    @calls[batch.source] = batch.lookups
  }

  batches
}

// Takes a source's answer to its call, and returns the patches that it leads to.
pub fn Execution.finish_call(edit self, source: Source, outcomes: [Outcome]) -> List<Patch> {
  require @calls.get(source) is some(call) and call.size == outcomes.size
  claim @calls.size == (old @calls).size - 1
  claim @progress.known.size > old @progress.known.size
  claim @progress.selections == old @progress.selections

  // Each lookup gets its own outcome, and no earlier one changes.
  claim (old @calls).get(source) is some(call)
    and every at in 0..call.size { identical(@progress.known.get(call[at]), some(outcomes[at])) }

  claim resolve.agrees_with(old @progress.known, @progress.known)
  claim applied(old @progress.answer, result) == some(@progress.answer)
  claim if old @progress.answer is :pending {
    if @progress.answer is :pending {
      result.is_empty()
    } else {
      result == [Patch { path: [], value: @progress.answer }]
    }
  } else {
    @progress.answer is not :pending
  }

  claim every lookup: Lookup {
    if (old self).has_asked(lookup) { @has_asked(lookup) }
  }

  lookups = @calls.swap_remove(source) else panic("the call is under way")
  patches = @progress.learn(lookups, outcomes)
  proof resolve.stays_reached(@progress.selections, store_id, old @progress.known, @progress.known)
  patches
}
