// One query on its way to an answer. Nothing here waits, so outcomes can come in any order.
import ./cost
import ./lookups { Lookup, Outcome, store_id }
import ./patch { Patch, applied }
import ./query { Selection, awaits_only_quick }
import ./request { FirstReply }
import ./resolve { Known, agrees_with, object_value, resolve_object }
import ./value { Value, is_whole }

pub type Progress {
  pub readonly selections: List<Selection>,
  pub readonly known: Known,
  pub readonly answer: Value,
  pub readonly wanted: List<Lookup>,  // It has a lookup once for each field that needs it.
  first_reply: FirstReply,
  sent: ProofOnly<List<Patch>> = proof_only([]),  // all that `learn` has returned
}
  claim @answer == object_value(@selections, store_id, @known)
    or (@answer is :pending and @known.is_empty())
  // A client that starts with nothing can apply every patch in turn, and then has this answer.
  claim applied(:pending, @sent) == some(@answer)
  claim value.value_count(@answer) <= cost.object_cost(@selections)
  claim if @wanted.is_empty() { is_whole(@answer) }
  // The first reply is only ever held back by a quick lookup, or by a mark that `query` refuses.
  claim if @answer is :pending and awaits_only_quick(@selections) { resolve.has_quick(@wanted) }
  // From then on, every quick field is filled in.
  claim @answer is :pending or value.has_quick_fields(@answer, @selections)
  claim value.has_marked_values(@answer, @selections)
  claim resolve.knows_none(@known, @wanted)
  claim every lookup in @wanted { resolve.reached(@selections, store_id, @known).has(lookup) }

// Two runs of a query may get their outcomes in different orders and batches. If the sources give
// both the same outcomes, the patches of one add up to the answer of the other.
pub proof fn patches_match_waiting(patched: Progress, waited: Progress, sources: Known) {
  require patched.selections == waited.selections, patched.is_done(), waited.is_done()
  require agrees_with(patched.known, sources), agrees_with(waited.known, sources)
  claim applied(:pending, patched.sent) == some(waited.answer) and is_whole(waited.answer)

  finished_answer_is_final(patched, sources)
  finished_answer_is_final(waited, sources)
}

// Run a query twice, and have some lookups fail the second time. If only optional fields need them,
// as is so of a slow source unless a slow field is marked, the two answers differ at just those
// fields.
pub proof fn optional_failures_spoil_nothing(
  first: Progress,
  second: Progress,
  lost: [Lookup],
  healthy: Known,
  faulty: Known,
) {
  require first.selections == second.selections, first.is_done(), second.is_done()
  require agrees_with(first.known, healthy), agrees_with(second.known, faulty)
  require resolve.loses_only(lost, healthy, faulty)
  require (not resolve.has_quick(lost) and resolve.marks_only_quick(first.selections))
    or resolve.loses_only_optional(lost, first.selections, store_id, healthy)
  claim is_whole(first.answer)
  claim resolve.differs_only_where_lost(
    first.answer, second.answer, lost, first.selections, store_id, healthy,
  )

  if not resolve.has_quick(lost) and resolve.marks_only_quick(first.selections) {
    resolve.slow_losses_are_optional(lost, first.selections, store_id, healthy)
  }

  // Each run ends with the answer that knowing all its outcomes would give, so compare those.
  finished_answer_is_final(first, healthy)
  finished_answer_is_final(second, faulty)
  resolve.object_keeps_the_rest(lost, first.selections, store_id, healthy, faulty)
}

// Run a query with its marks and without them. If every marked field that isn't required anyway has
// a value, the two runs end with the same answer.
pub proof fn met_marks_change_nothing(plain: Progress, marked: Progress, sources: Known) {
  require resolve.unmarks(plain.selections, marked.selections), plain.is_done(), marked.is_done()
  require agrees_with(plain.known, sources), agrees_with(marked.known, sources)
  require resolve.meets_marks(plain.selections, marked.selections, store_id, sources)
  claim marked.answer == plain.answer

  finished_answer_is_final(plain, sources)
  finished_answer_is_final(marked, sources)
  resolve.object_ignores_met_marks(plain.selections, marked.selections, store_id, sources)
}

// An answer grows into the one that knows everything, and a whole answer has no room to grow.
proof fn finished_answer_is_final(finished: Progress, sources: Known) {
  require finished.is_done(), agrees_with(finished.known, sources)
  claim finished.answer == object_value(finished.selections, store_id, sources)

  resolve.object_only_grows(finished.selections, store_id, finished.known, sources)
  value.whole_is_final(finished.answer, object_value(finished.selections, store_id, sources))
}

pub fn Progress.new(take selections: List<Selection>, first_reply: FirstReply) -> Progress {
  require selections.size > 0 and selections[0].field.owner is :store

  known = Known()
  var awaited = List<Lookup>(), deferred = List<Lookup>()
  _ = resolve_object(selections, store_id, known, edit awaited, edit deferred)

  // Every field of the store begins with a lookup in the catalog. Nothing is shown before that,
  // even if all those fields are slow, so that the first reply comes from `learn` like the rest.
  Progress { selections, known, answer: :pending, wanted: awaited + deferred, first_reply }
}

pub fn Progress.is_done(self) -> Bool { @wanted.is_empty() }

// Returns the patches that bring a client up to date with these outcomes.
//
// A lookup's first outcome stands, so an object looks the same wherever it is in the answer.
pub fn Progress.learn(edit self, lookups: [Lookup], outcomes: [Outcome]) -> List<Patch> {
  require lookups.size == outcomes.size
  claim @sent == old @sent + result
  claim @selections == old @selections
  claim applied(old @answer, result) == some(@answer)
  claim if old @answer is :pending {
    if @answer is :pending {
      result.is_empty()
    } else {
      result == [Patch { path: [], value: @answer }]
    }
  } else {
    @answer is not :pending
  }

  claim agrees_with(old @known, @known)
  claim every at in 0..lookups.size {
    (old @known).has(lookups[at])
      or lookups[..at].has(lookups[at])
      or identical(@known.get(lookups[at]), some(outcomes[at]))
  }

  claim if lookups.size > 0 and not (old @known).has(lookups[0]) { @known.size > old @known.size }
  claim every lookup: Lookup {
    @known.has(lookup) == ((old @known).has(lookup) or lookups.has(lookup))
  }

  for at, lookup in lookups {
    if not @known.has(lookup) { @known[lookup] = outcomes[at] }
  }

  @wanted.clear()
  var deferred = List<Lookup>()
  answer = resolve_object(@selections, store_id, @known, edit @wanted, edit deferred)

  // A quick first reply has the sources to itself until it's ready. A slow search begins with quick
  // lookups, and the reply's own would otherwise wait behind those.
  if answer is not :pending or @first_reply is :whole_answer { @wanted.append(deferred) }

  patches = patch.between(@answer, answer)
  proof resolve.object_only_grows(@selections, store_id, old @known, @known)
  proof resolve.marked_fields_have_values(@selections, store_id, @known)
  proof patch.applies_in_turn(:pending, @sent, patches)
  @answer = answer
  @sent = proof_only(@sent + patches)
  patches
}
