// One query on its way to an answer. Nothing here waits, so outcomes can come in any order.
part promises
part proofs/progress

import ./cost
import ./lookups { Lookup, Outcome, store_id }
import ./patch { Patch, applied }
import ./query { Selection, awaits_only_quick }
import ./request { FirstReply }
import ./resolve { Known, agrees_with, object_value, resolve_object }
import ./value { Value, is_whole }

pub type Progress {
  pub readonly selections: List<Selection>,
  pub readonly known: Known,
  pub readonly answer: Value,
  pub readonly wanted: List<Lookup>,  // It has a lookup once for each field that needs it.
  first_reply: FirstReply,
  sent: ProofOnly<List<Patch>> = proof_only([]),  // all that `learn` has returned
}
  claim @answer == object_value(@selections, store_id, @known)
    or (@answer is :pending and @known.is_empty())
  // A client that starts with nothing can apply every patch in turn, and then has this answer.
  claim applied(:pending, @sent) == some(@answer)
  claim value.value_count(@answer) <= cost.object_cost(@selections)
  claim if @wanted.is_empty() { is_whole(@answer) }
  // The first reply is only ever held back by a quick lookup, or by a mark that `query` refuses.
  claim if @answer is :pending and awaits_only_quick(@selections) { resolve.has_quick(@wanted) }
  // From then on, every quick field is filled in.
  claim @answer is :pending or value.has_quick_fields(@answer, @selections)
  claim value.has_marked_values(@answer, @selections)
  claim resolve.knows_none(@known, @wanted)
  claim every lookup in @wanted { resolve.reached(@selections, store_id, @known).has(lookup) }

pub fn Progress.new(take selections: List<Selection>, first_reply: FirstReply) -> Progress {
  require selections.size > 0 and selections[0].field.owner is :store

  known = Known()
  var awaited = List<Lookup>(), deferred = List<Lookup>()
  _ = resolve_object(selections, store_id, known, edit awaited, edit deferred)

  // Every field of the store begins with a lookup in the catalog. Nothing is shown before that,
  // even if all those fields are slow, so that the first reply comes from `learn` like the rest.
  Progress { selections, known, answer: :pending, wanted: awaited + deferred, first_reply }
}

pub fn Progress.is_done(self) -> Bool { @wanted.is_empty() }

// Returns the patches that bring a client up to date with these outcomes.
//
// A lookup's first outcome stands, so an object looks the same wherever it is in the answer.
pub fn Progress.learn(edit self, lookups: [Lookup], outcomes: [Outcome]) -> List<Patch> {
  require lookups.size == outcomes.size
  claim @sent == old @sent + result
  claim @selections == old @selections
  claim applied(old @answer, result) == some(@answer)
  claim if old @answer is :pending {
    if @answer is :pending {
      result.is_empty()
    } else {
      result == [Patch { path: [], value: @answer }]
    }
  } else {
    @answer is not :pending
  }

  claim agrees_with(old @known, @known)
  claim every at in 0..lookups.size {
    (old @known).has(lookups[at])
      or lookups[..at].has(lookups[at])
      or identical(@known.get(lookups[at]), some(outcomes[at]))
  }

  claim if lookups.size > 0 and not (old @known).has(lookups[0]) { @known.size > old @known.size }
  claim every lookup: Lookup {
    @known.has(lookup) == ((old @known).has(lookup) or lookups.has(lookup))
  }

  for at, lookup in lookups {
    if not @known.has(lookup) { @known[lookup] = outcomes[at] }
  }

  @wanted.clear()
  var deferred = List<Lookup>()
  answer = resolve_object(@selections, store_id, @known, edit @wanted, edit deferred)

  // A quick first reply has the sources to itself until it's ready. A slow search begins with quick
  // lookups, and the reply's own would otherwise wait behind those.
  if answer is not :pending or @first_reply is :whole_answer { @wanted.append(deferred) }

  patches = patch.between(@answer, answer)
  proof resolve.object_only_grows(@selections, store_id, old @known, @known)
  proof resolve.marked_fields_have_values(@selections, store_id, @known)
  proof patch.applies_in_turn(:pending, @sent, patches)
  @answer = answer
  @sent = proof_only(@sent + patches)
  patches
}
