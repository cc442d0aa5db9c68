// One query on its way to an answer. Nothing here waits, so outcomes can come in any order.
import ./lookups { Lookup, Outcome, store_id }
import ./patch { Patch }
import ./query { Selection }
import ./resolve { Known, resolve_object }
import ./value { Value }

pub type Progress {
  pub readonly selections: List<Selection>,
  pub readonly known: Known,
  pub readonly answer: Value,
  pub readonly wanted: List<Lookup>,  // It has a lookup once for each field that needs it.
}

pub fn Progress.new(take selections: List<Selection>) -> Progress {
  known = Known()
  var wanted = List<Lookup>()
  answer = resolve_object(selections, store_id, known, edit wanted)
  Progress { selections, known, answer, wanted }
}

pub fn Progress.is_done(self) -> Bool { @wanted.is_empty() }

// Returns the patches that bring a client up to date with these outcomes.
//
// A lookup's first outcome stands, so an object looks the same wherever it is in the answer.
pub fn Progress.learn(edit self, outcomes: [(Lookup, Outcome)]) -> List<Patch> {
  for (lookup, outcome) in outcomes {
    if not @known.has(lookup) { @known[lookup] = outcome }
  }

  @wanted.clear()
  answer = resolve_object(@selections, store_id, @known, edit @wanted)
  patches = patch.between(@answer, answer)
  @answer = answer
  patches
}
