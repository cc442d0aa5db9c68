// The main promises about patches, failures and marks. Each compares two finished runs of a query.
part of progress

// Two runs of a query may get their outcomes in different orders and batches. If the sources give
// both the same outcomes, the patches of one add up to the answer of the other.
pub proof fn patches_match_waiting(patched: Progress, waited: Progress, sources: Known) {
  require patched.selections == waited.selections, patched.is_done(), waited.is_done()
  require agrees_with(patched.known, sources), agrees_with(waited.known, sources)
  claim applied(:pending, patched.sent) == some(waited.answer) and is_whole(waited.answer)

  finished_answer_is_final(patched, sources)
  finished_answer_is_final(waited, sources)
}

// Run a query twice, and have some lookups fail the second time. If only optional fields need them,
// as is so of a slow source unless a slow field is marked, the two answers differ at just those
// fields.
pub proof fn optional_failures_spoil_nothing(
  first: Progress,
  second: Progress,
  lost: [Lookup],
  healthy: Known,
  faulty: Known,
) {
  require first.selections == second.selections, first.is_done(), second.is_done()
  require agrees_with(first.known, healthy), agrees_with(second.known, faulty)
  require resolve.loses_only(lost, healthy, faulty)
  require (not resolve.has_quick(lost) and resolve.marks_only_quick(first.selections))
    or resolve.loses_only_optional(lost, first.selections, store_id, healthy)
  claim is_whole(first.answer)
  claim resolve.differs_only_where_lost(
    first.answer, second.answer, lost, first.selections, store_id, healthy,
  )

  if not resolve.has_quick(lost) and resolve.marks_only_quick(first.selections) {
    resolve.slow_losses_are_optional(lost, first.selections, store_id, healthy)
  }

  // Each run ends with the answer that knowing all its outcomes would give, so compare those.
  finished_answer_is_final(first, healthy)
  finished_answer_is_final(second, faulty)
  resolve.object_keeps_the_rest(lost, first.selections, store_id, healthy, faulty)
}

// Run a query with its marks and without them. If every marked field that isn't required anyway has
// a value, the two runs end with the same answer.
pub proof fn met_marks_change_nothing(plain: Progress, marked: Progress, sources: Known) {
  require resolve.unmarks(plain.selections, marked.selections), plain.is_done(), marked.is_done()
  require agrees_with(plain.known, sources), agrees_with(marked.known, sources)
  require resolve.meets_marks(plain.selections, marked.selections, store_id, sources)
  claim marked.answer == plain.answer

  finished_answer_is_final(plain, sources)
  finished_answer_is_final(marked, sources)
  resolve.object_ignores_met_marks(plain.selections, marked.selections, store_id, sources)
}
