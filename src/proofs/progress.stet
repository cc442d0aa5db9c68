part of progress

// An answer grows into the one that knows everything, and a whole answer has no room to grow.
proof fn finished_answer_is_final(finished: Progress, sources: Known) {
  require finished.is_done(), agrees_with(finished.known, sources)
  claim finished.answer == object_value(finished.selections, store_id, sources)

  resolve.object_only_grows(finished.selections, store_id, finished.known, sources)
  value.whole_is_final(finished.answer, object_value(finished.selections, store_id, sources))
}
