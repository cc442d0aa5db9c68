fn calls(wanted: [(Source, Str)], busy: [Source]) -> List<Text> {
  all = wanted.map(((source, id)) => Lookup { source, kind: :product, id })
  next_batches(all, Set.of(busy))
    .map(batch => "{batch.source.name} {batch.lookups.map(each => each.id).join(",")}")
}

test "each source gets one call, with no repeats" {
  expect calls([(:reviews, "a"), (:inventory, "b"), (:reviews, "c"), (:reviews, "a")], [])
    == ["inventory b", "reviews a,c"]
}

test "a slow source waits for the quick ones, and never the other way round" {
  expect calls([(:reviews, "a"), (:pricing, "b")], []) == ["pricing b"]
  expect calls([(:reviews, "a"), (:pricing, "b")], [:pricing]) == []
  expect calls([(:reviews, "a"), (:pricing, "b")], [:reviews]) == ["pricing b"]
}
