part of resolve

// Whether two sets of outcomes say the same about these lookups, or both lack them.
spec fn agree_on(lookups: [Lookup], known: Known, other: Known) -> Bool {
  every lookup in lookups { identical(known.get(lookup), other.get(lookup)) }
}

// A search's result depends on nothing but the lookups that it makes.
proof fn search_is_the_same(search: Search, ids: [Text], known: Known, other: Known) {
  require agree_on(examined(search, ids, known), known, other)
  claim search_obstacle(search, ids, known) == search_obstacle(search, ids, other)
  claim examined(search, ids, known) == examined(search, ids, other)
  claim if search_obstacle(search, ids, known) is none {
    matches_of(search, ids, known) == matches_of(search, ids, other)
  }

  if search.is_empty() or ids.size > search.scan { return }
  stage_is_the_same(search, :quick, ids, known, other)
  if stage_obstacle(search, :quick, ids, known) is not none { return }
  passed = passing(search, :quick, ids, known)
  stage_is_the_same(search, :slow, passed, known, other)
  order = search.order else return
  matches = passing(search, :slow, passed, known)
  prove every id in matches {
    rank_of(order.key, id, known) == rank_of(order.key, id, other)
  } by {
    prove passed.has(id) and ids.has(id)
  }
}

proof fn stage_is_the_same(search: Search, stage: Stage, ids: [Text], known: Known, other: Known) {
  require agree_on(asked(search, stage, ids), known, other)
  claim every field: Field {
    if search.reads(field) and stage.has(field.source) {
      every id in ids {
        product_value(field, id, known) == product_value(field, id, other)
      }
    }
  }

  claim stage_obstacle(search, stage, ids, known) == stage_obstacle(search, stage, ids, other)
  claim passing(search, stage, ids, known) == passing(search, stage, ids, other)

  prove every field: Field {
    if search.reads(field) and stage.has(field.source) {
      every id in ids {
        product_value(field, id, known) == product_value(field, id, other)
      }
    }
  }

  prove every source in sources_in(search, stage) {
    fails_in(search, source, ids, known) == fails_in(search, source, ids, other)
  }

  filter_same(ids, id => passes(search, stage, id, known), id => passes(search, stage, id, other))
}

// A search goes on from where it was, and keeps its result once it has one.
proof fn search_only_grows(search: Search, ids: [Text], known: Known, later: Known) {
  require agrees_with(known, later)
  claim every lookup in examined(search, ids, known) { examined(search, ids, later).has(lookup) }
  claim search_obstacle(search, ids, known) is some(:pending)
    or search_obstacle(search, ids, known) == search_obstacle(search, ids, later)
  claim if search_obstacle(search, ids, known) is none {
    matches_of(search, ids, known) == matches_of(search, ids, later)
  }

  if search_obstacle(search, ids, known) is not some(:pending) {
    search_is_the_same(search, ids, known, later)
  } else if stage_obstacle(search, :quick, ids, known) is none {
    stage_is_the_same(search, :quick, ids, known, later)
  }
}

proof fn examines_within_its_cost(search: Search, ids: [Text], known: Known) {
  claim examined(search, ids, known).size <= search.cost()

  prove sources_in(search, :quick).size + sources_in(search, :slow).size
    == Source.all.count(source => search.uses(source))
  prove passing(search, :quick, ids, known).size <= ids.size
}

proof fn search_fails_if_lost(
  lost: [Lookup],
  search: Search,
  ids: [Text],
  healthy: Known,
  faulty: Known,
) {
  require loses_only(lost, healthy, faulty)
  require any lookup in examined(search, ids, healthy) { lost.has(lookup) }
  require search_obstacle(search, ids, healthy) is not some(:pending)
  claim search_obstacle(search, ids, faulty) is some(:failed(source)) and search.uses(source)

  if asked(search, :quick, ids).first_where(lookup => lost.has(lookup)) is some(lookup) {
    stage_fails(search, :quick, ids, lookup, faulty)
    return
  }

  stage_is_the_same(search, :quick, ids, healthy, faulty)
  passed = passing(search, :quick, ids, healthy)
  if asked(search, :slow, passed).first_where(lookup => lost.has(lookup)) is some(lookup) {
    stage_fails(search, :slow, passed, lookup, faulty)
  }
}

proof fn stage_fails(search: Search, stage: Stage, ids: [Text], lost: Lookup, known: Known) {
  require every lookup in asked(search, stage, ids) { known.has(lookup) }
  require asked(search, stage, ids).has(lost), known.get(lost) is some(:failed)
  claim stage_obstacle(search, stage, ids, known) is some(:failed(source)) and search.uses(source)

  prove sources_in(search, stage).has(lost.source)
  prove any field in Field.all { field.source == lost.source and search.reads(field) }
  prove every field in Field.all {
    if field.source == lost.source { product_value(field, lost.id, known) is :failed(_) }
  }
}

proof fn stages_apply_every_filter(search: Search, ids: [Text], known: Known) {
  claim passing(search, :slow, passing(search, :quick, ids, known), known)
    == ids.filter(id => passes_all(search, id, known))

  prove every id in ids {
    passes_all(search, id, known)
      == (passes(search, :quick, id, known) and passes(search, :slow, id, known))
  }

  if ids.size > 0 {
    stages_apply_every_filter(search, ids[..ids.size - 1], known)
  }
}

proof fn ranking_sorts(order: Order, ids: [Text], known: Known) {
  spec sorted =
    ranking(ids.map(id => rank_of(order.key, id, known)), order.is_descending).map(at => ids[at])
  claim sorted.sorted((a, b) => precedes(order, a, b, known))
  claim keeps_ties(sorted, ids, (a, b) => precedes(order, a, b, known))

  positions = ranking(ids.map(id => rank_of(order.key, id, known)), order.is_descending)
  keeps_ties_by_indexes(
    positions.map(at => ids[at]),
    ids,
    positions,
    (a, b) => precedes(order, a, b, known),
  )
}
