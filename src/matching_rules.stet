// What a search finds, in terms that claims can use. None of this is built into the server. Those
// that return ids aren't `spec`, so that the prover knows that each id fits in a Lookup.
part of resolve

// The lookups for these products in these sources.
spec fn lookups_in(sources: [Source], ids: [Text]) -> [Lookup] {
  claim result.size == sources.size * ids.size
  claim every lookup: Lookup {
    result.has(lookup)
      == (lookup.kind is :product and sources.has(lookup.source) and ids.has(lookup.id))
  }

  source = sources.last() else return []
  lookups_in(sources[..sources.size - 1], ids)
    + ids.map(id => Lookup { source, kind: :product, id })
}

spec fn sources_in(search: Search, stage: Stage) -> [Source] {
  Source.all.filter(source => stage.has(source) and search.uses(source))
}

spec fn asked(search: Search, stage: Stage, ids: [Text]) -> [Lookup] {
  claim every lookup: Lookup {
    result.has(lookup)
      == (lookup.kind is :product
        and stage.has(lookup.source)
        and search.uses(lookup.source)
        and ids.has(lookup.id))
  }

  lookups_in(sources_in(search, stage), ids)
}

spec fn fails_in(search: Search, source: Source, ids: [Text], known: Known) -> Bool {
  any field in Field.all {
    field.source == source
      and search.reads(field)
      and any id in ids { product_value(field, id, known) is :failed(_) }
  }
}

// What stops a search at this stage, if anything does.
spec fn stage_obstacle(search: Search, stage: Stage, ids: [Text], known: Known) -> Value? {
  if any lookup in asked(search, stage, ids) { not known.has(lookup) } { return :pending }
  sources = sources_in(search, stage)
  :failed(sources[try sources.find_where(source => fails_in(search, source, ids, known))])
}

fn passing(search: Search, stage: Stage, ids: [Text], known: Known) -> List<Text> {
  ids.filter(id => passes(search, stage, id, known))
}

// The value that a field has in place of its matches, if it has one.
spec fn search_obstacle(search: Search, ids: [Text], known: Known) -> Value? {
  if search.is_empty() { return none }
  if ids.size > search.scan { return :too_long }
  stage_obstacle(search, :quick, ids, known)
    else stage_obstacle(search, :slow, passing(search, :quick, ids, known), known)
}

// The lookups that a search makes, as far as the known ones lead.
spec fn examined(search: Search, ids: [Text], known: Known) -> [Lookup] {
  if search.is_empty() or ids.size > search.scan { return [] }
  if stage_obstacle(search, :quick, ids, known) is not none { return asked(search, :quick, ids) }
  asked(search, :quick, ids) + asked(search, :slow, passing(search, :quick, ids, known))
}

// All of a search's matches, in order, if it has no obstacle.
fn matches_of(search: Search, ids: [Text], known: Known) -> List<Text> {
  claim result.size <= ids.size and every id in result { ids.has(id) }

  if search.is_empty() { return ids }
  if ids.size > search.scan { return [] }
  matches = passing(search, :slow, passing(search, :quick, ids, known), known)
  order = search.order else return matches
  ranks = matches.map(id => rank_of(order.key, id, known))
  ranking(ranks, order.is_descending).map(at => matches[at])
}

// A count shows none of its matches.
fn page_of(selection: Selection, matches: [Text]) -> List<Text> {
  if selection.field.shape is :count { return [] }
  copy matches[
    min(selection.skip, matches.size)..min(selection.skip + selection.first, matches.size)
  ]
}

// The value of a list or a count that has these matches.
spec fn matches_value(selection: Selection, matches: [Text], known: Known) -> Value {
  if selection.field.shape is :count { return :number(matches.size) }
  list_of(item_values(selection.children, page_of(selection, matches), known))
}
