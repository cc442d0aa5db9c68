// What a search finds, in terms that claims can use. None of this is built into the server. Those
// that return ids aren't `spec`, so that the prover knows that each id fits in a Lookup.
part of resolve

// The lookups for these products in these sources.
spec fn lookups_in(sources: [Source], ids: [Text]) -> [Lookup] {
  claim result.size == sources.size * ids.size
  claim every lookup: Lookup {
    result.has(lookup)
      == (lookup.kind is :product and sources.has(lookup.source) and ids.has(lookup.id))
  }

  source = sources.last() else return []
  lookups_in(sources[..sources.size - 1], ids)
    + ids.map(id => Lookup { source, kind: :product, id })
}

spec fn sources_in(search: Search, stage: Stage) -> [Source] {
  Source.all.filter(source => stage.has(source) and search.uses(source))
}

spec fn asked(search: Search, stage: Stage, ids: [Text]) -> [Lookup] {
  claim every lookup: Lookup {
    result.has(lookup)
      == (lookup.kind is :product
        and stage.has(lookup.source)
        and search.uses(lookup.source)
        and ids.has(lookup.id))
  }

  lookups_in(sources_in(search, stage), ids)
}

spec fn fails_in(search: Search, source: Source, ids: [Text], known: Known) -> Bool {
  any field in Field.all {
    field.source == source
      and search.reads(field)
      and any id in ids { product_value(field, id, known) is :failed(_) }
  }
}

// What stops a search at this stage, if anything does.
spec fn stage_obstacle(search: Search, stage: Stage, ids: [Text], known: Known) -> Value? {
  if any lookup in asked(search, stage, ids) { not known.has(lookup) } { return :pending }
  sources = sources_in(search, stage)
  :failed(sources[try sources.find_where(source => fails_in(search, source, ids, known))])
}

fn passing(search: Search, stage: Stage, ids: [Text], known: Known) -> List<Text> {
  ids.filter(id => passes(search, stage, id, known))
}

// The value that a field has in place of its matches, if it has one.
spec fn search_obstacle(search: Search, ids: [Text], known: Known) -> Value? {
  if search.is_empty() { return none }
  if ids.size > search.scan { return :over_scan }
  stage_obstacle(search, :quick, ids, known)
    else stage_obstacle(search, :slow, passing(search, :quick, ids, known), known)
}

// The lookups that a search makes, as far as the known ones lead.
spec fn examined(search: Search, ids: [Text], known: Known) -> [Lookup] {
  if search.is_empty() or ids.size > search.scan { return [] }
  if stage_obstacle(search, :quick, ids, known) is not none { return asked(search, :quick, ids) }
  asked(search, :quick, ids) + asked(search, :slow, passing(search, :quick, ids, known))
}

// All of a search's matches, in order, if it has no obstacle.
fn matches_of(search: Search, ids: [Text], known: Known) -> List<Text> {
  claim result.size <= ids.size and every id in result { ids.has(id) }

  if search.is_empty() { return ids }
  if ids.size > search.scan { return [] }
  matches = passing(search, :slow, passing(search, :quick, ids, known), known)
  order = search.order else return matches
  ranks = matches.map(id => rank_of(order.key, id, known))
  ranking(ranks, order.is_descending).map(at => matches[at])
}

// A count shows none of its matches.
fn page_of(selection: Selection, matches: [Text]) -> List<Text> {
  if selection.field.shape is :count { return [] }
  copy matches[
    min(selection.skip, matches.size)..min(selection.skip + selection.first, matches.size)
  ]
}

// The value of a list or a count that has these matches.
spec fn matches_value(selection: Selection, matches: [Text], known: Known) -> Value {
  if selection.field.shape is :count { return :number(matches.size) }
  list_of(item_values(selection.children, page_of(selection, matches), known))
}

spec fn passes_all(search: Search, id: Str, known: Known) -> Bool {
  every filter in search.filters {
    filter.condition.is_met_by(product_value(filter.field, id, known))
  }
}

spec fn precedes(order: Order, a: Str, b: Str, known: Known) -> Bool {
  comes_before(rank_of(order.key, a, known), rank_of(order.key, b, known), order.is_descending)
}

// The matches are the products that pass every filter, each as often as the list has it. They're in
// the search's order, and otherwise in the list's own.
pub proof fn matches_are_filtered_and_ordered(search: Search, ids: [Text], known: Known) {
  require search_obstacle(search, ids, known) is none

  spec matches = matches_of(search, ids, known)
  spec passed = ids.filter(id => passes_all(search, id, known))
  claim is_permutation(matches, passed)
  claim if search.order is some(order) {
    matches.sorted((a, b) => precedes(order, a, b, known))
      and keeps_ties(matches, passed, (a, b) => precedes(order, a, b, known))
  } else {
    matches == passed
  }

  stages_apply_every_filter(search, ids, known)
  if search.order is some(order) {
    ranking_sorts(order, passing(search, :slow, passing(search, :quick, ids, known), known), known)
  }
}

// A list that's shown has the matches from `skip` on, up to `first` of them. The matches don't
// depend on either, so paging gives each one once.
pub proof fn a_page_is_a_run_of_the_matches(selection: Selection, owner_id: Str, known: Known) {
  require selection.field.shape is :many(_)

  spec ids = candidates(selection, owner_id, known)
  spec matches = matches_of(selection.search, ids, known)
  claim if field_value(selection, owner_id, known) is :group(_, items) {
    search_obstacle(selection.search, ids, known) is none
      and items.size == min(selection.first, max(matches.size - selection.skip, 0))
      and every at in 0..items.size {
        items[at] == object_value(selection.children, matches[selection.skip + at], known)
      }
  }

  page =
    page_of(selection, matches_of(selection.search, candidates(selection, owner_id, known), known))
  prove every at in 0..page.size {
    item_values(selection.children, page, known)[at]
      == object_value(selection.children, page[at], known)
  } by {
    item_is_object(selection.children, page, known, at)
  }
}

pub proof fn a_count_is_of_the_matches(selection: Selection, owner_id: Str, known: Known) {
  require selection.field.shape is :count

  spec ids = candidates(selection, owner_id, known)
  claim if field_value(selection, owner_id, known) is :number(count) {
    search_obstacle(selection.search, ids, known) is none
      and count == ids.count(id => passes_all(selection.search, id, known))
  }

  if search_obstacle(selection.search, candidates(selection, owner_id, known), known) is none {
    matches_are_filtered_and_ordered(
      selection.search,
      candidates(selection, owner_id, known),
      known,
    )
  }
}

// No product is left out or misplaced for want of an answer. A search has no matches until each of
// its sources has answered for every product, apart from those that a quick filter has ruled out.
pub proof fn no_failure_is_overlooked(
  search: Search,
  ids: [Text],
  source: Source,
  id: Str,
  known: Known,
) {
  require search_obstacle(search, ids, known) is none, ids.has(id)
  require (any filter in search.filters { filter.field.source == source })
    or (search.order is some(order) and order.key.field.source == source)
  claim known.get(Lookup { source, kind: :product, id }) is some(:found(_) | :not_found)
    or (not source.is_quick and any filter in search.filters {
      filter.field.source.is_quick
        and not filter.condition.is_met_by(product_value(filter.field, id, known))
    })

  lookup = Lookup { source, kind: :product, id }
  passed = passing(search, :quick, ids, known)
  if known.get(lookup) is some(:failed) {
    if source.is_quick {
      stage_fails(search, :quick, ids, lookup, known)
    } else if passed.has(id) {
      stage_fails(search, :slow, passed, lookup, known)
    }
  }
}
