// Why a query ends: it only asks for lookups that it has reached, and its cost limits those.
part of resolve

pub proof fn reaches_less_than_its_cost(selections: [Selection], id: Str, known: Known) {
  claim reached(selections, id, known).size < object_cost(selections)

  last = selections.last() else return
  reaches_less_than_its_cost(selections[..selections.size - 1], id, known)
  field_reaches_less(last, id, known)
}

proof fn field_reaches_less(selection: Selection, owner_id: Str, known: Known) {
  claim field_reached(selection, owner_id, known).size <= field_cost(selection)

  examines_within_its_cost(selection.search, candidates(selection, owner_id, known), known)
  items_reach_less(selection.children, ids_in(selection, owner_id, known), known)
}

proof fn items_reach_less(selections: [Selection], ids: [Text], known: Known) {
  claim items_reached(selections, ids, known).size <= ids.size * (object_cost(selections) - 1)

  last = ids.last() else return
  items_reach_less(selections, ids[..ids.size - 1], known)
  reaches_less_than_its_cost(selections, last, known)
}

pub proof fn stays_reached(selections: [Selection], id: Str, known: Known, later: Known) {
  require agrees_with(known, later)
  claim reached(selections, id, known).all(lookup => reached(selections, id, later).has(lookup))

  last = selections.last() else return
  stays_reached(selections[..selections.size - 1], id, known, later)
  field_stays_reached(last, id, known, later)
}

proof fn field_stays_reached(selection: Selection, owner_id: Str, known: Known, later: Known) {
  require agrees_with(known, later)
  claim every lookup in field_reached(selection, owner_id, known) {
    field_reached(selection, owner_id, later).has(lookup)
  }

  search_only_grows(selection.search, candidates(selection, owner_id, known), known, later)
  ids = ids_in(selection, owner_id, known)
  items_stay_reached(selection.children, ids, known, later)
}

proof fn items_stay_reached(selections: [Selection], ids: [Text], known: Known, later: Known) {
  require agrees_with(known, later)
  claim every lookup in items_reached(selections, ids, known) {
    items_reached(selections, ids, later).has(lookup)
  }

  last = ids.last() else return
  items_stay_reached(selections, ids[..ids.size - 1], known, later)
  stays_reached(selections, last, known, later)
}
