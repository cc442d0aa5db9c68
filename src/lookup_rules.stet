// Which lookups a query needs, and which objects they lead to, in terms that claims can use. The
// first three don't call lookup_for or read_field, so that a slip in those can't hide here. Which
// products a search examines and finds is from matching_rules.stet.
part of resolve

// A field is read from its source's record of the object that it's on, or that it names by an id.
spec fn needed_by(selection: Selection, owner_id: Str) -> Lookup {
  match (selection.field.shape, selection.id) {
    (:by_id(kind), some(id)) => Lookup { source: selection.field.source, kind, id }
    else => Lookup { source: selection.field.source, kind: selection.field.owner, id: owner_id }
  }
}

// The ids of the whole list that a field pages through or counts.
spec fn candidates(selection: Selection, owner_id: Str, known: Known) -> [Text] {
  some(:found(record)) = known.get(needed_by(selection, owner_id)) else return []
  match (selection.field.shape, record.value.get(selection.field.stored_as())) {
    (:many(_) | :count, some(:links(ids))) => ids
    else => []
  }
}

// The ids of the objects that are in a field, in order.
spec fn ids_in(selection: Selection, owner_id: Str, known: Known) -> [Text] {
  some(:found(record)) = known.get(needed_by(selection, owner_id)) else return []
  match (selection.field.shape, selection.id, record.value.get(selection.field)) {
    (:by_id(_), some(id), _) => [id]
    (:one(_), _, some(:link(id))) => [id]
    (:many(_), _, some(:links(ids))) if search_obstacle(selection.search, ids, known) is none =>
      page_of(selection, matches_of(selection.search, ids, known))
    else => []
  }
}

// The lookups that an object's fields need, as far in as the known ones lead.
pub spec fn reached(selections: [Selection], id: Str, known: Known) -> [Lookup] {
  last = selections.last() else return []
  reached(selections[..selections.size - 1], id, known) + field_reached(last, id, known)
}

pub spec fn field_reached(selection: Selection, owner_id: Str, known: Known) -> [Lookup] {
  [lookup_for(selection, owner_id)]
    + examined(selection.search, candidates(selection, owner_id, known), known)
    + items_reached(selection.children, ids_in(selection, owner_id, known), known)
}

pub spec fn items_reached(selections: [Selection], ids: [Text], known: Known) -> [Lookup] {
  last = ids.last() else return []
  items_reached(selections, ids[..ids.size - 1], known) + reached(selections, last, known)
}

// Whether each lookup in `wanted` is one of `earlier` or of `added`.
pub spec fn adds_only(wanted: [Lookup], earlier: [Lookup], added: [Lookup]) -> Bool {
  every lookup in wanted { earlier.has(lookup) or added.has(lookup) }
}

pub spec fn has_quick(wanted: [Lookup]) -> Bool {
  any lookup in wanted { lookup.source.is_quick }
}

pub spec fn knows_none(known: Known, wanted: [Lookup]) -> Bool {
  every lookup in wanted { not known.has(lookup) }
}
