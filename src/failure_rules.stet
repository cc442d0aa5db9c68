// What a failed lookup may change in an answer. To say which lookup a field needs, and which
// objects it leads to, these rules don't call lookup_for or read_field, so that a slip in those
// can't hide here. Which products a search examines and finds is from matching_rules.stet.
part of resolve

// Whether the `lost` lookups have failed in `faulty`, and all others are as they are in `healthy`.
pub spec fn loses_only(lost: [Lookup], healthy: Known, faulty: Known) -> Bool {
  every lookup: Lookup {
    if lost.has(lookup) {
      faulty.get(lookup) is some(:failed)
    } else {
      identical(faulty.get(lookup), healthy.get(lookup))
    }
  }
}

// A field is read from its source's record of the object that it's on, or that it names by an id.
spec fn needed_by(selection: Selection, owner_id: Str) -> Lookup {
  match (selection.field.shape, selection.id) {
    (:by_id(kind), some(id)) => Lookup { source: selection.field.source, kind, id }
    else => Lookup { source: selection.field.source, kind: selection.field.owner, id: owner_id }
  }
}

// The ids of the whole list that a field pages through or counts.
spec fn candidates(selection: Selection, owner_id: Str, known: Known) -> [Text] {
  some(:found(record)) = known.get(needed_by(selection, owner_id)) else return []
  match (selection.field.shape, record.value.get(selection.field.stored_as())) {
    (:many(_) | :count, some(:links(ids))) => ids
    else => []
  }
}

// Whether a field's filters or order need a lost lookup.
spec fn loses_search(lost: [Lookup], selection: Selection, owner_id: Str, healthy: Known) -> Bool {
  ids = candidates(selection, owner_id, healthy)
  any lookup in examined(selection.search, ids, healthy) { lost.has(lookup) }
}

// The ids of the objects that are in a field, in order.
spec fn ids_in(selection: Selection, owner_id: Str, known: Known) -> [Text] {
  some(:found(record)) = known.get(needed_by(selection, owner_id)) else return []
  match (selection.field.shape, selection.id, record.value.get(selection.field)) {
    (:by_id(_), some(id), _) => [id]
    (:one(_), _, some(:link(id))) => [id]
    (:many(_), _, some(:links(ids))) if search_obstacle(selection.search, ids, known) is none =>
      page_of(selection, matches_of(selection.search, ids, known))
    else => []
  }
}

// Whether no slow field is marked, at any depth.
pub spec fn marks_only_quick(selections: [Selection]) -> Bool {
  every selection in selections {
    (selection.is_quick() or not selection.is_marked) and marks_only_quick(selection.children)
  }
}

// Whether each field that needs a lost lookup is optional, in this object and those inside it.
pub spec fn loses_only_optional(
  lost: [Lookup],
  selections: [Selection],
  id: Str,
  healthy: Known,
) -> Bool {
  every selection in selections {
    if lost.has(needed_by(selection, id)) or loses_search(lost, selection, id, healthy) {
      selection.is_optional()
    } else {
      every inner in ids_in(selection, id, healthy) {
        loses_only_optional(lost, selection.children, inner, healthy)
      }
    }
  }
}

// Whether `after` is the object `before` with an error in each field that needs a lost lookup, and
// no other change at any depth. It says nothing of a place that's pending in `before`.
pub spec fn differs_only_where_lost(
  before: Value,
  after: Value,
  lost: [Lookup],
  selections: [Selection],
  id: Str,
  healthy: Known,
) -> Bool {
  :group(:object, earlier) = before else return before is :pending or after == before
  after is :group(:object, later)
    and earlier.size == later.size == selections.size
    and every at in 0..selections.size {
      field_differs_only_where_lost(earlier[at], later[at], lost, selections[at], id, healthy)
    }
}

spec fn field_differs_only_where_lost(
  before: Value,
  after: Value,
  lost: [Lookup],
  selection: Selection,
  owner_id: Str,
  healthy: Known,
) -> Bool {
  if lost.has(needed_by(selection, owner_id)) { return after == :failed(selection.field.source) }
  if loses_search(lost, selection, owner_id, healthy) {
    return before is :pending or (after is :failed(source) and selection.search.uses(source))
  }

  ids = ids_in(selection, owner_id, healthy)
  match before {
    :pending => true
    :group(:object, _) => ids.size == 1
      and differs_only_where_lost(before, after, lost, selection.children, ids[0], healthy)
    :group(:list, earlier) => after is :group(:list, later)
      and earlier.size == later.size == ids.size
      and every at in 0..ids.size {
        differs_only_where_lost(earlier[at], later[at], lost, selection.children, ids[at], healthy)
      }
    else => after == before
  }
}
