// What a failed lookup may change in an answer. To say which lookup a field needs, and which
// objects it leads to, these rules don't call lookup_for or read_field, so that a slip in those
// can't hide here.
part of resolve

// Whether the `lost` lookups have failed in `faulty`, and all others are as they are in `healthy`.
pub spec fn loses_only(lost: [Lookup], healthy: Known, faulty: Known) -> Bool {
  every lookup: Lookup {
    if lost.has(lookup) {
      faulty.get(lookup) is some(:failed)
    } else {
      identical(faulty.get(lookup), healthy.get(lookup))
    }
  }
}

// A field is read from its source's record of the object that it's on, or that it names by an id.
spec fn needed_by(selection: Selection, owner_id: Str) -> Lookup {
  match (selection.field.shape, selection.id) {
    (:by_id(kind), some(id)) => Lookup { source: selection.field.source, kind, id }
    else => Lookup { source: selection.field.source, kind: selection.field.owner, id: owner_id }
  }
}

// The ids of the objects that are in a field, in order.
spec fn ids_in(selection: Selection, owner_id: Str, known: Known) -> [Text] {
  some(:found(record)) = known.get(needed_by(selection, owner_id)) else return []
  match (selection.field.shape, selection.id, record.value.get(selection.field)) {
    (:by_id(_), some(id), _) => [id]
    (:one(_), _, some(:link(id))) => [id]
    (:many(_), _, some(:links(ids))) =>
      ids[min(selection.skip, ids.size)..min(selection.skip + selection.first, ids.size)]
    else => []
  }
}

// Whether each field that needs a lost lookup is optional, in this object and those inside it.
pub spec fn loses_only_optional(
  lost: [Lookup],
  selections: [Selection],
  id: Str,
  healthy: Known,
) -> Bool {
  every selection in selections {
    if lost.has(needed_by(selection, id)) {
      selection.field.is_optional
    } else {
      every inner in ids_in(selection, id, healthy) {
        loses_only_optional(lost, selection.children, inner, healthy)
      }
    }
  }
}

// Whether `after` is the object `before` with an error in each field that needs a lost lookup, and
// no other change at any depth. It says nothing of a place that's pending in `before`.
pub spec fn differs_only_where_lost(
  before: Value,
  after: Value,
  lost: [Lookup],
  selections: [Selection],
  id: Str,
  healthy: Known,
) -> Bool {
  :group(:object, earlier) = before else return before is :pending or after == before
  after is :group(:object, later)
    and earlier.size == later.size == selections.size
    and every at in 0..selections.size {
      field_differs_only_where_lost(earlier[at], later[at], lost, selections[at], id, healthy)
    }
}

spec fn field_differs_only_where_lost(
  before: Value,
  after: Value,
  lost: [Lookup],
  selection: Selection,
  owner_id: Str,
  healthy: Known,
) -> Bool {
  if lost.has(needed_by(selection, owner_id)) { return after == :failed(selection.field.source) }

  ids = ids_in(selection, owner_id, healthy)
  match before {
    :pending => true
    :group(:object, _) => ids.size == 1
      and differs_only_where_lost(before, after, lost, selection.children, ids[0], healthy)
    :group(:list, earlier) => after is :group(:list, later)
      and earlier.size == later.size == ids.size
      and every at in 0..ids.size {
        differs_only_where_lost(earlier[at], later[at], lost, selection.children, ids[at], healthy)
      }
    else => after == before
  }
}
