// What a failed lookup may change in an answer.
part of resolve

// Whether the `lost` lookups have failed in `faulty`, and all others are as they are in `healthy`.
pub spec fn loses_only(lost: [Lookup], healthy: Known, faulty: Known) -> Bool {
  every lookup: Lookup {
    if lost.has(lookup) {
      faulty.get(lookup) is some(:failed)
    } else {
      identical(faulty.get(lookup), healthy.get(lookup))
    }
  }
}

// Whether a field's filters or order need a lost lookup.
spec fn loses_search(lost: [Lookup], selection: Selection, owner_id: Str, healthy: Known) -> Bool {
  ids = candidates(selection, owner_id, healthy)
  any lookup in examined(selection.search, ids, healthy) { lost.has(lookup) }
}

// Whether no slow field is marked, at any depth.
pub spec fn marks_only_quick(selections: [Selection]) -> Bool {
  every selection in selections {
    (selection.is_quick() or not selection.is_marked) and marks_only_quick(selection.children)
  }
}

// Whether each field that needs a lost lookup is optional, in this object and those inside it.
pub spec fn loses_only_optional(
  lost: [Lookup],
  selections: [Selection],
  id: Str,
  healthy: Known,
) -> Bool {
  every selection in selections {
    if lost.has(needed_by(selection, id)) or loses_search(lost, selection, id, healthy) {
      selection.is_optional()
    } else {
      every inner in ids_in(selection, id, healthy) {
        loses_only_optional(lost, selection.children, inner, healthy)
      }
    }
  }
}

// Whether `after` is the object `before` with an error in each field that needs a lost lookup, and
// no other change at any depth. It says nothing of a place that's pending in `before`.
pub spec fn differs_only_where_lost(
  before: Value,
  after: Value,
  lost: [Lookup],
  selections: [Selection],
  id: Str,
  healthy: Known,
) -> Bool {
  :group(:object, earlier) = before else return before is :pending or after == before
  after is :group(:object, later)
    and earlier.size == later.size == selections.size
    and every at in 0..selections.size {
      field_differs_only_where_lost(earlier[at], later[at], lost, selections[at], id, healthy)
    }
}

spec fn field_differs_only_where_lost(
  before: Value,
  after: Value,
  lost: [Lookup],
  selection: Selection,
  owner_id: Str,
  healthy: Known,
) -> Bool {
  if lost.has(needed_by(selection, owner_id)) { return after == :failed(selection.field.source) }
  if loses_search(lost, selection, owner_id, healthy) {
    return before is :pending or (after is :failed(source) and selection.search.uses(source))
  }

  ids = ids_in(selection, owner_id, healthy)
  match before {
    :pending => true
    :group(:object, _) => ids.size == 1
      and differs_only_where_lost(before, after, lost, selection.children, ids[0], healthy)
    :group(:list, earlier) => after is :group(:list, later)
      and earlier.size == later.size == ids.size
      and every at in 0..ids.size {
        differs_only_where_lost(earlier[at], later[at], lost, selection.children, ids[at], healthy)
      }
    else => after == before
  }
}

// Once its quick and marked fields are in, an object is shown unless a required or marked field has
// failed. Each field then has its own value, whatever has become of the optional ones beside it.
pub proof fn optional_failures_stay_in_place(selections: [Selection], id: Str, known: Known) {
  require selections.size <= Size.max_items()
  require every selection in selections {
    match field_value(selection, id, known) {
      :pending => not selection.is_awaited()
      :failed(_) | :over_scan | :missing => selection.is_optional()
      else => true
    }
  }

  claim object_value(selections, id, known) is :group(:object, members)
    and members.size == selections.size
    and every at in 0..members.size { members[at] == field_value(selections[at], id, known) }
}

// However the slow sources fail, at any depth, they never cost the client an object, unless it
// has marked a slow field that the object waits for.
pub proof fn slow_sources_spoil_no_object(selections: [Selection], id: Str, known: Known) {
  require selections.size <= Size.max_items(), awaits_only_quick(selections)
  claim if object_value(selections, id, known) is :failed(source) { source.is_quick }

  prove every selection in selections {
    if not selection.is_optional() and field_value(selection, id, known) is :failed(source) {
      source.is_quick
    }
  } by {
    required_fields_fail_quickly(selection, id, known)
  }
}
