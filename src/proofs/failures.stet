part of resolve

pub proof fn object_keeps_the_rest(
  lost: [Lookup],
  selections: [Selection],
  id: Str,
  healthy: Known,
  faulty: Known,
) {
  require selections.size <= Size.max_items(), loses_only(lost, healthy, faulty)
  require loses_only_optional(lost, selections, id, healthy)
  claim differs_only_where_lost(
    object_value(selections, id, healthy),
    object_value(selections, id, faulty),
    lost,
    selections,
    id,
    healthy,
  )

  prove every selection in selections {
    field_differs_only_where_lost(
      field_value(selection, id, healthy),
      field_value(selection, id, faulty),
      lost,
      selection,
      id,
      healthy,
    )
  } by {
    field_keeps_the_rest(lost, selection, id, healthy, faulty)
  }

  object_follows_members(
    selections.map(each => field_value(each, id, healthy)),
    selections.map(each => field_value(each, id, faulty)),
    lost,
    selections,
    id,
    healthy,
  )
}

proof fn object_follows_members(
  earlier: [Value],
  later: [Value],
  lost: [Lookup],
  selections: [Selection],
  id: Str,
  healthy: Known,
) {
  require earlier.size == later.size == selections.size, selections.size <= Size.max_items()
  require every selection in selections {
    selection.is_optional()
      or not (lost.has(needed_by(selection, id)) or loses_search(lost, selection, id, healthy))
  }

  require every at in 0..selections.size {
    field_differs_only_where_lost(earlier[at], later[at], lost, selections[at], id, healthy)
  }

  claim differs_only_where_lost(
    object_of(selections, earlier),
    object_of(selections, later),
    lost,
    selections,
    id,
    healthy,
  )

  prove every at in 0..selections.size {
    if is_obstacle(selections[at], earlier[at]) {
      earlier[at] is :pending or later[at] == earlier[at]
    } else {
      not is_obstacle(selections[at], later[at])
    }
  }
}

proof fn field_keeps_the_rest(
  lost: [Lookup],
  selection: Selection,
  owner_id: Str,
  healthy: Known,
  faulty: Known,
) {
  require loses_only(lost, healthy, faulty)
  require lost.has(needed_by(selection, owner_id))
    or loses_search(lost, selection, owner_id, healthy)
    or every inner in ids_in(selection, owner_id, healthy) {
      loses_only_optional(lost, selection.children, inner, healthy)
    }

  claim field_differs_only_where_lost(
    field_value(selection, owner_id, healthy),
    field_value(selection, owner_id, faulty),
    lost,
    selection,
    owner_id,
    healthy,
  )

  prove lookup_for(selection, owner_id) == needed_by(selection, owner_id)

  if lost.has(needed_by(selection, owner_id)) { return }
  outcome = healthy.get(lookup_for(selection, owner_id)) else return
  match read_field(selection.field, selection.id, outcome) {
    :leaf(_) => {}
    :one(id) => {
      prove ids_in(selection, owner_id, healthy) == [id]
      object_keeps_the_rest(lost, selection.children, id, healthy, faulty)
    }
    :many(listed) => {
      prove candidates(selection, owner_id, healthy) == listed
      if loses_search(lost, selection, owner_id, healthy) {
        if search_obstacle(selection.search, listed, healthy) is some(:pending) { return }
        search_fails_if_lost(lost, selection.search, listed, healthy, faulty)
        return
      }

      search_is_the_same(selection.search, listed, healthy, faulty)
      if search_obstacle(selection.search, listed, healthy) is not none { return }
      ids = page_of(selection, matches_of(selection.search, listed, healthy))
      prove ids_in(selection, owner_id, healthy) == ids
      prove every at in 0..ids.size {
        differs_only_where_lost(
          item_values(selection.children, ids, healthy)[at],
          item_values(selection.children, ids, faulty)[at],
          lost,
          selection.children,
          ids[at],
          healthy,
        )
      } by {
        item_is_object(selection.children, ids, healthy, at)
        item_is_object(selection.children, ids, faulty, at)

        // Each item is an object, to which the same rule applies.
        object_keeps_the_rest(lost, selection.children, ids[at], healthy, faulty)
      }
    }
  }
}

// Every unmarked slow field is optional, so the rule covers any failures of the slow sources.
pub proof fn slow_losses_are_optional(
  lost: [Lookup],
  selections: [Selection],
  id: Str,
  healthy: Known,
) {
  require not has_quick(lost), marks_only_quick(selections)
  claim loses_only_optional(lost, selections, id, healthy)

  prove every selection in selections {
    every inner in ids_in(selection, id, healthy) {
      loses_only_optional(lost, selection.children, inner, healthy)
    }
  } by {
    slow_losses_are_optional(lost, selection.children, inner, healthy)
  }
}

proof fn required_fields_fail_quickly(selection: Selection, owner_id: Str, known: Known) {
  require if selection.is_quick() {
    awaits_only_quick(selection.children)
  } else {
    not selection.is_marked
  }

  claim if not selection.is_optional()
      and field_value(selection, owner_id, known) is :failed(source) {
    source.is_quick
  }
}
