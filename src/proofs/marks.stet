part of resolve

proof fn field_has_marked_values(selection: Selection, owner_id: Str, known: Known) {
  claim has_marked_values(field_value(selection, owner_id, known), selection.children)
  claim not (selection.is_marked and field_value(selection, owner_id, known) is :null)

  outcome = known.get(lookup_for(selection, owner_id)) else return
  match read_field(selection.field, selection.id, outcome) {
    :leaf(_) => {}
    :one(id) => marked_fields_have_values(selection.children, id, known)
    :many(ids) => {
      page = page_of(selection, matches_of(selection.search, ids, known))
      items_have_marked_values(selection.children, page, known)
    }
  }
}

proof fn items_have_marked_values(selections: [Selection], ids: [Text], known: Known) {
  require selections.size <= Size.max_items()
  claim every item in item_values(selections, ids, known) { has_marked_values(item, selections) }

  last = ids.last() else return
  items_have_marked_values(selections, ids[..ids.size - 1], known)
  marked_fields_have_values(selections, last, known)
}

pub proof fn object_ignores_met_marks(
  plain: [Selection],
  marked: [Selection],
  id: Str,
  known: Known,
) {
  require plain.size <= Size.max_items(),
    unmarks(plain, marked),
    meets_marks(plain, marked, id, known)
  claim object_value(plain, id, known) == object_value(marked, id, known)

  prove every at in 0..plain.size {
    field_value(plain[at], id, known) == field_value(marked[at], id, known)
      and is_obstacle(plain[at], field_value(plain[at], id, known))
        == is_obstacle(marked[at], field_value(plain[at], id, known))
  } by {
    field_ignores_met_marks(plain[at], marked[at], id, known)
  }

  members = plain.map(each => field_value(each, id, known))
  prove members == marked.map(each => field_value(each, id, known))
}

proof fn field_ignores_met_marks(plain: Selection, marked: Selection, owner_id: Str, known: Known) {
  require field_unmarks(plain, marked)
  require not marked.is_marked
    or not plain.is_optional()
    or is_present(field_value(plain, owner_id, known))
  require every inner in ids_in(plain, owner_id, known) {
    meets_marks(plain.children, marked.children, inner, known)
  }

  claim field_value(plain, owner_id, known) == field_value(marked, owner_id, known)
  claim is_obstacle(plain, field_value(plain, owner_id, known))
    == is_obstacle(marked, field_value(plain, owner_id, known))

  prove lookup_for(plain, owner_id) == needed_by(plain, owner_id)
  prove lookup_for(plain, owner_id) == lookup_for(marked, owner_id)

  outcome = known.get(lookup_for(plain, owner_id)) else return
  match read_field(plain.field, plain.id, outcome) {
    :leaf(_) => {}
    :one(id) => {
      prove ids_in(plain, owner_id, known) == [id]
      object_ignores_met_marks(plain.children, marked.children, id, known)
    }
    :many(listed) => {
      if search_obstacle(plain.search, listed, known) is not none { return }
      ids = page_of(plain, matches_of(plain.search, listed, known))
      prove ids == page_of(marked, matches_of(marked.search, listed, known))
      prove ids_in(plain, owner_id, known) == ids
      items_ignore_met_marks(plain.children, marked.children, ids, known)
    }
  }
}

proof fn items_ignore_met_marks(
  plain: [Selection],
  marked: [Selection],
  ids: [Text],
  known: Known,
) {
  require plain.size <= Size.max_items(), unmarks(plain, marked)
  require every id in ids { meets_marks(plain, marked, id, known) }
  claim item_values(plain, ids, known) == item_values(marked, ids, known)

  last = ids.last() else return
  items_ignore_met_marks(plain, marked, ids[..ids.size - 1], known)
  object_ignores_met_marks(plain, marked, last, known)
}
