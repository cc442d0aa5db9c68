part of resolve

proof fn field_has_marked_values(selection: Selection, owner_id: Str, known: Known) {
  claim has_marked_values(field_value(selection, owner_id, known), selection.children)
  claim not (selection.is_marked and field_value(selection, owner_id, known) is :null)

  outcome = known.get(lookup_for(selection, owner_id)) else return
  match read_field(selection.field, selection.id, outcome) {
    :leaf(_) => {}
    :one(id) => marked_fields_have_values(selection.children, id, known)
    :many(ids) => {
      page = page_of(selection, matches_of(selection.search, ids, known))
      items_have_marked_values(selection.children, page, known)
    }
  }
}

proof fn items_have_marked_values(selections: [Selection], ids: [Text], known: Known) {
  require selections.size <= Size.max_items()
  claim every item in item_values(selections, ids, known) { has_marked_values(item, selections) }

  last = ids.last() else return
  items_have_marked_values(selections, ids[..ids.size - 1], known)
  marked_fields_have_values(selections, last, known)
}
