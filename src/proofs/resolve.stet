part of resolve

// Learning more only ever fills in what was pending.
pub proof fn object_only_grows(selections: [Selection], id: Str, known: Known, later: Known) {
  require selections.size <= Size.max_items(), agrees_with(known, later)
  claim grows_into(object_value(selections, id, known), object_value(selections, id, later))

  prove every selection in selections {
    grows_into(field_value(selection, id, known), field_value(selection, id, later))
  } by {
    field_only_grows(selection, id, known, later)
  }

  object_grows_with_members(
    selections,
    selections.map(each => field_value(each, id, known)),
    selections.map(each => field_value(each, id, later)),
  )
}

proof fn object_grows_with_members(selections: [Selection], earlier: [Value], later: [Value]) {
  require earlier.size == later.size == selections.size, selections.size <= Size.max_items()
  require every at in 0..selections.size { grows_into(earlier[at], later[at]) }
  claim grows_into(object_of(selections, earlier), object_of(selections, later))
}

proof fn field_only_grows(selection: Selection, owner_id: Str, known: Known, later: Known) {
  require agrees_with(known, later)
  claim grows_into(field_value(selection, owner_id, known), field_value(selection, owner_id, later))

  outcome = known.get(lookup_for(selection, owner_id)) else return
  match read_field(selection.field, selection.id, outcome) {
    :leaf(_) => {}
    :one(id) => object_only_grows(selection.children, id, known, later)
    :many(ids) => {
      search_only_grows(selection.search, ids, known, later)
      page = page_of(selection, matches_of(selection.search, ids, known))
      items_only_grow(selection.children, page, known, later)
    }
  }
}

proof fn items_only_grow(selections: [Selection], ids: [Text], known: Known, later: Known) {
  require selections.size <= Size.max_items(), agrees_with(known, later)
  claim every at in 0..ids.size {
    grows_into(item_values(selections, ids, known)[at], item_values(selections, ids, later)[at])
  }

  last = ids.last() else return
  items_only_grow(selections, ids[..ids.size - 1], known, later)
  object_only_grows(selections, last, known, later)
}

proof fn item_is_object(selections: [Selection], ids: [Text], known: Known, at: Int) {
  require selections.size <= Size.max_items(), 0 <= at < ids.size
  claim item_values(selections, ids, known)[at] == object_value(selections, ids[at], known)

  if at < ids.size - 1 { item_is_object(selections, ids[..ids.size - 1], known, at) }
}
