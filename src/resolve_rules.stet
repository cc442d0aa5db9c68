// What an answer is, in terms that claims can use.
part of resolve

// Whether `later` has all the lookups that `known` has, with the same outcomes.
pub spec fn agrees_with(known: Known, later: Known) -> Bool {
  every lookup: Lookup {
    if known.get(lookup) is some(outcome) {
      later.get(lookup) is some(same) and identical(outcome, same)
    }
  }
}

// The answer for one object, given these lookups. It's what resolve_object works out.
pub spec fn object_value(selections: [Selection], id: Str, known: Known) -> Value {
  require selections.size <= Size.max_items()

  object_of(selections, selections.map(selection => field_value(selection, id, known)))
}

pub spec fn field_value(selection: Selection, owner_id: Str, known: Known) -> Value {
  outcome = known.get(lookup_for(selection, owner_id)) else return :pending
  match read_field(selection.field, selection.id, outcome) {
    :leaf(:null) if selection.is_marked => :missing
    :leaf(value) => value
    :one(id) => object_value(selection.children, id, known)
    :many(ids) => search_obstacle(selection.search, ids, known)
      else matches_value(selection, matches_of(selection.search, ids, known), known)
  }
}

pub spec fn item_values(selections: [Selection], ids: [Text], known: Known) -> [Value] {
  require selections.size <= Size.max_items()
  claim result.size == ids.size

  last = ids.last() else return []
  item_values(selections, ids[..ids.size - 1], known) + [object_value(selections, last, known)]
}

pub spec fn object_of(selections: [Selection], members: [Value]) -> Value {
  require members.size == selections.size <= Size.max_items()

  at = range_list(0, selections.size).find_where(at => is_obstacle(selections[at], members[at]))
  if at is some(first) { members[first] } else { :group(:object, members) }
}

pub spec fn is_obstacle(selection: Selection, member: Value) -> Bool {
  (member is :pending and selection.is_awaited())
    or (member.is_error() and not selection.is_optional())
}

pub spec fn list_of(items: [Value]) -> Value {
  require items.size <= Size.max_items()

  if any item in items { item is :pending } { :pending } else { :group(:list, items) }
}
