// What a mark promises, and what it leaves alone.
part of resolve

// However much is known, each object in the answer has a value in each of its marked fields.
pub proof fn marked_fields_have_values(selections: [Selection], id: Str, known: Known) {
  require selections.size <= Size.max_items()
  claim has_marked_values(object_value(selections, id, known), selections)

  prove every selection in selections {
    has_marked_values(field_value(selection, id, known), selection.children)
      and not (selection.is_marked and field_value(selection, id, known) is :null)
  } by {
    field_has_marked_values(selection, id, known)
  }
}

// Whether `plain` is `marked` with all its marks taken out.
pub spec fn unmarks(plain: [Selection], marked: [Selection]) -> Bool {
  plain.size == marked.size and every at in 0..plain.size { field_unmarks(plain[at], marked[at]) }
}

spec fn field_unmarks(plain: Selection, marked: Selection) -> Bool {
  not plain.is_marked
    and plain.key == marked.key
    and plain.field == marked.field
    and plain.id == marked.id
    and plain.first == marked.first
    and plain.skip == marked.skip
    and plain.search == marked.search
    and unmarks(plain.children, marked.children)
}

// Whether each marked field would have a value without any marks, in this object and those inside
// it. A field that's required anyway needn't have one.
pub spec fn meets_marks(plain: [Selection], marked: [Selection], id: Str, known: Known) -> Bool {
  plain.size == marked.size and every at in 0..plain.size {
    (not marked[at].is_marked
        or not plain[at].is_optional()
        or is_present(field_value(plain[at], id, known)))
      and every inner in ids_in(plain[at], id, known) {
        meets_marks(plain[at].children, marked[at].children, inner, known)
      }
  }
}

pub proof fn marks_cost_nothing(plain: [Selection], marked: [Selection]) {
  require unmarks(plain, marked)
  claim object_cost(plain) == object_cost(marked)

  if plain.is_empty() { return }
  at = plain.size - 1
  marks_cost_nothing(plain[..at], marked[..at])
  marks_cost_nothing(plain[at].children, marked[at].children)
}
