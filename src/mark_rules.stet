// What a mark promises, and what it leaves alone.
part of resolve

// However much is known, each object in the answer has a value in each of its marked fields.
pub proof fn marked_fields_have_values(selections: [Selection], id: Str, known: Known) {
  require selections.size <= Size.max_items()
  claim has_marked_values(object_value(selections, id, known), selections)

  prove every selection in selections {
    has_marked_values(field_value(selection, id, known), selection.children)
      and not (selection.is_marked and field_value(selection, id, known) is :null)
  } by {
    field_has_marked_values(selection, id, known)
  }
}
