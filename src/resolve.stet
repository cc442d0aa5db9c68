// Works out as much of an answer as the lookups so far allow, and which lookups come next.
part matching
part matching_rules
part resolve_rules
part lookup_rules
part failure_rules
part mark_rules
part proofs/matching
part proofs/resolve
part proofs/failures
part proofs/marks
part proofs/ending

import ./cost { field_cost, object_cost }
import ./lookups { Datum, Lookup, Outcome }
import ./query { Selection, awaits_only_quick }
import ./schema { Field, Source }
import ./search { Order, Search, SortKey }
import ./value {
  Value, grows_into, has_marked_values, has_quick_fields, is_present, is_whole, value_count,
}

pub type Known = Map<Lookup, Outcome>

// Returns the selected fields of an object. It's pending until all its awaited fields are known,
// and fails if a required or marked one does.
//
// Each lookup that it lacks is added to `awaited` if it's for one of those fields, at any depth, or
// to `deferred` if it's for a field that can be sent as pending, or for anything inside that.
pub fn resolve_object(
  selections: [Selection],
  id: Str,
  known: Known,
  edit awaited: List<Lookup>,
  edit deferred: List<Lookup>,
) -> Value {
  claim result == object_value(selections, id, known)
  claim value_count(result) <= object_cost(selections)
  claim (old awaited).is_prefix_of(awaited) and (old deferred).is_prefix_of(deferred)
  claim if result is :pending { awaited.size > (old awaited).size }
  claim is_whole(result) or awaited.size > (old awaited).size or deferred.size > (old deferred).size
  claim if result is :pending and awaits_only_quick(selections) { has_quick(awaited) }
  claim result is :pending or has_quick_fields(result, selections)
  claim if knows_none(known, old awaited) and knows_none(known, old deferred) {
    knows_none(known, awaited) and knows_none(known, deferred)
  }

  claim adds_only(awaited, old awaited, reached(selections, id, known))
  claim adds_only(deferred, old deferred, reached(selections, id, known))
  claim if known.is_empty() and selections.first() is some(first) and first.field.source.is_quick {
    has_quick(awaited) or has_quick(deferred)
  }

  (awaited_start, deferred_start) = (awaited.size, deferred.size)
  var members = List<Value>(), obstacle: Value? = none
  for at, selection in selections {
    invariant members == selections[..at].map(each => field_value(each, id, known))
    invariant adds_only(awaited, old awaited, reached(selections[..at], id, known))

    // The same holds for the lookups that are deferred.
    invariant adds_only(deferred, old deferred, reached(selections[..at], id, known))
    invariant if known.is_empty() and at > 0 and selections[0].field.source.is_quick {
      (has_quick(awaited) or has_quick(deferred)) and obstacle is some(:pending) | none
    }

    invariant members.sum(each => value_count(each))
      <= selections[..at].sum(each => field_cost(each))
    invariant if obstacle is some(value) {
      any first in 0..at {
        value == members[first]
          and is_obstacle(selections[first], value)
          and every n in 0..first { not is_obstacle(selections[n], members[n]) }
      }
    } else {
      every n in 0..at { not is_obstacle(selections[n], members[n]) }
    }

    member = if selection.is_awaited() {
      resolve_field(selection, id, known, edit awaited, edit deferred)
    } else {
      // The object waits for nothing in this field, so all that it lacks is deferred.
      var inner = List<Lookup>()
      value = resolve_field(selection, id, known, edit deferred, edit inner)
      deferred.append(inner)
      value
    }

    if obstacle is none and holds_back(selection, member) { obstacle = member }
    members.push(member)
  }

  // Nobody will see the other fields of an object that has failed.
  if obstacle is some(value) and value.is_error() {
    awaited.truncate(awaited_start)
    deferred.truncate(deferred_start)
  }

  obstacle else :group(:object, members)
}

// Whether a field's value keeps its object from being shown.
fn holds_back(selection: Selection, member: Value) -> Bool {
  match member {
    :pending => selection.is_awaited()
    :failed(_) | :over_scan | :missing => not selection.is_optional()
    :null | :text(_) | :number(_) | :bool(_) | :group(_, _) => false
  }
}

fn resolve_field(
  selection: Selection,
  owner_id: Str,
  known: Known,
  edit awaited: List<Lookup>,
  edit deferred: List<Lookup>,
) -> Value {
  claim result == field_value(selection, owner_id, known)
  claim value_count(result) <= field_cost(selection)
  claim (old awaited).is_prefix_of(awaited) and (old deferred).is_prefix_of(deferred)
  claim if result is :pending { awaited.size > (old awaited).size }
  claim is_whole(result) or awaited.size > (old awaited).size or deferred.size > (old deferred).size
  claim if result is :pending and selection.is_quick() and awaits_only_quick(selection.children) {
    has_quick(awaited)
  }

  claim if known.is_empty() and selection.field.source.is_quick { has_quick(awaited) }
  claim result is :pending or has_quick_fields(result, selection.children)
  claim if knows_none(known, old awaited) and knows_none(known, old deferred) {
    knows_none(known, awaited) and knows_none(known, deferred)
  }

  claim adds_only(awaited, old awaited, field_reached(selection, owner_id, known))
  claim adds_only(deferred, old deferred, field_reached(selection, owner_id, known))

  lookup = lookup_for(selection, owner_id)
  outcome = known.get(lookup) else {
    awaited.push(lookup)
    return :pending
  }

  match read_field(selection.field, selection.id, outcome) {
    :leaf(:null) if selection.is_marked => :missing
    :leaf(value) => value
    :one(id) => resolve_object(selection.children, id, known, edit awaited, edit deferred)
    :many(ids) if selection.search.is_empty() =>
      resolve_matches(selection, ids, known, edit awaited, edit deferred)
    :many(ids) => match find_matches(selection.search, ids, known, edit awaited) {
      :all(matches) => resolve_matches(selection, matches, known, edit awaited, edit deferred)
      :instead(value) => value
    }
  }
}

// Returns their number, or the selected page of them.
fn resolve_matches(
  selection: Selection,
  matches: [Text],
  known: Known,
  edit awaited: List<Lookup>,
  edit deferred: List<Lookup>,
) -> Value {
  require selection.field.shape is :many(_) | :count
  claim result == matches_value(selection, matches, known)
  claim value_count(result) <= field_cost(selection)
  claim (old awaited).is_prefix_of(awaited) and (old deferred).is_prefix_of(deferred)
  claim if result is :pending { awaited.size > (old awaited).size }
  claim is_whole(result) or awaited.size > (old awaited).size or deferred.size > (old deferred).size
  claim if result is :pending and awaits_only_quick(selection.children) { has_quick(awaited) }
  claim result is :pending or has_quick_fields(result, selection.children)
  claim if knows_none(known, old awaited) and knows_none(known, old deferred) {
    knows_none(known, awaited) and knows_none(known, deferred)
  }

  claim adds_only(
    awaited,
    old awaited,
    items_reached(selection.children, page_of(selection, matches), known),
  )
  claim adds_only(
    deferred,
    old deferred,
    items_reached(selection.children, page_of(selection, matches), known),
  )

  if selection.field.shape is :count { return :number(matches.size) }
  page = matches[min(selection.skip, matches.size)..].first_items(selection.first)
  resolve_list(selection.children, page, known, edit awaited, edit deferred)
}

// A list is pending while any item is. An item that fails stays in its place.
fn resolve_list(
  selections: [Selection],
  ids: [Text],
  known: Known,
  edit awaited: List<Lookup>,
  edit deferred: List<Lookup>,
) -> Value {
  claim result == list_of(item_values(selections, ids, known))
  claim value_count(result) <= 1 + ids.size * object_cost(selections)
  claim (old awaited).is_prefix_of(awaited) and (old deferred).is_prefix_of(deferred)
  claim if result is :pending { awaited.size > (old awaited).size }
  claim is_whole(result) or awaited.size > (old awaited).size or deferred.size > (old deferred).size
  claim if result is :pending and awaits_only_quick(selections) { has_quick(awaited) }
  claim result is :pending or has_quick_fields(result, selections)
  claim if knows_none(known, old awaited) and knows_none(known, old deferred) {
    knows_none(known, awaited) and knows_none(known, deferred)
  }

  claim adds_only(awaited, old awaited, items_reached(selections, ids, known))
  claim adds_only(deferred, old deferred, items_reached(selections, ids, known))

  var items = List<Value>()
  for at, id in ids {
    invariant items == item_values(selections, ids[..at], known)
    invariant adds_only(awaited, old awaited, items_reached(selections, ids[..at], known))

    // The same holds for the lookups that are deferred.
    invariant adds_only(deferred, old deferred, items_reached(selections, ids[..at], known))
    invariant items.sum(each => value_count(each)) <= at * object_cost(selections)

    items.push(resolve_object(selections, id, known, edit awaited, edit deferred))
  }

  if items.any(item => item is :pending) { :pending } else { :group(:list, items) }
}

// A field with an `id` looks up the object that it names, and any other field looks up its owner.
fn lookup_for(selection: Selection, owner_id: Str) -> Lookup {
  field = selection.field
  if field.shape is :by_id(kind) and selection.id is some(id) {
    return Lookup { source: field.source, kind, id }
  }

  Lookup { source: field.source, kind: field.owner, id: owner_id }
}

// What one lookup says about a field: its whole value, or the ids of all the objects for it.
type Reading = leaf(Value) | one(Text) | many([Text])

// `named` is the field's `id`, if it has one.
fn read_field(field: Field, named: Text?, outcome: Outcome) -> Reading {
  absent = if field.is_optional { Value.null } else { Value.failed(field.source) }
  record = match outcome {
    :found(found) => found
    :not_found => return :leaf(absent)
    :failed => return :leaf(:failed(field.source))
  }

  if field.shape is :by_id(_) and named is some(id) { return :one(id) }
  datum = record.value.get(field.stored_as()) else return :leaf(absent)
  match datum {
    :text(text) if field.shape is :text => :leaf(:text(text))
    :number(number) if field.shape is :number => :leaf(:number(number))
    :bool(truth) if field.shape is :bool => :leaf(:bool(truth))
    :link(id) if field.shape is :one(_) => :one(id)
    :links(ids) if field.shape is :many(_) | :count => :many(ids)
    else => :leaf(:failed(field.source))  // The source's answer has the wrong type.
  }
}
