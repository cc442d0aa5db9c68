// Works out as much of an answer as the lookups so far allow, and which lookups come next.
part proofs/resolve

import ./cost { field_cost, object_cost }
import ./lookups { Datum, Lookup, Outcome }
import ./query { Selection }
import ./value { Value, grows_into, is_whole, value_count }

pub type Known = Map<Lookup, Outcome>

// Whether `later` has all the lookups that `known` has, with the same outcomes.
pub spec fn agrees_with(known: Known, later: Known) -> Bool {
  every lookup: Lookup {
    if known.get(lookup) is some(outcome) {
      later.get(lookup) is some(same) and identical(outcome, same)
    }
  }
}

// The answer for one object, given these lookups. It's what resolve_object works out.
pub spec fn object_value(selections: [Selection], id: Str, known: Known) -> Value {
  require selections.size <= Size.max_items()

  object_of(selections, selections.map(selection => field_value(selection, id, known)))
}

pub spec fn field_value(selection: Selection, owner_id: Str, known: Known) -> Value {
  outcome = known.get(lookup_for(selection, owner_id)) else return :pending
  match read_field(selection, outcome) {
    :leaf(value) => value
    :one(id) => object_value(selection.children, id, known)
    :many(ids) => list_of(item_values(selection.children, ids, known))
  }
}

pub spec fn item_values(selections: [Selection], ids: [Text], known: Known) -> [Value] {
  require selections.size <= Size.max_items()
  claim result.size == ids.size

  last = ids.last() else return []
  item_values(selections, ids[..ids.size - 1], known) + [object_value(selections, last, known)]
}

pub spec fn object_of(selections: [Selection], members: [Value]) -> Value {
  require members.size == selections.size <= Size.max_items()

  at = range_list(0, selections.size).find_where(at => is_obstacle(selections[at], members[at]))
  if at is some(first) { members[first] } else { :group(:object, members) }
}

pub spec fn is_obstacle(selection: Selection, member: Value) -> Bool {
  (member is :pending and selection.field.source.is_quick)
    or (member is :failed(_) and not selection.field.is_optional)
}

pub spec fn list_of(items: [Value]) -> Value {
  require items.size <= Size.max_items()

  if any item in items { item is :pending } { :pending } else { :group(:list, items) }
}

// Once its quick fields are in, an object is shown unless a required field has failed. Each field
// then has its own value, whatever has become of the optional ones beside it.
pub proof fn optional_failures_stay_in_place(selections: [Selection], id: Str, known: Known) {
  require selections.size <= Size.max_items()
  require every selection in selections {
    match field_value(selection, id, known) {
      :pending => not selection.field.source.is_quick
      :failed(_) => selection.field.is_optional
      else => true
    }
  }

  claim object_value(selections, id, known) is :group(:object, members)
    and members.size == selections.size
    and every at in 0..members.size { members[at] == field_value(selections[at], id, known) }
}

// However the slow sources fail, at any depth, they never cost the client an object.
pub proof fn slow_sources_spoil_no_object(selections: [Selection], id: Str, known: Known) {
  require selections.size <= Size.max_items()
  claim if object_value(selections, id, known) is :failed(source) { source.is_quick }

  prove every selection in selections {
    if not selection.field.is_optional and field_value(selection, id, known) is :failed(source) {
      source.is_quick
    }
  } by {
    required_fields_fail_quickly(selection, id, known)
  }
}

pub spec fn has_quick(wanted: [Lookup]) -> Bool {
  any lookup in wanted { lookup.source.is_quick }
}

// Returns the selected fields of an object, and adds the lookups that they lack to `wanted`. The
// object is pending until all its quick fields are known, and fails if a required one does.
pub fn resolve_object(
  selections: [Selection],
  id: Str,
  known: Known,
  edit wanted: List<Lookup>,
) -> Value {
  claim result == object_value(selections, id, known)
  claim value_count(result) <= object_cost(selections)
  claim (old wanted).is_prefix_of(wanted)
  claim is_whole(result) or wanted.size > (old wanted).size
  claim if result is :pending { has_quick(wanted) }

  start = wanted.size
  var members = List<Value>(), obstacle: Value? = none
  for at, selection in selections {
    invariant members == selections[..at].map(each => field_value(each, id, known))
    invariant members.sum(each => value_count(each))
      <= selections[..at].sum(each => field_cost(each))
    invariant (old wanted).is_prefix_of(wanted)
    invariant wanted.size > start or every member in members { is_whole(member) }
    invariant if obstacle is some(:pending) { has_quick(wanted) }
    invariant if obstacle is some(value) {
      any first in 0..at {
        value == members[first]
          and is_obstacle(selections[first], value)
          and every n in 0..first { not is_obstacle(selections[n], members[n]) }
      }
    } else {
      every n in 0..at { not is_obstacle(selections[n], members[n]) }
    }

    member = resolve_field(selection, id, known, edit wanted)
    if obstacle is none and holds_back(selection, member) { obstacle = member }
    members.push(member)
  }

  // Nobody will see the other fields of an object that has failed.
  if obstacle is some(:failed(_)) { wanted.truncate(start) }
  obstacle else :group(:object, members)
}

// Whether a field's value keeps its object from being shown.
fn holds_back(selection: Selection, member: Value) -> Bool {
  match member {
    :pending => selection.field.source.is_quick
    :failed(_) => not selection.field.is_optional
    :null | :text(_) | :number(_) | :group(_, _) => false
  }
}

fn resolve_field(
  selection: Selection,
  owner_id: Str,
  known: Known,
  edit wanted: List<Lookup>,
) -> Value {
  claim result == field_value(selection, owner_id, known)
  claim value_count(result) <= field_cost(selection)
  claim (old wanted).is_prefix_of(wanted)
  claim is_whole(result) or wanted.size > (old wanted).size
  claim if result is :pending and selection.field.source.is_quick { has_quick(wanted) }

  lookup = lookup_for(selection, owner_id)
  outcome = known.get(lookup) else {
    wanted.push(lookup)
    return :pending
  }

  match read_field(selection, outcome) {
    :leaf(value) => value
    :one(id) => resolve_object(selection.children, id, known, edit wanted)
    :many(ids) => resolve_list(selection.children, ids, known, edit wanted)
  }
}

// A list is pending while any item is. An item that fails stays in its place.
fn resolve_list(
  selections: [Selection],
  ids: [Text],
  known: Known,
  edit wanted: List<Lookup>,
) -> Value {
  claim result == list_of(item_values(selections, ids, known))
  claim value_count(result) <= 1 + ids.size * object_cost(selections)
  claim (old wanted).is_prefix_of(wanted)
  claim is_whole(result) or wanted.size > (old wanted).size
  claim if result is :pending { has_quick(wanted) }

  var items = List<Value>()
  for at, id in ids {
    invariant items == item_values(selections, ids[..at], known)
    invariant has_quick(wanted) or every item in items { item is not :pending }
    invariant items.sum(each => value_count(each)) <= at * object_cost(selections)
    invariant (old wanted).is_prefix_of(wanted)
    invariant wanted.size > (old wanted).size or every item in items { is_whole(item) }

    items.push(resolve_object(selections, id, known, edit wanted))
  }

  if items.any(item => item is :pending) { :pending } else { :group(:list, items) }
}

// A field with an `id` looks up the object that it names, and any other field looks up its owner.
fn lookup_for(selection: Selection, owner_id: Str) -> Lookup {
  field = selection.field
  if field.shape is :by_id(kind) and selection.id is some(id) {
    return Lookup { source: field.source, kind, id }
  }

  Lookup { source: field.source, kind: field.owner, id: owner_id }
}

// What one lookup says about a field: its whole value, or the ids of the objects in it.
type Reading = leaf(Value) | one(Text) | many(List<Text>)

fn read_field(selection: Selection, outcome: Outcome) -> Reading {
  field = selection.field
  absent = if field.is_optional { Value.null } else { Value.failed(field.source) }
  record = match outcome {
    :found(found) => found
    :missing => return :leaf(absent)
    :failed => return :leaf(:failed(field.source))
  }

  if field.shape is :by_id(_) and selection.id is some(id) { return :one(id) }
  datum = record.value.get(field) else return :leaf(absent)
  match datum {
    :text(text) if field.shape is :text => :leaf(:text(text))
    :number(number) if field.shape is :number => :leaf(:number(number))
    :link(id) if field.shape is :one(_) => :one(id)
    :links(ids) if field.shape is :many(_) =>
      :many(copy ids[min(selection.skip, ids.size)..].first_items(selection.first))
    else => :leaf(:failed(field.source))  // The source's answer has the wrong type.
  }
}
