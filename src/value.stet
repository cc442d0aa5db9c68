// An answer, or as much of one as is known so far.
import json
import ./query { Selection }
import ./schema { Source }
import ./wire { shown, written }

pub type Layout = object | list

pub type Value =
  | pending
  | failed(Source)
  | over_scan  // The list has more products than its search may examine.
  | missing    // A marked field is null.
  | null
  | text(Text)
  | number(Int)
  | bool(Bool)
  | group(Layout, List<Value>)  // An object has a value for each of its selections, in order.

pub fn Value.is_error(self) -> Bool { self is :failed(_) | :over_scan | :missing }

pub spec fn value_count(value: Value) -> Int {
  claim result >= 1

  if value is :group(_, parts) { 1 + parts.sum(part => value_count(part)) } else { 1 }
}

pub spec fn is_whole(value: Value) -> Bool {
  match value {
    :pending => false
    :group(_, parts) => every part in parts { is_whole(part) }
    else => true
  }
}

// Whether each object in the value has all its selected fields, and only slow ones are pending.
pub spec fn has_quick_fields(value: Value, selections: [Selection]) -> Bool {
  match value {
    :pending => false
    :group(:list, items) => every item in items { has_quick_fields(item, selections) }
    :group(:object, members) => members.size == selections.size and every at in 0..members.size {
      (members[at] is :pending and not selections[at].is_quick())
        or has_quick_fields(members[at], selections[at].children)
    }
    else => true
  }
}

// Whether it's neither pending, null nor an error.
pub spec fn is_present(value: Value) -> Bool {
  value is :text(_) | :number(_) | :bool(_) | :group(_, _)
}

// Whether each object in the value, at any depth, has a value in each of its marked fields.
pub spec fn has_marked_values(value: Value, selections: [Selection]) -> Bool {
  match value {
    :group(:list, items) => every item in items { has_marked_values(item, selections) }
    :group(:object, members) => members.size == selections.size and every at in 0..members.size {
      (is_present(members[at]) or not selections[at].is_marked)
        and has_marked_values(members[at], selections[at].children)
    }
    else => true
  }
}

// Whether `after` is `before` with some of its pending places filled in, and no other change.
pub spec fn grows_into(before: Value, after: Value) -> Bool {
  match before {
    :pending => true
    :group(layout, earlier) => after is :group(new_layout, later)
      and layout == new_layout
      and earlier.size == later.size
      and every at in 0..earlier.size { grows_into(earlier[at], later[at]) }
    else => before == after
  }
}

pub proof fn whole_is_final(before: Value, after: Value) {
  require is_whole(before), grows_into(before, after)
  claim before == after

  if before is :group(_, earlier) and after is :group(_, later) {
    prove every at in 0..earlier.size { earlier[at] == later[at] } by {
      whole_is_final(earlier[at], later[at])
    }
  }
}

// `selections` gives the keys of the object, or of each one in the list.
pub fn Value.write(self, selections: [Selection], edit out: json.Encoder) {
  claim out.text == (old out).text_with_comma_if_needed() + written(shown(self, selections))
  claim out.comma_is_due

  match self {
    :pending => {
      out.open_object()
      out.add_name("$pending")
      out.add_bool(true)
      out.close_object()
    }
    :failed(source) => write_error(source.name, edit out)
    :over_scan => write_error("scan", edit out)
    :missing => write_error("missing", edit out)
    :null => out.add_null()
    :text(text) => out.add_text(text)
    :number(number) => out.add_int(number)
    :bool(truth) => out.add_bool(truth)
    :group(:list, items) => {
      out.open_list()
      spec start = out.text
      for at, item in items {
        invariant out.text == start + wire.items_written(wire.items_shown(items[..at], selections))
        invariant out.comma_is_due == (at > 0)

        item.write(selections, edit out)
      }

      out.close_list()
    }
    :group(:object, members) => {
      out.open_object()
      spec start = out.text
      for at, member in members {
        invariant out.text
          == start + wire.members_written(
            wire.keys_of(selections),
            wire.members_shown(members[..at], selections),
          )
        invariant out.comma_is_due == (at > 0)

        out.add_name(selections[at].key)
        member.write(selections[at].children, edit out)
      }

      out.close_object()
    }
  }
}

fn write_error(cause: Str, edit out: json.Encoder) {
  out.open_object()
  out.add_name("$error")
  out.add_text(cause)
  out.close_object()
}
