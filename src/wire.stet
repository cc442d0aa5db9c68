// What a client reads, in terms that claims can use. None of this is built into the server.
import json
import ./patch { Patch }
import ./query { Selection }
import ./value { Layout, Value }

pub spec type Json =
  | null
  | bool(Bool)
  | number(Int)
  | text(Text)
  | list(List<Json>)
  | object(List<Text>, List<Json>)  // its keys, and a value for each

pub spec fn written(doc: Json) -> [u8] {
  match doc {
    :null => "null".bytes
    :bool(truth) => if truth { "true".bytes } else { "false".bytes }
    :number(number) => signed_decimal(number)
    :text(text) => json.quoted(text)
    :list(items) => "[" + items_written(items) + "]"
    :object(keys, members) => "\{" + members_written(keys, members) + "}"
  }
}

pub spec fn items_written(items: [Json]) -> [u8] {
  last = items.last() else return []
  at = items.size - 1
  items_written(items[..at]) + comma_before(at) + written(last)
}

pub spec fn members_written(keys: [Text], members: [Json]) -> [u8] {
  last = members.last() else return []
  at = members.size - 1
  key = keys.get(at) else return []
  members_written(keys, members[..at]) + comma_before(at) + json.quoted(key) + ":" + written(last)
}

spec fn comma_before(at: Int) -> [u8] {
  if at > 0 { ",".bytes } else { [] }
}

pub spec fn pending_mark() -> Json { :object(["$pending"], [:bool(true)]) }

// How a value looks to a client. `selections` gives the keys of the object, or of each in the list.
pub spec fn shown(value: Value, selections: [Selection]) -> Json {
  match value {
    :pending => pending_mark()
    :failed(source) => :object(["$error"], [:text(source.name)])
    :over_scan => :object(["$error"], [:text("scan")])
    :missing => :object(["$error"], [:text("missing")])
    :null => :null
    :text(text) => :text(text)
    :number(number) => :number(number)
    :bool(truth) => :bool(truth)
    :group(:list, items) => :list(items_shown(items, selections))
    :group(:object, members) => :object(keys_of(selections), members_shown(members, selections))
  }
}

pub spec fn items_shown(items: [Value], selections: [Selection]) -> [Json] {
  claim result.size == items.size

  last = items.last() else return []
  items_shown(items[..items.size - 1], selections) + [shown(last, selections)]
}

pub spec fn members_shown(members: [Value], selections: [Selection]) -> [Json] {
  claim result.size == members.size

  last = members.last() else return []
  at = members.size - 1
  members_shown(members[..at], selections) + [shown(last, children_at(selections, at))]
}

pub spec fn keys_of(selections: [Selection]) -> [Text] {
  selections.map(selection => selection.key)
}

pub spec fn children_at(selections: [Selection], at: Int) -> [Selection] {
  if 0 <= at < selections.size { selections[at].children } else { [] }
}

// A `data` reply, whose path is empty, or a `patch`, whose path has keys and indexes.
pub spec data Reply { path: List<Json>, data: Json }

pub spec fn line(id: Str, reply: Reply) -> [u8] {
  doc: Json = if reply.path.is_empty() {
    :object(["id", "type", "data"], [:text(id), :text("data"), reply.data])
  } else {
    :object(
      ["id", "type", "path", "data"],
      [:text(id), :text("patch"), :list(reply.path), reply.data],
    )
  }

  written(doc) + "\n"
}

pub spec fn lines(id: Str, replies: [Reply]) -> [u8] {
  last = replies.last() else return []
  lines(id, replies[..replies.size - 1]) + line(id, last)
}

// The reply for a patch. `answer` is what it's a part of.
pub spec fn reply_for(patch: Patch, answer: Value, selections: [Selection]) -> Reply {
  Reply {
    path: steps_to(patch.path, answer, selections),
    data: shown(patch.value, fields_at(patch.path, answer, selections)),
  }
}

pub spec fn replies_for(patches: [Patch], answer: Value, selections: [Selection]) -> [Reply] {
  claim result.size == patches.size

  last = patches.last() else return []
  replies_for(patches[..patches.size - 1], answer, selections)
    + [reply_for(last, answer, selections)]
}

// A path of positions, as keys and indexes.
pub spec fn steps_to(path: [Int], answer: Value, selections: [Selection]) -> [Json] {
  at = path.first() else return []
  :group(layout, parts) = answer else return []
  part = parts.get(at) else return []
  step: Json = if layout is :object and 0 <= at < selections.size {
    :text(selections[at].key)
  } else {
    :number(at)
  }

  [step] + steps_to(path[1..], part, inner_fields(layout, selections, at))
}

// The selections for the objects at the end of a path.
pub spec fn fields_at(path: [Int], answer: Value, selections: [Selection]) -> [Selection] {
  at = path.first() else return selections
  :group(layout, parts) = answer else return []
  part = parts.get(at) else return []
  fields_at(path[1..], part, inner_fields(layout, selections, at))
}

pub spec fn inner_fields(layout: Layout, selections: [Selection], at: Int) -> [Selection] {
  if layout is :object { children_at(selections, at) } else { selections }
}
