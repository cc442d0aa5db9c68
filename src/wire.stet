// What a client reads, in terms that claims can use. None of this is built into the server.
import json
import ./query { Selection }
import ./value { Value }

pub spec type Json =
  | null
  | yes
  | number(Int)
  | text(Text)
  | list(List<Json>)
  | object(List<Text>, List<Json>)  // its keys, and a value for each

pub spec fn written(doc: Json) -> [u8] {
  match doc {
    :null => "null".bytes
    :yes => "true".bytes
    :number(number) => signed_decimal(number)
    :text(text) => json.quoted(text)
    :list(items) => "[" + items_written(items) + "]"
    :object(keys, members) => "\{" + members_written(keys, members) + "}"
  }
}

pub spec fn items_written(items: [Json]) -> [u8] {
  last = items.last() else return []
  at = items.size - 1
  items_written(items[..at]) + comma_before(at) + written(last)
}

pub spec fn members_written(keys: [Text], members: [Json]) -> [u8] {
  last = members.last() else return []
  at = members.size - 1
  key = keys.get(at) else return []
  members_written(keys, members[..at]) + comma_before(at) + json.quoted(key) + ":" + written(last)
}

spec fn comma_before(at: Int) -> [u8] {
  if at > 0 { ",".bytes } else { [] }
}

pub spec fn pending_mark() -> Json { :object(["$pending"], [:yes]) }

// How a value looks to a client. `selections` gives the keys of the object, or of each in the list.
pub spec fn shown(value: Value, selections: [Selection]) -> Json {
  match value {
    :pending => pending_mark()
    :failed(source) => :object(["$error"], [:text(source.name)])
    :null => :null
    :text(text) => :text(text)
    :number(number) => :number(number)
    :group(:list, items) => :list(items_shown(items, selections))
    :group(:object, members) => :object(keys_of(selections), members_shown(members, selections))
  }
}

pub spec fn items_shown(items: [Value], selections: [Selection]) -> [Json] {
  claim result.size == items.size

  last = items.last() else return []
  items_shown(items[..items.size - 1], selections) + [shown(last, selections)]
}

pub spec fn members_shown(members: [Value], selections: [Selection]) -> [Json] {
  claim result.size == members.size

  last = members.last() else return []
  at = members.size - 1
  members_shown(members[..at], selections) + [shown(last, children_at(selections, at))]
}

pub spec fn keys_of(selections: [Selection]) -> [Text] {
  selections.map(selection => selection.key)
}

pub spec fn children_at(selections: [Selection], at: Int) -> [Selection] {
  if 0 <= at < selections.size { selections[at].children } else { [] }
}
