// What a client does with a query's replies, in terms that claims can use. It has only their JSON,
// and knows nothing of the selections. None of this is built into the server.
part proofs/client

import ./patch { Patch, applied, filled }
import ./query { Selection, fits_schema }
import ./schema { Kind }
import ./value { Value, grows_into, has_quick_fields }
import ./wire { Json, Reply, pending_mark, shown }

// The page after one reply. It's none if the path doesn't lead to a pending mark, as when a patch
// comes before its parent, or would overwrite something.
pub spec fn patched(page: Json, path: [Json], data: Json) -> Json? {
  if path.is_empty() {
    return if page == pending_mark() { data } else { none }
  }

  match (page, path[0]) {
    (:list(items), :number(at)) if 0 <= at < items.size =>
      :list(items.with_item_at(at, try patched(items[at], path[1..], data)))
    (:object(keys, members), :text(key)) => {
      at = try keys.find(key)
      if at >= members.size { return none }
      :object(keys, members.with_item_at(at, try patched(members[at], path[1..], data)))
    }
    else => none
  }
}

// The page after all these replies, in order. It's none if any of them doesn't fit.
pub spec fn assembled(replies: [Reply]) -> Json? {
  last = replies.last() else return pending_mark()
  patched(try assembled(replies[..replies.size - 1]), last.path, last.data)
}

spec data Transcript { replies: List<Reply> }

// Whether these bytes are whole replies with this id, which all fit, and add up to this page.
pub spec fn builds(received: [u8], id: Str, page: Json) -> Bool {
  any sent: Transcript {
    received == wire.lines(id, sent.replies) and assembled(sent.replies) == some(page)
  }
}
