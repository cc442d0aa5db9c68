part of client

// Whether each object in the value has a member for each selection, and no two with one key.
pub spec fn has_distinct_keys(value: Value, selections: [Selection]) -> Bool {
  :group(layout, parts) = value else return true
  (layout is :list or (parts.size == selections.size and selections.all_distinct(each => each.key)))
    and every at in 0..parts.size {
      has_distinct_keys(parts[at], wire.inner_fields(layout, selections, at))
    }
}

pub proof fn answers_have_distinct_keys(value: Value, selections: [Selection], owner: Kind) {
  require selections.is_empty() or fits_schema(selections, owner)
  require value is :pending or has_quick_fields(value, selections)
  claim has_distinct_keys(value, selections)

  :group(layout, parts) = value else return
  prove every at in 0..parts.size {
    has_distinct_keys(parts[at], wire.inner_fields(layout, selections, at))
  } by {
    if layout is :list {
      answers_have_distinct_keys(parts[at], selections, owner)
    } else {
      kind = selections[at].field.shape.kind() else owner
      answers_have_distinct_keys(parts[at], selections[at].children, kind)
    }
  }
}

pub proof fn nothing_builds_pending(id: Str) { claim builds([], id, pending_mark()) }

pub proof fn data_builds(id: Str, page: Json) {
  claim builds(wire.line(id, Reply { path: [], data: page }), id, page)

  transcript_builds(Transcript { replies: [Reply { path: [], data: page }] }, id, page)
}

// The lines for some patches bring a client from one state of the answer to the next.
pub proof fn patches_build(
  received: [u8],
  id: Str,
  before: Value,
  patches: [Patch],
  after: Value,
  selections: [Selection],
) {
  require builds(received, id, shown(before, selections))
  require applied(before, patches) == some(after), has_distinct_keys(after, selections)
  claim builds(
    received + wire.lines(id, wire.replies_for(patches, after, selections)),
    id,
    shown(after, selections),
  )

  grows_into_itself(after)
  some_patches_build(received, id, before, patches, after, after, selections)
}

// The same, for the patches as far as `middle`. Their paths are still written by `after`.
proof fn some_patches_build(
  received: [u8],
  id: Str,
  before: Value,
  patches: [Patch],
  middle: Value,
  after: Value,
  selections: [Selection],
) {
  require builds(received, id, shown(before, selections)), has_distinct_keys(after, selections)
  require applied(before, patches) == some(middle), grows_into(middle, after)
  claim builds(
    received + wire.lines(id, wire.replies_for(patches, after, selections)),
    id,
    shown(middle, selections),
  )

  last = patches.last() else return
  rest = patches[..patches.size - 1]
  previous = applied(before, rest) else return
  patch_fits(previous, last.path, last.value, middle, after, selections)
  some_patches_build(received, id, before, rest, previous, after, selections)
  one_more_reply(
    received + wire.lines(id, wire.replies_for(rest, after, selections)),
    id,
    shown(previous, selections),
    wire.reply_for(last, after, selections),
    shown(middle, selections),
  )
}

proof fn one_more_reply(received: [u8], id: Str, page: Json, reply: Reply, next: Json) {
  require builds(received, id, page), patched(page, reply.path, reply.data) == some(next)
  claim builds(received + wire.line(id, reply), id, next)

  prove every sent: Transcript {
    if received == wire.lines(id, sent.replies) and assembled(sent.replies) == some(page) {
      builds(received + wire.line(id, reply), id, next)
    }
  } by {
    transcript_builds(Transcript { replies: sent.replies + [reply] }, id, next)
  }
}

proof fn transcript_builds(sent: Transcript, id: Str, page: Json) {
  require assembled(sent.replies) == some(page)
  claim builds(wire.lines(id, sent.replies), id, page)
}

// Following a patch's keys through the page does what following its positions does to the answer.
proof fn patch_fits(
  before: Value,
  path: [Int],
  value: Value,
  next: Value,
  after: Value,
  selections: [Selection],
) {
  require filled(before, path, value) == some(next)
  require grows_into(next, after), has_distinct_keys(after, selections)
  claim grows_into(before, after)
  claim patched(
    shown(before, selections),
    wire.steps_to(path, after, selections),
    shown(value, wire.fields_at(path, after, selections)),
  ) == some(shown(next, selections))

  at = path.first() else return
  :group(layout, earlier) = before else return
  :group(_, later) = after else return
  part = filled(earlier[at], path[1..], value) else return
  inner = wire.inner_fields(layout, selections, at)
  patch_fits(earlier[at], path[1..], value, part, later[at], inner)
  shown_by_part(earlier, selections)
  shown_by_part(earlier.with_item_at(at, part), selections)
  if layout is :list {
    prove wire.items_shown(earlier.with_item_at(at, part), selections)
      == wire.items_shown(earlier, selections).with_item_at(at, shown(part, inner))
  } else {
    prove wire.keys_of(selections).find(selections[at].key) == some(at)
    prove wire.members_shown(earlier.with_item_at(at, part), selections)
      == wire.members_shown(earlier, selections).with_item_at(at, shown(part, inner))
  }
}

proof fn shown_by_part(parts: [Value], selections: [Selection]) {
  claim every at in 0..parts.size {
    wire.items_shown(parts, selections)[at] == shown(parts[at], selections)
  }

  claim every at in 0..parts.size {
    wire.members_shown(parts, selections)[at] == shown(parts[at], wire.children_at(selections, at))
  }

  if parts.size > 0 { shown_by_part(parts[..parts.size - 1], selections) }
}

proof fn grows_into_itself(value: Value) {
  claim grows_into(value, value)

  if value is :group(_, parts) {
    prove every part in parts { grows_into(part, part) } by { grows_into_itself(part) }
  }
}
