part of patch

pub proof fn applies_in_turn(answer: Value, first: [Patch], second: [Patch]) {
  claim if applied(answer, first) is some(middle) {
    applied(answer, first + second) == applied(middle, second)
  }

  if second.size > 0 { applies_in_turn(answer, first, second[..second.size - 1]) }
}

// Patches to one part of a group apply to the group, once their paths begin with its position.
proof fn applies_inside(before: Value, start: [Patch], all: [Patch], at: Int, inner: [Patch]) {
  require all.size == start.size + inner.size and all[..start.size] == start
  require every n in 0..inner.size {
    all[start.size + n].path == [at] + inner[n].path and all[start.size + n].value == inner[n].value
  }

  claim if applied(before, start) is some(:group(layout, parts))
      and 0 <= at < parts.size
      and applied(parts[at], inner) is some(part) {
    applied(before, all) is some(:group(now, changed))
      and now == layout
      and changed == parts.with_item_at(at, part)
  }

  if inner.size > 0 {
    applies_inside(before, start, all[..all.size - 1], at, inner[..inner.size - 1])
  }
}
