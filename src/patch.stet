// A patch fills one pending place in an answer.
import json
import ./query { Selection }
import ./value { Value, grows_into }

// Each step of the path is a position in an object or a list. The first reply has an empty path.
pub data Patch { path: List<Int>, value: Value }

// What a client has after one patch. It's none if the path doesn't lead to a pending place, as when
// a patch comes before its parent, or would overwrite something.
pub spec fn filled(answer: Value, path: [Int], value: Value) -> Value? {
  if path.is_empty() {
    return if answer is :pending { value } else { none }
  }

  :group(layout, parts) = answer else return none
  at = path[0]
  if not 0 <= at < parts.size { return none }
  :group(layout, parts.with_item_at(at, try filled(parts[at], path[1..], value)))
}

// What a client has after all these patches, in order. It's none if any of them doesn't fit.
pub spec fn applied(answer: Value, patches: [Patch]) -> Value? {
  last = patches.last() else return answer
  filled(try applied(answer, patches[..patches.size - 1]), last.path, last.value)
}

// Returns the patches that turn one state of an answer into a later one.
pub fn between(before: Value, after: Value) -> List<Patch> {
  claim if grows_into(before, after) { applied(before, result) == some(after) }

  if before is :pending and after is not :pending { return [Patch { path: [], value: after }] }
  var patches = List<Patch>()
  if before is :group(layout, earlier) and after is :group(_, later) {
    for at, part in earlier {
      invariant if grows_into(before, after) {
        applied(before, patches) is some(:group(now, parts))
          and now == layout
          and parts == later[..at] + earlier[at..]
      }

      inner = between(part, later[at])
      spec start = patches
      for patch in inner {
        patches.push(Patch { path: [at] + patch.path, value: patch.value })
      }

      proof applies_inside(before, start, patches, at, inner)
    }
  }

  patches
}

pub proof fn applies_in_turn(answer: Value, first: [Patch], second: [Patch]) {
  claim if applied(answer, first) is some(middle) {
    applied(answer, first + second) == applied(middle, second)
  }

  if second.size > 0 {
    applies_in_turn(answer, first, second[..second.size - 1])
    prove (first + second)[..first.size + second.size - 1] == first + second[..second.size - 1]
  }
}

// Patches to one part of a group apply to the group, once their paths begin with its position.
proof fn applies_inside(before: Value, start: [Patch], all: [Patch], at: Int, inner: [Patch]) {
  require all.size == start.size + inner.size and all[..start.size] == start
  require every n in 0..inner.size {
    all[start.size + n].path == [at] + inner[n].path and all[start.size + n].value == inner[n].value
  }

  claim if applied(before, start) is some(:group(layout, parts))
      and 0 <= at < parts.size
      and applied(parts[at], inner) is some(part) {
    applied(before, all) is some(:group(now, changed))
      and now == layout
      and changed == parts.with_item_at(at, part)
  }

  if inner.size > 0 {
    applies_inside(before, start, all[..all.size - 1], at, inner[..inner.size - 1])
  }
}

// Returns the patch's path, by keys and indexes, and its value. `answer` is what it's a part of.
pub fn Patch.json(self, answer: Value, selections: [Selection]) -> (Text, Text) {
  var path = json.Encoder.new(), place: read Value = answer, fields = selections
  path.open_list()
  for at in @path {
    :group(layout, parts) = place else panic("a patch's path leads through its answer")
    match layout {
      :list => path.add_int(at)
      :object => {
        path.add_text(fields[at].key)
        fields = fields[at].children
      }
    }

    place = parts[at]
  }

  path.close_list()
  (path.finish(), @value.json(fields))
}
