// A patch fills one pending place in an answer.
part proofs/patch

import json
import ./query { Selection }
import ./value { Value, grows_into }

// Each step of the path is a position in an object or a list. The first reply has an empty path.
pub data Patch { path: List<Int>, value: Value }

// What a client has after one patch. It's none if the path doesn't lead to a pending place, as when
// a patch comes before its parent, or would overwrite something.
pub spec fn filled(answer: Value, path: [Int], value: Value) -> Value? {
  if path.is_empty() {
    return if answer is :pending { value } else { none }
  }

  :group(layout, parts) = answer else return none
  at = path[0]
  if not 0 <= at < parts.size { return none }
  :group(layout, parts.with_item_at(at, try filled(parts[at], path[1..], value)))
}

// What a client has after all these patches, in order. It's none if any of them doesn't fit.
pub spec fn applied(answer: Value, patches: [Patch]) -> Value? {
  last = patches.last() else return answer
  filled(try applied(answer, patches[..patches.size - 1]), last.path, last.value)
}

// Returns the patches that turn one state of an answer into a later one.
pub fn between(before: Value, after: Value) -> List<Patch> {
  claim if grows_into(before, after) { applied(before, result) == some(after) }

  if before is :pending and after is not :pending { return [Patch { path: [], value: after }] }
  var patches = List<Patch>()
  if before is :group(layout, earlier) and after is :group(_, later) {
    for at, part in earlier {
      invariant if grows_into(before, after) {
        applied(before, patches) is some(:group(now, parts))
          and now == layout
          and parts == later[..at] + earlier[at..]
      }

      inner = between(part, later[at])
      spec start = patches
      for patch in inner {
        patches.push(Patch { path: [at] + patch.path, value: patch.value })
      }

      proof applies_inside(before, start, patches, at, inner)
    }
  }

  patches
}

// Returns the patch's path, by keys and indexes, and its value. `answer` is what it's a part of.
pub fn Patch.json(self, answer: Value, selections: [Selection]) -> (Text, Text) {
  var path = json.Encoder.new(), place: read Value = answer, fields = selections
  path.open_list()
  for at in @path {
    :group(layout, parts) = place else panic("a patch's path leads through its answer")
    match layout {
      :list => path.add_int(at)
      :object => {
        path.add_text(fields[at].key)
        fields = fields[at].children
      }
    }

    place = parts[at]
  }

  path.close_list()
  (path.finish(), @value.json(fields))
}
