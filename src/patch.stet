// A patch fills one pending place in an answer.
part proofs/patch

import json
import ./query { Selection }
import ./value { Value, grows_into }
import ./wire

// Each step of the path is a position in an object or a list. The first reply has an empty path.
pub data Patch { path: List<Int>, value: Value }

// What a client has after one patch. It's none if the path doesn't lead to a pending place, as when
// a patch comes before its parent, or would overwrite something.
pub spec fn filled(answer: Value, path: [Int], value: Value) -> Value? {
  if path.is_empty() {
    return if answer is :pending { value } else { none }
  }

  :group(layout, parts) = answer else return none
  at = path[0]
  if not 0 <= at < parts.size { return none }
  :group(layout, parts.with_item_at(at, try filled(parts[at], path[1..], value)))
}

// What a client has after all these patches, in order. It's none if any of them doesn't fit.
pub spec fn applied(answer: Value, patches: [Patch]) -> Value? {
  last = patches.last() else return answer
  filled(try applied(answer, patches[..patches.size - 1]), last.path, last.value)
}

// Returns the patches that turn one state of an answer into a later one.
pub fn between(before: Value, after: Value) -> List<Patch> {
  claim if grows_into(before, after) { applied(before, result) == some(after) }
  claim if before is :pending {
    if after is :pending { result.is_empty() } else { result == [Patch { path: [], value: after }] }
  }

  if before is :pending and after is not :pending { return [Patch { path: [], value: after }] }
  var patches = List<Patch>()
  if before is :group(layout, earlier) and after is :group(_, later) {
    for at, part in earlier {
      invariant if grows_into(before, after) {
        applied(before, patches) is some(:group(now, parts))
          and now == layout
          and parts == later[..at] + earlier[at..]
      }

      var inner = between(part, later[at])
      spec start = patches
      spec relative = inner
      for edit patch in inner { patch.path.insert(0, at) }
      patches.append(inner)
      proof applies_inside(before, start, patches, at, relative)
    }
  }

  patches
}

// Writes the patch's path, by keys and indexes, and returns the selections for its value. `answer`
// is what it's a part of.
pub fn Patch.write_path(
  self,
  answer: Value,
  selections: [Selection],
  edit out: json.Encoder,
) -> [Selection] {
  spec all_steps = wire.steps_to(@path, answer, selections)
  claim out.text == (old out).text_with_comma_if_needed() + wire.written(:list(all_steps))
  claim out.comma_is_due and all_steps.size == @path.size
  claim result == wire.fields_at(@path, answer, selections)

  var place: read Value = answer, fields = selections
  out.open_list()
  spec start = out.text
  for done, at in @path {
    invariant done <= all_steps.size
      and all_steps[done..] == wire.steps_to(@path[done..], place, fields)
    invariant wire.fields_at(@path[done..], place, fields)
      == wire.fields_at(@path, answer, selections)
    invariant out.text == start + wire.items_written(all_steps[..done])
    invariant out.comma_is_due == (done > 0)

    :group(layout, parts) = place else panic("a patch's path leads through its answer")
    match layout {
      :list => out.add_int(at)
      :object => {
        out.add_text(fields[at].key)
        fields = fields[at].children
      }
    }

    place = parts[at]
  }

  out.close_list()
  fields
}
