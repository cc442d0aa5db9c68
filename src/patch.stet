// A patch fills one pending place in an answer.
import json
import ./query { Selection }
import ./value { Value }

// Each step of the path is a position in an object or a list. The first reply has an empty path.
pub data Patch { path: List<Int>, value: Value }

// Returns the patches that turn one state of an answer into a later one.
pub fn between(before: Value, after: Value) -> List<Patch> {
  if before is :pending and after is not :pending { return [Patch { path: [], value: after }] }
  var patches = List<Patch>()
  if before is :group(_, earlier) and after is :group(_, later) {
    for at, part in earlier {
      for patch in take between(part, later[at]) {
        patches.push(Patch { path: [at] + patch.path, value: take patch.value })
      }
    }
  }

  patches
}

// Returns the patch's path, by keys and indexes, and its value. `answer` is what it's a part of.
pub fn Patch.json(self, answer: Value, selections: [Selection]) -> (Text, Text) {
  var path = json.Encoder.new(), place: read Value = answer, fields = selections
  path.open_list()
  for at in @path {
    :group(layout, parts) = place else panic("a patch's path leads through its answer")
    match layout {
      :list => path.add_int(at)
      :object => {
        path.add_text(fields[at].key)
        fields = fields[at].children
      }
    }

    place = parts[at]
  }

  path.close_list()
  (path.finish(), @value.json(fields))
}
