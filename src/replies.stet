// The lines that the server sends. Each is one JSON object.
import json
import scan
import ./patch { Patch }
import ./query { Selection }
import ./schema { Field }
import ./stats { Totals }
import ./value { Value }

fn begin(id: Str, kind: Str) -> json.Writer { json.object().put("id", id).put("type", kind) }

fn end(take reply: json.Writer) -> Text { reply.finish() + "\n" }

// The last line of a connection that the server closes.
pub fn goodbye(code: Str) -> Text { end(json.object().put("type", "goodbye").put("code", code)) }

pub fn error(id: Str, code: Str) -> Text { end(begin(id, "error").put("code", code)) }

pub fn bad_query(id: Str, mistake: scan.ParseError) -> Text {
  reply = begin(id, "error").put("code", "bad_query")
  end(reply.put("message", mistake.message).put("column", mistake.column))
}

// std writes an i128 in quotes, and a cost should be a number however large it is.
fn with_cost(take reply: json.Writer, cost: i128, limit: Int) -> Text {
  end(reply.raw("cost", "{cost}").put("limit", limit))
}

pub fn cost(id: Str, cost: i128, limit: Int) -> Text { with_cost(begin(id, "cost"), cost, limit) }

pub fn too_costly(id: Str, cost: i128, limit: Int) -> Text {
  with_cost(begin(id, "error").put("code", "too_costly"), cost, limit)
}

pub fn data(id: Str, answer: Value, selections: [Selection]) -> Text {
  end(begin(id, "data").raw("data", answer.json(selections)))
}

// Returns a line for each patch. `answer` is the answer once they have been applied.
pub fn patches(id: Str, patches: [Patch], answer: Value, selections: [Selection]) -> Text {
  var lines = ""
  for patch in patches {
    if patch.path.is_empty() {
      lines.add(data(id, patch.value, selections))
    } else {
      (path, value) = patch.json(answer, selections)
      lines.add(end(begin(id, "patch").raw("path", path).raw("data", value)))
    }
  }

  lines
}

// `batches` has the number of lookups in each call to each source.
pub fn done(id: Str, batches: Map<Text, List<Int>>) -> Text {
  end(begin(id, "done").put("batches", batches))
}

pub fn stats(id: Str, sources: Map<Text, Totals>) -> Text {
  end(begin(id, "stats").put("sources", sources))
}

data FieldSummary is json.Json {
  type: Text,
  arguments: List<Text>,
  optional: Bool,
  source: Text,
  quick: Bool,
  weight: Int,
}

fn summary(field: Field) -> FieldSummary {
  (type_name, arguments): (Text, List<Text>) = match field.shape {
    :text => ("Text", [])
    :number => ("Int", [])
    :one(kind) => (kind.title, [])
    :by_id(kind) => (kind.title, ["id"])
    :many(kind) => ("[{kind.title}]", ["first", "skip"])
  }

  FieldSummary {
    type: type_name,
    arguments,
    optional: field.is_optional,
    source: field.source.name,
    quick: field.source.is_quick,
    weight: field.weight(),
  }
}

pub fn schema(id: Str) -> Text {
  var types = Map<Text, Map<Text, FieldSummary>>()
  for field in Field.all {
    types.get_or_insert(field.owner.title, Map()).put(field.label, summary(field))
  }

  end(begin(id, "schema").put("types", types))
}
