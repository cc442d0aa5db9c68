// The lines that the server sends. Each is one JSON object.
import json
import scan
import ./patch { Patch }
import ./query { Selection }
import ./schema { Argument, Field, Shape }
import ./stats { Totals }
import ./value { Value }
import ./wire { Reply }

fn begin(id: Str, kind: Str) -> json.Writer { json.object().put("id", id).put("type", kind) }

fn end(take reply: json.Writer) -> Text { reply.finish() + "\n" }

// The last line of a connection that the server closes.
pub fn goodbye(code: Str) -> Text { end(json.object().put("type", "goodbye").put("code", code)) }

pub fn error(id: Str, code: Str) -> Text { end(begin(id, "error").put("code", code)) }

pub fn bad_query(id: Str, mistake: scan.ParseError) -> Text {
  reply = begin(id, "error").put("code", "bad_query")
  end(reply.put("message", mistake.message).put("column", mistake.column))
}

// std writes an i128 in quotes, and a cost should be a number however large it is.
fn with_cost(take reply: json.Writer, cost: i128, limit: Int) -> Text {
  end(reply.raw("cost", "{cost}").put("limit", limit))
}

pub fn cost(id: Str, cost: i128, limit: Int) -> Text { with_cost(begin(id, "cost"), cost, limit) }

pub fn too_costly(id: Str, cost: i128, limit: Int) -> Text {
  with_cost(begin(id, "error").put("code", "too_costly"), cost, limit)
}

// The lines that carry an answer are written by an Encoder, whose text a proof can follow.
fn begin_answer(id: Str, kind: Str) -> json.Encoder {
  var out = json.Encoder.new()
  out.open_object()
  out.add_name("id")
  out.add_text(id)
  out.add_name("type")
  out.add_text(kind)
  out
}

fn end_answer(take out: json.Encoder, value: Value, selections: [Selection]) -> Text {
  out.add_name("data")
  value.write(selections, edit out)
  out.close_object()
  out.finish() + "\n"
}

pub fn data(id: Str, answer: Value, selections: [Selection]) -> Text {
  claim result == wire.line(id, Reply { path: [], data: wire.shown(answer, selections) })

  end_answer(begin_answer(id, "data"), answer, selections)
}

fn patch_line(id: Str, patch: Patch, answer: Value, selections: [Selection]) -> Text {
  claim result == wire.line(id, wire.reply_for(patch, answer, selections))

  if patch.path.is_empty() { return data(id, patch.value, selections) }
  var out = begin_answer(id, "patch")
  out.add_name("path")
  fields = patch.write_path(answer, selections, edit out)
  end_answer(out, patch.value, fields)
}

// Returns a line for each patch. `answer` is the answer once they have been applied.
pub fn patches(id: Str, patches: [Patch], answer: Value, selections: [Selection]) -> Text {
  claim result == wire.lines(id, wire.replies_for(patches, answer, selections))

  var lines = ""
  for patch in patches { lines.add(patch_line(id, patch, answer, selections)) }

  lines
}

// `batches` has the number of lookups in each call to each source.
pub fn done(id: Str, batches: Map<Text, List<Int>>) -> Text {
  end(begin(id, "done").put("batches", batches))
}

pub fn stats(id: Str, sources: Map<Text, Totals>) -> Text {
  end(begin(id, "stats").put("sources", sources))
}

data FieldSummary is json.Json {
  type: Text,
  arguments: List<Text>,
  optional: Bool,
  source: Text,
  quick: Bool,
  weight: Int,
}

fn type_name(shape: Shape) -> Text {
  match shape {
    :text => "Text"
    :number | :count => "Int"
    :bool => "Bool"
    :one(kind) | :by_id(kind) => kind.title
    :many(kind) => "[{kind.title}]"
  }
}

fn summary(field: Field) -> FieldSummary {
  FieldSummary {
    type: type_name(field.shape),
    arguments: Argument.all.filter(each => field.takes(each)).map(each => copy each.name),
    optional: field.is_optional,
    source: field.source.name,
    quick: field.source.is_quick,
    weight: field.weight(),
  }
}

pub fn schema(id: Str) -> Text {
  var types = Map<Text, Map<Text, FieldSummary>>()
  for field in Field.all {
    types.get_or_insert(field.owner.title, Map()).put(field.label, summary(field))
  }

  end(begin(id, "schema").put("types", types))
}
