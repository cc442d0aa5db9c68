import json
import ./catalog { Catalog }
import ./query { Selection }
import ./value { Value }

pub const sample: [u8] = embed "../sample/catalog.json"

pub fn sample_catalog() -> Catalog { json.decode<Catalog>(sample) }

pub fn json_of(value: Value, selections: [Selection]) -> Text {
  var out = json.Encoder.new()
  value.write(selections, edit out)
  out.finish()
}
