import json
import ./catalog { Catalog }

pub const sample: [u8] = embed "../sample/catalog.json"

pub fn sample_catalog() -> Catalog { json.decode<Catalog>(sample) }
