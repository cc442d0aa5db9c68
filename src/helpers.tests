import json
import ./catalog { Catalog }

pub const sample: [u8] = embed "../sample/catalog.json"

pub fn sample_catalog() -> Catalog { json.decode<Catalog>(sample) }

// The number of lookups in each call, by the source's name.
pub type CallSizes = Map<Text, List<Int>>

pub fn listed_sizes(done: Str) -> CallSizes { json.parse(done).at("batches").decode<CallSizes>() }
