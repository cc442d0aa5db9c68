import ./helpers { sample }

// Returns what's wrong with the sample after one edit.
fn problem_after(before: Str, after: Str) -> Text {
  catalog = json.decode_strict<Catalog>(sample.replace(before, after)) catch e { return e.path }
  _ = (catalog.records(), catalog.behaviors()) catch e { return e.message }
  "none"
}

test problem_after {
  `Ridge`, `Dome`                               => "none"
  `"id": "pegs"`, `"id": "tent"`                => "product tent is listed twice"
  `"id": "kitchen"`, `"id": "shelter"`          => "category shelter is listed twice"
  `"sku": "tarp-m"`, `"sku": "pegs-8"`          => "variant pegs-8 is listed twice"
  `"category": "kitchen"`, `"category": "tent"` => "there's no category tent"
  `["pegs"]`, `["rope"]`                        => "there's no product rope"
  `"pricing"`, `"prices"`                       => "there's no source prices"
  `"stock": 14`, `"stock": -1`                  => "products[0].variants[0].stock"
}

test "each field is kept by its own source, and a required one is never missing" {
  for lookup, record in json.decode<Catalog>(sample).records() {
    for field in Field.all {
      is_here = field.source == lookup.source and field.owner == lookup.kind
      if not is_here { expect not record.has(field) }
      if is_here and not field.is_optional { expect record.has(field) }
    }
  }
}

test "a text has to fit its field's weight" {
  expect problem_after("Ridge tent", "x".repeat(200)) == "none"
  expect problem_after("Ridge tent", each("x".repeat(201), `\u0001`)) == "products[0].name"

  description = "Boils a litre in four minutes."
  expect problem_after(description, `x\n`.repeat(1000)) == "none"
  expect problem_after(description, "x".repeat(2001)) == "products[3].description"
}
