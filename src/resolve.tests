import json
import ./helpers { sample_catalog }
import ./simulated { SimulatedSources }

// Resolves a query with all that the given sources know, and returns it with what it still lacks.
fn resolve_with(text: Str, sources: [Source]) -> (Text, List<Text>) {
  selections = query.parse(text).selections
  shop = SimulatedSources(sample_catalog())
  var known = Known()
  loop {
    var awaited = List<Lookup>(), deferred = List<Lookup>()
    answer = resolve_object(selections, lookups.store_id, known, edit awaited, edit deferred)
    wanted = awaited + deferred
    ready = wanted.filter(lookup => sources.has(lookup.source))
    if ready.is_empty() {
      var out = json.Encoder.new()
      answer.write(selections, edit out)
      return (out.finish(), wanted.map(each => "{each.source.name} {each.id}"))
    }

    for lookup in ready { known[lookup] = shop.outcome(lookup) }
  }
}

fn answer(text: Str) -> Text { resolve_with(text, Source.all).0 }

test "an answer follows links, aliases and pages" {
  expect answer(`{ product(id: "tent") { title: name category { id } accessories { name } } }`)
    == `{"product":{"title":"Ridge tent","category":{"id":"shelter"},`
      + `"accessories":[{"name":"Alloy pegs"},{"name":"Ground tarp"}]}}`
  expect answer(`{ category(id: "shelter") { products(skip: 1, first: 1) { id } } }`)
    == `{"category":{"products":[{"id":"pegs"}]}}`
  expect answer(`{ categories(skip: 9) { id } }`) == `{"categories":[]}`
}

test "an unknown id and a field with no value are null" {
  expect answer(`{ a: product(id: "shelter") { id } b: product(id: "pegs") { stars } }`)
    == `{"a":null,"b":{"stars":null}}`
}

test "a failed optional field leaves its neighbors alone" {
  expect answer(`{ product(id: "tent") { variants { sku stock } } }`)
    == `{"product":{"variants":[{"sku":"tent-2","stock":14},`
      + `{"sku":"tent-3","stock":{"$error":"inventory"}}]}}`
  expect answer(`{ product(id: "stove") { variants(skip: 1) { sale_cents stock } } }`)
    == `{"product":{"variants":[{"sale_cents":{"$error":"pricing"},"stock":6}]}}`
}

test "a failed required field spoils its object, whose other fields are no longer wanted" {
  text = `{ product(id: "stove") { variants { stock price_cents } } }`
  (shown, wanted) = resolve_with(text, [:catalog, :pricing])
  expect shown
    == `{"product":{"variants":[{"stock":{"$pending":true},"price_cents":4500},`
      + `{"$error":"pricing"}]}}`
  expect wanted == ["inventory stove-s"]
}

test "nothing is shown until every quick field is known" {
  (shown, wanted) = resolve_with(`{ product(id: "pegs") { variants { price_cents } } }`, [:catalog])
  expect shown == `{"$pending":true}`
  expect wanted == ["pricing pegs-8"]
}

test "a source's answer of the wrong type is a failure" {
  record = Map.of_pairs([(schema.Field.variant_stock, Datum.text("many"))])
  expect read_field(:variant_stock, none, :found(Frozen.of(record))) == :leaf(:failed(:inventory))
}

test "the store and each category count their products" {
  expect answer(`{ product_count categories { product_count } }`)
    == `{"product_count":4,"categories":[{"product_count":3},{"product_count":1}]}`
}

test "a product has to pass every filter, and bounds are inclusive" {
  expect answer(`{ products(min_cents: 1200, max_cents: 4500, on_sale: false, skip: 1) { id } }`)
    == `{"products":[{"id":"tarp"},{"id":"stove"}]}`
  expect answer(`{ product_count(min_cents: 5000, max_cents: 4000) }`) == `{"product_count":0}`
}

test "a list that's longer than its scan is an error, unless it has no search" {
  text = `{ category(id: "shelter") { a: product_count(scan: 2) `
    + `b: product_count(min_cents: 0, scan: 3) products(min_cents: 0, scan: 2) { id } } }`
  expect answer(text) == `{"category":{"a":3,"b":3,"products":{"$error":"scan"}}}`
}

test "the slow sources' fields can filter too, and null never passes" {
  expect answer(`{ product(id: "tent") { accessories(in_stock: false) { id } } }`)
    == `{"product":{"accessories":[{"id":"tarp"}]}}`
  expect answer(`{ product_count(min_stars: 1) }`) == `{"product_count":3}`
}

test "both slow sources are asked at once, about the products that pass the quick filters" {
  text = `{ product_count(min_stars: 1, in_stock: true, min_cents: 4500) }`
  expect resolve_with(text, [:catalog]).1
    == ["pricing tent", "pricing pegs", "pricing tarp", "pricing stove"]
  expect resolve_with(text, [:catalog, :pricing]).1
    == ["inventory tent", "inventory stove", "reviews tent", "reviews stove"]
}

fn ids_by(order: Str) -> Text {
  page = json.parse(answer("\{ products(order: \"{order}\") \{ id } }")).tree()
  (page.list_at("products") else panic("it failed"))
    .map(each => each.at("id").as_text() else "?")
    .join(" ")
}

test ids_by {
  "name"   => "pegs tarp stove tent"
  "-name"  => "tent stove tarp pegs"
  "price"  => "pegs tarp stove tent"
  "-price" => "tent stove tarp pegs"
  "stars"  => "tarp stove tent pegs"
  "-stars" => "tent stove tarp pegs"
}

test "a marked field that's null spoils its object, whose other fields are no longer wanted" {
  text = `{ products(first: 2) { stars description! } }`
  expect resolve_with(text, [:catalog]).1 == ["reviews tent"]
}

test "a marked field's error spreads through required fields, as far as a list item" {
  expect answer(`{ products(skip: 1, first: 1) { variants { product { description! } } } }`)
    == `{"products":[{"variants":[{"$error":"missing"}]}]}`
}

test "a marked list has a value even if all its items are errors" {
  expect answer(
    `{ category(id: "kitchen") { products(order: "name")! { variants! { sale_cents! } } } }`
  ) == `{"category":{"products":[{"variants":[{"$error":"missing"},{"$error":"pricing"}]}]}}`
}
