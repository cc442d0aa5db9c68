fn cost_of(text: Str) -> i128 { estimate(query.parse(text).selections) }

test cost_of {
  `{ product(id: "a") { name } }`                             => 3
  `{ product(id: "a") { name category { id name } } }`        => 6
  `{ product(id: "a") { description } }`                      => 12
  `{ product_count }`                                         => 2
  `{ product_count(scan: 100000) }`                           => 2
  `{ product_count(min_cents: 1, on_sale: true) }`            => 502
  `{ categories(first: 2) { product_count(on_sale: true, scan: 7) } }` => 20
  `{ products(order: "name", min_cents: 0, scan: 9) { id } }` => 40
  `{ products { name } }`                                     => 22
  `{ products(first: 2, skip: 50) { variants(first: 3) { sku stock } } }` => 24
  `{ a: products(first: 1) { id } b: products(first: 1) { id } }` => 7
}

test "the cost of the deepest query doesn't overflow" {
  text = `{ products(first: 100) ` + `{ accessories(first: 100) `.repeat(10) + `{ id`
  expect "{cost_of(text + "}".repeat(12))}" == "20202020202020202020202"
}
