fn mistake(text: Str) -> Text {
  _ = parse(text) catch e { return "{e.column}: {e.message}" }
  "none"
}

test "a selection has an alias, arguments and children" {
  text = `{ it: product(id: "a\"\u00e9") { name, variants(skip: 2, first: 3) { stock } } }`
  stock = Selection { key: "stock", field: :variant_stock }
  children: List<Selection> = [
    Selection { key: "name", field: :product_name },
    Selection { key: "variants", field: :product_variants, first: 3, skip: 2, children: [stock] },
  ]

  expect parse(text).selections
    == [Selection { key: "it", field: :store_product, id: "a\"é", children }]
}

test mistake {
  `{products{id other: id}}`               => "none"
  `{ }`                                    => "3: expected a field"
  `{ products { id }`                      => "18: expected a field"
  `{ name }`                               => "3: Store has no field name"
  `{ products { stock } }`                 => "14: Product has no field stock"
  `{ products }`                           => "3: products needs a selection of its fields"
  `{ products { id { id } } }`             => "14: id has no fields to select"
  `{ products { id id } }`                 => "17: id is selected twice, so give one an alias"
  `{ products { id id: name } }`           => "17: id is selected twice, so give one an alias"
  `{ product { id } }`                     => "3: product needs an id"
  `{ product(id: 7) { id } }`              => "11: id must be a text in quotes"
  `{ product(id: "a\") { id } }`           => "11: id must be a text in quotes"
  `{ product(first: 1) { id } }`           => "11: product has no argument first"
  `{ products(min_cents: -1) { id } }`     => "12: min_cents must be 0 or more"
  `{ product_count(max_cents: -1) }`       => "17: max_cents must be 0 or more"
  `{ product_count(on_sale: "true") }`     => "26: on_sale must be true or false"
  `{ products(min_stars: 0) { id } }`      => "12: min_stars must be from 1 to 5"
  `{ products(min_stars: 6) { id } }`      => "12: min_stars must be from 1 to 5"
  `{ products(in_stock: 1) { id } }`       => "22: in_stock must be true or false"
  `{ products(order: "size") { id } }`     => "12: order must be name, price or stars, in quotes, with - to descend"
  `{ products(order: "--name") { id } }`   => "12: order must be name, price or stars, in quotes, with - to descend"
  `{ products { variants(order: "price") { sku } } }` => "23: variants has no argument order"
  `{ product_count(order: "name") }`       => "17: product_count has no argument order"
  `{ products(scan: 0) { id } }`           => "12: scan must be from 1 to 100000"
  `{ products(scan: 100001) { id } }`      => "12: scan must be from 1 to 100000"
  `{ categories(scan: 5) { id } }`         => "14: categories has no argument scan"
  `{ categories(on_sale: true) { id } }`   => "14: categories has no argument on_sale"
  `{ product_count(first: 5) }`            => "17: product_count has no argument first"
  `{ product_count { id } }`               => "3: product_count has no fields to select"
  `{ products(first: "1") { id } }`        => "19: first must be a whole number"
  `{ products(first: 0) { id } }`          => "12: first must be from 1 to 100"
  `{ products(first: 101) { id } }`        => "12: first must be from 1 to 100"
  `{ products(skip: -1) { id } }`          => "12: skip must be from 0 to 2^56"
  `{ products(first: 1 first: 2) { id } }` => "21: first is given twice"
  `{ products { about: description ! name!id! } }` => "none"
  `{ categories { products(order: "price")! { id } } }` => "none"
  `{ product_count! }`                     => "3: product_count is the store's own field, so it can't be marked"
  `{ products { stars! } }`                => "14: stars is slow, so mark it only with wait or inside a slow field"
  `{ products { accessories! { id } } }`   => "14: accessories is slow, so mark it only with wait or inside a slow field"
  `{ categories { product_count(min_stars: 1)! } }` => "16: product_count is slow, so mark it only with wait or inside a slow field"
  `{ products { accessories { variants { stock! } } } }` => "none"
  `{ products(order: "stars") { id name stars! } }` => "none"
  `{ products { name!: description } }`    => "19: expected a field"
  `{ products { !name } }`                 => "14: expected a field"
  `{ products { category { id }! } }`      => "29: expected a field"
  `{ a23456789012345678901234567890123: products { id } }` => "3: a name may have at most 32 letters"
}

test "nothing may follow a query" {
  expect parse(`{ products { id } } x`) fails scan.ParseError { column: 21, .. }
}

test "a query may nest 12 levels and no more" {
  nested = `{ products ` + `{ accessories `.repeat(10)
  expect mistake(nested + `{ id` + "}".repeat(12)) == "none"
  expect mistake(nested + `{ accessories { id` + "}".repeat(13)).ends_with("at most 12 levels")
}
