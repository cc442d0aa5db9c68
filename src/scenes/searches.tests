// Lists and counts with a filter or an order.
import server/scenarios
import ../helpers { sample_catalog }
import ../main { with_server, with_server_for, with_slow_server }
import ./clients { exchange, only_data, outline, send, source_totals }

test "a list with a slow filter is pending, and then comes in one patch" with scenarios {
  with_server(() => {
    text = `{ category(id: "shelter") { name product_count `
      + `products(in_stock: true, max_cents: 5000) { name } } }`
    expect send("a", "query 3 {text}").lines() == [
      `{"id":"3","type":"data","data":{"category":{"name":"Shelter","product_count":3,`
        + `"products":{"$pending":true}}}}`,
      `{"id":"3","type":"patch","path":["category","products"],"data":[{"name":"Alloy pegs"}]}`,
      `{"id":"3","type":"done","batches":{"catalog":[1,1],"pricing":[3],"inventory":[2]}}`,
    ]
  })
}

test "a query whose fields are all slow still gets its first reply at once" with scenarios {
  with_slow_server(() => {
    text = `{ products(in_stock: false) { id stars } }`
    expect exchange("a", "query 1 {text}\n", 100ms).lines()
      == [`{"id":"1","type":"data","data":{"products":{"$pending":true}}}`]
    expect exchange("a", "", 5s).lines() == [
      `{"id":"1","type":"patch","path":["products"],`
        + `"data":[{"id":"tarp","stars":{"$pending":true}}]}`,
      `{"id":"1","type":"patch","path":["products",0,"stars"],"data":4}`,
      `{"id":"1","type":"done","batches":{"catalog":[1,1],"inventory":[4],"reviews":[1]}}`,
    ]
  })
}

test "a count and a page in order share one call, and come in the first reply" with scenarios {
  with_server(() => {
    (arguments_after, page) =
      each(("", `{"id":"stove"},{"id":"tarp"}`), (", skip: 2", `{"id":"pegs"}`))
    text = `{ product_count(max_cents: 4500) products(max_cents: 4500, order: "-price", first: 2`
      + arguments_after
      + `) { id } }`
    expect send("a", "cost 2 {text}").contains(`"cost":1007,`)
    expect send("a", "query 2 {text}").lines() == [
      `{"id":"2","type":"data","data":{"product_count":3,"products":[` + page + "]}}",
      `{"id":"2","type":"done","batches":{"catalog":[1,`
        + "{page.count("id")}"
        + `],"pricing":[4]}}`,
    ]
  })
}

test "a list that's longer than its scan examines nothing" with scenarios {
  with_server(() => {
    text = `{ product_count products(order: "price", scan: 3) { id } }`
    expect send("a", "wait 6 {text}").lines() == [
      `{"id":"6","type":"data","data":{"product_count":4,"products":{"$error":"scan"}}}`,
      `{"id":"6","type":"done","batches":{"catalog":[1]}}`,
    ]
    expect send("a", "wait 6 {text.replace("3", "4")}")
      .contains(`"products":[{"id":"pegs"},{"id":"tarp"},{"id":"stove"},{"id":"tent"}]`)
  })
}

test "each list's scan counts against the limit, and their lookups share calls" with scenarios {
  with_server(() => {
    text = `{ categories { products(order: "-stars", in_stock: true) { id } } }`
    expect send("a", "query 7 {text}").contains(`"code":"too_costly","cost":10222,`)
    expect source_totals() == []

    bounded = text.replace("true", "true, scan: 3")
    expect send("a", "cost 7 {bounded}").contains(`"cost":282,`)
    expect send("a", "query 7 {bounded}").lines() == [
      `{"id":"7","type":"data","data":{"categories":`
        + `[{"products":{"$pending":true}},{"products":{"$pending":true}}]}}`,
      `{"id":"7","type":"patch","path":["categories",0,"products"],`
        + `"data":[{"id":"tent"},{"id":"pegs"}]}`,
      `{"id":"7","type":"patch","path":["categories",1,"products"],"data":[{"id":"stove"}]}`,
      `{"id":"7","type":"done","batches":{"catalog":[1,2,3],"inventory":[4],"reviews":[4]}}`,
    ]
  })
}

test "a slow count or list doesn't delay the first reply" with scenarios {
  var contents = sample_catalog()
  contents.sources["pricing"].delay_ms = 1000
  (key, search, value) = each(
    ("product_count", `(min_cents: 1, in_stock: true)`, "3"),
    (
      "products",
      `(min_cents: 1, order: "stars") { id }`,
      `[{"id":"tarp"},{"id":"stove"},{"id":"tent"},{"id":"pegs"}]`,
    ),
  )
  page = `product(id: "stove") { category { products { variants { price_cents } } } }`
  with_server_for(contents, () => {
    expect exchange("a", "query 1 \{ {page} {key}{search} }\n", 1400ms).lines() == [
      `{"id":"1","type":"data","data":{"product":{"category":{"products":[{"variants":`
        + `[{"price_cents":4500},{"$error":"pricing"}]}]}},"`
        + key
        + `":{"$pending":true}}}`,
    ]

    rest = exchange("a", "", 2s)
    expect outline(rest) == ["1 patch", "1 done"]
    expect rest.contains("\"path\":[\"{key}\"],\"data\":{value}}")
  })
}

test "a slow count that's longer than its scan is settled in the first reply" with scenarios {
  with_server(() => {
    expect send("a", `query 1 { product_count(in_stock: true, scan: 3) }`).lines() == [
      `{"id":"1","type":"data","data":{"product_count":{"$error":"scan"}}}`,
      `{"id":"1","type":"done","batches":{"catalog":[1]}}`,
    ]
  })
}

test "a slow count comes in the first reply only if other fields' lookups have settled it"
    with scenarios {
  with_server(() => {
    count = `product_count(min_cents: 30000, in_stock: true)`
    expect send("a", "query 2 \{ {count} }").lines() == [
      `{"id":"2","type":"data","data":{"product_count":{"$pending":true}}}`,
      `{"id":"2","type":"patch","path":["product_count"],"data":0}`,
      `{"id":"2","type":"done","batches":{"catalog":[1],"pricing":[4]}}`,
    ]
    expect send("a", "query 3 \{ products \{ from_cents } {count} }").lines() == [
      `{"id":"3","type":"data","data":{"products":[{"from_cents":24900},{"from_cents":1200},`
        + `{"from_cents":3500},{"from_cents":4500}],"product_count":0}}`,
      `{"id":"3","type":"done","batches":{"catalog":[1],"pricing":[4]}}`,
    ]
  })
}

test "an accessory that's listed twice is two entries, and one lookup" with scenarios {
  var contents = sample_catalog()
  contents.products[0].accessories = ["pegs", "tarp", "pegs"]
  text = `{ product(id: "tent") { accessories(order: "price", scan: 3) { id } } }`
  with_server_for(contents, () => {
    expect send("a", "wait 1 {text}").lines() == [
      `{"id":"1","type":"data","data":{"product":{"accessories":`
        + `[{"id":"pegs"},{"id":"pegs"},{"id":"tarp"}]}}}`,
      `{"id":"1","type":"done","batches":{"catalog":[1,2],"recommendations":[1],"pricing":[2]}}`,
    ]
    expect send("a", "wait 1 {text.replace("3", "2")}").lines() == [
      `{"id":"1","type":"data","data":{"product":{"accessories":{"$error":"scan"}}}}`,
      `{"id":"1","type":"done","batches":{"catalog":[1],"recommendations":[1]}}`,
    ]
  })
}

test "a bound on the price has to fit in 64 bits" with scenarios {
  with_server(() => {
    expect only_data(`wait 1 { product_count(max_cents: 9223372036854775807) }`)
      == `{"product_count":4}`
    expect send("a", `wait 1 { product_count(max_cents: 9223372036854775808) }`).lines() == [
      `{"id":"1","type":"error","code":"bad_query","message":"max_cents must be a whole number",`
        + `"column":28}`,
    ]
  })
}
