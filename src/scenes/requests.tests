// What each kind of request is answered with.
import json
import tasks
import server/scenarios
import ../catalog { Behavior }
import ../helpers { CallSizes, listed_sizes, sample_catalog }
import ../main { with_server, with_server_for, with_slow_server }
import ../schema { Source }
import ./clients { exchange, only_data, outline, send, source_totals }

// Returns the calls and lookups that these `done` replies list, in the form of `source_totals`.
fn listed_totals(replies: Str) -> List<Text> {
  var sizes = CallSizes()
  for line in replies.lines().filter(each => each.contains(`"type":"done"`)) {
    for source, own in listed_sizes(line) { sizes.get_or_insert(source, []).extend(own) }
  }

  sizes.map((source, all) => "{source} {all.size}/{all.sum()}").sorted()
}

test "the schema gives each field's type and source" with scenarios {
  with_server(() => {
    reply = json.parse(send("a", "schema s"))
    expect reply.at("id").text() == "s"
    expect reply.at("types").at("Product").at("accessories").json()
      == `{"type":"[Product]","arguments":["first","skip","min_cents","max_cents","min_stars",`
        + `"on_sale","in_stock","order","scan"],"optional":true,"source":"recommendations",`
        + `"quick":false,"weight":1}`
    expect reply.at("types").at("Category").at("product_count").json()
      == `{"type":"Int","arguments":["min_cents","max_cents","min_stars","on_sale","in_stock",`
        + `"scan"],"optional":true,"source":"catalog","quick":true,"weight":1}`
    expect reply.at("types").at("Product").at("variants").at("arguments").json()
      == `["first","skip"]`
    expect reply.at("types").at("Product").at("on_sale").json()
      == `{"type":"Bool","arguments":[],"optional":true,"source":"pricing","quick":true,"weight":1}`
  })
}

test "a client can ask what a query costs, and carry on after a mistake" with scenarios {
  with_server(() => {
    expect send("a", `cost 1 { products { weight } }`)
      == `{"id":"1","type":"error","code":"bad_query","message":"Product has no field weight",`
        + `"column":14}`
        + "\n"
    expect send("a", `cost 2 { products { name } }`)
      == `{"id":"2","type":"cost","cost":22,"limit":10000}` + "\n"
  })
}

test "waiting gives the whole answer, and looks each object up once" with scenarios {
  with_server(() => {
    text = `{ products(first: 3) { accessories { variants { stock } } } }`
    expect send("a", "wait 1 {text}").lines() == [
      `{"id":"1","type":"data","data":{"products":[`
        + `{"accessories":[{"variants":[{"stock":240}]},{"variants":[{"stock":0}]}]},`
        + `{"accessories":[]},{"accessories":[{"variants":[{"stock":240}]}]}]}}`,
      `{"id":"1","type":"done","batches":{"catalog":[1,2],"recommendations":[3],"inventory":[2]}}`,
    ]
  })
}

test "the quick fields come first, and each slow one comes when its source answers" with scenarios {
  with_slow_server(() => {
    text = `{ product(id: "tarp") { name stars accessories { name variants { stock } } } }`
    expect exchange("a", "query 1 {text}\n", 300ms).lines() == [
      `{"id":"1","type":"data","data":{"product":{"name":"Ground tarp",`
        + `"stars":{"$pending":true},"accessories":{"$pending":true}}}}`,
    ]
    expect exchange("a", "", 1s).lines() == [
      `{"id":"1","type":"patch","path":["product","accessories"],`
        + `"data":[{"name":"Alloy pegs","variants":[{"stock":{"$pending":true}}]}]}`,
    ]
    expect exchange("a", "", 1s).lines() == [
      `{"id":"1","type":"patch","path":["product","accessories",0,"variants",0,"stock"],"data":240}`,
    ]
    expect exchange("a", "", 1s).lines() == [
      `{"id":"1","type":"patch","path":["product","stars"],"data":4}`,
      `{"id":"1","type":"done","batches":`
        + `{"catalog":[1,1],"recommendations":[1],"reviews":[1],"inventory":[1]}}`,
    ]
  })
}

test "a query may cost the limit, and no more" with scenarios {
  with_server(() => {
    large = `products(first: 97) { variants(first: 50) { sku } id }`  // with the root, 9,993
    expect send("a", "wait 1 \{ {large} categories(first: 2) \{ id name } }").contains("done")
    expect send(
      "a",
      "wait 2 \{ {large} categories(first: 1) \{ id name a: id b: id c: id d: id } }",
    ) == `{"id":"2","type":"error","code":"too_costly","cost":10001,"limit":10000}` + "\n"
  })
}

test "a product's price and stock take one lookup each, which no failing SKU affects"
    with scenarios {
  with_server(() => {
    expect send("a", "wait 1 \{ products \{ id from_cents on_sale in_stock } }").lines() == [
      `{"id":"1","type":"data","data":{"products":[`
        + `{"id":"tent","from_cents":24900,"on_sale":true,"in_stock":true},`
        + `{"id":"pegs","from_cents":1200,"on_sale":false,"in_stock":true},`
        + `{"id":"tarp","from_cents":3500,"on_sale":false,"in_stock":false},`
        + `{"id":"stove","from_cents":4500,"on_sale":false,"in_stock":true}]}}`,
      `{"id":"1","type":"done","batches":{"catalog":[1,4],"pricing":[4],"inventory":[4]}}`,
    ]
  })
}

test "a sale price counts even if it's higher, and a product with no variants has no price"
    with scenarios {
  var contents = sample_catalog()
  contents.products[1].variants[0].sale_cents = 1500
  contents.products[2].variants.clear()
  with_server_for(contents, () => {
    expect only_data(`wait 1 { products(skip: 1, first: 2) { id from_cents on_sale in_stock } }`)
      == `{"products":[{"id":"pegs","from_cents":1500,"on_sale":true,"in_stock":true},`
        + `{"id":"tarp","from_cents":null,"on_sale":false,"in_stock":false}]}`
  })
}

test "a failing empty id fails the store's lists, and nothing else" with scenarios {
  var contents = sample_catalog()
  contents.sources["catalog"] = Behavior { failing: Set.of([""]) }
  text = `{ product_count products { id } categories { id } product(id: "tent") { name } `
    + `category(id: "kitchen") { product_count } }`
  with_server_for(contents, () => {
    expect only_data("wait 1 {text}")
      == `{"product_count":{"$error":"catalog"},"products":{"$error":"catalog"},`
        + `"categories":{"$error":"catalog"},"product":{"name":"Ridge tent"},`
        + `"category":{"product_count":1}}`
  })
}

test "the sources' totals cover all clients, and a refused query adds nothing" with scenarios {
  with_server(() => {
    too_costly = `{ products(first: 100) { variants(first: 100) { stock } } }`
    expect outline(send("a", "query 1 {too_costly}")) == ["1 error"]
    expect source_totals() == []

    simulate(only: [], () => tasks.each_index(3, n => {
      _ = exchange("c{n}", "query 1 \{ products \{ stars } }\n", 5s)
    }))

    expect source_totals() == ["catalog 3/3", "reviews 3/12"]
  })
}

test "`stats` counts a call that a query ends without waiting for" with scenarios {
  var contents = sample_catalog()
  for source in Source.all {
    contents.sources.get_or_insert(source.name, Behavior {}).delay_ms = 0
  }

  text =
    `{ product(id: "stove") { variants(skip: 1) { price_cents product { category { name } } } } }`
  with_server_for(contents, () => {
    replies = List.filled_by(20, _ => send("a", "wait 1 {text}")).join("")
    expect replies.count(`"data":{"product":{"variants":[{"$error":"pricing"}]}}}`) == 20
    expect source_totals().sorted() == listed_totals(replies)
  })
}
