// A scene runs the real main on a simulated network and clock, so a wait takes no time and a race
// can be repeated. This file starts their servers and tests the start itself. The others are in
// scenes/, by subject.
import json
import tasks
import server/scenarios { checkpoint }
import ./catalog { Behavior, Catalog }
import ./helpers { sample, sample_catalog }
import ./schema { Source }
import ./scenes/clients {
  exchange, only_data, outline, quick_query, send, slow_query, source_totals,
}

const arguments: [Str] = ["--listen", "127.0.0.1:8090", "--catalog", "catalog.json"]

pub fn with_server(scenario: fn()) {
  scenarios.run(main, settings: arguments, files: [("catalog.json", sample)], scenario)
}

// A scene reads in steps of 100 ms, so a test of timing needs sources that are further apart.
pub fn with_slow_server(scenario: fn()) {
  var contents = sample_catalog()
  for (source, delay_ms) in [("recommendations", 1000), ("inventory", 1000), ("reviews", 3000)] {
    contents.sources[source] = Behavior { delay_ms }
  }

  with_server_for(contents, scenario)
}

pub fn with_server_for(contents: Catalog, options: [Str] = [], scenario: fn()) {
  scenarios.run(
    main,
    settings: arguments + options,
    files: [("catalog.json", json.encode(contents).bytes)],
    scenario,
  )
}

test "the schema gives each field's type and source" with scenarios {
  with_server(() => {
    reply = json.parse(send("a", "schema s"))
    expect reply.at("id").text() == "s"
    expect reply.at("types").at("Product").at("accessories").json()
      == `{"type":"[Product]","arguments":["first","skip","min_cents","max_cents","min_stars",`
        + `"on_sale","in_stock","order","scan"],"optional":true,"source":"recommendations",`
        + `"quick":false,"weight":1}`
    expect reply.at("types").at("Category").at("product_count").json()
      == `{"type":"Int","arguments":["min_cents","max_cents","min_stars","on_sale","in_stock",`
        + `"scan"],"optional":true,"source":"catalog","quick":true,"weight":1}`
    expect reply.at("types").at("Product").at("variants").at("arguments").json()
      == `["first","skip"]`
    expect reply.at("types").at("Product").at("on_sale").json()
      == `{"type":"Bool","arguments":[],"optional":true,"source":"pricing","quick":true,"weight":1}`
  })
}

test "a client can ask what a query costs, and carry on after a mistake" with scenarios {
  with_server(() => {
    expect send("a", `cost 1 { products { weight } }`)
      == `{"id":"1","type":"error","code":"bad_query","message":"Product has no field weight",`
        + `"column":14}`
        + "\n"
    expect send("a", `cost 2 { products { name } }`)
      == `{"id":"2","type":"cost","cost":22,"limit":10000}` + "\n"
  })
}

test "waiting gives the whole answer, and looks each object up once" with scenarios {
  with_server(() => {
    text = `{ products(first: 3) { accessories { variants { stock } } } }`
    expect send("a", "wait 1 {text}").lines() == [
      `{"id":"1","type":"data","data":{"products":[`
        + `{"accessories":[{"variants":[{"stock":240}]},{"variants":[{"stock":0}]}]},`
        + `{"accessories":[]},{"accessories":[{"variants":[{"stock":240}]}]}]}}`,
      `{"id":"1","type":"done","batches":{"catalog":[1,2],"recommendations":[3],"inventory":[2]}}`,
    ]
  })
}

test "the quick fields come first, and each slow one comes when its source answers" with scenarios {
  with_slow_server(() => {
    text = `{ product(id: "tarp") { name stars accessories { name variants { stock } } } }`
    expect exchange("a", "query 1 {text}\n", 300ms).lines() == [
      `{"id":"1","type":"data","data":{"product":{"name":"Ground tarp",`
        + `"stars":{"$pending":true},"accessories":{"$pending":true}}}}`,
    ]
    expect exchange("a", "", 1s).lines() == [
      `{"id":"1","type":"patch","path":["product","accessories"],`
        + `"data":[{"name":"Alloy pegs","variants":[{"stock":{"$pending":true}}]}]}`,
    ]
    expect exchange("a", "", 1s).lines() == [
      `{"id":"1","type":"patch","path":["product","accessories",0,"variants",0,"stock"],"data":240}`,
    ]
    expect exchange("a", "", 1s).lines() == [
      `{"id":"1","type":"patch","path":["product","stars"],"data":4}`,
      `{"id":"1","type":"done","batches":`
        + `{"catalog":[1,1],"recommendations":[1],"reviews":[1],"inventory":[1]}}`,
    ]
  })
}

test "a query may cost the limit, and no more" with scenarios {
  with_server(() => {
    large = `products(first: 97) { variants(first: 50) { sku } id }`  // with the root, 9,993
    expect send("a", "wait 1 \{ {large} categories(first: 2) \{ id name } }").contains("done")
    expect send(
      "a",
      "wait 2 \{ {large} categories(first: 1) \{ id name a: id b: id c: id d: id } }",
    ) == `{"id":"2","type":"error","code":"too_costly","cost":10001,"limit":10000}` + "\n"
  })
}

test "the server won't start on a catalog that contradicts itself" with scenarios {
  broken = sample.replace(`["pegs"]`, `["rope"]`)
  scenarios.run(main, autostart: false, files: [("catalog.json", broken)], () => {
    since = checkpoint()
    scenarios.start(arguments.map(word => copy word))
    expect since.exit_codes() == [2]
    expect since.was_logged("there's no product rope")
  })
}

test "the sources' totals cover all clients, and a refused query adds nothing" with scenarios {
  with_server(() => {
    too_costly = `{ products(first: 100) { variants(first: 100) { stock } } }`
    expect outline(send("a", "query 1 {too_costly}")) == ["1 error"]
    expect source_totals() == []

    simulate(only: [], () => tasks.each_index(3, n => {
      _ = exchange("c{n}", "query 1 \{ products \{ stars } }\n", 5s)
    }))

    expect source_totals() == ["catalog 3/3", "reviews 3/12"]
  })
}

test "the operator can set the cost limit" with scenarios {
  with_server_for(sample_catalog(), ["--max-cost", "3"], () => {
    expect outline(send("a", "query 1 {quick_query}")) == ["1 data", "1 done"]
    expect send("a", "query 2 {slow_query}").contains(`"code":"too_costly","cost":4,"limit":3`)
  })
}

test "a product's price and stock take one lookup each, which no failing SKU affects"
    with scenarios {
  with_server(() => {
    expect send("a", "wait 1 \{ products \{ id from_cents on_sale in_stock } }").lines() == [
      `{"id":"1","type":"data","data":{"products":[`
        + `{"id":"tent","from_cents":24900,"on_sale":true,"in_stock":true},`
        + `{"id":"pegs","from_cents":1200,"on_sale":false,"in_stock":true},`
        + `{"id":"tarp","from_cents":3500,"on_sale":false,"in_stock":false},`
        + `{"id":"stove","from_cents":4500,"on_sale":false,"in_stock":true}]}}`,
      `{"id":"1","type":"done","batches":{"catalog":[1,4],"pricing":[4],"inventory":[4]}}`,
    ]
  })
}

test "a list with a slow filter is pending, and then comes in one patch" with scenarios {
  with_server(() => {
    text = `{ category(id: "shelter") { name product_count `
      + `products(in_stock: true, max_cents: 5000) { name } } }`
    expect send("a", "query 3 {text}").lines() == [
      `{"id":"3","type":"data","data":{"category":{"name":"Shelter","product_count":3,`
        + `"products":{"$pending":true}}}}`,
      `{"id":"3","type":"patch","path":["category","products"],"data":[{"name":"Alloy pegs"}]}`,
      `{"id":"3","type":"done","batches":{"catalog":[1,1],"pricing":[3],"inventory":[2]}}`,
    ]
  })
}

test "a query whose fields are all slow still gets its first reply at once" with scenarios {
  with_slow_server(() => {
    text = `{ products(in_stock: false) { id stars } }`
    expect exchange("a", "query 1 {text}\n", 100ms).lines()
      == [`{"id":"1","type":"data","data":{"products":{"$pending":true}}}`]
    expect exchange("a", "", 5s).lines() == [
      `{"id":"1","type":"patch","path":["products"],`
        + `"data":[{"id":"tarp","stars":{"$pending":true}}]}`,
      `{"id":"1","type":"patch","path":["products",0,"stars"],"data":4}`,
      `{"id":"1","type":"done","batches":{"catalog":[1,1],"inventory":[4],"reviews":[1]}}`,
    ]
  })
}

test "a count and a page in order share one call, and come in the first reply" with scenarios {
  with_server(() => {
    (arguments_after, page) =
      each(("", `{"id":"stove"},{"id":"tarp"}`), (", skip: 2", `{"id":"pegs"}`))
    text = `{ product_count(max_cents: 4500) products(max_cents: 4500, order: "-price", first: 2`
      + arguments_after
      + `) { id } }`
    expect send("a", "cost 2 {text}").contains(`"cost":1007,`)
    expect send("a", "query 2 {text}").lines() == [
      `{"id":"2","type":"data","data":{"product_count":3,"products":[` + page + "]}}",
      `{"id":"2","type":"done","batches":{"catalog":[1,`
        + "{page.count("id")}"
        + `],"pricing":[4]}}`,
    ]
  })
}

test "a list that's longer than its scan examines nothing" with scenarios {
  with_server(() => {
    text = `{ product_count products(order: "price", scan: 3) { id } }`
    expect send("a", "wait 6 {text}").lines() == [
      `{"id":"6","type":"data","data":{"product_count":4,"products":{"$error":"scan"}}}`,
      `{"id":"6","type":"done","batches":{"catalog":[1]}}`,
    ]
    expect send("a", "wait 6 {text.replace("3", "4")}")
      .contains(`"products":[{"id":"pegs"},{"id":"tarp"},{"id":"stove"},{"id":"tent"}]`)
  })
}

test "each list's scan counts against the limit, and their lookups share calls" with scenarios {
  with_server(() => {
    text = `{ categories { products(order: "-stars", in_stock: true) { id } } }`
    expect send("a", "query 7 {text}").contains(`"code":"too_costly","cost":10222,`)
    expect source_totals() == []

    bounded = text.replace("true", "true, scan: 3")
    expect send("a", "cost 7 {bounded}").contains(`"cost":282,`)
    expect send("a", "query 7 {bounded}").lines() == [
      `{"id":"7","type":"data","data":{"categories":`
        + `[{"products":{"$pending":true}},{"products":{"$pending":true}}]}}`,
      `{"id":"7","type":"patch","path":["categories",0,"products"],`
        + `"data":[{"id":"tent"},{"id":"pegs"}]}`,
      `{"id":"7","type":"patch","path":["categories",1,"products"],"data":[{"id":"stove"}]}`,
      `{"id":"7","type":"done","batches":{"catalog":[1,2,3],"inventory":[4],"reviews":[4]}}`,
    ]
  })
}

test "an item whose marked field is null is missing, and the mark costs nothing" with scenarios {
  with_server(() => {
    text = `{ products { id description! } }`
    expect only_data("wait 1 {text}")
      == `{"products":[{"id":"tent","description":"A three-season tent that one person can pitch."},`
        + `{"$error":"missing"},{"$error":"missing"},`
        + `{"id":"stove","description":"Boils a litre in four minutes."}]}`
    expect send("a", "cost 1 {text}").contains(`"cost":122,`)
    expect send("a", "cost 1 {text.replace("!", "")}").contains(`"cost":122,`)
  })
}

test "a marked quick field is settled in the first reply" with scenarios {
  with_server(() => {
    text = `{ product(id: "tent") { name variants { sku sale: sale_cents ! } } }`
    expect only_data("query 2 {text}")
      == `{"product":{"name":"Ridge tent",`
        + `"variants":[{"$error":"missing"},{"sku":"tent-3","sale":25900}]}}`
    expect only_data("query 2 {text.replace("tent", "stove")}")
      == `{"product":{"name":"Pocket stove",`
        + `"variants":[{"$error":"missing"},{"$error":"pricing"}]}}`
  })
}

test "false, 0 and an empty list are values for a marked field" with scenarios {
  with_server(() => {
    text = `{ product(id: "pegs") { name! on_sale! category { product_count(min_cents: 30000)! `
      + `products(min_cents: 30000)! { id } } } }`
    expect only_data("wait 3 {text}")
      == `{"product":{"name":"Alloy pegs","on_sale":false,`
        + `"category":{"product_count":0,"products":[]}}}`
  })
}

test "a marked search's error spreads to the nearest optional field" with scenarios {
  with_server(() => {
    text = `{ product_count product(id: "tent") { name category { name `
      + `products(order: "price", scan: 2)! { id } } } }`
    expect only_data("wait 4 {text}") == `{"product_count":4,"product":{"$error":"scan"}}`
    expect only_data("wait 4 {text.replace("!", "")}")
      == `{"product_count":4,"product":{"name":"Ridge tent",`
        + `"category":{"name":"Shelter","products":{"$error":"scan"}}}}`
  })
}

fn with_unpriced_tarp(scenario: fn()) {
  var contents = sample_catalog()
  contents.sources["pricing"].failing.add("tarp")
  with_server_for(contents, scenario)
}

test "an item whose marked field fails keeps its place" with scenarios {
  with_unpriced_tarp(() => {
    last_two = `{"id":"stove","from_cents":4500},{"id":"tent","from_cents":24900}]}`
    expect only_data(`wait 5 { products(order: "name") { id from_cents! } }`)
      == `{"products":[{"id":"pegs","from_cents":1200},{"$error":"pricing"},` + last_two
    expect only_data(`wait 5 { products(order: "name", skip: 2) { id from_cents! } }`)
      == `{"products":[` + last_two
  })
}

test "the first marked field in the selection gives the error" with scenarios {
  with_unpriced_tarp(() => {
    expect only_data(`wait 6 { product(id: "tarp") { from_cents! description! } }`)
      == `{"product":{"$error":"pricing"}}`
    expect only_data(`wait 6 { product(id: "tarp") { description! from_cents! } }`)
      == `{"product":{"$error":"missing"}}`
    expect only_data(`wait 6 { product(id: "nope") { from_cents! description! } }`)
      == `{"product":null}`
  })
}

test "a misplaced mark is a bad query, and makes no lookups" with scenarios {
  with_server(() => {
    texts: List<Text> = [
      `{ product_count! }`,
      `{ product(id: "tent")! { id } }`,
      `{ products { description!! } }`,
      `{ products { about!: description } }`,
      `{ categories { products!(first: 1) { id } } }`,
    ]
    for text in texts {
      for command in ["query", "wait", "cost"] {
        expect json.parse(send("a", "{command} 7 {text}")).at("code").text() == "bad_query"
      }
    }

    expect source_totals() == []
  })
}

test "a slow list waits for the marked slow fields inside it, and the first reply doesn't"
    with scenarios {
  with_slow_server(() => {
    text = `{ product(id: "tent") { name accessories { name stars! } } }`
    expect exchange("a", "query 1 {text}\n", 300ms).lines() == [
      `{"id":"1","type":"data","data":{"product":{"name":"Ridge tent",`
        + `"accessories":{"$pending":true}}}}`,
    ]
    expect exchange("a", "", 3s) == ""
    expect exchange("a", "", 2s).lines() == [
      `{"id":"1","type":"patch","path":["product","accessories"],`
        + `"data":[{"$error":"missing"},{"name":"Ground tarp","stars":4}]}`,
      `{"id":"1","type":"done","batches":{"catalog":[1,2],"recommendations":[1],"reviews":[2]}}`,
    ]
  })
}

test "a mark that would hold up the first reply is refused, unless the client waits"
    with scenarios {
  with_server(() => {
    text = `{ product(id: "tent") { variants { sku stock! } } }`
    expect json.parse(send("a", "query 1 {text}")).at("code").text() == "bad_query"
    expect source_totals() == []
    expect only_data("wait 1 {text}")
      == `{"product":{"variants":[{"sku":"tent-2","stock":14},{"$error":"inventory"}]}}`
  })
}

test "a slow count or list doesn't delay the first reply" with scenarios {
  var contents = sample_catalog()
  contents.sources["pricing"].delay_ms = 1000
  (key, search, value) = each(
    ("product_count", `(min_cents: 1, in_stock: true)`, "3"),
    (
      "products",
      `(min_cents: 1, order: "stars") { id }`,
      `[{"id":"tarp"},{"id":"stove"},{"id":"tent"},{"id":"pegs"}]`,
    ),
  )
  page = `product(id: "stove") { category { products { variants { price_cents } } } }`
  with_server_for(contents, () => {
    expect exchange("a", "query 1 \{ {page} {key}{search} }\n", 1400ms).lines() == [
      `{"id":"1","type":"data","data":{"product":{"category":{"products":[{"variants":`
        + `[{"price_cents":4500},{"$error":"pricing"}]}]}},"`
        + key
        + `":{"$pending":true}}}`,
    ]

    rest = exchange("a", "", 2s)
    expect outline(rest) == ["1 patch", "1 done"]
    expect rest.contains("\"path\":[\"{key}\"],\"data\":{value}}")
  })
}

// Returns the calls and lookups that these `done` replies list, in the form of `source_totals`.
fn listed_totals(replies: Str) -> List<Text> {
  var sizes = Map<Text, List<Int>>()
  for line in replies.lines().filter(each => each.contains(`"type":"done"`)) {
    for source, own in json.parse(line).at("batches").decode<Map<Text, List<Int>>>() {
      sizes.get_or_insert(source, []).extend(own)
    }
  }

  sizes.map((source, all) => "{source} {all.size}/{all.sum()}").sorted()
}

test "`stats` counts a call that a query ends without waiting for" with scenarios {
  var contents = sample_catalog()
  for source in Source.all {
    contents.sources.get_or_insert(source.name, Behavior {}).delay_ms = 0
  }

  text =
    `{ product(id: "stove") { variants(skip: 1) { price_cents product { category { name } } } } }`
  with_server_for(contents, () => {
    replies = List.filled_by(20, _ => send("a", "wait 1 {text}")).join("")
    expect replies.count(`"data":{"product":{"variants":[{"$error":"pricing"}]}}}`) == 20
    expect source_totals().sorted() == listed_totals(replies)
  })
}
