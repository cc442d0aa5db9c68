// A scene runs the real main on a simulated network and clock, so a wait takes no time and a race
// can be repeated. This file starts their servers and tests the start itself. The others are in
// scenes/, by subject.
import json
import random
import tasks
import server/scenarios { checkpoint }
import ./catalog { Behavior, Catalog }
import ./helpers { sample, sample_catalog }
import ./model
import ./schema { Source }
import ./scenes/clients {
  connect_and_send, exchange, only_data, outline, quick_query, send, send_and_close, slow_queries,
  slow_query, source_totals,
}

const arguments: [Str] = ["--listen", "127.0.0.1:8090", "--catalog", "catalog.json"]

pub fn with_server(scenario: fn()) {
  scenarios.run(main, settings: arguments, files: [("catalog.json", sample)], scenario)
}

// A scene reads in steps of 100 ms, so a test of timing needs sources that are further apart.
pub fn with_slow_server(scenario: fn()) {
  var contents = sample_catalog()
  for (source, delay_ms) in [("recommendations", 1000), ("inventory", 1000), ("reviews", 3000)] {
    contents.sources[source] = Behavior { delay_ms }
  }

  with_server_for(contents, scenario)
}

pub fn with_server_for(contents: Catalog, options: [Str] = [], scenario: fn()) {
  scenarios.run(
    main,
    settings: arguments + options,
    files: [("catalog.json", json.encode(contents).bytes)],
    scenario,
  )
}

test "the schema gives each field's type and source" with scenarios {
  with_server(() => {
    reply = json.parse(send("a", "schema s"))
    expect reply.at("id").text() == "s"
    expect reply.at("types").at("Product").at("accessories").json()
      == `{"type":"[Product]","arguments":["first","skip","min_cents","max_cents","min_stars",`
        + `"on_sale","in_stock","order","scan"],"optional":true,"source":"recommendations",`
        + `"quick":false,"weight":1}`
    expect reply.at("types").at("Category").at("product_count").json()
      == `{"type":"Int","arguments":["min_cents","max_cents","min_stars","on_sale","in_stock",`
        + `"scan"],"optional":true,"source":"catalog","quick":true,"weight":1}`
    expect reply.at("types").at("Product").at("variants").at("arguments").json()
      == `["first","skip"]`
    expect reply.at("types").at("Product").at("on_sale").json()
      == `{"type":"Bool","arguments":[],"optional":true,"source":"pricing","quick":true,"weight":1}`
  })
}

test "a client can ask what a query costs, and carry on after a mistake" with scenarios {
  with_server(() => {
    expect send("a", `cost 1 { products { weight } }`)
      == `{"id":"1","type":"error","code":"bad_query","message":"Product has no field weight",`
        + `"column":14}`
        + "\n"
    expect send("a", `cost 2 { products { name } }`)
      == `{"id":"2","type":"cost","cost":22,"limit":10000}` + "\n"
  })
}

test "waiting gives the whole answer, and looks each object up once" with scenarios {
  with_server(() => {
    text = `{ products(first: 3) { accessories { variants { stock } } } }`
    expect send("a", "wait 1 {text}").lines() == [
      `{"id":"1","type":"data","data":{"products":[`
        + `{"accessories":[{"variants":[{"stock":240}]},{"variants":[{"stock":0}]}]},`
        + `{"accessories":[]},{"accessories":[{"variants":[{"stock":240}]}]}]}}`,
      `{"id":"1","type":"done","batches":{"catalog":[1,2],"recommendations":[3],"inventory":[2]}}`,
    ]
  })
}

test "the quick fields come first, and each slow one comes when its source answers" with scenarios {
  with_slow_server(() => {
    text = `{ product(id: "tarp") { name stars accessories { name variants { stock } } } }`
    expect exchange("a", "query 1 {text}\n", 300ms).lines() == [
      `{"id":"1","type":"data","data":{"product":{"name":"Ground tarp",`
        + `"stars":{"$pending":true},"accessories":{"$pending":true}}}}`,
    ]
    expect exchange("a", "", 1s).lines() == [
      `{"id":"1","type":"patch","path":["product","accessories"],`
        + `"data":[{"name":"Alloy pegs","variants":[{"stock":{"$pending":true}}]}]}`,
    ]
    expect exchange("a", "", 1s).lines() == [
      `{"id":"1","type":"patch","path":["product","accessories",0,"variants",0,"stock"],"data":240}`,
    ]
    expect exchange("a", "", 1s).lines() == [
      `{"id":"1","type":"patch","path":["product","stars"],"data":4}`,
      `{"id":"1","type":"done","batches":`
        + `{"catalog":[1,1],"recommendations":[1],"reviews":[1],"inventory":[1]}}`,
    ]
  })
}

test "a query may cost the limit, and no more" with scenarios {
  with_server(() => {
    large = `products(first: 97) { variants(first: 50) { sku } id }`  // with the root, 9,993
    expect send("a", "wait 1 \{ {large} categories(first: 2) \{ id name } }").contains("done")
    expect send(
      "a",
      "wait 2 \{ {large} categories(first: 1) \{ id name a: id b: id c: id d: id } }",
    ) == `{"id":"2","type":"error","code":"too_costly","cost":10001,"limit":10000}` + "\n"
  })
}

test "the server won't start on a catalog that contradicts itself" with scenarios {
  broken = sample.replace(`["pegs"]`, `["rope"]`)
  scenarios.run(main, autostart: false, files: [("catalog.json", broken)], () => {
    since = checkpoint()
    scenarios.start(arguments.map(word => copy word))
    expect since.exit_codes() == [2]
    expect since.was_logged("there's no product rope")
  })
}

test "a slow query doesn't hold up the next one on its connection" with scenarios {
  with_slow_server(() => {
    expect outline(send("a", "query slow {slow_query}")) == ["slow data"]
    expect outline(send("a", "query quick {quick_query}")) == ["quick data", "quick done"]
    expect outline(exchange("a", "", 2s)) == ["slow patch", "slow done"]
  })
}

test "requests with the same id take turns" with scenarios {
  with_slow_server(() => {
    replies = exchange("a", "query 1 {slow_query}\ncost 1 {quick_query}\n", 4s)
    expect outline(replies) == ["1 data", "1 patch", "1 done", "1 cost"]
    expect outline(exchange("a", "query a {slow_query}\n".repeat(2), 7s))
      == ["a data", "a patch", "a done", "a data", "a patch", "a done"]
  })
}

test "a hundred queries all get their first reply before any gets a patch" with scenarios {
  with_server(() => {
    start = Clock.monotonic()
    replies = send_and_close(slow_queries(100)).lines().map(line => copy line)
    expect 300ms <= Clock.monotonic() - start < 400ms
    expect replies.size == 300 and replies[..100].all(line => line.contains(`"type":"data"`))
    for n in 1..=100 {
      own = "\{\"id\":\"{n}\",\"type\":"
      expect replies.filter_map(line => line.strip_prefix(own).map(rest => copy rest)) == [
        `"data","data":{"product":{"name":"Ridge tent","stars":{"$pending":true}}}}`,
        `"patch","path":["product","stars"],"data":5}`,
        `"done","batches":{"catalog":[1],"reviews":[1]}}`,
      ]
    }
  })
}

test "the 101st request waits for another to end, and so do the lines after it" with scenarios {
  with_server(() => {
    replies = outline(exchange("a", slow_queries(101) + "schema s\n", 1s))
    first_done = replies.find_where(reply => reply.ends_with("done")) else panic("none finished")
    expect replies[..first_done].count(reply => reply.ends_with("data")) == 100
    expect replies[first_done..].has("101 data") and replies[first_done..].has("s schema")
    expect replies.count(reply => reply.ends_with("done")) == 101
  })
}

test "a quick query waits for none of up to 99 others" with scenarios {
  with_slow_server(() => {
    _ = exchange("a", slow_queries(each(1, 8, 9, 50, 99)), 300ms)
    expect outline(exchange("a", "query q {quick_query}\n", 100ms)) == ["q data", "q done"]
  })
}

test "first replies stay quick at 40 pages a second" with scenarios {
  with_server(() => {
    client = connect_and_send("")
    for n in 0..200 {
      client.add("query {n} {slow_query}\n".bytes)
      scenarios.wait(25ms)
      expect outline((client.next() else panic("it closed")).utf8_lossy()).has("{n} data")
    }
  })
}

// With `only: []` there are no faults, and just the order of the server's tasks changes.
test "clients with several queries at once each get their own answers" with scenarios {
  with_server(() => {
    products = ["tent", "pegs", "tarp"]
    requests = products.map(id => {
      "query {id} \{ product(id: \"{id}\") \{ id stars accessories \{ variants \{ stock } } } }\n"
    })

    expected =
      requests.map(line => model.assemble(exchange("a", line.replace("query", "wait"), 1s).lines()))
    replies =
      simulate(only: [], () => tasks.map_index(3, n => exchange("c{n}", requests.join(""), 5s)))
    for lines in replies {
      for at, id in products {
        own = lines.lines().filter(line => line.starts_with("\{\"id\":\"{id}\""))
        expect model.assemble(own) == expected[at]
      }
    }
  })
}

// Each client sends more than the hundred that run at once, so that some of them wait.
test "drawn queries from several clients at once each get the model's answer" (seed: u64)
    with scenarios {
  var rng = random.new(seed)
  shop = model.any_catalog(edit rng)
  picks = List.filled_by(20, _ => model.any_picks(edit rng, "store", 4))
  requests = List.filled_by(20, n => "query {n} {model.query_text(picks[n])}\n")
  others = List.filled_by(92, n => "query other{n} \{ products(first: 1) \{ stars } }\n").join("")
  with_server_for(shop, () => {
    replies =
      tasks.map_index(2, c => exchange("c{c}", others + requests[c * 10..][..10].join(""), 10s))
    for n in 0..20 {
      own = replies[n / 10].lines().filter(line => line.starts_with("\{\"id\":\"{n}\""))
      expected = model.answer(shop, "store", "", picks[n])
      shown = json.parse(own[0]).at("data").tree()
      expect shown.json() == model.first_reply(expected, picks[n], shown).json()
      expect model.assemble(own).json() == expected.json()
    }
  })
}

test "the sources' totals cover all clients, and a refused query adds nothing" with scenarios {
  with_server(() => {
    too_costly = `{ products(first: 100) { variants(first: 100) { stock } } }`
    expect outline(send("a", "query 1 {too_costly}")) == ["1 error"]
    expect source_totals() == []

    simulate(only: [], () => tasks.each_index(3, n => {
      _ = exchange("c{n}", "query 1 \{ products \{ stars } }\n", 5s)
    }))

    expect source_totals() == ["catalog 3/3", "reviews 3/12"]
  })
}

test "large queries wait for room, and are refused after five seconds" with scenarios {
  with_slow_server(() => {
    large = `{ products(first: 97) { variants(first: 50) { sku } stars } }`  // 25 fit at a time.
    requests = List.filled_by(8, n => "query {n} {large}\n").join("")
    replies = tasks
      .map_index(7, n => exchange("c{n}", requests, 8s))
      .join("")
      .lines()
      .map(line => copy line)
    expect replies.count(line => line.contains(`"type":"done"`)) == 50
    expect replies.count(line => line.contains(`"code":"busy"`)) == 6
  })
}

test "one connection's queries share the budget, and a quick one takes its turn" with scenarios {
  with_slow_server(() => {
    large = `{ products(first: 97) { variants(first: 50) { sku } stars } }`  // 25 fit at a time.
    requests = List.filled_by(60, n => "query {n} {large}\n")
    start = exchange("a", requests[..25].join(""), 300ms)
    expect outline(exchange("a", "query q {quick_query}\n", 100ms)) == ["q data", "q done"]

    rest = exchange("a", requests[25..].join("") + "query q {quick_query}\n", 8s)
    expect outline(start + rest).count(reply => reply.ends_with("done")) == 51
    expect rest.count(`"code":"busy"`) == 10 and outline(rest).has("q done")
  })
}

test "the operator can set the cost limit" with scenarios {
  with_server_for(sample_catalog(), ["--max-cost", "3"], () => {
    expect outline(send("a", "query 1 {quick_query}")) == ["1 data", "1 done"]
    expect send("a", "query 2 {slow_query}").contains(`"code":"too_costly","cost":4,"limit":3`)
  })
}

test "a client that's slow to read loses nothing, and doesn't hold up another" with scenarios {
  with_server(() => {
    aliases = List.filled_by(900, n => "a{n}: description").join(" ")  // about 50 KB in reply
    large = "\{ product(id: \"tent\") \{ stars {aliases} } }"
    start = exchange("a", List.filled_by(4, n => "query {n} {large}\n").join(""), 0s)
    scenarios.wait(20s)
    expect outline(send("b", "query 1 {quick_query}")) == ["1 data", "1 done"]

    replies = outline(start + exchange("a", "", 2s))
    for n in 0..4 {
      expect replies.filter(reply => reply.starts_with("{n}"))
        == ["{n} data", "{n} patch", "{n} done"]
    }
  })
}

test "an answer counts against the budget while its client hasn't read it" with scenarios {
  var contents = sample_catalog()
  contents.products[0].description = "x".repeat(2000)
  with_server_for(contents, ["--max-cost", "100000"], () => {
    // It costs 99,102, so two fit at a time, and its answer has about 200 KB.
    aliases = List.filled_by(99, n => "a{n}: description").join(" ")
    request = "query 1 \{ products(first: 100) \{ {aliases} } }\n"
    for client in 0..4 { expect exchange("c{client}", request, 0s) == "" }
    scenarios.wait(10s)

    ends = List.filled_by(4, client => outline(exchange("c{client}", "", 1s)).join(", "))
    expect ends == ["1 data, 1 done", "1 data, 1 done", "1 error", "1 error"]
  })
}

test "clients that don't read hold no more answers than their address's budget" (seed: u64)
    with scenarios {
  set_time_limit(120s)
  var rng = random.new(seed), contents = sample_catalog()
  for edit product in contents.products { product.description = "\"".repeat(2000) }

  // The bulk of the answer, at least 300 KB, is in the first reply or in the last patch.
  aliases = List.filled_by(40 + rng.below(60), n => "a{n}: description").join(" ")
  page = "(first: 100) \{ {aliases} }"
  bulk = if rng.below(2) == 0 { "category \{ products{page} }" } else { "accessories{page}" }
  text = "\{ product(id: \"tent\") \{ variants(first: 1) \{ price_cents } {bulk} } }"

  most_requests = 1 + rng.below(3)
  requests = List.filled_by(7, _ => List.filled_by(1 + rng.below(most_requests), id => {
    "{if rng.below(2) == 0 { "query" } else { "wait" }} {id} {text}\n"
  }))

  with_server_for(contents, ["--max-cost", "100000"], () => {
    most_running = 250_000 / json.parse(send("a", "cost 1 {text}")).at("cost").int()
    for client, lines in requests { _ = exchange("c{client}", lines.join(""), 0s) }
    scenarios.wait(20s)

    // Each query that has begun has asked for one price.
    expect source_totals().has("pricing {most_running}/{most_running}")
  })
}

test "a product's price and stock take one lookup each, which no failing SKU affects"
    with scenarios {
  with_server(() => {
    expect send("a", "wait 1 \{ products \{ id from_cents on_sale in_stock } }").lines() == [
      `{"id":"1","type":"data","data":{"products":[`
        + `{"id":"tent","from_cents":24900,"on_sale":true,"in_stock":true},`
        + `{"id":"pegs","from_cents":1200,"on_sale":false,"in_stock":true},`
        + `{"id":"tarp","from_cents":3500,"on_sale":false,"in_stock":false},`
        + `{"id":"stove","from_cents":4500,"on_sale":false,"in_stock":true}]}}`,
      `{"id":"1","type":"done","batches":{"catalog":[1,4],"pricing":[4],"inventory":[4]}}`,
    ]
  })
}

test "a list with a slow filter is pending, and then comes in one patch" with scenarios {
  with_server(() => {
    text = `{ category(id: "shelter") { name product_count `
      + `products(in_stock: true, max_cents: 5000) { name } } }`
    expect send("a", "query 3 {text}").lines() == [
      `{"id":"3","type":"data","data":{"category":{"name":"Shelter","product_count":3,`
        + `"products":{"$pending":true}}}}`,
      `{"id":"3","type":"patch","path":["category","products"],"data":[{"name":"Alloy pegs"}]}`,
      `{"id":"3","type":"done","batches":{"catalog":[1,1],"pricing":[3],"inventory":[2]}}`,
    ]
  })
}

test "a query whose fields are all slow still gets its first reply at once" with scenarios {
  with_slow_server(() => {
    text = `{ products(in_stock: false) { id stars } }`
    expect exchange("a", "query 1 {text}\n", 100ms).lines()
      == [`{"id":"1","type":"data","data":{"products":{"$pending":true}}}`]
    expect exchange("a", "", 5s).lines() == [
      `{"id":"1","type":"patch","path":["products"],`
        + `"data":[{"id":"tarp","stars":{"$pending":true}}]}`,
      `{"id":"1","type":"patch","path":["products",0,"stars"],"data":4}`,
      `{"id":"1","type":"done","batches":{"catalog":[1,1],"inventory":[4],"reviews":[1]}}`,
    ]
  })
}

test "a count and a page in order share one call, and come in the first reply" with scenarios {
  with_server(() => {
    (arguments_after, page) =
      each(("", `{"id":"stove"},{"id":"tarp"}`), (", skip: 2", `{"id":"pegs"}`))
    text = `{ product_count(max_cents: 4500) products(max_cents: 4500, order: "-price", first: 2`
      + arguments_after
      + `) { id } }`
    expect send("a", "cost 2 {text}").contains(`"cost":1007,`)
    expect send("a", "query 2 {text}").lines() == [
      `{"id":"2","type":"data","data":{"product_count":3,"products":[` + page + "]}}",
      `{"id":"2","type":"done","batches":{"catalog":[1,`
        + "{page.count("id")}"
        + `],"pricing":[4]}}`,
    ]
  })
}

test "a list that's longer than its scan examines nothing" with scenarios {
  with_server(() => {
    text = `{ product_count products(order: "price", scan: 3) { id } }`
    expect send("a", "wait 6 {text}").lines() == [
      `{"id":"6","type":"data","data":{"product_count":4,"products":{"$error":"scan"}}}`,
      `{"id":"6","type":"done","batches":{"catalog":[1]}}`,
    ]
    expect send("a", "wait 6 {text.replace("3", "4")}")
      .contains(`"products":[{"id":"pegs"},{"id":"tarp"},{"id":"stove"},{"id":"tent"}]`)
  })
}

test "each list's scan counts against the limit, and their lookups share calls" with scenarios {
  with_server(() => {
    text = `{ categories { products(order: "-stars", in_stock: true) { id } } }`
    expect send("a", "query 7 {text}").contains(`"code":"too_costly","cost":10222,`)
    expect source_totals() == []

    bounded = text.replace("true", "true, scan: 3")
    expect send("a", "cost 7 {bounded}").contains(`"cost":282,`)
    expect send("a", "query 7 {bounded}").lines() == [
      `{"id":"7","type":"data","data":{"categories":`
        + `[{"products":{"$pending":true}},{"products":{"$pending":true}}]}}`,
      `{"id":"7","type":"patch","path":["categories",0,"products"],`
        + `"data":[{"id":"tent"},{"id":"pegs"}]}`,
      `{"id":"7","type":"patch","path":["categories",1,"products"],"data":[{"id":"stove"}]}`,
      `{"id":"7","type":"done","batches":{"catalog":[1,2,3],"inventory":[4],"reviews":[4]}}`,
    ]
  })
}

test "an item whose marked field is null is missing, and the mark costs nothing" with scenarios {
  with_server(() => {
    text = `{ products { id description! } }`
    expect only_data("wait 1 {text}")
      == `{"products":[{"id":"tent","description":"A three-season tent that one person can pitch."},`
        + `{"$error":"missing"},{"$error":"missing"},`
        + `{"id":"stove","description":"Boils a litre in four minutes."}]}`
    expect send("a", "cost 1 {text}").contains(`"cost":122,`)
    expect send("a", "cost 1 {text.replace("!", "")}").contains(`"cost":122,`)
  })
}

test "a marked quick field is settled in the first reply" with scenarios {
  with_server(() => {
    text = `{ product(id: "tent") { name variants { sku sale: sale_cents ! } } }`
    expect only_data("query 2 {text}")
      == `{"product":{"name":"Ridge tent",`
        + `"variants":[{"$error":"missing"},{"sku":"tent-3","sale":25900}]}}`
    expect only_data("query 2 {text.replace("tent", "stove")}")
      == `{"product":{"name":"Pocket stove",`
        + `"variants":[{"$error":"missing"},{"$error":"pricing"}]}}`
  })
}

test "false, 0 and an empty list are values for a marked field" with scenarios {
  with_server(() => {
    text = `{ product(id: "pegs") { name! on_sale! category { product_count(min_cents: 30000)! `
      + `products(min_cents: 30000)! { id } } } }`
    expect only_data("wait 3 {text}")
      == `{"product":{"name":"Alloy pegs","on_sale":false,`
        + `"category":{"product_count":0,"products":[]}}}`
  })
}

test "a marked search's error spreads to the nearest optional field" with scenarios {
  with_server(() => {
    text = `{ product_count product(id: "tent") { name category { name `
      + `products(order: "price", scan: 2)! { id } } } }`
    expect only_data("wait 4 {text}") == `{"product_count":4,"product":{"$error":"scan"}}`
    expect only_data("wait 4 {text.replace("!", "")}")
      == `{"product_count":4,"product":{"name":"Ridge tent",`
        + `"category":{"name":"Shelter","products":{"$error":"scan"}}}}`
  })
}

fn with_unpriced_tarp(scenario: fn()) {
  var contents = sample_catalog()
  contents.sources["pricing"].failing.add("tarp")
  with_server_for(contents, scenario)
}

test "an item whose marked field fails keeps its place" with scenarios {
  with_unpriced_tarp(() => {
    last_two = `{"id":"stove","from_cents":4500},{"id":"tent","from_cents":24900}]}`
    expect only_data(`wait 5 { products(order: "name") { id from_cents! } }`)
      == `{"products":[{"id":"pegs","from_cents":1200},{"$error":"pricing"},` + last_two
    expect only_data(`wait 5 { products(order: "name", skip: 2) { id from_cents! } }`)
      == `{"products":[` + last_two
  })
}

test "the first marked field in the selection gives the error" with scenarios {
  with_unpriced_tarp(() => {
    expect only_data(`wait 6 { product(id: "tarp") { from_cents! description! } }`)
      == `{"product":{"$error":"pricing"}}`
    expect only_data(`wait 6 { product(id: "tarp") { description! from_cents! } }`)
      == `{"product":{"$error":"missing"}}`
    expect only_data(`wait 6 { product(id: "nope") { from_cents! description! } }`)
      == `{"product":null}`
  })
}

test "a misplaced mark is a bad query, and makes no lookups" with scenarios {
  with_server(() => {
    texts: List<Text> = [
      `{ product_count! }`,
      `{ product(id: "tent")! { id } }`,
      `{ products { description!! } }`,
      `{ products { about!: description } }`,
      `{ categories { products!(first: 1) { id } } }`,
    ]
    for text in texts {
      for command in ["query", "wait", "cost"] {
        expect json.parse(send("a", "{command} 7 {text}")).at("code").text() == "bad_query"
      }
    }

    expect source_totals() == []
  })
}

test "a slow list waits for the marked slow fields inside it, and the first reply doesn't"
    with scenarios {
  with_slow_server(() => {
    text = `{ product(id: "tent") { name accessories { name stars! } } }`
    expect exchange("a", "query 1 {text}\n", 300ms).lines() == [
      `{"id":"1","type":"data","data":{"product":{"name":"Ridge tent",`
        + `"accessories":{"$pending":true}}}}`,
    ]
    expect exchange("a", "", 3s) == ""
    expect exchange("a", "", 2s).lines() == [
      `{"id":"1","type":"patch","path":["product","accessories"],`
        + `"data":[{"$error":"missing"},{"name":"Ground tarp","stars":4}]}`,
      `{"id":"1","type":"done","batches":{"catalog":[1,2],"recommendations":[1],"reviews":[2]}}`,
    ]
  })
}

test "a mark that would hold up the first reply is refused, unless the client waits"
    with scenarios {
  with_server(() => {
    text = `{ product(id: "tent") { variants { sku stock! } } }`
    expect json.parse(send("a", "query 1 {text}")).at("code").text() == "bad_query"
    expect source_totals() == []
    expect only_data("wait 1 {text}")
      == `{"product":{"variants":[{"sku":"tent-2","stock":14},{"$error":"inventory"}]}}`
  })
}

test "a slow count or list doesn't delay the first reply" with scenarios {
  var contents = sample_catalog()
  contents.sources["pricing"].delay_ms = 1000
  (key, search, value) = each(
    ("product_count", `(min_cents: 1, in_stock: true)`, "3"),
    (
      "products",
      `(min_cents: 1, order: "stars") { id }`,
      `[{"id":"tarp"},{"id":"stove"},{"id":"tent"},{"id":"pegs"}]`,
    ),
  )
  page = `product(id: "stove") { category { products { variants { price_cents } } } }`
  with_server_for(contents, () => {
    expect exchange("a", "query 1 \{ {page} {key}{search} }\n", 1400ms).lines() == [
      `{"id":"1","type":"data","data":{"product":{"category":{"products":[{"variants":`
        + `[{"price_cents":4500},{"$error":"pricing"}]}]}},"`
        + key
        + `":{"$pending":true}}}`,
    ]

    rest = exchange("a", "", 2s)
    expect outline(rest) == ["1 patch", "1 done"]
    expect rest.contains("\"path\":[\"{key}\"],\"data\":{value}}")
  })
}

// Returns the calls and lookups that these `done` replies list, in the form of `source_totals`.
fn listed_totals(replies: Str) -> List<Text> {
  var sizes = Map<Text, List<Int>>()
  for line in replies.lines().filter(each => each.contains(`"type":"done"`)) {
    for source, own in json.parse(line).at("batches").decode<Map<Text, List<Int>>>() {
      sizes.get_or_insert(source, []).extend(own)
    }
  }

  sizes.map((source, all) => "{source} {all.size}/{all.sum()}").sorted()
}

test "`stats` counts a call that a query ends without waiting for" with scenarios {
  var contents = sample_catalog()
  for source in Source.all {
    contents.sources.get_or_insert(source.name, Behavior {}).delay_ms = 0
  }

  text =
    `{ product(id: "stove") { variants(skip: 1) { price_cents product { category { name } } } } }`
  with_server_for(contents, () => {
    replies = List.filled_by(20, _ => send("a", "wait 1 {text}")).join("")
    expect replies.count(`"data":{"product":{"variants":[{"$error":"pricing"}]}}}`) == 20
    expect source_totals().sorted() == listed_totals(replies)
  })
}
