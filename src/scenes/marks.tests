// Fields that are marked with `!`.
import json
import server/scenarios
import ../helpers { sample_catalog }
import ../main { with_server, with_server_for, with_slow_server }
import ./clients { exchange, only_data, send, source_totals }

fn with_unpriced_tarp(scenario: fn()) {
  var contents = sample_catalog()
  contents.sources["pricing"].failing.add("tarp")
  with_server_for(contents, scenario)
}

test "an item whose marked field is null is missing, and the mark costs nothing" with scenarios {
  with_server(() => {
    text = `{ products { id description! } }`
    expect only_data("wait 1 {text}")
      == `{"products":[{"id":"tent","description":"A three-season tent that one person can pitch."},`
        + `{"$error":"missing"},{"$error":"missing"},`
        + `{"id":"stove","description":"Boils a litre in four minutes."}]}`
    expect send("a", "cost 1 {text}").contains(`"cost":122,`)
    expect send("a", "cost 1 {text.replace("!", "")}").contains(`"cost":122,`)
  })
}

test "a marked quick field is settled in the first reply" with scenarios {
  with_server(() => {
    text = `{ product(id: "tent") { name variants { sku sale: sale_cents ! } } }`
    expect only_data("query 2 {text}")
      == `{"product":{"name":"Ridge tent",`
        + `"variants":[{"$error":"missing"},{"sku":"tent-3","sale":25900}]}}`
    expect only_data("query 2 {text.replace("tent", "stove")}")
      == `{"product":{"name":"Pocket stove",`
        + `"variants":[{"$error":"missing"},{"$error":"pricing"}]}}`
  })
}

test "false, 0 and an empty list are values for a marked field" with scenarios {
  with_server(() => {
    text = `{ product(id: "pegs") { name! on_sale! category { product_count(min_cents: 30000)! `
      + `products(min_cents: 30000)! { id } } } }`
    expect only_data("wait 3 {text}")
      == `{"product":{"name":"Alloy pegs","on_sale":false,`
        + `"category":{"product_count":0,"products":[]}}}`
  })
}

test "a marked search's error spreads to the nearest optional field" with scenarios {
  with_server(() => {
    text = `{ product_count product(id: "tent") { name category { name `
      + `products(order: "price", scan: 2)! { id } } } }`
    expect only_data("wait 4 {text}") == `{"product_count":4,"product":{"$error":"scan"}}`
    expect only_data("wait 4 {text.replace("!", "")}")
      == `{"product_count":4,"product":{"name":"Ridge tent",`
        + `"category":{"name":"Shelter","products":{"$error":"scan"}}}}`
  })
}

test "an item whose marked field fails keeps its place" with scenarios {
  with_unpriced_tarp(() => {
    last_two = `{"id":"stove","from_cents":4500},{"id":"tent","from_cents":24900}]}`
    expect only_data(`wait 5 { products(order: "name") { id from_cents! } }`)
      == `{"products":[{"id":"pegs","from_cents":1200},{"$error":"pricing"},` + last_two
    expect only_data(`wait 5 { products(order: "name", skip: 2) { id from_cents! } }`)
      == `{"products":[` + last_two
  })
}

test "the first marked field in the selection gives the error" with scenarios {
  with_unpriced_tarp(() => {
    expect only_data(`wait 6 { product(id: "tarp") { from_cents! description! } }`)
      == `{"product":{"$error":"pricing"}}`
    expect only_data(`wait 6 { product(id: "tarp") { description! from_cents! } }`)
      == `{"product":{"$error":"missing"}}`
    expect only_data(`wait 6 { product(id: "nope") { from_cents! description! } }`)
      == `{"product":null}`
  })
}

test "a misplaced mark is a bad query, and makes no lookups" with scenarios {
  with_server(() => {
    texts: List<Text> = [
      `{ product_count! }`,
      `{ product(id: "tent")! { id } }`,
      `{ products { description!! } }`,
      `{ products { about!: description } }`,
      `{ categories { products!(first: 1) { id } } }`,
    ]
    for text in texts {
      for command in ["query", "wait", "cost"] {
        expect json.parse(send("a", "{command} 7 {text}")).at("code").text() == "bad_query"
      }
    }

    expect source_totals() == []
  })
}

test "a slow list waits for the marked slow fields inside it, and the first reply doesn't"
    with scenarios {
  with_slow_server(() => {
    text = `{ product(id: "tent") { name accessories { name stars! } } }`
    expect exchange("a", "query 1 {text}\n", 300ms).lines() == [
      `{"id":"1","type":"data","data":{"product":{"name":"Ridge tent",`
        + `"accessories":{"$pending":true}}}}`,
    ]
    expect exchange("a", "", 3s) == ""
    expect exchange("a", "", 2s).lines() == [
      `{"id":"1","type":"patch","path":["product","accessories"],`
        + `"data":[{"$error":"missing"},{"name":"Ground tarp","stars":4}]}`,
      `{"id":"1","type":"done","batches":{"catalog":[1,2],"recommendations":[1],"reviews":[2]}}`,
    ]
  })
}

test "a mark that would hold up the first reply is refused, unless the client waits"
    with scenarios {
  with_server(() => {
    text = `{ product(id: "tent") { variants { sku stock! } } }`
    expect json.parse(send("a", "query 1 {text}")).at("code").text() == "bad_query"
    expect source_totals() == []
    expect only_data("wait 1 {text}")
      == `{"product":{"variants":[{"sku":"tent-2","stock":14},{"$error":"inventory"}]}}`
  })
}
