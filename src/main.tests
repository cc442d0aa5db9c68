// These tests run the real main on a simulated network and clock, so a wait takes no time and a
// race can be repeated.
import json
import server/scenarios { checkpoint, send_sigterm, write_bytes, write_bytes_until }
import ./helpers { sample }

const arguments: [Str] = ["--listen", "127.0.0.1:8090", "--catalog", "catalog.json"]

fn with_server(scenario: fn()) {
  scenarios.run(main, settings: arguments, files: [("catalog.json", sample)], scenario)
}

// A scene reads in steps of 100 ms, so a test of timing needs sources that are further apart.
fn with_slow_server(scenario: fn()) {
  var contents = helpers.sample_catalog()
  for (source, delay_ms) in [("recommendations", 1000), ("inventory", 1000), ("reviews", 3000)] {
    contents.sources[source] = catalog.Behavior { delay_ms }
  }

  scenarios.run(
    main,
    settings: arguments,
    files: [("catalog.json", json.encode(contents).bytes)],
    scenario,
  )
}

// Sends a line on the named connection, and returns what arrives within a second.
fn send(connection: Str, line: Str) -> Text { exchange(connection, "{line}\n", 1s) }

fn exchange(connection: Str, text: Str, time: Duration) -> Text {
  write_bytes_until(connection, text, time, _ => false).bytes().utf8_lossy()
}

test "the schema gives each field's type and source" with scenarios {
  with_server(() => {
    reply = json.parse(send("a", "schema s"))
    expect reply.at("id").text() == "s"
    expect reply.at("types").at("Product").at("accessories").json()
      == `{"type":"[Product]","arguments":["first","skip"],"optional":true,`
        + `"source":"recommendations","quick":false}`
  })
}

test "a client can ask what a query costs, and carry on after a mistake" with scenarios {
  with_server(() => {
    expect send("a", `cost 1 { products { weight } }`)
      == `{"id":"1","type":"error","code":"bad_query","message":"Product has no field weight",`
        + `"column":14}`
        + "\n"
    expect send("a", `cost 2 { products { name } }`)
      == `{"id":"2","type":"cost","cost":22,"limit":10000}` + "\n"
  })
}

test "waiting gives the whole answer, and looks each object up once" with scenarios {
  with_server(() => {
    text = `{ products(first: 3) { accessories { variants { stock } } } }`
    expect send("a", "wait 1 {text}").lines() == [
      `{"id":"1","type":"data","data":{"products":[`
        + `{"accessories":[{"variants":[{"stock":240}]},{"variants":[{"stock":0}]}]},`
        + `{"accessories":[]},{"accessories":[{"variants":[{"stock":240}]}]}]}}`,
      `{"id":"1","type":"done","batches":{"catalog":[1,2],"recommendations":[3],"inventory":[2]}}`,
    ]
  })
}

test "the quick fields come first, and each slow one comes when its source answers" with scenarios {
  with_slow_server(() => {
    text = `{ product(id: "tarp") { name stars accessories { name variants { stock } } } }`
    expect exchange("a", "query 1 {text}\n", 300ms).lines() == [
      `{"id":"1","type":"data","data":{"product":{"name":"Ground tarp",`
        + `"stars":{"$pending":true},"accessories":{"$pending":true}}}}`,
    ]
    expect exchange("a", "", 1s).lines() == [
      `{"id":"1","type":"patch","path":["product","accessories"],`
        + `"data":[{"name":"Alloy pegs","variants":[{"stock":{"$pending":true}}]}]}`,
    ]
    expect exchange("a", "", 1s).lines() == [
      `{"id":"1","type":"patch","path":["product","accessories",0,"variants",0,"stock"],"data":240}`,
    ]
    expect exchange("a", "", 1s).lines() == [
      `{"id":"1","type":"patch","path":["product","stars"],"data":4}`,
      `{"id":"1","type":"done","batches":`
        + `{"catalog":[1,1],"recommendations":[1],"reviews":[1],"inventory":[1]}}`,
    ]
  })
}

test "a query may cost the limit, and no more" with scenarios {
  with_server(() => {
    large = `products(first: 97) { variants(first: 50) { sku } id }`  // with the root, 9,993
    expect send("a", "wait 1 \{ {large} categories(first: 2) \{ id name } }").contains("done")
    expect send(
      "a",
      "wait 2 \{ {large} categories(first: 1) \{ id name a: id b: id c: id d: id } }",
    ) == `{"id":"2","type":"error","code":"too_costly","cost":10001,"limit":10000}` + "\n"
  })
}

test "the server won't start on a catalog that contradicts itself" with scenarios {
  broken = sample.replace(`["pegs"]`, `["rope"]`)
  scenarios.run(main, autostart: false, files: [("catalog.json", broken)], () => {
    since = checkpoint()
    scenarios.start(arguments.map(word => copy word))
    expect since.exit_codes() == [2]
    expect since.was_logged("there's no product rope")
  })
}

test "a line that isn't a request closes the connection" with scenarios {
  with_server(() => {
    reply = write_bytes("a", "eat pears\nschema s\n", 1s)
    expect reply.bytes() == `{"type":"goodbye","code":"bad_request"}` + "\n"
    expect reply.is_closed()
    expect send("b", "x".repeat(20_000)) == `{"type":"goodbye","code":"line_too_long"}` + "\n"
  })
}

test "a shutdown doesn't wait for an idle client" with scenarios {
  with_server(() => {
    _ = send("a", "schema s")
    since = checkpoint()
    send_sigterm()
    expect since.exit_codes() == [0]
    expect checkpoint().at - since.at < 1000
  })
}
