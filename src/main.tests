// These tests run the real main on a simulated network and clock, so a wait takes no time and a
// race can be repeated.
import json
import server/scenarios { checkpoint, send_sigterm, write_bytes }

fn with_server(scenario: fn()) {
  scenarios.run(main, settings: ["--listen", "127.0.0.1:8090"], scenario)
}

// Sends a line on the named connection, and returns what arrives before the next pause.
fn send(connection: Str, line: Str) -> Text {
  write_bytes(connection, "{line}\n", 1s).bytes().utf8_lossy()
}

test "the schema gives each field's type and source" with scenarios {
  with_server(() => {
    reply = json.parse(send("a", "schema s"))
    expect reply.at("id").text() == "s"
    expect reply.at("types").at("Product").at("accessories").json()
      == `{"type":"[Product]","arguments":["first","skip"],"optional":true,`
        + `"source":"recommendations","quick":false}`
  })
}

test "a client can ask what a query costs, and carry on after a mistake" with scenarios {
  with_server(() => {
    expect send("a", `cost 1 { products { weight } }`)
      == `{"id":"1","type":"error","code":"bad_query","message":"Product has no field weight",`
        + `"column":14}`
        + "\n"
    expect send("a", `cost 2 { products { name } }`)
      == `{"id":"2","type":"cost","cost":22,"limit":10000}` + "\n"
  })
}

test "a line that isn't a request closes the connection" with scenarios {
  with_server(() => {
    reply = write_bytes("a", "eat pears\nschema s\n", 1s)
    expect reply.bytes() == `{"type":"goodbye","code":"bad_request"}` + "\n"
    expect reply.is_closed()
    expect send("b", "x".repeat(20_000)) == `{"type":"goodbye","code":"line_too_long"}` + "\n"
  })
}

test "a shutdown doesn't wait for an idle client" with scenarios {
  with_server(() => {
    _ = send("a", "schema s")
    since = checkpoint()
    send_sigterm()
    expect since.exit_codes() == [0]
    expect checkpoint().at - since.at < 1000
  })
}
