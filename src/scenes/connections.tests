// How a connection ends: after a bad line, a silence, a half-close or a reset.
import json
import random
import server/scenarios { write_bytes }
import ../main { with_server, with_slow_server }
import ../request { max_line_size }
import ./clients {
  connect_and_send, exchange, outline, quick_query, read_rest, send, send_and_close, slow_query,
  source_totals,
}

test "a line that isn't a request closes the connection" with scenarios {
  with_server(() => {
    reply = write_bytes("a", "eat pears\nschema s\n", 1s)
    expect reply.bytes() == `{"type":"goodbye","code":"bad_request"}` + "\n"
    expect reply.is_closed()
    expect send("b", "x".repeat(20_000)) == `{"type":"goodbye","code":"line_too_long"}` + "\n"
  })
}

test "running queries finish before a bad line closes the connection" with scenarios {
  with_slow_server(() => {
    bad_line = each("eat pears", "x".repeat(20_000))
    replies = exchange("a", "query 1 {slow_query}\n{bad_line}\n", 4s)
    expect outline(replies) == ["1 data", "1 patch", "1 done", "- goodbye"]
  })
}

test "a blank line is a bad request, and nothing after it is run" with scenarios {
  with_server(() => {
    requests = [`query 1 { product(id: "tent") { stars } }`, "", `query 2 { product_count }`]
    expect read_rest(connect_and_send(requests.join("\n") + "\n")).lines() == [
      `{"id":"1","type":"data","data":{"product":{"stars":{"$pending":true}}}}`,
      `{"id":"1","type":"patch","path":["product","stars"],"data":5}`,
      `{"id":"1","type":"done","batches":{"catalog":[1],"reviews":[1]}}`,
      `{"type":"goodbye","code":"bad_request"}`,
    ]
  })
}

test "a silent client is told goodbye after a minute" with scenarios {
  with_server(() => {
    _ = send("a", "query 1 {slow_query}")
    scenarios.wait(61s)
    expect exchange("a", "", 1s) == `{"type":"goodbye","code":"idle"}` + "\n"
  })
}

test "a query stops making lookups once its client is gone" with scenarios {
  with_slow_server(() => {
    text = `{ product(id: "tent") { accessories { accessories { variants { stock } } } } }`
    expect outline(exchange("a", "query 1 {text}\n", 100ms)) == ["1 data"]
    scenarios.close("a")
    scenarios.wait(10s)

    // A close looks like a half-close until a write fails, which here is the second patch's.
    expect source_totals() == ["catalog 2/2", "recommendations 2/3"]
  })
}

test "a last line needs no line break" with scenarios {
  with_server(() => {
    replies = send_and_close("query 1 {slow_query}\n" + `query 2 { product(id: "pegs") { name } }`)
    expect outline(replies).sorted() == ["1 data", "1 done", "1 patch", "2 data", "2 done"]
    expect replies.contains(`{"id":"2","type":"data","data":{"product":{"name":"Alloy pegs"}}}`)
    expect outline(replies).last() == "1 done"
  })
}

test "a last line that's cut short is refused like any other" with scenarios {
  with_server(() => {
    reply = json.parse(send_and_close(`query 1 { product(id: "te`))
    expect reply.at("code").text() == "bad_query" and reply.at("column").int() == 11
    expect send_and_close("hel") == `{"type":"goodbye","code":"bad_request"}` + "\n"
  })
}

test "a close adds no reply if nothing follows the last line break" with scenarios {
  with_server(() => {
    expect send_and_close("") == ""
    expect outline(send_and_close("query 1 {slow_query}\n")) == ["1 data", "1 patch", "1 done"]
  })
}

test "a last line gets the same replies with or without a line break" with scenarios {
  with_server(() => {
    request = "query 1 {quick_query}"
    earlier = each("", "query 1 {slow_query}\n")
    for line in [
      " ",
      "hel",
      request,
      request.pad_end(max_line_size),
      request.pad_end(max_line_size + 1),
    ] {
      for text in [earlier + line, earlier + line + "\r"] {
        expect send_and_close(text) == send_and_close(text + "\n")
      }
    }
  })
}

// With few ids, some clients' requests take turns for longer than the minute that they may be idle.
test "each request of a client that closes its side is answered once" (seed: u64) with scenarios {
  var rng = random.new(seed)
  id_count = 1 + rng.below(4)
  ids = List.filled_by(1 + rng.below(30), _ => rng.below(id_count))
  requests = ids.map(id => "query {id} {slow_query}").join("\n") + ["", "\n"][rng.below(2)]
  with_slow_server(() => {
    replies = outline(send_and_close(requests))
    expect replies.size == 3 * ids.size
    for id in 0..id_count {
      expect replies.filter(reply => reply.starts_with("{id} "))
        == ids.filter(each => each == id).flat_map(_ => ["{id} data", "{id} patch", "{id} done"])
    }
  })
}

test "an unfinished line isn't run when its connection is idle" with scenarios {
  with_server(() => {
    expect exchange("a", "query 1 {slow_query}", 59s) == ""
    expect exchange("a", "", 2s) == `{"type":"goodbye","code":"idle"}` + "\n"
    expect source_totals() == []
  })
}

test "an unfinished line isn't run when its connection is reset" with scenarios {
  with_slow_server(() => {
    // The second of these waits for its id, so then the reset finds the server not reading.
    earlier = "query 1 {slow_query}\n".repeat(each(0..3))
    client = connect_and_send(earlier + `query 2 { product(id: "tent") { variants { stock } } }`)
    scenarios.wait(1s)
    before = source_totals()
    Net.reset_on_close(client)
    Net.close(client)
    scenarios.wait(10s)
    expect source_totals() == before
  })
}

test "nothing is run for a client that speaks HTTP" with scenarios {
  with_server(() => {
    expect send_and_close("POST / HTTP/1.1\r\nhost: a\r\n\r\nquery 1 {quick_query}") == ""
    expect source_totals() == []
  })
}

test "a first line is only taken for HTTP if its line ending arrives" with scenarios {
  with_server(() => {
    expect send_and_close("GET / HTTP/1.1") == `{"type":"goodbye","code":"bad_request"}` + "\n"
    expect send_and_close("GET / HTTP/1.1\r\n") == ""
  })
}
