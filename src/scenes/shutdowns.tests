// What a shutdown does to idle clients, running queries and unfinished lines.
import random
import server/scenarios { checkpoint, send_sigterm }
import ../catalog { Behavior, Catalog }
import ../helpers { sample_catalog }
import ../main { with_server, with_server_for, with_slow_server }
import ./clients {
  connect_and_send, exchange, outline, quick_query, read_rest, send, slow_queries, slow_query,
}

// The tent leads to the stove, the tarp and the pegs, and each step takes a call of this length.
fn chain_of_accessories(delay_ms: Int) -> Catalog {
  var contents = sample_catalog()
  contents.sources["recommendations"] = Behavior { delay_ms }
  contents.products[0].accessories = ["stove"]
  contents.products[3].accessories = ["tarp"]
  contents
}

// It follows that chain, and so makes four slow calls in turn.
const chain_query =
  `{ product(id: "tent") ` + `{ accessories(first: 1) `.repeat(4) + `{ id` + "}".repeat(6)

test "a shutdown doesn't wait for an idle client" with scenarios {
  with_server(() => {
    _ = send("a", "schema s")
    since = checkpoint()
    send_sigterm()
    expect since.exit_codes() == [0]
    expect checkpoint().at - since.at < 1000
  })
}

test "a shutdown lets a running query finish" with scenarios {
  with_slow_server(() => {
    expect outline(send("a", "query 1 {slow_query}")) == ["1 data"]
    since = checkpoint()
    send_sigterm()
    expect outline(exchange("a", "", 4s)) == ["1 patch", "1 done", "- goodbye"]
    expect since.exit_codes() == [0]
  })
}

test "a shutdown runs the requests that were waiting side by side" with scenarios {
  with_slow_server(() => {
    // Two rounds take 6 s.
    _ = exchange("a", slow_queries(150), 300ms)
    send_sigterm()
    expect outline(exchange("a", "", 1s)).count(reply => reply.ends_with("done")) == 150
  })
}

test "a shutdown changes no reply to requests that have time to finish" (seed: u64) with scenarios {
  var rng = random.new(seed), contents = sample_catalog()
  count = 1 + rng.below(500)
  contents.sources["reviews"] = Behavior {
    delay_ms: rng.below(min(4000, 8000 / count.ceil_div(100))),
  }

  requests = List
    .filled_by(count, n => {
      "{["query", "wait", "cost"][rng.below(3)]} {n} {[slow_query, quick_query][rng.below(2)]}\n"
    })
    .join("")

  head_start = Duration.from_ms(100 + rng.below(2000))
  with_server_for(contents, () => {
    usual = exchange("a", requests, 9s) + `{"type":"goodbye","code":"shutting_down"}`
    start = exchange("b", requests, head_start)
    send_sigterm()
    expect (start + exchange("b", "", 1s)).lines().sorted() == usual.lines().sorted()
  })
}

test "a shutdown gives up on a query after about ten seconds" with scenarios {
  with_server_for(chain_of_accessories(4500), () => {
    // Its four slow calls would take 18 s.
    expect outline(send("a", "query 1 {chain_query}")) == ["1 data"]
    since = checkpoint()
    send_sigterm()
    expect outline(exchange("a", "", 20s)) == ["1 patch", "1 patch", "- goodbye"]
    expect since.exit_codes() == [0]
    expect checkpoint().at - since.at < 12_000
  })
}

// The listener cancels the connection within a few milliseconds of the third query's last replies.
test "a shutdown says goodbye even if it runs out of time just as a reply is due" with scenarios {
  set_time_limit(120s)
  var contents = sample_catalog()
  contents.sources["reviews"] = Behavior { delay_ms: each(3210..3230) }
  with_server_for(contents, () => {
    _ = exchange("a", "query 1 {slow_query}\n".repeat(5), 300ms)
    simulate(only: [], send_sigterm)
    expect outline(exchange("a", "", 1s)).last() == "- goodbye"
  })
}

// Whether the query outlasts the shutdown, and what its connection is waiting for then, are drawn.
test "a client that reads is told goodbye, however a shutdown finds it" (seed: u64) with scenarios {
  set_time_limit(120s)
  var rng = random.new(seed)
  contents = chain_of_accessories(500 + rng.below(4000))
  requests =
    List.filled_by(1 + rng.below(10), _ => "query {rng.below(12)} {chain_query}\n").join("")
  ending = ["", "query 1 \{", "eat pears\n", "x".repeat(20_000)][rng.below(4)]
  others = List.filled_by([0, 95][rng.below(2)], n => "query other{n} {chain_query}\n").join("")
  with_server_for(contents, () => {
    start = exchange("a", others + requests + ending, 300ms)
    simulate(only: [], send_sigterm)
    expect outline(start + exchange("a", "", 1s)).last() == "- goodbye"
  })
}

test "an unfinished line isn't run in a shutdown" with scenarios {
  with_slow_server(() => {
    count = each(0..3)
    client = connect_and_send("query 1 {slow_query}\n".repeat(count) + "query 2 {quick_query}")
    scenarios.wait(1s)
    send_sigterm()
    expect outline(read_rest(client)).join(", ")
      == "1 data, 1 patch, 1 done, ".repeat(count) + "- goodbye"
  })
}

test "a shutdown treats a last line the same with or without a line break" with scenarios {
  with_slow_server(() => {
    // Three that take turns need 9 s, so the last query only has time if it runs beside them.
    requests = "query 1 {slow_query}\n".repeat(each(0..4)) + "query 2 {slow_query}"
    clients = [connect_and_send(requests), connect_and_send(requests + "\n")]
    for client in clients { Net.shutdown(client) }
    scenarios.wait(1s)
    send_sigterm()
    without = outline(read_rest(clients[0])).sorted()
    expect without.has("2 done") and without == outline(read_rest(clients[1])).sorted()
  })
}
