// How running queries share the budget.
import json
import random
import tasks
import server/scenarios
import ../helpers { sample_catalog }
import ../main { with_server_for, with_slow_server }
import ./clients { exchange, outline, quick_query, send, source_totals }

test "large queries wait for room, and are refused after five seconds" with scenarios {
  with_slow_server(() => {
    large = `{ products(first: 97) { variants(first: 50) { sku } stars } }`  // 25 fit at a time.
    requests = List.filled_by(8, n => "query {n} {large}\n").join("")
    replies = tasks
      .map_index(7, n => exchange("c{n}", requests, 8s))
      .join("")
      .lines()
      .map(line => copy line)
    expect replies.count(line => line.contains(`"type":"done"`)) == 50
    expect replies.count(line => line.contains(`"code":"busy"`)) == 6
  })
}

test "one connection's queries share the budget, and a quick one takes its turn" with scenarios {
  with_slow_server(() => {
    large = `{ products(first: 97) { variants(first: 50) { sku } stars } }`  // 25 fit at a time.
    requests = List.filled_by(60, n => "query {n} {large}\n")
    start = exchange("a", requests[..25].join(""), 300ms)
    expect outline(exchange("a", "query q {quick_query}\n", 100ms)) == ["q data", "q done"]

    rest = exchange("a", requests[25..].join("") + "query q {quick_query}\n", 8s)
    expect outline(start + rest).count(reply => reply.ends_with("done")) == 51
    expect rest.count(`"code":"busy"`) == 10 and outline(rest).has("q done")
  })
}

test "an answer counts against the budget while its client hasn't read it" with scenarios {
  var contents = sample_catalog()
  contents.products[0].description = "x".repeat(2000)
  with_server_for(contents, ["--max-cost", "100000"], () => {
    // It costs 99,102, so two fit at a time, and its answer has about 200 KB.
    aliases = List.filled_by(99, n => "a{n}: description").join(" ")
    request = "query 1 \{ products(first: 100) \{ {aliases} } }\n"
    for client in 0..4 { expect exchange("c{client}", request, 0s) == "" }
    scenarios.wait(10s)

    ends = List.filled_by(4, client => outline(exchange("c{client}", "", 1s)).join(", "))
    expect ends == ["1 data, 1 done", "1 data, 1 done", "1 error", "1 error"]
  })
}

test "clients that don't read hold no more answers than their address's budget" (seed: u64)
    with scenarios {
  set_time_limit(120s)
  var rng = random.new(seed), contents = sample_catalog()
  for edit product in contents.products { product.description = "\"".repeat(2000) }

  // The bulk of the answer, at least 300 KB, is in the first reply or in the last patch.
  aliases = List.filled_by(40 + rng.below(60), n => "a{n}: description").join(" ")
  page = "(first: 100) \{ {aliases} }"
  bulk = if rng.below(2) == 0 { "category \{ products{page} }" } else { "accessories{page}" }
  text = "\{ product(id: \"tent\") \{ variants(first: 1) \{ price_cents } {bulk} } }"

  most_requests = 1 + rng.below(3)
  requests = List.filled_by(7, _ => List.filled_by(1 + rng.below(most_requests), id => {
    "{if rng.below(2) == 0 { "query" } else { "wait" }} {id} {text}\n"
  }))

  with_server_for(contents, ["--max-cost", "100000"], () => {
    most_running = 250_000 / json.parse(send("a", "cost 1 {text}")).at("cost").int()
    for client, lines in requests { _ = exchange("c{client}", lines.join(""), 0s) }
    scenarios.wait(20s)

    // Each query that has begun has asked for one price.
    expect source_totals().has("pricing {most_running}/{most_running}")
  })
}
