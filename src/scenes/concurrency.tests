// Many requests at once, on one connection and on several.
import json
import random
import tasks
import server/scenarios
import ../main { with_server, with_server_for, with_slow_server }
import ../model
import ./clients {
  connect_and_send, exchange, outline, quick_query, send, send_and_close, slow_queries, slow_query,
}

test "a slow query doesn't hold up the next one on its connection" with scenarios {
  with_slow_server(() => {
    expect outline(send("a", "query slow {slow_query}")) == ["slow data"]
    expect outline(send("a", "query quick {quick_query}")) == ["quick data", "quick done"]
    expect outline(exchange("a", "", 2s)) == ["slow patch", "slow done"]
  })
}

test "requests with the same id take turns" with scenarios {
  with_slow_server(() => {
    replies = exchange("a", "query 1 {slow_query}\ncost 1 {quick_query}\n", 4s)
    expect outline(replies) == ["1 data", "1 patch", "1 done", "1 cost"]
    expect outline(exchange("a", "query a {slow_query}\n".repeat(2), 7s))
      == ["a data", "a patch", "a done", "a data", "a patch", "a done"]
  })
}

test "a hundred queries all get their first reply before any gets a patch" with scenarios {
  with_server(() => {
    start = Clock.monotonic()
    replies = send_and_close(slow_queries(100)).lines().map(line => copy line)
    expect 300ms <= Clock.monotonic() - start < 400ms
    expect replies.size == 300 and replies[..100].all(line => line.contains(`"type":"data"`))
    for n in 1..=100 {
      own = "\{\"id\":\"{n}\",\"type\":"
      expect replies.filter_map(line => line.strip_prefix(own).map(rest => copy rest)) == [
        `"data","data":{"product":{"name":"Ridge tent","stars":{"$pending":true}}}}`,
        `"patch","path":["product","stars"],"data":5}`,
        `"done","batches":{"catalog":[1],"reviews":[1]}}`,
      ]
    }
  })
}

test "the 101st request waits for another to end, and so do the lines after it" with scenarios {
  with_server(() => {
    replies = outline(exchange("a", slow_queries(101) + "schema s\n", 1s))
    first_done = replies.find_where(reply => reply.ends_with("done")) else panic("none finished")
    expect replies[..first_done].count(reply => reply.ends_with("data")) == 100
    expect replies[first_done..].has("101 data") and replies[first_done..].has("s schema")
    expect replies.count(reply => reply.ends_with("done")) == 101
  })
}

test "a quick query waits for none of up to 99 others" with scenarios {
  with_slow_server(() => {
    _ = exchange("a", slow_queries(each(1, 8, 9, 50, 99)), 300ms)
    expect outline(exchange("a", "query q {quick_query}\n", 100ms)) == ["q data", "q done"]
  })
}

test "first replies stay quick at 40 pages a second" with scenarios {
  with_server(() => {
    client = connect_and_send("")
    for n in 0..200 {
      client.add("query {n} {slow_query}\n".bytes)
      scenarios.wait(25ms)
      expect outline((client.next() else panic("it closed")).utf8_lossy()).has("{n} data")
    }
  })
}

// With `only: []` there are no faults, and just the order of the server's tasks changes.
test "clients with several queries at once each get their own answers" with scenarios {
  with_server(() => {
    products = ["tent", "pegs", "tarp"]
    requests = products.map(id => {
      "query {id} \{ product(id: \"{id}\") \{ id stars accessories \{ variants \{ stock } } } }\n"
    })

    expected =
      requests.map(line => model.assemble(exchange("a", line.replace("query", "wait"), 1s).lines()))
    replies =
      simulate(only: [], () => tasks.map_index(3, n => exchange("c{n}", requests.join(""), 5s)))
    for lines in replies {
      for at, id in products {
        own = lines.lines().filter(line => line.starts_with("\{\"id\":\"{id}\""))
        expect model.assemble(own) == expected[at]
      }
    }
  })
}

// Each client sends more than the hundred that run at once, so that some of them wait.
test "drawn queries from several clients at once each get the model's answer" (seed: u64)
    with scenarios {
  var rng = random.new(seed)
  shop = model.any_catalog(edit rng)
  picks = List.filled_by(20, _ => model.any_picks(edit rng, "store", 4))
  requests = List.filled_by(20, n => "query {n} {model.query_text(picks[n])}\n")
  others = List.filled_by(92, n => "query other{n} \{ products(first: 1) \{ stars } }\n").join("")
  with_server_for(shop, () => {
    replies =
      tasks.map_index(2, c => exchange("c{c}", others + requests[c * 10..][..10].join(""), 10s))
    for n in 0..20 {
      own = replies[n / 10].lines().filter(line => line.starts_with("\{\"id\":\"{n}\""))
      expected = model.answer(shop, "store", "", picks[n])
      shown = json.parse(own[0]).at("data").tree()
      expect shown.json() == model.first_reply(expected, picks[n], shown).json()
      expect model.assemble(own).json() == expected.json()
    }
  })
}

test "a client that's slow to read loses nothing, and doesn't hold up another" with scenarios {
  with_server(() => {
    aliases = List.filled_by(900, n => "a{n}: description").join(" ")  // about 50 KB in reply
    large = "\{ product(id: \"tent\") \{ stars {aliases} } }"
    start = exchange("a", List.filled_by(4, n => "query {n} {large}\n").join(""), 0s)
    scenarios.wait(20s)
    expect outline(send("b", "query 1 {quick_query}")) == ["1 data", "1 done"]

    replies = outline(start + exchange("a", "", 2s))
    for n in 0..4 {
      expect replies.filter(reply => reply.starts_with("{n}"))
        == ["{n} data", "{n} patch", "{n} done"]
    }
  })
}
