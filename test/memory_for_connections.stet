// Checks that the built server has memory for each connection that it admits, even if all are full
// of cheap queries, or of queries that wait for room.
import exec
import tasks
import ./support/catalogs { Shop, sample, save, with_delay }
import ./support/clients { ask_on, connect_until_full, crowd }
import ./support/queries { cheap_query, products_by_id }
import ./support/servers { Setup, start, stop, try_start }

// Returns how many clients were admitted.
fn check_cheap_queries(server: exec.Child, clients: Size) -> Int {
  tally = crowd(clients, List.filled(100, cheap_query()))
  if tally.done != tally.admitted * 100 { panic("a cheap query was refused") }
  stop(server)
  tally.admitted
}

fn check_large_catalogs() {
  for products in [50_000, 70_000, 80_000, 100_000] {
    save(Shop { products }.catalog())
    if try_start(Setup { megabytes: 512 }) is :listening(server) {
      _ = check_cheap_queries(server, 12)
    }
  }

  save(Shop { products: 110_000 }.catalog())
  if check_cheap_queries(start(Setup { megabytes: 2048 }), 12) != 12 {
    panic("2 GB admitted too few")
  }

  // Many shorter ids take even more. The catalog is slow, so that these all run at once.
  save(with_delay(Shop { products: 110_000 }.catalog(), "catalog", 2000))
  ids = products_by_id(56, 258)
  server = start(Setup { megabytes: 960 })
  if crowd(24, List.filled(100, "\{ {ids} }")).admitted > 2 { panic("too many were admitted") }
  stop(server)
}

// Fills every connection that's admitted with 100 of the query, each padded to the longest line.
// Returns all the replies. A request that runs out of memory gets `internal`.
fn fill_server(query: Str) -> Text {
  server = start(Setup { megabytes: 256 })
  requests = List.filled_by(100, n => "query {n} \{".pad_end(16_383 - query.size) + query + "}\n")
  admitted = connect_until_full()
  replies = tasks.map_index(admitted.size, at => {
    text = ask_on(admitted[at], requests.join(""))
    if text.count(`"type":"done"`) + text.count(`"code":"busy"`) != 100 {
      panic("the server had no memory for a client that it admitted")
    }

    text
  })

  stop(server)
  replies.join("")
}

fn check_small_server() {
  // The catalog is slow, so that the queries that fill the server are all running at once.
  save(with_delay(sample(), "catalog", 2000))

  // An id takes the most memory for its cost, since a query has several copies of it.
  for (count, size) in [(1, 16_300), (56, 258)] {
    if fill_server(products_by_id(count, size)).contains("busy") {
      panic("a cheap query was refused")
    }
  }

  large = `products(first: 97) { variants(first: 50) { sku } stars }`
  if not fill_server(large).contains("busy") { panic("no query had to wait for room") }
}

fn main() {
  check_large_catalogs()
  check_small_server()
}
