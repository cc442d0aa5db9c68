// Tries the built server at the limits of its process, which a simulation doesn't have.
import exec
import tasks
import ./support/catalogs { Shop, sample, save, with_delay }
import ./support/clients { ask, ask_on, connect_until_full, is_served }
import ./support/queries { products_by_id }
import ./support/servers { Setup, start, stop }

fn check_file_limit() {
  files = exec.ResourceLimit { resource: :files, soft: 100, hard: 100 }
  server = start(Setup { limits: [files] })
  for client in connect_until_full() {
    if not is_served(client) { panic("an earlier client lost its place") }
  }

  stop(server)
}

// Fills every connection that's admitted with 100 of the query, each padded to the longest line.
// Returns all the replies. A request that runs out of memory gets `internal`.
fn fill_server(query: Str) -> Text {
  server = start(Setup { megabytes: 256 })
  requests = List.filled_by(100, n => "query {n} \{".pad_end(16_383 - query.size) + query + "}\n")
  admitted = connect_until_full()
  replies = tasks.map_index(admitted.size, at => {
    text = ask_on(admitted[at], requests.join(""))
    if text.count(`"type":"done"`) + text.count(`"code":"busy"`) != 100 {
      panic("the server had no memory for a client that it admitted")
    }

    text
  })

  stop(server)
  replies.join("")
}

fn check_memory_limit() {
  // An id takes the most memory for its cost, since a query has several copies of it.
  for (count, size) in [(1, 16_300), (56, 258)] {
    if fill_server(products_by_id(count, size)).contains("busy") {
      panic("a cheap query was refused")
    }
  }

  large = `products(first: 97) { variants(first: 50) { sku } stars }`
  if not fill_server(large).contains("busy") { panic("no query had to wait for room") }
}

// A search makes a lookup for each unit of its cost, which is more than any other field does. These
// fill an address's share of the largest budget, and a small server runs only some of them.
fn check_memory_of_searches() {
  shop = Shop { products: 2490, variants: 0, id_size: 200, description: none, stars: none }
  save(with_delay(shop.catalog(), "reviews", 2000))
  if count_searches(4096) != 100 { panic("searches in the budget were refused") }
  if count_searches(256) == 0 { panic("a small server ran no search") }
}

// Sends 100 searches at once, and returns how many finished. The others have to get `busy`.
fn count_searches(megabytes: Int) -> Int {
  server = start(Setup { megabytes })
  replies = ask(
    List.filled_by(100, n => "wait {n} \{ product_count(min_stars: 1, scan: 2490) }\n").join("")
  )
  stop(server)
  done = replies.count(`"reviews":[2490]`)
  if done + replies.count(`"code":"busy"`) != 100 { panic("searches ran out of memory") }
  done
}

fn check_port_in_use() {
  server = start()
  second = exec.run(servers.command(), timeout: 20s)
  if second.code() != 1 { panic("a server that can't listen didn't exit with 1") }
  if not second.error.contains("can't listen") { panic("the second server didn't say why") }
  stop(server)
}

fn main() {
  // The catalog is slow, so that the queries that fill the server are all running at once.
  save(with_delay(sample(), "catalog", 2000))
  check_file_limit()
  check_memory_limit()
  check_port_in_use()
  check_memory_of_searches()
}
