// Checks that the built server has memory for the large queries that its budget lets it run.
import ./support/catalogs { Shop, sample, save, with_delay }
import ./support/clients { ask, crowd }
import ./support/queries { alias }
import ./support/servers { Setup, start, stop }

fn check_large_pages() {
  save(Shop { products: 20_000, categories: 8, description: "d".repeat(2000) }.catalog())
  page: Text = `{ categories(first: 7) { products(first: 100) { id name description } } }`
  small = start(Setup { megabytes: 512 })
  if ask("query 1 {page}\n").count(`"description"`) != 700 { panic("wrong page") }
  _ = crowd(2, List.filled(27, page))
  stop(small)

  large = start(Setup { megabytes: 2048 })
  if crowd(2, List.filled(27, page)).done != 54 { panic("a page was refused at 2 GB") }
  stop(large)
}

fn check_long_paths() {
  save(sample())
  var query = List.filled_by(38, n => "{alias(n)}: stars").join(" ")
  for owner in ["category", "category", "category", "category", `category(id: "shelter")`] {
    query = "{alias(0)}: {owner} \{ {alias(0)}: products(first: 3) \{ {query} } }"
  }

  for megabytes in [512, 2048] {
    server = start(Setup { megabytes })
    if crowd(1, ["\{ {query} }"]).patches != 9234 { panic("wrong number of patches") }
    tally = crowd(2, List.filled(25, "\{ {query} }"))
    if tally.patches != tally.done * 9234 { panic("a query left something pending") }
    if megabytes == 2048 and tally.done != 50 { panic("a query was refused at 2 GB") }
    stop(server)
  }
}

fn check_late_readers() {
  save(Shop { products: 100, description: "\"".repeat(2000) }.catalog())
  descriptions = List.filled_by(10, n => "d{n}: description").join(" ")
  server = start(Setup { megabytes: 512 })
  tally = crowd(12, List.filled(25, "\{ products(first: 98) \{ {descriptions} } }"), 3s)
  if tally.admitted != 5 { panic("512 MB didn't admit as many as README.md says") }
  stop(server)
}

// A search makes a lookup for each unit of its cost, which is more than any other field does. These
// fill an address's share of the largest budget, and a small server runs only some of them.
fn check_searches() {
  shop = Shop { products: 2490, variants: 0, id_size: 200, description: none, stars: none }
  save(with_delay(shop.catalog(), "reviews", 2000))
  if count_searches(4096) != 100 { panic("searches in the budget were refused") }
  if count_searches(256) == 0 { panic("a small server ran no search") }
}

// Sends 100 searches at once, and returns how many finished. The others have to get `busy`.
fn count_searches(megabytes: Int) -> Int {
  server = start(Setup { megabytes })
  replies = ask(
    List.filled_by(100, n => "wait {n} \{ product_count(min_stars: 1, scan: 2490) }\n").join("")
  )
  stop(server)
  done = replies.count(`"reviews":[2490]`)
  if done + replies.count(`"code":"busy"`) != 100 { panic("searches ran out of memory") }
  done
}

fn main() {
  check_large_pages()
  check_long_paths()
  check_late_readers()
  check_searches()
}
