// Tries the built server on catalogs and queries that are large for its memory.
import exec
import ./support/catalogs { Shop, sample, save }
import ./support/clients { ask, crowd }
import ./support/queries { alias }
import ./support/servers { Setup, start, stop, try_start }

fn check_count(server: exec.Child, products: Int) {
  if not ask("query 1 \{ product_count }\n").contains("\"product_count\":{products}}") {
    panic("a server that's listening didn't answer")
  }

  stop(server)
}

fn check_large_catalog() {
  save(Shop { products: 110_000 }.catalog())
  if try_start(Setup { megabytes: 512 }) is :listening(server) { check_count(server, 110_000) }
  check_count(start(Setup { megabytes: 2048 }), 110_000)

  save(Shop { products: 20_000 }.catalog())
  check_count(start(Setup { megabytes: 512 }), 20_000)
}

fn check_large_pages() {
  save(Shop { products: 20_000, categories: 8, description: "d".repeat(2000) }.catalog())
  page: Text = `{ categories(first: 7) { products(first: 100) { id name description } } }`
  small = start(Setup { megabytes: 512 })
  if ask("query 1 {page}\n").count(`"description"`) != 700 { panic("wrong page") }
  _ = crowd(2, List.filled(27, page))
  stop(small)

  large = start(Setup { megabytes: 2048 })
  if crowd(2, List.filled(27, page)).done != 54 { panic("a page was refused at 2 GB") }
  stop(large)
}

fn check_long_paths() {
  save(sample())
  var query = List.filled_by(38, n => "{alias(n)}: stars").join(" ")
  for owner in ["category", "category", "category", "category", `category(id: "shelter")`] {
    query = "{alias(0)}: {owner} \{ {alias(0)}: products(first: 3) \{ {query} } }"
  }

  for megabytes in [512, 2048] {
    server = start(Setup { megabytes })
    if crowd(1, ["\{ {query} }"]).patches != 9234 { panic("wrong number of patches") }
    tally = crowd(2, List.filled(25, "\{ {query} }"))
    if tally.patches != tally.done * 9234 { panic("a query left something pending") }
    if megabytes == 2048 and tally.done != 50 { panic("a query was refused at 2 GB") }
    stop(server)
  }
}

fn check_late_readers() {
  save(Shop { products: 100, description: "\"".repeat(2000) }.catalog())
  descriptions = List.filled_by(10, n => "d{n}: description").join(" ")
  server = start(Setup { megabytes: 512 })
  tally = crowd(12, List.filled(25, "\{ products(first: 98) \{ {descriptions} } }"), 3s)
  if tally.admitted != 5 { panic("512 MB didn't admit as many as README.md says") }
  stop(server)
}

fn main() {
  check_large_catalog()
  check_large_pages()
  check_long_paths()
  check_late_readers()
}
