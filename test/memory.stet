// Tries the built server on catalogs and queries that are large for its memory.
import exec
import ./servers { Shop, ask, start, start_with_enough, stop }

fn check_count(server: exec.Child, products: Int) {
  if not ask("query 1 \{ product_count }\n").contains("\"product_count\":{products}}") {
    panic("a server that's listening didn't answer")
  }

  stop(server)
}

fn check_large_catalog() {
  Shop { products: 110_000 }.save()
  if start(512) is :listening(server) { check_count(server, 110_000) }
  check_count(start_with_enough(2048), 110_000)

  Shop { products: 20_000 }.save()
  check_count(start_with_enough(512), 20_000)
}

fn main() { check_large_catalog() }
