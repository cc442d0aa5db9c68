// Checks that the built server only listens if it has memory for its catalog.
import exec
import ./support/catalogs { Shop, save }
import ./support/clients { ask }
import ./support/servers { Setup, start, stop, try_start }

fn check_count(server: exec.Child, products: Int) {
  if not ask("query 1 \{ product_count }\n").contains("\"product_count\":{products}}") {
    panic("a server that's listening didn't answer")
  }

  stop(server)
}

fn main() {
  save(Shop { products: 110_000 }.catalog())
  if try_start(Setup { megabytes: 512 }) is :listening(server) { check_count(server, 110_000) }
  check_count(start(Setup { megabytes: 2048 }), 110_000)

  save(Shop { products: 20_000 }.catalog())
  check_count(start(Setup { megabytes: 512 }), 20_000)
}
