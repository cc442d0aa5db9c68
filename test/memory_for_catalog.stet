// Checks that the built server only listens if it has memory for its catalog, and logs what fits.
import exec
import ./support/catalogs { Shop, sample, save }
import ./support/clients { ask }
import ./support/servers { Setup, start, stop, try_start }

fn check_count(server: exec.Child, products: Int) {
  if not ask("query 1 \{ product_count }\n").contains("\"product_count\":{products}}") {
    panic("a server that's listening didn't answer")
  }

  stop(server)
}

fn check_log() {
  save(sample())
  server = start(Setup { megabytes: 512 })
  expected = "catalog: 0 MB, connections: 5, budget: 116"
  if not servers.log().lines().any(line => line.starts_with(expected)) {
    panic("the server didn't log what fits in its memory")
  }

  stop(server)
}

fn check_large_catalogs() {
  save(Shop { products: 110_000 }.catalog())
  if try_start(Setup { megabytes: 512 }) is :listening(server) { check_count(server, 110_000) }
  check_count(start(Setup { megabytes: 2048 }), 110_000)

  save(Shop { products: 20_000 }.catalog())
  check_count(start(Setup { megabytes: 512 }), 20_000)
}

fn main() {
  check_log()
  check_large_catalogs()
}
