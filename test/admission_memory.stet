// Fills the built server's connections with cheap queries, beside catalogs that leave little room.
import exec
import ./support/catalogs { Shop, save, with_delay }
import ./support/clients { crowd }
import ./support/queries { cheap_query, products_by_id }
import ./support/servers { Setup, start, stop, try_start }

// Returns how many clients were admitted.
fn check_cheap_queries(server: exec.Child, clients: Size) -> Int {
  tally = crowd(clients, List.filled(100, cheap_query()))
  if tally.done != tally.admitted * 100 { panic("a cheap query was refused") }
  stop(server)
  tally.admitted
}

fn main() {
  for products in [50_000, 70_000, 80_000, 100_000] {
    save(Shop { products }.catalog())
    if try_start(Setup { megabytes: 512 }) is :listening(server) {
      _ = check_cheap_queries(server, 12)
    }
  }

  save(Shop { products: 110_000 }.catalog())
  if check_cheap_queries(start(Setup { megabytes: 2048 }), 12) != 12 {
    panic("2 GB admitted too few")
  }

  // Many shorter ids take even more. The catalog is slow, so that these all run at once.
  save(with_delay(Shop { products: 110_000 }.catalog(), "catalog", 2000))
  ids = products_by_id(56, 258)
  server = start(Setup { megabytes: 960 })
  if crowd(24, List.filled(100, "\{ {ids} }")).admitted > 2 { panic("too many were admitted") }
  stop(server)
}
