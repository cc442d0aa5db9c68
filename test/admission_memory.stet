// Fills the built server's connections with cheap queries, beside catalogs that leave little room.
import exec
import ./servers { Shop, cheap_query, crowd, start, start_with_enough, stop }

// Returns how many clients were admitted.
fn check_cheap_queries(server: exec.Child, clients: Size) -> Int {
  tally = crowd(clients, List.filled(100, cheap_query()))
  if tally.done != tally.admitted * 100 { panic("a cheap query was refused") }
  stop(server)
  tally.admitted
}

fn main() {
  for products in [50_000, 70_000, 80_000, 100_000] {
    Shop { products }.save()
    if start(512) is :listening(server) { _ = check_cheap_queries(server, 12) }
  }

  Shop { products: 110_000 }.save()
  if check_cheap_queries(start_with_enough(2048), 12) != 12 { panic("2 GB admitted too few") }

  // Many shorter ids take even more. The catalog is slow, so that these all run at once.
  Shop { products: 110_000, delay_ms: 2000 }.save()
  ids = List.filled_by(56, n => "a{n}:product(id:\"{n.zero_pad(258)}\")\{id}").join(" ")
  server = start_with_enough(960)
  if crowd(24, List.filled(100, "\{ {ids} }")).admitted > 2 { panic("too many were admitted") }
  stop(server)
}
