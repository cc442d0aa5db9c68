// Draws catalogs, cost limits and amounts of memory. Whichever they are, a server that says it's
// listening has to serve, and one that won't listen has to name an amount with which it does.
import exec
import random { Rng }
import ./support/catalogs { Shop, save }
import ./support/clients { ask, crowd }
import ./support/queries { alias, cheap_query }
import ./support/servers { Setup, start, stop, try_start }

// Each part of a catalog that takes memory is sometimes most of it.
fn any_shop(edit rng: Rng) -> Shop {
  products = [100, 1000, 9000, 30_000][rng.below(4)]
  most_parts = min(100, 30_000 / products)
  Shop {
    products,
    variants: [0, most_parts][rng.below(2)],
    accessories: [0, most_parts][rng.below(2)],
    id_size: [0, 200, 200][rng.below(3)],
    name: "\"".repeat(200),
    description: "\"".repeat(if products > 1000 { rng.below(500) } else { 2000 }),
    failing: [0, 200_000][rng.below(2)],
  }
}

// These cost nearly `limit`, and take the most memory that they can for that: in the paths of
// patches, in texts, or in lookups.
fn heavy_queries(limit: Int) -> List<Text> {
  nested = [("stars", 98), ("name", 98), ("description", 9)].map(((field, count)) => {
    var text = List.filled_by(count, n => "{alias(n)}: {field}").join(" ")
    for first in [100, limit / 10_000, 1, 1, 1] {
      text = "{alias(0)}: category \{ {alias(0)}: products(first: {first}) \{ {text} } }"
    }

    "\{ {alias(0)}: products(first: 1) \{ {text} } }"
  })

  pages = List.filled_by(limit / 10_000, n => {
    "a{n}: products(first: 99, skip: {n * 99}) \{ variants(first: 49) \{ stock } }"
  })

  nested + ["\{ {pages.join(" ")} }", "\{ product_count(min_stars: 1, scan: {limit - 2}) }"]
}

fn start_with_at_least(megabytes: Int, limit: Int) -> exec.Child {
  match try_start(Setup { megabytes, max_cost: limit }) {
    :listening(server) => server
    :refused(advised) => start(Setup { megabytes: advised, max_cost: limit })
  }
}

fn check_each_alone(texts: [Text]) {
  for query in texts {
    if not ask("query 1 {query}\n").contains(`"type":"done"`) {
      panic("a query within the limit didn't finish, though it was sent alone")
    }
  }
}

fn main() {
  var rng = random.new(1)
  for draw in 0..6 {
    save(any_shop(edit rng).catalog())
    limit = [10_000, 10_000, 30_000, 100_000][rng.below(4)]
    server = start_with_at_least(64 << rng.below(5), limit)
    texts = heavy_queries(limit)
    check_each_alone(texts)

    // More clients come than any of these servers admits. Each asks for the most that an address
    // may ever run, fills its connection with cheap queries, and is slow to read.
    heavy = List.filled(250_000 / limit, texts[draw % texts.size])
    _ = crowd(30, List.filled(100 - heavy.size, cheap_query()) + heavy, 1s)
    stop(server)
  }
}
