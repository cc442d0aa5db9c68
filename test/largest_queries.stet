// Sends the built server the largest queries and searches that its limits allow.
import /src/catalog { Catalog }
import ./support/catalogs { Shop, full_pages, save }
import ./support/clients { ask }
import ./support/servers { Setup, start, stop }

fn check_largest_queries() {
  replies = ask(`query 1 { products(first: 99) { variants(first: 49) { stock } } }` + "\n")
  if replies.count(`"type":"patch"`) != 99 * 49 { panic("wrong number of patches") }
  if not replies.contains(`{"catalog":[1,99],"inventory":[4851]}`) { panic("wrong batches") }

  descriptions = List.filled_by(10, n => "d{n}: description").join(" ")
  longest = ask("wait 1 \{ products(first: 98) \{ {descriptions} } }\n")
  if longest.count(`\"`) != 98 * 10 * 2000 { panic("wrong descriptions") }
  if not ask("wait 1 \{ products(first: 99) \{ {descriptions} } }\n").contains("too_costly") {
    panic("a query over the limit ran")
  }

  nested = `query 1 { product(id: "p0") ` + `{ accessories(first: 1) `.repeat(10) + `{ id`
  if not ask(nested + "}".repeat(12) + "\n").contains(`"data":[{"id":"p10"}]`) {
    panic("the deepest query didn't reach its end")
  }

  aliases = List.filled_by(1700, n => "a{n}:id").join("  ")  // nearly the longest line
  if ask("query 1 \{ product(id: \"p7\") \{ {aliases} } }\n").count(`"p7"`) != 1700 {
    panic("wrong aliases")
  }
}

fn check_largest_marked_queries() {
  page = `{ products(first: 99) { variants(first: 49) { stock! } } }`
  if ask("wait 1 {page}\n").count(`{"stock":`) != 99 * 49 { panic("wrong marked stock") }

  on_sale = ask("query 1 {page.replace("stock", "sale_cents")}\n")
  if on_sale.count(`{"$error":"missing"}`) != 99 * 49 { panic("wrong missing variants") }

  // Only the last of these has no value.
  aliases = List.filled_by(1700, n => "a{n}:id!").join(" ")
  last = `category { products(order: "name")! { id } }`
  widest = ask("query 1 \{ product(id: \"p7\") \{ {aliases} {last} } }\n")
  if not widest.contains(`{"product":{"$error":"scan"}}`) {
    panic("the last mark didn't spoil its product")
  }
}

// Each name and price is different, and both are in the opposite order from the file's.
fn longest_list(size: Size) -> Catalog {
  var contents = Shop { products: size, variants: 1, description: none, stars: none }.catalog()
  for n, edit product in contents.products {
    // allow(slow-guard): The name has only six letters to check.
    product.name = (size - n).zero_pad(6)
    product.variants[0].price_cents = size - n
  }

  contents
}

// With this scan, a page of one product costs 100,000, which is the highest limit.
fn check_largest_searches() {
  save(longest_list(99_996))
  server = start(Setup { max_cost: 100_000 })
  for order in ["name", "price"] {
    page = "products(order: \"{order}\", first: 1, skip: 99990, scan: 99996) \{ id }"
    if not ask("query 1 \{ {page} }\n").contains(`[{"id":"p5"}]`) { panic("wrong page") }
  }

  count = ask("query 1 \{ product_count(in_stock: false, scan: 99996) }\n")
  if not count.contains(`"path":["product_count"],"data":99996}`) { panic("wrong count") }

  marked = `{ products(order: "price", first: 1, scan: 99996) { stars! } }`
  if not ask("wait 1 {marked}\n").contains(`[{"$error":"missing"}]`) { panic("wrong mark") }
  stop(server)
}

fn main() {
  check_largest_searches()

  save(full_pages())
  server = start()
  check_largest_queries()
  check_largest_marked_queries()
  stop(server)
}
