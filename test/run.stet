// Tries the built server, for what a simulation can't show: real sockets, and the largest sizes.
import exec
import io
import json
import net
import settings
import tasks
import unix

// 2,000 products. The first 100 have full pages of variants, and the longest descriptions.
fn large_catalog() -> Text {
  products = List.filled_by(2000, n => {
    variants = List.filled_by(if n < 100 { 100 } else { 1 }, v => {
      json.object()
        .put("sku", "s{n}-{v}")
        .put("name", "v")
        .put("price_cents", 1)
        .put("stock", v)
        .finish()
    })

    json.object()
      .put("id", "p{n}")
      .put("name", "Product {n}")
      .put("description", "\"".repeat(if n < 100 { 2000 } else { 1 }))
      .put("category", "all")
      .put("accessories", ["p{(n + 1) % 2000}"])
      .raw_list("variants", variants)
      .finish()
  })

  json.object()
    .raw("sources", `{"reviews":{"delay_ms":4000}}`)
    .raw("categories", `[{"id":"all","name":"All"}]`)
    .raw_list("products", products)
    .finish()
}

// Sends the requests and closes the sending side, as `nc -N` does. Returns all the replies.
fn ask(port: net.Port, requests: Str) -> Text {
  client = net.connect("127.0.0.1", port)
  client.add(requests.bytes)
  Net.shutdown(client)
  read_rest(client)
}

fn read_rest(client: net.Conn) -> Text {
  var replies = List<u8>()
  while client.next() is some(bytes) { replies.extend(bytes) }
  replies.utf8_lossy()
}

fn check_largest_queries(port: net.Port) {
  replies = ask(port, `query 1 { products(first: 99) { variants(first: 49) { stock } } }` + "\n")
  if replies.count(`"type":"patch"`) != 99 * 49 { panic("wrong number of patches") }
  if not replies.contains(`{"catalog":[1,99],"inventory":[4851]}`) { panic("wrong batches") }

  descriptions = List.filled_by(10, n => "d{n}: description").join(" ")
  longest = ask(port, "wait 1 \{ products(first: 98) \{ {descriptions} } }\n")
  if longest.count(`\"`) != 98 * 10 * 2000 { panic("wrong descriptions") }
  if not ask(port, "wait 1 \{ products(first: 99) \{ {descriptions} } }\n").contains("too_costly") {
    panic("a query over the limit ran")
  }

  nested = `query 1 { product(id: "p0") ` + `{ accessories(first: 1) `.repeat(10) + `{ id`
  if not ask(port, nested + "}".repeat(12) + "\n").contains(`"data":[{"id":"p10"}]`) {
    panic("the deepest query didn't reach its end")
  }

  aliases = List.filled_by(1700, n => "a{n}:id").join("  ")  // nearly the longest line
  if ask(port, "query 1 \{ product(id: \"p7\") \{ {aliases} } }\n").count(`"p7"`) != 1700 {
    panic("wrong aliases")
  }
}

fn check_largest_marked_queries(port: net.Port) {
  page = `{ products(first: 99) { variants(first: 49) { stock! } } }`
  if ask(port, "wait 1 {page}\n").count(`{"stock":`) != 99 * 49 { panic("wrong marked stock") }

  on_sale = ask(port, "query 1 {page.replace("stock", "sale_cents")}\n")
  if on_sale.count(`{"$error":"missing"}`) != 99 * 49 { panic("wrong missing variants") }

  // Only the last of these has no value.
  aliases = List.filled_by(1700, n => "a{n}:id!").join(" ")
  last = `category { products(order: "name")! { id } }`
  widest = ask(port, "query 1 \{ product(id: \"p7\") \{ {aliases} {last} } }\n")
  if not widest.contains(`{"product":{"$error":"scan"}}`) {
    panic("the last mark didn't spoil its product")
  }
}

fn check_many_clients(port: net.Port) {
  tasks.each_index(100, client => {
    request = "\{ product(id: \"p{client}\") \{ name variants \{ stock } } }"
    replies = ask(port, List.filled_by(120, n => "query {n} {request}\n").join(""))
    if replies.count("\"Product {client}\"") != 120 or replies.count(`"type":"patch"`) != 1200 {
      panic("a client got the wrong replies")
    }
  })
}

// Each name and price is different, and both are in the opposite order from the file's.
fn longest_list(size: Size) -> Text {
  products = List.filled_by(size, n => {
    variant = json.object().put("sku", "s{n}").put("name", "v").put("price_cents", size - n)
    json.object()
      .put("id", "p{n}")
      .put("name", (size - n).zero_pad(6))
      .put("category", "all")
      .raw_list("variants", [variant.finish()])
      .finish()
  })

  json.object()
    .raw("categories", `[{"id":"all","name":"All"}]`)
    .raw_list("products", products)
    .finish()
}

// With this scan, a page of one product costs 100,000, which is the highest limit.
fn check_largest_searches(port: net.Port) {
  server = start_server(port, longest_list(99_996), ["--max-cost", "100000"])
  for order in ["name", "price"] {
    page = "products(order: \"{order}\", first: 1, skip: 99990, scan: 99996) \{ id }"
    if not ask(port, "query 1 \{ {page} }\n").contains(`[{"id":"p5"}]`) { panic("wrong page") }
  }

  count = ask(port, "query 1 \{ product_count(in_stock: false, scan: 99996) }\n")
  if not count.contains(`"path":["product_count"],"data":99996}`) { panic("wrong count") }

  marked = `{ products(order: "price", first: 1, scan: 99996) { stars! } }`
  if not ask(port, "wait 1 {marked}\n").contains(`[{"$error":"missing"}]`) { panic("wrong mark") }
  _ = exec.stop(server, :term, 20s)
}

fn start_server(port: net.Port, catalog: Str, options: [Text]) -> exec.Child {
  io.save("catalog.json", catalog)
  program = Env.get("PROGRAM") else panic("PROGRAM isn't set")
  arguments: List<Text> = ["--listen", "127.0.0.1:{port}", "--catalog", "catalog.json"] + options
  memory = exec.EnvVar { name: "STET_MEMORY", value: "8G" }  // to admit 100 clients on any machine
  :started(server) = exec.start(exec.any_program(program, arguments), exec.Start {
    output: :pipe,
    error: :inherit,
    settings: [memory],
  }) else panic("the server didn't start")

  if Exec.stream(server, :output)?.next() is none { panic("the server didn't start") }
  server
}

fn main() {
  port = settings.port("PORT") else panic("PORT isn't set")
  check_largest_searches(port)

  server = start_server(port, large_catalog(), [])
  check_largest_queries(port)
  check_largest_marked_queries(port)
  check_many_clients(port)

  // These take turns, so they need 16 s, and the shutdown has to cut one of them off.
  client = net.connect("127.0.0.1", port)
  client.add((`query 1 { product(id: "p0") { stars } }` + "\n").repeat(4).bytes)
  if client.next() is none { panic("there was no first reply") }
  stopped = exec.stop(server, :term, 20s)
  if Process.system() is :windows { return }  // There, :term is a kill.
  if stopped is not :exited(0) { panic("the server didn't stop cleanly") }
  if not read_rest(client).ends_with(`{"type":"goodbye","code":"shutting_down"}` + "\n") {
    panic("the shutdown didn't say goodbye")
  }
}
