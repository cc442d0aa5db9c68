// Starts the built server with a given amount of memory, and sends it requests.
import exec
import io
import json
import net
import settings
import tasks

// A catalog whose products are all alike, and are spread evenly over its categories.
pub data Shop {
  products: Size,
  categories: Size = 1,
  variants: Size = 4,
  accessories: Size = 0,
  id_size: Size = 0,  // Ids and SKUs are padded to this.
  name: Text = "n",
  description: Text = "d".repeat(500),
  failing: Size = 0,  // how many ids, of no product, the reviews are set to fail for
}

fn Shop.product_id(self, n: Int) -> Text { "p{n % @products}".pad_end(@id_size) }

pub fn Shop.save(self) {
  categories =
    List.filled_by(@categories, n => { json.object().put("id", "c{n}").put("name", "c").finish() })

  products = List.filled_by(@products, n => {
    variants = List.filled_by(@variants, v => {
      sku = "s{n}-{v}".pad_end(@id_size)
      json.object().put("sku", sku).put("name", @name).put("price_cents", 1).finish()
    })

    json.object()
      .put("id", @product_id(n))
      .put("name", @name)
      .put("description", @description)
      .put("category", "c{n % @categories}")
      .put("accessories", List.filled_by(@accessories, a => @product_id(n + a)))
      .put("stars", 3)
      .raw_list("variants", variants)
      .finish()
  })

  reviews = json.object().put("failing", List.filled_by(@failing, n => "gone{n}")).finish()
  catalog = json.object()
    .raw("sources", json.object().raw("reviews", reviews).finish())
    .raw_list("categories", categories)
    .raw_list("products", products)
  io.save("catalog.json", catalog.finish())
}

fn server_port() -> net.Port { settings.port("PORT") else panic("PORT isn't set") }

// A server that's refused says how many megabytes to give it.
pub type Start = listening(exec.Child) | refused(Int)

pub fn start(megabytes: Int, max_cost: Int = 10_000) -> Start {
  program = Env.get("PROGRAM") else panic("PROGRAM isn't set")
  arguments: List<Text> = [
    "--listen",
    "127.0.0.1:{server_port()}",
    "--catalog",
    "catalog.json",
    "--max-cost",
    "{max_cost}",
  ]
  :started(server) = exec.start(exec.any_program(program, arguments), exec.Start {
    output: :pipe,
    error: :file("errors.txt", :truncate),
    env: [exec.Variable { name: "STET_MEMORY", value: "{megabytes}M" }],
  }) else panic("the server didn't start")

  if Exec.stream(server, :output)?.next() is not none { return :listening(server) }
  if Exec.wait(server) is not :exited(2) { panic("a server that didn't listen didn't exit with 2") }
  message = io.read("errors.txt").utf8_lossy()
  if not message.contains("needs more memory") { panic("the server didn't say what it needs") }
  :refused(message.cut_text("STET_MEMORY=").1?.cut('M').0.to_int() else panic("it gave no advice"))
}

pub fn start_with_enough(megabytes: Int, max_cost: Int = 10_000) -> exec.Child {
  :listening(server) = start(megabytes, max_cost) else panic("the server asked for too much memory")
  server
}

pub fn stop(server: exec.Child) {
  if exec.stop(server, :term, 20s) is not :exited(0) { panic("the server didn't stop cleanly") }
}

// Sends the requests and closes the sending side. Returns all the replies.
pub fn ask(requests: Str) -> Text {
  client = net.connect("127.0.0.1", server_port())
  tasks.limit_waits(30s, () => {
    client.add(requests.bytes)
    Net.shutdown(client)
    var replies = List<u8>()
    while client.next() is some(bytes) { replies.extend(bytes) }
    replies.utf8_lossy()
  })
}
