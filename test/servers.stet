// Starts the built server with a given amount of memory, and sends it requests.
import exec
import io
import json
import net
import settings
import sockets { Sockets }
import tasks

// A catalog whose products are all alike, and are spread evenly over its categories.
pub data Shop {
  products: Size,
  categories: Size = 1,
  variants: Size = 4,
  accessories: Size = 0,
  id_size: Size = 0,  // Ids and SKUs are padded to this.
  name: Text = "n",
  description: Text = "d".repeat(500),
  failing: Size = 0,  // how many ids, of no product, the reviews are set to fail for
  delay_ms: Int = 2,  // of the source that's called catalog
}

fn Shop.product_id(self, n: Int) -> Text { "p{n % @products}".pad_end(@id_size) }

pub fn Shop.save(self) {
  categories =
    List.filled_by(@categories, n => { json.object().put("id", "c{n}").put("name", "c").finish() })

  products = List.filled_by(@products, n => {
    variants = List.filled_by(@variants, v => {
      sku = "s{n}-{v}".pad_end(@id_size)
      json.object().put("sku", sku).put("name", @name).put("price_cents", 1).finish()
    })

    json.object()
      .put("id", @product_id(n))
      .put("name", @name)
      .put("description", @description)
      .put("category", "c{n % @categories}")
      .put("accessories", List.filled_by(@accessories, a => @product_id(n + a)))
      .put("stars", 3)
      .raw_list("variants", variants)
      .finish()
  })

  sources = json.object()
    .raw("catalog", json.object().put("delay_ms", @delay_ms).finish())
    .raw("reviews", json.object().put("failing", List.filled_by(@failing, n => "x{n}")).finish())
  catalog = json.object()
    .raw("sources", sources.finish())
    .raw_list("categories", categories)
    .raw_list("products", products)
  io.save("catalog.json", catalog.finish())
}

fn server_port() -> net.Port { settings.port("PORT") else panic("PORT isn't set") }

// A server that's refused says how many megabytes to give it.
pub type Start = listening(exec.Child) | refused(Int)

pub fn start(megabytes: Int, max_cost: Int = 10_000) -> Start {
  program = Env.get("PROGRAM") else panic("PROGRAM isn't set")
  arguments: List<Text> = [
    "--listen",
    "127.0.0.1:{server_port()}",
    "--catalog",
    "catalog.json",
    "--max-cost",
    "{max_cost}",
  ]
  :started(server) = exec.start(exec.any_program(program, arguments), exec.Start {
    output: :pipe,
    error: :file("errors.txt", :truncate),
    env: [exec.Variable { name: "STET_MEMORY", value: "{megabytes}M" }],
  }) else panic("the server didn't start")

  if Exec.stream(server, :output)?.next() is not none { return :listening(server) }
  if Exec.wait(server) is not :exited(2) { panic("a server that didn't listen didn't exit with 2") }
  message = io.read("errors.txt").utf8_lossy()
  if not message.contains("needs more memory") { panic("the server didn't say what it needs") }
  :refused(message.cut_text("STET_MEMORY=").1?.cut('M').0.to_int() else panic("it gave no advice"))
}

pub fn start_with_enough(megabytes: Int, max_cost: Int = 10_000) -> exec.Child {
  :listening(server) = start(megabytes, max_cost) else panic("the server asked for too much memory")
  server
}

pub fn stop(server: exec.Child) {
  if exec.stop(server, :term, 20s) is not :exited(0) { panic("the server didn't stop cleanly") }
}

// Each client has an address of its own, and so its own share of the budget.
fn connect(client: Int) -> net.Conn {
  :ok(socket) = Sockets.open(:ipv4) else panic("there's no socket")
  address = net.any_host("127.0.0.{client + 2}")
  if Sockets.bind(socket, address, 0) is not :done { panic("a client has no address") }
  if Sockets.connect(socket, "127.0.0.1", server_port()) is not :connected {
    panic("a client couldn't connect")
  }

  socket
}

const full = `{"type":"goodbye","code":"full"}` + "\n"

// Sends the requests and closes the sending side. Returns all the replies, which it only begins to
// read after the pause. Fails if the connection is reset.
pub fn ask(requests: Str, client: Int = 0, pause: Duration = 0s) -> Text {
  socket = connect(client)
  tasks.limit_waits(60s, () => {
    // The server doesn't wait long for the requests of a client that it has told `full`.
    socket.add(requests.bytes) catch _ {}
    Net.shutdown(socket)
    _ = tasks.sleep(pause)
    var replies = List<u8>()
    while replies != full and socket.next() is some(bytes) { replies.extend(bytes) }
    replies.utf8_lossy()
  })
}

// What the clients of a crowd were told, in all.
pub data Tally { admitted: Int, done: Int, patches: Int }

// Has the clients each send all the queries at once. Each client has to be told `full`, or else get
// `done` for each query, or `busy` and no data.
pub fn crowd(clients: Size, queries: [Text], pause: Duration = 0s) -> Tally {
  requests = List.filled_by(queries.size, n => "query {n.zero_pad(64)} {queries[n]}\n").join("")
  tallies = tasks.map_index(clients, client => {
    replies = ask(requests, client, pause)
    if replies == full { return Tally { admitted: 0, done: 0, patches: 0 } }

    done = replies.count(`"type":"done"`)
    if done + replies.count(`"code":"busy"`) != queries.size
        or replies.count(`"type":"data"`) != done {
      panic("a query ended with neither `done` nor `busy`")
    }

    Tally { admitted: 1, done, patches: replies.count(`"type":"patch"`) }
  })

  total = Tally {
    admitted: tallies.sum(each => each.admitted),
    done: tallies.sum(each => each.done),
    patches: tallies.sum(each => each.patches),
  }

  if total.done == 0 { panic("the server finished no query") }
  total
}

// The longest name that a field can be given.
pub fn alias(n: Int) -> Text { "{n}".pad_start(32, 'a') }

// It takes much memory for almost no cost, since a query has several copies of each id.
pub fn cheap_query() -> Text {
  `{ a: product(id: "p1") { stars } b: product(id: "` + "x".repeat(16_000) + `") { id } }`
}
