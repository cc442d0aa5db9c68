// Tries the built server at the limits of its process, which a simulation doesn't have.
import exec
import io
import json
import net
import settings
import tasks

const sample: [u8] = embed "../sample/catalog.json"

fn server_command(port: net.Port) -> exec.Command {
  program = Env.get("PROGRAM") else panic("PROGRAM isn't set")
  exec.any_program(program, ["--listen", "127.0.0.1:{port}", "--catalog", "catalog.json"])
}

fn start_server(port: net.Port, options: exec.Start) -> exec.Child {
  :started(server) = exec.start(server_command(port), exec.Start {
    ..options,
    output: :pipe,
    error: :inherit,
  }) else panic("the server didn't start")

  if Exec.stream(server, :output)?.next() is none { panic("the server didn't start") }
  server
}

fn stop_server(server: exec.Child) {
  if exec.stop(server, :term, 20s) is not :exited(0) { panic("the server didn't stop cleanly") }
}

// Makes one request, and returns whether it was answered. If not, the client has to be told `full`.
fn is_served(client: net.Conn) -> Bool {
  client.add("cost 1 \{ products \{ name } }\n".bytes)
  reply = (client.next() else panic("there was no reply")).utf8_lossy()
  if reply == `{"id":"1","type":"cost","cost":22,"limit":10000}` + "\n" { return true }
  if reply != `{"type":"goodbye","code":"full"}` + "\n" { panic("a client got the wrong reply") }
  false
}

// Returns as many open connections as the server admits.
fn connect_until_full(port: net.Port) -> List<net.Conn> {
  var clients = List<net.Conn>()
  while clients.size < 100 {
    client = net.connect("127.0.0.1", port)
    if not is_served(client) {
      if clients.is_empty() { panic("the server admitted nobody") }
      return clients
    }

    clients.push(client)
  }

  panic("the server was never full")
}

fn check_file_limit(port: net.Port) {
  files = exec.ResourceLimit { resource: :files, soft: 100, hard: 100 }
  server = start_server(port, exec.Start { limits: [files] })
  for client in connect_until_full(port) {
    if not is_served(client) { panic("an earlier client lost its place") }
  }

  stop_server(server)
}

// Sends the requests and closes the sending side. Returns all the replies.
fn ask(client: net.Conn, requests: Str) -> Text {
  client.add(requests.bytes)
  Net.shutdown(client)
  var replies = List<u8>()
  while client.next() is some(bytes) { replies.extend(bytes) }
  replies.utf8_lossy()
}

// Fills every connection that's admitted with 100 of the query, each padded to the longest line.
// Returns all the replies. A request that runs out of memory gets `internal`.
fn fill_server(port: net.Port, query: Str) -> Text {
  memory = exec.EnvVar { name: "STET_MEMORY", value: "256M" }
  server = start_server(port, exec.Start { settings: [memory] })
  requests = List.filled_by(100, n => "query {n} \{".pad_end(16_383 - query.size) + query + "}\n")
  clients = connect_until_full(port)
  replies = tasks.map_index(clients.size, at => {
    text = ask(clients[at], requests.join(""))
    if text.count(`"type":"done"`) + text.count(`"code":"busy"`) != 100 {
      panic("the server had no memory for a client that it admitted")
    }

    text
  })

  stop_server(server)
  replies.join("")
}

fn check_memory_limit(port: net.Port) {
  // An id takes the most memory for its cost, since a query has several copies of it.
  for (count, size) in [(1, 16_300), (56, 258)] {
    fields = List.filled_by(count, n => "a{n}:product(id:\"{n.zero_pad(size)}\")\{id}")
    if fill_server(port, fields.join(" ")).contains("busy") { panic("a cheap query was refused") }
  }

  large = `products(first: 97) { variants(first: 50) { sku } stars }`
  if not fill_server(port, large).contains("busy") { panic("no query had to wait for room") }
}

// A search makes a lookup for each unit of its cost, which is more than any other field does. These
// fill an address's share of the largest budget, and a small server runs only some of them.
fn check_memory_of_searches(port: net.Port) {
  products = List.filled_by(2490, n => {
    json.object().put("id", n.zero_pad(200)).put("name", "p").put("category", "all").finish()
  })

  catalog = json.object()
    .raw("sources", `{"reviews":{"delay_ms":2000}}`)
    .raw("categories", `[{"id":"all","name":"All"}]`)
    .raw_list("products", products)
  io.save("catalog.json", catalog.finish())

  if count_searches(port, "4G") != 100 { panic("searches in the budget were refused") }
  if count_searches(port, "256M") == 0 { panic("a small server ran no search") }
}

// Sends 100 searches at once, and returns how many finished. The others have to get `busy`.
fn count_searches(port: net.Port, size: Literal) -> Int {
  memory = exec.EnvVar { name: "STET_MEMORY", value: "{size}" }
  server = start_server(port, exec.Start { settings: [memory] })
  replies = ask(
    net.connect("127.0.0.1", port),
    List.filled_by(100, n => "wait {n} \{ product_count(min_stars: 1, scan: 2490) }\n").join(""),
  )
  stop_server(server)
  done = replies.count(`"reviews":[2490]`)
  if done + replies.count(`"code":"busy"`) != 100 { panic("searches ran out of memory") }
  done
}

fn check_port_in_use(port: net.Port) {
  server = start_server(port, exec.Start {})
  second = exec.run(server_command(port), timeout: 20s)
  if second.code() != 1 { panic("a server that can't listen didn't exit with 1") }
  if not second.error.contains("can't listen") { panic("the second server didn't say why") }
  stop_server(server)
}

fn main() {
  // The catalog is slow, so that the queries that fill the server are all running at once.
  slow_catalog = `"sources": {"catalog": {"delay_ms": 2000},`
  io.save("catalog.json", sample.replace(`"sources": {`, slow_catalog))
  port = settings.port("PORT") else panic("PORT isn't set")
  check_file_limit(port)
  check_memory_limit(port)
  check_port_in_use(port)
  check_memory_of_searches(port)
}
