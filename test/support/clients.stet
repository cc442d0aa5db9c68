// Clients of the built server.
import net
import sockets { Sockets }
import tasks
import ./servers

// Each number has an address of its own, and so its own share of the budget.
pub fn connect(client: Int = 0) -> net.Conn {
  :ok(socket) = Sockets.open(:ipv4) else panic("there's no socket")
  address = net.any_host("127.0.0.{client + 2}")
  if Sockets.bind(socket, address, 0) is not :done { panic("a client has no address") }
  if Sockets.connect(socket, "127.0.0.1", servers.port()) is not :connected {
    panic("a client couldn't connect")
  }

  socket
}

const full = `{"type":"goodbye","code":"full"}` + "\n"

// Sends the requests and closes the sending side, as `nc -N` does. Returns all the replies, which
// it only begins to read after the pause. Fails if the connection is reset.
pub fn ask_on(socket: net.Conn, requests: Str, pause: Duration = 0s) -> Text {
  tasks.limit_waits(60s, () => {
    // The server doesn't wait long for the requests of a client that it has told `full`.
    socket.add(requests.bytes) catch _ {}
    Net.shutdown(socket)
    _ = tasks.sleep(pause)
    read_rest(socket)
  })
}

// The same, on a new connection.
pub fn ask(requests: Str) -> Text { ask_on(connect(), requests) }

pub fn read_rest(socket: net.Conn) -> Text {
  var replies = List<u8>()
  while replies != full and socket.next() is some(bytes) { replies.extend(bytes) }
  replies.utf8_lossy()
}

// What the clients of a crowd were told, in all.
pub data Tally { admitted: Int, done: Int, patches: Int }

// Has the clients each send all the queries at once. Each client has to be told `full`, or else get
// `done` for each query, or `busy` and no data.
pub fn crowd(clients: Size, queries: [Text], pause: Duration = 0s) -> Tally {
  requests = List.filled_by(queries.size, n => "query {n.zero_pad(64)} {queries[n]}\n").join("")
  tallies = tasks.map_index(clients, client => {
    replies = ask_on(connect(client), requests, pause)
    if replies == full { return Tally { admitted: 0, done: 0, patches: 0 } }

    done = replies.count(`"type":"done"`)
    if done + replies.count(`"code":"busy"`) != queries.size
        or replies.count(`"type":"data"`) != done {
      panic("a query ended with neither `done` nor `busy`")
    }

    Tally { admitted: 1, done, patches: replies.count(`"type":"patch"`) }
  })

  total = Tally {
    admitted: tallies.sum(each => each.admitted),
    done: tallies.sum(each => each.done),
    patches: tallies.sum(each => each.patches),
  }

  if total.done == 0 { panic("the server finished no query") }
  total
}

// Makes one request, and returns whether it was answered. If not, the client has to be told `full`.
pub fn is_served(client: net.Conn) -> Bool {
  client.add("cost 1 \{ products \{ name } }\n".bytes)
  reply = (client.next() else panic("there was no reply")).utf8_lossy()
  if reply == `{"id":"1","type":"cost","cost":22,"limit":10000}` + "\n" { return true }
  if reply != full { panic("a client got the wrong reply") }
  false
}

// Returns as many open connections as the server admits, all from one address.
pub fn connect_until_full() -> List<net.Conn> {
  var clients = List<net.Conn>()
  while clients.size < 100 {
    client = connect()
    if not is_served(client) {
      if clients.is_empty() { panic("the server admitted nobody") }
      return clients
    }

    clients.push(client)
  }

  panic("the server was never full")
}
