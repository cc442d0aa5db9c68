// What the scenes' clients send, and how they read the replies.
import json
import net
import server/scenarios { write_bytes_until }
import ../model
import ../stats

// Sends a line on the named connection, and returns what arrives within a second.
pub fn send(connection: Str, line: Str) -> Text { exchange(connection, "{line}\n", 1s) }

pub fn exchange(connection: Str, text: Str, time: Duration) -> Text {
  write_bytes_until(connection, text, time, _ => false).bytes().utf8_lossy()
}

// A scene's named connections can't close just their sending side, or be reset. This one can.
pub fn connect_and_send(text: Str) -> net.Conn {
  client = net.connect("127.0.0.1", scenarios.port)
  client.add(text.bytes)
  client
}

pub fn read_rest(client: net.Conn) -> Text {
  var replies = List<u8>()
  while client.next() is some(bytes) { replies.extend(bytes) }
  replies.utf8_lossy()
}

// Sends the text and closes the sending side. Returns all that arrives before the server closes.
pub fn send_and_close(text: Str) -> Text {
  client = connect_and_send(text)
  Net.shutdown(client)
  read_rest(client)
}

// Returns the id and the type of each reply, as in "1 data".
pub fn outline(replies: Str) -> List<Text> {
  replies.lines().map(line => {
    reply = json.parse(line)
    "{reply.at("id").opt_text() else "-"} {reply.at("type").text()}"
  })
}

// Returns the data of a request that's answered in one reply, with no patch.
pub fn only_data(line: Str) -> Text {
  replies = send("a", line)
  expect replies.lines().size == 2
  model.assemble(replies.lines()).json()
}

// Returns the calls and lookups so far, as in "catalog 1/3", for each source that has had any.
pub fn source_totals() -> List<Text> {
  sources = json.parse(send("stats", "stats s")).at("sources").decode<Map<Text, stats.Totals>>()
  sources.filter_map((name, totals) => {
    if totals.calls > 0 { "{name} {totals.calls}/{totals.lookups}" } else { none }
  })
}

pub const quick_query = `{ product(id: "tent") { name } }`
pub const slow_query = `{ product(id: "tent") { name stars } }`

// Their ids count from 1.
pub fn slow_queries(count: Size) -> Text {
  List.filled_by(count, n => "query {n + 1} {slow_query}\n").join("")
}
