// Tries the built server at the limits of its process, which a simulation doesn't have.
import exec
import io
import net
import settings

const sample: [u8] = embed "../sample/catalog.json"

fn server_command(port: net.Port) -> exec.Command {
  program = Env.get("PROGRAM") else panic("PROGRAM isn't set")
  exec.any_program(program, ["--listen", "127.0.0.1:{port}", "--catalog", "catalog.json"])
}

fn start_server(port: net.Port, options: exec.Start) -> exec.Child {
  :started(server) = exec.start(server_command(port), exec.Start {
    ..options,
    output: :pipe,
    error: :inherit,
  }) else panic("the server didn't start")

  if Exec.stream(server, :output)?.next() is none { panic("the server didn't start") }
  server
}

fn stop_server(server: exec.Child) {
  if exec.stop(server, :term, 20s) is not :exited(0) { panic("the server didn't stop cleanly") }
}

// Makes one request, and returns whether it was answered. If not, the client has to be told `full`.
fn is_served(client: net.Conn) -> Bool {
  client.add("cost 1 \{ products \{ name } }\n".bytes)
  reply = (client.next() else panic("there was no reply")).utf8_lossy()
  if reply == `{"id":"1","type":"cost","cost":22,"limit":10000}` + "\n" { return true }
  if reply != `{"type":"goodbye","code":"full"}` + "\n" { panic("a client got the wrong reply") }
  false
}

// Returns as many open connections as the server admits.
fn connect_until_full(port: net.Port) -> List<net.Conn> {
  var clients = List<net.Conn>()
  while clients.size < 100 {
    client = net.connect("127.0.0.1", port)
    if not is_served(client) {
      if clients.is_empty() { panic("the server admitted nobody") }
      return clients
    }

    clients.push(client)
  }

  panic("the server was never full")
}

fn check_file_limit(port: net.Port) {
  files = exec.ResourceLimit { resource: :files, soft: 100, hard: 100 }
  server = start_server(port, exec.Start { limits: [files] })
  for client in connect_until_full(port) {
    if not is_served(client) { panic("an earlier client lost its place") }
  }

  stop_server(server)
}

fn check_port_in_use(port: net.Port) {
  server = start_server(port, exec.Start {})
  second = exec.run(server_command(port), timeout: 20s)
  if second.code() != 1 { panic("a server that can't listen didn't exit with 1") }
  if not second.error.contains("can't listen") { panic("the second server didn't say why") }
  stop_server(server)
}

fn main() {
  io.save("catalog.json", sample)
  port = settings.port("PORT") else panic("PORT isn't set")
  check_file_limit(port)
  check_port_in_use(port)
}
