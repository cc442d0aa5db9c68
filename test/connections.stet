// Tries the built server on real sockets: too many clients for its files, a port that's in use,
// many clients at once, and a shutdown.
import exec
import tasks
import unix
import ./support/catalogs { full_pages, sample, save }
import ./support/clients { ask, connect, connect_until_full, is_served, read_rest }
import ./support/servers { Setup, start, stop }

fn check_file_limit() {
  files = exec.ResourceLimit { resource: :files, soft: 100, hard: 100 }
  server = start(Setup { limits: [files] })
  for client in connect_until_full() {
    if not is_served(client) { panic("an earlier client lost its place") }
  }

  stop(server)
}

fn check_port_in_use() {
  server = start()
  second = exec.run(servers.command(), timeout: 20s)
  if second.code() != 1 { panic("a server that can't listen didn't exit with 1") }
  if not second.error.contains("can't listen") { panic("the second server didn't say why") }
  stop(server)
}

fn check_many_clients() {
  server = start()
  tasks.each_index(100, client => {
    request = "\{ product(id: \"p{client}\") \{ name variants \{ stock } } }"
    replies = ask(List.filled_by(120, n => "query {n} {request}\n").join(""))
    if replies.count("\"Product {client}\"") != 120 or replies.count(`"type":"patch"`) != 1200 {
      panic("a client got the wrong replies")
    }
  })

  stop(server)
}

fn check_shutdown() {
  server = start()

  // These take turns, so they need 16 s, and the shutdown has to cut one of them off.
  client = connect()
  client.add((`query 1 { product(id: "p0") { stars } }` + "\n").repeat(4).bytes)
  if client.next() is none { panic("there was no first reply") }
  stopped = exec.stop(server, :term, 20s)
  if Process.system() is :windows { return }  // There, :term is a kill.
  if stopped is not :exited(0) { panic("the server didn't stop cleanly") }
  if not read_rest(client).ends_with(`{"type":"goodbye","code":"shutting_down"}` + "\n") {
    panic("the shutdown didn't say goodbye")
  }
}

fn main() {
  save(sample())
  check_file_limit()
  check_port_in_use()

  save(full_pages())
  check_many_clients()
  check_shutdown()
}
