// Tries the built server, for what a simulation can't show: real sockets, speed and memory.
import exec
import io
import net
import settings
import unix

const sample: [u8] = embed "../sample/catalog.json"

fn main() {
  io.save("catalog.json", sample)
  program = Env.get("PROGRAM") else panic("PROGRAM isn't set")
  port = settings.port("PORT") else panic("PORT isn't set")
  command = exec.any_program(program, ["--listen", "127.0.0.1:{port}", "--catalog", "catalog.json"])
  :started(server) = exec.start(command, exec.Start { output: :pipe, error: :inherit })
    else panic("the server didn't start")
  if Exec.stream(server, :output)?.next() is none { panic("the server didn't start") }

  client = net.connect("127.0.0.1", port)
  client.add("schema s\n".bytes)
  if not (client.next() else []).starts_with(`{"id":"s","type":"schema"`) { panic("no schema") }

  // On Windows, :term is a kill.
  stopped = exec.stop(server, :term, 10s)
  if stopped is not :exited(0) and Process.system() is not :windows {
    panic("the server didn't stop cleanly")
  }
}
