// Starts and stops the built server, on the catalog that was saved last.
import exec
import io
import net
import settings
import ./catalogs

const log_file = "errors.txt"

pub data Setup {
  megabytes: Int = 8192,  // This much admits over 100 clients, on any machine.
  max_cost: Int? = none,
  limits: List<exec.ResourceLimit> = [],
}

pub fn port() -> net.Port { settings.port("PORT") else panic("PORT isn't set") }

pub fn command(max_cost: Int? = none) -> exec.Command {
  program = Env.get("PROGRAM") else panic("PROGRAM isn't set")
  var arguments: List<Text> = ["--listen", "127.0.0.1:{port()}", "--catalog", catalogs.file_name]
  if max_cost is some(limit) { arguments.extend(["--max-cost", "{limit}"]) }
  exec.any_program(program, arguments)
}

// A server that's refused says how many megabytes to give it.
pub type Start = listening(exec.Child) | refused(Int)

pub fn try_start(setup: Setup) -> Start {
  :started(server) = exec.start(command(setup.max_cost), exec.Start {
    output: :pipe,
    error: :file(log_file, :truncate),
    env: [exec.Variable { name: "STET_MEMORY", value: "{setup.megabytes}M" }],
    limits: setup.limits,
  }) else panic("the server didn't start")

  if Exec.stream(server, :output)?.next() is not none { return :listening(server) }
  if Exec.wait(server) is not :exited(2) { panic("a server that didn't listen didn't exit with 2") }
  message = log()
  if not message.contains("needs more memory") { panic("the server didn't say what it needs") }
  :refused(message.cut_text("STET_MEMORY=").1?.cut('M').0.to_int() else panic("it gave no advice"))
}

pub fn start(setup: Setup = Setup {}) -> exec.Child {
  :listening(server) = try_start(setup) else panic("the server asked for too much memory")
  server
}

pub fn stop(server: exec.Child) {
  if exec.stop(server, :term, 20s) is not :exited(0) { panic("the server didn't stop cleanly") }
}

// What the latest server has written to standard error.
pub fn log() -> Text { io.read(log_file).utf8_lossy() }
