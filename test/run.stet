// Checks the built server over real sockets.
import exec
import net
import settings
import server/listener

const token: Literal = "token-for-this-script"

fn expect_line(edit client: listener.Connection, expected: Str) {
  line = client.read_line(1 << 20).utf8_lossy()
  if line != expected { panic("expected {expected}, but got {line}") }
}

fn ask(edit client: listener.Connection, request: Str, expected: Str) {
  client.send("{request}\n")
  expect_line(edit client, expected)
}

fn main() {
  program = Env.get("PROGRAM") else panic("PROGRAM isn't set")
  port = settings.port("PORT") else panic("PORT isn't set")
  command = exec.any_program(program, ["--listen", "127.0.0.1:{port}"])
  start = exec.Start {
    output: :pipe,
    error: :inherit,
    settings: [exec.EnvVar { name: "TOKENS", value: "ci:{token}" }],
  }

  :started(server) = exec.start(command, start) else panic("the server didn't start")
  if Exec.stream(server, :output)?.next() is none { panic("the server didn't start") }

  socket = net.connect("127.0.0.1", port)
  var machine = listener.wrap_outgoing(socket.id(), 60s)
  ask(edit machine, "AUTH {token}", "OK")
  ask(edit machine, "CHANGE 1 web ui", "OK")
  if exec.stop(server, :term, 10s) is not :exited(0) { panic("the server didn't stop cleanly") }
}
