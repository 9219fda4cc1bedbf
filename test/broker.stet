// Lets a script start the built server and talk to it.
import exec
import net
import tasks
import server/listener

const token: Literal = "token-for-this-script"
const machine_count = 50

// The methods whose names begin with `expect` check what comes back, and panic if it's wrong.
pub type Client { connection: listener.Connection, socket: net.Conn }

pub fn Client.new(port: net.Port) -> Client {
  socket = net.connect("127.0.0.1", port)
  Client { connection: listener.wrap_outgoing(socket.id(), 60s), socket }
}

pub fn Client.read_line(edit self) -> Text { @connection.read_line(1 << 20).utf8_lossy() }

// Sends the request without waiting for its reply.
pub fn Client.send(edit self, request: Str) {
  @connection.send("{request}\n")
  @connection.flush()
}

// Returns the reply's first line, whatever it is.
pub fn Client.reply_to(edit self, request: Str) -> Text {
  @connection.send("{request}\n")
  @read_line()
}

pub fn Client.expect_line(edit self, expected: Str) {
  line = @read_line()
  if line != expected { panic("expected {expected}, but got {line}") }
}

pub fn Client.expect_reply(edit self, request: Str, expected: Str) {
  @connection.send("{request}\n")
  @expect_line(expected)
}

// Returns false if the fact gets ERR down in place of OK.
pub fn Client.expect_ok_or_down(edit self, line: Str) -> Bool {
  reply = @reply_to(line) catch reason { panic("{line.first_bytes(30)} got no reply: {reason}") }
  if reply != "OK" and reply != "ERR down" { panic("{line.first_bytes(30)} got {reply}") }
  reply == "OK"
}

pub fn sign_in(port: net.Port) -> Client {
  var machine = Client(port)
  machine.expect_reply("AUTH {token}", "OK")
  machine
}

// Adds subscribers until one is told that there's no room, which has to be within `most` of them.
pub fn fill_with_subscribers(port: net.Port, most: Int) -> List<Client> {
  var subscribers = List<Client>()
  for _ in 0..most {
    var client = Client(port)
    reply = client.reply_to("SUBSCRIBE web")
    if reply == "ERR busy" and subscribers.size >= 100 { return subscribers }
    if reply != "OK 0" { panic("subscriber {subscribers.size + 1} got {reply}") }
    subscribers.push(client)
  }

  panic("the server never filled up")
}

// Shares the lines among machines that all publish at once.
pub fn publish_all(port: net.Port, lines: [Text]) {
  _ = tasks.map_index(machine_count, first => {
    var machine = sign_in(port)
    for at in first..lines.size by machine_count { machine.expect_reply(lines[at], "OK") }
  })
}

// Offers one fact on a new connection.
pub fn try_to_publish(port: net.Port, line: Str) -> Bool {
  var machine = sign_in(port)
  machine.expect_ok_or_down(line)
}

// Starts a build of the server, without waiting for it to listen.
pub fn launch(
  program: Str,
  port: net.Port,
  data: Str,
  memory: Setting,
  limits: List<exec.ResourceLimit> = [],
  take log: exec.Stdio = :inherit,
) -> exec.Child {
  command = exec.any_program(program, ["--listen", "127.0.0.1:{port}", "--data", "./{data}"])
  tokens = exec.EnvVar { name: "TOKENS", value: "ci:{token}" }
  limit = exec.EnvVar { name: "STET_MEMORY", value: memory }
  start = exec.Start { output: :pipe, error: log, settings: [tokens, limit], limits }
  :started(server) = exec.start(command, start) else panic("the server didn't start")
  server
}

// Waits until the server listens, or returns false if it exits first.
pub fn listens(server: exec.Child) -> Bool { Exec.stream(server, :output)?.next() is not none }

pub fn built_program() -> Text { copy Str(Env.get("PROGRAM") else panic("PROGRAM isn't set")) }

pub fn start_server(
  port: net.Port,
  data: Str = "data",
  memory: Setting = "4G",
  limits: List<exec.ResourceLimit> = [],
) -> exec.Child {
  server = launch(built_program(), port, data, memory, limits)
  if not listens(server) { panic("the server didn't start") }
  server
}
