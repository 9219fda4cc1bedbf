// Lets a script start the built server and talk to it.
import exec
import net
import settings
import tasks
import server/listener

const token: Literal = "token-for-this-script"
const machine_count = 50
const machines_filling_memory = 64

fn port() -> net.Port { settings.port("PORT") else panic("PORT isn't set") }

// ## Talking to the server

// The methods whose names begin with `expect` check what comes back, and panic if it's wrong.
pub type Client { connection: listener.Connection, socket: net.Conn }

pub fn Client.new() -> Client {
  socket = net.connect("127.0.0.1", port())
  Client { connection: listener.wrap_outgoing(socket.id(), 60s), socket }
}

pub fn Client.read_line(edit self) -> Text { @connection.read_line(1 << 20).utf8_lossy() }

// Sends the request without waiting for its reply.
pub fn Client.send(edit self, request: Str) {
  @connection.send("{request}\n")
  @connection.flush()
}

// Returns the reply's first line, whatever it is.
pub fn Client.reply_to(edit self, request: Str) -> Text {
  @connection.send("{request}\n")
  @read_line()
}

pub fn Client.expect_line(edit self, expected: Str) {
  line = @read_line()
  if line != expected { panic("expected {expected}, but got {line}") }
}

pub fn Client.expect_reply(edit self, request: Str, expected: Str) {
  @connection.send("{request}\n")
  @expect_line(expected)
}

// Returns false if the fact gets ERR down in place of OK.
pub fn Client.expect_ok_or_down(edit self, line: Str) -> Bool {
  reply = @reply_to(line) catch reason { panic("{line.first_bytes(30)} got no reply: {reason}") }
  if reply != "OK" and reply != "ERR down" { panic("{line.first_bytes(30)} got {reply}") }
  reply == "OK"
}

pub fn sign_in() -> Client {
  var machine = Client()
  machine.expect_reply("AUTH {token}", "OK")
  machine
}

// Adds subscribers until one is told that there's no room, which has to be within `most` of them.
pub fn fill_with_subscribers(most: Int) -> List<Client> {
  var subscribers = List<Client>()
  for _ in 0..most {
    var client = Client()
    reply = client.reply_to("SUBSCRIBE web")
    if reply == "ERR busy" and subscribers.size >= 100 { return subscribers }
    if reply != "OK 0" { panic("subscriber {subscribers.size + 1} got {reply}") }
    subscribers.push(client)
  }

  panic("the server never filled up")
}

// Shares the lines among machines that all publish at once.
pub fn publish_all(lines: [Text]) {
  _ = tasks.map_index(machine_count, first => {
    var machine = sign_in()
    for at in first..lines.size by machine_count { machine.expect_reply(lines[at], "OK") }
  })
}

// Has machines publish the changes that `change_line` gives for 1, 2 and so on, until each has had
// ERR down. Returns how many got OK.
pub fn fill_memory(change_line: concurrent fn(Int) -> Text) -> Int {
  counts = tasks.map_index(machines_filling_memory, first => {
    var machine = sign_in(), saved = 0
    while machine.expect_ok_or_down(change_line(first + 1 + saved * machines_filling_memory)) {
      saved += 1
    }

    saved
  })

  counts.sum()
}

pub fn expect_within_a_second<E>(what: Str, steps: fn() fails E) {
  start = Clock.monotonic()
  steps()
  elapsed = Clock.monotonic() - start
  if elapsed > 1s { panic("{what} took {elapsed}") }
}

// Sends one fact on a new connection, and returns false if it gets ERR down.
pub fn try_to_publish(line: Str) -> Bool {
  var machine = sign_in()
  machine.expect_ok_or_down(line)
}

// ## Starting and stopping it

// Starts a build of the server, without waiting for it to listen.
pub fn launch(
  program: Str,
  data: Str,
  memory: Setting,
  limits: List<exec.ResourceLimit> = [],
  take log: exec.Stdio = :inherit,
) -> exec.Child {
  command = exec.any_program(program, ["--listen", "127.0.0.1:{port()}", "--data", "./{data}"])
  tokens = exec.EnvVar { name: "TOKENS", value: "ci:{token}" }
  limit = exec.EnvVar { name: "STET_MEMORY", value: memory }
  start = exec.Start { output: :pipe, error: log, settings: [tokens, limit], limits }
  :started(server) = exec.start(command, start) else panic("the server didn't start")
  server
}

// Waits until the server listens, or returns false if it exits first.
pub fn listens(server: exec.Child) -> Bool { Exec.stream(server, :output)?.next() is not none }

pub fn built_program() -> Text { copy Str(Env.get("PROGRAM") else panic("PROGRAM isn't set")) }

// With `:clean`, the server has to exit with 0 on SIGTERM, though a machine is still connected.
pub type Ending = kill | term | clean

// Runs the steps while a server listens, and then stops it. It's the built program unless another
// is given.
pub fn with_server<T: Owned, E>(
  program: Str? = none,
  data: Str = "data",
  memory: Setting = "4G",
  limits: List<exec.ResourceLimit> = [],
  ending: Ending = :kill,
  steps: fn() -> T fails E,
) -> T {
  server = launch(program else built_program(), data, memory, limits)
  if not listens(server) { panic("the server didn't start") }
  outcome = steps()
  stop(server, ending)
  outcome
}

pub fn stop(server: exec.Child, ending: Ending) {
  match ending {
    :kill => _ = exec.stop(server, :kill, 10s)
    :term => _ = exec.stop(server, :term, 10s)
    :clean => {
      _connected = sign_in()
      if exec.stop(server, :term, 10s) is not :exited(0) { panic("the server didn't stop cleanly") }
    }
  }
}
