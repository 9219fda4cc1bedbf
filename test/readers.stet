// Asks the built server about a long range from many connections at once, with its memory limited
// to a few times what its data takes.
import exec
import settings
import tasks
import ./broker { Client, publish_all, start_server }

const change_count = 30_000
const reader_count = 40

fn main() {
  port = settings.port("PORT") else panic("PORT isn't set")
  server = start_server(port, memory: "96M")
  squad = "s".repeat(200)
  publish_all(port, List.filled_by(change_count, i => "CHANGE {i + 1} {squad} ui"))
  publish_all(port, ["FAIL t {change_count}"])

  var readers = List.filled_by(reader_count, _ => Client(port))
  for edit reader in readers { reader.ask("STATUS other", "OK untested") }

  for (request, reply) in [
    ("STATUS t", "OK failing pass=none fail=30000 suspects=30000 missing=0"),
    ("NEXT t", "OK 15000"),
  ] {
    tasks.each(edit readers, (_, reader) => reader.ask(request, reply))
  }

  _ = exec.stop(server, :kill, 10s)
}
