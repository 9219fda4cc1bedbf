// Crowds the built server with clients that only read, with its memory limited to a few times what
// its data takes.
import tasks
import ./broker { Client, fill_with_subscribers, publish_all, sign_in, with_server }

const change_count = 30_000
const reader_count = 40

fn check_many_ask_at_once() {
  squad = "s".repeat(200)
  publish_all(List.filled_by(change_count, i => "CHANGE {i + 1} {squad} ui"))
  publish_all(["FAIL t {change_count}"])

  var readers = List.filled_by(reader_count, _ => Client())
  for edit reader in readers { reader.expect_reply("STATUS other", "OK untested") }

  for (request, reply) in [
    ("STATUS t", "OK failing pass=none fail=30000 suspects=30000 missing=0"),
    ("NEXT t", "OK 15000"),
  ] {
    tasks.each(edit readers, (_, reader) => reader.expect_reply(request, reply))
  }
}

fn check_a_full_server_serves_its_clients() {
  var machine = sign_in(), subscribers = fill_with_subscribers(500)
  for line in ["CHANGE 50001 web ui", "PASS u 50000", "FAIL u 50001"] {
    machine.expect_reply(line, "OK")
  }

  for edit subscriber in subscribers {
    subscriber.expect_line("NEWS web 1 SUSPECT u changes=50001")
  }
}

fn main() {
  with_server(memory: "96M", () => {
    check_many_ask_at_once()
    check_a_full_server_serves_its_clients()
  })
}
