// Fills the built server's memory with small changes, and checks that it still replies.
import exec
import settings
import tasks
import /test/broker { Client, publish_all, sign_in, start_server, try_to_publish }

const machine_count = 64

fn main() {
  port = settings.port("PORT") else panic("PORT isn't set")
  server = start_server(port, "full", memory: "100M")
  publish_all(port, ["FAIL t 9000000"])
  tasks.each_index(machine_count, first => {
    var machine = sign_in(port), number = first + 1
    while machine.expect_ok_or_down("CHANGE {number} s{number % 30} x") { number += machine_count }
  })

  for line in ["PASS t 5", "FAIL u 9000000"] { _ = try_to_publish(port, line) }

  var reader = Client(port)
  status = reader.reply_to("STATUS t")
  if not status.starts_with("OK failing") { panic("STATUS t got {status}") }
  _ = exec.stop(server, :kill, 10s)
}
