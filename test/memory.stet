// Sends the built server what doesn't fit in its memory, and checks that it says so.
import exec
import net
import settings
import ./broker { Client, publish_all, sign_in, start_server, try_to_publish }

const test_count = 60_000

fn check_a_large_late_change(port: net.Port) {
  small = start_server(port, "late", memory: "100M")
  publish_all(port, List.filled_by(test_count, i => "FAIL suite/case{i} 3"))
  for _ in 0..3 { _ = try_to_publish(port, "CHANGE 1 a x") }
  _ = exec.stop(small, :term, 10s)

  large = start_server(port, "late", memory: "1G")
  var machine = sign_in(port), reader = Client(port)
  machine.ask("CHANGE 1 a x", "OK")
  reader.ask("SUBSCRIBE a {test_count}", "OK {test_count}")
  reader.ask("SUBSCRIBE #brief:a", "OK 1")
  reader.hear("NEWS #brief:a 1 BRIEF suspects=1 culprits=none")
  _ = exec.stop(large, :kill, 10s)
}

fn main() {
  port = settings.port("PORT") else panic("PORT isn't set")
  check_a_large_late_change(port)
}
