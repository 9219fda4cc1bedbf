// Sends the built server what doesn't fit in its memory, and checks that it says so.
import exec
import net
import settings
import tasks
import ./broker { Client, publish_all, sign_in, start_server, try_to_publish }

const test_count = 60_000
const machine_count = 64
const squad = "s".repeat(200)

fn check_a_large_late_change(port: net.Port) {
  small = start_server(port, "late", memory: "100M")
  publish_all(port, List.filled_by(test_count, i => "FAIL suite/case{i} 3"))
  for _ in 0..3 { _ = try_to_publish(port, "CHANGE 1 a x") }
  _ = exec.stop(small, :term, 10s)

  large = start_server(port, "late", memory: "1G")
  var machine = sign_in(port), reader = Client(port)
  machine.expect_reply("CHANGE 1 a x", "OK")
  reader.expect_reply("SUBSCRIBE a {test_count}", "OK {test_count}")
  reader.expect_reply("SUBSCRIBE #brief:a", "OK 1")
  reader.expect_line("NEWS #brief:a 1 BRIEF suspects=1 culprits=none")
  _ = exec.stop(large, :kill, 10s)
}

fn wide_change(number: Int) -> Text {
  "CHANGE {number} {squad} {List.filled_by(30, i => "c{number}-{i}").join(" ")}"
}

// Publishes changes until they're refused, and returns how many got OK.
fn fill_memory(port: net.Port) -> Int {
  tasks
    .map_index(machine_count, first => {
      var machine = sign_in(port), saved = 0
      while machine.expect_ok_or_down(wide_change(first + 1 + saved * machine_count)) { saved += 1 }
      saved
    })
    .sum()
}

// Returns how many changes are saved, having checked that their squad has a notice for each.
fn count_saved_changes(port: net.Port) -> Int {
  var reader = Client(port)
  count = reader.reply_to("SUBSCRIBE {squad}").trim_prefix("OK ").to_int() else panic("no news")
  var asker = Client(port)
  asker.expect_reply(
    "STATUS t",
    "OK failing pass=none fail=9000000 suspects={count} missing={9_000_000 - count}",
  )
  count
}

fn check_a_full_broker_replies(port: net.Port) {
  full = start_server(port, "full", memory: "100M")
  publish_all(port, ["FAIL t 9000000"])
  saved = fill_memory(port)
  for request in [
    "PASS u 5",
    "FAIL u 9000000",
    "RETRACT PASS u 5",
    "TEST u c1-0",
    "TEST u{" c".repeat(30_000)}",
    "SKIP 5",
    "RETRACT SKIP 5",
    "STATUS t",
    "SUSPECTS t",
    "NEXT t",
    "FAILING",
    "BLAME {squad}",
    "WHY 1",
    "CULPRITS",
    "SUBSCRIBE {squad}",
  ] {
    var machine = sign_in(port)
    reply = machine.reply_to(request) catch _ { "no reply" }
    if not reply.starts_with("OK") and reply != "ERR down" {
      panic("{request.first_bytes(30)} got {reply}")
    }
  }

  _ = exec.stop(full, :kill, 10s)
  large = start_server(port, "full", memory: "1G")
  kept = count_saved_changes(port)
  if kept < saved { panic("{saved} changes got OK, but {kept} were kept") }
  _ = exec.stop(large, :kill, 10s)
}

fn main() {
  port = settings.port("PORT") else panic("PORT isn't set")
  check_a_large_late_change(port)
  check_a_full_broker_replies(port)
}
