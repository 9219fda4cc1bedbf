// Sends the built server what doesn't fit in its memory, and checks that it says so.
import tasks
import ./broker { Client, fill_memory, publish_all, sign_in, try_to_publish, with_server }

const test_count = 60_000
const squad = "s".repeat(200)

fn check_a_large_late_change() {
  with_server(data: "late", memory: "100M", ending: :term, () => {
    publish_all(List.filled_by(test_count, i => "FAIL suite/case{i} 3"))
    for _ in 0..3 { _ = try_to_publish("CHANGE 1 a x") }
  })

  with_server(data: "late", memory: "1G", () => {
    var machine = sign_in(), reader = Client()
    machine.expect_reply("CHANGE 1 a x", "OK")
    reader.expect_reply("SUBSCRIBE a {test_count}", "OK {test_count}")
    reader.expect_reply("SUBSCRIBE #brief:a", "OK 1")
    reader.expect_line("NEWS #brief:a 1 BRIEF suspects=1 culprits=none")
  })
}

fn wide_change(number: Int) -> Text {
  "CHANGE {number} {squad} {List.filled_by(30, i => "c{number}-{i}").join(" ")}"
}

// Returns how many changes are saved, having checked that their squad has a notice for each.
fn count_saved_changes() -> Int {
  var reader = Client()
  count = reader.reply_to("SUBSCRIBE {squad}").trim_prefix("OK ").to_int() else panic("no news")
  var asker = Client()
  asker.expect_reply(
    "STATUS t",
    "OK failing pass=none fail=9000000 suspects={count} missing={9_000_000 - count}",
  )
  count
}

fn check_each_request_gets_a_reply() {
  for request in [
    "PASS u 5",
    "FAIL u 9000000",
    "RETRACT PASS u 5",
    "TEST u c1-0",
    "TEST u{" c".repeat(30_000)}",
    "SKIP 5",
    "RETRACT SKIP 5",
    "STATUS t",
    "SUSPECTS t",
    "NEXT t",
    "FAILING",
    "BLAME {squad}",
    "WHY 1",
    "CULPRITS",
    "SUBSCRIBE {squad}",
  ] {
    var machine = sign_in()
    reply = machine.reply_to(request) catch _ { "no reply" }
    if not reply.starts_with("OK") and reply != "ERR down" {
      panic("{request.first_bytes(30)} got {reply}")
    }
  }
}

fn check_a_full_broker_replies() {
  saved = with_server(data: "full", memory: "100M", () => {
    publish_all(["FAIL t 9000000"])
    accepted = fill_memory(wide_change)
    check_each_request_gets_a_reply()
    accepted
  })

  kept = with_server(data: "full", memory: "1G", count_saved_changes)
  if kept < saved { panic("{saved} changes got OK, but {kept} were kept") }
}

fn main() {
  check_a_large_late_change()
  check_a_full_broker_replies()
}
