// Runs the built server over real sockets, at sizes that a simulation doesn't reach, and kills it.
import ./broker { Client, publish_all, sign_in, with_server }

const change_count = 100_000
const test_count = 20_000
const failure_count = 50_000
const subscriber_count = 200

fn longest_name(index: Int) -> Text { index.zero_pad(200) }

fn check_longest_lines() {
  var machine = sign_in()
  components = List.filled_by(1_000, i => i.zero_pad(64)).join(" ")
  machine.expect_reply("TEST wide {components}".pad_end(64 << 10), "OK")
  machine.expect_reply("CHANGE 900000 web {components}".pad_end(64 << 10), "OK")
  machine.expect_reply("FAIL wide 900000", "OK")
  machine.expect_reply("SUSPECTS wide", "OK 1")
  machine.expect_line("900000 web")
  machine.expect_reply("x".repeat((64 << 10) + 1), "ERR long")
}

// Every change is a suspect, and each subscriber's squad has the same number of them.
fn check_long_range() {
  var subscribers = List.filled_by(subscriber_count, _ => Client())
  for i, edit subscriber in subscribers { subscriber.expect_reply("SUBSCRIBE s{i}", "OK 0") }

  publish_all(List.filled_by(change_count, i => "CHANGE {i + 1} s{i % subscriber_count} ui"))
  var machine = sign_in()
  machine.expect_reply("FAIL long {change_count}", "OK")
  machine.expect_reply("STATUS long", "OK failing pass=none fail=100000 suspects=100000 missing=0")
  machine.expect_reply("NEXT long", "OK 50000")
  machine.expect_reply("PASS long {change_count + 1}", "OK")
  machine.expect_reply("RETRACT PASS long {change_count + 1}", "OK")
  machine.expect_reply("RETRACT FAIL long {change_count}", "OK")
  for i, edit subscriber in subscribers {
    listed = List.filled_by(10, nth => "{1 + i + nth * subscriber_count}").join(",")
    subscriber.expect_line("NEWS s{i} 1 SUSPECT long changes={listed} more=490")
    subscriber.expect_line("NEWS s{i} 2 CLEARED long")
    subscriber.expect_line("NEWS s{i} 3 SUSPECT long changes={listed} more=490")
    subscriber.expect_line("NEWS s{i} 4 CLEARED long")
  }
}

// A mistyped pass hides a long run of failures, which all lie between it and the real last pass.
fn retract_over_long_history() {
  publish_all(["PASS hidden 300000", "PASS hidden {Int.max_value()}"])
  publish_all(List.filled_by(failure_count, i => "FAIL hidden {300_001 + i}"))
  publish_all(["RETRACT PASS hidden {Int.max_value()}"])
}

// One change arrives after every test has failed because of it.
fn break_every_test() {
  publish_all(List.filled_by(test_count, i => "PASS {longest_name(i)} 200000"))
  publish_all(List.filled_by(test_count, i => "FAIL {longest_name(i)} 200001"))
  var machine = sign_in()
  machine.expect_reply("CHANGE 200001 late ui", "OK")
}

fn check_every_failure_is_heard() {
  var subscriber = Client()
  subscriber.expect_reply("SUBSCRIBE late", "OK {test_count}")
  for i in 0..test_count {
    subscriber.expect_line("NEWS late {i + 1} SUSPECT {longest_name(i)} changes=200001")
  }
}

fn main() {
  with_server(() => {
    check_longest_lines()
    check_long_range()
    break_every_test()
    retract_over_long_history()
  })

  with_server(ending: :clean, () => {
    check_every_failure_is_heard()
    var reader = Client()
    reader.expect_reply("STATUS hidden", "OK failing pass=300000 fail=300001 suspects=0 missing=1")
  })
}
