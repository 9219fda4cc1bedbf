// These tests run the real main on a simulated network, disk and clock.
import runtime
import sim
import tasks
import server/scenarios {
  checkpoint, close, kill, power_loss, send_sigterm, set_disk_fault, start, wait, write_bytes,
}
import ./scenes/client {
  break_many_tests, break_test, brief, check_talk, follow_briefs, long_name, news_of_many_tests,
  no_suspects, publish, read_channel, receive, send, send_with_faults, sign_in, token,
}

with scenarios

const settings = ["TOKENS=ci:{token}", "--listen", "127.0.0.1:8090"]

pub fn with_server(scenario: fn()) { scenarios.run(main, settings: settings, scenario) }

// Runs a broker with other limits than main's. It calls `options` each time that it starts.
pub fn with_options(options: concurrent fn() -> listener.Options, scenario: fn()) {
  scenarios.run(() => {
    run(options())
    0
  }, settings: settings, scenario)
}

// The scenario has to start the server.
pub fn with_old_data(old_data: [(Str, [u8])], scenario: fn()) {
  paths = old_data.map(((name, _)) => "data/{name}")
  files = List.filled_by(paths.size, i => (paths[i][..], old_data[i].1))
  scenarios.run(main, autostart: false, settings: settings, files: files, scenario)
}

// ## Data from before there were briefs

// What that release saved when it was sent the facts of `break_two_tests` in scenes/briefs.tests,
// and then FAIL k 101.
const data_before_briefs: [(Str, [u8])] = embed "before_briefs/"

fn expect_one_brief_each() {
  expect read_channel("#brief:a") == "OK 1" + brief("a", 1, "suspects=103,101 culprits=101")
  expect read_channel("#brief:b") == "OK 1" + brief("b", 1, "suspects=102 culprits=none")
}

test "old data gets its listings and briefs at the first start, and no more at the next" {
  with_old_data(data_before_briefs, () => {
    start(settings[1..])
    expect send("first", "CULPRITS") == "OK 1\n101 a broke=1"
    expect send("first", "SUBSCRIBE a 3") == "OK 3"
    expect_one_brief_each()
    kill()
    start([])
    expect_one_brief_each()

    follow_briefs(1, 1)
    expect send("ci", "FAIL m 101")
      == "OK" + brief("a", 2, "suspects=101 culprits=101") + brief("b", 2, no_suspects)
  })
}

test "whatever fails in that first start, each squad gets one brief, which is true" {
  with_old_data(data_before_briefs, () => {
    simulate(() => start(settings[1..]))
    wait(5s)
    expect_one_brief_each()
    expect send("reader", "BLAME a") == "OK 2\n101 tests=2 broke=1\n103 tests=1 broke=0"
  })
}

// Whether the log has told the operator where an upgrade that ran out of memory leaves them.
fn has_explained_the_upgrade(since: scenarios.Checkpoint) -> Bool {
  ["the upgrade is unfinished", "No fact was lost", "carry on", "a higher STET_MEMORY"].all(
    words => since.was_logged(words)
  )
}

test "an upgrade that finds memory full says so, and carries on once there's more" {
  with_old_data(data_before_briefs, () => {
    since = checkpoint()
    runtime.simulate_memory_shortage(true)
    start(settings[1..])
    expect since.exit_codes() == [1] and has_explained_the_upgrade(since)

    runtime.simulate_memory_shortage(false)
    start([])
    expect_one_brief_each()
  })
}

test "whenever memory runs out in an upgrade, it finishes or says so, and loses nothing" {
  delay = each(0..24) * 500ms
  with_old_data(data_before_briefs, () => {
    since = checkpoint()
    set_disk_fault(:slow(500ms))  // This spreads the steps out.
    _ = tasks.all(
      () => start(settings[1..]),
      () => {
        _ = tasks.sleep(delay)
        runtime.simulate_memory_shortage(true)
      },
    )

    wait(20s)
    if since.output().contains("listening") {
      expect since.exit_codes() == [] and not has_explained_the_upgrade(since)
    } else {
      expect since.exit_codes() == [1] and has_explained_the_upgrade(since)
    }

    runtime.simulate_memory_shortage(false)
    set_disk_fault(:ok)
    start([])
    expect_one_brief_each()
    expect send("reader", "BLAME a") == "OK 2\n101 tests=2 broke=1\n103 tests=1 broke=0"
  })
}

test "an upgrade that finds the disk full doesn't blame memory" {
  with_old_data(data_before_briefs, () => {
    since = checkpoint()
    simulate(only: [:disk_full], () => start(settings[1..]))
    expect not since.was_logged("a higher STET_MEMORY")
  })
}

// ## Skips

test "a skip can come before its change, and stands until one retraction, however often it's sent" {
  with_server(() => {
    publish("before", ["SKIP 4", "SKIP 4", "SKIP 5", "CHANGE 4 a x", "PASS t 4", "RETRACT SKIP 5"])
    power_loss()
    start([])
    sign_in("ci")
    check_talk([
      ("RETRACT SKIP 5", "OK none"),
      ("RETRACT SKIP 4", "OK"),
      ("RETRACT SKIP 4", "OK none"),
    ])
  })
}

const eight_suspects = "OK failing pass=100 fail=108 suspects=8 missing=0"

fn suspect_eight_changes() {
  publish("ci", ["TEST k x", "PASS k 100"])
  for n in 101..=108 { publish("ci", ["CHANGE {n} a x"]) }
  publish("ci", ["FAIL k 108"])
}

// The subscriptions would show any notice.
fn skip_three_changes() {
  check_talk([
    ("SUBSCRIBE a 1", "OK 1"),
    ("SUBSCRIBE #brief:a 1", "OK 1"),
    ("NEXT k", "OK 104"),
    ("SKIP 104", "OK"),
    ("NEXT k", "OK 105"),
    ("SKIP 105", "OK"),
    ("NEXT k", "OK 103"),
    ("SKIP 103", "OK"),
    ("NEXT k", "OK 106"),
    ("SKIP 104", "OK"),
    ("NEXT k", "OK 106"),
    ("STATUS k", eight_suspects),
  ])
}

fn take_a_skip_back() {
  check_talk([
    ("NEXT k", "OK 106"),
    ("RETRACT SKIP 104", "OK"),
    ("NEXT k", "OK 104"),
    ("RETRACT SKIP 104", "OK none"),
  ])
}

fn convict_a_skipped_change() {
  check_talk([
    ("FAIL k 103", "OK"),
    ("NEXT k", "OK 101"),
    ("PASS k 102", "OK"),
    ("NEXT k", "OK none"),
    ("CULPRITS", "OK 1\n103 a broke=1"),
    ("RETRACT SKIP 103", "OK"),
  ])
}

test "NEXT steps around skips, even after a kill, and nothing else heeds them" {
  with_server(() => {
    suspect_eight_changes()
    skip_three_changes()
    kill()
    close("ci")
    start([])
    sign_in("ci")
    take_a_skip_back()
    convict_a_skipped_change()
  })
}

test "whatever fails, a skip or its retraction that got OK has been saved, and a retry is safe" {
  (setup, fact, before, after, repeated) = each(
    ("SKIP 108", "SKIP 104", "OK 104", "OK 105", "OK"),
    ("SKIP 104", "RETRACT SKIP 104", "OK 105", "OK 104", "OK none"),
  )
  with_server(() => {
    suspect_eight_changes()
    publish("machine", [setup])
    reply = send_with_faults(fact)

    next = send("reader", "NEXT k")
    expect next == after or (next == before and reply != "OK")
    sign_in("retry")
    expect send("retry", fact) == if next == after { repeated } else { "OK" }
    power_loss()
    start([])
    expect send("after", "NEXT k") == after
  })
}

test "when machines skip and retract at once, each is heeded, and one removes a skip" {
  with_server(() => {
    suspect_eight_changes()
    publish("ci", ["SKIP 103"])
    lines = ["SKIP 104", "SKIP 104", "SKIP 105", "RETRACT SKIP 103", "RETRACT SKIP 103"]
    for i in 0..lines.size { sign_in("m{i}") }

    replies = simulate(only: [], () => tasks.map_index(lines.size, i => send("m{i}", lines[i])))
    expect replies[..3] == ["OK", "OK", "OK"] and replies[3..].sorted() == ["OK", "OK none"]
    expect send("reader", "NEXT k") == "OK 103"
  })
}

test "a repeated skip doesn't get OK until the first is on disk" {
  with_server(() => {
    suspect_eight_changes()
    sign_in("second")
    set_disk_fault(:slow(2s))
    expect write_bytes("ci", "SKIP 104\n", 100ms).bytes() == ""
    expect send("second", "SKIP 104") == "OK"
    power_loss()
    set_disk_fault(:ok)
    start([])
    expect send("after", "NEXT k") == "OK 105"
  })
}

// What the release before skips saved when it was sent the facts of `suspect_eight_changes`.
const data_before_skips: [(Str, [u8])] = embed "before_skips/"

test "data from before there were skips has none, and can be given some" {
  with_old_data(data_before_skips, () => {
    start(settings[1..])
    sign_in("ci")
    skip_three_changes()
    kill()
    start([])
    expect send("after", "NEXT k") == "OK 106"
  })
}
