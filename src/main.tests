// These tests run the real main on a simulated network, disk and clock.
import runtime
import sim
import tasks
import server/scenarios {
  checkpoint, close, kill, power_loss, send_sigterm, set_disk_fault, start, wait, write_bytes,
}
import ./scenes/client {
  break_many_tests, break_test, brief, check_talk, follow_briefs, long_name, news_of_many_tests,
  no_suspects, publish, read_channel, receive, send, send_with_faults, sign_in, token,
}

with scenarios

const settings = ["TOKENS=ci:{token}", "--listen", "127.0.0.1:8090"]

pub fn with_server(scenario: fn()) { scenarios.run(main, settings: settings, scenario) }

// Runs a broker with other limits than main's. It calls `options` each time that it starts.
pub fn with_options(options: concurrent fn() -> listener.Options, scenario: fn()) {
  scenarios.run(() => {
    run(options())
    0
  }, settings: settings, scenario)
}

// The scenario has to start the server.
pub fn with_old_data(old_data: [(Str, [u8])], scenario: fn()) {
  paths = old_data.map(((name, _)) => "data/{name}")
  files = List.filled_by(paths.size, i => (paths[i][..], old_data[i].1))
  scenarios.run(main, autostart: false, settings: settings, files: files, scenario)
}

// ## Briefs

fn break_two_tests() {
  publish("ci", ["TEST k x", "TEST m x", "PASS k 100", "PASS m 100"])
  publish("ci", ["CHANGE 101 a x", "CHANGE 102 b x", "CHANGE 103 a x"])
  check_talk([
    (
      "FAIL k 103",
      "OK\nNEWS #brief:a 1 BRIEF suspects=103,101 culprits=none"
        + "\nNEWS #brief:b 1 BRIEF suspects=102 culprits=none",
    ),
    ("FAIL m 103", "OK"),
    ("BLAME a", "OK 2\n101 tests=2 broke=0\n103 tests=2 broke=0"),
    ("BLAME a 101", "OK 1\n103 tests=2 broke=0"),
    ("CULPRITS", "OK 0"),
  ])
  expect send("other", "SUBSCRIBE a 2") == "OK 2"
}

fn find_the_culprit_of_both() {
  check_talk([
    ("FAIL k 101", "OK" + brief("a", 2, "suspects=103,101 culprits=101")),
    ("WHY 101", "OK 2\nk culprit\nm suspect"),
    ("WHY 101 k", "OK 1\nm suspect"),
    ("FAIL m 101", "OK" + brief("a", 3, "suspects=101 culprits=101") + brief("b", 2, no_suspects)),
    ("CULPRITS", "OK 1\n101 a broke=2"),
    ("CULPRITS 101", "OK 0"),
    ("BLAME b", "OK 0"),
  ])
}

fn take_the_verdicts_back() {
  both =
    brief("a", 4, "suspects=103,101 culprits=101") + brief("b", 3, "suspects=102 culprits=none")
  check_talk([
    ("RETRACT FAIL m 101", "OK" + both),
    ("RETRACT FAIL k 101", "OK" + brief("a", 5, "suspects=103,101 culprits=none")),
    ("PASS k 103", "OK"),
    ("PASS m 103", "OK" + brief("a", 6, no_suspects) + brief("b", 4, no_suspects)),
  ])
}

fn fill_a_gap_and_add_a_component() {
  publish("ci", ["TEST u y", "PASS u 103", "CHANGE 105 a y"])
  both = brief("a", 9, "suspects=105 culprits=none") + brief("b", 5, "suspects=104 culprits=none")
  check_talk([
    ("FAIL u 105", "OK" + brief("a", 7, "suspects=105 culprits=none")),
    ("CHANGE 104 b z", "OK" + brief("a", 8, "suspects=105 culprits=105")),
    ("TEST u z", "OK" + both),
  ])
}

fn ask_without_a_token() {
  for (request, reply) in [
    ("BLAME nobody", "OK 0"),
    ("WHY 999", "OK 0"),
    ("SUBSCRIBE #brief:{"s".repeat(200)}", "OK 0"),
    ("BLAME", "ERR args"),
    ("CULPRITS 1 2", "ERR args"),
    ("WHY 0", "ERR number"),
    ("BLAME #brief:a", "ERR name"),
    ("SUBSCRIBE #brief:", "ERR name"),
    ("SUBSCRIBE #brief:#unreliable", "ERR name"),
    ("SUBSCRIBE #brief:a 99", "ERR ahead"),
    ("CULPRITS", "OK 0"),
  ] {
    expect send("stranger", request) == reply
  }
}

test "briefs and listings follow a bisection, a kill, retractions and late facts" {
  with_server(() => {
    follow_briefs(0, 0)
    break_two_tests()
    find_the_culprit_of_both()
    kill()
    close("ci")
    start([])
    follow_briefs(3, 2)
    take_the_verdicts_back()
    fill_a_gap_and_add_a_component()
    ask_without_a_token()
  })
}

test "whatever fails, a fact is saved together with its briefs, and the listings agree" {
  // Each of these leaves change 2 as the culprit.
  (setup, fact) = each(
    ("CHANGE 3 b x\nTEST t x\nFAIL t 3", "FAIL t 2"),
    ("CHANGE 3 b y\nFAIL t 3", "TEST t x"),
    ("TEST t x\nFAIL t 3", "CHANGE 3 b y"),
  )
  with_server(() => {
    publish("machine", ["CHANGE 2 a x", "PASS t 1"])
    publish("machine", setup.lines())
    reply = send_with_faults(fact)

    was_saved = send("reader", "CULPRITS") == "OK 1\n2 a broke=1"
    expect was_saved or reply != "OK"
    expect send("reader", "BLAME a") == "OK 1\n2 tests=1 broke={if was_saved { 1 } else { 0 }}"
    suspected = brief("a", 1, "suspects=2 culprits=none")
    convicted = "OK 2" + suspected + brief("a", 2, "suspects=2 culprits=2")
    expect read_channel("#brief:a") == if was_saved { convicted } else { "OK 1" + suspected }

    publish("retry", [fact])
    power_loss()
    start([])
    expect read_channel("#brief:a") == convicted
  })
}

test "when machines publish at once, each brief differs from the one before, and the last is true" {
  with_server(() => {
    publish("machine", ["CHANGE 2 a x", "PASS k 1", "PASS m 1", "FAIL m 2"])
    lines = ["FAIL k 3", "CHANGE 3 a y", "TEST k y", "RETRACT FAIL m 2"]
    for line in lines { sign_in(line) }

    replies = simulate(only: [], () => tasks.map(lines, line => send(line, line)))
    expect replies.all(reply => reply == "OK")
    briefs =
      read_channel("#brief:a").lines()[1..].map(line => "{line.words().list()[4..].join(" ")}")
    expect every i in 1..briefs.size { briefs[i] != briefs[i - 1] }
    expect briefs.last() == "suspects=3 culprits=3"
    expect send("reader", "BLAME a") == "OK 1\n3 tests=1 broke=1"
  })
}

// ## Data from before there were briefs

// What that release saved when it was sent the facts of `break_two_tests`, and then FAIL k 101.
const data_before_briefs: [(Str, [u8])] = embed "before_briefs/"

fn expect_one_brief_each() {
  expect read_channel("#brief:a") == "OK 1" + brief("a", 1, "suspects=103,101 culprits=101")
  expect read_channel("#brief:b") == "OK 1" + brief("b", 1, "suspects=102 culprits=none")
}

test "old data gets its listings and briefs at the first start, and no more at the next" {
  with_old_data(data_before_briefs, () => {
    start(settings[1..])
    expect send("first", "CULPRITS") == "OK 1\n101 a broke=1"
    expect send("first", "SUBSCRIBE a 3") == "OK 3"
    expect_one_brief_each()
    kill()
    start([])
    expect_one_brief_each()

    follow_briefs(1, 1)
    expect send("ci", "FAIL m 101")
      == "OK" + brief("a", 2, "suspects=101 culprits=101") + brief("b", 2, no_suspects)
  })
}

test "whatever fails in that first start, each squad gets one brief, which is true" {
  with_old_data(data_before_briefs, () => {
    simulate(() => start(settings[1..]))
    wait(5s)
    expect_one_brief_each()
    expect send("reader", "BLAME a") == "OK 2\n101 tests=2 broke=1\n103 tests=1 broke=0"
  })
}

// Whether the log has told the operator where an upgrade that ran out of memory leaves them.
fn has_explained_the_upgrade(since: scenarios.Checkpoint) -> Bool {
  ["the upgrade is unfinished", "No fact was lost", "carry on", "a higher STET_MEMORY"].all(
    words => since.was_logged(words)
  )
}

test "an upgrade that finds memory full says so, and carries on once there's more" {
  with_old_data(data_before_briefs, () => {
    since = checkpoint()
    runtime.simulate_memory_shortage(true)
    start(settings[1..])
    expect since.exit_codes() == [1] and has_explained_the_upgrade(since)

    runtime.simulate_memory_shortage(false)
    start([])
    expect_one_brief_each()
  })
}

test "whenever memory runs out in an upgrade, it finishes or says so, and loses nothing" {
  delay = each(0..24) * 500ms
  with_old_data(data_before_briefs, () => {
    since = checkpoint()
    set_disk_fault(:slow(500ms))  // This spreads the steps out.
    _ = tasks.all(
      () => start(settings[1..]),
      () => {
        _ = tasks.sleep(delay)
        runtime.simulate_memory_shortage(true)
      },
    )

    wait(20s)
    if since.output().contains("listening") {
      expect since.exit_codes() == [] and not has_explained_the_upgrade(since)
    } else {
      expect since.exit_codes() == [1] and has_explained_the_upgrade(since)
    }

    runtime.simulate_memory_shortage(false)
    set_disk_fault(:ok)
    start([])
    expect_one_brief_each()
    expect send("reader", "BLAME a") == "OK 2\n101 tests=2 broke=1\n103 tests=1 broke=0"
  })
}

test "an upgrade that finds the disk full doesn't blame memory" {
  with_old_data(data_before_briefs, () => {
    since = checkpoint()
    simulate(only: [:disk_full], () => start(settings[1..]))
    expect not since.was_logged("a higher STET_MEMORY")
  })
}

// ## Skips

test "a skip can come before its change, and stands until one retraction, however often it's sent" {
  with_server(() => {
    publish("before", ["SKIP 4", "SKIP 4", "SKIP 5", "CHANGE 4 a x", "PASS t 4", "RETRACT SKIP 5"])
    power_loss()
    start([])
    sign_in("ci")
    check_talk([
      ("RETRACT SKIP 5", "OK none"),
      ("RETRACT SKIP 4", "OK"),
      ("RETRACT SKIP 4", "OK none"),
    ])
  })
}

const eight_suspects = "OK failing pass=100 fail=108 suspects=8 missing=0"

fn suspect_eight_changes() {
  publish("ci", ["TEST k x", "PASS k 100"])
  for n in 101..=108 { publish("ci", ["CHANGE {n} a x"]) }
  publish("ci", ["FAIL k 108"])
}

// The subscriptions would show any notice.
fn skip_three_changes() {
  check_talk([
    ("SUBSCRIBE a 1", "OK 1"),
    ("SUBSCRIBE #brief:a 1", "OK 1"),
    ("NEXT k", "OK 104"),
    ("SKIP 104", "OK"),
    ("NEXT k", "OK 105"),
    ("SKIP 105", "OK"),
    ("NEXT k", "OK 103"),
    ("SKIP 103", "OK"),
    ("NEXT k", "OK 106"),
    ("SKIP 104", "OK"),
    ("NEXT k", "OK 106"),
    ("STATUS k", eight_suspects),
  ])
}

fn take_a_skip_back() {
  check_talk([
    ("NEXT k", "OK 106"),
    ("RETRACT SKIP 104", "OK"),
    ("NEXT k", "OK 104"),
    ("RETRACT SKIP 104", "OK none"),
  ])
}

fn convict_a_skipped_change() {
  check_talk([
    ("FAIL k 103", "OK"),
    ("NEXT k", "OK 101"),
    ("PASS k 102", "OK"),
    ("NEXT k", "OK none"),
    ("CULPRITS", "OK 1\n103 a broke=1"),
    ("RETRACT SKIP 103", "OK"),
  ])
}

test "NEXT steps around skips, even after a kill, and nothing else heeds them" {
  with_server(() => {
    suspect_eight_changes()
    skip_three_changes()
    kill()
    close("ci")
    start([])
    sign_in("ci")
    take_a_skip_back()
    convict_a_skipped_change()
  })
}

test "whatever fails, a skip or its retraction that got OK has been saved, and a retry is safe" {
  (setup, fact, before, after, repeated) = each(
    ("SKIP 108", "SKIP 104", "OK 104", "OK 105", "OK"),
    ("SKIP 104", "RETRACT SKIP 104", "OK 105", "OK 104", "OK none"),
  )
  with_server(() => {
    suspect_eight_changes()
    publish("machine", [setup])
    reply = send_with_faults(fact)

    next = send("reader", "NEXT k")
    expect next == after or (next == before and reply != "OK")
    sign_in("retry")
    expect send("retry", fact) == if next == after { repeated } else { "OK" }
    power_loss()
    start([])
    expect send("after", "NEXT k") == after
  })
}

test "when machines skip and retract at once, each is heeded, and one removes a skip" {
  with_server(() => {
    suspect_eight_changes()
    publish("ci", ["SKIP 103"])
    lines = ["SKIP 104", "SKIP 104", "SKIP 105", "RETRACT SKIP 103", "RETRACT SKIP 103"]
    for i in 0..lines.size { sign_in("m{i}") }

    replies = simulate(only: [], () => tasks.map_index(lines.size, i => send("m{i}", lines[i])))
    expect replies[..3] == ["OK", "OK", "OK"] and replies[3..].sorted() == ["OK", "OK none"]
    expect send("reader", "NEXT k") == "OK 103"
  })
}

test "a repeated skip doesn't get OK until the first is on disk" {
  with_server(() => {
    suspect_eight_changes()
    sign_in("second")
    set_disk_fault(:slow(2s))
    expect write_bytes("ci", "SKIP 104\n", 100ms).bytes() == ""
    expect send("second", "SKIP 104") == "OK"
    power_loss()
    set_disk_fault(:ok)
    start([])
    expect send("after", "NEXT k") == "OK 105"
  })
}

// What the release before skips saved when it was sent the facts of `suspect_eight_changes`.
const data_before_skips: [(Str, [u8])] = embed "before_skips/"

test "data from before there were skips has none, and can be given some" {
  with_old_data(data_before_skips, () => {
    start(settings[1..])
    sign_in("ci")
    skip_three_changes()
    kill()
    start([])
    expect send("after", "NEXT k") == "OK 106"
  })
}
