// These tests run the real main on a simulated network, disk and clock.
import runtime
import sim
import tasks
import server/scenarios {
  checkpoint, close, kill, power_loss, send_sigterm, set_disk_fault, start, wait, write_bytes,
}
import ./scenes/client {
  break_many_tests, break_test, brief, check_talk, follow_briefs, long_name, news_of_many_tests,
  no_suspects, publish, read_channel, receive, send, send_with_faults, sign_in, token,
}
import ./scenes/skips { check_three_skips }

with scenarios

const settings = ["TOKENS=ci:{token}", "--listen", "127.0.0.1:8090"]

pub fn with_server(scenario: fn()) { scenarios.run(main, settings: settings, scenario) }

// Runs a broker with other limits than main's. It calls `options` each time that it starts.
pub fn with_options(options: concurrent fn() -> listener.Options, scenario: fn()) {
  scenarios.run(() => {
    run(options())
    0
  }, settings: settings, scenario)
}

// The scenario has to start the server.
pub fn with_old_data(old_data: [(Str, [u8])], scenario: fn()) {
  paths = old_data.map(((name, _)) => "data/{name}")
  files = List.filled_by(paths.size, i => (paths[i][..], old_data[i].1))
  scenarios.run(main, autostart: false, settings: settings, files: files, scenario)
}

// ## Data from before there were briefs

// What that release saved when it was sent the facts of `break_two_tests` in scenes/briefs.tests,
// and then FAIL k 101.
const data_before_briefs: [(Str, [u8])] = embed "before_briefs/"

fn expect_one_brief_each() {
  expect read_channel("#brief:a") == "OK 1" + brief("a", 1, "suspects=103,101 culprits=101")
  expect read_channel("#brief:b") == "OK 1" + brief("b", 1, "suspects=102 culprits=none")
}

test "old data gets its listings and briefs at the first start, and no more at the next" {
  with_old_data(data_before_briefs, () => {
    start(settings[1..])
    expect send("first", "CULPRITS") == "OK 1\n101 a broke=1"
    expect send("first", "SUBSCRIBE a 3") == "OK 3"
    expect_one_brief_each()
    kill()
    start([])
    expect_one_brief_each()

    follow_briefs(1, 1)
    expect send("ci", "FAIL m 101")
      == "OK" + brief("a", 2, "suspects=101 culprits=101") + brief("b", 2, no_suspects)
  })
}

test "whatever fails in that first start, each squad gets one brief, which is true" {
  with_old_data(data_before_briefs, () => {
    simulate(() => start(settings[1..]))
    wait(5s)
    expect_one_brief_each()
    expect send("reader", "BLAME a") == "OK 2\n101 tests=2 broke=1\n103 tests=1 broke=0"
  })
}

// Whether the log has told the operator where an upgrade that ran out of memory leaves them.
fn has_explained_the_upgrade(since: scenarios.Checkpoint) -> Bool {
  ["the upgrade is unfinished", "No fact was lost", "carry on", "a higher STET_MEMORY"].all(
    words => since.was_logged(words)
  )
}

test "an upgrade that finds memory full says so, and carries on once there's more" {
  with_old_data(data_before_briefs, () => {
    since = checkpoint()
    runtime.simulate_memory_shortage(true)
    start(settings[1..])
    expect since.exit_codes() == [1] and has_explained_the_upgrade(since)

    runtime.simulate_memory_shortage(false)
    start([])
    expect_one_brief_each()
  })
}

test "whenever memory runs out in an upgrade, it finishes or says so, and loses nothing" {
  delay = each(0..24) * 500ms
  with_old_data(data_before_briefs, () => {
    since = checkpoint()
    set_disk_fault(:slow(500ms))  // This spreads the steps out.
    _ = tasks.all(
      () => start(settings[1..]),
      () => {
        _ = tasks.sleep(delay)
        runtime.simulate_memory_shortage(true)
      },
    )

    wait(20s)
    if since.output().contains("listening") {
      expect since.exit_codes() == [] and not has_explained_the_upgrade(since)
    } else {
      expect since.exit_codes() == [1] and has_explained_the_upgrade(since)
    }

    runtime.simulate_memory_shortage(false)
    set_disk_fault(:ok)
    start([])
    expect_one_brief_each()
    expect send("reader", "BLAME a") == "OK 2\n101 tests=2 broke=1\n103 tests=1 broke=0"
  })
}

test "an upgrade that finds the disk full doesn't blame memory" {
  with_old_data(data_before_briefs, () => {
    since = checkpoint()
    simulate(only: [:disk_full], () => start(settings[1..]))
    expect not since.was_logged("a higher STET_MEMORY")
  })
}

// ## Data from before there were skips

// What the release before skips saved when it was sent the facts of `suspect_eight_changes`.
const data_before_skips: [(Str, [u8])] = embed "before_skips/"

test "data from before there were skips has none, and can be given some" {
  with_old_data(data_before_skips, () => {
    start(settings[1..])
    sign_in("ci")
    check_three_skips()
    kill()
    start([])
    expect send("after", "NEXT k") == "OK 106"
  })
}
