// What earlier releases saved still opens, and is upgraded if it needs to be.
import runtime
import tasks
import server/scenarios { checkpoint, kill, set_disk_fault, start, wait }
import /src/main { first_start, with_old_data }
import ./client { brief, follow_briefs, no_suspects, read_channel, send, sign_in }
import ./skips { check_three_skips }

with scenarios

// ## Data from before there were briefs

// What that release saved when it was sent the facts of `break_two_tests` in briefs.tests, and
// then FAIL k 101.
const data_before_briefs: [(Str, [u8])] = embed "before_briefs/"

fn expect_one_brief_each() {
  expect read_channel("#brief:a") == "OK 1" + brief("a", 1, "suspects=103,101 culprits=101")
  expect read_channel("#brief:b") == "OK 1" + brief("b", 1, "suspects=102 culprits=none")
}

test "old data gets its listings and briefs at the first start, and no more at the next" {
  with_old_data(data_before_briefs, () => {
    first_start()
    expect send("first", "CULPRITS") == "OK 1\n101 a broke=1"
    expect send("first", "SUBSCRIBE a 3") == "OK 3"
    expect_one_brief_each()
    kill()
    start([])
    expect_one_brief_each()

    follow_briefs(1, 1)
    expect send("ci", "FAIL m 101")
      == "OK" + brief("a", 2, "suspects=101 culprits=101") + brief("b", 2, no_suspects)
  })
}

test "whatever fails in the first start on old data, each squad gets one brief, which is true" {
  with_old_data(data_before_briefs, () => {
    simulate(() => first_start())
    wait(5s)
    expect_one_brief_each()
    expect send("reader", "BLAME a") == "OK 2\n101 tests=2 broke=1\n103 tests=1 broke=0"
  })
}

// Whether the log has told the operator where an upgrade that ran out of memory leaves them.
fn has_explained_the_upgrade(since: scenarios.Checkpoint) -> Bool {
  ["the upgrade is unfinished", "No fact was lost", "carry on", "a higher STET_MEMORY"].all(
    words => since.was_logged(words)
  )
}

test "an upgrade that finds memory full says so, and carries on once there's more" {
  with_old_data(data_before_briefs, () => {
    since = checkpoint()
    runtime.simulate_memory_shortage(true)
    first_start()
    expect since.exit_codes() == [1] and has_explained_the_upgrade(since)

    runtime.simulate_memory_shortage(false)
    start([])
    expect_one_brief_each()
  })
}

test "whenever memory runs out in an upgrade, it finishes or says so, and loses nothing" {
  delay = each(0..24) * 500ms
  with_old_data(data_before_briefs, () => {
    since = checkpoint()
    set_disk_fault(:slow(500ms))  // This spreads the steps out.
    _ = tasks.all(
      () => first_start(),
      () => {
        _ = tasks.sleep(delay)
        runtime.simulate_memory_shortage(true)
      },
    )

    wait(20s)
    if since.output().contains("listening") {
      expect since.exit_codes() == [] and not has_explained_the_upgrade(since)
    } else {
      expect since.exit_codes() == [1] and has_explained_the_upgrade(since)
    }

    runtime.simulate_memory_shortage(false)
    set_disk_fault(:ok)
    start([])
    expect_one_brief_each()
    expect send("reader", "BLAME a") == "OK 2\n101 tests=2 broke=1\n103 tests=1 broke=0"
  })
}

test "an upgrade that finds the disk full doesn't blame memory" {
  with_old_data(data_before_briefs, () => {
    since = checkpoint()
    simulate(only: [:disk_full], () => first_start())
    expect not since.was_logged("a higher STET_MEMORY")
  })
}

// ## Data from before there were skips

// What that release saved when it was sent the facts of `suspect_eight_changes` in skips.tests.
const data_before_skips: [(Str, [u8])] = embed "before_skips/"

test "data from before there were skips has none, and can be given some" {
  with_old_data(data_before_skips, () => {
    first_start()
    sign_in("ci")
    check_three_skips()
    kill()
    start([])
    expect send("after", "NEXT k") == "OK 106"
  })
}
