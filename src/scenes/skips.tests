// NEXT steps around the changes that can't be built.
import tasks
import server/scenarios { power_loss, set_disk_fault, start, write_bytes }
import /src/main { with_server }
import ./client { check_talk, publish, restart, send, send_with_faults, sign_in }

with scenarios

// Leaves the test k suspecting a's changes from 101 to 108.
fn suspect_eight_changes() {
  publish("ci", ["TEST k x", "PASS k 100"])
  for n in 101..=108 { publish("ci", ["CHANGE {n} a x"]) }
  publish("ci", ["FAIL k 108"])
}

// Checks NEXT as "ci" skips 104, 105 and 103, on a broker that has had just the facts of
// `suspect_eight_changes`. Its subscriptions would show any notice.
pub fn check_three_skips() {
  check_talk([
    ("SUBSCRIBE a 1", "OK 1"),
    ("SUBSCRIBE #brief:a 1", "OK 1"),
    ("NEXT k", "OK 104"),
    ("SKIP 104", "OK"),
    ("NEXT k", "OK 105"),
    ("SKIP 105", "OK"),
    ("NEXT k", "OK 103"),
    ("SKIP 103", "OK"),
    ("NEXT k", "OK 106"),
    ("SKIP 104", "OK"),
    ("NEXT k", "OK 106"),
    ("STATUS k", "OK failing pass=100 fail=108 suspects=8 missing=0"),
  ])
}

test "a skip can come before its change, and stands until one retraction, however often it's sent" {
  with_server(() => {
    publish("before", ["SKIP 4", "SKIP 4", "SKIP 5", "CHANGE 4 a x", "PASS t 4", "RETRACT SKIP 5"])
    power_loss()
    start([])
    sign_in("ci")
    check_talk([
      ("RETRACT SKIP 5", "OK none"),
      ("RETRACT SKIP 4", "OK"),
      ("RETRACT SKIP 4", "OK none"),
    ])
  })
}

test "NEXT steps around the skips that stand, even after a kill, and they send no notices" {
  with_server(() => {
    suspect_eight_changes()
    check_three_skips()
    restart()
    check_talk([
      ("NEXT k", "OK 106"),
      ("RETRACT SKIP 104", "OK"),
      ("NEXT k", "OK 104"),
      ("RETRACT SKIP 104", "OK none"),
    ])
  })
}

test "a result at a skipped change counts, and can make it the culprit without lifting the skip" {
  with_server(() => {
    suspect_eight_changes()
    publish("ci", ["SKIP 103", "SKIP 105"])
    restart()
    check_talk([
      ("FAIL k 103", "OK"),
      ("NEXT k", "OK 101"),
      ("PASS k 102", "OK"),
      ("NEXT k", "OK none"),
      ("CULPRITS", "OK 1\n103 a broke=1"),
      ("RETRACT SKIP 103", "OK"),
    ])
  })
}

test "a skip doesn't fill a gap" {
  with_server(() => {
    publish("ci", ["TEST t x", "PASS t 1", "CHANGE 3 a x", "FAIL t 3", "SKIP 2"])
    check_talk([
      ("STATUS t", "OK failing pass=1 fail=3 suspects=1 missing=1"),
      ("NEXT t", "OK none"),
      ("CULPRITS", "OK 0"),
      ("CHANGE 2 b y", "OK"),
      ("CULPRITS", "OK 1\n3 a broke=1"),
    ])
  })
}

// ## Races and faults

test "when machines skip and retract at once, each is heeded, and one removes a skip" {
  with_server(() => {
    suspect_eight_changes()
    publish("ci", ["SKIP 103"])
    lines = ["SKIP 104", "SKIP 104", "SKIP 105", "RETRACT SKIP 103", "RETRACT SKIP 103"]
    for i in 0..lines.size { sign_in("m{i}") }

    replies = simulate(only: [], () => tasks.map_index(lines.size, i => send("m{i}", lines[i])))
    expect replies[..3] == ["OK", "OK", "OK"] and replies[3..].sorted() == ["OK", "OK none"]
    expect send("reader", "NEXT k") == "OK 103"
  })
}

test "a repeated skip doesn't get OK until the first is on disk" {
  with_server(() => {
    suspect_eight_changes()
    sign_in("second")
    set_disk_fault(:slow(2s))
    expect write_bytes("ci", "SKIP 104\n", 100ms).bytes() == ""
    expect send("second", "SKIP 104") == "OK"
    power_loss()
    set_disk_fault(:ok)
    start([])
    expect send("after", "NEXT k") == "OK 105"
  })
}

test "whatever fails, a skip or its retraction that got OK has been saved, and a retry is safe" {
  (setup, fact, before, after, repeated) = each(
    ("SKIP 108", "SKIP 104", "OK 104", "OK 105", "OK"),
    ("SKIP 104", "RETRACT SKIP 104", "OK 105", "OK 104", "OK none"),
  )
  with_server(() => {
    suspect_eight_changes()
    publish("machine", [setup])
    reply = send_with_faults(fact)

    next = send("reader", "NEXT k")
    expect next == after or (next == before and reply != "OK")
    sign_in("retry")
    expect send("retry", fact) == if next == after { repeated } else { "OK" }
    power_loss()
    start([])
    expect send("after", "NEXT k") == after
  })
}
