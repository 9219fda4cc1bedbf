// A squad's briefs, and the listings that go with them.
import tasks
import server/scenarios { power_loss, start }
import /src/main { with_server }
import ./client {
  brief, check_talk, follow_briefs, no_suspects, publish, read_channel, restart, send,
  send_with_faults, sign_in,
}

with scenarios

// Has "ci" follow the briefs, and leaves the tests k and m suspecting a's changes 101 and 103, and
// b's 102.
fn break_two_tests() {
  follow_briefs(0, 0)
  publish("ci", ["TEST k x", "TEST m x", "PASS k 100", "PASS m 100"])
  publish("ci", ["CHANGE 101 a x", "CHANGE 102 b x", "CHANGE 103 a x"])
  check_talk([
    (
      "FAIL k 103",
      "OK\nNEWS #brief:a 1 BRIEF suspects=103,101 culprits=none"
        + "\nNEWS #brief:b 1 BRIEF suspects=102 culprits=none",
    ),
    ("FAIL m 103", "OK"),
  ])
}

test "briefs and listings follow two tests as they're bisected to one culprit" {
  with_server(() => {
    break_two_tests()
    expect send("other", "SUBSCRIBE a 2") == "OK 2"
    check_talk([
      ("BLAME a", "OK 2\n101 tests=2 broke=0\n103 tests=2 broke=0"),
      ("BLAME a 101", "OK 1\n103 tests=2 broke=0"),
      ("CULPRITS", "OK 0"),
      ("FAIL k 101", "OK" + brief("a", 2, "suspects=103,101 culprits=101")),
      ("WHY 101", "OK 2\nk culprit\nm suspect"),
      ("WHY 101 k", "OK 1\nm suspect"),
      (
        "FAIL m 101",
        "OK" + brief("a", 3, "suspects=101 culprits=101") + brief("b", 2, no_suspects),
      ),
      ("CULPRITS", "OK 1\n101 a broke=2"),
      ("CULPRITS 101", "OK 0"),
      ("BLAME b", "OK 0"),
    ])
  })
}

test "after a kill, briefs follow the retraction of a culprit's failures, and then a fix" {
  with_server(() => {
    break_two_tests()
    publish("machine", ["FAIL k 101", "FAIL m 101"])
    restart()
    follow_briefs(3, 2)
    both =
      brief("a", 4, "suspects=103,101 culprits=101") + brief("b", 3, "suspects=102 culprits=none")
    check_talk([
      ("RETRACT FAIL m 101", "OK" + both),
      ("RETRACT FAIL k 101", "OK" + brief("a", 5, "suspects=103,101 culprits=none")),
      ("PASS k 103", "OK"),
      ("PASS m 103", "OK" + brief("a", 6, no_suspects) + brief("b", 4, no_suspects)),
    ])
  })
}

test "a change that fills the last gap gives a test its culprit, until a component is added" {
  with_server(() => {
    break_two_tests()
    publish("machine", ["PASS k 103", "PASS m 103"])
    restart()
    follow_briefs(2, 2)
    publish("ci", ["TEST u y", "PASS u 103", "CHANGE 105 a y"])
    both = brief("a", 5, "suspects=105 culprits=none") + brief("b", 3, "suspects=104 culprits=none")
    check_talk([
      ("FAIL u 105", "OK" + brief("a", 3, "suspects=105 culprits=none")),
      ("CHANGE 104 b z", "OK" + brief("a", 4, "suspects=105 culprits=105")),
      ("TEST u z", "OK" + both),
    ])
    expect send("stranger", "CULPRITS") == "OK 0"
  })
}

test "components that come in parts move the culprit, and a report stays" {
  with_server(() => {
    publish("ci", ["TEST t x", "PASS t 1", "CHANGE 2 a y", "CHANGE 3 b x", "FAIL t 3"])
    check_talk([
      ("CULPRITS", "OK 1\n3 b broke=1"),
      ("FAIL t 2", "OK"),
      ("CULPRITS", "OK 0"),
      ("TEST t y", "OK"),
      ("CULPRITS", "OK 1\n2 a broke=1"),
      ("SUBSCRIBE #unreliable", "OK 1\nNEWS #unreliable 1 UNRELIABLE t pass=1 fail=2"),
    ])
  })
}

test "a flaky pass makes the next change the culprit, until it's retracted" {
  with_server(() => {
    publish("ci", ["CHANGE 2 a x", "CHANGE 3 b x", "PASS t 1", "FAIL t 2", "FAIL t 3", "PASS t 2"])
    check_talk([
      ("CULPRITS", "OK 1\n3 b broke=1"),
      ("RETRACT PASS t 2", "OK"),
      ("CULPRITS", "OK 1\n2 a broke=1"),
      ("SUBSCRIBE b", "OK 2\nNEWS b 1 SUSPECT t changes=3\nNEWS b 2 CLEARED t"),
    ])
  })
}

test "briefs and listings need no token, and a bad request for one is told why" {
  with_server(() => {
    break_two_tests()
    for (request, reply) in [
      ("BLAME nobody", "OK 0"),
      ("WHY 999", "OK 0"),
      ("SUBSCRIBE #brief:{"s".repeat(200)}", "OK 0"),
      ("BLAME", "ERR args"),
      ("CULPRITS 1 2", "ERR args"),
      ("WHY 0", "ERR number"),
      ("BLAME #brief:a", "ERR name"),
      ("SUBSCRIBE #brief:", "ERR name"),
      ("SUBSCRIBE #brief:#unreliable", "ERR name"),
      ("SUBSCRIBE #brief:a 99", "ERR ahead"),
      ("CULPRITS", "OK 0"),
    ] {
      expect send("stranger", request) == reply
    }
  })
}

// ## Races and faults

test "when machines publish at once, each brief differs from the one before, and the last is true" {
  with_server(() => {
    publish("machine", ["CHANGE 2 a x", "PASS k 1", "PASS m 1", "FAIL m 2"])
    lines = ["FAIL k 3", "CHANGE 3 a y", "TEST k y", "RETRACT FAIL m 2"]
    for line in lines { sign_in(line) }

    replies = simulate(only: [], () => tasks.map(lines, line => send(line, line)))
    expect replies.all(reply => reply == "OK")
    briefs =
      read_channel("#brief:a").lines()[1..].map(line => "{line.words().list()[4..].join(" ")}")
    expect every i in 1..briefs.size { briefs[i] != briefs[i - 1] }
    expect briefs.last() == "suspects=3 culprits=3"
    expect send("reader", "BLAME a") == "OK 1\n3 tests=1 broke=1"
  })
}

test "whatever fails, a fact is saved together with its briefs, and the listings agree" {
  // Each of these leaves change 2 as the culprit.
  (setup, fact) = each(
    ("CHANGE 3 b x\nTEST t x\nFAIL t 3", "FAIL t 2"),
    ("CHANGE 3 b y\nFAIL t 3", "TEST t x"),
    ("TEST t x\nFAIL t 3", "CHANGE 3 b y"),
  )
  with_server(() => {
    publish("machine", ["CHANGE 2 a x", "PASS t 1"])
    publish("machine", setup.lines())
    reply = send_with_faults(fact)

    was_saved = send("reader", "CULPRITS") == "OK 1\n2 a broke=1"
    expect was_saved or reply != "OK"
    expect send("reader", "BLAME a") == "OK 1\n2 tests=1 broke={if was_saved { 1 } else { 0 }}"
    suspected = brief("a", 1, "suspects=2 culprits=none")
    convicted = "OK 2" + suspected + brief("a", 2, "suspects=2 culprits=2")
    expect read_channel("#brief:a") == if was_saved { convicted } else { "OK 1" + suspected }

    publish("retry", [fact])
    power_loss()
    start([])
    expect read_channel("#brief:a") == convicted
  })
}
