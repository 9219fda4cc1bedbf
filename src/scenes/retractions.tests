// A wrong result can be taken back.
import tasks
import server/scenarios { power_loss, set_disk_fault, start, write_bytes }
import /src/main { with_server }
import ./client {
  brief, check_talk, publish, read_channel, restart, send, send_with_faults, sign_in,
}

with scenarios

const k_is_failing = "OK failing pass=100 fail=102 suspects=2 missing=0"

// Subscribes "ci" to the squads a and b from this position, and to #unreliable.
fn follow_news(position: Int) {
  for squad in ["a", "b"] {
    expect send("ci", "SUBSCRIBE {squad} {position}") == "OK {position}"
  }

  expect send("ci", "SUBSCRIBE #unreliable") == "OK 0"
}

// Restarts a broker in which the test k suspects a's change 101 and b's 102, and follows its news.
fn with_k_failing(scenario: fn()) {
  with_server(() => {
    publish("ci", ["TEST k x", "PASS k 100", "CHANGE 101 a x", "CHANGE 102 b x", "FAIL k 102"])
    restart()
    follow_news(1)
    scenario()
  })
}

test "a mistyped pass is taken back by one retraction, and stays so after a kill" {
  with_server(() => {
    sign_in("ci")
    follow_news(0)
    check_talk([
      ("TEST k x", "OK"),
      ("PASS k 100", "OK"),
      ("CHANGE 101 a x", "OK"),
      ("CHANGE 102 b x", "OK"),
      ("FAIL k 102", "OK\nNEWS a 1 SUSPECT k changes=101\nNEWS b 1 SUSPECT k changes=102"),
      ("PASS k 1020", "OK\nNEWS a 2 CLEARED k\nNEWS b 2 CLEARED k"),
      ("PASS k 1020", "OK"),
      ("RETRACT PASS k 1020", "OK\nNEWS a 3 SUSPECT k changes=101\nNEWS b 3 SUSPECT k changes=102"),
      ("STATUS k", k_is_failing),
      ("NEXT k", "OK 101"),
    ])

    restart()
    follow_news(3)
    check_talk([
      ("STATUS k", k_is_failing),
      ("NEXT k", "OK 101"),
      ("RETRACT PASS k 1020", "OK none"),
      ("STATUS k", k_is_failing),
    ])
  })
}

test "a retraction that names no result, is malformed or has no token changes nothing" {
  with_k_failing(() => {
    check_talk([
      ("RETRACT FAIL k 100", "OK none"),
      ("RETRACT PASS k", "ERR args"),
      ("RETRACT TEST k 100", "ERR args"),
      ("RETRACT PASS k 0", "ERR number"),
    ])
    expect send("stranger", "RETRACT PASS k 100") == "ERR auth"
    expect send("ci", "STATUS k") == k_is_failing
  })
}

test "retracting a pass leaves the failure at that change, and their report" {
  with_k_failing(() => {
    report = "NEWS #unreliable 1 UNRELIABLE k pass=102 fail=102"
    check_talk([
      ("PASS k 102", "OK\nNEWS a 2 CLEARED k\nNEWS b 2 CLEARED k\n{report}"),
      ("RETRACT PASS k 102", "OK\nNEWS a 3 SUSPECT k changes=101\nNEWS b 3 SUSPECT k changes=102"),
      ("STATUS k", k_is_failing),
    ])
    expect read_channel("#unreliable") == "OK 1\n{report}"
  })
}

test "a retracted failure has no suspects until it's sent again" {
  with_k_failing(() => {
    check_talk([
      ("TEST m y", "OK"),
      ("FAIL m 2000", "OK"),
      ("CHANGE 103 b y", "OK\nNEWS b 2 SUSPECT m changes=103"),
      ("RETRACT FAIL m 2000", "OK\nNEWS b 3 CLEARED m"),
      ("STATUS m", "OK untested"),
      ("FAILING", "OK 1\nk"),
      ("CHANGE 104 b y", "OK"),
      ("FAIL m 2000", "OK\nNEWS b 4 SUSPECT m changes=103,104"),
    ])
  })
}

test "a contradiction that a retraction uncovers is reported" {
  with_k_failing(() => {
    check_talk([
      ("CHANGE 103 b y", "OK"),
      ("TEST u z", "OK"),
      ("PASS u 101", "OK"),
      ("PASS u 102", "OK"),
      ("FAIL u 103", "OK\nNEWS #unreliable 1 UNRELIABLE u pass=102 fail=103"),
      ("RETRACT PASS u 102", "OK\nNEWS #unreliable 2 UNRELIABLE u pass=101 fail=103"),
      ("STATUS u", "OK failing pass=101 fail=103 suspects=0 missing=0"),
    ])
  })
}

test "a failure that's retracted before its change arrives is never reported" {
  with_k_failing(() => {
    check_talk([
      ("TEST v z", "OK"),
      ("PASS v 2000", "OK"),
      ("FAIL v 2001", "OK"),
      ("RETRACT FAIL v 2001", "OK"),
      ("CHANGE 2001 a w", "OK"),
      ("STATUS v", "OK passing pass=2000"),
    ])
  })
}

// ## Races and faults

test "when machines retract one result at once, just one of them removes it" {
  with_server(() => {
    publish("machine", ["CHANGE 1 web ui", "FAIL t 1"])
    for i in 0..3 { sign_in("m{i}") }

    replies = simulate(only: [], () => tasks.map_index(3, i => send("m{i}", "RETRACT FAIL t 1")))
    expect replies.sorted() == ["OK", "OK none", "OK none"]
    expect read_channel("web") == "OK 2\nNEWS web 1 SUSPECT t changes=1\nNEWS web 2 CLEARED t"
  })
}

test "OK none isn't sent until another machine's retraction of that result is on disk" {
  with_server(() => {
    publish("first", ["FAIL t 1"])
    sign_in("second")
    set_disk_fault(:slow(2s))
    expect write_bytes("first", "RETRACT FAIL t 1\n", 100ms).bytes() == ""
    expect send("second", "RETRACT FAIL t 1") == "OK none"
    power_loss()
    set_disk_fault(:ok)
    start([])
    expect send("after", "STATUS t") == "OK untested"
  })
}

test "whatever fails, a retraction is saved together with its notices, once" {
  with_server(() => {
    publish("machine", ["CHANGE 1 web ui", "PASS t 1020", "FAIL t 1"])
    reply = send_with_faults("RETRACT PASS t 1020")

    suspected = "OK 1\nNEWS web 1 SUSPECT t changes=1"
    was_saved = send("reader", "SUSPECTS t") == "OK 1\n1 web"
    expect was_saved or reply != "OK"
    briefed = "OK 1" + brief("web", 1, "suspects=1 culprits=none")
    expect read_channel("web") == if was_saved { suspected } else { "OK 0" }
    expect read_channel("#brief:web") == if was_saved { briefed } else { "OK 0" }

    sign_in("retry")
    expect send("retry", "RETRACT PASS t 1020") == if was_saved { "OK none" } else { "OK" }
    power_loss()
    start([])
    expect read_channel("web") == suspected and read_channel("#brief:web") == briefed
    expect send("after", "STATUS t") == "OK failing pass=none fail=1 suspects=1 missing=0"
  })
}
