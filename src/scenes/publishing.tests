// Changes, components and results are saved once, whatever races with them or fails.
import tasks
import server/scenarios { power_loss, set_disk_fault, start }
import /src/main { with_server }
import ./client {
  break_test, check_talk, publish, read_channel, receive, send, send_with_faults, sign_in,
}

with scenarios

test "a change can be repeated but not altered, even after a power failure" {
  with_server(() => {
    publish("before", ["CHANGE 1 web cart ui"])
    power_loss()
    start([])
    sign_in("after")
    expect send("after", "CHANGE 1 pay cart ui") == "ERR conflict"
    expect send("after", "CHANGE 1 web cart") == "ERR conflict"
    expect send("after", "CHANGE 1 web ui cart ui\r") == "OK"
  })
}

test "a refused TEST adds none of its components" {
  with_server(() => {
    components = List.filled_by(999, i => "c{i}").join(" ")
    publish("ci", ["TEST t {components}", "CHANGE 1 a y", "FAIL t 1"])
    check_talk([
      ("TEST t y z", "ERR many"),
      ("SUBSCRIBE a", "OK 0"),
      ("FAILING", "OK 1\nt"),
      ("TEST t y c0", "OK\nNEWS a 1 SUSPECT t changes=1"),
    ])
  })
}

test "the protocol's words can be names, and a number can have leading zeros" {
  with_server(() => {
    publish("ci", ["CHANGE 007 none", "PASS PASS 6", "FAIL PASS 7"])
    check_talk([
      ("CULPRITS", "OK 1\n7 none broke=1"),
      ("STATUS pass", "OK untested"),
      ("RETRACT FAIL PASS 7", "OK"),
      ("STATUS PASS", "OK passing pass=6"),
    ])
  })
}

test "results survive a power failure" {
  with_server(() => {
    publish("before", ["FAIL checkout 4", "FAIL checkout 9"])
    power_loss()
    start([])
    publish("after", ["PASS checkout 6"])
    expect send("after", "STATUS checkout") == "OK failing pass=6 fail=9 suspects=0 missing=3"
  })
}

test "a fact's OK and its news don't wait for the facts that were sent after it" {
  with_server(() => {
    publish("machine", ["CHANGE 1 web ui"])
    expect send("machine", "SUBSCRIBE web") == "OK 0"
    set_disk_fault(:slow(2s))
    requests = List.filled_by(20, i => "FAIL t{i} 1").join("\n")
    expect send("machine", requests) == "OK\nNEWS web 1 SUSPECT t0 changes=1"
  })
}

// ## Machines that publish at once

test "when machines publish different changes under one number, only one is accepted" {
  with_server(() => {
    for i in 0..3 { sign_in("m{i}") }

    replies = simulate(only: [], () => tasks.map_index(3, i => send("m{i}", "CHANGE 1 s{i} ui")))
    expect replies.sorted() == ["ERR conflict", "ERR conflict", "OK"]
  })
}

test "machines that publish at once leave the same suspects, and every other squad is cleared" {
  with_server(() => {
    expect send("ann", "SUBSCRIBE web") == "OK 0"
    break_test()
    lines = ["PASS t 2", "FAIL t 4", "CHANGE 3 pay bank", "CHANGE 4 web ui", "TEST t bank"]
    for line in lines { sign_in(line) }

    replies = simulate(only: [], () => tasks.map(lines, line => send(line, line)))
    expect replies.all(reply => reply == "OK")
    expect send("reader", "SUSPECTS t") == "OK 1\n3 pay"
    news = receive("ann")
    expect news.starts_with("NEWS web 1 SUSPECT t changes=1\n")
    expect news.ends_with("NEWS web {news.lines().size} CLEARED t")
  })
}

// ## Crashes and disk faults

test "a result that can't be saved is refused, and nobody hears of it" {
  with_server(() => {
    break_test()
    expect send("ann", "SUBSCRIBE web 1") == "OK 1"
    set_disk_fault(:full)
    expect send("machine", "PASS t 1") == "ERR down"
    expect receive("ann") == ""

    set_disk_fault(:ok)
    publish("retry", ["PASS t 1"])
    expect receive("ann") == "NEWS web 2 CLEARED t"
  })
}

test "whatever fails, a result and its notices are saved together, and a retry is safe" {
  with_server(() => {
    break_test()
    expect send("ann", "SUBSCRIBE web 1") == "OK 1"
    reply = send_with_faults("PASS t 1")

    was_saved = send("reader", "SUSPECTS t") == "OK 1\n2 pay"
    cleared = "OK 2\nNEWS web 2 CLEARED t"
    expect send("bo", "SUBSCRIBE web 1") == if was_saved { cleared } else { "OK 1" }
    expect was_saved or (reply != "OK" and receive("ann") == "")

    publish("retry", ["PASS t 1"])
    power_loss()
    start([])
    expect send("cy", "SUBSCRIBE web 1") == cleared
  })
}

test "whatever fails, a late change is saved with its notices and its reports, once" {
  with_server(() => {
    publish("machine", ["TEST u bank", "PASS u 1", "FAIL u 2", "FAIL t 2"])
    reply = send_with_faults("CHANGE 2 web ui")

    suspected = "OK 1\nNEWS web 1 SUSPECT t changes=2"
    reported = "OK 1\nNEWS #unreliable 1 UNRELIABLE u pass=1 fail=2"
    was_saved = send("reader", "SUSPECTS t") == "OK 1\n2 web"
    expect was_saved or reply != "OK"
    expect read_channel("web") == if was_saved { suspected } else { "OK 0" }
    expect read_channel("#unreliable") == if was_saved { reported } else { "OK 0" }

    publish("retry", ["CHANGE 2 web ui"])
    power_loss()
    start([])
    expect read_channel("web") == suspected and read_channel("#unreliable") == reported
  })
}

test "whatever fails, a test's components are saved with their notices and reports, once" {
  with_server(() => {
    publish("machine", ["CHANGE 2 web ui", "PASS t 1", "FAIL t 2"])
    reply = send_with_faults("TEST t bank")

    suspected = "NEWS web 1 SUSPECT t changes=2"
    cleared = "OK 2\n{suspected}\nNEWS web 2 CLEARED t"
    reported = "OK 1\nNEWS #unreliable 1 UNRELIABLE t pass=1 fail=2"
    was_saved = send("reader", "SUSPECTS t") == "OK 0"
    expect was_saved or reply != "OK"
    expect read_channel("web") == if was_saved { cleared } else { "OK 1\n{suspected}" }
    expect read_channel("#unreliable") == if was_saved { reported } else { "OK 0" }

    publish("retry", ["TEST t bank"])
    power_loss()
    start([])
    expect read_channel("web") == cleared and read_channel("#unreliable") == reported
  })
}
