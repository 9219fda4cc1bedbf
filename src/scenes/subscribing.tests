// Subscribers get every notice of their channels, whether they listen, fall behind or go away.
import server/scenarios { close, power_loss, start, wait, write_bytes }
import /src/main { with_server }
import ./client {
  break_many_tests, break_test, long_name, news_of_many_tests, publish, receive, send,
}

with scenarios

test "each of a squad's subscribers hears its news, however long it has been silent" {
  with_server(() => {
    for name in ["ann", "bo"] { expect send(name, "SUBSCRIBE web") == "OK 0" }

    expect send("bo", "SUBSCRIBE pay") == "OK 0"
    expect send("cy", "SUBSCRIBE search") == "OK 0"
    wait(1h, jumps: 10)
    break_test()
    expect receive("ann") == "NEWS web 1 SUSPECT t changes=1"
    expect receive("bo") == "NEWS web 1 SUSPECT t changes=1\nNEWS pay 1 SUSPECT t changes=2"

    publish("machine", ["PASS t 1"])
    expect receive("ann") == "NEWS web 2 CLEARED t"
    expect receive("bo") == "NEWS web 2 CLEARED t"
    expect receive("cy") == ""
  })
}

test "contradictory results reach the subscribers of #unreliable" {
  with_server(() => {
    expect send("ann", "SUBSCRIBE #unreliable") == "OK 0"
    publish("machine", ["FAIL t 2", "PASS t 2"])
    expect receive("ann") == "NEWS #unreliable 1 UNRELIABLE t pass=2 fail=2"
  })
}

test "a connection can subscribe to a thousand channels" {
  with_server(() => {
    requests = List.filled_by(1001, i => "SUBSCRIBE s{i}\n").join("")
    expect send("ann", "{requests}SUBSCRIBE s0") == "OK 0\n".repeat(1000) + "ERR many\nOK 0"
  })
}

test "subscribing to a channel again moves its position, unless that's refused" {
  with_server(() => {
    break_test()
    expect send("ann", "SUBSCRIBE web 1") == "OK 1"
    expect send("ann", "SUBSCRIBE web 0") == "OK 1\nNEWS web 1 SUSPECT t changes=1"
    expect send("ann", "SUBSCRIBE web 2") == "ERR ahead"
    publish("machine", ["PASS t 1"])
    expect receive("ann") == "NEWS web 2 CLEARED t"
  })
}

// ## Subscribers that fall behind

test "a squad that was away when it was cleared hears of it, even after a power failure" {
  with_server(() => {
    break_test()
    expect send("ann", "SUBSCRIBE web") == "OK 1\nNEWS web 1 SUSPECT t changes=1"
    close("ann")
    publish("machine", ["PASS t 1"])
    power_loss()
    start([])
    expect send("ann", "SUBSCRIBE web 3") == "ERR ahead"
    expect send("ann", "SUBSCRIBE web 1") == "OK 2\nNEWS web 2 CLEARED t"

    expect send("bo", "SUBSCRIBE pay 1") == "OK 1"
    publish("rebooted", ["PASS t 3"])
    expect receive("bo") == "NEWS pay 2 CLEARED t"
  })
}

test "a subscriber that stops reading holds up nobody, and misses nothing" {
  with_server(() => {
    expect send("slow", "SUBSCRIBE web") == "OK 0"
    break_many_tests("web", 700, failure: 1)  // Half of their notices fill a connection.
    news = news_of_many_tests("web", 700).join("\n")
    expect send("other", "STATUS {long_name(699)}")
      == "OK failing pass=none fail=1 suspects=1 missing=0"
    expect receive("slow") == news
    expect send("late", "SUBSCRIBE web") == "OK 700\n{news}"
  })
}

test "a subscriber that reads nothing for a minute is disconnected, and can carry on" {
  with_server(() => {
    expect send("slow", "SUBSCRIBE web") == "OK 0"
    break_many_tests("web", 700, failure: 1)
    news = news_of_many_tests("web", 700)
    wait(70s)
    expect write_bytes("slow", "", 1s).is_closed()
    expect send("back", "SUBSCRIBE web 150") == "OK 700\n{news[150..].join("\n")}"
  })
}
