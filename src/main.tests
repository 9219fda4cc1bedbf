// These tests run the real main on a simulated network, disk and clock.
import tasks
import server/scenarios { power_loss, start, write_bytes }

with scenarios

fn with_server(scenario: fn()) {
  scenarios.run(main, settings: ["--listen", "127.0.0.1:8090"], scenario)
}

// Sends a request on the named connection, which stays open, and returns what comes back.
fn send(connection: Str, request: Str) -> Text {
  write_bytes(connection, "{request}\n", 10s).bytes().utf8_lossy().trim_end()
}

test "a change can be repeated but not altered, even after a power failure" {
  with_server(() => {
    expect send("before", "CHANGE 1 web cart ui") == "OK"
    power_loss()
    start([])
    expect send("after", "CHANGE 1 pay cart ui") == "ERR conflict"
    expect send("after", "CHANGE 1 web cart") == "ERR conflict"
    expect send("after", "CHANGE 1 web ui cart ui\r") == "OK"
  })
}

test "when machines publish different changes under one number, only one is accepted" {
  with_server(() => {
    replies = simulate(only: [], () => tasks.map_index(3, i => send("m{i}", "CHANGE 1 s{i} ui")))
    expect replies.sorted() == ["ERR conflict", "ERR conflict", "OK"]
  })
}

test "a line that isn't a command, or is too long, closes the connection" {
  with_server(() => {
    for (line, error) in [("HELLO", "ERR command\n"), ("x".repeat(65_537), "ERR long\n")] {
      reply = write_bytes(error, "{line}\nCHANGE 1 web ui\n", 1s)
      expect reply.bytes() == error
      expect reply.is_closed()
    }

    expect send("machine", "CHANGE 1 pay ui") == "OK"
  })
}

test "results survive a power failure" {
  with_server(() => {
    for line in ["FAIL checkout 4", "FAIL checkout 9"] { expect send("before", line) == "OK" }
    power_loss()
    start([])
    expect send("after", "PASS checkout 6") == "OK"
    expect send("after", "STATUS checkout") == "OK failing pass=6 fail=9 suspects=0 missing=3"
  })
}
