// Lets a scene talk to the broker. Each connection has a name, and opens when it's first used.
import server/scenarios { close, kill, start, wait, write_bytes, write_bytes_until }

pub const token = "token-for-these-tests"

// ## Requests and replies

// Sends a request on the named connection, which stays open, and returns what comes back.
pub fn send(connection: Str, request: Str) -> Text {
  write_bytes(connection, "{request}\n", 10s).bytes().utf8_lossy().trim_end()
}

pub fn receive(connection: Str) -> Text {
  write_bytes(connection, "", 1s).bytes().utf8_lossy().trim_end()
}

pub fn sign_in(connection: Str) { expect send(connection, "AUTH {token}") == "OK" }

pub fn publish(connection: Str, lines: [Str]) {
  sign_in(connection)
  for line in lines { expect send(connection, line) == "OK" }
}

// Sends each request on the connection "ci", and expects its reply and all of its news.
pub fn check_talk(exchanges: [(Str, Str)]) {
  for (request, expected) in exchanges { expect send("ci", request) == expected }
}

// Returns all that the channel has had, on a connection that isn't used again.
pub fn read_channel(channel: Str) -> Text {
  news = send("once", "SUBSCRIBE {channel}")
  close("once")
  news
}

// A test that calls this runs many times, each with a different fault: a crash, a power loss, a
// full disk or a failed sync, at each write and sync in turn.
pub fn send_with_faults(request: Str) -> Text {
  reply = simulate(() => send("machine", request))
  if reply != "OK" { wait(5s) }  // A write can outlast its connection.
  reply
}

// Kills the broker and starts it again, with "ci" signed in on a new connection.
pub fn restart() {
  kill()
  close("ci")
  start([])
  sign_in("ci")
}

// ## Briefs

pub const no_suspects = "suspects=none culprits=none"

// Returns a brief as it would follow a reply, on a line of its own.
pub fn brief(squad: Str, position: Int, lists: Str) -> Text {
  "\nNEWS #brief:{squad} {position} BRIEF {lists}"
}

// Connects "ci" to the briefs of the squads a and b, which have had this many.
pub fn follow_briefs(a: Int, b: Int) {
  sign_in("ci")
  check_talk([("SUBSCRIBE #brief:a {a}", "OK {a}"), ("SUBSCRIBE #brief:b {b}", "OK {b}")])
}

// ## Facts that many scenes begin with

// Leaves the squads web and pay under suspicion for the test `t`.
pub fn break_test() {
  publish("machine", ["CHANGE 1 web ui", "CHANGE 2 pay bank", "FAIL t 2"])
}

pub fn long_name(index: Int) -> Text { "t".repeat(197) + index.zero_pad(3) }

// Publishes change 1 as the squad's, and then fails `count` tests with long names at `failure`.
pub fn break_many_tests(squad: Str, count: Int, failure: Int) {
  publish("machine", ["CHANGE 1 {squad} x"])
  requests = List.filled_by(count, i => "FAIL {long_name(i)} {failure}\n").join("")
  all_ok = "OK\n".repeat(count)
  replies = write_bytes_until("machine", requests, 10s, reply => reply.bytes() == all_ok)
  expect replies.bytes() == all_ok
  close("machine")
}

// Returns the notices that `break_many_tests` sends the squad.
pub fn news_of_many_tests(squad: Str, count: Int) -> List<Text> {
  List.filled_by(count, i => "NEWS {squad} {i + 1} SUSPECT {long_name(i)} changes=1")
}
