// What a connection may do, how it ends, and what it's told if a request can't be finished.
import sim
import tasks
import server/listener
import server/scenarios { checkpoint, close, kill, send_sigterm, start, wait, write_bytes }
import /src/main { with_options, with_server }
import /src/talk
import ./client {
  break_many_tests, break_test, long_name, news_of_many_tests, publish, read_channel, send, sign_in,
  token,
}

with scenarios

test "nobody can publish without a token" {
  with_server(() => {
    break_test()
    for line in ["PASS t 2", "FAIL t 1", "TEST t ui", "CHANGE 3 web ui", "RETRACT FAIL t 2"] {
      expect send("stranger", line) == "ERR auth"
    }

    for line in ["SKIP 4", "RETRACT SKIP 4"] { expect send("stranger", line) == "ERR auth" }

    reply = write_bytes("stranger", "AUTH guess\nAUTH {token}\nPASS t 2\n", 1s)
    expect reply.bytes() == "ERR token\n"
    expect reply.is_closed()
    expect send("reader", "STATUS t") == "OK failing pass=none fail=2 suspects=2 missing=0"
  })
}

test "machines with different tokens share the facts, and a blank line ends a connection" {
  with_server(() => {
    kill()
    start(["TOKENS=ci:{token},nightly:another-token-for-these-tests"])
    publish("first", ["FAIL t 1"])
    expect send("second", "AUTH another-token-for-these-tests") == "OK"
    expect send("second", "RETRACT FAIL t 1") == "OK"
    expect send("first", "STATUS t") == "OK untested"

    reply = write_bytes("first", "\nPASS t 1\n", 1s)
    expect reply.bytes() == "ERR command\n" and reply.is_closed()
    expect send("second", "STATUS t") == "OK untested"
  })
}

test "a line that isn't a command, or is too long, closes the connection" {
  with_server(() => {
    for (line, error) in [("HELLO", "ERR command\n"), ("x".repeat(65_537), "ERR long\n")] {
      sign_in(error)
      reply = write_bytes(error, "{line}\nCHANGE 1 web ui\n", 1s)
      expect reply.bytes() == error
      expect reply.is_closed()
    }

    publish("machine", ["CHANGE 1 pay ui"])
  })
}

test "a result that's cut off partway isn't taken for a shorter one" {
  with_server(() => {
    sign_in("machine")
    expect write_bytes("machine", "PASS t 12", 1s).bytes() == ""
    close("machine")
    expect send("reader", "STATUS t") == "OK untested"
  })
}

test "a connection with no subscription is closed after ten silent minutes" {
  with_server(() => {
    sign_in("machine")
    wait(590s)
    expect not write_bytes("machine", "", 1s).is_closed()
    wait(20s)
    expect write_bytes("machine", "", 1s).is_closed()
  })
}

test "a shutdown doesn't wait for a subscriber" {
  with_server(() => {
    expect send("ann", "SUBSCRIBE web") == "OK 0"
    since = checkpoint()
    send_sigterm()
    expect since.exit_codes() == [0]
    expect checkpoint().at - since.at < 1000
  })
}

// ## Requests that run out of memory

// Lets each connection use as many bytes as the variable LIMIT says.
fn memory_from_env() -> listener.Options {
  memory = Env.get("LIMIT")?.to_int() else Size.max_items()
  listener.Options { ..talk.options, limits: tasks.Limits { memory } }
}

const wide_count = 200
const wide_squad = "s".repeat(200)

// Each way for a request to need memory: to be read, parsed, saved, answered or sent.
fn costly_exchanges() -> List<(Text, Text)> {
  [
    ("STATUS t".pad_end(64 << 10), "OK untested"),
    ("TEST u{" c".repeat(30_000)}", "OK"),
    ("CHANGE 2 late x", "OK"),
    ("FAILING", wide_reply(i => long_name(i))),
    ("WHY 1", wide_reply(i => "{long_name(i)} suspect")),
    ("BLAME {wide_squad}", "OK 1\n1 tests={wide_count} broke=0"),
    (
      "SUBSCRIBE {wide_squad}",
      "OK {wide_count}\n{news_of_many_tests(wide_squad, wide_count).join("\n")}",
    ),
  ]
}

fn wide_reply(line: fn(Int) -> Text) -> Text {
  "OK {wide_count}" + List.filled_by(wide_count, i => "\n{line(i)}").join("")
}

test "whatever memory a request has, it gets its reply or ERR down, and no fact is half saved" {
  sim.allow_panics(1)
  limit = each(32 << 10, 128 << 10, 512 << 10, 16 << 20)
  (request, expected) = each(costly_exchanges())
  with_options(memory_from_env, () => {
    break_many_tests(wide_squad, wide_count, failure: 2)  // Change 2 is missing.
    kill()
    start(["LIMIT={limit}"])
    sign_in("ci")
    reply = send("ci", request)
    if reply != expected {
      expect limit < 16 << 20
      expect reply.lines().last() == "ERR down"
        and expected.starts_with(reply.trim_suffix("ERR down"))
    }

    kill()
    start(["LIMIT=none"])
    was_saved = send("reader", "BLAME late") == "OK 1\n2 tests={wide_count} broke=0"
    expect was_saved or not (request.starts_with("CHANGE") and reply == "OK")
    expect send("reader", "SUBSCRIBE late {wide_count}")
      == if was_saved { "OK {wide_count}" } else { "ERR ahead" }
    expect read_channel("#brief:late").starts_with(if was_saved { "OK 1" } else { "OK 0" })
  })
}
