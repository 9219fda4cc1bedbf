// Readers leave room for build machines, and take turns to be answered.
import tasks
import server/listener
import server/scenarios { close, wait, write_bytes }
import /src/main { with_options, with_server }
import /src/talk
import ./client { break_test, publish, receive, send, sign_in, token }

with scenarios

fn room_for(connections: Int) -> listener.Options {
  listener.Options { ..talk.options, max_connections: connections }
}

// Each kind of line that leaves a connection open without signing it in.
table Reading | line: Str         | reply: Str {
  subscribes  | "SUBSCRIBE web"   | "OK 0"
  is_ahead    | "SUBSCRIBE web 9" | "ERR ahead"
  asks        | "STATUS t"        | "OK untested"
  publishes   | "PASS t 1"        | "ERR auth"
  misspells   | "STATUS"          | "ERR args"
  lacks_token | "AUTH"            | "ERR args"
}

// Each way for a connection to end.
type Leaving = hangs_up | guesses | babbles | rambles

type Act = reads(Reading) | signs_in | leaves(Leaving)

fn leave(connection: Str, how: Leaving) {
  match how {
    :hangs_up => {}
    :guesses => expect send(connection, "AUTH guess") == "ERR token"
    :babbles => expect send(connection, "HELLO") == "ERR command"
    :rambles => expect send(connection, "x".repeat(65_537)) == "ERR long"
  }

  close(connection)
}

fn expect_busy(connection: Str, request: Str) {
  reply = write_bytes(connection, "{request}\nAUTH {token}\n", 1s)
  expect reply.bytes() == "ERR busy\n" and reply.is_closed()
  close(connection)
}

type Regular = Int where 0 <= it < 4

// Of 12 connections, readers may have 10. Eight stay throughout, and four clients come and go.
test "whatever readers do, they get nine tenths of the connections and machines get the rest" (
  acts: List<(Regular, Act)>,
  filler: Reading,
) {
  with_options(
    () => room_for(12),
    () => {
      var readers = Set<Text>(), machines = Set<Text>()
      for i in 0..8 {
        expect send("r{i}", filler.line) == filler.reply
        readers.add("r{i}")
      }

      for (regular, act) in acts {
        name = "c{regular}"
        is_connected = readers.has(name) or machines.has(name)
        match act {
          :reads(:publishes) if machines.has(name) => expect send(name, "PASS u 1") == "OK"
          :reads(reading) if is_connected or readers.size < 10 => {
            expect send(name, reading.line) == reading.reply
            if not is_connected { readers.add(name) }
          }
          :reads(reading) => expect_busy(name, reading.line)
          :signs_in => {
            sign_in(name)
            readers.swap_remove(name)
            machines.add(name)
          }
          :leaves(how) => if is_connected {
            leave(name, how)
            readers.swap_remove(name)
            machines.swap_remove(name)
          }
        }
      }

      for name in machines { close(name) }
      for i in readers.size..10 { expect send("late{i}", filler.line) == filler.reply }
      expect_busy("extra", filler.line)
      for name in ["m1", "m2"] { publish(name, ["FAIL t 1"]) }
    },
  )
}

test "when clients race for the last places, readers get no more and machines get in" {
  with_options(
    () => room_for(20),
    () => {
      for i in 0..17 { expect send("r{i}", "SUBSCRIBE web") == "OK 0" }

      lines = ["SUBSCRIBE web", "SUBSCRIBE pay", "AUTH {token}"]
      replies = simulate(only: [], () => tasks.map(lines, line => send(line, line)))
      expect replies.sorted() == ["ERR busy", "OK", "OK 0"]
    },
  )
}

test "a connection isn't a reader until its first request, and a silent reader's place is freed" {
  with_options(
    () => room_for(3),
    () => {
      expect receive("early") == ""
      expect send("ann", "SUBSCRIBE web") == "OK 0" and send("bo", "STATUS t") == "OK untested"
      expect_busy("early", "STATUS t")
      expect_busy("stranger", "HELLO")
      wait(11m)
      expect send("cy", "STATUS t") == "OK untested"
    },
  )
}

test "machines can have every connection, and one more is told that the broker is busy" {
  with_options(
    () => room_for(3),
    () => {
      for i in 0..3 { sign_in("m{i}") }

      expect_busy("extra", "AUTH {token}")
      expect send("m0", "PASS t 1") == "OK"
    },
  )
}

test "readers that ask at once are all answered, while one leaves and a machine publishes" {
  with_server(() => {
    break_test()
    status = "OK failing pass=none fail=2 suspects=2 missing=0"
    exchanges: List<(Text, Text)> = [
      ("STATUS t", status),
      ("NEXT t", "OK 1"),
      ("SUBSCRIBE web", "OK 1\nNEWS web 1 SUSPECT t changes=1"),
      ("SUBSCRIBE pay", "OK 1\nNEWS pay 1 SUSPECT t changes=2"),
    ]

    simulate(only: [], () => {
      _ = tasks.all(
        () => publish("machine", ["PASS u 1"]),
        () => {
          _ = write_bytes("leaver", "STATUS t\n", 0s)
          close("leaver")
        },
        () => {
          _ = tasks.map(exchanges, ((request, reply)) => { expect send(request, request) == reply })
        },
      )
    })

    expect send("later", "STATUS t") == status
  })
}
