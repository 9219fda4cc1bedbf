// These tests run a listener whose connections all panic, on a simulated network.
import sim
import server/scenarios { wait, write_bytes }

with scenarios

fn panic_in_a_second() {
  _ = tasks.sleep(1s)
  panic("a bug")
}

fn send_until_a_panic(edit connection: listener.Connection, line: Str, count: Int) {
  _ = connection.read_line(10)
  _ = tasks.all(() => {
    for _ in 0..count { connection.send(line) }
    connection.flush()
  }, panic_in_a_second)
}

fn serve_badly(line: Str, count: Int) -> u8 {
  _ = listener.serve(
    "127.0.0.1",
    8090,
    options,
    _ => {},
    connection => send_until_a_panic(edit connection, line, count),
    send_goodbye,
  )
  0
}

test "a client whose task is stopped between lines gets ERR down, and a clean close" {
  sim.allow_panics(1)
  scenarios.run(
    () => serve_badly("OK\n", 1),
    () => {
      expect write_bytes("client", "go\n", 1s).bytes() == "OK\n"
      goodbye = write_bytes("client", "", 5s)
      expect goodbye.bytes() == "ERR down\n" and goodbye.is_closed()
    },
  )
}

test "a client whose task is stopped partway through a line is reset, with nothing added to it" {
  sim.allow_panics(1)
  requests = each("go\n", "go\nthe listener holds replies back for this\n")
  line = "x".repeat(each(998, 40_000, 300_000)) + "\n"
  scenarios.run(
    () => serve_badly(line, 1_000_000 / line.size),
    () => {
      _ = write_bytes("client", requests, 0s)
      wait(2s)
      expect write_bytes("client", "", 1s).end is :truncated
    },
  )
}
