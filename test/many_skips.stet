// Asks the built server for NEXT with 100,000 changes in the range, as more and more are skipped.
import exec
import net
import settings
import ./broker { Client, publish_all, start_server }

const change_count = 100_000

fn skip(port: net.Port, first: Int, last: Int) {
  publish_all(port, List.filled_by(last - first + 1, i => "SKIP {first + i}"))
}

fn check_next(port: net.Port, expected: Str) {
  var reader = Client(port)
  start = Clock.monotonic()
  reader.expect_reply("NEXT t", expected)
  elapsed = Clock.monotonic() - start
  if elapsed > 1s { panic("NEXT took {elapsed} to reply {expected}") }
}

fn main() {
  port = settings.port("PORT") else panic("PORT isn't set")
  server = start_server(port)
  publish_all(port, List.filled_by(change_count, i => "CHANGE {i + 1} a x"))
  publish_all(port, ["FAIL t {change_count}"])
  check_next(port, "OK 50000")
  skip(port, 45_000, 54_999)
  check_next(port, "OK 55000")

  // That leaves the first change, and the last, which has already failed.
  skip(port, 2, change_count - 1)
  check_next(port, "OK 1")
  skip(port, 1, 1)
  check_next(port, "OK none")
  _ = exec.stop(server, :kill, 10s)

  restarted = start_server(port)
  check_next(port, "OK none")
  publish_all(port, ["RETRACT SKIP 99999"])
  check_next(port, "OK 99999")
  _ = exec.stop(restarted, :kill, 10s)
}
