// Asks the built server for NEXT with 100,000 changes in the range, as more and more are skipped.
import ./broker { Client, expect_within_a_second, publish_all, with_server }

const change_count = 100_000

fn skip(first: Int, last: Int) {
  publish_all(List.filled_by(last - first + 1, i => "SKIP {first + i}"))
}

fn check_next(expected: Str) {
  var reader = Client()
  expect_within_a_second("{expected} to NEXT", () => reader.expect_reply("NEXT t", expected))
}

fn main() {
  with_server(() => {
    publish_all(List.filled_by(change_count, i => "CHANGE {i + 1} a x"))
    publish_all(["FAIL t {change_count}"])
    check_next("OK 50000")
    skip(45_000, 54_999)
    check_next("OK 55000")

    // That leaves the first change, and the last, which has already failed.
    skip(2, change_count - 1)
    check_next("OK 1")
    skip(1, 1)
    check_next("OK none")
  })

  with_server(() => {
    check_next("OK none")
    publish_all(["RETRACT SKIP 99999"])
    check_next("OK 99999")
  })
}
