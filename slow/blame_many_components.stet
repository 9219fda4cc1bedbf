// Asks the built server for BLAME with 1,000 components in each of 20,000 failing tests, and in
// each of a squad's 300 changes.
import /test/broker { Client, expect_within_a_second, publish_all, with_server }

const last_pass = 99_700
const range_size = 300
const test_count = 20_000

fn components_from(first: Int) -> Text {
  List.filled_by(1_000, j => "m{(first + j) % 20_000}").join(" ")
}

fn main() {
  with_server(() => {
    suspects = List.filled_by(range_size, i => last_pass + 1 + i)
    publish_all(List.filled_by(last_pass, i => "CHANGE {i + 1} z y"))
    publish_all(suspects.map(n => "CHANGE {n} a {components_from(1_000 * n)}"))
    publish_all(List.filled_by(test_count, i => "TEST t{i} {components_from(i)}"))
    publish_all(List.filled_by(test_count, i => "PASS t{i} {last_pass}"))
    publish_all(List.filled_by(test_count, i => "FAIL t{i} {last_pass + range_size}"))

    var reader = Client()
    expect_within_a_second("BLAME", () => {
      reader.expect_reply("BLAME a", "OK {range_size}")
      for number in suspects { reader.expect_line("{number} tests=1999 broke=0") }
    })
  })
}
