// Asks the built server for listings and briefs with 100,000 changes, and 20,000 failing tests
// whose ranges hold 300 changes each.
import ./broker { Client, expect_within_a_second, publish_all, sign_in, with_server }

const change_count = 100_000
const test_count = 20_000
const range_size = 300
const page_size = 1_000

// Half of the tests crowd the first changes, which are all relevant to them. The others are spread
// over the rest, where each has one suspect.
const crowd_size = test_count / 2
const crowded_through = 1_200

fn last_pass(test: Int) -> Int {
  if test < crowd_size { return 1 + test % (crowded_through - range_size) }
  crowded_through + (test - crowd_size) * 9
}

fn is_relevant(number: Int) -> Bool { number <= crowded_through or number % range_size == 0 }

fn test_name(test: Int) -> Text { "t{test.zero_pad(5)}" }

fn publish_facts() {
  publish_all(List.filled_by(change_count, i => {
    "CHANGE {i + 1} a c{i % 50} {if is_relevant(i + 1) { "x" } else { "y" }}"
  }))

  publish_all(List.filled_by(test_count, i => "TEST {test_name(i)} x own{i}"))
  publish_all(List.filled_by(test_count, i => "PASS {test_name(i)} {last_pass(i)}"))
  publish_all(List.filled_by(test_count, i => "FAIL {test_name(i)} {last_pass(i) + range_size}"))
}

// Reads a whole listing, and checks that no page takes over a second.
fn check_pages(edit reader: Client, request: Str, lines: [Text]) {
  var cursor = ""
  for page in lines.chunks(page_size) {
    next_page = "{request} {cursor}"
    expect_within_a_second(next_page, () => reader.expect_reply(next_page, "OK {page.size}"))
    for line in page { reader.expect_line(line) }
    cursor = page[page.size - 1].cut(' ').0
  }

  reader.expect_reply("{request} {cursor}", "OK 0")
}

fn check_listings() {
  var tests = List.filled(change_count + 1, 0), reasons = List<Text>()
  for test in 0..test_count {
    for number in last_pass(test) + 1..=last_pass(test) + range_size {
      if is_relevant(number) { tests[number] += 1 }
      if number == 700 { reasons.push("{test_name(test)} suspect") }
    }
  }

  var blames = List<Text>(), culprits = List<Text>()
  for number, count in tests {
    if count == 0 { continue }
    broke = if number > crowded_through { count } else { 0 }
    blames.push("{number} tests={count} broke={broke}")
    if broke > 0 { culprits.push("{number} a broke={broke}") }
  }

  var reader = Client()
  check_pages(edit reader, "BLAME a", blames)
  check_pages(edit reader, "WHY 700", reasons)
  check_pages(edit reader, "CULPRITS", culprits)
}

fn ten_down_from(first: Int, step: Int) -> Text {
  List.filled_by(10, i => "{first - i * step}").join(",") + ",more"
}

// A new test fails with every change as a suspect, and is then fixed. Returns the latest position.
fn check_briefs_of_a_long_range() -> Int {
  var asker = Client(), machine = sign_in()
  latest =
    asker.reply_to("SUBSCRIBE #brief:a").trim_prefix("OK ").to_int() else panic("no position")
  machine.expect_reply("SUBSCRIBE #brief:a {latest}", "OK {latest}")

  culprits = ten_down_from(91_200, range_size)
  machine.expect_reply("FAIL long {change_count}", "OK")
  suspects = ten_down_from(change_count, 1)
  machine.expect_line("NEWS #brief:a {latest + 1} BRIEF suspects={suspects} culprits={culprits}")
  machine.expect_reply("PASS long {change_count}", "OK")
  machine.expect_line("NEWS #brief:a {latest + 2} BRIEF suspects={culprits} culprits={culprits}")
  latest + 2
}

fn main() {
  latest = with_server(() => {
    publish_facts()
    check_listings()
    check_briefs_of_a_long_range()
  })

  with_server(() => {
    check_listings()
    var subscriber = Client()
    subscriber.expect_reply("SUBSCRIBE #brief:a {latest}", "OK {latest}")
  })
}
