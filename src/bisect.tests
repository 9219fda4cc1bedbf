import ./helpers { publish, send, shop, state_after }

test "the suggestion halves the suspects, and not the change numbers" {
  var state = shop()
  expect send(edit state, "NEXT checkout") == "OK none"
  publish(edit state, ["PASS checkout 3", "FAIL checkout 100"])
  expect send(edit state, "NEXT checkout") == "OK 4"
}

test "following the suggestions finds any one of 32 suspects in five runs" {
  var state = state_after(["TEST t cart", "PASS t 1", "FAIL t 99"])
  for i in 1..=32 {
    publish(edit state, ["CHANGE {3 * i} web cart", "CHANGE {3 * i + 1} pay bank"])
  }

  breaker = 3 * each(1..=32)
  for _ in 0..5 {
    next = send(edit state, "NEXT t").trim_prefix("OK ").to_int() else panic("no suggestion")
    publish(edit state, [if next >= breaker { "FAIL t {next}" } else { "PASS t {next}" }])
  }

  expect send(edit state, "NEXT t") == "OK none"
  expect send(edit state, "SUSPECTS t") == "OK 1\n{breaker} web"
}

test "a skipped change gives way to the nearest published one, which needn't be a suspect" {
  var state = state_after([
    "SKIP 4", "CHANGE 2 a x", "CHANGE 3 b y", "CHANGE 4 a x", "CHANGE 6 b y", "CHANGE 7 a x",
    "CHANGE 8 a x", "TEST m x", "PASS m 1", "FAIL m 8", "TEST n x", "PASS n 1", "FAIL n 8",
  ])
  expect send(edit state, "NEXT m") == "OK 3" and send(edit state, "NEXT n") == "OK 3"
  publish(edit state, ["CHANGE 5 b y"])
  expect send(edit state, "NEXT m") == "OK 5" and send(edit state, "NEXT n") == "OK 5"
  publish(edit state, ["PASS m 5"])
  expect send(edit state, "NEXT m") == "OK 7" and send(edit state, "NEXT n") == "OK 5"
}

test "with every change skipped there's no suggestion, though they're still suspects" {
  var state = state_after(["PASS t 1", "CHANGE 2 a x", "CHANGE 3 a x", "FAIL t 3", "SKIP 3"])
  expect send(edit state, "NEXT t") == "OK 2"
  publish(edit state, ["SKIP 2"])
  expect send(edit state, "NEXT t") == "OK none"
  expect send(edit state, "SUSPECTS t") == "OK 2\n2 a\n3 a"
  publish(edit state, ["RETRACT SKIP 2"])
  expect send(edit state, "NEXT t") == "OK 2"
}

test "the change that has already failed isn't suggested in place of a skipped one" {
  var state = state_after(["PASS t 1", "CHANGE 2 a x", "CHANGE 3 a x", "FAIL t 3", "SKIP 2"])
  expect send(edit state, "NEXT t") == "OK none"
}

test "a nearer change is passed over if one of its outcomes would clear no suspect" {
  // Of the changes from 2 to 9, the suspects are 3 and 8.
  var state = state_after(["TEST t x", "PASS t 1", "FAIL t 10", "CHANGE 3 a x", "CHANGE 8 a x"])
  publish(edit state, ["CHANGE 2 b y", "CHANGE 7 b y", "CHANGE 9 b y", "SKIP 3"])
  expect send(edit state, "NEXT t") == "OK 7"
  publish(edit state, ["SKIP 7"])
  expect send(edit state, "NEXT t") == "OK none"
}

test "nearness to a skipped change is by number, across gaps of any size" {
  middle = 1 << 62
  var state = state_after(["TEST t x", "FAIL t {Int.max_value()}", "SKIP {middle}"])
  for n in [1, middle, Int.max_value() - 1, Int.max_value()] {
    publish(edit state, ["CHANGE {n} a x"])
  }

  expect send(edit state, "NEXT t") == "OK {Int.max_value() - 1}"
  publish(edit state, ["CHANGE 3 b y"])
  expect send(edit state, "NEXT t") == "OK 3"
}

// Changes 2 to 9 are in the range, and each is described by whether it's relevant and can be built.
test "a machine that skips what it can't build gets no change twice, and learns all that it can" (
  changes: [(Bool, Bool); 8],
) {
  breaker = each(2..=9)
  var state = state_after(["TEST t x", "PASS t 1", "FAIL t 9"]), tried = Set.of([1, 9])
  relevant = List.filled_by(8, i => i + 2).filter(n => n == breaker or changes[n - 2].0)
  for n in 2..=9 {
    publish(edit state, ["CHANGE {n} a {if relevant.has(n) { "x" } else { "y" }}"])
  }

  while send(edit state, "NEXT t").trim_prefix("OK ").to_int() is some(next) {
    expect tried.add(next)
    result = if next < breaker { "PASS t {next}" } else { "FAIL t {next}" }
    publish(edit state, [if changes[next - 2].1 { result } else { "SKIP {next}" }])
  }

  // What's left is just the changes that no build could tell from the breaker.
  left = relevant.filter(n => {
    not changes[min(n, breaker) - 2..max(n, breaker) - 2].any(change => change.1)
  })

  expect state.suspects("t").map(suspect => Int(suspect.number)) == left
}
