import ./helpers { publish, send, shop, state_after }

test "the suggestion halves the suspects, and not the change numbers" {
  var state = shop()
  expect send(edit state, "NEXT checkout") == "OK none"
  publish(edit state, ["PASS checkout 3", "FAIL checkout 100"])
  expect send(edit state, "NEXT checkout") == "OK 4"
}

test "following the suggestions finds any one of 32 suspects in five runs" {
  var state = state_after(["TEST t cart", "PASS t 1", "FAIL t 99"])
  for i in 1..=32 {
    publish(edit state, ["CHANGE {3 * i} web cart", "CHANGE {3 * i + 1} pay bank"])
  }

  culprit = 3 * each(1..=32)
  for _ in 0..5 {
    next = send(edit state, "NEXT t").trim_prefix("OK ").to_int() else panic("no suggestion")
    publish(edit state, [if next >= culprit { "FAIL t {next}" } else { "PASS t {next}" }])
  }

  expect send(edit state, "NEXT t") == "OK none"
  expect send(edit state, "SUSPECTS t") == "OK 1\n{culprit} web"
}
