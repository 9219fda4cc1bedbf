import ./helpers { heard, publish, shop, state_after }

test "a pass and a failure at one change are reported once, in either order" {
  var state = state_after(each(["PASS t 4", "FAIL t 4"], ["FAIL t 4", "PASS t 4"]))
  publish(edit state, ["PASS t 4", "FAIL t 4", "TEST t cart"])
  expect heard(state, "#unreliable") == ["UNRELIABLE t pass=4 fail=4"]
}

test "a test that passes on a second run clears its squads" {
  var state = shop()
  publish(edit state, ["PASS checkout 3", "FAIL checkout 4", "PASS checkout 4"])
  expect heard(state, "pay") == ["SUSPECT checkout changes=4", "CLEARED checkout"]
}

test "a test that breaks or recovers with no relevant change is reported" {
  var state = shop()
  publish(edit state, ["FAIL checkout 2", "PASS checkout 3", "FAIL checkout 7", "PASS checkout 6"])
  expect heard(state, "#unreliable")
    == ["UNRELIABLE checkout pass=3 fail=2", "UNRELIABLE checkout pass=6 fail=7"]
}

test "a test that's broken and fixed by relevant changes isn't reported" {
  var state = shop()
  publish(edit state, ["PASS checkout 1", "FAIL checkout 3", "PASS checkout 4"])
  expect heard(state, "#unreliable") == []
}

test "a flip waits for all of the changes that could explain it" {
  var state = state_after(["TEST a cart", "TEST b bank", "PASS a 1", "FAIL a 3"])
  publish(edit state, ["PASS b 1", "FAIL b 3", "CHANGE 1 pay bank", "CHANGE 3 search index"])
  expect heard(state, "#unreliable") == []
  publish(edit state, ["CHANGE 2 web cart"])
  expect heard(state, "#unreliable") == ["UNRELIABLE b pass=1 fail=3"]
}

test "a waiting flip is replaced by a closer one" {
  var state = state_after(["TEST t cart", "PASS t 1", "FAIL t 3", "PASS t 2"])
  publish(edit state, ["CHANGE 2 pay bank", "CHANGE 3 pay bank"])
  expect heard(state, "#unreliable") == ["UNRELIABLE t pass=2 fail=3"]
}

test "a waiting flip is dropped when another of the test's components explains it" {
  var state = state_after(["TEST t cart", "PASS t 1", "FAIL t 3", "CHANGE 2 pay bank"])
  publish(edit state, ["TEST t bank", "CHANGE 3 search index"])
  expect heard(state, "#unreliable") == []
}

test "a test's late components show up its earlier contradictions" {
  var state = shop()
  publish(edit state, ["PASS login 1", "FAIL login 3", "PASS login 5", "TEST login ui"])
  publish(edit state, ["TEST login session"])
  expect heard(state, "#unreliable") == ["UNRELIABLE login pass=1 fail=3"]
}

test "a waiting flip is dropped when either of its results is retracted" {
  var state = state_after(["TEST t cart", "PASS t 1", "FAIL t 2"])
  publish(edit state, [each("RETRACT PASS t 1", "RETRACT FAIL t 2"), "CHANGE 2 pay bank"])
  expect heard(state, "#unreliable") == []
}

test "a flip that a retraction uncovers waits for its missing changes" {
  var state = state_after(["TEST t cart", "PASS t 1", "FAIL t 2", "FAIL t 3", "RETRACT FAIL t 2"])
  publish(edit state, ["CHANGE 2 pay bank", "CHANGE 3 pay bank"])
  expect heard(state, "#unreliable") == ["UNRELIABLE t pass=1 fail=3"]
}

test "a retraction reports what it uncovers again, and not the pairs on either side" {
  var state = state_after(["TEST t cart", "FAIL t 1", "PASS t 2", "FAIL t 4", "PASS t 5"])
  for number in 2..=5 { publish(edit state, ["CHANGE {number} pay bank"]) }

  publish(edit state, ["PASS t 3", "RETRACT PASS t 3"])
  expect heard(state, "#unreliable")[3..]
    == ["UNRELIABLE t pass=3 fail=4", "UNRELIABLE t pass=2 fail=4"]
}
