import ./helpers { heard, publish, shop, state_after }

test "only the squads with a suspect hear of a failure" {
  var state = shop()
  publish(edit state, ["PASS checkout 1", "FAIL checkout 5"])
  expect heard(state, "web") == ["SUSPECT checkout changes=2,5"]
  expect heard(state, "pay") == ["SUSPECT checkout changes=4"]
  expect heard(state, "search") == [] and heard(state, "growth") == []
}

test "squads are cleared as the range narrows from either end, and the last when it's fixed" {
  var state = shop()
  publish(edit state, ["PASS checkout 1", "FAIL checkout 7", "FAIL checkout 5", "PASS checkout 4"])
  expect heard(state, "growth") == ["SUSPECT checkout changes=6", "CLEARED checkout"]
  expect heard(state, "pay") == ["SUSPECT checkout changes=4", "CLEARED checkout"]
  expect heard(state, "web") == ["SUSPECT checkout changes=2,5", "SUSPECT checkout changes=5"]

  publish(edit state, ["PASS checkout 8"])
  expect heard(state, "web")[2..] == ["CLEARED checkout"]
}

test "repeats, and results that leave a squad's share alone, tell it nothing" {
  var state = shop()
  publish(edit state, ["PASS checkout 2", "FAIL checkout 6", "FAIL checkout 6", "FAIL checkout 7"])
  publish(edit state, ["PASS checkout 3", "CHANGE 4 pay billing", "TEST checkout cart tax"])
  expect heard(state, "pay") == ["SUSPECT checkout changes=4"]
}

test "a squad that was cleared can be suspected again" {
  var state = shop()
  publish(edit state, ["FAIL checkout 6", "FAIL checkout 4", "PASS checkout 5"])
  expect heard(state, "growth")
    == ["SUSPECT checkout changes=6", "CLEARED checkout", "SUSPECT checkout changes=6"]
}

test "a late change is announced for each failure that it could have caused" {
  var state = state_after(["TEST other bank", "FAIL other 5", "FAIL at 5", "FAIL before 4"])
  publish(edit state, ["PASS after 5", "FAIL after 9", "PASS around 4", "FAIL around 6"])
  publish(edit state, ["CHANGE 5 web cart"])
  expect heard(state, "web") == ["SUSPECT at changes=5", "SUSPECT around changes=5"]
}

test "a test's late components clear the squads that didn't touch them" {
  var state = shop()
  publish(edit state, ["PASS login 3", "FAIL login 5", "TEST login ui"])
  expect heard(state, "pay") == ["SUSPECT login changes=4", "CLEARED login"]
  expect heard(state, "web") == ["SUSPECT login changes=5"]
}

test "a notice lists a squad's ten earliest suspects, and counts the rest" {
  var state = state_after(["FAIL t 12"])
  for number in reverse 1..=12 { publish(edit state, ["CHANGE {number} web ui"]) }

  publish(edit state, ["PASS t 2"])
  expect heard(state, "web")[11..]
    == ["SUSPECT t changes=1,2,3,4,5,6,7,8,9,10 more=2", "SUSPECT t changes=3,4,5,6,7,8,9,10,11,12"]
}
