import ./helpers { heard, publish, send, state_after }
import ./state { State }

test "a brief has the highest ten suspects, and is only sent when it changes" {
  var state = State.new()
  for number in 1..=13 { publish(edit state, ["CHANGE {number} a x"]) }

  publish(edit state, ["FAIL t 1", "PASS t 1", "FAIL t 13", "PASS t 2", "PASS t 3"])
  expect heard(state, "#brief:a") == [
    "BRIEF suspects=1 culprits=none",
    "BRIEF suspects=none culprits=none",
    "BRIEF suspects=13,12,11,10,9,8,7,6,5,4,more culprits=none",
    "BRIEF suspects=13,12,11,10,9,8,7,6,5,4 culprits=none",
  ]
}

test "a brief has the highest ten culprits, and an older one comes back when a newer is fixed" {
  var state = State.new()
  for n in 2..=12 {
    publish(edit state, ["CHANGE {n} a x", "PASS t{n} {n - 1}", "FAIL t{n} {n}"])
  }

  publish(edit state, ["PASS t12 13"])
  expect heard(state, "#brief:a")[10..] == [
    "BRIEF suspects=12,11,10,9,8,7,6,5,4,3,more culprits=12,11,10,9,8,7,6,5,4,3,more",
    "BRIEF suspects=11,10,9,8,7,6,5,4,3,2 culprits=11,10,9,8,7,6,5,4,3,2",
  ]
}

test "the highest change that there can be is named like any other" {
  last = Int.max_value()
  state = state_after(["PASS t {last - 1}", "FAIL t {last}", "CHANGE {last} a"])
  expect heard(state, "#brief:a") == ["BRIEF suspects={last} culprits={last}"]
}

test "one change gives a squad one brief, however many tests it affects" {
  var state = State.new()
  for n in 1000..3000 {
    publish(edit state, ["TEST t{n} x", "PASS t{n} 1", "FAIL t{n} 3"])
  }

  publish(edit state, ["CHANGE 2 a x"])
  expect heard(state, "#brief:a") == ["BRIEF suspects=2 culprits=none"]
  publish(edit state, ["CHANGE 3 b y"])
  expect heard(state, "#brief:a")[1..] == ["BRIEF suspects=2 culprits=2"]
  expect heard(state, "#brief:b") == []

  expect send(edit state, "BLAME a") == "OK 1\n2 tests=2000 broke=2000"
  first = send(edit state, "WHY 2")
  expect first.starts_with("OK 1000\n") and first.ends_with("\nt1999 culprit")
  expect send(edit state, "WHY 2 t1999").starts_with("OK 1000\nt2000 culprit\n")
}
