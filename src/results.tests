import ./helpers { send, state_after }

fn status_after(lines: [Str]) -> Text {
  var state = state_after(lines)
  send(edit state, "STATUS t")
}

expect status_after([]) == "OK untested"
expect status_after(["PASS t 7", "PASS t 3"]) == "OK passing pass=7"
expect status_after(["FAIL t 9", "FAIL t 5"]) == "OK failing pass=none fail=5 suspects=0 missing=5"

test "a failure from before the last pass is old news" {
  expect status_after(["PASS t 7", "FAIL t 5"]) == "OK passing pass=7"
}

test "a late pass moves the first failure up to the next one" {
  expect status_after(["PASS t 1", "FAIL t 4", "FAIL t 100", "FAIL t 20", "PASS t 6"])
    == "OK failing pass=6 fail=20 suspects=0 missing=14"
}

test "a pass counts even if the test also failed at that change" {
  expect status_after(["FAIL t 4", "PASS t 4"]) == "OK passing pass=4"
  expect status_after(["PASS t 4", "FAIL t 4", "FAIL t 6"])
    == "OK failing pass=4 fail=6 suspects=0 missing=2"
}

test "other tests' results don't count, however alike their names are" {
  expect status_after(["FAIL t2 5", "FAIL u 6", "FAIL s 7", "PASS t 1"]) == "OK passing pass=1"
}

type Few = Int where 1 <= it <= 4

test "removing results leaves the window and the history of those that stand" (
  added: List<(Few, Outcome)>,
  removed: List<(Few, Outcome)>,
) {
  var results = Results.new(), standing = Set.of(added)
  for neighbor in ["s", "u"] { _ = results.add(neighbor, 2, :passed) }

  for (number, outcome) in added { _ = results.add("t", number, outcome) }

  for (number, outcome) in removed {
    expect results.remove("t", number, outcome) == standing.has((number, outcome))
    standing.swap_remove((number, outcome))

    var fresh = Results.new()
    for (at, kind) in standing { _ = fresh.add("t", at, kind) }

    expect results.window("t") == fresh.window("t") and results.history("t") == fresh.history("t")
  }
}
