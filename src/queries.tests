import runtime
import tasks
import ./changes { Change }
import ./helpers { publish, send, shop, state_after }

test "the suspects start after the last pass and include the first failure" {
  var state = shop()
  publish(edit state, ["FAIL checkout 7", "FAIL checkout 5", "PASS checkout 2"])
  expect send(edit state, "SUSPECTS checkout") == "OK 2\n4 pay\n5 web"
  expect send(edit state, "STATUS checkout") == "OK failing pass=2 fail=5 suspects=2 missing=0"

  publish(edit state, ["PASS checkout 8"])
  expect send(edit state, "SUSPECTS checkout") == "OK 0"
}

test "a test that has never passed suspects every relevant change up to its failure" {
  var state = shop()
  publish(edit state, ["FAIL checkout 4"])
  expect send(edit state, "SUSPECTS checkout") == "OK 2\n2 web\n4 pay"
}

test "every change is relevant until a test's components arrive, and later ones add up" {
  var state = shop()
  publish(edit state, ["PASS login 2", "FAIL login 5"])
  expect send(edit state, "SUSPECTS login") == "OK 3\n3 search\n4 pay\n5 web"
  publish(edit state, ["TEST login ui"])
  expect send(edit state, "SUSPECTS login") == "OK 1\n5 web"
  publish(edit state, ["TEST login index"])
  expect send(edit state, "SUSPECTS login") == "OK 2\n3 search\n5 web"
}

test "a change becomes a suspect when it arrives" {
  var state = state_after(["PASS t 1", "FAIL t 9223372036854775807", "CHANGE 3 web ui"])
  expect send(edit state, "STATUS t")
    == "OK failing pass=1 fail=9223372036854775807 suspects=1 missing=9223372036854775805"
}

test "suspects come in pages" {
  var state = state_after(["PASS t 2", "FAIL t 1004"])
  for number in 1..=1005 { publish(edit state, ["CHANGE {number} web ui"]) }

  first = send(edit state, "SUSPECTS t")
  expect first.starts_with("OK 1000\n3 web\n") and first.ends_with("\n1002 web")
  expect send(edit state, "SUSPECTS t 1") == first
  expect send(edit state, "SUSPECTS t 1002") == "OK 2\n1003 web\n1004 web"
  expect send(edit state, "SUSPECTS t 1004") == "OK 0"
  expect send(edit state, "SUSPECTS t 2000") == "OK 0"
}

test "a test can have a thousand components" {
  var state = state_after(["TEST t {List.filled_by(1000, i => "c{i}").join(" ")}"])
  expect send(edit state, "TEST t c7") == "OK"
  expect send(edit state, "TEST t another") == "ERR many"
}

test "the failing tests are listed by name, in pages" {
  var state = state_after(["FAIL c 1", "FAIL a 5", "FAIL b 2", "PASS b 3", "PASS d 1"])
  expect send(edit state, "FAILING") == "OK 2\na\nc"
  expect send(edit state, "FAILING a") == "OK 1\nc"

  for i in 0..1000 { publish(edit state, ["FAIL t{i.zero_pad(3)} 1"]) }

  first = send(edit state, "FAILING")
  expect first.starts_with("OK 1000\na\n") and first.ends_with("\nt997")
  expect send(edit state, "FAILING t997") == "OK 2\nt998\nt999"
}

test "the culprits are listed by number, in pages" {
  var state = State.new()
  for n in 2..=1003 {
    publish(edit state, ["CHANGE {n} s{n % 3}", "PASS t{n} {n - 1}", "FAIL t{n} {n}"])
  }

  first = send(edit state, "CULPRITS")
  expect first.starts_with("OK 1000\n2 s2 broke=1\n") and first.ends_with("\n1001 s2 broke=1")
  expect send(edit state, "CULPRITS 1001") == "OK 2\n1002 s0 broke=1\n1003 s1 broke=1"
  expect send(edit state, "CULPRITS {Int.max_value()}") == "OK 0"
}

test "a squad's suspects are listed in full pages, however many other changes it has" {
  var state = State.new()
  for n in 1..=9_000 {
    touched: Name = if n % 6 == 0 { "x" } else { "y" }
    _ = state.publish(:change(n, Change { squad: "a", components: Set.of([touched]) }))
  }

  publish(edit state, ["TEST t x", "FAIL t 6012", "PASS u 6005", "FAIL u 6006"])
  first = send(edit state, "BLAME a")
  expect first.starts_with("OK 1000\n6 tests=1 broke=0\n")
  expect first.ends_with("\n6000 tests=1 broke=0")
  expect send(edit state, "BLAME a 6000") == "OK 2\n6006 tests=2 broke=1\n6012 tests=1 broke=0"
  expect send(edit state, "BLAME a {Int.max_value()}") == "OK 0"
}

// Any number of clients can ask at once, so a query may hold little more than its reply.
test "no query's memory grows with the number of suspects or failing tests" {
  var state = State.new()
  for i in 1..=5_000 {
    name = i.zero_pad(200)
    _ = state.publish(:change(i, Change { squad: name, components: Set() }))
    _ = state.publish(:outcome(name, 1, :failed))
  }

  _ = state.publish(:outcome("t", 5_000, :failed))
  _ = state.publish(:outcome("stepping", 4_000, :failed))
  for i in 2..2_500 { _ = state.publish(:skip(i)) }

  limits = tasks.Limits { memory: 200 << 10 }
  for query in [
    Query.status("t"),
    :suspects("t", none),
    :next("t"),
    :next("stepping"),
    :failing(none),
    :why(1, none),
    :culprits(none),
  ] {
    expect tasks.isolated(limits: limits, () => answer(state, query, 10))
      == answer(state, query, 10)
  }
}

test "BLAME's memory doesn't grow with a squad's changes, or with the tests that suspect them" {
  var state = State.new()
  for i in 1..=5_000 {
    name: Name = i.zero_pad(200)
    _ = state.publish(:change(i, Change { squad: "a", components: Set.of([name]) }))
  }

  for i in 1..=5_000 {
    _ = state.publish(:outcome(i.zero_pad(200), 4_999, :passed))
    _ = state.publish(:outcome(i.zero_pad(200), 5_000, :failed))
  }

  limits = tasks.Limits { memory: 200 << 10 }
  expect tasks.isolated(limits: limits, () => answer(state, :blame("a", none), 10))
    == "OK 1\n5000 tests=5000 broke=5000"
}

test "BLAME is right when its changes have too many components to count them together" {
  var state = state_after(["TEST t 3-7 1-0", "FAIL t 3"])
  for n in 1..=3 {
    publish(edit state, ["CHANGE {n} a {List.filled_by(100, i => "{n}-{i}").join(" ")}"])
  }

  expect answer(state, :blame("a", none), 3) == "OK 2\n1 tests=1 broke=0\n3 tests=1 broke=0"
}

// Returns `size` components in a row, out of a ring of `pool`.
fn run_of_components(first: Int, size: Int, pool: Int) -> Set<Name> {
  Set.of(List.filled_by(size, j => Name("m{(first + j) % pool}")))
}

fn steps_so_far() -> Int {
  runtime.read(:test_steps) else panic("a test counts its steps")
}

// Checks BLAME against a plain count, for changes that are in the range of all these tests. Returns
// how many steps it took.
fn steps_for_blame(changes: [Set<Name>], tests: [Set<Name>]) -> Int {
  var state = State.new()
  for i, components in changes {
    _ = state.publish(:change(i + 1, Change { squad: "a", components }))
  }

  for i, components in tests {
    _ = state.publish(:scope("t{i}", components))
    _ = state.publish(:outcome("t{i}", changes.size, :failed))
  }

  before = steps_so_far()
  reply = answer(state, :blame("a", none), changes.size)
  steps = steps_so_far() - before

  var lines = List<Text>()
  for i, touched in changes {
    count = tests.count(components => components.has_any(touched))
    if count > 0 { lines.push("{i + 1} tests={count} broke=0") }
  }

  expect reply == listing(lines)
  steps
}

test "BLAME takes about as long for many changes as for one that has all of their components" {
  (change_size, test_size, pool) = (each(10, 100), each(60, 240), each(300, 3_000))
  changes = List.filled_by(30, i => run_of_components(i * change_size, change_size, pool))
  tests = List.filled_by(400, i => run_of_components(i * 7, test_size, pool))
  combined = run_of_components(0, changes.size * change_size, pool)
  expect steps_for_blame(changes, tests) < 2 * steps_for_blame([combined], tests)
}

test "with few tests to read, BLAME doesn't hold all of its changes' components at once" {
  var state = state_after(["TEST t m0 m9999", "FAIL t 50"])
  for i in 0..50 {
    components = run_of_components(i * 200, 200, 10_000)
    _ = state.publish(:change(i + 1, Change { squad: "a", components }))
  }

  limits = tasks.Limits { memory: 200 << 10 }
  expect tasks.isolated(limits: limits, () => answer(state, :blame("a", none), 50))
    == "OK 2\n1 tests=1 broke=0\n50 tests=1 broke=0"
}
