// Compares the broker with a slow model that's written from the spec's words. The model keeps
// nothing but the facts, and calls none of the broker's code.
import random
import ./helpers { heard, publish, send }

// A small world, so that random facts often meet.
const last_change = 7
const squad_names = ["web", "pay", "search"]

type Number = Int where 1 <= it <= last_change
type Part = cart | bank | index
type Suite = a | b
type Step = landed(Number) | depends(Suite, Part) | passed(Suite, Number) | failed(Suite, Number)

fn owner(number: Int) -> Str { squad_names[number % 3] }

fn parts(number: Int) -> List<Part> {
  match number {
    1 | 2 => [:cart]
    3 => [:cart, :bank]
    4 | 6 => [:index]
    5 => []
    else => [:bank]
  }
}

fn Step.line(self) -> Text {
  match self {
    :landed(n) => "CHANGE {n} {owner(n)} {parts(n).map(part => "{part.name}").join(" ")}"
    :depends(suite, part) => "TEST {suite.name} {part.name}"
    :passed(suite, n) => "PASS {suite.name} {n}"
    :failed(suite, n) => "FAIL {suite.name} {n}"
  }
}

fn numbers() -> List<Number> {
  List.filled_by(last_change, i => Number.of(i + 1) else panic("range"))
}

fn is_relevant(facts: [Step], suite: Suite, n: Number) -> Bool {
  is_declared = Part.all.any(part => facts.has(:depends(suite, part)))
  facts.has(:landed(n))
    and (not is_declared or parts(n).any(part => facts.has(:depends(suite, part))))
}

fn model_suspects(facts: [Step], suite: Suite) -> List<Number> {
  last_pass: Int = numbers().filter(n => facts.has(:passed(suite, n))).max() else 0
  failures = numbers().filter(n => n > last_pass and facts.has(:failed(suite, n)))
  first_failure = failures.min() else return []
  numbers().filter(n => last_pass < n <= first_failure and is_relevant(facts, suite, n))
}

// Returns the notice for each pass and failure that have no relevant or missing change between
// them.
fn model_contradictions(facts: [Step], suite: Suite) -> List<Text> {
  var found = List<Text>()
  for pass in numbers().filter(n => facts.has(:passed(suite, n))) {
    for failure in numbers().filter(n => facts.has(:failed(suite, n))) {
      between = numbers().filter(n => min(pass, failure) < n <= max(pass, failure))
      if between.all(n => facts.has(:landed(n)) and not is_relevant(facts, suite, n)) {
        found.push("UNRELIABLE {suite.name} pass={pass} fail={failure}")
      }
    }
  }

  found
}

fn notices_of(state: State, channel: Str, suite: Suite) -> List<Text> {
  heard(state, channel).filter(line => line.words().get(1) == suite.name)
}

// Checks a step, which is the last of the facts, against the model.
fn check_step(before: State, edit after: State, facts: [Step], suite: Suite) {
  suspects = model_suspects(facts, suite)
  listing = suspects.map(n => "\n{n} {owner(n)}").join("")
  expect send(edit after, "SUSPECTS {suite.name}") == "OK {suspects.size}{listing}"

  earlier_suspects = model_suspects(facts[..facts.size - 1], suite)
  for squad in squad_names {
    own = suspects.filter(n => owner(n) == squad)
    var expected = notices_of(before, squad, suite)
    if own != earlier_suspects.filter(n => owner(n) == squad) {
      expected.push(
        if own.is_empty() {
          "CLEARED {suite.name}"
        } else {
          "SUSPECT {suite.name} changes={own.map(n => "{n}").join(",")}"
        }
      )
    }

    expect notices_of(after, squad, suite) == expected
  }

  contradictions = model_contradictions(facts, suite)
  reports = notices_of(after, "#unreliable", suite)
  expect Set.of(reports).size == reports.size
  expect contradictions.is_empty() or reports.any(report => contradictions.has(report))
  for report in reports[notices_of(before, "#unreliable", suite).size..] {
    expect contradictions.has(report)
  }
}

fn check_against_model(steps: [Step]) {
  var state = State.new()
  for at, step in steps {
    before = copy state
    publish(edit state, [step.line()])
    for suite in Suite.all { check_step(before, edit state, steps[..at + 1], suite) }
  }
}

fn state_from(steps: [Step]) -> State {
  var state = State.new()
  for step in steps { publish(edit state, [step.line()]) }

  state
}

// Adds every change to the steps, and shuffles them.
fn shuffled_with_changes(steps: [Step], seed: u64) -> List<Step> {
  var all = steps + numbers().map(n => Step.landed(n)), rng = random.new(seed)
  rng.shuffle(edit all)
  all
}

test "suspects and notices match the model after every step" (steps: List<Step>) {
  check_against_model(steps)
}

test "they match it when every change arrives at some point" (steps: List<Step>, seed: u64) {
  check_against_model(shuffled_with_changes(steps, seed))
}

test "the same facts give the same answers in any order, and with repeats" (
  steps: List<Step>,
  seed: u64,
) {
  var first = state_from(shuffled_with_changes(steps, seed))
  var second = state_from(shuffled_with_changes(steps + steps, ~seed))
  for query in ["FAILING", "STATUS a", "SUSPECTS a", "NEXT a", "STATUS b", "SUSPECTS b", "NEXT b"] {
    expect send(edit first, query) == send(edit second, query)
  }
}
