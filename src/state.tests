// Compares the broker with a slow model that's written from the spec's words. The model keeps
// nothing but the facts, and calls none of the broker's code.
import random
import ./helpers { heard, send }
import ./protocol
import ./queries

// A small world, so that random facts often meet.
const last_change = 7

// In the wide world, each of those numbers stands for this many changes.
const stretch = 6

// Pages are short here, so that most listings take several.
const page_size = 2

type Number = Int where 1 <= it <= last_change
type Squad = web | pay | search
type Part = cart | bank | index
type Suite = a | b

type Step =
  | landed(Number, Squad, List<Part>)
  | depends(Suite, Part, Part)
  | ran(Suite, Number, has_passed: Bool)

// ## The model

data Landing { squad: Squad, parts: Set<Part> }

// A Step at any change number, a skip or a retraction.
type Event =
  | landed(Int, Landing)
  | depends(Suite, Set<Part>)
  | ran(Suite, Int, has_passed: Bool)
  | retracted(Suite, Int, has_passed: Bool)
  | skipped(Int)
  | unskipped(Int)

fn words(parts: Set<Part>) -> Text { parts.map(part => "{part.name}").join(" ") }

fn Event.line(self) -> Text {
  match self {
    :landed(n, landing) => "CHANGE {n} {landing.squad.name} {words(landing.parts)}"
    :depends(suite, parts) => "TEST {suite.name} {words(parts)}"
    :ran(suite, n, has_passed) => "{if has_passed { "PASS" } else { "FAIL" }} {suite.name} {n}"
    :retracted(suite, n, has_passed) => "RETRACT {Event.ran(suite, n, has_passed).line()}"
    :skipped(n) => "SKIP {n}"
    :unskipped(n) => "RETRACT SKIP {n}"
  }
}

type Model {
  landings: Map<Int, Landing> = Map(),
  needs: Set<(Suite, Part)> = Set(),
  runs: Set<(Suite, Int, Bool)> = Set(),
  skips: Set<Int> = Set(),
}

// Returns the reply that the event should get.
fn Model.note(edit self, event: Event) -> Str {
  match event {
    :landed(n, landing) => if @landings.get_or_insert(n, landing) != landing {
      return "ERR conflict"
    }
    :depends(suite, parts) => for part in parts { @needs.add((suite, part)) }
    :ran(suite, n, has_passed) => @runs.add((suite, n, has_passed))
    :retracted(suite, n, has_passed) => {
      if not @runs.has((suite, n, has_passed)) { return "OK none" }
      @runs.swap_remove((suite, n, has_passed))
    }
    :skipped(n) => @skips.add(n)
    :unskipped(n) => {
      if not @skips.has(n) { return "OK none" }
      @skips.swap_remove(n)
    }
  }

  "OK"
}

fn Model.numbers_run(self, suite: Suite, has_passed: Bool) -> List<Int> {
  @runs.filter(run => run.0 == suite and run.2 == has_passed).map(run => run.1)
}

fn Model.is_relevant(self, suite: Suite, n: Int) -> Bool {
  landing = @landings.get(n) else return false
  is_declared = Part.all.any(part => @needs.has((suite, part)))
  not is_declared or landing.parts.any(part => @needs.has((suite, part)))
}

fn Model.last_pass(self, suite: Suite) -> Int { @numbers_run(suite, true).max() else 0 }

fn Model.first_failure(self, suite: Suite) -> Int? {
  @numbers_run(suite, false).filter(n => n > @last_pass(suite)).min()
}

fn between(after: Int, through: Int) -> List<Int> {
  List.filled_by(through - after, i => after + 1 + i)
}

fn Model.range(self, suite: Suite) -> List<Int> {
  between(@last_pass(suite), @first_failure(suite) else return [])
}

fn Model.suspects(self, suite: Suite) -> List<Int> {
  @range(suite).filter(n => @is_relevant(suite, n))
}

fn Model.share(self, suite: Suite, squad: Squad) -> List<Int> {
  @suspects(suite).filter(n => @landings[n].squad == squad)
}

// Whether a result at this change would leave fewer suspects, whichever it was.
fn Model.narrows(self, suite: Suite, n: Int) -> Bool {
  [true, false].all(has_passed => {
    var after = copy self
    after.runs.add((suite, n, has_passed))
    after.suspects(suite).size < @suspects(suite).size
  })
}

fn Model.next(self, suite: Suite) -> Int? {
  suspects = @suspects(suite)
  middle = try suspects.first_items(suspects.size / 2).last()
  if not @skips.has(middle) { return middle }
  buildable = @range(suite).filter(n => @landings.has(n) and not @skips.has(n))
  buildable.sorted_by(n => ((n - middle).abs(), -n)).first_where(n => @narrows(suite, n))
}

fn Model.status(self, suite: Suite) -> Text {
  pass = if @last_pass(suite) > 0 { "{@last_pass(suite)}" } else { "none" }
  failure = @first_failure(suite) else {
    return if pass == "none" { "OK untested" } else { "OK passing pass={pass}" }
  }

  missing = @range(suite).count(n => not @landings.has(n))
  "OK failing pass={pass} fail={failure} suspects={@suspects(suite).size} missing={missing}"
}

fn notice_for(suite: Suite, share: [Int]) -> Text {
  if share.is_empty() { return "CLEARED {suite.name}" }
  more = if share.size > 10 { " more={share.size - 10}" } else { "" }
  "SUSPECT {suite.name} changes={share.first_items(10).map(n => "{n}").join(",")}{more}"
}

fn Model.is_culprit(self, suite: Suite, n: Int) -> Bool {
  @suspects(suite) == [n] and @last_pass(suite) > 0 and @range(suite).all(at => @landings.has(at))
}

fn Model.broke(self, n: Int) -> Int { Suite.all.count(suite => @is_culprit(suite, n)) }

// Returns the squad's changes that are a suspect of any test, lowest first.
fn Model.blamed(self, squad: Squad) -> List<Int> {
  Set.of(Suite.all.flat_map(suite => @share(suite, squad))).keys().sorted()
}

fn briefly(numbers: [Int]) -> Text {
  var items = numbers.last_items(10).reversed().map(n => "{n}")
  if numbers.size > 10 { items.push("more") }
  if items.is_empty() { "none" } else { items.join(",") }
}

fn Model.brief(self, squad: Squad) -> Text {
  suspects = @blamed(squad)
  "BRIEF suspects={briefly(suspects)} culprits={briefly(suspects.filter(n => @broke(n) > 0))}"
}

// Returns each pass and failure that have no relevant or missing change between them.
fn Model.contradictions(self, suite: Suite) -> List<(Int, Int)> {
  var found = List<(Int, Int)>()
  for pass in @numbers_run(suite, true) {
    for failure in @numbers_run(suite, false) {
      changes = between(min(pass, failure), max(pass, failure))
      if changes.all(n => @landings.has(n) and not @is_relevant(suite, n)) {
        found.push((pass, failure))
      }
    }
  }

  found
}

// Whether the test has no other result at these changes, or between them.
fn Model.are_neighbors(self, suite: Suite, pass: Int, failure: Int) -> Bool {
  @runs.count(run => run.0 == suite and min(pass, failure) <= run.1 <= max(pass, failure)) == 2
}

// ## The comparison

fn ask(state: State, line: Str) -> Text {
  :query(query) = protocol.parse(line) else panic("that isn't a query")
  queries.answer(state, query, page_size)
}

// Reads a listing as a client would, asking each time for what's after the last line's first word.
fn check_pages(state: State, request: Str, lines: [Text]) {
  var cursor = ""
  for page in lines.chunks(page_size) {
    expect ask(state, "{request} {cursor}") == "OK {page.size}\n{page.join("\n")}"
    cursor = page[page.size - 1].cut(' ').0
  }

  expect ask(state, "{request} {cursor}") == "OK 0"
}

fn check_replies(state: State, model: Model, suite: Suite) {
  suspects = model.suspects(suite)
  lines = suspects.map(n => "{n} {model.landings[n].squad.name}")
  check_pages(state, "SUSPECTS {suite.name}", lines)
  expect ask(state, "STATUS {suite.name}") == model.status(suite)

  next = ask(state, "NEXT {suite.name}").trim_prefix("OK ").to_int()
  expect next == model.next(suite)
  if suspects.any(n => model.skips.has(n)) { return }
  expect (next is none) == (suspects.size < 2)
  if next is some(number) {
    expect suspects.has(number)
    expect (2 * suspects.count(n => n <= number) - suspects.size).abs() <= 1
  }
}

fn check_listings(state: State, model: Model) {
  suspects = Suite.all.map(suite => model.suspects(suite))
  var culprits = List<Text>()
  for n in 1..=(model.landings.keys().max() else 0) + 1 {
    var reasons = List<Text>()
    for i, suite in Suite.all {
      if not suspects[i].has(n) { continue }
      reasons.push("{suite.name} {if model.is_culprit(suite, n) { "culprit" } else { "suspect" }}")
    }

    check_pages(state, "WHY {n}", reasons)
    if not reasons.is_empty() and model.broke(n) > 0 {
      culprits.push("{n} {model.landings[n].squad.name} broke={model.broke(n)}")
    }
  }

  check_pages(state, "CULPRITS", culprits)
  for squad in Squad.all {
    lines = model.blamed(squad).map(n => {
      "{n} tests={suspects.count(each => each.has(n))} broke={model.broke(n)}"
    })

    check_pages(state, "BLAME {squad.name}", lines)
  }
}

fn notices_of(state: State, channel: Str, suite: Suite) -> List<Text> {
  heard(state, channel).filter(line => line.words().get(1) == suite.name)
}

// The broker and the model, after the same events.
type Pair { state: State = State.new(), model: Model = Model {} }

fn check_notices(before: Pair, after: Pair, suite: Suite) {
  for squad in Squad.all {
    var expected = notices_of(before.state, squad.name, suite)
    notice = notice_for(suite, after.model.share(suite, squad))
    if notice != notice_for(suite, before.model.share(suite, squad)) { expected.push(notice) }
    expect notices_of(after.state, squad.name, suite) == expected
  }
}

fn check_briefs(before: Pair, after: Pair, squad: Squad) {
  var expected = heard(before.state, "#brief:{squad.name}")
  brief = after.model.brief(squad)
  if brief != before.model.brief(squad) { expected.push(brief) }
  expect heard(after.state, "#brief:{squad.name}") == expected
}

fn report_for(suite: Suite, pair: (Int, Int)) -> Text {
  "UNRELIABLE {suite.name} pass={pair.0} fail={pair.1}"
}

fn Model.due_reports(self, suite: Suite) -> List<Text> {
  @contradictions(suite)
    .filter(((pass, failure)) => @are_neighbors(suite, pass, failure))
    .map(pair => report_for(suite, pair))
}

// A report is posted each time that it becomes due, and then it stays.
fn check_reports(before: Pair, after: Pair, suite: Suite) {
  earlier = notices_of(before.state, "#unreliable", suite)
  reports = notices_of(after.state, "#unreliable", suite)
  already_due = before.model.due_reports(suite)
  newly_due = after.model.due_reports(suite).filter(report => not already_due.has(report))
  expect reports[..earlier.size] == earlier
  expect reports[earlier.size..].sorted() == newly_due.sorted()

  // Naming only neighbors lets no unreliable test off.
  contradictions = after.model.contradictions(suite)
  expect contradictions.is_empty()
    or contradictions.any(pair => reports.has(report_for(suite, pair)))
}

fn check_against_model(events: [Event], start: Pair = Pair {}) {
  var now = copy start
  for event in events {
    before = copy now
    expect send(edit now.state, event.line()) == now.model.note(event)
    for suite in Suite.all {
      check_replies(now.state, now.model, suite)
      check_notices(before, now, suite)
      check_reports(before, now, suite)
    }

    for squad in Squad.all { check_briefs(before, now, squad) }
    check_listings(now.state, now.model)

    failing = Suite.all.filter(suite => now.model.first_failure(suite) is not none)
    check_pages(now.state, "FAILING", failing.map(suite => "{suite.name}"))
  }
}

// ## Drawing events

fn Step.event(self) -> Event {
  match self {
    :landed(n, squad, parts) => :landed(n, Landing { squad, parts: Set.of(parts) })
    :depends(suite, first, second) => :depends(suite, Set.of([first, second]))
    :ran(suite, n, has_passed) => :ran(suite, n, has_passed)
  }
}

// One squad owns most of the changes, so that it often has more than a notice lists.
fn draw_landing(edit rng: random.Rng) -> Landing {
  var parts = Set<Part>()
  for part in Part.all {
    if rng.below(5) < 2 { parts.add(part) }
  }

  Landing { squad: [Squad.web, :web, :web, :web, :pay, :search][rng.below(6)], parts }
}

// Returns the steps in a world that's `width` times as wide, where every change arrives and none
// conflicts, in a random order.
fn with_every_change(steps: [Step], width: Int, seed: u64) -> List<Event> {
  var rng = random.new(seed), landings = List<Landing>()
  for _ in 0..last_change * width { landings.push(draw_landing(edit rng)) }

  var events = List.filled_by(landings.size, i => Event.landed(i + 1, landings[i]))
  for step in steps {
    events.push(match step {
      :landed(n, _, _) => :landed(n, landings[n - 1])
      :depends(_, _, _) => step.event()
      :ran(suite, n, has_passed) => :ran(suite, n * width - rng.below(width), has_passed)
    })
  }

  rng.shuffle(edit events)
  events
}

// Mixes in retractions of results that came earlier, and of their opposites. It also sends some of
// both again, so that results come back and changes get both outcomes.
fn with_retractions(events: [Event], seed: u64) -> List<Event> {
  var rng = random.new(~seed), mixed = List<Event>(), sent = List<(Suite, Int, Bool)>()
  for event in events {
    mixed.push(event)
    if event is :ran(suite, n, has_passed) { sent.push((suite, n, has_passed)) }
    while rng.below(5) < 2 {
      (suite, n, has_passed) = rng.choice(sent) else break
      outcome = has_passed == (rng.below(3) > 0)
      mixed.push(
        if rng.below(3) > 0 { :retracted(suite, n, outcome) } else { :ran(suite, n, outcome) }
      )
    }
  }

  mixed
}

// Mixes in skips of the changes up to `last`, about half of which end up standing, and retractions
// of them.
fn with_skips(events: [Event], last: Int, seed: u64) -> List<Event> {
  var rng = random.new(seed ^ 1), mixed = List<Event>()
  for event in events {
    mixed.push(event)
    while rng.below(2) == 0 {
      n = 1 + rng.below(last)
      mixed.push(if rng.below(4) > 0 { :skipped(n) } else { :unskipped(n) })
    }
  }

  mixed
}

fn expect_same_answers(first: State, second: State) {
  var one = copy first, other = copy second
  var requests = List.filled_by(last_change * stretch, i => "WHY {i + 1}")
  requests.extend(["FAILING", "CULPRITS"])
  for squad in Squad.all { requests.push("BLAME {squad.name}") }
  for suite in Suite.all {
    for command in ["STATUS", "SUSPECTS", "NEXT"] { requests.push("{command} {suite.name}") }
  }

  for request in requests { expect send(edit one, request) == send(edit other, request) }
}

fn state_from(events: [Event]) -> State {
  var state = State.new()
  for event in events { expect send(edit state, event.line()) == "OK" }

  state
}

test "replies and notices match the model after every step" (steps: List<Step>) {
  check_against_model(steps.map(step => step.event()))
}

test "replies and notices match the model when every change arrives at some point" (
  steps: List<Step>,
  seed: u64,
) {
  check_against_model(with_every_change(steps, 1, seed))
}

test "replies and notices match the model when a squad has more suspects than a notice lists" (
  steps: List<Step>,
  seed: u64,
) {
  set_time_limit(120s)
  failures = Suite.all.map(suite => Event.ran(suite, last_change * stretch, false))
  check_against_model(failures + with_every_change(steps, stretch, seed))
}

test "the same facts give the same answers in any order, and with repeats" (
  steps: List<Step>,
  seed: u64,
) {
  events = with_every_change(steps, each(1, stretch), seed)
  var repeated = events + events, rng = random.new(~seed)
  rng.shuffle(edit repeated)
  expect_same_answers(state_from(events), state_from(repeated))
}

test "replies and notices match the model when results are retracted" (
  steps: List<Step>,
  seed: u64,
) {
  set_time_limit(120s)
  events = if each(false, true) {
    steps.map(step => step.event())
  } else {
    with_every_change(steps, 1, seed)
  }

  check_against_model(with_retractions(events, seed))
}

test "after any retractions, the answers are those of a broker that got only what stands" (
  steps: List<Step>,
  seed: u64,
) {
  events = with_retractions(with_every_change(steps, each(1, stretch), seed), seed)
  var now = Pair {}
  for event in events {
    expect send(edit now.state, event.line()) == now.model.note(event)
  }

  others = events.filter(event => event is :landed(_, _) | :depends(_, _))
  standing = now.model.runs.map(run => Event.ran(run.0, run.1, run.2))
  expect_same_answers(now.state, state_from(others + standing))
}

test "replies and notices match the model when changes are skipped" (steps: List<Step>, seed: u64) {
  set_time_limit(120s)
  failures = Suite.all.map(suite => Event.ran(suite, last_change * 2, false))
  events = with_retractions(failures + with_every_change(steps, 2, seed), seed)
  check_against_model(with_skips(events, last_change * 2, seed))
}

test "the same standing facts and skips give the same answers, in any order" (
  steps: List<Step>,
  seed: u64,
) {
  last = last_change * stretch
  failures = Suite.all.map(suite => Event.ran(suite, last, false))
  facts = failures + with_every_change(steps, stretch, seed)
  var now = Pair {}
  for event in with_skips(facts, last, seed) {
    expect send(edit now.state, event.line()) == now.model.note(event)
  }

  var standing = facts + now.model.skips.map(n => Event.skipped(n)), rng = random.new(~seed)
  rng.shuffle(edit standing)
  expect_same_answers(now.state, state_from(standing))
}

// Flips wait longest when the components come first and the changes last.
test "replies and notices match the model when results are retracted before their changes arrive" (
  runs: List<(Number, Bool)>,
  seed: u64,
) {
  results = runs.map(((n, has_passed)) => Event.ran(:a, n, has_passed))
  changes = with_every_change([], 1, seed)
  scope = Event.depends(:a, Set.of([Part.cart]))
  check_against_model(with_retractions([scope] + results + changes, seed))
}

// Returns what a release with no briefs would have saved.
fn State.without_briefs(self) -> State {
  var earlier = State {
    changes: copy @changes,
    scopes: copy @scopes,
    results: copy @results,
    squads: copy @squads,
    flips: copy @flips,
  }

  for channel in ["web", "pay", "search", "#unreliable"] {
    for notice in @channels.after(channel, 0, Int.max_value()) {
      earlier.channels.post(channel, notice)
    }
  }

  earlier
}

test "data from before there were briefs is caught up, and then matches the model" (
  steps: List<Step>,
  seed: u64,
) {
  set_time_limit(120s)
  events = with_retractions(with_every_change(steps, each(1, 2), seed), seed)
  cut = Int(seed % u64(events.size + 1))
  var now = Pair {}
  for event in events[..cut] {
    expect send(edit now.state, event.line()) == now.model.note(event)
  }

  now.state = now.state.without_briefs()
  for test in now.state.tests_to_enter() { now.state.enter_old_test(test) }
  for squad in now.state.squads_to_brief() { now.state.brief_old_squad(squad) }

  expect now.state.tests_to_enter() == [] and now.state.squads_to_brief() == []
  for squad in Squad.all { check_briefs(Pair {}, now, squad) }
  check_listings(now.state, now.model)
  check_against_model(events[cut..], now)
}
