// Every result that stands, and the window that they leave for each test.
import server/store
import ./names { ChangeNumber, Name, Span }
import ./span_index { KeyRange, SpanKey }
import ./window { Outcome, Window }

// What a test has done at one change.
pub type Runs = only_passed | only_failed | mixed

data WindowIndexes {
  failing: store.Index<Name>,
  lower: store.Index<SpanKey>,
  upper: store.Index<SpanKey>,
}

WindowIndexes is store.Indexes<Name, Window> {
  fn add_keys(edit self, test: Name, window: Window) {
    span = window.span() else return
    @failing.add(test)
    @lower.add(span_index.key_of(span, :lower))
    @upper.add(span_index.key_of(span, :upper))
  }
}

pub type Results {
  runs: store.Table<(Name, ChangeNumber), Runs, store.OnDisk> = store.Table(),
  windows: store.Table<Name, Window, store.InMemory, WindowIndexes> = store.Table(),
}

pub Results is store.Tables { may edit }

pub fn Results.new() -> Results { Results {} }

table with_outcome(runs: Runs?, outcome: Outcome) -> Runs {
  none or some(:only_passed) | :passed => :only_passed
  none or some(:only_failed) | :failed => :only_failed
  _                          | _       => :mixed
}

table without_outcome(runs: Runs?, outcome: Outcome) -> Runs? {
  some(:only_passed) or some(:mixed) | :failed => some(:only_passed)
  some(:only_failed) or some(:mixed) | :passed => some(:only_failed)
  _                                  | _       => none
}

pub fn Results.window(self, test: Name) -> Window { @windows.get(test) else Window {} }

pub fn Results.runs_at(self, test: Name, number: ChangeNumber) -> Runs? {
  @runs.get((test, number))
}

// Returns all of a test's results, in order.
pub fn Results.history(self, test: Name) -> List<(ChangeNumber, Runs)> {
  claim @is_stretch(test, result)
  claim every at: ChangeNumber {
    if @has_run(test, at) { reaches(result, at) }
  }

  @history_from(test, 1, Int.max_value())
}

// Returns a change's neighbors in the history, with its own result between them if it has one.
pub fn Results.history_around(
  self,
  test: Name,
  number: ChangeNumber,
) -> List<(ChangeNumber, Runs)> {
  claim @is_stretch(test, result)
  claim if @has_run(test, number) { reaches(result, number) }
  claim every at: ChangeNumber {
    if @has_run(test, at) {
      result.size > 0
        and (if at < number { result[0].0 < number })
        and if at > number { result[result.size - 1].0 > number }
    }
  }

  var history = if @previous_result(test, number) is some(previous) {
    @history_from(test, previous, 3)
  } else {
    @history_from(test, number, 2)
  }

  history.truncate(history.count(((at, _)) => at <= number) + 1)
  history
}

// Returns the test's results from `first` on, stopping at `limit` of them.
fn Results.history_from(
  self,
  test: Name,
  first: ChangeNumber,
  limit: Int,
) -> List<(ChangeNumber, Runs)> {
  claim @is_stretch(test, result)
  claim result.size <= max(limit, 0) and every (number, _) in result { number >= first }
  claim every at: ChangeNumber {
    if at >= first and @has_run(test, at) {
      reaches(result, at) or (result.size >= limit and every (number, _) in result { number < at })
    }
  }

  var history = List<(ChangeNumber, Runs)>()
  for row in @runs.all().under(test).from((test, first)).limit(limit) {
    invariant @is_stretch(test, history)
    invariant every at: ChangeNumber {
      if at >= first and @has_run(test, at) {
        if _rest.rows_left().has((test, at)) {
          history.size == 0 or history[history.size - 1].0 < at
        } else {
          reaches(history, at)
        }
      }
    }

    invariant every (number, _) in history { number >= first }

    history.push((row.key().1, row.value()))
  }

  history
}

// Returns a page of the failing tests, in order of name.
pub fn Results.failing_tests(self, after: Name?, limit: Int) -> List<Name> {
  @windows.all_by(it => it.failing).after(after).limit(limit).keys()
}

// Returns a page of those that `is_wanted` is true of, given each one's span.
pub fn Results.failing_tests_where(
  self,
  after: Name?,
  limit: Int,
  is_wanted: fn(Name, Span) -> Bool,
) -> List<Name> {
  var found = List<Name>()
  for row in @windows.all_by(it => it.failing).after(after) {
    if found.size >= limit { break }
    if row.value().span() is some(span) and is_wanted(row.key(), span) { found.push(row.key()) }
  }

  found
}

// Returns the failing tests whose span has this change. There are none if it arrives before the
// results, as it usually does.
pub fn Results.tests_spanning(self, number: ChangeNumber) -> Set<Name> {
  claim every test: Name {
    result.has(test)
      == (@window(test).span() is some(span) and (span.after else 0) < number <= span.through)
  }

  var tests = Set<Name>()
  ranges = span_index.ranges_for(number)
  for done, range in ranges {
    invariant every test: Name {
      tests.has(test)
        == (@window(test).span() is some(span) and ranges[..done].any(each => each.finds(span)))
    }

    tests.extend(@tests_in(range))
  }

  tests
}

fn Results.tests_in(self, range: KeyRange) -> List<Name> {
  claim every test: Name {
    result.has(test) == (@window(test).span() is some(span) and range.finds(span))
  }

  last = (range.pivot, range.bound)
  match range.end {
    :lower => @windows.all_by(it => it.lower).under(range.pivot).through(last).keys()
    :upper => @windows.all_by(it => it.upper).under(range.pivot).through(last).keys()
  }
}

// Calls `visit` once on each failing test whose span overlaps this one, which can't be empty.
pub fn Results.scan_overlapping(self, span: Span, visit: fn(Name, Span)) {
  visit_spans(@windows.all_by(it => it.lower).after(span.after else 0).through(span.through), visit)
  for range in span_index.ranges_around(span) {
    walk = match range.end {
      :lower => @windows.all_by(it => it.lower)
      :upper => @windows.all_by(it => it.upper)
    }

    visit_spans(walk.under(range.pivot).through((range.pivot, range.bound)), visit)
  }
}

fn visit_spans(
  take walk: store.Iter<Name, Window, store.InMemory, store.ByIndex<SpanKey>>,
  visit: fn(Name, Span),
) {
  for row in take walk {
    visit(row.key(), row.value().span() else panic("it's indexed by its span"))
  }
}

// Returns false for a repeat.
pub fn Results.add(edit self, test: Name, number: ChangeNumber, outcome: Outcome) -> Bool {
  // The result is recorded, and no other is added or lost.
  claim every other: Name, at: ChangeNumber, kind: Outcome {
    @has(other, at, kind)
      == ((old self).has(other, at, kind) or (other == test and at == number and kind == outcome))
  }

  claim every other: Name, at: ChangeNumber {
    if other != test or at != number or not result {
      @recorded(other, at) == (old self).recorded(other, at)
    }
  }

  // **Windows.** Each test's window is still its last pass and its first failure after that.
  claim every other: Name {
    if (old self).has_right_window(other) { @has_right_window(other) }
  }

  claim every other: Name {
    if other != test or not result { @window(other) == (old self).window(other) }
  }

  runs = @runs_at(test, number)
  if with_outcome(runs, outcome) == runs { return false }

  window = @window(test).with_result(number, outcome, @next_result(test, number))
  @runs.put((test, number), with_outcome(runs, outcome))
  @windows.put(test, window)
  true
}

// Returns false if there's no such result.
pub fn Results.remove(edit self, test: Name, number: ChangeNumber, outcome: Outcome) -> Bool {
  claim result == (old self).has(test, number, outcome)
  claim if not result { identical(self, old self) }

  // The result is removed, and no other is added or lost.
  claim every other: Name, at: ChangeNumber, kind: Outcome {
    @has(other, at, kind)
      == ((old self).has(other, at, kind)
        and not (other == test and at == number and kind == outcome))
  }

  claim every other: Name, at: ChangeNumber {
    if other != test or at != number { @recorded(other, at) == (old self).recorded(other, at) }
  }

  claim every other: Name {
    if (old self).has_right_window(other) { @has_right_window(other) }
  }

  claim every other: Name { other == test or @window(other) == (old self).window(other) }

  runs = @runs_at(test, number)
  remaining = without_outcome(runs, outcome)
  if remaining == runs { return false }
  if remaining is some(other) {
    @runs.put((test, number), other)
  } else {
    @runs.remove((test, number))
  }

  var last_pass = @window(test).last_pass
  if outcome is :passed and last_pass == number { last_pass = @previous_pass(test, number) }

  // Any result above the last pass is a failure.
  @windows.put(test, Window { last_pass, first_failure: @next_result(test, last_pass) })
  true
}

// Returns the lowest change at which the test has a result, above `number` if that's given.
fn Results.next_result(self, test: Name, number: ChangeNumber?) -> ChangeNumber? {
  claim if result is some(next) {
    next > (number else 0) and @runs.row((test, next)) is not none
  }

  claim every at: ChangeNumber {
    if at > (number else 0) and @runs.row((test, at)) is not none {
      result is some(next) and next <= at
    }
  }

  after = number.map(at => (test, at))
  for row in @runs.all().under(test).after(after) { return row.key().1 }
  none
}

// Returns the highest change below `number` at which the test has a result.
pub fn Results.previous_result(self, test: Name, number: ChangeNumber) -> ChangeNumber? {
  claim if result is some(previous) { previous < number and @has_run(test, previous) }
  claim every at: ChangeNumber {
    if at < number and @has_run(test, at) { result is some(previous) and at <= previous }
  }

  for row in @runs.all().under(test).before((test, number)).reversed().limit(1) {
    return row.key().1
  }

  none
}

// Returns the highest change below `number` at which the test passed. It reads each failure
// between.
fn Results.previous_pass(self, test: Name, number: ChangeNumber) -> ChangeNumber? {
  claim if result is some(pass) { pass < number and @has(test, pass, :passed) }
  claim every at: ChangeNumber {
    if at < number and @has(test, at, :passed) { result is some(pass) and at <= pass }
  }

  for row in @runs.all().under(test).before((test, number)).reversed() {
    invariant every at: ChangeNumber {
      if at < number and @has(test, at, :passed) { _rest.rows_left().has((test, at)) }
    }

    if row.value() is not :only_failed { return row.key().1 }
  }

  none
}

// ## What the claims mean

pub spec fn Results.has(self, test: Name, number: ChangeNumber, outcome: Outcome) -> Bool {
  runs = @runs.row((test, number)) else return false
  match outcome {
    :passed => runs is :only_passed | :mixed
    :failed => runs is :only_failed | :mixed
  }
}

pub spec fn Results.recorded(self, test: Name, number: ChangeNumber) -> Runs? {
  @runs.row((test, number))
}

pub spec fn Results.has_run(self, test: Name, number: ChangeNumber) -> Bool {
  @recorded(test, number) is not none
}

pub spec fn Results.has_none_between(
  self,
  test: Name,
  low: ChangeNumber,
  high: ChangeNumber,
) -> Bool {
  every at: ChangeNumber {
    if low < at < high { not @has_run(test, at) }
  }
}

// Whether these are some of the test's results, in order, with none skipped between them.
pub spec fn Results.is_stretch(self, test: Name, history: [(ChangeNumber, Runs)]) -> Bool {
  (every (number, runs) in history { @recorded(test, number) == runs })
    and (every i in 0..history.size, j in i + 1..history.size { history[i].0 < history[j].0 })
    and every i in 1..history.size { @has_none_between(test, history[i - 1].0, history[i].0) }
}

pub spec fn reaches(history: [(ChangeNumber, Runs)], number: ChangeNumber) -> Bool {
  history.size > 0 and history[0].0 <= number <= history[history.size - 1].0
}

pub spec fn Results.has_right_window(self, test: Name) -> Bool {
  window = @windows.row(test) else Window {}
  floor = window.last_pass else 0
  (if window.last_pass is some(pass) { @has(test, pass, :passed) })
    and (if window.first_failure is some(failure) {
      failure > floor and @has(test, failure, :failed)
    })
    and every at: ChangeNumber {
      (if @has(test, at, :passed) { at <= floor })
        and if @has(test, at, :failed) and at > floor {
          window.first_failure is some(failure) and failure <= at
        }
    }
}

pub proof fn windows_start_right(test: Name) { claim Results.new().has_right_window(test) }

// **Any order.** A window depends on which results there are, and not on how they arrived.
pub proof fn same_results_give_same_window(first: Results, second: Results, test: Name) {
  require first.has_right_window(test), second.has_right_window(test)
  require every at: ChangeNumber, kind: Outcome {
    first.has(test, at, kind) == second.has(test, at, kind)
  }

  claim first.window(test) == second.window(test)
}
