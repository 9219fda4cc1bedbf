// Every result that has been published, and the window that they leave for each test.
import server/store
import ./names { ChangeNumber, Name }
import ./window { Outcome, Window }

// What a test has done at one change.
pub data Runs { has_passed: Bool = false, has_failed: Bool = false }

data WindowIndexes { failing: store.Index<Name>, first_failure: store.Index<ChangeNumber> }

WindowIndexes is store.Indexes<Name, Window> {
  fn add_keys(edit self, test: Name, window: Window) {
    failure = window.first_failure else return
    @failing.add(test)
    @first_failure.add(failure)
  }
}

pub type Results {
  runs: store.Table<(Name, ChangeNumber), Runs, store.OnDisk> = store.Table(),
  windows: store.Table<Name, Window, store.InMemory, WindowIndexes> = store.Table(),
}

pub Results is store.Tables { may edit }

pub fn Results.new() -> Results { Results {} }

pub fn Runs.is_mixed(self) -> Bool { @has_passed and @has_failed }

fn Runs.with_outcome(self, outcome: Outcome) -> Runs {
  match outcome {
    :passed => Runs { ..self, has_passed: true }
    :failed => Runs { ..self, has_failed: true }
  }
}

pub fn Results.window(self, test: Name) -> Window { @windows.get(test) else Window {} }

pub fn Results.runs_at(self, test: Name, number: ChangeNumber) -> Runs {
  @runs.get((test, number)) else Runs {}
}

// Returns all of a test's results, in order.
pub fn Results.history(self, test: Name) -> List<(ChangeNumber, Runs)> {
  @runs.all().under(test).map(row => (row.key().1, row.value()))
}

// Returns the result at a change, which has to have one, between its neighbors in the history.
pub fn Results.history_around(
  self,
  test: Name,
  number: ChangeNumber,
) -> List<(ChangeNumber, Runs)> {
  before = @runs.all().under(test).before((test, number)).reversed().limit(1).to_list()
  from_here = @runs.all().under(test).from((test, number)).limit(2).to_list()
  (before + from_here).map(((key, runs)) => (key.1, runs))
}

// Returns a page of the failing tests, in order of name.
pub fn Results.failing_tests(self, after: Name?, limit: Int) -> List<Name> {
  @windows.all_by(it => it.failing).after(after).limit(limit).keys()
}

// Returns the failing tests whose span has this change. There are none if it arrives before the
// results, as it usually does.
pub fn Results.tests_spanning(self, number: ChangeNumber) -> List<Name> {
  candidates = @windows.all_by(it => it.first_failure).from(number).keys()
  candidates.filter(test => @window(test).is_after_last_pass(number))
}

// Returns false for a repeat.
pub fn Results.add(edit self, test: Name, number: ChangeNumber, outcome: Outcome) -> Bool {
  runs = @runs_at(test, number)
  if runs.with_outcome(outcome) == runs { return false }

  window = @window(test).with_result(number, outcome, @next_result(test, number))
  @runs.put((test, number), runs.with_outcome(outcome))
  @windows.put(test, window)
  true
}

// Returns the lowest change above `number` at which the test has a result.
fn Results.next_result(self, test: Name, number: ChangeNumber) -> ChangeNumber? {
  for row in @runs.all().under(test).after((test, number)) { return row.key().1 }
  none
}
