// Where a test's results place the change that broke it.
import ./names { ChangeNumber, Span }

pub type Outcome = passed | failed

// A test's highest-numbered pass, and its lowest-numbered failure above that. The test is failing
// if it has such a failure.
pub data Window { last_pass: ChangeNumber? = none, first_failure: ChangeNumber? = none }

pub fn Window.is_after_last_pass(self, number: ChangeNumber) -> Bool {
  number > (@last_pass else 0)
}

// Returns the changes that could have broken the test, or none if it isn't failing.
pub fn Window.span(self) -> Span? { Span { after: @last_pass, through: try @first_failure } }

// Returns the window once one more result is known. `next_result` is the lowest change above
// `number` at which the test has a result.
pub fn Window.with_result(
  self,
  number: ChangeNumber,
  outcome: Outcome,
  next_result: ChangeNumber?,
) -> Window {
  if not @is_after_last_pass(number) { return self }
  match outcome {
    // This is now the last pass, so any result above it is a failure.
    :passed => Window { last_pass: number, first_failure: next_result }
    :failed => Window { ..self, first_failure: min(number, @first_failure else number) }
  }
}
