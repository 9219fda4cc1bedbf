// What SPEC.md promises of the channel for unreliable tests, stated about the published facts.
part of state

// Whether the test passed and failed at these changes, and each change that only one of the two
// runs had is known not to be relevant.
spec fn State.contradicts(self, test: Name, pass: ChangeNumber, failure: ChangeNumber) -> Bool {
  @knows(:ran(test, pass, :passed))
    and @knows(:ran(test, failure, :failed))
    and every number: ChangeNumber {
      if pass < number <= failure or failure < number <= pass {
        @changes.at(number) is not none and not @is_relevant(test, number)
      }
    }
}

proof fn verdict_is_right(state: State, test: Name, pass: ChangeNumber, failure: ChangeNumber) {
  require state.scopes.is_valid()
  claim state.evidence().is_contradiction(test, Flip { pass, failure })
    == (state.contradicts(test, pass, failure)
      and max(pass, failure) - min(pass, failure) <= 1 << 50)
}

// **No false reports.** Whatever a write adds to the channel is a contradiction.
pub proof fn reports_are_true(before: State, after: State, notice: Notice) {
  require after.is_consistent(), after.has_reported_rightly(before)
  require after.channels.has_new(before.channels, unreliable_channel, notice)
  claim notice is :unreliable(test, pass, failure) and after.contradicts(test, pass, failure)

  if notice is :unreliable(test, pass, failure) { verdict_is_right(after, test, pass, failure) }
}

// Whether the channel has a report of the test that names only standing results, at changes from
// `low` to `high`.
spec fn State.has_report_within(self, test: Name, low: Int, high: Int) -> Bool {
  any flip: Flip {
    flips.is_reported(@channels, test, flip)
      and @knows(:ran(test, flip.pass, :passed))
      and @knows(:ran(test, flip.failure, :failed))
      and low <= flip.pass <= high
      and low <= flip.failure <= high
  }
}

// **No contradiction is missed.** The channel has a report of it, or of one that lies within it.
// That leaves out two results that are over 2^50 changes apart, with all of those published.
pub proof fn contradictions_are_reported(
  state: State,
  test: Name,
  pass: ChangeNumber,
  failure: ChangeNumber,
) {
  require state.is_consistent(), state.contradicts(test, pass, failure)
  require max(pass, failure) - min(pass, failure) <= 1 << 50
  decreases max(pass, failure) - min(pass, failure)
  claim state.has_report_within(test, min(pass, failure), max(pass, failure))

  spec low = min(pass, failure)
  spec high = max(pass, failure)
  prove every at: ChangeNumber {
    if low < at < high and state.results.has_run(test, at) {
      state.has_report_within(test, low, high)
    }
  } by {
    if state.results.has(test, at, :passed) {
      contradictions_are_reported(state, test, at, failure)
    } else {
      contradictions_are_reported(state, test, pass, at)
    }
  }

  verdict_is_right(state, test, pass, failure)
}
