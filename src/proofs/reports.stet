// What SPEC.md promises of the channel for unreliable tests, stated about the published facts.
part of state

// Whether the test passed and failed at these changes, and each change that only one of the two
// runs had is known not to be relevant.
spec fn State.contradicts(self, test: Name, pass: ChangeNumber, failure: ChangeNumber) -> Bool {
  @knows(:ran(test, pass, :passed))
    and @knows(:ran(test, failure, :failed))
    and every number: ChangeNumber {
      if pass < number <= failure or failure < number <= pass {
        @changes.at(number) is not none and not @is_relevant(test, number)
      }
    }
}

proof fn verdict_is_right(state: State, test: Name, pass: ChangeNumber, failure: ChangeNumber) {
  require state.scopes.is_valid()
  claim state.evidence().is_contradiction(test, Flip { pass, failure })
    == (state.contradicts(test, pass, failure)
      and max(pass, failure) - min(pass, failure) <= 1 << 50)

  prove every number: ChangeNumber {
    if state.changes.at(number) is some(change) {
      state.scopes.of(test).meets(change.components) == state.is_relevant(test, number)
    }
  } by {
    scope_decides_relevance(state, test, number)
  }
}

// **No false reports.** Whatever a write adds to the channel is a contradiction.
pub proof fn reports_are_true(before: State, after: State, notice: Notice) {
  require after.is_consistent(), after.has_reported_rightly(before)
  require after.channels.has_new(before.channels, unreliable_channel, notice)
  claim notice is :unreliable(test, pass, failure) and after.contradicts(test, pass, failure)

  if notice is :unreliable(test, pass, failure) { verdict_is_right(after, test, pass, failure) }
}
