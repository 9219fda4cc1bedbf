// The promises of SPEC.md, stated about the published facts and not the windows that summarize
// them. They hold of every State that's consistent, and State.publish keeps it so.
part of state

pub proof fn starts_consistent() { claim State.new().is_consistent() }

spec fn State.is_relevant(self, test: Name, number: ChangeNumber, squad: Name) -> Bool {
  change = @changes.at(number) else return false
  change.squad == squad and @scopes.of(test).meets(change.components)
}

spec fn State.is_after_every_pass(self, test: Name, number: ChangeNumber) -> Bool {
  every pass: ChangeNumber {
    if @results.has(test, pass, :passed) { pass < number }
  }
}

spec fn State.is_open_failure(self, test: Name, number: ChangeNumber) -> Bool {
  @results.has(test, number, :failed) and @is_after_every_pass(test, number)
}

// The suspects are exactly the relevant changes after the last pass, up to and including the first
// failure.
pub proof fn suspects_are_exact(state: State, test: Name, number: ChangeNumber, squad: Name) {
  require state.is_consistent()

  spec is_failing = any failure: ChangeNumber { state.is_open_failure(test, failure) }
  spec failed_earlier = any failure: ChangeNumber {
    state.is_open_failure(test, failure) and failure < number
  }

  claim state.is_suspect(test, number, squad)
    == (state.is_relevant(test, number, squad)
      and state.is_after_every_pass(test, number)
      and is_failing
      and not failed_earlier)
}

// If one change really broke a test, no run of results lets its squad off.
pub proof fn the_culprit_is_never_cleared(
  state: State,
  test: Name,
  culprit: ChangeNumber,
  squad: Name,
  failure: ChangeNumber,
) {
  require state.is_consistent(), state.is_relevant(test, culprit, squad)
  require state.results.has(test, failure, :failed)
  require every at: ChangeNumber {
    not state.results.has(test, at, if at < culprit { :failed } else { :passed })
  }

  claim state.squads.is_suspected(test, squad)
}

// The same facts leave the same suspects, however they arrived.
pub proof fn order_is_ignored(
  first: State,
  second: State,
  test: Name,
  number: ChangeNumber,
  squad: Name,
) {
  require first.is_consistent(), second.is_consistent()
  require first.is_relevant(test, number, squad) == second.is_relevant(test, number, squad)
  require every at: ChangeNumber, outcome: Outcome {
    first.results.has(test, at, outcome) == second.results.has(test, at, outcome)
  }

  claim first.is_suspect(test, number, squad) == second.is_suspect(test, number, squad)
}
