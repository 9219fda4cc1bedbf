// The promises of SPEC.md, stated about the published facts and not the windows that summarize
// them. They hold of every State that's consistent. A new one is, and every write keeps it so.
part of state

pub proof fn starts_consistent() { claim State.new().is_consistent() }

// A change is relevant if it touched one of the test's components, or the test has none yet.
spec fn State.is_relevant(self, test: Name, number: ChangeNumber) -> Bool {
  (every component: Name { not @knows(:needed(test, component)) }) or any component: Name {
    @knows(:needed(test, component)) and @knows(:touched(number, component))
  }
}

proof fn scope_decides_relevance(state: State, test: Name, number: ChangeNumber) {
  require state.scopes.is_valid()
  claim if state.changes.at(number) is some(change) {
    state.scopes.of(test).meets(change.components) == state.is_relevant(test, number)
  }
}

spec fn State.is_after_every_pass(self, test: Name, number: ChangeNumber) -> Bool {
  every pass: ChangeNumber {
    if @results.has(test, pass, :passed) { pass < number }
  }
}

spec fn State.is_open_failure(self, test: Name, number: ChangeNumber) -> Bool {
  @results.has(test, number, :failed) and @is_after_every_pass(test, number)
}

// The suspects are exactly the relevant changes after the last pass, up to and including the first
// failure.
pub proof fn suspects_are_exact(state: State, test: Name, number: ChangeNumber, squad: Name) {
  require state.is_consistent()

  spec is_failing = any failure: ChangeNumber { state.is_open_failure(test, failure) }
  spec failed_earlier = any failure: ChangeNumber {
    state.is_open_failure(test, failure) and failure < number
  }

  claim state.is_suspect(test, number, squad)
    == (state.knows(:owned(number, squad))
      and state.is_relevant(test, number)
      and state.is_after_every_pass(test, number)
      and is_failing
      and not failed_earlier)

  scope_decides_relevance(state, test, number)
}

// Whether the test has only passes before this change, and only failures from it on. The *breaker*
// is the change that really broke it, which the broker may not yet be able to name as the culprit.
spec fn State.results_point_to(self, test: Name, breaker: ChangeNumber) -> Bool {
  every at: ChangeNumber {
    not @results.has(test, at, if at < breaker { :failed } else { :passed })
  }
}

// If one change really broke a test, no run of results lets its squad off.
pub proof fn the_breaker_is_never_cleared(
  state: State,
  test: Name,
  breaker: ChangeNumber,
  squad: Name,
  failure: ChangeNumber,
) {
  require state.is_consistent()
  require state.knows(:owned(breaker, squad)), state.is_relevant(test, breaker)
  require state.results.has(test, failure, :failed), state.results_point_to(test, breaker)
  claim state.squads.is_suspected(test, squad)

  scope_decides_relevance(state, test, breaker)
}

proof fn a_new_suspect_keeps_its_share_right(
  before: State,
  after: State,
  test: Name,
  number: ChangeNumber,
  squad: Name,
) {
  require before.has_right_share(test, squad), not before.is_suspect(test, number, squad)
  require after.squads.has_added(before.squads, test, Suspect { number, squad })
  require every at: ChangeNumber {
    after.is_suspect(test, at, squad) == (before.is_suspect(test, at, squad) or at == number)
  }

  claim after.has_right_share(test, squad)
}

proof fn the_same_suspects_keep_their_share_right(
  before: State,
  after: State,
  test: Name,
  squad: Name,
) {
  require before.has_right_share(test, squad)
  require after.squads.share(test, squad) == before.squads.share(test, squad)
  require every at: ChangeNumber {
    after.is_suspect(test, at, squad) == before.is_suspect(test, at, squad)
  }

  claim after.has_right_share(test, squad)
}

// **Only the suspected hear.** A squad is only told of a failure while it has a suspect, and is
// only cleared when it had one and has none left.
pub proof fn notices_are_true(before: State, after: State, squad: Name, notice: Notice) {
  require before.is_consistent(), after.is_consistent(), after.has_announced(before)
  require after.channels.has_new(before.channels, squad, notice)
  claim match notice {
    :suspect(test, share) =>
      after.has_suspect(test, squad) and after.is_summed_up_by(share, test, squad)
    :cleared(test) => before.has_suspect(test, squad) and not after.has_suspect(test, squad)
    :unreliable(_, _, _) | :brief(_) => false
  }
}

// **Nobody is left misinformed.** A squad's last notice about a test says SUSPECT just if it has a
// suspect. Otherwise it says CLEARED, or there has never been one.
pub proof fn the_last_notice_is_true(state: State, test: Name, squad: Name) {
  require state.is_consistent()

  spec last = state.channels.last_word(squad, test)
  claim if state.has_suspect(test, squad) {
    last is some(:suspect(_, share)) and state.is_summed_up_by(share, test, squad)
  } else {
    last is none or last == :cleared(test)
  }
}
