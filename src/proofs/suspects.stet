// The promises of SPEC.md, stated about the published facts and not the windows that summarize
// them. They hold of every State that's consistent. A new one is, and every write keeps it so.
part of state

pub proof fn starts_consistent() { claim State.new().is_consistent() }

// A change is relevant if it touched one of the test's components, or the test has none yet.
spec fn State.is_relevant(self, test: Name, number: ChangeNumber) -> Bool {
  (every component: Name { not @knows(:needed(test, component)) }) or any component: Name {
    @knows(:needed(test, component)) and @knows(:touched(number, component))
  }
}

proof fn scope_decides_relevance(state: State, test: Name, number: ChangeNumber) {
  require state.scopes.is_valid()
  claim if state.changes.at(number) is some(change) {
    state.scopes.of(test).meets(change.components) == state.is_relevant(test, number)
  }
}

spec fn State.is_after_every_pass(self, test: Name, number: ChangeNumber) -> Bool {
  every pass: ChangeNumber {
    if @results.has(test, pass, :passed) { pass < number }
  }
}

spec fn State.is_open_failure(self, test: Name, number: ChangeNumber) -> Bool {
  @results.has(test, number, :failed) and @is_after_every_pass(test, number)
}

// The suspects are exactly the relevant changes after the last pass, up to and including the first
// failure.
pub proof fn suspects_are_exact(state: State, test: Name, number: ChangeNumber, squad: Name) {
  require state.is_consistent()

  spec is_failing = any failure: ChangeNumber { state.is_open_failure(test, failure) }
  spec failed_earlier = any failure: ChangeNumber {
    state.is_open_failure(test, failure) and failure < number
  }

  claim state.is_suspect(test, number, squad)
    == (state.knows(:owned(number, squad))
      and state.is_relevant(test, number)
      and state.is_after_every_pass(test, number)
      and is_failing
      and not failed_earlier)

  scope_decides_relevance(state, test, number)
}

// If one change really broke a test, no run of results lets its squad off.
pub proof fn the_culprit_is_never_cleared(
  state: State,
  test: Name,
  culprit: ChangeNumber,
  squad: Name,
  failure: ChangeNumber,
) {
  require state.is_consistent(),
    state.knows(:owned(culprit, squad)),
    state.is_relevant(test, culprit)
  require state.results.has(test, failure, :failed)
  require every at: ChangeNumber {
    not state.results.has(test, at, if at < culprit { :failed } else { :passed })
  }

  claim state.squads.is_suspected(test, squad)

  scope_decides_relevance(state, test, culprit)
}

proof fn a_new_suspect_keeps_its_share_right(
  before: State,
  after: State,
  test: Name,
  number: ChangeNumber,
  squad: Name,
) {
  require before.has_right_share(test, squad), not before.is_suspect(test, number, squad)
  require after.squads.has_added(before.squads, test, Suspect { number, squad })
  require every at: ChangeNumber {
    after.is_suspect(test, at, squad) == (before.is_suspect(test, at, squad) or at == number)
  }

  claim after.has_right_share(test, squad)
}

proof fn the_same_suspects_keep_their_share_right(
  before: State,
  after: State,
  test: Name,
  squad: Name,
) {
  require before.has_right_share(test, squad)
  require after.squads.share(test, squad) == before.squads.share(test, squad)
  require every at: ChangeNumber {
    after.is_suspect(test, at, squad) == before.is_suspect(test, at, squad)
  }

  claim after.has_right_share(test, squad)
}

// **Only the suspected hear.** A squad is only told of a failure while it has a suspect, and is
// only cleared when it had one and has none left.
pub proof fn notices_are_true(before: State, after: State, squad: Name, notice: Notice) {
  require before.is_consistent(), after.is_consistent(), after.has_announced(before)
  require after.channels.has_new(before.channels, squad, notice)
  claim match notice {
    :suspect(test, share) =>
      after.has_suspect(test, squad) and after.is_summed_up_by(share, test, squad)
    :cleared(test) => before.has_suspect(test, squad) and not after.has_suspect(test, squad)
    :unreliable(_, _, _) | :brief(_) => false
  }
}

// **Nobody is left misinformed.** A squad's last notice about a test says SUSPECT just if it has a
// suspect. Otherwise it says CLEARED, or there has never been one.
pub proof fn the_last_notice_is_true(state: State, test: Name, squad: Name) {
  require state.is_consistent()

  spec last = state.channels.last_word(squad, test)
  claim if state.has_suspect(test, squad) {
    last is some(:suspect(_, share)) and state.is_summed_up_by(share, test, squad)
  } else {
    last is none or last == :cleared(test)
  }
}

spec fn State.agrees_but_for_skips(self, other: State) -> Bool {
  every detail: Detail {
    detail is :skipped(_) or @knows(detail) == other.knows(detail)
  }
}

proof fn same_details_give_same_suspect(
  first: State,
  second: State,
  test: Name,
  number: ChangeNumber,
  squad: Name,
) {
  require first.is_consistent(), second.is_consistent()
  require first.agrees_but_for_skips(second)
  claim first.is_suspect(test, number, squad) == second.is_suspect(test, number, squad)

  prove every at: ChangeNumber, outcome: Outcome {
    first.results.has(test, at, outcome) == second.results.has(test, at, outcome)
  } by {
    prove first.knows(:ran(test, at, outcome)) == second.knows(:ran(test, at, outcome))
  }

  results.same_results_give_same_window(first.results, second.results, test)
  prove first.knows(:owned(number, squad)) == second.knows(:owned(number, squad))

  // The two scopes may hold their components in different orders, so they can't be compared.
  scope_decides_relevance(first, test, number)
  scope_decides_relevance(second, test, number)
}

// Fails if any of the facts is refused.
fn state_after_facts(facts: [Fact]) -> State {
  claim if succeeds { result.is_consistent() }
  claim if succeeds {
    every detail: Detail { result.knows(detail) == stands(facts, detail) }
  }

  var state = State.new()
  for done, fact in facts {
    invariant state.is_consistent()
    invariant every detail: Detail { state.knows(detail) == stands(facts[..done], detail) }

    _ = state.publish(fact)
  }

  state
}

// **Only what stands.** Two brokers have the same suspects if the same details stand, whatever
// either has skipped, or was sent and then retracted. Nothing calls this. It's code because a claim
// can't call `publish`.
pub fn only_what_stands_counts(first: [Fact], second: [Fact], test: Name) -> Bool {
  proved require every detail: Detail {
    detail is :skipped(_) or stands(first, detail) == stands(second, detail)
  }

  claim if succeeds { result }

  one = state_after_facts(first)
  other = state_after_facts(second)
  prove every number: ChangeNumber, squad: Name {
    one.is_suspect(test, number, squad) == other.is_suspect(test, number, squad)
  } by {
    same_details_give_same_suspect(one, other, test, number, squad)
  }

  ones = one.suspects(test)
  others = other.suspects(test)
  proof changes.same_members_give_same_list(ones, others)
  ones == others
}

// **Any order.** Without retractions, the same facts leave the same details standing, in any order
// and with any repeats.
pub proof fn order_is_ignored(first: [Fact], second: [Fact], detail: Detail) {
  require first.all(fact => second.has(fact)), second.all(fact => first.has(fact))
  require first.all(fact => fact.retracted() is none)
  claim stands(first, detail) == stands(second, detail)
}

proof fn nothing_has_run_within_the_range(state: State, test: Name, at: ChangeNumber) {
  require state.results.has_right_window(test)
  require state.results.window(test).span() is some(span)
    and (span.after else 0) < at < span.through
  claim not state.results.has_run(test, at)
}

proof fn a_result_keeps_one_side(
  before: State,
  after: State,
  test: Name,
  run: ChangeNumber,
  outcome: Outcome,
) {
  require before.results.has_right_window(test), after.results.has_right_window(test)
  require after.has_recorded(before, :outcome(test, run, outcome))
  require identical(after.changes, before.changes), identical(after.scopes, before.scopes)
  require before.results.window(test).span() is some(span)
    and (span.after else 0) < run < span.through
  claim every number: ChangeNumber, squad: Name {
    after.is_suspect(test, number, squad)
      == (before.is_suspect(test, number, squad) and (number <= run) == (outcome == :failed))
  }

  prove every at: ChangeNumber, kind: Outcome {
    after.results.has(test, at, kind)
      == (before.results.has(test, at, kind) or (at == run and kind == outcome))
  } by {
    prove after.knows(:ran(test, at, kind))
      == (before.knows(:ran(test, at, kind)) or (at == run and kind == outcome))
  }
}

// **Progress.** The test has no result at the suggested change yet. Once it has, the suspects are
// just those on the side that the result points to, which is at least one of them and never all.
// Unless the middle one is skipped, it's at most half, rounded up, and two or more suspects always
// get a suggestion. Nothing calls this either.
pub fn the_suggestion_narrows(edit state: State, test: Name, outcome: Outcome) -> Bool {
  proved require state.is_consistent()
  claim succeeds and result

  spec earlier = state
  before = state.suspects(test)
  is_middle_skipped = before.size >= 2 and state.skips.has(before[before.size / 2 - 1].number)
  next = state.next_to_test(test) else return before.size < 2 or is_middle_skipped
  expected = match outcome {
    :failed => before.filter(suspect => suspect.number <= next)
    :passed => before.filter(suspect => suspect.number > next)
  }

  spec last = before[before.size - 1]
  prove earlier.is_suspect(test, last.number, last.squad) and next < last.number
  prove earlier.is_suspect(test, before[0].number, before[0].squad) and before[0].number <= next
  proof nothing_has_run_within_the_range(earlier, test, next)
  is_untried = state.results.runs_at(test, next) is none
  prove 1 <= expected.size < before.size
  prove is_middle_skipped or expected.size <= (before.size + 1) / 2

  _ = state.publish(:outcome(test, next, outcome))
  proof a_result_keeps_one_side(earlier, state, test, next, outcome)
  after = state.suspects(test)
  proof changes.same_members_give_same_list(after, expected)
  is_untried
    and after == expected
    and 1 <= after.size < before.size
    and (is_middle_skipped or after.size <= (before.size + 1) / 2)
}

// **The same suggestion.** Two brokers suggest the same change if the same details stand, now
// including the skips. Nor does anything call this.
pub fn the_suggestion_ignores_order(first: [Fact], second: [Fact], test: Name) -> Bool {
  proved require every detail: Detail { stands(first, detail) == stands(second, detail) }
  claim if succeeds { result }

  one = state_after_facts(first)
  other = state_after_facts(second)
  prove every number: ChangeNumber, squad: Name {
    one.is_suspect(test, number, squad) == other.is_suspect(test, number, squad)
  } by {
    same_details_give_same_suspect(one, other, test, number, squad)
  }

  ones = one.suspects(test)
  others = other.suspects(test)
  proof changes.same_members_give_same_list(ones, others)
  prove every at: ChangeNumber {
    one.changes.is_buildable(at, one.skips) == other.changes.is_buildable(at, other.skips)
  } by {
    prove one.knows(:skipped(at)) == other.knows(:skipped(at))
    prove if one.changes.at(at) is some(change) { one.knows(:owned(at, change.squad)) }
    prove if other.changes.at(at) is some(change) { other.knows(:owned(at, change.squad)) }
  }

  ones == others and one.next_to_test(test) == other.next_to_test(test)
}
