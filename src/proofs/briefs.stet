// The promises about briefs and culprits. They hold of every State that `has_true_briefs`. A new
// one does, and every write keeps it so.
part of state

pub proof fn starts_with_true_briefs() { claim State.new().has_true_briefs() }

// Whether the change is a suspect, or the culprit, of any test.
spec fn State.is_held(self, role: Role, number: ChangeNumber, squad: Name) -> Bool {
  any test: Name { @case(test).has_role(role, number, squad) }
}

// Whether each of the brief's lists has the squad's highest ten, and says if there are more.
spec fn State.is_true(self, brief: Brief, squad: Name) -> Bool {
  brief.suspects.sums_up(number => @is_held(:suspect, number, squad))
    and brief.culprits.sums_up(number => @is_held(:culprit, number, squad))
}

// A change that a roster leaves out has eleven above it, so no brief could tell.
proof fn eleven_are_enough(state: State, role: Role, highest: Highest, squad: Name) {
  require state.has_right_rosters()
  claim highest.sums_up(number => state.roster(role).is_member(squad, number))
    == highest.sums_up(number => state.is_held(role, number, squad))

  spec kept = state.roster(role)
  roster.members_are_listed(kept, state.changes, squad)
  prove every test: Name { state.has_right_list(role, test, squad) }
  prove every number: ChangeNumber {
    if kept.is_member(squad, number) { state.is_held(role, number, squad) }
  }

  prove every test: Name, number: ChangeNumber {
    if highest.numbers.size <= 10
        and state.case(test).has_role(role, number, squad)
        and not kept.is_member(squad, number) {
      any above: ChangeNumber {
        above > number and kept.is_member(squad, above) and not highest.numbers.has(above)
      }
    }
  } by {
    brief.the_longer_list_has_another(kept.list(test, squad), highest.numbers)
  }
}

proof fn right_rosters_give_true_briefs(state: State, brief: Brief, squad: Name) {
  require state.has_right_rosters()
  claim state.follows_rosters(brief, squad) == state.is_true(brief, squad)

  eleven_are_enough(state, :suspect, brief.suspects, squad)
  eleven_are_enough(state, :culprit, brief.culprits, squad)
}

// **Nobody is left misinformed.** The last notice in a squad's quiet channel is a true brief. If
// there's none, the empty brief is true.
pub proof fn the_last_brief_is_true(state: State, squad: Name) {
  require state.has_true_briefs()
  claim state.channels.ends_in(brief_channel(squad), state.briefs.last(squad))
  claim state.is_true(state.briefs.last(squad), squad)

  right_rosters_give_true_briefs(state, state.briefs.last(squad), squad)
}

proof fn one_brief_is_true(state: State, first: Brief, second: Brief, squad: Name) {
  require state.is_true(first, squad), state.is_true(second, squad)
  claim first == second

  brief.the_highest_are_unique(first.suspects.numbers, second.suspects.numbers)
  brief.the_highest_are_unique(first.culprits.numbers, second.culprits.numbers)
}

// **No flood.** A write sends a squad nothing if its last brief is still true. Otherwise it sends
// one, which is different.
pub proof fn briefs_are_news(before: State, after: State, squad: Name) {
  require before.has_true_briefs(), after.has_true_briefs(), after.has_briefed(before)

  spec sent =
    after.channels.latest(brief_channel(squad)) - before.channels.latest(brief_channel(squad))
  claim sent == if after.is_true(before.briefs.last(squad), squad) { 0 } else { 1 }
  claim sent == 0 or after.briefs.last(squad) != before.briefs.last(squad)

  the_last_brief_is_true(after, squad)
  if after.is_true(before.briefs.last(squad), squad) {
    one_brief_is_true(after, before.briefs.last(squad), after.briefs.last(squad), squad)
  }
}

// **The innocent aren't disturbed.** A squad with no suspect before or after a write gets no brief.
pub proof fn only_the_suspected_are_briefed(before: State, after: State, squad: Name) {
  require before.has_true_briefs(), after.has_true_briefs(), after.has_briefed(before)
  require every test: Name {
    not before.has_suspect(test, squad) and not after.has_suspect(test, squad)
  }

  claim after.channels.latest(brief_channel(squad)) == before.channels.latest(brief_channel(squad))

  the_last_brief_is_true(before, squad)
  the_last_brief_is_true(after, squad)
  one_brief_is_true(before, before.briefs.last(squad), Brief {}, squad)
  one_brief_is_true(after, after.briefs.last(squad), Brief {}, squad)
}

// **Culprits.** A culprit is a test's only suspect, where the test has a pass and no change in its
// range is missing. That leaves out a range of over 2^50 changes, with all of those published.
pub proof fn culprits_are_exact(state: State, test: Name, number: ChangeNumber, squad: Name) {
  require state.is_consistent()
  require if state.results.window(test).span() is some(span) {
    span.through - (span.after else 0) <= 1 << 50
  }

  spec is_alone = every other: ChangeNumber, name: Name {
    state.is_suspect(test, other, name) == (other == number and name == squad)
  }

  spec has_passed = any pass: ChangeNumber { state.results.has(test, pass, :passed) }
  spec has_gap = any missing: ChangeNumber {
    state.changes.at(missing) is none
      and state.is_after_every_pass(test, missing)
      and every failure: ChangeNumber {
        not state.is_open_failure(test, failure) or missing <= failure
      }
  }

  claim state.is_culprit(test, number, squad) == (is_alone and has_passed and not has_gap)

  prove state.results.has_right_window(test)
}

// **No false culprit.** Say that a test passes before one change and fails from it on, and that the
// change is relevant once it has arrived. Then whichever facts have arrived, no other change is the
// test's culprit.
pub proof fn no_other_change_is_the_culprit(
  state: State,
  test: Name,
  breaker: ChangeNumber,
  number: ChangeNumber,
  squad: Name,
) {
  require state.is_consistent(), state.is_culprit(test, number, squad)
  require state.changes.at(breaker) is none or state.is_relevant(test, breaker)
  require state.results_point_to(test, breaker)
  claim number == breaker

  scope_decides_relevance(state, test, breaker)
}

proof fn the_same_cases_give_the_same_brief(
  first: State,
  second: State,
  brief: Brief,
  squad: Name,
) {
  require every test: Name, role: Role, number: ChangeNumber {
    first.case(test).has_role(role, number, squad)
      == second.case(test).has_role(role, number, squad)
  }

  claim first.is_true(brief, squad) == second.is_true(brief, squad)

  prove every role: Role, number: ChangeNumber {
    first.is_held(role, number, squad) == second.is_held(role, number, squad)
  }
}

proof fn the_culprit_is_listed(case: Case, culprit: Suspect?, list: [ChangeNumber], squad: Name) {
  require case.has_culprit(culprit)
  require are_highest(list, 11, number => culprit == Suspect { number, squad })
  claim case.is_right_list(list, :culprit, squad)
}

proof fn a_new_change_is_awaited(
  before: State,
  after: State,
  new: Suspect,
  tests: Set<Name>,
  suspecting: Set<Name>,
) {
  require before.has_right_rosters()
  require identical(before.suspected, after.suspected), identical(before.culprits, after.culprits)
  require identical(before.results, after.results), identical(before.scopes, after.scopes)
  require before.changes.at(new.number) is none, after.changes.is_owned(new.number, new.squad)
  require every other: ChangeNumber {
    other == new.number or identical(after.changes.at(other), before.changes.at(other))
  }

  require every test: Name {
    tests.has(test) == (after.results.window(test).span() is some(span) and span.has(new.number))
      and suspecting.has(test) == after.is_suspect(test, new.number, new.squad)
  }

  claim after.awaits(new, tests, suspecting)

  prove every test: Name, number: ChangeNumber, squad: Name {
    after.is_suspect(test, number, squad)
      == (before.is_suspect(test, number, squad)
        or (number == new.number and squad == new.squad and suspecting.has(test)))
  }

  prove every test: Name, number: ChangeNumber, squad: Name {
    before.is_culprit(test, number, squad)
      == (after.is_culprit(test, number, squad) and not tests.has(test))
  }
}

proof fn a_fact_leaves_only_briefs_to_send(
  before: State,
  after: State,
  fact: Fact,
  affected: Set<Name>,
) {
  require after.has_applied(before, fact, affected, Set())
  claim if before.is_consistent() { after.is_consistent() and after.has_reported_rightly(before) }
  claim if before.has_true_briefs() { after.has_true_briefs_but_for(affected) }

  if before.is_consistent() {
    squads.announcing_keeps_last_words(before.squads, after.squads, before.channels, after.channels)
  }
}

// Briefs have channels of their own, so they disturb nothing that holds of the others.
proof fn briefs_keep_the_rest_true(before: State, applied: State, after: State) {
  require applied.has_announced(before), after.channels.has_only_briefed(applied.channels)
  require identical(after, State { ..applied, briefs: after.briefs, channels: after.channels })
  claim after.has_announced(before)
  claim if applied.is_consistent() { after.is_consistent() }
  claim if applied.has_reported_rightly(before) { after.has_reported_rightly(before) }

  channels.new_notices_add_up(before.channels, applied.channels, after.channels)
  prove after.has_announced(applied)
  if applied.is_consistent() {
    squads.announcing_keeps_last_words(
      applied.squads, after.squads, applied.channels, after.channels,
    )
  }
}
