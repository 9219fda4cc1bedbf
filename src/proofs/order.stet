// The promises that only what stands counts, in whatever order the facts arrived.
//
// Those that take two lists of facts are theorems too, and never run. They're written as code
// because a claim can't call `publish`.
part of state

// **Any order.** Without retractions, the same facts leave the same details standing, in any order
// and with any repeats.
pub proof fn order_is_ignored(first: [Fact], second: [Fact], detail: Detail) {
  require first.all(fact => second.has(fact)), second.all(fact => first.has(fact))
  require first.all(fact => fact.retracted() is none)
  claim stands(first, detail) == stands(second, detail)
}

// **The same suspects.** Two brokers have the same suspects if the same details stand, whatever
// either has skipped, or was sent and then retracted.
pub fn only_what_stands_counts(first: [Fact], second: [Fact], test: Name) -> Bool {
  proved require every detail: Detail {
    detail is :skipped(_) or stands(first, detail) == stands(second, detail)
  }

  claim if succeeds { result }

  one = state_after_facts(first)
  other = state_after_facts(second)
  proof same_details_give_same_list(one, other, test)
  one.suspects(test) == other.suspects(test)
}

// **The same suggestion.** Two brokers suggest the same change if the same details stand, including
// the skips.
pub fn the_suggestion_ignores_order(first: [Fact], second: [Fact], test: Name) -> Bool {
  proved require every detail: Detail { stands(first, detail) == stands(second, detail) }
  claim if succeeds { result }

  one = state_after_facts(first)
  other = state_after_facts(second)
  prove every at: ChangeNumber {
    one.changes.is_buildable(at, one.skips) == other.changes.is_buildable(at, other.skips)
  } by {
    prove one.knows(:skipped(at)) == other.knows(:skipped(at))
    same_details_give_same_gap(one, other, at)
  }

  proof same_details_give_same_list(one, other, test)
  one.suspects(test) == other.suspects(test) and one.next_to_test(test) == other.next_to_test(test)
}

// **The same culprits and briefs.** Two brokers have the same culprits, and leave each squad with
// the same brief, if the same details stand, skips aside. `state_after_facts` says which those are,
// whatever the order.
pub proof fn same_details_give_same_culprits_and_briefs(first: State, second: State, squad: Name) {
  require first.is_consistent(),
    first.has_true_briefs(),
    second.is_consistent(),
    second.has_true_briefs()
  require first.agrees_but_for_skips(second)
  claim every test: Name, number: ChangeNumber {
    first.is_culprit(test, number, squad) == second.is_culprit(test, number, squad)
  }

  claim first.briefs.last(squad) == second.briefs.last(squad)

  prove every test: Name, role: Role, number: ChangeNumber {
    first.case(test).has_role(role, number, squad)
      == second.case(test).has_role(role, number, squad)
  } by {
    same_details_give_same_role(first, second, role, test, number, squad)
  }

  the_last_brief_is_true(first, squad)
  the_same_cases_give_the_same_brief(first, second, first.briefs.last(squad), squad)
  one_brief_is_true(second, first.briefs.last(squad), second.briefs.last(squad), squad)
}

// ## Steps toward those

// Fails if any of the facts is refused.
fn state_after_facts(facts: [Fact]) -> State {
  claim if succeeds { result.is_consistent() }
  claim if succeeds {
    every detail: Detail { result.knows(detail) == stands(facts, detail) }
  }

  var state = State.new()
  for done, fact in facts {
    invariant state.is_consistent()
    invariant every detail: Detail { state.knows(detail) == stands(facts[..done], detail) }

    _ = state.publish(fact)
  }

  state
}

spec fn State.agrees_but_for_skips(self, other: State) -> Bool {
  every detail: Detail {
    detail is :skipped(_) or @knows(detail) == other.knows(detail)
  }
}

proof fn same_details_give_same_list(first: State, second: State, test: Name) {
  require first.is_consistent(), second.is_consistent(), first.agrees_but_for_skips(second)
  claim first.suspects(test) == second.suspects(test)

  prove every number: ChangeNumber, squad: Name {
    first.is_suspect(test, number, squad) == second.is_suspect(test, number, squad)
  } by {
    same_details_give_same_suspect(first, second, test, number, squad)
  }

  changes.same_members_give_same_list(first.suspects(test), second.suspects(test))
}

proof fn same_details_give_same_window(first: State, second: State, test: Name) {
  require first.is_consistent(), second.is_consistent(), first.agrees_but_for_skips(second)
  claim first.results.window(test) == second.results.window(test)

  prove every at: ChangeNumber, outcome: Outcome {
    first.results.has(test, at, outcome) == second.results.has(test, at, outcome)
  } by {
    prove first.knows(:ran(test, at, outcome)) == second.knows(:ran(test, at, outcome))
  }

  // A window depends only on the results that stand.
  results.same_results_give_same_window(first.results, second.results, test)
}

proof fn same_details_give_same_gap(first: State, second: State, at: ChangeNumber) {
  require first.agrees_but_for_skips(second)
  claim (first.changes.at(at) is none) == (second.changes.at(at) is none)

  prove if first.changes.at(at) is some(change) { first.knows(:owned(at, change.squad)) }
  prove if second.changes.at(at) is some(change) { second.knows(:owned(at, change.squad)) }
}

proof fn same_details_give_same_suspect(
  first: State,
  second: State,
  test: Name,
  number: ChangeNumber,
  squad: Name,
) {
  require first.is_consistent(), second.is_consistent(), first.agrees_but_for_skips(second)
  claim first.is_suspect(test, number, squad) == second.is_suspect(test, number, squad)

  same_details_give_same_window(first, second, test)
  prove first.knows(:owned(number, squad)) == second.knows(:owned(number, squad))

  // The two scopes may hold their components in different orders, so they can't be compared.
  scope_decides_relevance(first, test, number)
  scope_decides_relevance(second, test, number)
}

proof fn same_details_give_same_role(
  first: State,
  second: State,
  role: Role,
  test: Name,
  number: ChangeNumber,
  squad: Name,
) {
  require first.is_consistent(), second.is_consistent(), first.agrees_but_for_skips(second)
  claim first.case(test).has_role(role, number, squad)
    == second.case(test).has_role(role, number, squad)

  prove every at: ChangeNumber, name: Name {
    first.case(test).is_suspect(at, name) == second.case(test).is_suspect(at, name)
  } by {
    same_details_give_same_suspect(first, second, test, at, name)
  }

  same_details_give_same_window(first, second, test)
  prove every at: ChangeNumber {
    (first.changes.at(at) is none) == (second.changes.at(at) is none)
  } by {
    same_details_give_same_gap(first, second, at)
  }
}
