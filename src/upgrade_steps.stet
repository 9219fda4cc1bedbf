// The steps that upgrade.stet takes on data from before there were briefs. They're a part of state
// because they write its private tables.
part of state

// Returns the tests that have suspects, but aren't in the rosters.
pub fn State.tests_to_enter(self) -> List<Name> {
  @results.failing_tests_where(none, Int.max_value(), (test, _) => {
    not @suspected.has_test(test) and @squads.has_test(test)
  })
}

pub fn State.enter_old_test(edit self, test: Name) {
  claim identical(self, State { ..old self, suspected: @suspected, culprits: @culprits })
  claim if (old self).has_true_briefs() { @has_true_briefs() }

  var affected = Set<Name>()
  @enter_test(test, @suspects(test), edit affected)
  prove every squad: Name {
    if (old self).has_true_briefs() { @follows_rosters(@briefs.last(squad), squad) }
  } by {
    the_same_cases_give_the_same_brief(old self, self, @briefs.last(squad), squad)
    right_rosters_give_true_briefs(self, @briefs.last(squad), squad)
  }
}

// Returns the squads that have suspects, but haven't been sent the brief that the rosters give.
pub fn State.squads_to_brief(self) -> List<Name> {
  @suspected.squads().keys().filter(squad => @brief(squad) != @briefs.last(squad))
}

pub fn State.brief_old_squad(edit self, squad: Name) {
  claim identical(self, State { ..old self, briefs: @briefs, channels: @channels })
  claim @has_briefed(old self) and @has_announced(old self)
  claim if (old self).has_true_briefs() { @has_true_briefs() }
  claim if (old self).is_consistent() { @is_consistent() and @has_reported_rightly(old self) }

  @send_briefs(Set.of([squad]))
  proof briefs_keep_the_rest_true(old self, old self, self)
}
