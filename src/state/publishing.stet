// How each published fact changes the state.
part of state

// Publishing a fact twice in a row does no more than once, so a build machine can retry.
pub fn State.publish(edit self, fact: Fact) -> Receipt {
  // **Acceptance.** A fact is refused for just two reasons, and then nothing changes.
  claim if (old self).is_consistent() { fails == (old self).must_refuse(fact) }
  claim if fails {
    fact is :change(_, _) | :scope(_, _) and identical(self, old self)
  }

  // **Recording.** The broker learns all that the fact says and nothing else, and forgets just the
  // result or skip that it retracts. If there's no such thing, it says so and nothing changes.
  claim if succeeds { @has_recorded(old self, fact) }
  claim if succeeds {
    (result is :nothing_to_retract)
      == (fact.retracted() is some(detail) and not (old self).knows(detail))
  }

  claim if succeeds and result is :nothing_to_retract { identical(self, old self) }

  claim if fact is :outcome(_, _, _) { identical((@changes, @scopes), old (@changes, @scopes)) }

  // **Skips.** Making or retracting one changes nothing else, so it sends no notice.
  claim if fact is :skip(_) | :skip_retraction(_) {
    identical(self, State { ..old self, skips: @skips })
  }

  // **Notices.** A squad is sent each change in its share of a test's suspects, and nothing else.
  claim @has_announced(old self)

  // **Reports.** Each new report is of a pass and a failure that contradict each other.
  claim if succeeds and (old self).is_consistent() { @has_reported_rightly(old self) }

  // **Briefs.** A squad is sent one just if its last is no longer true.
  claim @has_briefed(old self)
  claim if succeeds and (old self).has_true_briefs() { @has_true_briefs() }

  claim if succeeds and (old self).is_consistent() { @is_consistent() }

  var affected = Set<Name>()  // the squads whose brief may be out of date
  receipt = @apply(fact, edit affected)
  proof a_fact_leaves_only_briefs_to_send(old self, self, fact, affected)
  spec applied = self
  @send_briefs(affected)
  proof briefs_keep_the_rest_true(old self, applied, self)
  receipt
}

// Does all that the fact calls for, except to send briefs. It's inline so that it needn't repeat
// the claims of `publish`.
inline fn State.apply(edit self, fact: Fact, edit affected: Set<Name>) -> Receipt {
  claim if succeeds { @has_applied(old self, fact, affected, old affected) }

  match fact {
    :change(number, change) => @add_change(number, change, edit affected)
    :scope(test, components) => @add_components(test, components, edit affected)
    :outcome(test, number, outcome) => @add_result(test, number, outcome, edit affected)
    :retraction(test, number, outcome) => {
      was_standing = @retract_result(test, number, outcome, edit affected)
      if not was_standing { return :nothing_to_retract }
    }
    :skip(number) => @skips.add(number)
    :skip_retraction(number) => if not @skips.remove(number) { return :nothing_to_retract }
  }

  :accepted
}

fn State.add_change(edit self, number: ChangeNumber, change: Change, edit affected: Set<Name>) {
  claim fails == (old self).changes.conflicts_with(number, change)
  claim if fails { identical((self, affected), old (self, affected)) }
  claim if succeeds {
    @has_applied(old self, :change(number, change), affected, old affected)
  }

  if not @changes.add(number, change) { return }
  tests = @results.tests_spanning(number)
  suspect = Suspect { number, squad: change.squad }
  suspecting = tests.filter(test => @scopes.is_touched(test, change.components))
  for test in suspecting {
    invariant @has_announced(old self)
    invariant @channels.has_reported_nothing((old self).channels)
    invariant every other: Name, squad: Name {
      if suspecting.has(other) and not _rest.has(other) and squad == change.squad {
        @squads.has_added((old self).squads, other, suspect)
      } else {
        @squads.share(other, squad) == (old self).squads.share(other, squad)
      }
    }

    @squads.add_suspect(edit @channels, test, suspect)
  }

  prove every test: Name, squad: Name {
    if (old self).has_right_share(test, squad) { @has_right_share(test, squad) }
  } by {
    if squad == change.squad and suspecting.has(test) {
      a_new_suspect_keeps_its_share_right(old self, self, test, number, squad)
    } else {
      the_same_suspects_keep_their_share_right(old self, self, test, squad)
    }
  }

  @flips.settle(edit @channels, @changes, @scopes, number, change)
  proof flips.one_change_settles_flips((old self).evidence(), @evidence(), number, change)
  prove if (old self).has_right_rosters() { @awaits(suspect, tests, suspecting) } by {
    a_new_change_is_awaited(old self, self, suspect, tests, suspecting)
  }

  @enter_change(suspect, tests, suspecting, edit affected)
}

fn State.add_components(edit self, test: Name, components: Set<Name>, edit affected: Set<Name>) {
  claim if (old self).has_right_suspects() {
    fails == (old self).scopes.has_too_many(test, components)
  }

  claim if fails { identical((self, affected), old (self, affected)) }
  claim if succeeds {
    @has_applied(old self, :scope(test, components), affected, old affected)
  }

  is_first = @scopes.of(test) is :everything
  if not @scopes.add(test, components) { return }
  @update_squads_and_rosters(test, edit affected)
  prove if (old self).has_right_rosters() { @has_right_rosters() }  // This saves a long search.

  // The first components narrow the scope, which can leave any flip unexplained. Others widen it.
  scope = @scopes.of(test)
  if is_first {
    @flips.review(
      edit @channels,
      @changes,
      test,
      scope,
      @results.history(test),
      proof_only(@evidence()),
    )
  } else {
    @flips.drop_explained(@changes, test, scope)
  }

  prove if (old self).misses_no_flip() { @misses_no_flip() }  // This saves a long search.
}

fn State.add_result(
  edit self,
  test: Name,
  number: ChangeNumber,
  outcome: Outcome,
  edit affected: Set<Name>,
) {
  claim @has_applied(old self, :outcome(test, number, outcome), affected, old affected)

  span_before = @results.window(test).span()
  if not @results.add(test, number, outcome) { return }
  if @results.window(test).span() != span_before { @update_squads_and_rosters(test, edit affected) }
  prove if (old self).misses_no_flip() { @misses_only(test, number) }
  @review_result(test, number)
}

// Returns false if there's no such result.
fn State.retract_result(
  edit self,
  test: Name,
  number: ChangeNumber,
  outcome: Outcome,
  edit affected: Set<Name>,
) -> Bool {
  claim result == (old self).knows(:ran(test, number, outcome))
  claim if not result { identical((self, affected), old (self, affected)) }
  claim @has_applied(old self, :retraction(test, number, outcome), affected, old affected)

  span_before = @results.window(test).span()
  if not @results.remove(test, number, outcome) { return false }
  if @results.window(test).span() != span_before { @update_squads_and_rosters(test, edit affected) }

  // Flips are between neighbors, so only these two can name the result.
  @flips.forget(test, number)
  if @results.previous_result(test, number) is some(previous) { @flips.forget(test, previous) }
  prove if (old self).has_right_flips() { @has_right_flips_but_for(test, number) }
  prove if (old self).misses_no_flip() { @misses_only(test, number) }
  @review_result(test, number)
  prove if (old self).has_right_rosters() { @has_right_rosters() }  // This saves a long search.
  true
}

// Looks for the contradictions that are made by adding or removing a result at this change.
fn State.review_result(edit self, test: Name, number: ChangeNumber) {
  claim identical(self, State { ..old self, flips: @flips, channels: @channels })
  claim @channels.has_only_reported((old self).channels)
  claim if (old self).has_right_flips_but_for(test, number) { @has_reported_rightly(old self) }
  claim if (old self).misses_only(test, number) { @misses_no_flip() }

  if @results.runs_at(test, number) == :mixed {
    prove @evidence().is_contradiction(test, Flip { pass: number, failure: number })
    flips.report(edit @channels, test, Flip { pass: number, failure: number })
  }

  spec halfway = @channels
  prove @evidence().backs_reports(halfway, (old self).channels)
  nearby = @results.history_around(test, number)
  @flips.review(edit @channels, @changes, test, @scopes.of(test), nearby, proof_only(@evidence()))
  proof channels.new_notices_add_up((old self).channels, halfway, @channels)
}

// Finds the test's suspects afresh, tells the squads what has changed, and enters them in the
// rosters.
fn State.update_squads_and_rosters(edit self, test: Name, edit affected: Set<Name>) {
  claim @has_announced(old self)
  claim @channels.has_reported_nothing((old self).channels)
  claim identical(self, State {
    ..old self,
    squads: @squads,
    channels: @channels,
    suspected: @suspected,
    culprits: @culprits,
  })

  claim every other: Name, squad: Name {
    if other == test {
      @has_right_share(test, squad)
    } else {
      @squads.share(other, squad) == (old self).squads.share(other, squad)
    }
  }

  claim @has_entered(old self, affected, old affected)
  claim if (old self).has_right_rosters_but_for(test) { @has_right_rosters() }

  suspects = @suspects(test)
  @squads.set_suspects(edit @channels, test, suspects)
  @enter_test(test, suspects, edit affected)
}

// ## What the claims mean

// Whether the fact has been recorded, its notices have been sent, and all that agreed with the
// facts in `earlier` still does. Only the briefs are left, and `affected` has grown by who may need
// one.
spec fn State.has_applied(
  self,
  earlier: State,
  fact: Fact,
  affected: Set<Name>,
  earlier_affected: Set<Name>,
) -> Bool {
  @has_recorded(earlier, fact)
    and @has_announced(earlier)
    and @has_entered(earlier, affected, earlier_affected)
    and (if earlier.has_right_suspects() { @has_right_suspects() })
    and (if earlier.has_right_flips() { @has_reported_rightly(earlier) })
    and (if earlier.misses_no_flip() { @misses_no_flip() })
    and if earlier.has_right_rosters() { @has_right_rosters() }
}
