// Keeps the rosters of suspects and culprits up to date. Each function adds to `affected` the
// squads whose brief may now be out of date.
part of state

// Enters all of a test's suspects in the rosters.
fn State.enter_test(edit self, test: Name, suspects: [Suspect], edit affected: Set<Name>) {
  claim identical(self, State { ..old self, suspected: @suspected, culprits: @culprits })
  claim @has_entered(old self, affected, old affected)
  claim if (old self).has_right_rosters_but_for(test) and (old self).are_suspects(test, suspects) {
    @has_right_rosters()
  }

  @suspected.set(test, suspects, edit affected, proof_only(@changes))
  prove every squad: Name {
    if @are_suspects(test, suspects) { @has_right_list(:suspect, test, squad) }
  }

  found = @culprit(test, is_conclusive(@changes, @results.window(test).span()))
  culprits: List<Suspect> = if found is some(culprit) { [culprit] } else { [] }
  @culprits.set(test, culprits, edit affected, proof_only(@changes))
  prove every squad: Name {
    if (old self).has_valid_rosters() and @are_suspects(test, suspects) {
      @has_right_list(:culprit, test, squad)
    }
  } by {
    the_culprit_is_listed(@case(test), found, @culprits.list(test, squad), squad)
  }
}

// Enters a new change in the rosters. It's in the range of all these tests, and a suspect of those
// in `suspecting`. Even where it's no suspect, it may fill the last gap, and so show that another
// squad's change is the culprit.
fn State.enter_change(
  edit self,
  suspect: Suspect,
  tests: Set<Name>,
  suspecting: Set<Name>,
  edit affected: Set<Name>,
) {
  spec is_awaited = (old self).awaits(suspect, tests, suspecting)
  claim identical(self, State { ..old self, suspected: @suspected, culprits: @culprits })
  claim @has_entered(old self, affected, old affected)
  claim if is_awaited { @has_right_rosters() }

  for test in suspecting {
    invariant @has_entered(old self, affected, old affected)
    invariant if is_awaited { @suspected.is_valid(@changes) }
    invariant every other: Name, squad: Name {
      if suspecting.has(other) and not _rest.has(other) and squad == suspect.squad {
        if is_awaited { @has_right_list(:suspect, other, squad) }
      } else {
        @suspected.list(other, squad) == (old self).suspected.list(other, squad)
      }
    }

    @suspected.add(test, suspect, edit affected, proof_only(@changes))
  }

  prove every test: Name, squad: Name {
    if is_awaited { @has_right_list(:suspect, test, squad) }
  }

  // Tests that broke together have the same range, so it's only searched for gaps once.
  var range: Span? = none, can_convict = false
  for test in tests {
    invariant is_judged_rightly(@changes, range, can_convict)
    invariant @has_entered(old self, affected, old affected)
    invariant if is_awaited { @culprits.is_valid(@changes) }
    invariant every other: Name, squad: Name {
      if tests.has(other) and not _rest.has(other) {
        if is_awaited { @has_right_list(:culprit, other, squad) }
      } else {
        @culprits.list(other, squad) == (old self).culprits.list(other, squad)
      }
    }

    span = @results.window(test).span()
    if span != range {
      range = span
      can_convict = is_conclusive(@changes, span)
    }

    found = @culprit(test, can_convict)
    if found is some(culprit) {
      // Without this step, the proof takes a long search.
      prove if is_awaited {
        @is_culprit(test, culprit.number, culprit.squad)
          and @culprits.list(test, culprit.squad).is_empty()
      }

      @culprits.add(test, culprit, edit affected, proof_only(@changes))
    }

    prove every squad: Name {
      if is_awaited { @has_right_list(:culprit, test, squad) }
    } by {
      the_culprit_is_listed(@case(test), found, @culprits.list(test, squad), squad)
    }
  }
}

// Whether the range begins at a pass and has no gaps.
fn is_conclusive(changes: Changes, range: Span?) -> Bool {
  claim is_judged_rightly(changes, range, result)

  range is some(span) and span.after is not none and changes.count_missing(span) == 0
}

fn State.culprit(self, test: Name, can_convict: Bool) -> Suspect? {
  proved require is_judged_rightly(@changes, @results.window(test).span(), can_convict)
  claim if @suspected.has_sound_lists()
      and (every squad: Name { @has_right_list(:suspect, test, squad) }) {
    @case(test).has_culprit(result)
  }

  if not can_convict { return none }
  prove every number: ChangeNumber, squad: Name {
    if (every name: Name { @has_right_list(:suspect, test, name) })
        and @is_culprit(test, number, squad) {
      @suspected.has_only(test, Suspect { number, squad })
    }
  }

  @suspected.only(test)
}

// ## What the claims mean

type Role = suspect | culprit

// A range that ends before it begins has no suspects, so either answer will do for it.
spec fn is_judged_rightly(changes: Changes, range: Span?, can_convict: Bool) -> Bool {
  span = range else return not can_convict
  (span.after else 0) > span.through
    or can_convict == (span.after is not none and changes.is_complete(span))
}

// All that a test's suspects and culprit depend on.
spec data Case { span: Span?, scope: Scope, changes: Changes }

spec fn State.case(self, test: Name) -> Case {
  Case { span: @results.window(test).span(), scope: @scopes.of(test), changes: @changes }
}

spec fn Case.is_suspect(self, number: ChangeNumber, squad: Name) -> Bool {
  @span is some(span) and @changes.is_suspect(number, squad, span, @scope)
}

spec fn Case.is_culprit(self, number: ChangeNumber, squad: Name) -> Bool {
  @is_suspect(number, squad)
    and (every other: ChangeNumber, name: Name { other == number or not @is_suspect(other, name) })
    and @span is some(span)
    and span.after is not none
    and @changes.is_complete(span)
}

spec fn Case.has_culprit(self, culprit: Suspect?) -> Bool {
  every number: ChangeNumber, squad: Name {
    @is_culprit(number, squad) == (culprit == Suspect { number, squad })
  }
}

spec fn Case.has_role(self, role: Role, number: ChangeNumber, squad: Name) -> Bool {
  match role {
    :suspect => @is_suspect(number, squad)
    :culprit => @is_culprit(number, squad)
  }
}

spec fn Case.is_right_list(self, list: [ChangeNumber], role: Role, squad: Name) -> Bool {
  opaque

  are_highest(list, 11, number => @has_role(role, number, squad))
}

pub spec fn State.is_culprit(self, test: Name, number: ChangeNumber, squad: Name) -> Bool {
  @case(test).is_culprit(number, squad)
}

spec fn State.roster(self, role: Role) -> Roster {
  match role {
    :suspect => @suspected
    :culprit => @culprits
  }
}

spec fn State.are_suspects(self, test: Name, suspects: [Suspect]) -> Bool {
  changes.are_in_order(suspects) and every number: ChangeNumber, squad: Name {
    suspects.has(Suspect { number, squad }) == @is_suspect(test, number, squad)
  }
}

spec fn State.has_right_list(self, role: Role, test: Name, squad: Name) -> Bool {
  @case(test).is_right_list(@roster(role).list(test, squad), role, squad)
}

spec fn State.has_right_lists(self, test: Name, squad: Name) -> Bool {
  @has_right_list(:suspect, test, squad) and @has_right_list(:culprit, test, squad)
}

spec fn State.has_valid_rosters(self) -> Bool {
  @suspected.is_valid(@changes) and @culprits.is_valid(@changes)
}

spec fn State.has_right_rosters(self) -> Bool {
  @has_valid_rosters() and every test: Name, squad: Name { @has_right_lists(test, squad) }
}

spec fn State.has_right_rosters_but_for(self, test: Name) -> Bool {
  @has_valid_rosters()
    and every other: Name, squad: Name { other == test or @has_right_lists(other, squad) }
}

// Whether the rosters are right, but for not having this new change.
spec fn State.awaits(self, new: Suspect, tests: Set<Name>, suspecting: Set<Name>) -> Bool {
  @has_valid_rosters()
    and (every test: Name, squad: Name {
      if suspecting.has(test) and squad == new.squad {
        @is_suspect(test, new.number, squad)
          and are_highest(@suspected.list(test, squad), 11, number => {
            number != new.number and @is_suspect(test, number, squad)
          })
      } else {
        @has_right_list(:suspect, test, squad)
      }
    })
    and every test: Name, squad: Name {
      if tests.has(test) {
        @culprits.list(test, squad).is_empty()
      } else {
        @has_right_list(:culprit, test, squad)
      }
    }
}

// Whether nobody has been briefed since `earlier`, and `affected` has grown by those who may need
// it.
spec fn State.has_entered(
  self,
  earlier: State,
  affected: Set<Name>,
  earlier_affected: Set<Name>,
) -> Bool {
  identical(@briefs, earlier.briefs)
    and @channels.has_briefed_nobody(earlier.channels)
    and @suspected.has_noted(earlier.suspected, affected, earlier_affected)
    and @culprits.has_noted(earlier.culprits, affected, earlier_affected)
}
