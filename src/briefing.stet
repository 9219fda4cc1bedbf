// Keeps the rosters of suspects and culprits up to date, and briefs the squads from them.
part of state

// Enters all of a test's suspects in the rosters.
fn State.enter_test(edit self, test: Name, suspects: [Suspect], edit affected: Set<Name>) {
  @suspected.set(test, suspects, edit affected)
  @culprits.set(test, if @culprit(test) is not none { suspects } else { [] }, edit affected)
}

// Enters a new change in the rosters. It's in the range of all these tests, and a suspect of those
// in `suspecting`. Even where it's no suspect, it may fill the last gap, and so show that another
// squad's change is the culprit.
fn State.enter_change(
  edit self,
  suspect: Suspect,
  tests: Set<Name>,
  suspecting: Set<Name>,
  edit affected: Set<Name>,
) {
  for test in suspecting { @suspected.add(test, suspect, edit affected) }
  for test in tests {
    if @culprit(test) is some(culprit) { @culprits.add(test, culprit, edit affected) }
  }
}

fn State.culprit(self, test: Name) -> Suspect? {
  span = try @results.window(test).span()
  if span.after is none or @changes.count_missing(span) > 0 { return none }
  @suspected.only(test)
}

fn State.send_briefs(edit self, squads: Set<Name>) {
  for squad in squads { @send_brief(squad) }
}

// Sends nothing if the squad's last brief is still true.
pub fn State.send_brief(edit self, squad: Name) {
  @briefs.update(edit @channels, squad, @brief(squad))
}

fn State.brief(self, squad: Name) -> Brief {
  Brief { suspects: @suspected.highest(squad), culprits: @culprits.highest(squad) }
}

// ## Data from before there were briefs

// Returns the tests that have suspects, but aren't in the rosters.
pub fn State.tests_to_enter(self) -> List<Name> {
  @results.failing_tests_where(none, Int.max_value(), (test, _) => {
    not @suspected.has_test(test) and @squads.has_test(test)
  })
}

pub fn State.enter_old_test(edit self, test: Name) {
  var affected = Set<Name>()
  @enter_test(test, @suspects(test), edit affected)
}

pub fn State.squads_to_brief(self) -> List<Name> {
  @suspected.squads().keys().filter(squad => @brief(squad) != @briefs.last(squad))
}
