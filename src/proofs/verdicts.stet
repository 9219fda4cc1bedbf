// Lemmas on how a new fact changes the verdicts on flips, which say whether they are
// contradictions.
part of flips

pub proof fn one_change_settles_flips(
  before: Evidence,
  after: Evidence,
  number: ChangeNumber,
  change: Change,
) {
  require identical(before.scopes, after.scopes)
  require before.changes.at(number) is none, identical(after.changes.at(number), some(change))
  require every other: ChangeNumber {
    other == number or identical(after.changes.at(other), before.changes.at(other))
  }

  claim every test: Name, flip: Flip {
    after.verdict(test, flip)
      == if before.verdict(test, flip) is :undecided {
        flip.news(after.changes, after.scopes.of(test), number, change)
      } else {
        before.verdict(test, flip)
      }
  }
}

proof fn one_flip_starts_at(
  evidence: Evidence,
  test: Name,
  first: (ChangeNumber, Runs),
  second: (ChangeNumber, Runs),
) {
  require evidence.results.recorded(test, first.0) == first.1,
    evidence.results.recorded(test, second.0) == second.1
  require first.0 < second.0, evidence.results.has_none_between(test, first.0, second.0)
  claim every flip: Flip {
    if evidence.has_flip(test, flip) and first.0 <= flip.earlier() < second.0 {
      flip_between(first, second) == flip
    }
  }
}
