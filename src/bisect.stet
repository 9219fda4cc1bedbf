// Chooses which change to test next.
import ./changes { Changes, Suspect }
import ./names { ChangeNumber, Span }
import ./scopes { Scope }
import ./skips { Skips }

// Returns the change that halves the suspects. If that's skipped, it returns the nearest that can
// be built and would narrow them, which needn't be a suspect.
pub fn next_to_test(changes: Changes, skips: Skips, span: Span, scope: Scope) -> ChangeNumber? {
  spec suspects = changes.suspects(span, scope)
  claim is_best(result, changes, skips, suspects)

  // **Progress.** Unless the middle is skipped, either outcome leaves at most half, rounded up.
  claim if middle_of(suspects) is some(middle) and not skips.has(middle) {
    if_failed = suspects.count(suspect => suspect.number <= middle)
    if_passed = suspects.count(suspect => suspect.number > middle)
    result == middle and max(if_failed, if_passed) <= (suspects.size + 1) / 2
  }

  all = changes.tally(span, scope)
  middle = try changes.tally(span, scope, limit: all.count / 2).last
  if not skips.has(middle) { return middle }

  // A pass before the first suspect would clear none of them, and nor would a failure from the last
  // one on. So the search stays between those two.
  first = changes.tally(span, scope, limit: 1).last else panic("there are suspects")
  last = all.last else panic("there are suspects")
  earlier = changes.last_buildable(skips, from: first, before: middle)
  later = changes.first_buildable(skips, from: middle, before: last)
  below = earlier else return later
  above = later else return earlier
  if middle - below < above - middle { below } else { above }
}

// ## What the claims mean

// The last suspect in the earlier half. With fewer than two, there's nothing to tell apart.
pub spec fn middle_of(suspects: [Suspect]) -> ChangeNumber? {
  if suspects.size < 2 { none } else { suspects[suspects.size / 2 - 1].number }
}

// Whether a pass at this change would clear a suspect, and so would a failure.
pub spec fn splits(number: ChangeNumber, suspects: [Suspect]) -> Bool {
  (any suspect in suspects { suspect.number <= number })
    and any suspect in suspects { suspect.number > number }
}

pub spec fn is_worth_testing(
  number: ChangeNumber,
  changes: Changes,
  skips: Skips,
  suspects: [Suspect],
) -> Bool {
  changes.is_buildable(number, skips) and splits(number, suspects)
}

// Whether the choice is the nearest to the middle of the changes that are worth testing, and the
// later of two that are as near. It's none just if there are no such changes.
pub spec fn is_best(
  choice: ChangeNumber?,
  changes: Changes,
  skips: Skips,
  suspects: [Suspect],
) -> Bool {
  (if choice is some(next) { is_worth_testing(next, changes, skips, suspects) })
    and every other: ChangeNumber {
      if is_worth_testing(other, changes, skips, suspects) {
        choice is some(next)
          and middle_of(suspects) is some(middle)
          and (next - middle).abs() <= (other - middle).abs()
          and if (next - middle).abs() == (other - middle).abs() { next >= other }
      }
    }
}
