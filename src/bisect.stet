// Chooses which change to test next.
import ./changes { are_in_order, Suspect }
import ./names { ChangeNumber }

// Returns the last suspect in the earlier half. A failure there leaves that half, and a pass leaves
// the other. With fewer than two suspects, there's nothing to tell apart.
pub fn next_to_test(suspects: [Suspect]) -> ChangeNumber? {
  claim (result is none) == (suspects.size < 2)

  // **Progress.** Either outcome leaves at least one suspect, and at most half, rounded up.
  claim if result is some(next) and are_in_order(suspects) {
    if_failed = suspects.count(suspect => suspect.number <= next)
    if_passed = suspects.count(suspect => suspect.number > next)
    min(if_failed, if_passed) >= 1 and max(if_failed, if_passed) <= (suspects.size + 1) / 2
  }

  claim if result is some(next) { suspects.any(suspect => suspect.number == next) }

  if suspects.size < 2 { return none }
  suspects[suspects.size / 2 - 1].number
}
