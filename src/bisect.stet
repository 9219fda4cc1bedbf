// Chooses which change to test next.
import ./changes { Suspect }
import ./names { ChangeNumber }

// Returns the last suspect in the earlier half. A failure there leaves that half, and a pass leaves
// the other. With fewer than two suspects, there's nothing to tell apart.
pub fn next_to_test(suspects: [Suspect]) -> ChangeNumber? {
  if suspects.size < 2 { return none }
  suspects[suspects.size / 2 - 1].number
}
