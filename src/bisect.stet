// Chooses which change to test next.
import ./changes { Changes }
import ./names { ChangeNumber, Span }
import ./scopes { Scope }

// Returns the last suspect in the earlier half. A failure there leaves that half, and a pass leaves
// the other. With fewer than two suspects, there's nothing to tell apart.
pub fn next_to_test(changes: Changes, span: Span, scope: Scope) -> ChangeNumber? {
  spec suspects = changes.suspects(span, scope)
  claim (result is none) == (suspects.size < 2)

  // **Progress.** Either outcome leaves at least one suspect, and at most half, rounded up.
  claim if result is some(next) {
    if_failed = suspects.count(suspect => suspect.number <= next)
    if_passed = suspects.count(suspect => suspect.number > next)
    min(if_failed, if_passed) >= 1 and max(if_failed, if_passed) <= (suspects.size + 1) / 2
  }

  claim if result is some(next) { suspects.any(suspect => suspect.number == next) }

  count = changes.tally(span, scope).count
  changes.tally(span, scope, limit: count / 2).last
}
