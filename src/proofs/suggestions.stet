// The promise that following NEXT makes progress. order.stet shows that it depends only on what
// stands.
part of state

proof fn nothing_has_run_within_the_range(state: State, test: Name, at: ChangeNumber) {
  require state.results.has_right_window(test)
  require state.results.window(test).span() is some(span)
    and (span.after else 0) < at < span.through
  claim not state.results.has_run(test, at)
}

proof fn a_result_keeps_one_side(
  before: State,
  after: State,
  test: Name,
  run: ChangeNumber,
  outcome: Outcome,
) {
  require before.results.has_right_window(test), after.results.has_right_window(test)
  require after.has_recorded(before, :outcome(test, run, outcome))
  require identical(after.changes, before.changes), identical(after.scopes, before.scopes)
  require before.results.window(test).span() is some(span)
    and (span.after else 0) < run < span.through
  claim every number: ChangeNumber, squad: Name {
    after.is_suspect(test, number, squad)
      == (before.is_suspect(test, number, squad) and (number <= run) == (outcome == :failed))
  }

  prove every at: ChangeNumber, kind: Outcome {
    after.results.has(test, at, kind)
      == (before.results.has(test, at, kind) or (at == run and kind == outcome))
  } by {
    prove after.knows(:ran(test, at, kind))
      == (before.knows(:ran(test, at, kind)) or (at == run and kind == outcome))
  }
}

// **Progress.** The test has no result at the suggested change yet. Once it has, the suspects are
// just those on the side that the result points to, which is at least one of them and never all.
// Unless the middle one is skipped, it's at most half, rounded up, and two or more suspects always
// get a suggestion.
//
// This is a theorem, which never runs. It's written as code because a claim can't call `publish`.
pub fn the_suggestion_narrows(edit state: State, test: Name, outcome: Outcome) -> Bool {
  proved require state.is_consistent()
  claim succeeds and result

  spec earlier = state
  before = state.suspects(test)
  is_middle_skipped = before.size >= 2 and state.skips.has(before[before.size / 2 - 1].number)
  next = state.next_to_test(test) else return before.size < 2 or is_middle_skipped
  expected = match outcome {
    :failed => before.filter(suspect => suspect.number <= next)
    :passed => before.filter(suspect => suspect.number > next)
  }

  spec last = before[before.size - 1]
  prove earlier.is_suspect(test, last.number, last.squad) and next < last.number
  prove earlier.is_suspect(test, before[0].number, before[0].squad) and before[0].number <= next
  proof nothing_has_run_within_the_range(earlier, test, next)
  is_untried = state.results.runs_at(test, next) is none
  prove 1 <= expected.size < before.size
  prove is_middle_skipped or expected.size <= (before.size + 1) / 2

  _ = state.publish(:outcome(test, next, outcome))
  proof a_result_keeps_one_side(earlier, state, test, next, outcome)
  after = state.suspects(test)
  proof changes.same_members_give_same_list(after, expected)
  is_untried
    and after == expected
    and 1 <= after.size < before.size
    and (is_middle_skipped or after.size <= (before.size + 1) / 2)
}
