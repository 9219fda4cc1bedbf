// All that the broker saves, and what has to stay true of it. The code that changes it is in
// state/.
part state/publishing, state/rosters, state/briefing, upgrade_steps
part proofs/suspects, proofs/suggestions, proofs/reports, proofs/briefs, proofs/order

import server/saved_state
import server/store
import ./bisect
import ./brief { are_highest, Brief, Highest, is_falling }
import ./briefs { Briefs }
import ./changes { Change, Changes, Suspect }
import ./channels { brief_channel, Channels, Notice, unreliable_channel }
import ./facts { Detail, Fact, Receipt, stands }
import ./flips { Evidence, Flip, Flips }
import ./names { ChangeNumber, Name, Span }
import ./results { Results }
import ./roster { Roster }
import ./scopes { Scope, Scopes }
import ./share { Numbers, Share }
import ./skips { Skips }
import ./squads { Squads }
import ./window { Outcome, Window }

pub type State {
  pub readonly changes: Changes = Changes.new(),
  pub readonly scopes: Scopes = Scopes.new(),
  pub readonly results: Results = Results.new(),
  pub readonly channels: Channels = Channels.new(),
  squads: Squads = Squads.new(),
  flips: Flips = Flips.new(),
  pub readonly suspected: Roster = Roster.new(),
  pub readonly culprits: Roster = Roster.new(),
  briefs: Briefs = Briefs.new(),
  skips: Skips = Skips.new(),
}

pub State is store.Tables

pub const database = saved_state.Database<State>.new()

pub State is saved_state.Stored {
  // These never run. They're proved of every write to the store, wherever it's made.
  fn rules(before: State, after: State, edit tx: saved_state.Tx) {
    if not tx.skips_proof {
      proved require if before.is_consistent() { after.is_consistent() }
      proved require after.has_announced(before)
      proved require if before.is_consistent() { after.has_reported_rightly(before) }
      proved require if before.has_true_briefs() { after.has_true_briefs() }
      proved require after.has_briefed(before)

      // Nothing is lost but one result or skip at most. talk.save says which.
      proved require after.has_lost_one_result_or_skip_at_most(before)
    }
  }
}

pub fn State.new() -> State { State {} }

// Returns the test's suspects after that number, in order, stopping at `limit` of them.
pub fn State.suspects(
  self,
  test: Name,
  after: ChangeNumber? = none,
  limit: Int = Int.max_value(),
) -> List<Suspect> {
  claim @is_page(result, test, after, limit)

  span = @results.window(test).span() else return []
  rest = if (after else 0) > (span.after else 0) { Span { ..span, after } } else { span }
  @changes.suspects(rest, @scopes.of(test), limit)
}

pub fn State.next_to_test(self, test: Name) -> ChangeNumber? {
  claim bisect.is_best(result, @changes, @skips, @suspects(test))
  claim if result is some(next) { not @knows(:skipped(next)) }

  bisect.next_to_test(@changes, @skips, try @results.window(test).span(), @scopes.of(test))
}

// ## What the claims mean

pub spec fn State.knows(self, detail: Detail) -> Bool {
  match detail {
    :owned(number, squad) => @changes.at(number) is some(change) and change.squad == squad
    :touched(number, component) =>
      @changes.at(number) is some(change) and change.components.has(component)
    :needed(test, component) => @scopes.has(test, component)
    :ran(test, number, outcome) => @results.has(test, number, outcome)
    :skipped(number) => @skips.has(number)
  }
}

spec fn State.has_recorded(self, earlier: State, fact: Fact) -> Bool {
  every detail: Detail {
    @knows(detail) == ((earlier.knows(detail) and not fact.retracts(detail)) or fact.gives(detail))
  }
}

pub spec fn State.has_lost(self, earlier: State, detail: Detail) -> Bool {
  earlier.knows(detail) and not @knows(detail)
}

spec fn State.has_lost_one_result_or_skip_at_most(self, earlier: State) -> Bool {
  every lost: Detail, other: Detail {
    if @has_lost(earlier, lost) and @has_lost(earlier, other) {
      lost is :ran(_, _, _) | :skipped(_) and other == lost
    }
  }
}

spec fn State.must_refuse(self, fact: Fact) -> Bool {
  match fact {
    :change(number, change) => @changes.conflicts_with(number, change)
    :scope(test, components) => @scopes.has_too_many(test, components)
    :outcome(_, _, _) | :retraction(_, _, _) | :skip(_) | :skip_retraction(_) => false
  }
}

pub spec fn State.is_suspect(self, test: Name, number: ChangeNumber, squad: Name) -> Bool {
  span = @results.window(test).span() else return false
  @changes.is_suspect(number, squad, span, @scopes.of(test))
}

// Whether the page has only suspects after that number, in order, and only leaves one out if it's
// full of earlier ones.
pub spec fn State.is_page(
  self,
  page: [Suspect],
  test: Name,
  after: ChangeNumber?,
  limit: Int,
) -> Bool {
  changes.are_in_order(page)
    and page.size <= max(limit, 0)
    and (every listed in page {
      listed.number > (after else 0) and @is_suspect(test, listed.number, listed.squad)
    })
    and every number: ChangeNumber, squad: Name {
      if number > (after else 0)
          and @is_suspect(test, number, squad)
          and not page.has(Suspect { number, squad }) {
        page.size >= limit and every listed in page { listed.number < number }
      }
    }
}

pub spec fn State.has_suspect(self, test: Name, squad: Name) -> Bool {
  any number: ChangeNumber { @is_suspect(test, number, squad) }
}

// Whether the windows, the squads' shares, the waiting flips and their notices agree with the
// facts. proofs/ draws the spec's promises from this. The rosters and briefs are left to
// `has_true_briefs`, since old data is consistent before it's upgraded.
pub spec fn State.is_consistent(self) -> Bool {
  @has_right_suspects()
    and @has_right_flips()
    and @misses_no_flip()
    and @squads.match_last_words(@channels)
}

// Whether the squad is under suspicion just if it has a suspect, and its share sums them all up.
spec fn State.has_right_share(self, test: Name, squad: Name) -> Bool {
  share = @squads.share(test, squad) else return not @has_suspect(test, squad)
  @has_suspect(test, squad) and @is_summed_up_by(share, test, squad)
}

spec fn State.is_summed_up_by(self, share: Share, test: Name, squad: Name) -> Bool {
  any numbers: Numbers {
    share.sums_up(numbers) and every number: ChangeNumber {
      numbers.list.has(number) == @is_suspect(test, number, squad)
    }
  }
}

spec fn State.has_right_suspects(self) -> Bool {
  @scopes.is_valid()
    and (every test: Name { @results.has_right_window(test) })
    and every test: Name, squad: Name { @has_right_share(test, squad) }
}

spec fn State.evidence(self) -> Evidence {
  Evidence { results: @results, changes: @changes, scopes: @scopes }
}

// Whether each waiting flip really happened, and is between neighbors.
spec fn State.has_right_flips(self) -> Bool {
  @flips.is_sound(@evidence()) and every test: Name, at: ChangeNumber {
    if @results.has_run(test, at) { not @flips.straddle(test, at) }
  }
}

// The same, but the test's result at this change may have come between two of them.
spec fn State.has_right_flips_but_for(self, test: Name, number: ChangeNumber) -> Bool {
  @flips.is_sound(@evidence()) and every other: Name, at: ChangeNumber {
    if @results.has_run(other, at) and (other != test or at != number) {
      not @flips.straddle(other, at)
    }
  }
}

spec fn State.misses_no_flip(self) -> Bool {
  @channels.is_valid() and @flips.miss_none(@evidence(), @channels)
}

// Whether all that's left to review is the test's history around this change.
spec fn State.misses_only(self, test: Name, number: ChangeNumber) -> Bool {
  @channels.is_valid()
    and (every other: Name, flip: Flip {
      if @evidence().has_flip(other, flip) and not (other == test and flip.reaches(number)) {
        @flips.has_handled(@evidence(), @channels, other, flip)
      }
    })
    and every other: Name, at: ChangeNumber {
      if @results.recorded(other, at) == :mixed and (other != test or at != number) {
        flips.is_reported(@channels, other, Flip { pass: at, failure: at })
      }
    }
}

spec fn State.has_reported_rightly(self, earlier: State) -> Bool {
  @has_right_flips() and @evidence().backs_reports(@channels, earlier.channels)
}

spec fn State.has_announced(self, earlier: State) -> Bool {
  @squads.has_announced(earlier.squads, @channels, earlier.channels)
}
