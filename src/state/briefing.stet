// Briefs the squads from the rosters.
part of state

// Brings these squads' briefs up to date. One whose last brief is still true hears nothing.
fn State.send_briefs(edit self, squads: Set<Name>) {
  claim identical(self, State { ..old self, briefs: @briefs, channels: @channels })
  claim @has_briefed(old self) and @channels.has_only_briefed((old self).channels)
  claim if (old self).has_true_briefs_but_for(squads) { @has_true_briefs() }
  claim if squads.is_empty() { identical(self, old self) }

  for squad in squads {
    invariant if squads.is_empty() { identical(self, old self) }
    invariant @has_briefed(old self) and @channels.has_only_briefed((old self).channels)
    invariant if (old self).has_true_briefs_but_for(squads) { @briefs.match_channels(@channels) }
    invariant every other: Name {
      if squads.has(other) and not _rest.has(other) {
        @follows_rosters(@briefs.last(other), other)
      } else {
        @briefs.last(other) == (old self).briefs.last(other)
      }
    }

    @briefs.update(edit @channels, squad, @brief(squad))
  }
}

fn State.brief(self, squad: Name) -> Brief {
  claim @follows_rosters(result, squad)

  Brief { suspects: @suspected.highest(squad), culprits: @culprits.highest(squad) }
}

// ## What the claims mean

spec fn State.follows_rosters(self, brief: Brief, squad: Name) -> Bool {
  brief.suspects.sums_up(number => @suspected.is_member(squad, number))
    and brief.culprits.sums_up(number => @culprits.is_member(squad, number))
}

// Whether the rosters agree with the facts, and the briefs with the rosters. proofs/briefs.stet
// draws the promises about briefs from this.
pub spec fn State.has_true_briefs(self) -> Bool {
  @has_right_rosters()
    and @channels.is_valid()
    and @briefs.match_channels(@channels)
    and every squad: Name { @follows_rosters(@briefs.last(squad), squad) }
}

spec fn State.has_true_briefs_but_for(self, squads: Set<Name>) -> Bool {
  @has_right_rosters()
    and @channels.is_valid()
    and @briefs.match_channels(@channels)
    and every squad: Name {
      squads.has(squad) or @follows_rosters(@briefs.last(squad), squad)
    }
}

pub spec fn State.has_briefed(self, earlier: State) -> Bool {
  @briefs.has_sent(earlier.briefs, @channels, earlier.channels)
}
