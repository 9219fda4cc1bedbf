// Which squads are under suspicion for each test. Only this module can change that, and it posts a
// notice to the squad whenever it does.
import server/store
import ./changes { Suspect }
import ./channels { Channels }
import ./names { Name }
import ./share { Share, shares_of }

// A row is keyed by test and then squad, and is what the squad's latest notice of that test said.
pub type Squads { told: store.Table<(Name, Name), Share> = store.Table() }

pub Squads is store.Tables { may edit }

pub fn Squads.new() -> Squads { Squads {} }

// Brings the squads up to date with all of a test's suspects. One whose share is the same as before
// hears nothing.
pub fn Squads.set_suspects(edit self, edit channels: Channels, test: Name, suspects: [Suspect]) {
  claim @has_announced(old self, channels, old channels)
  claim every other: Name, squad: Name {
    @is_suspected(other, squad)
      == if other == test {
        suspects.any(suspect => suspect.squad == squad)
      } else {
        (old self).is_suspected(other, squad)
      }
  }

  shares = shares_of(suspects)
  keys = @told.all().under(test).keys()
  for done, (_, squad) in keys {
    invariant @has_announced(old self, channels, old channels)
    invariant every other: Name, name: Name {
      @is_suspected(other, name)
        == ((old self).is_suspected(other, name)
          and (other != test or shares.has(name) or not keys[..done].has((test, name))))
    }

    if not shares.has(squad) { @clear(edit channels, test, squad) }
  }

  for squad, share in shares {
    invariant @has_announced(old self, channels, old channels)
    invariant every other: Name, name: Name {
      if other != test {
        @is_suspected(other, name) == (old self).is_suspected(other, name)
      }
    }

    invariant every name: Name {
      if @is_suspected(test, name) { shares.has(name) }
    }

    invariant every name: Name {
      if shares.has(name) and not _rest.has(name) { @is_suspected(test, name) }
    }

    if @told.get((test, squad)) != share { @suspect(edit channels, test, squad, share) }
  }
}

// Adds one new suspect, without going through the others again.
pub fn Squads.add_suspect(edit self, edit channels: Channels, test: Name, suspect: Suspect) {
  claim @has_announced(old self, channels, old channels)
  claim every other: Name, squad: Name {
    @is_suspected(other, squad)
      == ((old self).is_suspected(other, squad) or (other == test and squad == suspect.squad))
  }

  var share = @told.get((test, suspect.squad)) else Share {}
  share.add(suspect.number)
  @suspect(edit channels, test, suspect.squad, share)
}

fn Squads.suspect(edit self, edit channels: Channels, test: Name, squad: Name, share: Share) {
  claim @has_announced(old self, channels, old channels)
  claim every other: Name, name: Name {
    @is_suspected(other, name)
      == ((old self).is_suspected(other, name) or (other == test and name == squad))
  }

  @told.put((test, squad), share)
  channels.post(squad, :suspect(test, share))
}

fn Squads.clear(edit self, edit channels: Channels, test: Name, squad: Name) {
  claim @has_announced(old self, channels, old channels)
  claim every other: Name, name: Name {
    @is_suspected(other, name)
      == ((old self).is_suspected(other, name) and (other != test or name != squad))
  }

  @told.remove((test, squad))
  channels.post(squad, :cleared(test))
}

// ## What the claims mean

pub spec fn Squads.is_suspected(self, test: Name, squad: Name) -> Bool {
  @told.row((test, squad)) is not none
}

// Whether each squad that has been suspected or cleared since `earlier` has a new notice of that.
pub spec fn Squads.has_announced(
  self,
  earlier: Squads,
  channels: Channels,
  earlier_channels: Channels,
) -> Bool {
  channels.extends(earlier_channels) and every test: Name, squad: Name {
    if @is_suspected(test, squad) != earlier.is_suspected(test, squad) {
      channels.says_after(squad, earlier_channels.latest(squad), test, @is_suspected(test, squad))
    }
  }
}
