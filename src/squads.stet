// Which squads are under suspicion for each test. Only this module can change that, and it posts a
// notice to the squad whenever it does.
import server/store
import ./changes { are_in_order, Suspect }
import ./channels { Channels, Notice }
import ./names { Name }
import ./share { is_share_of, Share, shares_of }

// A row is keyed by test and then squad, and is what the squad's latest notice of that test said.
pub type Squads { told: store.Table<(Name, Name), Share> = store.Table() }

pub Squads is store.Tables { may edit }

pub fn Squads.new() -> Squads { Squads {} }

pub fn Squads.has_test(self, test: Name) -> Bool { @told.count_under(test) > 0 }

// Brings the squads up to date with all of a test's suspects. One whose share is the same as before
// hears nothing.
pub fn Squads.set_suspects(edit self, edit channels: Channels, test: Name, suspects: [Suspect]) {
  claim @has_announced(old self, channels, old channels)
  claim channels.has_reported_nothing(old channels)
  claim channels.has_briefed_nobody(old channels)
  claim every other: Name, squad: Name {
    if other == test {
      @is_suspected(test, squad) == suspects.any(suspect => suspect.squad == squad)
        and if are_in_order(suspects) and @share(test, squad) is some(told) {
          is_share_of(told, suspects, squad)
        }
    } else {
      @share(other, squad) == (old self).share(other, squad)
    }
  }

  shares = shares_of(suspects)
  keys = @told.all().under(test).keys()
  for done, (_, squad) in keys {
    invariant @has_announced(old self, channels, old channels)
    invariant channels.has_reported_nothing(old channels)
    invariant channels.has_briefed_nobody(old channels)
    invariant every other: Name, name: Name {
      is_cleared = other == test and not shares.has(name) and keys[..done].has((test, name))
      @share(other, name) == if is_cleared { none } else { (old self).share(other, name) }
    }

    if not shares.has(squad) { @clear(edit channels, test, squad) }
  }

  for squad, share in shares {
    invariant @has_announced(old self, channels, old channels)
    invariant channels.has_reported_nothing(old channels)
    invariant channels.has_briefed_nobody(old channels)
    invariant every other: Name, name: Name {
      is_done = other == test and not _rest.has(name)
      @share(other, name) == if is_done { shares.get(name) } else { (old self).share(other, name) }
    }

    if @told.get((test, squad)) != share { @suspect(edit channels, test, squad, share) }
  }
}

// Adds one new suspect, without going through the others again.
pub fn Squads.add_suspect(edit self, edit channels: Channels, test: Name, suspect: Suspect) {
  claim @has_announced(old self, channels, old channels)
  claim channels.has_reported_nothing(old channels)
  claim channels.has_briefed_nobody(old channels)
  claim @has_added(old self, test, suspect)
  claim every other: Name, squad: Name {
    if other != test or squad != suspect.squad {
      @share(other, squad) == (old self).share(other, squad)
    }
  }

  var share = @told.get((test, suspect.squad)) else Share {}
  share.add(suspect.number)
  @suspect(edit channels, test, suspect.squad, share)
}

fn Squads.suspect(edit self, edit channels: Channels, test: Name, squad: Name, share: Share) {
  claim channels.has_posted(old channels, squad, :suspect(test, share))
  claim every other: Name, name: Name {
    @share(other, name)
      == if other == test and name == squad { some(share) } else { (old self).share(other, name) }
  }

  @told.put((test, squad), share)
  channels.post(squad, :suspect(test, share))
}

fn Squads.clear(edit self, edit channels: Channels, test: Name, squad: Name) {
  claim channels.has_posted(old channels, squad, :cleared(test))
  claim every other: Name, name: Name {
    @share(other, name)
      == if other == test and name == squad { none } else { (old self).share(other, name) }
  }

  @told.remove((test, squad))
  channels.post(squad, :cleared(test))
}

// ## What the claims mean

pub spec fn Squads.share(self, test: Name, squad: Name) -> Share? { @told.row((test, squad)) }

pub spec fn Squads.is_suspected(self, test: Name, squad: Name) -> Bool {
  @share(test, squad) is not none
}

pub spec fn Squads.has_added(self, earlier: Squads, test: Name, suspect: Suspect) -> Bool {
  @share(test, suspect.squad) is some(share)
    and share.has_added(earlier.share(test, suspect.squad) else Share {}, suspect.number)
}

// Whether the notice says what has happened to the squad since `earlier`.
pub spec fn Squads.is_news(self, earlier: Squads, squad: Name, notice: Notice) -> Bool {
  match notice {
    :suspect(test, share) => @share(test, squad) == share and earlier.share(test, squad) != share
    :cleared(test) => earlier.is_suspected(test, squad) and not @is_suspected(test, squad)
    :unreliable(_, _, _) | :brief(_) => false
  }
}

// Whether each squad has been sent all of its news since `earlier`, and nothing else.
pub spec fn Squads.has_announced(
  self,
  earlier: Squads,
  channels: Channels,
  earlier_channels: Channels,
) -> Bool {
  channels.extends(earlier_channels) and every squad: Name, notice: Notice {
    channels.has_new(earlier_channels, squad, notice) == @is_news(earlier, squad, notice)
  }
}

// Whether the last thing that each squad heard about each test is still true.
pub spec fn Squads.match_last_words(self, channels: Channels) -> Bool {
  every test: Name, squad: Name {
    last = channels.last_word(squad, test)
    if @share(test, squad) is some(share) {
      last == :suspect(test, share)
    } else {
      last is none or last == :cleared(test)
    }
  }
}

pub proof fn announcing_keeps_last_words(
  before: Squads,
  after: Squads,
  earlier_channels: Channels,
  later_channels: Channels,
) {
  require earlier_channels.is_valid(), before.match_last_words(earlier_channels)
  require after.has_announced(before, later_channels, earlier_channels)
  claim after.match_last_words(later_channels)

  prove every test: Name, squad: Name {
    last = later_channels.last_word(squad, test)
    if after.share(test, squad) is some(share) {
      last == :suspect(test, share)
    } else {
      last is none or last == :cleared(test)
    }
  } by {
    channels.last_word_is_new_or_kept(earlier_channels, later_channels, squad, test)
    prove later_channels.has_new(earlier_channels, squad, :cleared(test))
      == after.is_news(before, squad, :cleared(test))
    prove if after.share(test, squad) is some(share) {
      later_channels.has_new(earlier_channels, squad, :suspect(test, share))
        == after.is_news(before, squad, :suspect(test, share))
    }
  }
}
