// Which squads are under suspicion for each test. Only this module can change that, and it posts a
// notice to the squad whenever it does.
import server/store
import ./changes { Suspect }
import ./channels { Channels }
import ./names { Name }
import ./share { Share, shares_of }

// A row is keyed by test and then squad, and is what the squad's latest notice of that test said.
pub type Squads { told: store.Table<(Name, Name), Share> = store.Table() }

pub Squads is store.Tables { may edit }

pub fn Squads.new() -> Squads { Squads {} }

// Brings the squads up to date with all of a test's suspects. One whose share is the same as before
// hears nothing.
pub fn Squads.set_suspects(edit self, edit channels: Channels, test: Name, suspects: [Suspect]) {
  shares = shares_of(suspects)
  for (_, squad) in @told.all().under(test).keys() {
    if not shares.has(squad) { @clear(edit channels, test, squad) }
  }

  for squad, share in shares {
    if @told.get((test, squad)) != share { @suspect(edit channels, test, squad, share) }
  }
}

// Adds one new suspect, without going through the others again.
pub fn Squads.add_suspect(edit self, edit channels: Channels, test: Name, suspect: Suspect) {
  var share = @told.get((test, suspect.squad)) else Share {}
  share.add(suspect.number)
  @suspect(edit channels, test, suspect.squad, share)
}

fn Squads.suspect(edit self, edit channels: Channels, test: Name, squad: Name, share: Share) {
  @told.put((test, squad), share)
  channels.post(squad, :suspect(test, share))
}

fn Squads.clear(edit self, edit channels: Channels, test: Name, squad: Name) {
  @told.remove((test, squad))
  channels.post(squad, :cleared(test))
}
