// Finds contradictory results: a pass and a failure of one test with no relevant change between
// them. They're posted to the channel for unreliable tests.
import server/store
import ./changes { Change, Changes }
import ./channels { Channels, unreliable_channel }
import ./names { ChangeNumber, Name, Span }
import ./results { Runs }
import ./scopes { Scope, Scopes }

// A pass and a failure of one test, in either order.
pub data Flip { pass: ChangeNumber, failure: ChangeNumber }

fn Flip.earlier(self) -> ChangeNumber { min(@pass, @failure) }

fn Flip.later(self) -> ChangeNumber { max(@pass, @failure) }

// The changes that only one of the two runs had.
fn Flip.span(self) -> Span { Span { after: @earlier(), through: @later() } }

type Verdict = explained | undecided | contradictory

fn Flip.verdict(self, changes: Changes, scope: Scope) -> Verdict {
  claim result == @true_verdict(changes, scope)

  if not changes.suspects(@span(), scope, limit: 1).is_empty() { return :explained }
  if changes.count_missing(@span()) > 0 { :undecided } else { :contradictory }
}

// A change with both outcomes has been reported by itself, so it makes no flip with a neighbor.
fn flip_between(first: (ChangeNumber, Runs), second: (ChangeNumber, Runs)) -> Flip? {
  match (first, second) {
    ((pass, :only_passed), (failure, :only_failed)) => Flip { pass, failure }
    ((failure, :only_failed), (pass, :only_passed)) => Flip { pass, failure }
    else => none
  }
}

data FlipIndexes { later: store.Index<ChangeNumber> }

FlipIndexes is store.Indexes<(Name, ChangeNumber), Flip> {
  fn add_keys(edit self, _key: (Name, ChangeNumber), flip: Flip) { @later.add(flip.later()) }
}

// Holds the flips that no published change explains, but that a missing one still might. They're
// keyed by test and then by their earlier change.
pub type Flips {
  undecided: store.Table<(Name, ChangeNumber), Flip, store.InMemory, FlipIndexes> = store.Table(),
}

pub Flips is store.Tables { may edit }

pub fn Flips.new() -> Flips { Flips {} }

// Judges each pair of neighbors in a stretch of a test's history.
pub fn Flips.review(
  edit self,
  edit channels: Channels,
  changes: Changes,
  test: Name,
  scope: Scope,
  history: [(ChangeNumber, Runs)],
) {
  claim channels.has_only_reported(old channels)

  for at in 1..history.size {
    @undecided.remove((test, history[at - 1].0))  // It may have had another neighbor until now.
    flip = flip_between(history[at - 1], history[at]) else continue
    match flip.verdict(changes, scope) {
      :explained => {}
      :undecided => @undecided.put((test, flip.earlier()), flip)
      :contradictory => report(edit channels, test, flip)
    }
  }
}

// Call this when a test's scope has grown.
pub fn Flips.drop_explained(edit self, changes: Changes, test: Name, scope: Scope) {
  for (key, flip) in @undecided.all().under(test).to_list() {
    if flip.verdict(changes, scope) is :explained { @undecided.remove(key) }
  }
}

// Settles the flips that were waiting for a change, which `changes` now has.
pub fn Flips.settle(
  edit self,
  edit channels: Channels,
  changes: Changes,
  scopes: Scopes,
  number: ChangeNumber,
  change: Change,
) {
  claim channels.has_only_reported(old channels)

  for (key, flip) in @undecided.all_by(it => it.later).from(number).to_list() {
    (test, earlier) = key
    if earlier >= number { continue }
    if scopes.of(test).is_touched_by(change.components) {
      @undecided.remove(key)
    } else if changes.count_missing(flip.span()) == 0 {
      @undecided.remove(key)
      report(edit channels, test, flip)
    }
  }
}

pub fn report(edit channels: Channels, test: Name, flip: Flip) {
  channels.post(unreliable_channel, :unreliable(test, flip.pass, flip.failure))
}

// ## What the claims mean

spec fn Flip.true_verdict(self, changes: Changes, scope: Scope) -> Verdict {
  if changes.has_relevant(@span(), scope) { return :explained }
  if changes.is_complete(@span()) { :contradictory } else { :undecided }
}
