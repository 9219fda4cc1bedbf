// Finds contradictory results: a pass and a failure of one test with no relevant change between
// them. They're posted to the channel for unreliable tests.
part proofs/verdicts

import server/store
import ./changes { Change, Changes }
import ./channels { Channels, Notice, unreliable_channel }
import ./names { ChangeNumber, Name, Span }
import ./results { Results, Runs }
import ./scopes { Scope, Scopes }
import ./span_index { KeyRange, SpanKey }

// A pass and a failure of one test, in either order.
pub data Flip { pass: ChangeNumber, failure: ChangeNumber }

fn Flip.earlier(self) -> ChangeNumber { min(@pass, @failure) }

fn Flip.later(self) -> ChangeNumber { max(@pass, @failure) }

// The changes that only one of the two runs had.
fn Flip.span(self) -> Span { Span { after: @earlier(), through: @later() } }

type Verdict = explained | undecided | contradictory

fn Flip.verdict(self, changes: Changes, scope: Scope) -> Verdict {
  claim result == @true_verdict(changes, scope)

  if not changes.suspects(@span(), scope, limit: 1).is_empty() { return :explained }
  if changes.count_missing(@span()) > 0 { :undecided } else { :contradictory }
}

// A change with both outcomes has been reported by itself, so it makes no flip with a neighbor.
fn flip_between(first: (ChangeNumber, Runs), second: (ChangeNumber, Runs)) -> Flip? {
  match (first, second) {
    ((pass, :only_passed), (failure, :only_failed)) => Flip { pass, failure }
    ((failure, :only_failed), (pass, :only_passed)) => Flip { pass, failure }
    else => none
  }
}

// A test, and the earlier change of one of its flips.
type FlipKey = (Name, ChangeNumber)

data FlipIndexes { lower: store.Index<SpanKey>, upper: store.Index<SpanKey> }

FlipIndexes is store.Indexes<FlipKey, Flip> {
  fn add_keys(edit self, _key: FlipKey, flip: Flip) {
    @lower.add(span_index.key_of(flip.span(), :lower))
    @upper.add(span_index.key_of(flip.span(), :upper))
  }
}

// Holds the flips that no published change explains, but that a missing one still might.
pub type Flips {
  undecided: store.Table<FlipKey, Flip, store.InMemory, FlipIndexes> = store.Table(),
}

pub Flips is store.Tables { may edit }

pub fn Flips.new() -> Flips { Flips {} }

// Judges each pair of neighbors in a stretch of a test's history.
pub fn Flips.review(
  edit self,
  edit channels: Channels,
  changes: Changes,
  test: Name,
  scope: Scope,
  history: [(ChangeNumber, Runs)],
  evidence: ProofOnly<Evidence>,
) {
  proved require identical(evidence.changes, changes), identical(evidence.scopes.of(test), scope)
  proved require evidence.results.is_stretch(test, history)
  claim channels.has_only_reported(old channels)
  claim evidence.backs_reports(channels, old channels)
  claim if (old self).is_sound(evidence) { @is_sound(evidence) }
  claim @has_renewed(old self, evidence, test, history, history.size)
  claim if (old channels).is_valid() {
    @has_reviewed(old self, evidence, channels, test, history, history.size)
  }

  for at in 1..history.size {
    invariant channels.has_only_reported(old channels)
    invariant @has_renewed(old self, evidence, test, history, at)
    invariant if (old channels).is_valid() {
      @has_reviewed(old self, evidence, channels, test, history, at)
    }

    proof one_flip_starts_at(evidence, test, history[at - 1], history[at])
    @undecided.remove((test, history[at - 1].0))  // It may have had another neighbor until now.
    flip = flip_between(history[at - 1], history[at]) else continue
    match flip.verdict(changes, scope) {
      :explained => {}
      :undecided => @undecided.put((test, flip.earlier()), flip)
      :contradictory => report(edit channels, test, flip)
    }
  }
}

// Drops the waiting flip that starts at this change, if there is one.
pub fn Flips.forget(edit self, test: Name, earlier: ChangeNumber) {
  @undecided.remove((test, earlier))
}

// Call this when a test's scope has grown.
pub fn Flips.drop_explained(edit self, changes: Changes, test: Name, scope: Scope) {
  claim every other: Name, earlier: ChangeNumber {
    @waiting(other, earlier)
      == if other == test
          and (old self).waiting(test, earlier) is some(flip)
          and flip.true_verdict(changes, scope) is :explained {
            none
          } else {
            (old self).waiting(other, earlier)
          }
  }

  rows = @undecided.all().under(test).to_list()
  for done, (key, flip) in rows {
    invariant every other: Name, earlier: ChangeNumber {
      @waiting(other, earlier)
        == if (old self).waiting(other, earlier) is some(each)
            and rows[..done].has(((other, earlier), each))
            and each.true_verdict(changes, scope) is :explained {
              none
            } else {
              (old self).waiting(other, earlier)
            }
    }

    if flip.verdict(changes, scope) is :explained { @undecided.remove(key) }
  }
}

// Settles the flips that were waiting for a change, which `changes` now has.
pub fn Flips.settle(
  edit self,
  edit channels: Channels,
  changes: Changes,
  scopes: Scopes,
  number: ChangeNumber,
  change: Change,
) {
  claim channels.has_only_reported(old channels)
  claim every test: Name, earlier: ChangeNumber {
    before = (old self).waiting(test, earlier)
    is_settled =
      before is some(flip) and flip.news(changes, scopes.of(test), number, change) is not :undecided
    @waiting(test, earlier) == if is_settled { none } else { before }
  }

  claim every notice: Notice {
    channels.has_new(old channels, unreliable_channel, notice)
      == (notice is :unreliable(test, pass, failure)
        and (any earlier: ChangeNumber {
          (old self).waiting(test, earlier) == Flip { pass, failure }
        })
        and Flip { pass, failure }.news(changes, scopes.of(test), number, change) is :contradictory)
  }

  rows = @waiting_for(number)
  for done, (key, flip) in rows {
    invariant channels.has_only_reported(old channels)
    invariant every test: Name, earlier: ChangeNumber {
      before = (old self).waiting(test, earlier)
      is_settled = before is some(each)
        and rows[..done].has(((test, earlier), each))
        and each.news(changes, scopes.of(test), number, change) is not :undecided
      @waiting(test, earlier) == if is_settled { none } else { before }
    }

    invariant every notice: Notice {
      channels.has_new(old channels, unreliable_channel, notice)
        == (notice is :unreliable(test, pass, failure)
          and (any earlier: ChangeNumber {
            rows[..done].has(((test, earlier), Flip { pass, failure }))
          })
          and Flip { pass, failure }.news(changes, scopes.of(test), number, change)
            is :contradictory)
    }

    (test, _) = key
    if scopes.of(test).is_touched_by(change.components) {
      @undecided.remove(key)
    } else if changes.count_missing(flip.span()) == 0 {
      @undecided.remove(key)
      report(edit channels, test, flip)
    }
  }
}

// Returns the waiting flips whose span has this change.
fn Flips.waiting_for(self, number: ChangeNumber) -> List<(FlipKey, Flip)> {
  claim every key: FlipKey, flip: Flip {
    result.has((key, flip)) == (@undecided.row(key) == flip and flip.span().has(number))
  }

  var keys = List<FlipKey>()
  ranges = span_index.ranges_for(number)
  for done, range in ranges {
    invariant every key: FlipKey {
      keys.has(key)
        == (@undecided.row(key) is some(flip)
          and ranges[..done].any(each => each.finds(flip.span())))
    }

    keys.append(@keys_in(range))
  }

  keys.map(key => (key, @undecided.get(key) else panic("an index only has the table's keys")))
}

fn Flips.keys_in(self, range: KeyRange) -> List<FlipKey> {
  claim every key: FlipKey {
    result.has(key) == (@undecided.row(key) is some(flip) and range.finds(flip.span()))
  }

  last = (range.pivot, range.bound)
  match range.end {
    :lower => {
      keys = @undecided.all_by(it => it.lower).under(range.pivot).through(last).keys()
      prove every key: FlipKey {
        if @undecided.row(key) is some(flip)
            and span_index.key_of(flip.span(), :lower) is (pivot, bound)
            and pivot == range.pivot
            and bound <= range.bound {
          keys.has(key)
        }
      }

      keys
    }
    :upper => {
      keys = @undecided.all_by(it => it.upper).under(range.pivot).through(last).keys()
      prove every key: FlipKey {
        if @undecided.row(key) is some(flip)
            and span_index.key_of(flip.span(), :upper) is (pivot, bound)
            and pivot == range.pivot
            and bound <= range.bound {
          keys.has(key)
        }
      }

      keys
    }
  }
}

pub fn report(edit channels: Channels, test: Name, flip: Flip) {
  claim channels.has_posted(
    old channels,
    unreliable_channel,
    :unreliable(test, flip.pass, flip.failure),
  )

  channels.post(unreliable_channel, :unreliable(test, flip.pass, flip.failure))
}

// ## What the claims mean

pub spec fn Flip.reaches(self, number: ChangeNumber) -> Bool { @earlier() <= number <= @later() }

spec fn Flip.true_verdict(self, changes: Changes, scope: Scope) -> Verdict {
  if changes.has_relevant(@span(), scope) { return :explained }
  if changes.is_complete(@span()) { :contradictory } else { :undecided }
}

// What one change settles about a flip that no other explains.
spec fn Flip.news(
  self,
  changes: Changes,
  scope: Scope,
  number: ChangeNumber,
  change: Change,
) -> Verdict {
  if not @span().has(number) { return :undecided }
  if scope.meets(change.components) { return :explained }
  if changes.is_complete(@span()) { :contradictory } else { :undecided }
}

// All that has been published and still stands.
pub spec data Evidence { results: Results, changes: Changes, scopes: Scopes }

spec fn Evidence.verdict(self, test: Name, flip: Flip) -> Verdict {
  flip.true_verdict(@changes, @scopes.of(test))
}

spec fn Evidence.has_both(self, test: Name, flip: Flip) -> Bool {
  @results.has(test, flip.pass, :passed) and @results.has(test, flip.failure, :failed)
}

pub spec fn Evidence.is_contradiction(self, test: Name, flip: Flip) -> Bool {
  @has_both(test, flip) and @verdict(test, flip) is :contradictory
}

// Whether each report since `earlier` is of a pass and a failure that contradict each other.
pub spec fn Evidence.backs_reports(self, channels: Channels, earlier: Channels) -> Bool {
  every notice: Notice {
    if channels.has_new(earlier, unreliable_channel, notice) {
      notice is :unreliable(test, pass, failure) and @is_contradiction(test, Flip { pass, failure })
    }
  }
}

pub spec fn Flips.waiting(self, test: Name, earlier: ChangeNumber) -> Flip? {
  @undecided.row((test, earlier))
}

// Whether each waiting flip really happened, and nothing explains it yet.
pub spec fn Flips.is_sound(self, evidence: Evidence) -> Bool {
  every test: Name, earlier: ChangeNumber {
    if @waiting(test, earlier) is some(flip) {
      earlier == flip.earlier()
        and evidence.has_both(test, flip)
        and evidence.verdict(test, flip) is not :explained
    }
  }
}

// Whether a waiting flip of the test has this change strictly between its two.
pub spec fn Flips.straddle(self, test: Name, number: ChangeNumber) -> Bool {
  any earlier: ChangeNumber {
    @waiting(test, earlier) is some(flip) and flip.earlier() < number < flip.later()
  }
}

// Whether the test only passed at one change and only failed at the other, with no result between.
pub spec fn Evidence.has_flip(self, test: Name, flip: Flip) -> Bool {
  @results.recorded(test, flip.pass) == :only_passed
    and @results.recorded(test, flip.failure) == :only_failed
    and @results.has_none_between(test, flip.earlier(), flip.later())
}

pub spec fn is_reported(channels: Channels, test: Name, flip: Flip) -> Bool {
  channels.has_after(unreliable_channel, 0, :unreliable(test, flip.pass, flip.failure))
}

pub spec fn Flips.has_handled(
  self,
  evidence: Evidence,
  channels: Channels,
  test: Name,
  flip: Flip,
) -> Bool {
  match evidence.verdict(test, flip) {
    :explained => true
    :undecided => @waiting(test, flip.earlier()) == flip
    :contradictory => is_reported(channels, test, flip)
  }
}

// Whether each flip is handled, and each change with both outcomes is reported.
pub spec fn Flips.miss_none(self, evidence: Evidence, channels: Channels) -> Bool {
  (every test: Name, flip: Flip {
    if evidence.has_flip(test, flip) { @has_handled(evidence, channels, test, flip) }
  })
    and every test: Name, number: ChangeNumber {
      if evidence.results.recorded(test, number) == :mixed {
        is_reported(channels, test, Flip { pass: number, failure: number })
      }
    }
}

// Whether each waiting flip is between neighbors, apart from those left from `before` that don't
// start at one of the first `count - 1` results.
pub spec fn Flips.has_renewed(
  self,
  before: Flips,
  evidence: Evidence,
  test: Name,
  history: [(ChangeNumber, Runs)],
  count: Int,
) -> Bool {
  every other: Name, earlier: ChangeNumber {
    is_reviewed = other == test
      and evidence.results.has_run(test, earlier)
      and 1 <= count <= history.size
      and history[0].0 <= earlier < history[count - 1].0
    if @waiting(other, earlier) is some(flip) {
      evidence.has_flip(other, flip) or (before.waiting(other, earlier) == flip and not is_reviewed)
    }
  }
}

// Whether the flips among the first `count` results are handled, and the others are left alone.
pub spec fn Flips.has_reviewed(
  self,
  before: Flips,
  evidence: Evidence,
  channels: Channels,
  test: Name,
  history: [(ChangeNumber, Runs)],
  count: Int,
) -> Bool {
  (first, last) = if 1 <= count <= history.size {
    (Int(history[0].0), Int(history[count - 1].0))
  } else {
    (0, 0)
  }

  (every flip: Flip {
    if evidence.has_flip(test, flip) and first <= flip.earlier() < last {
      @has_handled(evidence, channels, test, flip)
    }
  })
    and every other: Name, earlier: ChangeNumber {
      (other == test and first <= earlier < last)
        or @waiting(other, earlier) == before.waiting(other, earlier)
    }
}
