// The changes that have been published, by number.
import server/store
import ./names { ChangeNumber, Name, Span }
import ./rejection { Rejection }
import ./scopes { Scope }
import ./skips { Skips }

pub data Change { squad: Name, components: Set<Name> }

pub data Suspect { number: ChangeNumber, squad: Name }

// How many suspects were counted, and the number of the last of them.
pub data Tally { count: Size = 0, last: ChangeNumber? = none }

pub type Changes { rows: store.Table<ChangeNumber, Change> = store.Table() }

pub Changes is store.Tables { may edit }

pub fn Changes.new() -> Changes { Changes {} }

pub fn Changes.get(self, number: ChangeNumber) -> Change? { @rows.get(number) }

// Returns false for a repeat. A change is never edited, since squads may have been told of it.
pub fn Changes.add(edit self, number: ChangeNumber, change: Change) -> Bool {
  claim fails == (old self).conflicts_with(number, change)
  claim if fails { identical(self, old self) }
  claim if succeeds { result == ((old self).at(number) is none) }
  claim if succeeds and result { identical(@at(number), some(change)) }
  claim every other: ChangeNumber {
    if other != number or (old self).at(other) is not none {
      identical(@at(other), (old self).at(other))
    }
  }

  if @rows.get(number) is some(published) {
    if published != change { fail Rejection.conflict }
    return false
  }

  @rows.insert(number, change)
  true
}

// Returns the changes in the span that touch the scope, in order, stopping at `limit` of them.
pub fn Changes.suspects(
  self,
  span: Span,
  scope: Scope,
  limit: Int = Int.max_value(),
) -> List<Suspect> {
  claim are_in_order(result)
  claim every suspect in result { @is_suspect(suspect.number, suspect.squad, span, scope) }
  claim result.size <= max(limit, 0)
  claim every number: ChangeNumber, squad: Name {
    if @is_suspect(number, squad, span, scope) and not result.has(Suspect { number, squad }) {
      result.size >= limit and every listed in result { listed.number < number }
    }
  }

  var found = List<Suspect>()
  for row in @rows.all().after(span.after).through(span.through) {
    invariant every number: ChangeNumber, squad: Name {
      if @is_suspect(number, squad, span, scope) and _rest.rows_left().get(number) is none {
        found.has(Suspect { number, squad })
      }
    }

    if found.size >= limit { break }
    change = row.value()
    if scope.is_touched_by(change.components) {
      found.push(Suspect { number: row.key(), squad: change.squad })
    }
  }

  found
}

// Calls `visit` on each of the span's changes in order, until it returns false.
pub fn Changes.scan(self, span: Span, visit: fn(ChangeNumber, Change) -> Bool) {
  for row in @rows.all().after(span.after).through(span.through) {
    if not visit(row.key(), row.value()) { return }
  }
}

// Counts the suspects in order, stopping at `limit` of them. Unlike a list of them, this takes no
// more memory for a longer span.
pub fn Changes.tally(self, span: Span, scope: Scope, limit: Size = Size.max_items()) -> Tally {
  spec all = @suspects(span, scope)
  claim result.count == min(limit, all.size) and result.ends_in(all)

  var tally = Tally {}
  for row in @rows.all().after(span.after).through(span.through) {
    invariant tally.count <= limit and tally.ends_in(all)
    invariant every i in 0..all.size { _rest.rows_left().has(all[i].number) == (i >= tally.count) }

    if tally.count == limit { break }
    if scope.is_touched_by(row.value().components) {
      prove all.has(Suspect { number: row.key(), squad: row.value().squad })
      prove tally.count < all.size and all[tally.count].number == row.key()
      tally = Tally { count: tally.count + 1, last: row.key() }
    }
  }

  tally
}

// Returns the lowest of these changes that has been published and isn't skipped.
pub fn Changes.first_buildable(
  self,
  skips: Skips,
  from: ChangeNumber,
  before: ChangeNumber,
) -> ChangeNumber? {
  claim if result is some(first) { from <= first < before and @is_buildable(first, skips) }
  claim every number: ChangeNumber {
    if from <= number < before and @is_buildable(number, skips) {
      result is some(first) and first <= number
    }
  }

  for row in @rows.all().from(from).before(before) {
    invariant every number: ChangeNumber {
      if from <= number < before and @is_buildable(number, skips) { _rest.rows_left().has(number) }
    }

    if not skips.has(row.key()) { return row.key() }
  }

  none
}

// Returns the highest of them.
pub fn Changes.last_buildable(
  self,
  skips: Skips,
  from: ChangeNumber,
  before: ChangeNumber,
) -> ChangeNumber? {
  claim if result is some(last) { from <= last < before and @is_buildable(last, skips) }
  claim every number: ChangeNumber {
    if from <= number < before and @is_buildable(number, skips) {
      result is some(last) and number <= last
    }
  }

  for row in @rows.all().from(from).before(before).reversed() {
    invariant every number: ChangeNumber {
      if from <= number < before and @is_buildable(number, skips) { _rest.rows_left().has(number) }
    }

    if not skips.has(row.key()) { return row.key() }
  }

  none
}

// Returns how many of the span's changes haven't been published yet.
pub fn Changes.count_missing(self, span: Span) -> Int {
  claim if (span.after else 0) <= span.through {
    result >= 0 and (result == 0) == @is_complete(span)
  }

  published = @rows.all().after(span.after).through(span.through)
  spec rows = published.plan.rows
  prove every number: ChangeNumber {
    rows.has(number) == (span.has(number) and @at(number) is not none)
  }

  proof full_range_has_every_key(rows, span.after else 0, span.through)
  span.through - (span.after else 0) - published.count()
}

// ## What the claims mean

pub spec fn Changes.at(self, number: ChangeNumber) -> Change? { @rows.row(number) }

pub spec fn Changes.is_owned(self, number: ChangeNumber, squad: Name) -> Bool {
  @at(number) is some(change) and change.squad == squad
}

pub spec fn Changes.is_buildable(self, number: ChangeNumber, skips: Skips) -> Bool {
  @at(number) is not none and not skips.has(number)
}

pub spec fn Changes.conflicts_with(self, number: ChangeNumber, change: Change) -> Bool {
  @at(number) is some(published) and published != change
}

pub spec fn Changes.is_suspect(
  self,
  number: ChangeNumber,
  squad: Name,
  span: Span,
  scope: Scope,
) -> Bool {
  change = @at(number) else return false
  (span.after else 0) < number <= span.through
    and change.squad == squad
    and scope.meets(change.components)
}

// Whether all of the span's changes have been published. The store can't count past 2^50 rows.
pub spec fn Changes.is_complete(self, span: Span) -> Bool {
  span.through - (span.after else 0) <= 1 << 50 and every number: ChangeNumber {
    if span.has(number) { @at(number) is not none }
  }
}

pub spec fn Changes.has_relevant(self, span: Span, scope: Scope) -> Bool {
  any number: ChangeNumber {
    span.has(number) and @at(number) is some(change) and scope.meets(change.components)
  }
}

pub spec fn Tally.ends_in(self, suspects: [Suspect]) -> Bool {
  0 <= @count <= suspects.size
    and if @count == 0 { @last is none } else { @last == suspects[@count - 1].number }
}

pub spec fn are_in_order(suspects: [Suspect]) -> Bool {
  every i in 0..suspects.size, j in i + 1..suspects.size { suspects[i].number < suspects[j].number }
}

pub proof fn same_members_give_same_list(first: [Suspect], second: [Suspect]) {
  require are_in_order(first), are_in_order(second)
  require every suspect in first { second.has(suspect) }
  require every suspect in second { first.has(suspect) }
  claim first == second
}

proof fn full_range_has_every_key(
  rows: SpecMap<ChangeNumber, Change>,
  after: Int,
  through: ChangeNumber,
) {
  require after >= 0,
    every number: ChangeNumber {
      if rows.has(number) { after < number <= through }
    }

  decreases through
  claim if after <= through {
    rows.size() <= through - after
      and (rows.size() == through - after) == every number: ChangeNumber {
        if after < number <= through { rows.has(number) }
      }
  }

  if through > max(after, 1) {
    full_range_has_every_key(rows.without(through), after, through - 1)
  }
}
