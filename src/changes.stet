// The changes that have been published, by number.
import server/store
import ./names { ChangeNumber, Name, Span }
import ./rejection { Rejection }
import ./scopes { Scope }

pub data Change { squad: Name, components: Set<Name> }

pub data Suspect { number: ChangeNumber, squad: Name }

pub type Changes { rows: store.Table<ChangeNumber, Change> = store.Table() }

pub Changes is store.Tables { may edit }

pub fn Changes.new() -> Changes { Changes {} }

// Returns false for a repeat. A change is never edited, since squads may have been told of it.
pub fn Changes.add(edit self, number: ChangeNumber, change: Change) -> Bool {
  if @rows.get(number) is some(published) {
    if published != change { fail Rejection.conflict }
    return false
  }

  @rows.insert(number, change)
  true
}

// Returns the changes in the span that touch the scope, in order, stopping at `limit` of them.
pub fn Changes.suspects(
  self,
  span: Span,
  scope: Scope,
  limit: Int = Int.max_value(),
) -> List<Suspect> {
  var found = List<Suspect>()
  for row in @rows.all().after(span.after).through(span.through) {
    if found.size >= limit { break }
    change = row.value()
    if scope.is_touched_by(change.components) {
      found.push(Suspect { number: row.key(), squad: change.squad })
    }
  }

  found
}

// Returns how many of the span's changes haven't been published yet.
pub fn Changes.count_missing(self, span: Span) -> Int {
  span.through - (span.after else 0) - @rows.all().after(span.after).through(span.through).count()
}
