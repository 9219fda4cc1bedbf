// The changes that have been published, by number.
import server/store
import ./names { ChangeNumber, Name }
import ./rejection { Rejection }

pub data Change { squad: Name, components: Set<Name> }

pub type Changes { rows: store.Table<ChangeNumber, Change> = store.Table() }

pub Changes is store.Tables { may edit }

pub fn Changes.new() -> Changes { Changes {} }

// Returns false for a repeat. A change is never edited, since squads may have been told of it.
pub fn Changes.add(edit self, number: ChangeNumber, change: Change) -> Bool {
  if @rows.get(number) is some(published) {
    if published != change { fail Rejection.conflict }
    return false
  }

  @rows.insert(number, change)
  true
}
