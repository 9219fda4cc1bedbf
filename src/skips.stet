// The changes that can't be built. A change can be skipped before it has been published.
import server/store
import ./names { ChangeNumber }

pub type Skips { numbers: store.Table<ChangeNumber, Bool> = store.Table() }

pub Skips is store.Tables { may edit }

pub fn Skips.new() -> Skips { Skips {} }

pub fn Skips.has(self, number: ChangeNumber) -> Bool { @numbers.has(number) }

pub fn Skips.add(edit self, number: ChangeNumber) {
  claim every other: ChangeNumber { @has(other) == ((old self).has(other) or other == number) }

  if not @has(number) { @numbers.insert(number, true) }
}

// Returns false if the change isn't skipped.
pub fn Skips.remove(edit self, number: ChangeNumber) -> Bool {
  claim result == (old self).has(number)
  claim if not result { identical(self, old self) }
  claim every other: ChangeNumber { @has(other) == ((old self).has(other) and other != number) }

  if not @has(number) { return false }
  @numbers.remove(number)
  true
}
