// A count for each change. One result moves the counts of many neighboring changes, so those share
// a row, which is saved once.
import server/store
import ./names { ChangeNumber }

const block_size = 64

pub type Counts { blocks: store.Table<Int, [Int; block_size]> = store.Table() }

pub Counts is store.Tables { may edit }

pub fn Counts.new() -> Counts { Counts {} }

pub fn Counts.of(self, number: ChangeNumber) -> Int {
  claim result == @at(number)

  @blocks.read(number / block_size, block => block[number % block_size]) else 0
}

// Returns the changes after that number whose count isn't zero, in order, stopping at `limit`.
pub fn Counts.after(self, after: ChangeNumber?, limit: Int) -> List<(ChangeNumber, Int)> {
  var found = List<(ChangeNumber, Int)>()
  for row in @blocks.all().from((after else 0) / block_size) {
    first = row.key() * block_size
    for at, count in row.value() {
      if found.size >= limit { return found }
      if count != 0 and first + at > (after else 0) { found.push((first + at, count)) }
    }
  }

  found
}

// Returns the new count.
pub fn Counts.add(edit self, number: ChangeNumber, amount: Int) -> Int {
  claim result == @at(number)
  claim every other: ChangeNumber {
    @at(other) == (old self).at(other) + if other == number { amount } else { 0 }
  }

  (key, at) = (number / block_size, number % block_size)
  var block = @blocks.get(key) else [0; block_size]
  block[at] += amount
  @blocks.put(key, block)
  block[at]
}

// ## What the claims mean

pub spec fn Counts.at(self, number: ChangeNumber) -> Int {
  if @blocks.row(number / block_size) is some(block) { block[number % block_size] } else { 0 }
}
