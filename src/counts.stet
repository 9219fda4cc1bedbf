// A count for each change. One result moves the counts of many neighboring changes, so those share
// a row, which is saved once.
import server/store
import ./names { ChangeNumber }

const block_size = 64

pub type Counts { blocks: store.Table<Int, [Int; block_size]> = store.Table() }

pub Counts is store.Tables { may edit }

pub fn Counts.new() -> Counts { Counts {} }

pub fn Counts.of(self, number: ChangeNumber) -> Int {
  @blocks.read(number / block_size, block => block[number % block_size]) else 0
}

// Returns the new count.
pub fn Counts.add(edit self, number: ChangeNumber, amount: Int) -> Int {
  (key, at) = (number / block_size, number % block_size)
  var block = @blocks.get(key) else [0; block_size]
  block[at] += amount
  @blocks.put(key, block)
  block[at]
}
