// Counts the tests that each of a squad's changes is a suspect of. Those counts aren't saved, since
// one result could move all of them.
//
// It takes the squad's changes a batch at a time, and reads the tests once for each batch. A larger
// batch saves reading and takes memory, so it only outgrows the reply if there's much to read.
import ./names { ChangeNumber, Name, Span }
import ./scopes { Scopes }
import ./state { State }

const words_per_batch = 16

// A batch has room for this many different components for each line of the page.
const components_per_line = 4

// If that isn't enough, it gets room in proportion to the tests that each batch would have to read.
// Reading them again then costs only a fixed multiple of filling the batch.
const components_per_test = 2
const test_components_per_component = 16

pub data Blame { number: ChangeNumber, tests: Size = 0 }

// Returns the squad's suspects after that number, in order, stopping at `limit` of them.
pub fn page(state: State, squad: Name, after: ChangeNumber?, limit: Size) -> List<Blame> {
  highest = state.suspected.highest(squad).numbers.first() else return []
  var found = List<Blame>(), rest = Span { after, through: highest }
  while found.size < limit {
    var batch = next_batch(state, squad, rest, limit)
    span = batch.span() else break
    state.results.scan_overlapping(span, (test, range) => batch.count(test, range, state.scopes))
    found.extend(batch.blames.filter(blame => blame.tests > 0))
    rest.after = span.through
  }

  found.truncate(limit)
  found
}

// Takes the squad's first changes in the span.
fn next_batch(state: State, squad: Name, rest: Span, page_size: Size) -> Batch {
  var batch = Batch {}, room = components_per_line * page_size, has_grown = false
  state.changes.scan(rest, (number, change) => {
    if change.squad != squad { return true }
    batch.add(number, change.components)
    if batch.touching.size >= room and not has_grown {
      room = room_for_tests(state, batch.span() else panic("a change was just added"))
      has_grown = true
    }

    batch.blames.size < min(page_size, 64 * words_per_batch) and batch.touching.size < room
  })

  batch
}

fn room_for_tests(state: State, span: Span) -> Int {
  var tests = 0, components = 0
  state.results.scan_overlapping(span, (test, _) => {
    tests += 1
    components += state.scopes.count_components(test)
  })

  components_per_test * tests + components / test_components_per_component
}

// A bit for each of a batch's changes.
type Bits = [u64; words_per_batch]

type Batch {
  blames: List<Blame> = [],
  // Which of the changes touched each component.
  touching: Map<Name, Bits> = Map(),
}

fn Batch.add(edit self, number: ChangeNumber, components: Set<Name>) {
  at = @blames.size
  @blames.push(Blame { number })
  for component in components {
    @touching.get_or_insert(component, [0; words_per_batch])[at / 64] |= u64(1) << (at % 64)
  }
}

fn Batch.span(self) -> Span? {
  first = try @blames.first()
  Span { after: ChangeNumber.of(first.number - 1), through: @blames[@blames.size - 1].number }
}

// Counts a failing test for each change in its range that's relevant to it.
fn Batch.count(edit self, test: Name, range: Span, scopes: Scopes) {
  start = @blames.partition_point(blame => blame.number <= (range.after else 0))
  end = @blames.partition_point(blame => blame.number <= range.through)
  if start == end { return }

  var relevant: Bits = [0; words_per_batch]
  has_components = scopes.scan(test, component => {
    if @touching.get(component) is some(bits) {
      for word in 0..words_per_batch { relevant[word] |= bits[word] }
    }
  })

  for at in start..end {
    if not has_components or ((relevant[at / 64] >> (at % 64)) & 1) == 1 { @blames[at].tests += 1 }
  }
}
