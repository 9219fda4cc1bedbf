// Counts the tests that each of a squad's changes is a suspect of. Those counts aren't saved, since
// one result could move all of them.
//
// It takes the squad's changes a batch at a time, and reads the tests once for each batch. A larger
// batch saves reading and takes memory, so it only outgrows the reply if there's much to read.
import ./names { ChangeNumber, Name, Span }
import ./scopes { Scopes }
import ./state { State }

// A batch's *room* is how many different components it may hold. Each takes its name and 128 bytes.
// These three factors only trade memory for time, and change no count.
//
// The basic room is this much for each line of the page. Changes with a few components each then
// fill a page in one batch, which takes about a kilobyte for each line.
const room_per_line = 4

// A batch that needs more gets room in proportion to what it will have to read, which is each test
// in its span and each of their components. For each component that it holds, it then reads at most
// half a test and 16 of the tests' components. A test counts for more because it's a row to fetch,
// and a component is one lookup. Dividing by less would hold more of a large suite in memory twice.
const room_per_test_read = 2
const components_read_per_room = 16

pub data Blame { number: ChangeNumber, tests: Size = 0 }

// Returns the squad's suspects after that number, in order, stopping at `limit` of them.
pub fn page(state: State, squad: Name, after: ChangeNumber?, limit: Size) -> List<Blame> {
  highest = state.suspected.highest(squad).numbers.first() else return []
  var found = List<Blame>(), rest = Span { after, through: highest }
  while found.size < limit {
    var batch = next_batch(state, squad, rest, limit)
    span = batch.span() else break
    state.results.scan_overlapping(span, (test, range) => batch.count(test, range, state.scopes))
    found.extend(batch.blames.filter(blame => blame.tests > 0))
    rest.after = span.through
  }

  found.truncate(limit)
  found
}

// Takes the squad's first changes in the span. Sizing the larger room means reading the tests, so
// that's only done once the basic room is full. If it's no larger, the batch stays as it is.
fn next_batch(state: State, squad: Name, rest: Span, page_size: Size) -> Batch {
  var batch = Batch { max_changes: min(page_size, max_changes_per_batch) }
  basic_room = room_per_line * page_size
  batch.fill(state, squad, rest, basic_room)
  if batch.touching.size >= basic_room and batch.span() is some(taken) {
    batch.fill(state, squad, Span { ..rest, after: taken.through }, room_for_tests(state, taken))
  }

  batch
}

fn room_for_tests(state: State, span: Span) -> Int {
  var tests = 0, components = 0
  state.results.scan_overlapping(span, (test, _) => {
    tests += 1
    components += state.scopes.count_components(test)
  })

  room_per_test_read * tests + components / components_read_per_room
}

// ## A batch

type Batch {
  max_changes: Size,
  blames: List<Blame> = [],
  // Which of the changes touched each component.
  touching: Map<Name, ChangeBits> = Map(),
}

fn Batch.can_take_more(self, room: Int) -> Bool {
  @blames.size < @max_changes and @touching.size < room
}

// Adds the squad's changes in the span, in order, until it's full. The last may overrun the room.
fn Batch.fill(edit self, state: State, squad: Name, span: Span, room: Int) {
  if not @can_take_more(room) { return }
  state.changes.scan(span, (number, change) => {
    if change.squad != squad { return true }
    @add(number, change.components)
    @can_take_more(room)
  })
}

fn Batch.add(edit self, number: ChangeNumber, components: Set<Name>) {
  at = @blames.size
  @blames.push(Blame { number })
  for component in components { @touching.get_or_insert(component, ChangeBits {}).add(at) }
}

fn Batch.span(self) -> Span? {
  first = try @blames.first()
  Span { after: ChangeNumber.of(first.number - 1), through: @blames[@blames.size - 1].number }
}

// Counts a failing test for each change in its range that's relevant to it.
fn Batch.count(edit self, test: Name, range: Span, scopes: Scopes) {
  start = @blames.partition_point(blame => blame.number <= (range.after else 0))
  end = @blames.partition_point(blame => blame.number <= range.through)
  if start == end { return }

  var relevant = ChangeBits {}
  has_components = scopes.scan(test, component => {
    if @touching.get(component) is some(bits) { relevant.add_all(bits) }
  })

  for at in start..end {
    if not has_components or relevant.has(at) { @blames[at].tests += 1 }
  }
}

// ## A set of a batch's changes

const bits_per_word = 64
const word_count = 16  // enough for a page of 1,000 lines
const max_changes_per_batch = word_count * bits_per_word

// It has a bit for each position in the batch.
type ChangeBits { words: [u64; word_count] = [0; word_count] }

fn ChangeBits.add(edit self, at: Size) {
  @words[at / bits_per_word] |= u64(1) << (at % bits_per_word)
}

fn ChangeBits.add_all(edit self, other: ChangeBits) {
  for word in 0..word_count { @words[word] |= other.words[word] }
}

fn ChangeBits.has(self, at: Size) -> Bool {
  ((@words[at / bits_per_word] >> (at % bits_per_word)) & 1) == 1
}
