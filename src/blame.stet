// Counts the tests that each of a squad's changes is a suspect of. Those counts aren't saved, since
// one result could move all of them.
//
// It takes the squad's changes a batch at a time, so that each is read once for all of its tests,
// and a query holds little more than its reply.
import ./names { ChangeNumber, Name, Span }
import ./scopes { Scopes }
import ./state { State }

// How many changes and components a batch may hold, for each line of the page.
const batch_size_per_line = 4

pub data Blame { number: ChangeNumber, tests: Size = 0 }

// Returns the squad's suspects after that number, in order, stopping at `limit` of them.
pub fn page(state: State, squad: Name, after: ChangeNumber?, limit: Size) -> List<Blame> {
  highest = state.suspected.highest(squad).numbers.first() else return []
  var found = List<Blame>(), rest = Span { after, through: highest }
  while found.size < limit {
    var batch = Batch {}
    state.changes.scan(rest, (number, change) => {
      if change.squad == squad { batch.add(number, change.components) }
      batch.size < batch_size_per_line * limit
    })

    span = batch.span() else break
    state.results.scan_overlapping(span, (test, range) => batch.count(test, range, state.scopes))
    found.extend(batch.blames.filter(blame => blame.tests > 0))
    rest.after = span.through
  }

  found.truncate(limit)
  found
}

type Batch {
  blames: List<Blame> = [],
  // For each component, the places in `blames` of the changes that touched it.
  places: Map<Name, List<Size>> = Map(),
  size: Size = 0,
}

fn Batch.add(edit self, number: ChangeNumber, components: Set<Name>) {
  for component in components { @places.get_or_insert(component, []).push(@blames.size) }
  @blames.push(Blame { number })
  @size += 1 + components.size
}

fn Batch.span(self) -> Span? {
  first = try @blames.first()
  Span { after: ChangeNumber.of(first.number - 1), through: @blames[@blames.size - 1].number }
}

// Counts a failing test for each change in its range that's relevant to it.
fn Batch.count(edit self, test: Name, range: Span, scopes: Scopes) {
  start = @blames.partition_point(blame => blame.number <= (range.after else 0))
  end = @blames.partition_point(blame => blame.number <= range.through)
  if start == end { return }

  var is_touched = List.filled(end - start, false)
  has_components = scopes.scan(test, component => {
    if @places.get(component) is some(places) {
      for place in places {
        if start <= place < end { is_touched[place - start] = true }
      }
    }
  })

  for place in start..end {
    if is_touched[place - start] or not has_components { @blames[place].tests += 1 }
  }
}
