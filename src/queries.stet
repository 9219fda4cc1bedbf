// Answers the requests that only read.
import ./blame
import ./changes { Suspect }
import ./names { ChangeNumber, Name }
import ./state { State }

const max_page_size = 1_000

pub type Query =
  | status(test: Name)
  | suspects(test: Name, after: ChangeNumber?)
  | next(test: Name)
  | failing(after: Name?)
  | blame(squad: Name, after: ChangeNumber?)
  | why(number: ChangeNumber, after: Name?)
  | culprits(after: ChangeNumber?)

// Returns the reply, without its last newline.
pub fn answer(state: State, query: Query, page_size: Size = max_page_size) -> Text {
  // SUSPECTS spells out one page of the test's suspects.
  claim if query is :suspects(test, after) {
    any page: List<Suspect> {
      state.is_page(page, test, after, page_size) and result == spelled(page)
    }
  }

  match query {
    :status(test) => "OK {status(state, test)}"
    :suspects(test, after) => list_suspects(state.suspects(test, after, page_size))
    :next(test) => "OK {number_or_none(state.next_to_test(test))}"
    :failing(after) => listing(state.results.failing_tests(after, page_size).map(test => "{test}"))
    :blame(squad, after) => listing(blame_lines(state, squad, after, page_size))
    :why(number, after) => listing(why_lines(state, number, after, page_size))
    :culprits(after) => listing(culprit_lines(state, after, page_size))
  }
}

fn status(state: State, test: Name) -> Text {
  window = state.results.window(test)
  span = window.span() else {
    return if window.last_pass is some(pass) { "passing pass={pass}" } else { "untested" }
  }

  suspects = state.changes.tally(span, state.scopes.of(test))
  "failing pass={number_or_none(span.after)} fail={span.through}"
    + " suspects={suspects.count} missing={state.changes.count_missing(span)}"
}

fn blame_lines(state: State, squad: Name, after: ChangeNumber?, limit: Size) -> List<Text> {
  blame.page(state, squad, after, limit).map(each => {
    "{each.number} tests={each.tests} broke={state.culprits.counts.of(each.number)}"
  })
}

fn why_lines(state: State, number: ChangeNumber, after: Name?, limit: Size) -> List<Text> {
  change = state.changes.get(number) else return []
  tests = state.results.failing_tests_where(after, limit, (test, span) => {
    (span.after else 0) < number <= span.through
      and state.scopes.is_touched(test, change.components)
  })

  // A test with a culprit has no other suspect.
  tests.map(test => "{test} {if state.culprits.has_test(test) { "culprit" } else { "suspect" }}")
}

fn culprit_lines(state: State, after: ChangeNumber?, limit: Size) -> List<Text> {
  state.culprits.counts.after(after, limit).map(((number, broke)) => {
    change = state.changes.get(number) else panic("a culprit has been published")
    "{number} {change.squad} broke={broke}"
  })
}

fn list_suspects(page: [Suspect]) -> Text {
  claim result == spelled(page)

  lines = page.map(suspect => "{suspect.number} {suspect.squad}")
  prove every n in 0..=page.size {
    lines[..n].flat_map(line => "\n{line}".bytes)
      == page[..n].flat_map(suspect => "\n{suspect.number} {suspect.squad}".bytes)
  }

  listing(lines)
}

fn listing(lines: [Text]) -> Text {
  claim result == "OK {lines.size}".bytes + lines.flat_map(line => "\n{line}".bytes)

  var reply = "OK {lines.size}"
  for line in lines { reply.add("\n{line}") }

  reply
}

fn number_or_none(number: ChangeNumber?) -> Text {
  if number is some(known) { "{known}" } else { "none" }
}

// ## What the claims mean

spec fn spelled(page: [Suspect]) -> [u8] {
  "OK {page.size}".bytes + page.flat_map(suspect => "\n{suspect.number} {suspect.squad}".bytes)
}
