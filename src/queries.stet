// Answers the requests that only read.
import ./bisect
import ./names { ChangeNumber, Name, Span }
import ./state { State }

const max_page_size = 1_000

pub type Query =
  | status(test: Name)
  | suspects(test: Name, after: ChangeNumber?)
  | next(test: Name)
  | failing(after: Name?)

// Returns the reply, without its last newline.
pub fn answer(state: State, query: Query, page_size: Size = max_page_size) -> Text {
  match query {
    :status(test) => "OK {status(state, test)}"
    :suspects(test, after) => listing(page_of_suspects(state, test, after, page_size))
    :next(test) => "OK {number_or_none(bisect.next_to_test(state.suspects(test)))}"
    :failing(after) => listing(state.results.failing_tests(after, page_size).map(test => "{test}"))
  }
}

fn status(state: State, test: Name) -> Text {
  window = state.results.window(test)
  span = window.span() else {
    return if window.last_pass is some(pass) { "passing pass={pass}" } else { "untested" }
  }

  "failing pass={number_or_none(span.after)} fail={span.through}"
    + " suspects={state.suspects(test).size} missing={state.changes.count_missing(span)}"
}

fn page_of_suspects(state: State, test: Name, after: ChangeNumber?, page_size: Size) -> List<Text> {
  span = state.results.window(test).span() else return []
  rest = if (after else 0) > (span.after else 0) { Span { ..span, after } } else { span }
  page = state.changes.suspects(rest, state.scopes.of(test), limit: page_size)
  page.map(suspect => "{suspect.number} {suspect.squad}")
}

fn listing(lines: [Text]) -> Text {
  var reply = "OK {lines.size}"
  for line in lines { reply.add("\n{line}") }

  reply
}

fn number_or_none(number: ChangeNumber?) -> Text {
  if number is some(known) { "{known}" } else { "none" }
}
