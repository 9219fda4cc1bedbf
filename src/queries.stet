// Answers the requests that only read.
import ./names { ChangeNumber, Name }
import ./state { State }

pub type Query = status(test: Name)

// Returns the reply, without its last newline.
pub fn answer(state: State, query: Query) -> Text {
  match query {
    :status(test) => "OK {status(state, test)}"
  }
}

fn status(state: State, test: Name) -> Text {
  window = state.results.window(test)
  match (window.last_pass, window.first_failure) {
    (none, none) => "untested"
    (some(pass), none) => "passing pass={pass}"
    (pass, some(failure)) => "failing pass={number_or_none(pass)} fail={failure}"
  }
}

fn number_or_none(number: ChangeNumber?) -> Text {
  if number is some(known) { "{known}" } else { "none" }
}
