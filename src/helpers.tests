// Lets a test talk to a State in the protocol's words, with no disk or network.
import ./protocol
import ./queries
import ./state { State }

// Returns the reply. As in the server, a rejected request's draft is discarded.
pub fn send(edit state: State, line: Str) -> Text {
  var draft = copy state
  reply = respond(edit draft, line) catch reason { return "ERR {reason.name}" }
  state = draft
  reply
}

fn respond(edit state: State, line: Str) -> Text {
  match protocol.parse(line) {
    :query(query) => queries.answer(state, query)
    :publish(fact) => state.publish(fact).reply()
    :auth(_) | :subscribe(_, _) => panic("that needs a connection")
  }
}

pub fn publish(edit state: State, lines: [Str]) {
  for line in lines { expect send(edit state, line) == "OK" }
}

pub fn state_after(lines: [Str]) -> State {
  var state = State.new()
  publish(edit state, lines)
  state
}

// Changes 2, 4, 5 and 6 are relevant to the test `checkout`.
pub fn shop() -> State {
  state_after([
    "TEST checkout cart billing",
    "CHANGE 1 search index",
    "CHANGE 2 web cart",
    "CHANGE 3 search index",
    "CHANGE 4 pay billing",
    "CHANGE 5 web ui cart",
    "CHANGE 6 growth cart",
    "CHANGE 7 search index",
  ])
}

// Returns all of a channel's notices.
pub fn heard(state: State, channel: Str) -> List<Text> {
  state.channels.after(channel, 0, Int.max_value()).map(notice => notice.line())
}
