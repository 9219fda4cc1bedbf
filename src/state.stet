// All that the broker saves, and how each published fact changes it.
import server/saved_state
import server/store
import ./changes { Change, Changes, Suspect }
import ./names { ChangeNumber, Name }
import ./results { Results }
import ./scopes { Scopes }
import ./window { Outcome }

// What a build machine can publish.
pub type Fact =
  | change(number: ChangeNumber, change: Change)
  | scope(test: Name, components: Set<Name>)
  | outcome(test: Name, number: ChangeNumber, outcome: Outcome)

pub type State {
  pub readonly changes: Changes = Changes.new(),
  pub readonly scopes: Scopes = Scopes.new(),
  pub readonly results: Results = Results.new(),
}

pub State is store.Tables

pub const database = saved_state.Database<State>.new()

pub State is saved_state.Stored {
  fn rules(_before: State, _after: State, edit _tx: saved_state.Tx) {}
}

pub fn State.new() -> State { State {} }

pub fn State.suspects(self, test: Name) -> List<Suspect> {
  span = @results.window(test).span() else return []
  @changes.suspects(span, @scopes.of(test))
}

// Publishing a fact again changes nothing, so a build machine can always retry.
pub fn State.publish(edit self, fact: Fact) {
  match fact {
    :change(number, change) => _ = @changes.add(number, change)
    :scope(test, components) => _ = @scopes.add(test, components)
    :outcome(test, number, outcome) => _ = @results.add(test, number, outcome)
  }
}
