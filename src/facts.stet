// What a build machine can publish, which includes taking a result back.
import ./changes { Change }
import ./names { ChangeNumber, Name }
import ./window { Outcome }

pub type Fact =
  | change(number: ChangeNumber, change: Change)
  | scope(test: Name, components: Set<Name>)
  | outcome(test: Name, number: ChangeNumber, outcome: Outcome)
  | retraction(test: Name, number: ChangeNumber, outcome: Outcome)

// What became of a fact that wasn't refused. Only a retraction can find no such result.
pub type Receipt = accepted | no_such_result

pub table Receipt.reply(self) -> Str {
  :accepted       => "OK"
  :no_such_result => "OK none"
}

// ## What the claims mean

// The smallest thing that a fact can say.
pub type Detail =
  | owned(number: ChangeNumber, squad: Name)
  | touched(number: ChangeNumber, component: Name)
  | needed(test: Name, component: Name)
  | ran(test: Name, number: ChangeNumber, outcome: Outcome)

pub spec fn Fact.gives(self, detail: Detail) -> Bool {
  match detail {
    :owned(at, squad) => self is :change(number, change) and number == at and change.squad == squad
    :touched(at, component) =>
      self is :change(number, change) and number == at and change.components.has(component)
    :needed(subject, component) =>
      self is :scope(test, components) and test == subject and components.has(component)
    :ran(test, number, outcome) => self == :outcome(test, number, outcome)
  }
}

pub spec fn Fact.retracts(self, detail: Detail) -> Bool {
  self is :retraction(test, number, outcome) and detail == :ran(test, number, outcome)
}

// Whether one of the facts gives the detail, and no later one retracts it.
pub spec fn stands(facts: [Fact], detail: Detail) -> Bool {
  any i in 0..facts.size {
    facts[i].gives(detail) and every j in i + 1..facts.size { not facts[j].retracts(detail) }
  }
}
