// What a build machine can publish, which includes taking a result or a skip back.
import ./changes { Change }
import ./names { ChangeNumber, Name }
import ./window { Outcome }

pub type Fact =
  | change(number: ChangeNumber, change: Change)
  | scope(test: Name, components: Set<Name>)
  | outcome(test: Name, number: ChangeNumber, outcome: Outcome)
  | retraction(test: Name, number: ChangeNumber, outcome: Outcome)
  | skip(number: ChangeNumber)
  | skip_retraction(number: ChangeNumber)

// What became of a fact that wasn't refused.
pub type Receipt = accepted | nothing_to_retract

pub table Receipt.reply(self) -> Str {
  :accepted           => "OK"
  :nothing_to_retract => "OK none"
}

// ## What the claims mean

// The smallest thing that a fact can say.
pub type Detail =
  | owned(number: ChangeNumber, squad: Name)
  | touched(number: ChangeNumber, component: Name)
  | needed(test: Name, component: Name)
  | ran(test: Name, number: ChangeNumber, outcome: Outcome)
  | skipped(number: ChangeNumber)

pub spec fn Fact.gives(self, detail: Detail) -> Bool {
  match detail {
    :owned(at, squad) => self is :change(number, change) and number == at and change.squad == squad
    :touched(at, component) =>
      self is :change(number, change) and number == at and change.components.has(component)
    :needed(subject, component) =>
      self is :scope(test, components) and test == subject and components.has(component)
    :ran(test, number, outcome) => self == :outcome(test, number, outcome)
    :skipped(number) => self == :skip(number)
  }
}

pub spec fn Fact.retracted(self) -> Detail? {
  match self {
    :retraction(test, number, outcome) => :ran(test, number, outcome)
    :skip_retraction(number) => :skipped(number)
    :change(_, _) | :scope(_, _) | :outcome(_, _, _) | :skip(_) => none
  }
}

pub spec fn Fact.retracts(self, detail: Detail) -> Bool { @retracted() == detail }

// Whether one of the facts gives the detail, and no later one retracts it.
pub spec fn stands(facts: [Fact], detail: Detail) -> Bool {
  any i in 0..facts.size {
    facts[i].gives(detail) and every j in i + 1..facts.size { not facts[j].retracts(detail) }
  }
}
