fn rejection_of(line: Str) -> Rejection? {
  _ = parse(line) catch reason { return reason }
  none
}

test "a malformed request is told why" {
  for (line, reason) in [
    ("", Rejection.command),
    ("change 1 web ui", :command),
    ("CHANGE 1", :args),
    ("PASS t", :args),
    ("FAIL t 1 2", :args),
    ("RETRACT", :args),
    ("RETRACT PASS k", :args),
    ("RETRACT FAIL k 1 2", :args),
    ("RETRACT TEST k 100", :args),
    ("RETRACT CHANGE 1 web", :args),
    ("RETRACT pass k 100", :args),
    ("RETRACT PASS k 0", :number),
    ("RETRACT FAIL #k 1", :name),
    ("SKIP", :args),
    ("SKIP 4 5", :args),
    ("SKIP 0", :number),
    ("RETRACT SKIP", :args),
    ("RETRACT SKIP k 4", :args),
    ("RETRACT SKIP x", :number),
    ("STATUS", :args),
    ("AUTH", :args),
    ("SUBSCRIBE", :args),
    ("SUBSCRIBE web -1", :number),
    ("SUBSCRIBE #news", :name),
    ("SUBSCRIBE #brief:", :name),
    ("SUBSCRIBE #brief:#unreliable", :name),
    ("SUBSCRIBE #brief:#brief:a", :name),
    ("SUBSCRIBE #brief:{"x".repeat(201)}", :name),
    ("NEXT", :args),
    ("FAILING a b", :args),
    ("BLAME", :args),
    ("BLAME a 1 2", :args),
    ("BLAME #brief:a", :name),
    ("BLAME a 0", :number),
    ("WHY", :args),
    ("WHY 1 a b", :args),
    ("WHY 0", :number),
    ("WHY 1 #a", :name),
    ("CULPRITS 1 2", :args),
    ("CULPRITS 0", :number),
    ("TEST t", :args),
    ("SUSPECTS t 1 2", :args),
    ("FAIL 1 t", :number),
    ("CHANGE 0 web ui", :number),
    ("CHANGE -1 web ui", :number),
    ("CHANGE 9223372036854775808 web ui", :number),
    ("CHANGE 1 #unreliable ui", :name),
    ("CHANGE 1 web é", :name),
    ("CHANGE 1 web {"x".repeat(201)}", :name),
  ] {
    expect rejection_of(line) == reason
  }
}

test "the largest number and the longest name are accepted" {
  name = "x".repeat(200)
  expect parse("CHANGE 9223372036854775807 {name}")
    == :publish(:change(Int.max_value(), Change { squad: name, components: Set() }))
}

fn Fact.line(self) -> Text {
  match self {
    :change(number, change) => "CHANGE {number} {change.squad} {spaced(change.components)}"
    :scope(test, components) => "TEST {test} {spaced(components)}"
    :outcome(test, number, :passed) => "PASS {test} {number}"
    :outcome(test, number, :failed) => "FAIL {test} {number}"
    :retraction(test, number, :passed) => "RETRACT PASS {test} {number}"
    :retraction(test, number, :failed) => "RETRACT FAIL {test} {number}"
    :skip(number) => "SKIP {number}"
    :skip_retraction(number) => "RETRACT SKIP {number}"
  }
}

fn spaced(names: Set<Name>) -> Text { names.map(name => "{name}").join(" ") }

test "any fact is read as it was written" (fact: Fact) {
  if fact is :scope(_, components) and components.is_empty() {
    expect rejection_of(fact.line()) == :args
  } else {
    expect parse(fact.line()) == :publish(fact)
  }
}
