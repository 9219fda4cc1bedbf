// Numbers on both sides of a block's edge, and more for one squad than a list keeps.
type Number = Int where 50 <= it < 80

table Suite | label: Name {
  a         | "a"
  ab        | "ab"
  b         | "b"
}

type Edit = sets(Suite, from: Number, through: Number, skips: Set<Number>) | adds(Suite, Number)

fn suspect_at(number: ChangeNumber) -> Suspect {
  Suspect { number, squad: if number % 4 == 0 { "pay" } else { "web" } }
}

fn expected_highest(held: Set<(Suite, Number)>, squad: Name) -> Highest {
  var numbers = List<ChangeNumber>()
  for number in reverse 50..80 {
    is_held = Suite.all.any(suite => held.has((suite, number)))
    if is_held and suspect_at(number).squad == squad { numbers.push(number) }
  }

  Highest { numbers: numbers.first_items(10), has_more: numbers.size > 10 }
}

test "a squad's highest are the highest of all its tests' changes" (edits: List<Edit>) {
  var roster = Roster.new(), held = Set<(Suite, Number)>()
  for step in edits {
    before = copy roster
    var affected = Set<Name>()
    match step {
      :sets(suite, from, through, skips) => {
        held.retain(each => each.0 != suite)
        var suspects = List<Suspect>()
        for number in from..=through {
          if skips.has(number) { continue }
          held.add((suite, number))
          suspects.push(suspect_at(number))
        }

        roster.set(suite.label, suspects, edit affected, proof_only(Changes.new()))
      }
      :adds(suite, number) => if held.add((suite, number)) {
        roster.add(suite.label, suspect_at(number), edit affected, proof_only(Changes.new()))
      }
    }

    for squad in ["web", "pay"] {
      expect roster.highest(squad) == expected_highest(held, squad)
      expect affected.has(squad) or roster.highest(squad) == before.highest(squad)
    }
  }
}
