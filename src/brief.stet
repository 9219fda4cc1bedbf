// What a squad's quiet channel says of its changes.
import ./names { ChangeNumber }

pub const max_listed = 10

// The highest few of some changes, highest first, and whether there are others.
pub data Highest { numbers: List<ChangeNumber> = [], has_more: Bool = false }

pub data Brief { suspects: Highest = Highest {}, culprits: Highest = Highest {} }

fn Highest.words(self) -> Text {
  if @numbers.is_empty() { return "none" }
  @numbers.map(number => "{number}").join(",") + if @has_more { ",more" } else { "" }
}

pub fn Brief.line(self) -> Text {
  "BRIEF suspects={@suspects.words()} culprits={@culprits.words()}"
}

// ## What the claims mean

pub spec fn is_falling(numbers: [ChangeNumber]) -> Bool {
  every i in 0..numbers.size, j in i + 1..numbers.size { numbers[i] > numbers[j] }
}

// Whether these are the highest `limit` of the changes that `is_meant` is true of, highest first,
// or else all of them.
pub spec fn are_highest(
  numbers: [ChangeNumber],
  limit: Int,
  is_meant: fn(ChangeNumber) -> Bool,
) -> Bool {
  is_falling(numbers)
    and numbers.size <= limit
    and (every listed in numbers { is_meant(listed) })
    and every number: ChangeNumber {
      if is_meant(number) and not numbers.has(number) {
        numbers.size == limit and every listed in numbers { listed > number }
      }
    }
}

pub spec fn Highest.sums_up(self, is_meant: fn(ChangeNumber) -> Bool) -> Bool {
  are_highest(@numbers, 10, is_meant)
    and @has_more == any number: ChangeNumber { is_meant(number) and not @numbers.has(number) }
}

pub proof fn the_longer_list_has_another(longer: [ChangeNumber], shorter: [ChangeNumber]) {
  require is_falling(longer), longer.size > shorter.size
  claim any number in longer { not shorter.has(number) }

  if longer.all(number => shorter.has(number)) { pigeonhole(longer, number => number, shorter) }
}

// Two lists are the same if each has all of the other's numbers, down to where it's full.
pub proof fn the_highest_are_unique(first: [ChangeNumber], second: [ChangeNumber]) {
  require are_highest(first, 10, number => first.has(number) or second.has(number))
  require are_highest(second, 10, number => first.has(number) or second.has(number))
  claim first == second
}
