// What a squad's quiet channel says of its changes.
import ./names { ChangeNumber }

pub const max_listed = 10

// The highest few of some changes, highest first, and whether there are others.
pub data Highest { numbers: List<ChangeNumber> = [], has_more: Bool = false }

pub data Brief { suspects: Highest = Highest {}, culprits: Highest = Highest {} }

fn Highest.words(self) -> Text {
  if @numbers.is_empty() { return "none" }
  @numbers.map(number => "{number}").join(",") + if @has_more { ",more" } else { "" }
}

pub fn Brief.line(self) -> Text {
  "BRIEF suspects={@suspects.words()} culprits={@culprits.words()}"
}
