// Names and change numbers. Each is checked once, where it's read.

const max_name_size = 200

// Changes are numbered consecutively, in the order that they landed.
pub type ChangeNumber = Int where it >= 1

// A run of change numbers. With no `after`, it starts at the first change.
pub data Span { after: ChangeNumber?, through: ChangeNumber }

// The name of a squad, a component or a test.
pub type Name = Text where is_name(it)

// A leading # is kept for the broker's own channels, so that no squad can share one.
fn is_name(text: Str) -> Bool {
  1 <= text.size <= max_name_size and text[0] != '#' and text.bytes.all(c => c is '!'..='~')
}

// ## What the claims mean

pub spec fn Span.has(self, number: ChangeNumber) -> Bool { (@after else 0) < number <= @through }
