fn times_found(span: Span, number: ChangeNumber) -> Int {
  ranges_for(number).count(range => {
    (pivot, bound) = key_of(span, range.end)
    pivot == range.pivot and bound <= range.bound
  })
}

fn check_span(after: Int, through: ChangeNumber, number: ChangeNumber) {
  expected = if after < number <= through { 1 } else { 0 }
  expect times_found(Span { after: ChangeNumber.of(after), through }, number) == expected
}

test "a span is found once for each of its changes, and never for another" {
  base = each(0, (1 << 62) - 5, Int.max_value() - 10)
  for after in 0..=10 {
    for through in 1..=10 {
      for number in 1..=10 { check_span(base + after, base + through, base + number) }
    }
  }
}

test "so is a span of any length" (after: ChangeNumber, through: ChangeNumber, at: ChangeNumber) {
  for number in [after, through, at] { check_span(after, through, number) }
}
