fn times_found(span: Span, ranges: [KeyRange]) -> Int {
  ranges.count(range => {
    (pivot, bound) = key_of(span, range.end)
    pivot == range.pivot and bound <= range.bound
  })
}

fn check_span(after: Int, through: ChangeNumber, number: ChangeNumber) {
  expected = if after < number <= through { 1 } else { 0 }
  expect times_found(Span { after: ChangeNumber.of(after), through }, ranges_for(number))
    == expected
}

test "a span is found once for each of its changes, and never for another" {
  base = each(0, (1 << 62) - 5, Int.max_value() - 10)
  for after in 0..=10 {
    for through in 1..=10 {
      for number in 1..=10 { check_span(base + after, base + through, base + number) }
    }
  }
}

test "a span of any length is found once for a change in it, and never for another" (
  after: ChangeNumber,
  through: ChangeNumber,
  at: ChangeNumber,
) {
  for number in [after, through, at] { check_span(after, through, number) }
}

test "a span is found once by each span that it overlaps, and never by another" {
  base = each(0, (1 << 62) - 5, Int.max_value() - 10)
  var spans = List<Span>()
  for after in base..base + 10 {
    for through in after + 1..=base + 10 {
      spans.push(Span { after: ChangeNumber.of(after), through })
    }
  }

  for wanted in spans {
    ranges = ranges_around(wanted)
    for span in spans {
      inside = if (wanted.after else 0) < pivot_of(span) <= wanted.through { 1 } else { 0 }
      overlaps = max(span.after else 0, wanted.after else 0) < min(span.through, wanted.through)
      expect inside + times_found(span, ranges) == if overlaps { 1 } else { 0 }
    }
  }
}
