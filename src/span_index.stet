// Lets a table find the spans that have a change, without reading any others.
//
// A span's pivot is the first of its changes that a binary search of all the numbers comes to. So
// the spans that have a change are under the 63 or fewer pivots on the way to that change. Those
// under one pivot all reach it, so only their end on the change's side has to be compared.
import ./names { ChangeNumber, Span }

// A table needs an index for each end of its spans.
pub type End = lower | upper

// A pivot, and a bound that's smaller the further that a span reaches from it.
pub type SpanKey = (Int, Int)

// Stands for one index's keys under `pivot`, as far as `bound`.
pub data KeyRange { end: End, pivot: Int, bound: Int }

pub fn key_of(span: Span, end: End) -> SpanKey {
  match end {
    :lower => (pivot_of(span), span.after else 0)
    :upper => (pivot_of(span), -span.through)
  }
}

// Returns the ranges that hold a key of each span that has the change, and no other span's.
pub fn ranges_for(number: ChangeNumber) -> List<KeyRange> {
  claim every span: Span { span.has(number) == result.any(range => range.finds(span)) }

  var ranges = List<KeyRange>(), low = 0, high = Int.max_value()
  loop {
    invariant 0 <= low < number <= high
    invariant every span: Span {
      if ranges.any(range => range.finds(span)) {
        span.has(number)
      } else if span.has(number) {
        low <= (span.after else 0)
          and span.through <= high
          and pivot_of(span) == pivot_of(span, low, high)
      }
    }

    pivot = middle(low, high)
    if number <= pivot {
      ranges.push(KeyRange { end: :lower, pivot, bound: number - 1 })
      high = pivot - 1
    } else {
      ranges.push(KeyRange { end: :upper, pivot, bound: -number })
      low = pivot
    }

    if number == pivot { return ranges }
  }
}

// Returns the ranges that hold a key of each span that overlaps this one from a pivot outside it.
// Such a span has one of this one's ends. Any span whose pivot is inside it overlaps it too.
pub fn ranges_around(span: Span) -> List<KeyRange> {
  first = (span.after else 0) + 1
  ranges_for(first).filter(range => range.pivot < first)
    + ranges_for(span.through).filter(range => range.pivot > span.through)
}

// Searches the numbers above `low`, up to `high`. An empty span gets 0, which no search comes to.
fn pivot_of(span: Span, low: Int = 0, high: Int = Int.max_value()) -> Int {
  require 0 <= low <= high
  decreases high - low
  claim result == 0 or (span.after else 0) < result <= span.through

  if low == high { return 0 }
  pivot = middle(low, high)
  if span.through < pivot { return pivot_of(span, low, pivot - 1) }
  if (span.after else 0) >= pivot { return pivot_of(span, pivot, high) }
  pivot
}

fn middle(low: Int, high: Int) -> Int { low + (high - low) / 2 + 1 }

// ## What the claims mean

pub spec fn KeyRange.finds(self, span: Span) -> Bool {
  (pivot, bound) = key_of(span, @end)
  pivot == @pivot and bound <= @bound
}
