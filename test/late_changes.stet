// Checks that changes cost the built server little more if they arrive after their results, in
// whatever order. Each is in the range of just a few tests, so it shouldn't pay for the others.
import random
import ./broker { publish_all, with_server }

const change_count = 10_000
const batch_size = 1_000

fn result_line(test: Str, number: Int, has_passed: Bool) -> Text {
  "{if has_passed { "PASS" } else { "FAIL" }} {test} {number}"
}

// One test flips at every change. Each of the others passes somewhere, and soon has two more
// results, which may leave it failing or not, with a contradiction or without.
fn draw_results(edit rng: random.Rng) -> List<Text> {
  var earlier = List.filled_by(change_count, i => result_line("t", i + 1, i % 2 == 0))
  var later = List<Text>()
  for i in 0..change_count / 2 {
    first = 1 + rng.below(change_count)
    earlier.push(result_line("t{i}", first, true))
    for _ in 0..2 {
      later.push(result_line("t{i}", first + rng.below(4), rng.below(4) == 0))
    }
  }

  earlier + later
}

// Returns how long a new server takes over the facts, or gives up once that's over the limit.
fn time_facts(name: Str, facts: [Text], limit: Duration) -> Duration {
  with_server(data: name, () => {
    start = Clock.monotonic()
    for batch in facts.chunks(batch_size) {
      publish_all(batch)
      if Clock.monotonic() - start > limit { break }
    }

    Clock.monotonic() - start
  })
}

fn main() {
  var rng = random.new(1)
  results = draw_results(edit rng)
  changes = List.filled_by(change_count, i => "CHANGE {i + 1} web ui")
  var shuffled = copy changes
  rng.shuffle(edit shuffled)

  on_time = time_facts("on-time", changes + results, forever)
  limit = on_time * 3 + 2s
  var too_slow = List<Text>()
  for (name, late) in [("rising", changes), ("falling", changes.reversed()), ("random", shuffled)] {
    if time_facts(name, copy results + late, limit) > limit { too_slow.push(name) }
  }

  if not too_slow.is_empty() { panic("these orders took over {limit}: {too_slow}") }
}
