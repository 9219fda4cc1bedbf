// Checks that changes cost the built server little more if they arrive after their results.
import exec
import net
import settings
import ./broker { publish_all, start_server }

const change_count = 20_000

// Returns how long a new server takes over the batches, which are published one after another.
fn time_batches(port: net.Port, name: Str, batches: [List<Text>]) -> Duration {
  server = start_server(port, name)
  start = Clock.monotonic()
  for batch in batches { publish_all(port, batch) }

  elapsed = Clock.monotonic() - start
  _ = exec.stop(server, :kill, 10s)
  elapsed
}

fn main() {
  port = settings.port("PORT") else panic("PORT isn't set")
  changes = List.filled_by(change_count, i => "CHANGE {i + 1} web ui")
  results =
    List.filled_by(change_count, i => "{if i % 2 == 0 { "PASS" } else { "FAIL" }} t {i + 1}")
  on_time = time_batches(port, "on-time", [changes, results])
  late = time_batches(port, "late", [results, changes])
  if late > on_time * 3 + 2s { panic("late changes took {late}, against {on_time}") }
}
