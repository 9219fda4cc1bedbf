// Makes clients that only read take turns, so that a build machine shares the processor with one
// from each line, however many are waiting.
import error
import tasks
import server/slots
import server/store
import ./state { database, State }

// News has a line of its own, so that a squad's notice doesn't wait for dashboards' queries.
pub type Line = queries | news

// Waits for a turn in that line, and reads the state as it is by then.
pub fn read<T: Copy + Owned>(line: Line, reading: fn(State) -> T) -> T {
  slots.run_when_free(line.name, () => 1, forever, () => {
    // A short read never pauses, so without this the others would follow it and never line up.
    _ = tasks.sleep(0s)
    store.read_state(database.state(), reading)
  }) else fail error.new(503, "the broker is stopping")
}
