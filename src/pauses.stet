// Ends each simulation's pause once it has lasted its `gather_seconds`.
//
// A pause is timed in memory, from when it's first seen here. So it begins afresh if the service
// restarts, and a change of the date makes no difference.
import tasks
import server/rules
import ./planner
import ./state { database, State }

// Runs for as long as the server does. It takes up to a second to see a pause, and as long again to
// see that it's due.
pub fn watch() {
  var deadlines = Map<(Text, Int), MonotonicTime>()
  while tasks.sleep(1s) is :woke {
    state = database.state()
    now = Clock.monotonic()
    deadlines = updated(deadlines, state, now)

    // One outage can pause every simulation, so their changes share their waits for the disk.
    due = deadlines.keys().filter(key => deadlines[key] <= now)
    _ = tasks.map(due, max_tasks: 256, ((id, number)) => {
      // If this fails, the pause is still due a second later.
      end(id, number) catch e { Log.line("couldn't end the pause of {id}: {e}") }
    })
  }
}

// When each pause in progress is due, by its simulation's id and its number.
fn updated(
  earlier: Map<(Text, Int), MonotonicTime>,
  state: State,
  now: MonotonicTime,
) -> Map<(Text, Int), MonotonicTime> {
  var deadlines = Map<(Text, Int), MonotonicTime>()
  for row in state.simulations.all() {
    simulation = row.value()
    pause = simulation.pause() else continue
    key = (copy row.key(), pause.number)
    deadlines[key] =
      earlier.get(key) else (now + Duration.from_seconds(simulation.setup.gather_seconds))
  }

  deadlines
}

fn end(id: Str, number: Int) {
  database.change(rules.no_caller(), (state, tx) => {
    tx.allow_when_full()
    planner.end_pause(edit state, id, number)
  })
}
