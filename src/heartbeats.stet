// Drops the nodes that have gone silent.
//
// Heartbeats are kept in memory, so they cost no disk write. Silence is counted in sweeps and not
// by the clock, so a node isn't blamed for a time when the service itself was stopped or paused.
import tasks
import server/rules
import ./coordinator
import ./state { database, State }

// One run of a node's process.
pub data Boot { id: Text, name: Text, boot: Text }

pub locked port Heard = Inbox { record, take_all }

// The processes that have been heard from since the last sweep.
pub type Inbox { pub boots: Set<Boot> = Set() }

pub fn Inbox.record(edit self, take boot: Boot) { @boots.add(boot) }

pub fn Inbox.take_all(edit self) -> Set<Boot> { replace(edit @boots, Set()) }

// Runs for as long as the server does.
pub fn watch() {
  var missed = Map<Boot, Int>()
  while tasks.sleep(1s) is :woke {
    overdue = sweep(database.state(), Heard.take_all(), edit missed)
    for id, boots in overdue {
      // If this fails, the nodes are still overdue at the next sweep.
      drop_silent(id, boots) catch e { Log.line("couldn't drop silent nodes of {id}: {e}") }
    }
  }
}

// Updates how many sweeps each process has missed, and returns each simulation's overdue ones.
fn sweep(state: State, heard: Set<Boot>, edit missed: Map<Boot, Int>) -> Map<Text, List<Boot>> {
  earlier = replace(edit missed, Map())
  var overdue = Map<Text, List<Boot>>()
  for simulation in state.simulations.all() {
    id = simulation.key()
    timeout = simulation.value().setup.timeout_seconds
    for node in state.nodes.all().under(id) {
      boot = Boot { id, name: node.key().1, boot: node.value().boot }
      count = match earlier.get(boot) {
        some(before) if not heard.has(boot) => before + 1
        else => 0
      }

      if count >= timeout { overdue.get_or_insert(id, []).push(boot) }
      missed[boot] = count
    }
  }

  overdue
}

fn drop_silent(id: Str, boots: [Boot]) {
  database.change(rules.no_caller(), (state, tx) => {
    // A node may have left since the sweep, or come back as a new process.
    names = boots
      .filter(silent => state.nodes.get((id, silent.name))?.boot == silent.boot)
      .map(silent => copy silent.name)
    if names.is_empty() { return }
    tx.allow_when_full()
    coordinator.drop_out(edit state, id, names)
    tx.log_after_commit("dropped {names.size} silent nodes of {id}")
  })
}
