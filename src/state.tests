// These tests break each rule in `State.rules` on purpose, which the routes never do.
import ./checkpoints { Checkpoint, Piece }
import ./coordinator
import ./lattice { Layout }

const node = Node { boot: "first", rack: "a", address: "host:7000", memory: 8 }
const halves = Layout { grid: [2, 2, 2, 2], shape: [2, 1, 1, 1] }

// Simulation "s" has the members a and b, and the spares c and tiny.
fn arranged() -> State {
  var state = State {}
  setup = Setup { name: "quarks", grid: [2, 2, 2, 2], bytes_per_point: 1, nodes: 2 }
  state.simulations.insert("s", Simulation { setup, key_hash: "hash" })
  for name in ["a", "b", "c"] { coordinator.check_in(edit state, "s", name, node, Set()) }
  coordinator.check_in(edit state, "s", "tiny", Node { ..node, memory: 7 }, Set())
  state
}

fn is_allowed(make_edit: fn(edit State)) -> Bool {
  before = arranged()
  var after = copy before, tx = saved_state.fake_tx("", Moment.epoch())
  make_edit(edit after)
  saved_state.run_rules(before, after, edit tx)
  tx.broken_rule is none
}

fn propose(
  edit state: State,
  number: Int,
  members: [Str],
  layout: Layout = halves,
  restart: Checkpoint? = none,
) {
  _ = state.seats.remove_range(:under("s"))
  for block, name in members { state.seats.put(("s", block), name) }
  _ = state.simulations.update("s", simulation => {
    simulation.last_number = number
    simulation.phase = :arranged(Arrangement(number, layout, restart))
  })
}

test "a simulation's setup never changes" {
  expect not is_allowed(state => {
    _ = state.simulations.update("s", simulation => { simulation.setup.bytes_per_point = 2 })
  })
}

test "an arrangement can be replaced, but not amended" {
  expect is_allowed(state => propose(edit state, 2, ["a", "c"]))
  expect not is_allowed(state => propose(edit state, 1, ["a", "c"]))
  expect not is_allowed(state => propose(edit state, 0, ["a", "c"]))
  expect not is_allowed(state => propose(edit state, 1, ["a", "b"], Layout {
    ..halves,
    shape: [1, 2, 1, 1],
  }))

  expect is_allowed(state => state.nodes.remove(("s", "c")))
  expect not is_allowed(state => state.nodes.remove(("s", "a")))
  expect not is_allowed(state => state.nodes.put(("s", "a"), Node { ..node, boot: "second" }))
}

test "each block goes to a checked-in node that can hold it" {
  expect not is_allowed(state => propose(edit state, 2, ["a"]))
  expect not is_allowed(state => propose(edit state, 2, ["a", "b", "c"]))
  expect not is_allowed(state => propose(edit state, 2, ["a", "gone"]))
  expect not is_allowed(state => propose(edit state, 2, ["a", "tiny"]))
  expect not is_allowed(state => propose(edit state, 2, ["a", "b"], Layout {
    ..halves,
    grid: [2, 1, 1, 1],
  }))

  expect arranged().seats.has_conflict(("s", 1), "a")
}

test "members acknowledge one at a time, and only an arrangement that has been saved" {
  expect is_allowed(state => acknowledge(edit state, "a", 1))
  expect not is_allowed(state => for name in ["a", "b"] { acknowledge(edit state, name, 1) })
  expect not is_allowed(state => {
    propose(edit state, 2, ["a", "c"])
    acknowledge(edit state, "a", 2)
  })
}

fn acknowledge(edit state: State, name: Str, number: Int) {
  coordinator.acknowledge(edit state, "s", name, "first", number) catch e { panic("{e}") }
}

fn at_step(step: Size) -> Checkpoint { Checkpoint { arrangement: 0, step, shape: halves.shape } }

// Node c gets both pieces of steps 1 and 2, and one of step 3.
fn save(edit state: State) {
  pieces = List.filled_by(5, n => Piece { checkpoint: at_step(n / 2 + 1), block: n % 2 })
  state.catalog.report("s", "c", Set.of(pieces)) catch e { panic("{e}") }
}

test "a restart uses the newest whole checkpoint" {
  restart = each(none, some(at_step(1)), some(at_step(2)), some(at_step(3)))
  allowed = is_allowed(state => {
    save(edit state)
    propose(edit state, 2, ["a", "b"], restart: restart)
  })

  expect allowed == (restart == at_step(2))
}

test "saved work isn't given up" {
  expect not is_allowed(state => {
    _ = state.simulations.update("s", simulation => { simulation.has_saved_work = true })
    propose(edit state, 2, ["a", "b"])
  })
}

test "a lost node takes its pieces with it" {
  expect not is_allowed(state => {
    save(edit state)
    state.nodes.remove(("s", "c"))
  })
}

test "a node that isn't checked in can't hold a piece" {
  holder = each("c", "gone")
  piece = Piece { checkpoint: at_step(1), block: 0 }
  allowed = is_allowed(state => {
    state.catalog.report("s", holder, Set.of([piece])) catch e { panic("{e}") }
  })

  expect allowed == (holder == "c")
}
