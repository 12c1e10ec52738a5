// These tests break each rule in `State.rules` on purpose, which the routes never do.
import ./checkpoints { Checkpoint, Piece }
import ./coordinator
import ./inventory { Inventory }
import ./lattice { Layout }

const node = Node { boot: "first", rack: "a", address: "host:7000", memory: 8 }
const halves = Layout { grid: [2, 2, 2, 2], shape: [1, 1, 1, 2] }

// Simulation "s" has the members a and b, and the spares c and tiny.
fn arranged() -> State {
  var state = State {}
  setup = Setup { name: "quarks", grid: [2, 2, 2, 2], bytes_per_point: 1, nodes: 2 }
  state.simulations.insert("s", Simulation { setup, key_hash: "hash" })
  for name in ["a", "b", "c"] {
    coordinator.check_in(edit state, "s", name, node, Inventory {})
  }

  coordinator.check_in(edit state, "s", "tiny", Node { ..node, memory: 7 }, Inventory {})
  state
}

fn is_allowed(make_edit: fn(edit State)) -> Bool { broken_rule(arranged(), make_edit) is none }

fn broken_rule(before: State, make_edit: fn(edit State), role: Int = 0) -> Text? {
  var after = copy before, tx = saved_state.fake_tx("", Moment.epoch(), role)
  make_edit(edit after)
  saved_state.run_rules(before, after, edit tx)
  "{try tx.broken_rule}"
}

fn propose(
  edit state: State,
  number: Int,
  members: [Str],
  layout: Layout = halves,
  restart: Checkpoint? = none,
) {
  _ = state.seats.remove_range(:under("s"))
  for block, name in members { state.seats.put(("s", block), name) }
  _ = state.simulations.update("s", simulation => {
    simulation.last_number = number
    simulation.phase = :arranged(Arrangement(number, layout, restart))
  })
}

test "a simulation's setup never changes" {
  expect not is_allowed(state => {
    _ = state.simulations.update("s", simulation => { simulation.setup.bytes_per_point = 2 })
  })
}

test "an arrangement can be replaced, but not amended" {
  // This is the one that it has, so each case below is refused only for what it changes.
  expect is_allowed(state => propose(edit state, 1, ["a", "b"]))
  expect is_allowed(state => propose(edit state, 2, ["a", "c"]))
  expect not is_allowed(state => propose(edit state, 1, ["a", "c"]))
  expect not is_allowed(state => propose(edit state, 0, ["a", "c"]))
  expect not is_allowed(state => propose(edit state, 1, ["a", "b"], Layout {
    ..halves,
    shape: [1, 2, 1, 1],
  }))

  expect not is_allowed(state => propose(edit state, 1, ["a", "b"], restart: at_step(1)))
  expect is_allowed(state => state.nodes.remove(("s", "c")))
  expect not is_allowed(state => state.nodes.remove(("s", "a")))
  expect not is_allowed(state => state.nodes.put(("s", "a"), Node { ..node, boot: "second" }))
}

test "within an arrangement, a member can change its limit and nothing else" {
  limited = Node { ..node, max_checkpoints: 1 }
  expect is_allowed(state => state.nodes.put(("s", "a"), limited))
  for changed in [
    Node { ..limited, boot: "second" },
    Node { ..limited, rack: "b" },
    Node { ..limited, address: "host:7001" },
    Node { ..limited, memory: 9 },
  ] {
    expect not is_allowed(state => state.nodes.put(("s", "a"), changed))
  }
}

test "each block goes to a checked-in node that can hold it" {
  expect not is_allowed(state => propose(edit state, 2, ["a"]))
  expect not is_allowed(state => propose(edit state, 2, ["a", "b", "c"]))
  expect not is_allowed(state => propose(edit state, 2, ["a", "gone"]))
  expect not is_allowed(state => propose(edit state, 2, ["a", "tiny"]))
  expect not is_allowed(state => propose(edit state, 2, ["a", "b"], Layout {
    ..halves,
    grid: [1, 1, 1, 2],
  }))

  expect arranged().seats.has_conflict(("s", 1), "a")
}

test "a new arrangement is numbered above the highest that was refused, which is never forgotten" {
  var before = arranged()
  set_highest_refused(edit before, 5)
  expect broken_rule(before, state => set_highest_refused(edit state, 6)) is none
  expect broken_rule(before, state => propose(edit state, 6, ["a", "b"])) is none
  for broken in [
    broken_rule(before, state => propose(edit state, 5, ["a", "b"])),
    broken_rule(before, state => set_highest_refused(edit state, 4)),
  ] {
    expect broken == "a refused number is never used"
  }
}

fn set_highest_refused(edit state: State, number: Int) {
  _ = state.simulations.update("s", simulation => { simulation.highest_refused = number })
}

test "members acknowledge one at a time, and only an arrangement that has been saved" {
  expect is_allowed(state => acknowledge(edit state, "a", 1))
  expect not is_allowed(state => for name in ["a", "b"] { acknowledge(edit state, name, 1) })
  expect not is_allowed(state => {
    propose(edit state, 2, ["a", "c"])
    acknowledge(edit state, "a", 2)
  })
}

test "an acknowledgment is never taken back" {
  var before = arranged()
  acknowledge(edit before, "a", 1)
  expect broken_rule(before, state => propose(edit state, 1, ["a", "b"]))
    == "members acknowledge one at a time"
}

test "a run's shape is recorded as it starts, and never changed or lost" {
  var loading = arranged()
  acknowledge(edit loading, "a", 1)
  var running = copy loading
  acknowledge(edit running, "b", 1)
  for broken in [
    broken_rule(loading, state => state.runs.put(("s", 1), [1, 1, 1, 2])),
    broken_rule(loading, state => {
      acknowledge(edit state, "b", 1)
      state.runs.remove(("s", 1))
    }),
    broken_rule(running, state => state.runs.put(("s", 1), [1, 1, 1, 1])),
    broken_rule(running, state => state.runs.put(("s", 2), [1, 1, 1, 2])),
    broken_rule(running, state => state.runs.remove(("s", 1))),
  ] {
    expect broken == "each run's shape is recorded"
  }
}

fn acknowledge(edit state: State, name: Str, number: Int) {
  coordinator.acknowledge(edit state, "s", name, "first", number) catch e { panic("{e}") }
}

fn at_step(step: Size) -> Checkpoint { Checkpoint { arrangement: 0, step, shape: halves.shape } }

// Node c gets both pieces of steps 1 and 2, and one of step 3.
fn save(edit state: State) {
  pieces = List.filled_by(5, n => Piece { checkpoint: at_step(n / 2 + 1), block: n % 2 })
  hold(edit state, "c", pieces)
  set_saved_work(edit state, true)
}

fn hold(edit state: State, name: Str, pieces: [Piece]) {
  rack = state.rack_of("s", name) else "a"
  state.catalog.report("s", name, Set.of(pieces), rack) catch e { panic("{e}") }
}

fn set_saved_work(edit state: State, has_saved_work: Bool) {
  _ = state.simulations.update("s", simulation => { simulation.has_saved_work = has_saved_work })
}

test "a restart uses the newest whole checkpoint" {
  restart = each(none, some(at_step(1)), some(at_step(2)), some(at_step(3)))
  allowed = is_allowed(state => {
    save(edit state)
    propose(edit state, 2, ["a", "b"], restart: restart)
  })

  expect allowed == (restart == at_step(2))
}

test "saved work isn't given up" {
  expect not is_allowed(state => {
    set_saved_work(edit state, true)
    propose(edit state, 2, ["a", "b"])
  })
}

test "a whole checkpoint has to be noted as saved work" {
  expect is_allowed(state => save(edit state))
  expect broken_rule(arranged(), state => {
    save(edit state)
    set_saved_work(edit state, false)
  }) == "saved work is noted"
}

test "before the first arrangement, so does a single piece" {
  var before = arranged()
  _ = before.seats.remove_range(:under("s"))
  before.simulations.put("s", Simulation { setup: before.simulation("s").setup, key_hash: "hash" })
  starts_at_once = each(false, true)
  expect broken_rule(before, state => {
    hold(edit state, "c", [Piece { checkpoint: at_step(1), block: 0 }])
    if starts_at_once { propose(edit state, 1, ["a", "b"]) }
  }) == "saved work is noted"
}

fn with_lost_work() -> State {
  var state = arranged()
  set_saved_work(edit state, true)
  state
}

fn start_over(edit state: State) {
  set_saved_work(edit state, false)
  propose(edit state, 2, ["a", "b"])
}

test "only an operator can start over, or remove a simulation that has saved work" {
  role = each(0, access.operator_role)
  refusal: Text? = if role == 0 { "only an operator gives up saved work" } else { none }
  expect broken_rule(with_lost_work(), state => start_over(edit state), role) == refusal
  expect broken_rule(with_lost_work(), state => state.simulations.remove("s"), role) == refusal
}

test "even an operator can't forget saved work in passing, or while a checkpoint is whole" {
  var before = with_lost_work()
  expect broken_rule(before, state => set_saved_work(edit state, false), access.operator_role)
    == "only an operator gives up saved work"
  expect broken_rule(before, state => {
    set_saved_work(edit state, false)
    _ = state.simulations.update("s", simulation => { simulation.phase = :waiting(:too_few_nodes) })
  }, access.operator_role) == "only an operator gives up saved work"

  save(edit before)
  expect broken_rule(before, state => start_over(edit state), access.operator_role)
    == "a restart uses the newest whole checkpoint"
}

test "a process's sequence never falls, and goes when the process does" {
  var before = arranged()
  before.sequences.put(("s", "c"), 5)
  expect broken_rule(before, state => state.sequences.put(("s", "c"), 6)) is none
  for broken in [
    broken_rule(before, state => state.sequences.put(("s", "c"), 4)),
    broken_rule(before, state => state.sequences.remove(("s", "c"))),
    broken_rule(before, state => state.sequences.put(("s", "gone"), 0)),
    broken_rule(before, state => state.nodes.remove(("s", "c"))),
  ] {
    expect broken == "a process's sequence never falls"
  }
}

test "a lost node takes its pieces with it" {
  expect not is_allowed(state => {
    save(edit state)
    state.nodes.remove(("s", "c"))
  })
}

test "a node that isn't checked in can't hold a piece" {
  holder = each("c", "gone")
  piece = Piece { checkpoint: at_step(1), block: 0 }
  expect is_allowed(state => hold(edit state, holder, [piece])) == (holder == "c")
}

test "a node's pieces move with it to another rack" {
  var before = arranged()
  save(edit before)
  moved = Node { ..node, rack: "b" }
  pieces = before.catalog.pieces_of("s", "c")
  expect broken_rule(before, state => state.nodes.put(("s", "c"), moved))
    == "pieces are in their node's rack"
  expect broken_rule(before, state => {
    state.nodes.put(("s", "c"), moved)
    hold(edit state, "c", pieces)
  }) is none
}

// Simulation "s" wants two copies. Of the nodes in rack "a", a has both pieces of step 1, and b has
// piece 0. c is in rack "b", and is to fetch both.
fn copying() -> State {
  var state = State {}
  setup = Setup { name: "quarks", grid: [2, 2, 2, 2], bytes_per_point: 1, nodes: 8, copies: 2 }
  state.simulations.insert("s", Simulation { setup, key_hash: "hash" })
  for (name, rack, count) in [("a", "a", 2), ("b", "a", 1), ("c", "b", 0)] {
    pieces = Set.of(List.filled_by(count, block => Piece { checkpoint: at_step(1), block }))
    coordinator.check_in(edit state, "s", name, Node { ..node, rack }, Inventory { pieces })
  }

  state
}

test "no change leaves a piece with too few fetches" {
  var one_rack = copying()
  coordinator.drop_out(edit one_rack, "s", ["c"])
  newer = List.filled_by(2, block => Piece { checkpoint: at_step(2), block })
  for broken in [
    broken_rule(copying(), state => state.fetches.put(("s", "c"), [1])),
    broken_rule(copying(), state => state.nodes.remove(("s", "c"))),
    broken_rule(copying(), state => hold(edit state, "c", newer)),
    broken_rule(one_rack, state => hold(edit state, "b", [])),
    broken_rule(one_rack, state => state.nodes.put(("s", "d"), Node { ..node, rack: "d" })),
  ] {
    expect broken == "fetches would make each piece safe"
  }

  expect broken_rule(copying(), state => hold(edit state, "b", [])) is none
}
