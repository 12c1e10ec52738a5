// Every change to a simulation's nodes and arrangement. These functions use no ports, and each runs
// inside one change to the store, which saves nothing if it fails.
import error
import ./arrangement { Arrangement }
import ./lattice { BlockCount, Layout }
import ./placement { Candidate, Plan }
import ./setup { Setup }
import ./state { Node, Obstacle, State }

const max_nodes = 8192

pub fn check_in(edit state: State, id: Str, name: Str, node: Node) {
  _ = state.simulation(id)
  if not state.nodes.has((id, name)) and state.nodes.count_under(id) >= max_nodes {
    fail error.conflict("A simulation can have {max_nodes} nodes.", code: "too_many_nodes")
  }

  // A member that comes back as a different process has lost its block's contents.
  is_broken = state.block_of(id, name) is not none and state.nodes.get((id, name)) != node
  state.nodes.put((id, name), node)
  settle(edit state, id, is_broken)
}

// Forgets these nodes, all at once. Any of them may check in again.
pub fn drop_out(edit state: State, id: Str, names: [Text]) {
  is_broken = names.any(name => state.block_of(id, name) is not none)
  for name in names { state.nodes.remove((id, name)) }
  settle(edit state, id, is_broken)
}

pub fn acknowledge(edit state: State, id: Str, name: Str, boot: Str, number: Int) {
  state.require_boot(id, name, boot)
  var simulation = state.simulation(id)
  var arrangement = simulation.arrangement() else fail not_current()
  block = state.block_of(id, name) else fail not_current()
  if not arrangement.acknowledge(block, number) { fail not_current() }
  simulation.phase = :arranged(arrangement)
  state.simulations.put(id, simulation)
}

fn not_current() -> error.Error {
  error.conflict("That isn't this node's current arrangement.", code: "not_current")
}

// Makes the simulation's arrangement the one that its nodes now call for. `is_broken` says that a
// member of the current one has been lost.
fn settle(edit state: State, id: Str, is_broken: Bool) {
  simulation = state.simulation(id)
  setup = simulation.setup
  current = simulation.arrangement()
  if not is_broken and current?.is_running() == true { return }

  // The first arrangement waits for a full set of nodes.
  fewest = if simulation.last_number == 0 { setup.nodes } else { setup.min_nodes }
  memories = state.nodes.all().under(id).map(row => row.value().memory)
  blocks = setup.largest_size(fewest, memories) else return halt(edit state, id, :too_few_nodes)
  layout = current?.layout
  if not is_broken and layout?.blocks() == blocks { return }

  able = candidates(state, id, setup, blocks)
  plan = match layout {
    some(same) if same.blocks() == blocks => repair(state, id, same, able)
    else => placement.place(setup.grid, blocks, able)
  }

  propose(edit state, id, plan)
}

// Keeps each member that's still able where it is, and fills the other blocks with spares.
fn repair(state: State, id: Str, layout: Layout, able: [Candidate]) -> Plan {
  var seats = List<Candidate?>.filled(layout.blocks(), none), spares = List<Candidate>()
  for node in able {
    if state.block_of(id, node.name) is some(block) {
      seats[block] = node
    } else {
      spares.push(node)
    }
  }

  placement.substitute(layout, seats, spares)
}

// The nodes that can hold one of this many blocks.
fn candidates(state: State, id: Str, setup: Setup, blocks: BlockCount) -> List<Candidate> {
  var found = List<Candidate>()
  for row in state.nodes.all().under(id) {
    node = row.value()
    if setup.fits(blocks, node.memory) {
      found.push(Candidate { name: row.key().1, rack: node.rack })
    }
  }

  found
}

fn propose(edit state: State, id: Str, plan: Plan) {
  _ = state.seats.remove_range(:under(id))
  for block, name in plan.members { state.seats.insert((id, block), name) }

  var simulation = state.simulation(id)
  simulation.last_number += 1
  simulation.phase = :arranged(Arrangement(simulation.last_number, plan.layout))
  state.simulations.put(id, simulation)
}

fn halt(edit state: State, id: Str, reason: Obstacle) {
  _ = state.seats.remove_range(:under(id))
  _ = state.simulations.update(id, simulation => { simulation.phase = :waiting(reason) })
}
