// Decides whether a simulation gets a new arrangement, pauses or waits, and saves that. It does so
// after each change to the nodes or their lists, at the end of a pause, and when an operator asks.
import error
import ./arrangement { Arrangement }
import ./checkpoints { Checkpoint }
import ./lattice { BlockCount, Layout }
import ./placement { Candidate, Plan }
import ./safety { counts_are_sound }
import ./setup { PositiveBytes, Setup }
import ./state { Obstacle, Pause, Simulation, State }

part proofs/planner

// Makes the simulation's arrangement the one that its nodes and pieces now call for, or begins the
// pause that comes first. One that's running is left alone unless `is_broken` says that it has lost
// a member. One that hasn't started also gives way to a larger size or a different newest
// checkpoint.
pub fn settle(edit state: State, id: Str, is_broken: Bool) {
  claim if succeeds { only_arranges(old state, state, id) }
  claim if succeeds { respects_pauses(old state, state, id) }
  claim if succeeds and state.catalog.is_valid() { state.loads_newest(id) }

  simulation = state.simulation(id)
  current = simulation.arrangement()
  if simulation.pause() is not none { return }
  if not is_broken and current?.is_running() == true { return }

  gathers = simulation.setup.gather_seconds > 0
  match outlook(state, id, simulation) {
    // When several members fail together, it mustn't matter whose failure is reported first.
    :blocked(:no_checkpoint) if gathers and is_broken => begin_pause(edit state, id)
    :blocked(reason) => halt(edit state, id, reason)
    :possible(blocks, restart) => {
      if not is_broken
          and current is some(proposed)
          and proposed.layout.blocks() == blocks
          and proposed.restart == restart {
        return
      }

      if gathers { return begin_pause(edit state, id) }
      propose(edit state, id, next_plan(state, id, current?.layout, blocks), restart)
    }
  }
}

// Decides from the nodes and pieces that are here now, unless that pause is already over.
pub fn end_pause(edit state: State, id: Str, number: Int) {
  claim if (old state).pause(id)?.number != number { identical(state, old state) }
  claim if succeeds { state.pause(id)?.number != number }
  claim if succeeds and (old state).is_valid() { state.is_valid() }
  claim if succeeds and counts_are_sound(old state) { counts_are_sound(state) }
  claim if succeeds { state.keeps_saved_work(old state) }

  pause = state.pause(id) else return
  if pause.number != number { return }
  match outlook(state, id, state.simulation(id)) {
    :blocked(reason) => halt(edit state, id, reason)
    :possible(blocks, restart) => {
      propose(edit state, id, next_plan(state, id, pause.ended, blocks), restart)
    }
  }
}

// Makes a fresh arrangement of the nodes that are here now, at an operator's request. If that can't
// be done, it fails, and so a run is never stopped for nothing.
pub fn rearrange(edit state: State, id: Str, may_start_over: Bool) {
  claim if succeeds { state.pause(id) is none }
  claim if succeeds and (old state).is_valid() { state.is_valid() }
  claim if succeeds and counts_are_sound(old state) { counts_are_sound(state) }
  claim if succeeds and not may_start_over { state.keeps_saved_work(old state) }

  simulation = state.simulation(id)
  setup = simulation.setup
  blocks = setup.largest_size(setup.min_nodes, memories(state, id))
    else fail error.conflict("Too few nodes have enough memory.", code: "too_few_nodes")

  restart = state.catalog.newest_checkpoint(id)
  if restart is none and simulation.has_saved_work {
    if not may_start_over {
      fail error.conflict("No checkpoint covers the grid.", code: "no_checkpoint")
    }

    state.simulations.put(id, Simulation { ..simulation, has_saved_work: false })
  }

  plan = placement.place(setup.grid, blocks, candidates(state, id, setup, blocks))
  propose(edit state, id, plan, restart)
}

// ## Choosing

// The arrangement that the service could make by itself, from the nodes and pieces that it has.
type Outlook = possible(BlockCount, restart: Checkpoint?) | blocked(Obstacle)

fn outlook(state: State, id: Str, simulation: Simulation) -> Outlook {
  setup = simulation.setup

  // The first arrangement waits for a full set of nodes.
  fewest = if simulation.last_number == 0 { setup.nodes } else { setup.min_nodes }
  blocks = setup.largest_size(fewest, memories(state, id)) else return :blocked(:too_few_nodes)
  restart = state.catalog.newest_checkpoint(id)
  if restart is none and simulation.has_saved_work { return :blocked(:no_checkpoint) }
  :possible(blocks, restart)
}

fn memories(state: State, id: Str) -> List<PositiveBytes> {
  state.nodes.all().under(id).map(row => row.value().memory)
}

// `seated` is the layout that the seats are for. Its members keep their blocks if the size is the
// same.
fn next_plan(state: State, id: Str, seated: Layout?, blocks: BlockCount) -> Plan {
  setup = state.simulation(id).setup
  able = candidates(state, id, setup, blocks)
  match seated {
    some(same) if same.blocks() == blocks => repair(state, id, same, able)
    else => placement.place(setup.grid, blocks, able)
  }
}

// Keeps each member that's still able where it is, and fills the other blocks with spares.
fn repair(state: State, id: Str, layout: Layout, able: [Candidate]) -> Plan {
  var seats = List<Candidate?>.filled(layout.blocks(), none), spares = List<Candidate>()
  for node in able {
    if state.block_of(id, node.name) is some(block) {
      seats[block] = node
    } else {
      spares.push(node)
    }
  }

  placement.substitute(layout, seats, spares)
}

// The nodes that can hold one of this many blocks.
fn candidates(state: State, id: Str, setup: Setup, blocks: BlockCount) -> List<Candidate> {
  var found = List<Candidate>()
  for row in state.nodes.all().under(id) {
    node = row.value()
    if setup.fits(blocks, node.memory) {
      found.push(Candidate { name: row.key().1, rack: node.rack })
    }
  }

  found
}

// ## Saving the choice

fn propose(edit state: State, id: Str, plan: Plan, restart: Checkpoint?) {
  claim if succeeds {
    only_arranges(old state, state, id)
      and state.last_number(id) > (old state).last_number(id)
      and state.arrangement(id) is some(proposed)
      and proposed.restart == restart
  }

  // Write only the seats that change, since a job's restart makes an arrangement for each member.
  for block in plan.members.size..state.seats.count_under(id) { state.seats.remove((id, block)) }
  for block, name in plan.members {
    if state.seats.get((id, block)) != name { state.seats.put((id, block), name) }
  }

  var simulation = state.simulation(id)
  simulation.last_number = max(simulation.last_number, simulation.highest_refused) + 1
  simulation.phase = :arranged(Arrangement(simulation.last_number, plan.layout, restart))
  state.simulations.put(id, simulation)
}

fn begin_pause(edit state: State, id: Str) {
  _ = state.simulations.update(id, simulation => {
    simulation.last_pause = Pause {
      number: simulation.last_pause.number + 1,
      ended: simulation.arrangement()?.layout,
    }

    simulation.phase = :waiting(:gathering)
  })
}

fn halt(edit state: State, id: Str, reason: Obstacle) {
  claim only_arranges(old state, state, id) and state.arrangement(id) is none

  _ = state.seats.remove_range(:under(id))
  _ = state.simulations.update(id, simulation => { simulation.phase = :waiting(reason) })
}
