// What nodes do to a simulation: they check in, list their pieces, acknowledge and drop out.
// Removing a simulation, with all of its nodes, is here too.
//
// These functions use no ports, and each runs inside one change to the store. One that fails may be
// half done, and the store then undoes it. The exception is a `BadCheckpoint`, which
// `node_routes.save_list` undoes for itself, so that it can still save the list's numbers.
//
// Each claims to keep `State.is_valid`, which is rule 4 of NOTES.md, and `counts_are_sound`, which
// rule 11 rests on.
import error
import ./catalog { Catalog }
import ./checkpoints { Counter, Piece }
import ./inventory { could_be_saved, Inventory }
import ./planner { respects_pauses }
import ./replication
import ./safety { counts_are_sound }
import ./state { is_confined, Node, State, replaced }

part proofs/coordinator

const max_nodes = 8192

pub fn check_in(edit state: State, id: Str, name: Str, node: Node, held: Inventory) {
  // It saves just what this node says, and nothing about any other.
  claim if succeeds {
    state.nodes.row((id, name)) == node
      and state.nodes.differs_only_at(old state.nodes, (id, name))
      and state.catalog.is_report_of(old state.catalog, id, name, held.pieces)
  }

  claim if succeeds { could_be_saved(old state, id, held) }
  claim if succeeds {
    keeps_order(old state, state, id, name, node.boot, held.sequence)
  }

  claim if succeeds { respects_pauses(old state, state, id) }
  claim if succeeds and (old state).is_valid() { state.is_valid() }
  claim if succeeds and counts_are_sound(old state) { counts_are_sound(state) }
  claim if succeeds { state.keeps_saved_work(old state) }

  _ = state.simulation(id)
  if not state.nodes.has((id, name)) and state.nodes.count_under(id) >= max_nodes {
    fail error.conflict("A simulation can have {max_nodes} nodes.", code: "too_many_nodes")
  }

  was = copy state
  if state.nodes.get((id, name)) is some(present) {
    if state.boots.is_before(id, name, node.boot, present.boot) { fail replaced() }
    state.boots.record(id, name, present.boot)  // It may have run for so long that it's forgotten.
    if present.boot != node.boot { state.sequences.remove((id, name)) }
  }

  state.boots.record(id, name, node.boot)

  // A member that comes back as a different process has lost its block's contents.
  is_broken = state.block_of(id, name) is not none
    and state.nodes.get((id, name))?.is_same_process(node) != true
  state.nodes.put((id, name), node)
  inventory.record(edit state, id, name, held)
  replication.update(edit state, was, id, [name])
  planner.settle(edit state, id, is_broken)
}

// Replaces the list of pieces that a node holds.
pub fn report(edit state: State, id: Str, name: Str, boot: Str, held: Inventory) {
  claim if succeeds {
    (old state).nodes.row((id, name))?.boot == boot
      and identical(state.nodes, old state.nodes)
      and state.catalog.is_report_of(old state.catalog, id, name, held.pieces)
  }

  claim if succeeds { could_be_saved(old state, id, held) }
  claim if succeeds { keeps_order(old state, state, id, name, boot, held.sequence) }
  claim if succeeds { respects_pauses(old state, state, id) }
  claim if succeeds and (old state).is_valid() { state.is_valid() }
  claim if succeeds and counts_are_sound(old state) { counts_are_sound(state) }
  claim if succeeds { state.keeps_saved_work(old state) }

  state.require_boot(id, name, boot)
  was = copy state
  inventory.record(edit state, id, name, held)
  replication.update(edit state, was, id, [name])
  planner.settle(edit state, id, is_broken: false)
}

// Drops a node that has left or failed. With a `boot`, it only drops that process.
pub fn dismiss(edit state: State, id: Str, name: Str, boot: Text?) {
  claim if succeeds and boot is not none { (old state).nodes.row((id, name))?.boot == boot }
  claim if succeeds { forgets_just(old state, state, id, [name]) }
  claim if succeeds { respects_pauses(old state, state, id) }
  claim if succeeds and (old state).is_valid() { state.is_valid() }
  claim if succeeds and counts_are_sound(old state) { counts_are_sound(state) }
  claim if succeeds { state.keeps_saved_work(old state) }

  node = state.node(id, name)
  if boot is some(named) and named != node.boot { fail replaced() }
  drop_out(edit state, id, [name])
}

// Forgets these nodes, all at once. Any of them may check in again.
pub fn drop_out(edit state: State, id: Str, names: [Text]) {
  claim if succeeds { forgets_just(old state, state, id, names) }
  claim if succeeds { respects_pauses(old state, state, id) }
  claim if succeeds and (old state).is_valid() { state.is_valid() }
  claim if succeeds and counts_are_sound(old state) { counts_are_sound(state) }
  claim if succeeds { state.keeps_saved_work(old state) }

  is_broken = names.any(name => state.block_of(id, name) is not none)
  was = copy state
  for done, name in names {
    // The nodes so far are gone, with their pieces, and no other has changed.
    invariant forgets_just(old state, state, id, names[..done])
    invariant only_loses((old state).catalog, state.catalog, id)
    invariant if (old state).catalog.is_valid() { state.catalog.is_valid() }

    state.nodes.remove((id, name))
    state.sequences.remove((id, name))
    state.catalog.forget_node(id, name)
  }

  replication.update(edit state, was, id, names)
  planner.settle(edit state, id, is_broken)
  proof others_stay_valid(old state, state, id)
}

pub fn acknowledge(edit state: State, id: Str, name: Str, boot: Str, number: Int) {
  // It's accepted from a member's present process, for the current arrangement, and not otherwise.
  claim succeeds
    == ((old state).nodes.row((id, name))?.boot == boot
      and (old state).arrangement(id)?.number == number
      and (old state).block_of(id, name) is not none)

  // It marks the sender's own block, and no other.
  claim if succeeds and (old state).arrangement(id) is some(was) {
    state.arrangement(id) is some(now)
      and (now.number, now.layout, now.restart) == (was.number, was.layout, was.restart)
      and every block in 0..was.layout.blocks() {
        now.acknowledged[block] == (was.acknowledged[block] or state.seats.row((id, block)) == name)
      }
  }

  claim state.simulations.differs_only_at(old state.simulations, id)
  claim identical(state, State { ..old state, simulations: state.simulations, runs: state.runs })
  claim if succeeds and (old state).is_valid() { state.is_valid() }
  claim if succeeds and counts_are_sound(old state) { counts_are_sound(state) }
  claim if succeeds { state.keeps_saved_work(old state) }

  state.require_boot(id, name, boot)
  var simulation = state.simulation(id)
  var arrangement = simulation.arrangement() else fail not_current()
  block = state.block_of(id, name) else fail not_current()
  if not arrangement.acknowledge(block, number) { fail not_current() }
  if arrangement.is_running() { state.runs.put((id, number), arrangement.layout.shape) }
  simulation.phase = :arranged(arrangement)
  state.simulations.put(id, simulation)
}

pub fn remove_simulation(edit state: State, id: Str) {
  claim if succeeds and (old state).is_valid() { state.is_valid() }
  claim if succeeds and counts_are_sound(old state) { counts_are_sound(state) }

  _ = state.simulation(id)
  state.simulations.remove(id)
  _ = state.nodes.remove_range(:under(id))
  _ = state.sequences.remove_range(:under(id))
  _ = state.seats.remove_range(:under(id))
  _ = state.runs.remove_range(:under(id))
  _ = state.copied.remove_range(:under(id))
  _ = state.fetches.remove_range(:under(id))
  state.catalog.forget(id)
  state.boots.forget(id)
  proof others_stay_valid(old state, state, id)
  prove every other: Text {
    every piece: Piece {
      if other != id and counts_are_sound(old state) { safety.is_count_sound(state, other, piece) }
    }
  } by {
    replication.count_stays_sound(old state, state, other, piece)
  }
}

fn not_current() -> error.Error {
  error.conflict("That isn't this node's current arrangement.", code: "not_current")
}
