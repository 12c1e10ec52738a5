// Every change to a simulation's nodes and arrangement. These functions use no ports, and each runs
// inside one change to the store, which saves nothing if it fails. Each claims to keep
// `State.is_valid`, which is rule 4 of NOTES.md, and `counts_are_sound`, which rule 11 rests on.
import error
import ./checkpoints { Checkpoint, Counter, Piece }
import ./planner { respects_pauses }
import ./replication
import ./safety { counts_are_sound }
import ./state { Node, Simulation, State, replaced }
import ./lattice

part proofs/coordinator

const max_nodes = 8192

// How far a refused list can move the numbering on, so that no list can use up the numbers.
const max_skip = 1_000_000

// What a node says that it holds.
pub data Inventory {
  pieces: Set<Piece> = Set(),
  empty: List<Checkpoint> = [],  // These are named without any pieces.
  sequence: Counter? = none,     // A process gives its later lists higher numbers.
}

pub fn check_in(edit state: State, id: Str, name: Str, node: Node, held: Inventory) {
  // It saves just what this node says, and nothing about any other.
  claim if succeeds {
    state.nodes.row((id, name)) == node
      and state.nodes.differs_only_at(old state.nodes, (id, name))
      and state.catalog.is_report_of(old state.catalog, id, name, held.pieces)
  }

  claim if succeeds { could_be_saved(old state, id, held) }
  claim if succeeds {
    keeps_order(old state, state, id, name, node.boot, held.sequence)
  }

  claim if succeeds { respects_pauses(old state, state, id) }
  claim if succeeds and (old state).is_valid() { state.is_valid() }
  claim if succeeds and counts_are_sound(old state) { counts_are_sound(state) }
  claim if succeeds { state.keeps_saved_work(old state) }

  _ = state.simulation(id)
  if not state.nodes.has((id, name)) and state.nodes.count_under(id) >= max_nodes {
    fail error.conflict("A simulation can have {max_nodes} nodes.", code: "too_many_nodes")
  }

  was = copy state
  if state.nodes.get((id, name)) is some(present) {
    if state.boots.is_before(id, name, node.boot, present.boot) { fail replaced() }
    state.boots.record(id, name, present.boot)  // It may have run for so long that it's forgotten.
    if present.boot != node.boot { state.sequences.remove((id, name)) }
  }

  state.boots.record(id, name, node.boot)

  // A member that comes back as a different process has lost its block's contents.
  is_broken = state.block_of(id, name) is not none
    and state.nodes.get((id, name))?.is_same_process(node) != true
  state.nodes.put((id, name), node)
  record_pieces(edit state, id, name, held)
  replication.update(edit state, was, id, [name])
  planner.settle(edit state, id, is_broken)
}

// Replaces the list of pieces that a node holds.
pub fn report(edit state: State, id: Str, name: Str, boot: Str, held: Inventory) {
  claim if succeeds {
    (old state).nodes.row((id, name))?.boot == boot
      and identical(state.nodes, old state.nodes)
      and state.catalog.is_report_of(old state.catalog, id, name, held.pieces)
  }

  claim if succeeds { could_be_saved(old state, id, held) }
  claim if succeeds { keeps_order(old state, state, id, name, boot, held.sequence) }
  claim if succeeds { respects_pauses(old state, state, id) }
  claim if succeeds and (old state).is_valid() { state.is_valid() }
  claim if succeeds and counts_are_sound(old state) { counts_are_sound(state) }
  claim if succeeds { state.keeps_saved_work(old state) }

  state.require_boot(id, name, boot)
  was = copy state
  record_pieces(edit state, id, name, held)
  replication.update(edit state, was, id, [name])
  planner.settle(edit state, id, is_broken: false)
}

fn record_pieces(edit state: State, id: Str, name: Str, held: Inventory) {
  claim if succeeds {
    state.catalog.is_report_of(old state.catalog, id, name, held.pieces)
  }

  claim if succeeds {
    is_confined(old state, state, id)
      and state.keeps_saved_work(old state)
      and state.keeps_copies(old state)
  }

  claim if succeeds { could_be_saved(old state, id, held) }
  claim if succeeds and (old state).simulations.row(id) is some(was) {
    state.simulations.row(id) is some(now)
      and identical(now, Simulation { ..was, has_saved_work: now.has_saved_work })
  }

  claim if succeeds and (old state).catalog.is_valid() and (old state).notes_saved_work(id) {
    state.catalog.is_valid() and state.notes_saved_work(id)
  }

  if held.sequence is some(sequence) {
    if state.sequences.get((id, name)) is some(highest) and sequence < highest {
      fail error.conflict("A list with a higher sequence has been accepted.", code: "stale")
    }

    state.sequences.put((id, name), sequence)
  }

  simulation = state.simulation(id)
  for piece in held.pieces {
    if not lattice.can_cut(simulation.setup.grid, piece.checkpoint.shape) {
      fail bad_checkpoint("A checkpoint's shape doesn't divide the grid.")
    }

    require_run(state, id, simulation, piece.checkpoint)
  }

  for checkpoint in held.empty { require_run(state, id, simulation, checkpoint) }

  state.catalog.report(id, name, held.pieces, state.node(id, name).rack)
  if simulation.has_saved_work { return }

  // Before the first arrangement, even one piece shows that there's earlier work to continue.
  is_continued = simulation.last_number == 0 and not held.pieces.is_empty()
  if is_continued or state.catalog.newest_checkpoint(id) is not none {
    state.simulations.put(id, Simulation { ..simulation, has_saved_work: true })
  }
}

// Refuses a checkpoint that no run can have saved, which could otherwise pass for the newest whole
// one. Nothing is known of the shapes of an earlier job, or of runs that weren't recorded.
fn require_run(state: State, id: Str, simulation: Simulation, checkpoint: Checkpoint) {
  if checkpoint.arrangement <= simulation.last_unrecorded { return }
  shape = state.runs.get((id, checkpoint.arrangement))
    else fail bad_checkpoint("A checkpoint's arrangement hasn't run.")
  if shape != checkpoint.shape {
    fail bad_checkpoint("A checkpoint's arrangement ran with another shape.")
  }
}

fn bad_checkpoint(why: error.Sentence) -> error.Error {
  error.bad_request(why, code: "bad_checkpoint")
}

// Keeps later arrangements from taking a number that a refused list named. After a restore, its
// pieces may be from a run that was lost, and would pass for those of a new run with that number.
pub fn reserve_numbers(edit state: State, id: Str, held: Inventory) {
  claim if succeeds {
    state.simulations.row(id) is some(now)
      and (every piece in held.pieces { is_out_of_use(now, piece.checkpoint.arrangement) })
      and every checkpoint in held.empty { is_out_of_use(now, checkpoint.arrangement) }
  }

  // Nothing else changes.
  claim identical(state, State { ..old state, simulations: state.simulations })
  claim state.simulations.differs_only_at(old state.simulations, id)
  claim if (old state).simulations.row(id) is some(was) {
    state.simulations.row(id) is some(now)
      and identical(now, Simulation { ..was, highest_refused: now.highest_refused })
  }

  claim if succeeds and (old state).is_valid() { state.is_valid() }
  claim if succeeds and counts_are_sound(old state) { counts_are_sound(state) }

  simulation = state.simulation(id)
  named = held.pieces.keys().map(piece => piece.checkpoint) + held.empty
  highest = named
      .map(checkpoint => checkpoint.arrangement)
      .filter(number => number - simulation.last_number <= max_skip)
      .max()
    else return
  if highest > max(simulation.last_number, simulation.highest_refused) {
    state.simulations.put(id, Simulation { ..simulation, highest_refused: highest })
  }
}

// Gives the catalog each holder's rack, which data from an earlier version lacks.
pub fn note_racks(edit state: State, id: Str) {
  claim if succeeds and (old state).is_valid() { state.is_valid() }
  claim if succeeds and counts_are_sound(old state) { counts_are_sound(state) }

  for (key, node) in state.nodes.all().under(id).to_list() {
    invariant state.catalog.has_same_pieces(old state.catalog)
    invariant if (old state).catalog.is_valid() { state.catalog.is_valid() }

    state.catalog.report(id, key.1, Set.of(state.catalog.pieces_of(id, key.1)), node.rack)
  }
}

// Drops a node that has left or failed. With a `boot`, it only drops that process.
pub fn dismiss(edit state: State, id: Str, name: Str, boot: Text?) {
  claim if succeeds and boot is not none { (old state).nodes.row((id, name))?.boot == boot }
  claim if succeeds { forgets_just(old state, state, id, [name]) }
  claim if succeeds { respects_pauses(old state, state, id) }
  claim if succeeds and (old state).is_valid() { state.is_valid() }
  claim if succeeds and counts_are_sound(old state) { counts_are_sound(state) }
  claim if succeeds { state.keeps_saved_work(old state) }

  node = state.node(id, name)
  if boot is some(named) and named != node.boot { fail replaced() }
  drop_out(edit state, id, [name])
}

// Forgets these nodes, all at once. Any of them may check in again.
pub fn drop_out(edit state: State, id: Str, names: [Text]) {
  claim if succeeds { forgets_just(old state, state, id, names) }
  claim if succeeds { respects_pauses(old state, state, id) }
  claim if succeeds and (old state).is_valid() { state.is_valid() }
  claim if succeeds and counts_are_sound(old state) { counts_are_sound(state) }
  claim if succeeds { state.keeps_saved_work(old state) }

  is_broken = names.any(name => state.block_of(id, name) is not none)
  was = copy state
  for done, name in names {
    // The nodes so far are gone, with their pieces, and no other has changed.
    invariant forgets_just(old state, state, id, names[..done])
    invariant only_loses((old state).catalog, state.catalog, id)
    invariant if (old state).catalog.is_valid() { state.catalog.is_valid() }

    state.nodes.remove((id, name))
    state.sequences.remove((id, name))
    state.catalog.report(id, name, Set())
  }

  replication.update(edit state, was, id, names)
  planner.settle(edit state, id, is_broken)
  proof others_stay_valid(old state, state, id)
}

pub fn acknowledge(edit state: State, id: Str, name: Str, boot: Str, number: Int) {
  // It's accepted from a member's present process, for the current arrangement, and not otherwise.
  claim succeeds
    == ((old state).nodes.row((id, name))?.boot == boot
      and (old state).arrangement(id)?.number == number
      and (old state).block_of(id, name) is not none)

  // It marks the sender's own block, and no other.
  claim if succeeds and (old state).arrangement(id) is some(was) {
    state.arrangement(id) is some(now)
      and (now.number, now.layout, now.restart) == (was.number, was.layout, was.restart)
      and every block in 0..was.layout.blocks() {
        now.acknowledged[block] == (was.acknowledged[block] or state.seats.row((id, block)) == name)
      }
  }

  claim state.simulations.differs_only_at(old state.simulations, id)
  claim identical(state, State { ..old state, simulations: state.simulations, runs: state.runs })
  claim if succeeds and (old state).is_valid() { state.is_valid() }
  claim if succeeds and counts_are_sound(old state) { counts_are_sound(state) }
  claim if succeeds { state.keeps_saved_work(old state) }

  state.require_boot(id, name, boot)
  var simulation = state.simulation(id)
  var arrangement = simulation.arrangement() else fail not_current()
  block = state.block_of(id, name) else fail not_current()
  if not arrangement.acknowledge(block, number) { fail not_current() }
  if arrangement.is_running() { state.runs.put((id, number), arrangement.layout.shape) }
  simulation.phase = :arranged(arrangement)
  state.simulations.put(id, simulation)
}

pub fn remove_simulation(edit state: State, id: Str) {
  claim if succeeds and (old state).is_valid() { state.is_valid() }
  claim if succeeds and counts_are_sound(old state) { counts_are_sound(state) }

  _ = state.simulation(id)
  state.simulations.remove(id)
  _ = state.nodes.remove_range(:under(id))
  _ = state.sequences.remove_range(:under(id))
  _ = state.seats.remove_range(:under(id))
  _ = state.runs.remove_range(:under(id))
  _ = state.copied.remove_range(:under(id))
  _ = state.fetches.remove_range(:under(id))
  state.catalog.forget(id)
  state.boots.forget(id)
  proof others_stay_valid(old state, state, id)
  prove every other: Text {
    every piece: Piece {
      if other != id and counts_are_sound(old state) { safety.is_count_sound(state, other, piece) }
    }
  } by {
    replication.count_stays_sound(old state, state, other, piece)
  }
}

fn not_current() -> error.Error {
  error.conflict("That isn't this node's current arrangement.", code: "not_current")
}
