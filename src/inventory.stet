// A node's list of the pieces that it holds: whether it's accepted, and what's saved either way.
import error
import ./checkpoints { Checkpoint, Counter, Piece }
import ./lattice
import ./safety { counts_are_sound }
import ./state { is_confined, Simulation, State }

part proofs/inventory

// How far a refused list can move the numbering on, so that no list can use up the numbers.
const max_skip = 1_000_000

// What a node says that it holds.
pub data Inventory {
  pieces: Set<Piece> = Set(),
  empty: List<Checkpoint> = [],  // These are named without any pieces.
  sequence: Counter? = none,     // A process gives its later lists higher numbers.
}

// Why a list is refused as naming a checkpoint that no run can have saved. This isn't an
// `error.Error`, so a route has to catch it, and then calls `reserve_numbers` before it replies.
pub type BadCheckpoint = does_not_divide | never_ran | other_shape

pub fn BadCheckpoint.refusal(self) -> error.Error {
  why: error.Sentence = match self {
    :does_not_divide => "A checkpoint's shape doesn't divide the grid."
    :never_ran => "A checkpoint's arrangement hasn't run."
    :other_shape => "A checkpoint's arrangement ran with another shape."
  }

  error.bad_request(why, code: "bad_checkpoint")
}

// Replaces a checked-in node's list. If this fails, the caller has to undo what it changed.
pub fn record(edit state: State, id: Str, name: Str, held: Inventory) {
  claim if succeeds {
    state.catalog.is_report_of(old state.catalog, id, name, held.pieces)
  }

  claim if succeeds {
    is_confined(old state, state, id)
      and state.keeps_saved_work(old state)
      and state.keeps_copies(old state)
  }

  claim if succeeds { could_be_saved(old state, id, held) }
  claim if succeeds and (old state).simulations.row(id) is some(was) {
    state.simulations.row(id) is some(now)
      and identical(now, Simulation { ..was, has_saved_work: now.has_saved_work })
  }

  claim if succeeds and (old state).catalog.is_valid() and (old state).notes_saved_work(id) {
    state.catalog.is_valid() and state.notes_saved_work(id)
  }

  advance_sequence(edit state, id, name, held.sequence)
  simulation = state.simulation(id)
  require_possible(state, id, simulation, held)
  state.catalog.report(id, name, held.pieces, state.node(id, name).rack)
  note_saved_work(edit state, id, simulation, held)
}

// Refuses a list that's older than one that its process has already had accepted.
fn advance_sequence(edit state: State, id: Str, name: Str, sequence: Counter?) {
  number = sequence else return
  if state.sequences.get((id, name)) is some(highest) and number < highest {
    fail error.conflict("A list with a higher sequence has been accepted.", code: "stale")
  }

  state.sequences.put((id, name), number)
}

// Refuses a list that names a checkpoint that no run can have saved, which could otherwise pass for
// the newest whole one.
fn require_possible(state: State, id: Str, simulation: Simulation, held: Inventory) {
  for piece in held.pieces {
    if not lattice.can_cut(simulation.setup.grid, piece.checkpoint.shape) {
      fail BadCheckpoint.does_not_divide
    }

    require_run(state, id, simulation, piece.checkpoint)
  }

  for checkpoint in held.empty { require_run(state, id, simulation, checkpoint) }
}

// The checkpoint's arrangement has to have run, with that shape. Nothing is known of the shapes of
// an earlier job, or of runs that weren't recorded.
fn require_run(state: State, id: Str, simulation: Simulation, checkpoint: Checkpoint) {
  if checkpoint.arrangement <= simulation.last_unrecorded { return }
  shape = state.runs.get((id, checkpoint.arrangement)) else fail BadCheckpoint.never_ran
  if shape != checkpoint.shape { fail BadCheckpoint.other_shape }
}

// Once `held` is in the catalog, this notes whether starting from the beginning would lose work.
fn note_saved_work(edit state: State, id: Str, simulation: Simulation, held: Inventory) {
  if simulation.has_saved_work { return }

  // Before the first arrangement, even one piece shows that there's earlier work to continue.
  is_continued = simulation.last_number == 0 and not held.pieces.is_empty()
  if is_continued or state.catalog.newest_checkpoint(id) is not none {
    state.simulations.put(id, Simulation { ..simulation, has_saved_work: true })
  }
}

// Keeps later arrangements from taking a number that a refused list named. After a restore, its
// pieces may be from a run that was lost, and would pass for those of a new run with that number.
pub fn reserve_numbers(edit state: State, id: Str, held: Inventory) {
  claim if succeeds {
    state.simulations.row(id) is some(now)
      and (every piece in held.pieces { is_out_of_use(now, piece.checkpoint.arrangement) })
      and every checkpoint in held.empty { is_out_of_use(now, checkpoint.arrangement) }
  }

  // Nothing else changes.
  claim identical(state, State { ..old state, simulations: state.simulations })
  claim state.simulations.differs_only_at(old state.simulations, id)
  claim if (old state).simulations.row(id) is some(was) {
    state.simulations.row(id) is some(now)
      and identical(now, Simulation { ..was, highest_refused: now.highest_refused })
  }

  claim if succeeds and (old state).is_valid() { state.is_valid() }
  claim if succeeds and counts_are_sound(old state) { counts_are_sound(state) }

  simulation = state.simulation(id)
  named = held.pieces.keys().map(piece => piece.checkpoint) + held.empty
  highest = named
      .map(checkpoint => checkpoint.arrangement)
      .filter(number => number - simulation.last_number <= max_skip)
      .max()
    else return
  if highest > max(simulation.last_number, simulation.highest_refused) {
    state.simulations.put(id, Simulation { ..simulation, highest_refused: highest })
  }
}
