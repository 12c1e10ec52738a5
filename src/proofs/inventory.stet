// Terms for the claims on which lists are accepted, and on what's saved of them.
part of inventory

// Each piece is from an earlier job or an unrecorded run, or has the shape that its arrangement ran
// with.
pub spec fn could_be_saved(state: State, id: Str, held: Inventory) -> Bool {
  state.simulations.row(id) is some(simulation) and every piece in held.pieces {
    piece.checkpoint.arrangement <= simulation.last_unrecorded
      or state.runs.row((id, piece.checkpoint.arrangement)) == piece.checkpoint.shape
  }
}

// Later arrangements will be numbered above this, unless it's so far ahead that it's ignored.
spec fn is_out_of_use(simulation: Simulation, number: Int) -> Bool {
  number <= simulation.last_number
    or number <= simulation.highest_refused
    or number > simulation.last_number + 1_000_000
}
