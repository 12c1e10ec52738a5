// What a change to one simulation leaves alone.
part of coordinator

// No other simulation's row or pieces have changed.
spec fn is_confined(was: State, now: State, id: Str) -> Bool {
  now.simulations.differs_only_at(was.simulations, id) and every other: Text {
    every piece: Piece {
      other == id or now.catalog.survives(other, piece) == was.catalog.survives(other, piece)
    }
  }
}

// The simulation has gained no piece, and the others have neither gained nor lost one.
spec fn only_loses(was: checkpoints.Catalog, now: checkpoints.Catalog, id: Str) -> Bool {
  every other: Text {
    every piece: Piece {
      now.survives(other, piece) == was.survives(other, piece)
        or (other == id and not now.survives(other, piece))
    }
  }
}

// These nodes are gone, with their pieces, and every other node has the same details and pieces.
spec fn forgets_just(was: State, now: State, id: Str, names: [Text]) -> Bool {
  every key: (Text, Text) {
    is_gone = key.0 == id and names.has(key.1)
    now.nodes.row(key) == (if is_gone { none } else { was.nodes.row(key) }) and every piece: Piece {
      now.catalog.holds(key.0, key.1, piece)
        == (not is_gone and was.catalog.holds(key.0, key.1, piece))
    }
  }
}

// Each piece is from an earlier job or an unrecorded run, or has the shape that its arrangement ran
// with.
spec fn could_be_saved(state: State, id: Str, held: Inventory) -> Bool {
  state.simulations.row(id) is some(simulation) and every piece in held.pieces {
    piece.checkpoint.arrangement <= simulation.last_unrecorded
      or state.runs.row((id, piece.checkpoint.arrangement)) == piece.checkpoint.shape
  }
}

// Later arrangements will be numbered above this, unless it's so far ahead that it's ignored.
spec fn is_out_of_use(simulation: Simulation, number: Int) -> Bool {
  number <= simulation.last_number
    or number <= simulation.highest_refused
    or number > simulation.last_number + 1_000_000
}

// A numbered list is no lower than its process's highest, and becomes the highest. One without a
// number leaves that alone. A process that has just replaced another has no highest.
spec fn keeps_order(
  was: State,
  now: State,
  id: Str,
  name: Str,
  boot: Str,
  sequence: Counter?,
) -> Bool {
  is_replacement = was.nodes.row((id, name)) is some(present) and present.boot != boot
  highest = if is_replacement { none } else { was.sequences.row((id, name)) }
  now.sequences.differs_only_at(was.sequences, (id, name)) and match sequence {
    some(number) => number >= (highest else 0) and now.sequences.row((id, name)) == number
    none => now.sequences.row((id, name)) == highest
  }
}

proof fn others_stay_valid(was: State, now: State, id: Str) {
  require is_confined(was, now, id)
  claim every other: Text {
    if was.is_valid() and other != id { now.notes_saved_work(other) and now.loads_newest(other) }
  }
}
