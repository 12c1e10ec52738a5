// What a change to one simulation leaves alone.
part of coordinator

// No other simulation's row or pieces have changed.
spec fn is_confined(was: State, now: State, id: Str) -> Bool {
  now.simulations.differs_only_at(was.simulations, id) and every other: Text {
    every piece: Piece {
      other == id or now.catalog.survives(other, piece) == was.catalog.survives(other, piece)
    }
  }
}

// The simulation may have a different arrangement, but its pieces and saved work are the same.
spec fn only_arranges(was: State, now: State, id: Str) -> Bool {
  now.simulations.differs_only_at(was.simulations, id)
    and identical(now.catalog, was.catalog)
    and now.has_saved_work(id) == was.has_saved_work(id)
    and now.last_number(id) >= was.last_number(id)
}

// The simulation has gained no piece, and the others have neither gained nor lost one.
spec fn only_loses(was: checkpoints.Catalog, now: checkpoints.Catalog, id: Str) -> Bool {
  every other: Text {
    every piece: Piece {
      now.survives(other, piece) == was.survives(other, piece)
        or (other == id and not now.survives(other, piece))
    }
  }
}

// These nodes are gone, with their pieces, and every other node has the same details and pieces.
spec fn forgets_just(was: State, now: State, id: Str, names: [Text]) -> Bool {
  every key: (Text, Text) {
    is_gone = key.0 == id and names.has(key.1)
    now.nodes.row(key) == (if is_gone { none } else { was.nodes.row(key) }) and every piece: Piece {
      now.catalog.holds(key.0, key.1, piece)
        == (not is_gone and was.catalog.holds(key.0, key.1, piece))
    }
  }
}

proof fn others_stay_valid(was: State, now: State, id: Str) {
  require is_confined(was, now, id)
  claim every other: Text {
    if was.is_valid() and other != id { now.notes_saved_work(other) and now.loads_newest(other) }
  }
}
