// What a change to one simulation leaves alone.
part of coordinator

// The simulation has gained no piece, and the others have neither gained nor lost one.
spec fn only_loses(was: Catalog, now: Catalog, id: Str) -> Bool {
  every other: Text {
    every piece: Piece {
      now.survives(other, piece) == was.survives(other, piece)
        or (other == id and not now.survives(other, piece))
    }
  }
}

// These nodes are gone, with their pieces, and every other node has the same details and pieces.
spec fn forgets_just(was: State, now: State, id: Str, names: [Text]) -> Bool {
  every key: (Text, Text) {
    is_gone = key.0 == id and names.has(key.1)
    now.nodes.row(key) == (if is_gone { none } else { was.nodes.row(key) }) and every piece: Piece {
      now.catalog.holds(key.0, key.1, piece)
        == (not is_gone and was.catalog.holds(key.0, key.1, piece))
    }
  }
}

// A numbered list is no lower than its process's highest, and becomes the highest. One without a
// number leaves that alone. A process that has just replaced another has no highest.
spec fn keeps_order(
  was: State,
  now: State,
  id: Str,
  name: Str,
  boot: Str,
  sequence: Counter?,
) -> Bool {
  is_replacement = was.nodes.row((id, name)) is some(present) and present.boot != boot
  highest = if is_replacement { none } else { was.sequences.row((id, name)) }
  now.sequences.differs_only_at(was.sequences, (id, name)) and match sequence {
    some(number) => number >= (highest else 0) and now.sequences.row((id, name)) == number
    none => now.sequences.row((id, name)) == highest
  }
}

proof fn others_stay_valid(was: State, now: State, id: Str) {
  require is_confined(was, now, id)
  claim every other: Text {
    if was.is_valid() and other != id { now.notes_saved_work(other) and now.loads_newest(other) }
  }
}
