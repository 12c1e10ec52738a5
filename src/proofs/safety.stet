// What it means to be safe, in terms of what can be lost, and why `State.copied` can be trusted.
part of safety

// Some holder is left after losing any fewer than `count` nodes.
pub spec fn outlasts_nodes(state: State, id: Str, piece: Piece, count: Int) -> Bool {
  every lost: List<Text> {
    if lost.size < count {
      any name: Text { state.catalog.holds(id, name, piece) and not lost.has(name) }
    }
  }
}

pub spec fn is_outside(state: State, id: Str, name: Str, racks: [Text]) -> Bool {
  state.nodes.row((id, name)) is some(node) and not racks.has(node.rack)
}

pub spec fn is_held_outside(state: State, id: Str, piece: Piece, racks: [Text]) -> Bool {
  any name: Text {
    state.catalog.holds(id, name, piece) and is_outside(state, id, name, racks)
  }
}

// The piece has at least this many holders, in at least this many racks.
pub spec fn is_spread(state: State, id: Str, piece: Piece, nodes: Int, racks: Int) -> Bool {
  outlasts_nodes(state, id, piece, nodes) and every lost: List<Text> {
    if lost.size < racks { is_held_outside(state, id, piece, lost) }
  }
}

// Each of the group's nodes holds the piece, and each of its racks has a node that does.
spec fn are_holders(group: Group, state: State, id: Str, piece: Piece) -> Bool {
  (every name in group.names { state.catalog.holds(id, name, piece) })
    and every rack in group.racks {
      any name: Text {
        state.catalog.holds(id, name, piece) and state.nodes.row((id, name))?.rack == rack
      }
    }
}

// The piece survives losing any `copies` - 1 nodes, or that many racks unless they're all there
// are.
pub spec fn is_piece_safe(state: State, id: Str, piece: Piece) -> Bool {
  outlasts_nodes(state, id, piece, state.copies(id)) and every lost: List<Text> {
    if 0 < lost.size < state.copies(id) and any name: Text { is_outside(state, id, name, lost) } {
      is_held_outside(state, id, piece, lost)
    }
  }
}

pub spec fn is_safe(state: State, id: Str, checkpoint: Checkpoint) -> Bool {
  every piece: Piece {
    if piece.checkpoint == checkpoint { is_piece_safe(state, id, piece) }
  }
}

// Each row of `State.copied` is a piece's, and overstates nothing.
pub spec fn counts_are_sound(state: State) -> Bool {
  counts_only_pieces(state) and every id: Text {
    every piece: Piece { is_count_sound(state, id, piece) }
  }
}

pub spec fn counts_are_sound_except(state: State, id: Str, pieces: Set<Piece>) -> Bool {
  counts_only_pieces(state) and every other: Text {
    every piece: Piece {
      (other == id and pieces.has(piece)) or is_count_sound(state, other, piece)
    }
  }
}

pub spec fn counts_only_pieces(state: State) -> Bool {
  every key: (Text, CheckpointKey, Int) {
    if state.copied.row(key) is not none {
      any piece: Piece { key.1 == piece.checkpoint.key() and key.2 == piece.block }
    }
  }
}

pub spec fn is_count_sound(state: State, id: Str, piece: Piece) -> Bool {
  if state.copied.row((id, piece.checkpoint.key(), piece.block)) is some(racks) {
    state.copies(id) > 1 and is_spread(state, id, piece, state.copies(id), racks)
  } else {
    true
  }
}

proof fn some_are_left(all: Set<Text>) {
  claim every lost: List<Text> {
    if lost.size < all.size {
      any each in all { not lost.has(each) }
    }
  } by {
    if every each in all.keys() { lost.has(each) } { pigeonhole(all.keys(), each => each, lost) }
  }
}

// A piece that's in as many racks as there are is in each of them.
proof fn goal_is_enough(state: State, id: Str, piece: Piece, racks: List<Text>) {
  require racks.size >= state.copies(id)
    or every name: Text { not is_outside(state, id, name, racks) }
  claim if is_spread(state, id, piece, state.copies(id), racks.size) {
    is_piece_safe(state, id, piece)
  }

  if racks.size < state.copies(id) and is_spread(state, id, piece, state.copies(id), racks.size) {
    prove every rack in racks {
      any name: Text {
        state.catalog.holds(id, name, piece) and state.nodes.row((id, name))?.rack == rack
      }
    } by {
      prove is_held_outside(state, id, piece, racks.filter(other => other != rack))
    }
  }
}
