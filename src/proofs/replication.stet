// Why a change only has to recount the pieces that it moved.
part of replication

// Only these nodes have different details or pieces, and `State.copied` hasn't caught up.
pub spec fn only_touches(was: State, now: State, id: Str, names: [Text]) -> Bool {
  identical(now.copied, was.copied) and now.keeps_copies(was) and every key: (Text, Text) {
    (key.0 == id and names.has(key.1))
      or (now.nodes.row(key) == was.nodes.row(key) and every piece: Piece {
        now.catalog.holds(key.0, key.1, piece) == was.catalog.holds(key.0, key.1, piece)
      })
  }
}

// If the node held this piece, it still does, in the same rack.
spec fn stays_put(was: State, now: State, id: Str, name: Str, piece: Piece) -> Bool {
  not was.catalog.holds(id, name, piece)
    or (now.catalog.holds(id, name, piece)
      and now.nodes.row((id, name))?.rack == was.nodes.row((id, name))?.rack)
}

pub proof fn count_stays_sound(was: State, now: State, id: Str, piece: Piece) {
  require now.copied.row((id, piece.checkpoint.key(), piece.block))
    == was.copied.row((id, piece.checkpoint.key(), piece.block))
  require now.copies(id) == was.copies(id)
  claim if safety.is_count_sound(was, id, piece)
      and (now.copies(id) <= 1 or every name: Text { stays_put(was, now, id, name, piece) }) {
    safety.is_count_sound(now, id, piece)
  }
}
