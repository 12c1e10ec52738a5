// Keeps the saved counts of copies, and the saved fetches, in step with the nodes and their lists.
import ./checkpoints { Piece }
import ./fetches
import ./safety
import ./state { State }

part proofs/replication

// Every change to a simulation's nodes or their lists has to call this. `was` is the state before
// it, and `names` are the nodes that it touched.
pub fn update(edit state: State, was: State, id: Str, names: [Text]) {
  claim identical(state, State { ..old state, copied: state.copied, fetches: state.fetches })
  claim if safety.counts_are_sound(was) and only_touches(was, old state, id, names) {
    safety.counts_are_sound(state)
  }

  if state.copies(id) <= 1 { return }  // With 1, a checkpoint is safe as soon as it's whole.
  changed = changed_pieces(was, state, id, names)
  prove every other: Text {
    every piece: Piece {
      if safety.counts_are_sound(was)
          and only_touches(was, state, id, names)
          and not (other == id and changed.has(piece)) {
        safety.is_count_sound(state, other, piece)
      }
    }
  } by {
    count_stays_sound(was, state, other, piece)
  }

  safety.recount(edit state, id, changed)
  fetches.revise(edit state, was, id, names, changed)
}

// The pieces that one of these nodes has gained, lost or taken to another rack.
fn changed_pieces(was: State, now: State, id: Str, names: [Text]) -> Set<Piece> {
  claim every name in names {
    every piece: Piece { result.has(piece) or stays_put(was, now, id, name, piece) }
  }

  var changed = Set<Piece>()
  for done, name in names {
    invariant every earlier in names[..done] {
      every piece: Piece {
        changed.has(piece) or stays_put(was, now, id, earlier, piece)
      }
    }

    before = Set.of(was.catalog.pieces_of(id, name))
    after = Set.of(now.catalog.pieces_of(id, name))
    has_moved = was.rack_of(id, name) != now.rack_of(id, name)
    var pieces = before.union(after)
    pieces.retain(piece => has_moved or before.has(piece) != after.has(piece))
    changed.add_all(pieces)
  }

  changed
}
