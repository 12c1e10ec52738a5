// Whether a checkpoint's pieces are on enough nodes, in enough racks, to be safe.
import ./checkpoints { Checkpoint, CheckpointKey, Piece }
import ./lattice { volume }
import ./state { State }

part proofs/safety

// A number of nodes, and of the racks that they're in.
pub data Spread { holders: Int, racks: Int }

pub fn Spread.reaches(self, goal: Spread) -> Bool {
  @holders >= goal.holders and @racks >= goal.racks
}

// What each piece has to reach to be safe.
pub fn goal(state: State, id: Str) -> Spread {
  claim result.holders == state.copies(id)
  claim every piece: Piece {
    if is_spread(state, id, piece, result.holders, result.racks) { is_piece_safe(state, id, piece) }
  }

  copies = state.copies(id)
  racks = state.racks(id, up_to: copies)
  prove every piece: Piece {
    if is_spread(state, id, piece, copies, racks.size) { is_piece_safe(state, id, piece) }
  } by {
    goal_is_enough(state, id, piece, racks)
  }

  Spread { holders: copies, racks: racks.size }
}

// Some nodes, and the racks that they're in.
pub data Group { names: Set<Text> = Set(), racks: Set<Text> = Set() }

pub fn Group.add(edit self, name: Str, rack: Str) {
  @names.add(name)
  @racks.add(rack)
}

pub fn Group.spread(self) -> Spread { Spread { holders: @names.size, racks: @racks.size } }

// Finds a piece's holders, but stops once it has `enough` nodes and racks, since there may be
// thousands. So a count of nodes or racks that's below `enough` is exact, and any other may be too
// low. It never returns more racks than the larger of `enough.holders` and `enough.racks`.
pub fn holders(state: State, id: Str, piece: Piece, enough: Spread) -> Group {
  claim is_spread(state, id, piece, result.names.size, result.racks.size)

  var group = Group {}
  for name in state.catalog.first_holders(id, piece, enough.holders) {
    invariant are_holders(group, state, id, piece)

    group.add(name, state.rack_of(id, name) else panic("every holder is checked in"))
  }

  // There may be thousands more in the same racks.
  if group.names.size == enough.holders and group.racks.size < enough.racks {
    for name in state.catalog.holder_per_rack(id, piece, enough.racks) {
      invariant are_holders(group, state, id, piece)

      if group.racks.size == enough.racks { break }
      group.add(name, state.rack_of(id, name) else panic("every holder is checked in"))
    }
  }

  proof some_are_left(group.names)
  proof some_are_left(group.racks)
  group
}

// The fewest nodes, and the fewest racks, that hold any one of a checkpoint's pieces.
pub fn least_spread(state: State, id: Str, checkpoint: Checkpoint) -> Spread {
  claim every piece: Piece {
    if piece.checkpoint == checkpoint { is_spread(state, id, piece, result.holders, result.racks) }
  }

  var least = Spread { holders: Int.max_value(), racks: Int.max_value() }
  for block in 0..volume(checkpoint.shape) {
    invariant every piece: Piece {
      if piece.checkpoint == checkpoint and piece.block < block {
        is_spread(state, id, piece, least.holders, least.racks)
      }
    }

    found = holders(state, id, Piece { checkpoint, block }, enough: least).spread()
    least = Spread {
      holders: min(least.holders, found.holders),
      racks: min(least.racks, found.racks),
    }
  }

  least
}

// `whole` has whole checkpoints, oldest first.
pub fn newest_safe(state: State, id: Str, whole: [Checkpoint]) -> Checkpoint? {
  require state.copies(id) > 0
  claim if result is some(found) {
    whole.has(found)
      and if counts_are_sound(state) and state.catalog.is_whole(id, found) {
        is_safe(state, id, found)
      } else {
        true
      }
  }

  prove every piece: Piece {
    if state.catalog.is_whole(id, piece.checkpoint) { state.catalog.survives(id, piece) }
  }

  if state.copies(id) == 1 { return whole.last() }
  racks = goal(state, id).racks
  for checkpoint in reverse whole {
    if is_copied(state, id, checkpoint, racks) { return checkpoint }
  }

  none
}

// Whether each piece has `copies` holders, in this many racks. This reads `State.copied`, in which
// no count is above the goal's, and not the nodes' lists.
fn is_copied(state: State, id: Str, checkpoint: Checkpoint, racks: Int) -> Bool {
  claim if result and counts_are_sound(state) {
    every piece: Piece {
      if piece.checkpoint == checkpoint { is_spread(state, id, piece, state.copies(id), racks) }
    }
  }

  count = state.copied.count_by(it => it.racks, (id, checkpoint.key(), racks))

  // If there are as many rows as pieces, then each piece has one.
  spec keys = state.copied.rows_with(it => it.racks, (id, checkpoint.key(), racks)).keys()
  prove every key in keys {
    key.0 == id and key.1 == checkpoint.key() and state.copied.row(key) == racks
  }

  prove if counts_only_pieces(state) and count == volume(checkpoint.shape) {
    every block in 0..count { state.copied.row((id, checkpoint.key(), block)) == racks }
  } by {
    pigeonhole_in_range(keys, key => key.2, 0, count)
  }

  count == volume(checkpoint.shape)
}

// Brings `State.copied` up to date for these pieces.
pub fn recount(edit state: State, id: Str, pieces: Set<Piece>) {
  claim identical(state, State { ..old state, copied: state.copied })
  claim if counts_are_sound_except(old state, id, pieces) and state.copies(id) > 1 {
    counts_are_sound(state)
  }

  enough = goal(state, id)
  for piece in pieces {
    invariant if counts_only_pieces(old state) { counts_only_pieces(state) }
    invariant if counts_are_sound_except(old state, id, pieces) and state.copies(id) > 1 {
      every other: Text {
        every each: Piece {
          (other == id and _rest.has(each)) or is_count_sound(state, other, each)
        }
      }
    }

    key = (copy id, piece.checkpoint.key(), Int(piece.block))
    found = holders(state, id, piece, enough).spread()
    if found.holders < enough.holders {
      state.copied.remove(key)
    } else {
      state.copied.put(key, found.racks)
    }
  }
}
