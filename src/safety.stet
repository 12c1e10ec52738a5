// Whether a checkpoint's pieces are on enough nodes, in enough racks, to be safe.
import ./checkpoints { Checkpoint, Piece }
import ./lattice { volume }
import ./state { State }

// A number of nodes, and of the racks that they're in.
pub data Spread { holders: Int, racks: Int }

pub fn Spread.reaches(self, goal: Spread) -> Bool {
  @holders >= goal.holders and @racks >= goal.racks
}

// What each piece has to reach to be safe.
pub fn goal(state: State, id: Str) -> Spread {
  copies = state.copies(id)
  Spread { holders: copies, racks: state.racks(id, up_to: copies).size }
}

// The racks that these holders are in, or any `up_to` of them if there are more.
pub fn racks_of(state: State, id: Str, holders: [Text], up_to: Int) -> Set<Text> {
  var racks = Set<Text>()
  for name in holders {
    if racks.size >= up_to { break }
    racks.add(state.rack_of(id, name) else panic("every holder is checked in"))
  }

  racks
}

// The fewest nodes, and the fewest racks, that hold any one of a checkpoint's pieces.
pub fn least_spread(state: State, id: Str, checkpoint: Checkpoint) -> Spread {
  var least = Spread { holders: Int.max_value(), racks: Int.max_value() }
  for block in 0..volume(checkpoint.shape) {
    holders = state.catalog.holders(id, Piece { checkpoint, block })
    least.holders = min(least.holders, holders.size)
    least.racks = racks_of(state, id, holders, up_to: least.racks).size
  }

  least
}

// This reads `State.copied`, and not the nodes' lists. No count there is above the goal's.
pub fn is_safe(state: State, id: Str, checkpoint: Checkpoint) -> Bool {
  key = (id, checkpoint.key(), goal(state, id).racks)
  state.copied.count_by(it => it.racks, key) == volume(checkpoint.shape)
}

// Brings `State.copied` up to date for these pieces.
pub fn recount(edit state: State, id: Str, pieces: Set<Piece>) {
  copies = state.copies(id)
  for piece in pieces {
    key = (copy id, piece.checkpoint.key(), Int(piece.block))
    holders = state.catalog.holders(id, piece)
    if holders.size < copies {
      state.copied.remove(key)
    } else {
      state.copied.put(key, racks_of(state, id, holders, up_to: copies).size)
    }
  }
}
