// Whether a checkpoint's pieces are on enough nodes, in enough racks, to be safe.
import ./checkpoints { Checkpoint, Piece }
import ./lattice { volume }
import ./state { State }

// A number of nodes, and of the racks that they're in.
pub data Spread { holders: Int, racks: Int }

pub fn Spread.reaches(self, goal: Spread) -> Bool {
  @holders >= goal.holders and @racks >= goal.racks
}

// What each piece has to reach to be safe.
pub fn goal(state: State, id: Str) -> Spread {
  copies = state.copies(id)
  Spread { holders: copies, racks: state.racks(id, up_to: copies).size }
}

// Some nodes, and the racks that they're in.
pub data Group { names: Set<Text> = Set(), racks: Set<Text> = Set() }

pub fn Group.add(edit self, name: Str, rack: Str) {
  @names.add(name)
  @racks.add(rack)
}

pub fn Group.spread(self) -> Spread { Spread { holders: @names.size, racks: @racks.size } }

// A piece's holders, or just some of them if those reach `enough`.
pub fn holders(state: State, id: Str, piece: Piece, enough: Spread) -> Group {
  var group = Group {}
  state.catalog.visit_holders(id, piece, name => {
    group.add(name, state.rack_of(id, name) else panic("every holder is checked in"))
    group.spread().reaches(enough)
  })

  group
}

// The fewest nodes, and the fewest racks, that hold any one of a checkpoint's pieces.
pub fn least_spread(state: State, id: Str, checkpoint: Checkpoint) -> Spread {
  var least = Spread { holders: Int.max_value(), racks: Int.max_value() }
  for block in 0..volume(checkpoint.shape) {
    found = holders(state, id, Piece { checkpoint, block }, enough: least).spread()
    least = Spread {
      holders: min(least.holders, found.holders),
      racks: min(least.racks, found.racks),
    }
  }

  least
}

// Whether each piece of a whole checkpoint reaches the simulation's goal. This reads
// `State.copied`, in which no count is above the goal's, and not the nodes' lists.
pub fn is_copied(state: State, id: Str, whole: Checkpoint, wanted: Spread) -> Bool {
  wanted.holders == 1
    or state.copied.count_by(it => it.racks, (id, whole.key(), wanted.racks)) == volume(whole.shape)
}

// Brings `State.copied` up to date for these pieces.
pub fn recount(edit state: State, id: Str, pieces: Set<Piece>) {
  enough = goal(state, id)
  for piece in pieces {
    key = (copy id, piece.checkpoint.key(), Int(piece.block))
    found = holders(state, id, piece, enough).spread()
    if found.holders < enough.holders {
      state.copied.remove(key)
    } else {
      state.copied.put(key, found.racks)
    }
  }
}
