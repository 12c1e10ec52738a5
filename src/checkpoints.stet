// Which nodes hold which saved pieces, and which checkpoint a restart should use.
import error
import json { Json }
import server/store
import ./lattice { Block, Extents, volume }

// These are for each simulation. A copy is one piece on one node.
const max_copies = 131_072
const max_checkpoints = 1024

pub type Counter = Int where it >= 0

// The whole grid at one step, as one arrangement saved it, in a piece for each block of `shape`.
// Two arrangements may reach the same step by different histories, so their pieces never mix.
// Arrangement 0 stands for whatever ran before this simulation was created.
pub data Checkpoint is Json { arrangement: Counter, step: Counter, shape: Extents }

pub spec fn Checkpoint.is_newer_than(self, other: Checkpoint) -> Bool {
  @arrangement > other.arrangement or (@arrangement == other.arrangement and @step > other.step)
}

pub data Piece { checkpoint: Checkpoint, block: Block } where block < volume(checkpoint.shape)

// `surviving` is the number of different pieces that checked-in nodes hold.
pub data Tally is Json { checkpoint: Checkpoint, surviving: Int }

// Of two that are equally new, this takes the later in the list.
pub fn newest_whole(tallies: [Tally]) -> Checkpoint? {
  claim if result is some(chosen) {
    any tally in tallies {
      tally.checkpoint == chosen and tally.surviving == volume(chosen.shape)
    }
  }

  claim every tally in tallies {
    if tally.surviving == volume(tally.checkpoint.shape) {
      result is some(chosen) and not tally.checkpoint.is_newer_than(chosen)
    }
  }

  whole = tallies.filter(tally => tally.surviving == volume(tally.checkpoint.shape))
  whole.reversed()
    .max_by(tally => (tally.checkpoint.arrangement, tally.checkpoint.step))?.checkpoint
}

// A key can't hold an array of numbers, so this spells a checkpoint out.
data CheckpointKey { arrangement: Int, step: Int, x: Int, y: Int, z: Int, t: Int }
CheckpointKey is Ordered

fn Checkpoint.key(self) -> CheckpointKey {
  [x, y, z, t] = @shape
  CheckpointKey { arrangement: @arrangement, step: @step, x, y, z, t }
}

data Holding { pieces: List<Piece> }
data HoldingIndexes { copies: store.Index<(Text, CheckpointKey, Int)> }

HoldingIndexes is store.Indexes<(Text, Text), Holding> {
  fn add_keys(edit self, key: (Text, Text), holding: Holding) {
    for piece in holding.pieces { @copies.add((key.0, piece.checkpoint.key(), piece.block)) }
  }
}

// Every key begins with a simulation's id. `tallies` follows from `holdings`, and is kept so that
// one node's report doesn't have to look at every other's.
pub type Catalog {
  holdings: store.Table<(Text, Text), Holding, store.InMemory, HoldingIndexes> = store.Table(),
  tallies: store.Table<(Text, CheckpointKey), Tally> = store.Table(),
}

pub Catalog is store.Tables

pub fn Catalog.new() -> Catalog { Catalog {} }

// Oldest first.
pub fn Catalog.survey(self, id: Str) -> List<Tally> { @tallies.all().under(id).values() }

// The names of the nodes that hold a piece.
pub fn Catalog.holders(self, id: Str, piece: Piece) -> List<Text> {
  key = (id, piece.checkpoint.key(), piece.block)
  @holdings.all_with_key(it => it.copies, key).map(row => copy row.key().1)
}

pub fn Catalog.holds_any(self, id: Str, name: Str) -> Bool { @holdings.has((id, name)) }

pub fn Catalog.count_copies(self, id: Str, piece: Piece) -> Int {
  @holdings.count_by(it => it.copies, (id, piece.checkpoint.key(), piece.block))
}

// Replaces all that a node holds. If this fails, the change that it's in has to fail too.
pub fn Catalog.report(edit self, id: Str, name: Str, pieces: Set<Piece>) {
  held = Set.of(@holdings.get((id, name))?.pieces else [])
  if held == pieces { return }

  // Count before editing, since an index is much slower to count once it has many unsaved edits.
  added = pieces.size - held.size
  if added > 0 and @holdings.all_by(it => it.copies).under(id).count() + added > max_copies {
    fail too_many()
  }

  var changes = Map<Checkpoint, Int>()
  for piece in held.difference(pieces) {
    if @count_copies(id, piece) == 1 { changes.get_or_insert(piece.checkpoint, 0) -= 1 }
  }

  for piece in pieces.difference(held) {
    if @count_copies(id, piece) == 0 { changes.get_or_insert(piece.checkpoint, 0) += 1 }
  }

  for checkpoint, change in changes {
    key = (copy id, checkpoint.key())
    surviving = (@tallies.get(key)?.surviving else 0) + change
    if surviving == 0 {
      @tallies.remove(key)
    } else {
      @tallies.put(key, Tally { checkpoint, surviving })
    }
  }

  if @tallies.count_under(id) > max_checkpoints { fail too_many() }
  if pieces.is_empty() {
    @holdings.remove((id, name))
  } else {
    @holdings.put((id, name), Holding { pieces: pieces.keys() })
  }
}

fn too_many() -> error.Error {
  error.conflict(
    "A simulation can have {max_checkpoints} checkpoints, in {max_copies} copies of pieces.",
    code: "too_many_pieces",
  )
}

pub fn Catalog.forget(edit self, id: Str) {
  _ = @holdings.remove_range(:under(id))
  _ = @tallies.remove_range(:under(id))
}
