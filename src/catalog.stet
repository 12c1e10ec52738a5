// Which nodes hold which saved pieces, and which checkpoint a restart should use.
import error
import json { Json }
import sha256
import server/store
import ./checkpoints { Checkpoint, CheckpointKey, Piece }
import ./lattice { volume }

part proofs/catalog

// A copy is one piece on one node.
const max_copies_per_simulation = 131_072
const max_checkpoints_per_simulation = 1024

// ## The stored data

// `surviving` is the number of different pieces that checked-in nodes hold.
pub data Tally is Json { checkpoint: Checkpoint, surviving: Int }

fn Tally.is_whole(self) -> Bool { @surviving == volume(@checkpoint.shape) }

// A digest of a rack's label. With a long label itself in each copy's key, replacing a long list
// would pass the store's limit on the index keys that one change may edit.
pub data RackKey { high: u64, low: u64 }
pub RackKey is Ordered

pub fn rack_key(label: Str) -> RackKey {
  digest = sha256.sha256(label)
  (some(high), some(low)) = (digest.be64(0), digest.be64(8)) else panic("a digest has 32 bytes")
  RackKey { high, low }
}

// One node's list. `rack` repeats the node's, so that a piece's holders can be found by rack. It's
// only empty in an earlier version's data, until upgrade.stet fills it in.
pub data Holding { pieces: List<Piece>, rack: Text = "" }

pub data HoldingIndexes {
  copies: store.Index<(Text, CheckpointKey, Int)>,
  by_rack: store.Index<(Text, CheckpointKey, Int, RackKey)>,
}

HoldingIndexes is store.Indexes<(Text, Text), Holding> {
  fn add_keys(edit self, key: (Text, Text), holding: Holding) {
    claim every entry: (Text, CheckpointKey, Int) {
      @copies.has(entry)
        == ((old @copies).has(entry)
          or any piece in holding.pieces { entry == (key.0, piece.checkpoint.key(), piece.block) })
    }

    claim every entry: (Text, CheckpointKey, Int, RackKey) {
      @by_rack.has(entry)
        == ((old @by_rack).has(entry) or any piece in holding.pieces {
          entry == (key.0, piece.checkpoint.key(), piece.block, rack_key(holding.rack))
        })
    }

    rack = rack_key(holding.rack)
    for piece in holding.pieces {
      @copies.add((key.0, piece.checkpoint.key(), piece.block))
      @by_rack.add((key.0, piece.checkpoint.key(), piece.block, rack))
    }
  }
}

// Every key begins with a simulation's id. `tallies` follows from `holdings`, and is kept so that
// one node's report doesn't have to look at every other's.
pub type Catalog {
  // By name. A node that holds nothing has no row.
  pub readonly holdings: store.Table<(Text, Text), Holding, store.InMemory, HoldingIndexes> =
    store.Table(),
  tallies: store.Table<(Text, CheckpointKey), Tally> = store.Table(),
}

pub Catalog is store.Tables

pub fn Catalog.new() -> Catalog { Catalog {} }

// ## A simulation's checkpoints

// Oldest first.
pub fn Catalog.survey(self, id: Str) -> List<Tally> {
  claim if @is_valid() {
    every tally in result {
      0 < tally.surviving and tally.surviving == @recount(id, tally.checkpoint)
    }
  }

  claim every checkpoint: Checkpoint {
    if @is_valid() and @recount(id, checkpoint) > 0 {
      any tally in result { tally.checkpoint == checkpoint }
    }
  }

  tallies = @tallies.all().under(id).values()
  prove every tally in tallies {
    any key: (Text, CheckpointKey) {
      key.0 == id and @tallies.row(key) is some(row) and identical(row, tally)
    }
  }

  prove every tally in tallies {
    if @is_tidy() { @tallied(id, tally.checkpoint) == tally.surviving }
  }

  prove every key: CheckpointKey {
    if @tallies.row((id, key)) is some(tally) { tallies.has(tally) }
  }

  tallies
}

pub fn Catalog.newest_checkpoint(self, id: Str) -> Checkpoint? {
  claim if @is_valid() { @is_newest(id, result) }

  checkpoints.newest(@whole_checkpoints(id))
}

// Oldest first.
pub fn Catalog.whole_checkpoints(self, id: Str) -> List<Checkpoint> {
  claim if @is_valid() {
    every checkpoint in result { @is_whole(id, checkpoint) }
  }

  claim every checkpoint: Checkpoint {
    if @is_valid() and @is_whole(id, checkpoint) { result.has(checkpoint) }
  }

  @survey(id).filter(tally => tally.is_whole()).map(tally => tally.checkpoint)
}

// Those that have some of their pieces, but not all.
pub fn Catalog.partial_checkpoints(self, id: Str) -> List<Checkpoint> {
  claim if @is_valid() {
    every checkpoint in result {
      @has_some_of(id, checkpoint) and not @is_whole(id, checkpoint)
    }
  }

  @survey(id).filter(tally => not tally.is_whole()).map(tally => tally.checkpoint)
}

// ## A piece's holders

// The first `most` of a piece's holders, by name. On a shared file system, every node is one.
pub fn Catalog.first_holders(self, id: Str, piece: Piece, most: Int) -> List<Text> {
  claim every name in result { @holds(id, name, piece) }
  claim if most > 0 { result.is_empty() != @survives(id, piece) }

  key = (id, piece.checkpoint.key(), piece.block)
  @holdings.all_with_key(it => it.copies, key).limit(most).keys().map(((_, name)) => copy name)
}

// The same, of those in one rack.
pub fn Catalog.first_holders_in(
  self,
  id: Str,
  piece: Piece,
  rack: RackKey,
  most: Int,
) -> List<Text> {
  claim every name in result { @holds(id, name, piece) }

  key = (id, piece.checkpoint.key(), piece.block, rack)
  @holdings.all_with_key(it => it.by_rack, key).limit(most).keys().map(((_, name)) => copy name)
}

// A holder of the piece from each rack that has one, or from any `most` of those racks.
pub fn Catalog.holder_per_rack(self, id: Str, piece: Piece, most: Int) -> List<Text> {
  claim every name in result { @holds(id, name, piece) }

  (key, block) = (piece.checkpoint.key(), Int(piece.block))
  var names = List<Text>(), last: RackKey? = none
  while names.size < most {
    var rows = @holdings.all_by(it => it.by_rack).under((id, key, block))
    if last is some(seen) { rows = rows.after((id, key, block, seen)) }
    [rack] = rows.limit(1).map(row => row.walk_key().3) else break
    names += @first_holders_in(id, piece, rack, 1)
    last = rack
  }

  names
}

// This doesn't read the node's list, which may be long.
pub fn Catalog.is_holder(self, id: Str, name: Str, piece: Piece) -> Bool {
  claim if result { @holds(id, name, piece) }

  rows = @holdings.all_with_key(it => it.copies, (id, piece.checkpoint.key(), piece.block))
  rows.from((id, name)).limit(1).keys().any(((_, holder)) => holder == name)
}

pub fn Catalog.count_copies(self, id: Str, piece: Piece) -> Int {
  claim result >= 0 and (result > 0) == @survives(id, piece)
  claim every name: Text {
    if @holds(id, name, piece) {
      (result > 1) == any other: Text { other != name and @holds(id, other, piece) }
    }
  }

  count = @holdings.count_by(it => it.copies, (id, piece.checkpoint.key(), piece.block))
  spec rows = @holdings.rows_with(it => it.copies, (id, piece.checkpoint.key(), piece.block))
  prove every key in rows.keys() { key.0 == id and @holds(id, key.1, piece) }
  count
}

// ## One node's list

pub fn Catalog.pieces_of(self, id: Str, name: Str) -> List<Piece> {
  claim every piece: Piece { result.has(piece) == @holds(id, name, piece) }

  @holdings.get((id, name))?.pieces else []
}

// The checkpoints of which this node holds a piece.
pub fn Catalog.checkpoints_of(self, id: Str, name: Str) -> List<Checkpoint> {
  claim every checkpoint: Checkpoint {
    result.has(checkpoint) == @holds_part_of(id, name, checkpoint)
  }

  Set.of(@pieces_of(id, name).map(piece => piece.checkpoint)).keys()
}

// This is none if the node holds nothing.
pub fn Catalog.rack_of(self, id: Str, name: Str) -> Text? {
  @holdings.read((id, name), holding => copy holding.rack)
}

// ## Changes

// Replaces all that a node holds. If this fails, the change that it's in has to fail too.
pub fn Catalog.report(edit self, id: Str, name: Str, pieces: Set<Piece>, rack: Str) {
  claim if succeeds { @is_report_of(old self, id, name, pieces) }
  claim if succeeds and (old self).is_valid() { @is_valid() }

  held = Set.of(@pieces_of(id, name))
  prove every piece: Piece { held.has(piece) == @holds(id, name, piece) }
  if held == pieces and (pieces.is_empty() or @rack_of(id, name) == rack) { return }

  // Count before editing, since an index is much slower to count once it has many unsaved edits.
  added = pieces.size - held.size
  if added > 0
      and @holdings.all_by(it => it.copies).under(id).count() + added > max_copies_per_simulation {
    fail too_many()
  }

  var lost = held.difference(pieces), found = pieces.difference(held)
  lost.retain(piece => @count_copies(id, piece) == 1)
  found.retain(piece => @count_copies(id, piece) == 0)
  prove every piece: Piece {
    found.has(piece) == (pieces.has(piece) and not @survives(id, piece))
  }

  prove every piece: Piece {
    lost.has(piece)
      == (held.has(piece)
        and not pieces.has(piece)
        and not any other: Text { other != name and @holds(id, other, piece) })
  } by {
    prove lost.has(piece)
      == (held.has(piece) and not pieces.has(piece) and @count_copies(id, piece) == 1)
  }

  @add_to_tallies(id, net_changes(lost, found))

  if @tallies.count_under(id) > max_checkpoints_per_simulation { fail too_many() }
  if pieces.is_empty() {
    @holdings.remove((id, name))
  } else {
    @holdings.put((id, name), Holding { pieces: pieces.keys(), rack })
  }

  // A recount has moved by the lost and found pieces, just as the tallies have.
  prove @is_report_of(old self, id, name, pieces)
  prove differ_by(old self, self, id, lost, found)
  prove every other: Text {
    every checkpoint: Checkpoint {
      if (old self).is_valid() { @tallied(other, checkpoint) == @recount(other, checkpoint) }
    }
  } by {
    if other == id {
      recount_moves(old self, self, id, lost, found, checkpoint)
    } else {
      recount_stays(old self, self, other, checkpoint)
    }
  }
}

// How many pieces each checkpoint has gained.
fn net_changes(lost: Set<Piece>, found: Set<Piece>) -> Map<Checkpoint, Int> {
  claim every checkpoint: Checkpoint {
    (result.get(checkpoint) else 0)
      == count_of(found.keys(), checkpoint) - count_of(lost.keys(), checkpoint)
  }

  var changes = Map<Checkpoint, Int>()
  for piece in lost { changes.get_or_insert(piece.checkpoint, 0) -= 1 }
  for piece in found { changes.get_or_insert(piece.checkpoint, 0) += 1 }
  changes
}

fn Catalog.add_to_tallies(edit self, id: Str, changes: Map<Checkpoint, Int>) {
  claim identical(@holdings, old @holdings)
  claim if (old self).is_tidy() { @is_tidy() }
  claim every other: Text {
    every checkpoint: Checkpoint {
      @tallied(other, checkpoint)
        == (old self).tallied(other, checkpoint)
          + if other == id { changes.get(checkpoint) else 0 } else { 0 }
    }
  }

  for checkpoint, change in changes {
    invariant every other: Text {
      every each: Checkpoint {
        @tallied(other, each)
          == (old self).tallied(other, each)
            + if other == id and not _rest.has(each) { changes.get(each) else 0 } else { 0 }
      }
    }

    key = (copy id, checkpoint.key())
    surviving = (@tallies.get(key)?.surviving else 0) + change
    if surviving == 0 {
      @tallies.remove(key)
    } else {
      @tallies.put(key, Tally { checkpoint, surviving })
    }
  }
}

fn too_many() -> error.Error {
  (most, copies) = (max_checkpoints_per_simulation, max_copies_per_simulation)
  error.conflict(
    "A simulation can have {most} checkpoints, in {copies} copies of pieces.",
    code: "too_many_pieces",
  )
}

pub fn Catalog.forget_node(edit self, id: Str, name: Str) {
  claim if succeeds { @is_report_of(old self, id, name, Set()) }
  claim if succeeds and (old self).is_valid() { @is_valid() }

  rack = @rack_of(id, name) else return
  @report(id, name, Set(), rack)
}

pub fn Catalog.forget(edit self, id: Str) {
  claim every other: Text {
    every piece: Piece {
      @survives(other, piece) == (other != id and (old self).survives(other, piece))
    }
  }

  claim every key: (Text, Text) {
    key.0 == id or @holdings.row(key) == (old @holdings).row(key)
  }

  claim if (old self).is_valid() { @is_valid() }

  _ = @holdings.remove_range(:under(id))
  _ = @tallies.remove_range(:under(id))
  prove every other: Text {
    every checkpoint: Checkpoint {
      @recount(other, checkpoint)
        == if other == id { 0 } else { (old self).recount(other, checkpoint) }
    }
  } by {
    if other != id { recount_stays(old self, self, other, checkpoint) }
  }
}
