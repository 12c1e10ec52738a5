// Terms for the claims on the catalog, and why its tallies can be trusted.
part of catalog

// ## Terms

// Whether a node's last report listed this piece.
pub spec fn Catalog.holds(self, id: Str, name: Str, piece: Piece) -> Bool {
  @holdings.row((id, name)) is some(holding) and holding.pieces.has(piece)
}

pub spec fn Catalog.holds_part_of(self, id: Str, name: Str, checkpoint: Checkpoint) -> Bool {
  any piece: Piece { piece.checkpoint == checkpoint and @holds(id, name, piece) }
}

pub spec fn Catalog.survives(self, id: Str, piece: Piece) -> Bool {
  any name: Text { @holds(id, name, piece) }
}

pub spec fn Catalog.has_block(self, id: Str, checkpoint: Checkpoint, block: Int) -> Bool {
  checkpoint.piece(block) is some(piece) and @survives(id, piece)
}

// Whether each of a checkpoint's pieces has a holder. This doesn't look at the tallies.
pub spec fn Catalog.is_whole(self, id: Str, checkpoint: Checkpoint) -> Bool {
  every block in 0..volume(checkpoint.shape) { @has_block(id, checkpoint, block) }
}

pub spec fn Catalog.has_some_of(self, id: Str, checkpoint: Checkpoint) -> Bool {
  any block in 0..volume(checkpoint.shape) { @has_block(id, checkpoint, block) }
}

// Whether `restart` is whole and no whole checkpoint is newer, or it's none and none is whole.
pub spec fn Catalog.is_newest(self, id: Str, restart: Checkpoint?) -> Bool {
  (if restart is some(chosen) { @is_whole(id, chosen) } else { true }) and every other: Checkpoint {
    if @is_whole(id, other) { restart is some(chosen) and not other.is_newer_than(chosen) }
  }
}

// Whether this is `was`, except that one node now holds just these pieces.
pub spec fn Catalog.is_report_of(
  self,
  was: Catalog,
  id: Str,
  name: Str,
  pieces: Set<Piece>,
) -> Bool {
  @holdings.differs_only_at(was.holdings, (id, name))
    and every piece: Piece { @holds(id, name, piece) == pieces.has(piece) }
}

pub spec fn Catalog.has_same_pieces(self, other: Catalog) -> Bool {
  every key: (Text, Text) {
    every piece: Piece {
      @holds(key.0, key.1, piece) == other.holds(key.0, key.1, piece)
    }
  }
}

spec fn Catalog.recount(self, id: Str, checkpoint: Checkpoint) -> Int {
  range_list(0, volume(checkpoint.shape)).count(block => @has_block(id, checkpoint, block))
}

spec fn Catalog.tallied(self, id: Str, checkpoint: Checkpoint) -> Int {
  @tallies.row((id, checkpoint.key()))?.surviving else 0
}

// Each tally is under its own checkpoint's key, and none is 0.
spec fn Catalog.is_tidy(self) -> Bool {
  every key: (Text, CheckpointKey) {
    if @tallies.row(key) is some(tally) { key.1 == tally.checkpoint.key() and tally.surviving != 0 }
  }
}

// Whether every tally matches a recount, and none is missing.
pub spec fn Catalog.is_valid(self) -> Bool {
  @is_tidy() and every id: Text {
    every checkpoint: Checkpoint { @tallied(id, checkpoint) == @recount(id, checkpoint) }
  }
}

// ## Why adding up the pieces that each report loses and finds gives the same as a recount

spec fn count_of(pieces: [Piece], checkpoint: Checkpoint) -> Int {
  pieces.count(piece => piece.checkpoint == checkpoint)
}

// Whether `lost` and `found` are just the pieces that survive in one catalog and not the other.
spec fn differ_by(
  was: Catalog,
  now: Catalog,
  id: Str,
  lost: Set<Piece>,
  found: Set<Piece>,
) -> Bool {
  every piece: Piece {
    lost.has(piece) == (was.survives(id, piece) and not now.survives(id, piece))
      and found.has(piece) == (now.survives(id, piece) and not was.survives(id, piece))
  }
}

proof fn recount_moves(
  was: Catalog,
  now: Catalog,
  id: Str,
  lost: Set<Piece>,
  found: Set<Piece>,
  checkpoint: Checkpoint,
) {
  require differ_by(was, now, id, lost, found)
  claim now.recount(id, checkpoint)
    == was.recount(id, checkpoint)
      + count_of(found.keys(), checkpoint)
      - count_of(lost.keys(), checkpoint)

  pieces_count_as_blocks(lost.keys(), checkpoint)
  pieces_count_as_blocks(found.keys(), checkpoint)
  counts_balance(
    range_list(0, volume(checkpoint.shape)),
    block => now.has_block(id, checkpoint, block),
    block => lists(lost.keys(), checkpoint, block),
    block => was.has_block(id, checkpoint, block),
    block => lists(found.keys(), checkpoint, block),
  )
}

proof fn recount_stays(was: Catalog, now: Catalog, id: Str, checkpoint: Checkpoint) {
  require every name: Text {
    every piece: Piece { now.holds(id, name, piece) == was.holds(id, name, piece) }
  }

  claim now.recount(id, checkpoint) == was.recount(id, checkpoint)

  count_same(
    range_list(0, volume(checkpoint.shape)),
    block => now.has_block(id, checkpoint, block),
    block => was.has_block(id, checkpoint, block),
  )
}

spec fn lists(pieces: [Piece], checkpoint: Checkpoint, block: Int) -> Bool {
  checkpoint.piece(block) is some(piece) and pieces.has(piece)
}

// Different pieces of one checkpoint have different blocks, so either can be counted.
proof fn pieces_count_as_blocks(pieces: [Piece], checkpoint: Checkpoint) {
  require every i in 0..pieces.size {
    every j in 0..i { pieces[i] != pieces[j] }
  }

  claim count_of(pieces, checkpoint)
    == range_list(0, volume(checkpoint.shape)).count(block => lists(pieces, checkpoint, block))

  if pieces.last() is some(last) {
    rest = pieces[..pieces.size - 1]
    blocks = range_list(0, volume(checkpoint.shape))
    pieces_count_as_blocks(rest, checkpoint)
    if last.checkpoint == checkpoint {
      count_differs_at(
        blocks,
        last.block,
        block => lists(pieces, checkpoint, block),
        block => lists(rest, checkpoint, block),
      )
    } else {
      count_same(
        blocks,
        block => lists(pieces, checkpoint, block),
        block => lists(rest, checkpoint, block),
      )
    }
  }
}

proof fn counts_balance(
  items: [Int],
  a: fn(Int) -> Bool,
  b: fn(Int) -> Bool,
  c: fn(Int) -> Bool,
  d: fn(Int) -> Bool,
) {
  require every item in items { Int(a(item)) + Int(b(item)) == Int(c(item)) + Int(d(item)) }
  claim items.count(a) + items.count(b) == items.count(c) + items.count(d)
}
