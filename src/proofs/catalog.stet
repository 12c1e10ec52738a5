// Why adding up the pieces that each report loses and finds gives the same as a recount.
part of catalog

// Whether `lost` and `found` are just the pieces that survive in one catalog and not the other.
spec fn differ_by(
  was: Catalog,
  now: Catalog,
  id: Str,
  lost: Set<Piece>,
  found: Set<Piece>,
) -> Bool {
  every piece: Piece {
    lost.has(piece) == (was.survives(id, piece) and not now.survives(id, piece))
      and found.has(piece) == (now.survives(id, piece) and not was.survives(id, piece))
  }
}

proof fn recount_moves(
  was: Catalog,
  now: Catalog,
  id: Str,
  lost: Set<Piece>,
  found: Set<Piece>,
  checkpoint: Checkpoint,
) {
  require differ_by(was, now, id, lost, found)
  claim now.recount(id, checkpoint)
    == was.recount(id, checkpoint)
      + count_of(found.keys(), checkpoint)
      - count_of(lost.keys(), checkpoint)

  pieces_count_as_blocks(lost.keys(), checkpoint)
  pieces_count_as_blocks(found.keys(), checkpoint)
  counts_balance(
    range_list(0, volume(checkpoint.shape)),
    block => now.has_block(id, checkpoint, block),
    block => lists(lost.keys(), checkpoint, block),
    block => was.has_block(id, checkpoint, block),
    block => lists(found.keys(), checkpoint, block),
  )
}

proof fn recount_stays(was: Catalog, now: Catalog, id: Str, checkpoint: Checkpoint) {
  require every name: Text {
    every piece: Piece { now.holds(id, name, piece) == was.holds(id, name, piece) }
  }

  claim now.recount(id, checkpoint) == was.recount(id, checkpoint)

  count_same(
    range_list(0, volume(checkpoint.shape)),
    block => now.has_block(id, checkpoint, block),
    block => was.has_block(id, checkpoint, block),
  )
}

spec fn lists(pieces: [Piece], checkpoint: Checkpoint, block: Int) -> Bool {
  checkpoint.piece(block) is some(piece) and pieces.has(piece)
}

// Different pieces of one checkpoint have different blocks, so either can be counted.
proof fn pieces_count_as_blocks(pieces: [Piece], checkpoint: Checkpoint) {
  require every i in 0..pieces.size {
    every j in 0..i { pieces[i] != pieces[j] }
  }

  claim count_of(pieces, checkpoint)
    == range_list(0, volume(checkpoint.shape)).count(block => lists(pieces, checkpoint, block))

  if pieces.last() is some(last) {
    rest = pieces[..pieces.size - 1]
    blocks = range_list(0, volume(checkpoint.shape))
    pieces_count_as_blocks(rest, checkpoint)
    if last.checkpoint == checkpoint {
      count_differs_at(
        blocks,
        last.block,
        block => lists(pieces, checkpoint, block),
        block => lists(rest, checkpoint, block),
      )
    } else {
      count_same(
        blocks,
        block => lists(pieces, checkpoint, block),
        block => lists(rest, checkpoint, block),
      )
    }
  }
}

proof fn counts_balance(
  items: [Int],
  a: fn(Int) -> Bool,
  b: fn(Int) -> Bool,
  c: fn(Int) -> Bool,
  d: fn(Int) -> Bool,
) {
  require every item in items { Int(a(item)) + Int(b(item)) == Int(c(item)) + Int(d(item)) }
  claim items.count(a) + items.count(b) == items.count(c) + items.count(d)
}
