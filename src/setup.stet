// What an operator says about a simulation when they create it. None of it changes afterward.
import json { Json }
import ./lattice { BlockCount, Extents }

pub type Label = Text where 1 <= it.size <= 255
pub type PositiveBytes = Int where it >= 1
pub type Timeout = Int where 1 <= it <= 86_400
pub type GatherTime = Int where 0 <= it <= 3600
pub type Copies = Int where 0 <= it <= 3
pub type Keep = Int where 1 <= it <= 8

// `nodes` is how many members it should have, and `min_nodes` is the fewest that it may shrink to.
pub data Setup is Json {
  name: Label,
  grid: Extents,
  bytes_per_point: PositiveBytes,
  nodes: BlockCount,
  min_nodes: BlockCount = 1,
  timeout_seconds: Timeout = 30,  // how long a node may be silent
  gather_seconds: GatherTime = 0,  // how long to pause before each arrangement
  copies: Copies = 0,  // how many holders make a piece safe, or 0 to leave copying to the nodes
  keep: Keep = 2,  // how many newer checkpoints it takes to discard one (rule 14 of NOTES.md)
}
  where min_nodes <= nodes, "min_nodes can't be more than nodes",
    lattice.volume(grid) % nodes == 0, "the grid can't be cut into that many equal blocks"

// Whether a node with this much memory can hold one of `blocks` equal blocks.
pub fn Setup.fits(self, blocks: BlockCount, memory: PositiveBytes) -> Bool {
  claim result == (lattice.volume(@grid) / blocks * @bytes_per_point <= memory)

  lattice.volume(@grid) / blocks <= memory / @bytes_per_point
}

// Whether nodes with these memories can share the grid as `blocks` equal blocks.
pub spec fn Setup.can_use(self, blocks: BlockCount, memories: [PositiveBytes]) -> Bool {
  lattice.volume(@grid) % blocks == 0 and memories.count(memory => @fits(blocks, memory)) >= blocks
}

// The most blocks, from `fewest` up to `nodes`, that nodes with these memories can take.
pub fn Setup.largest_size(self, fewest: BlockCount, memories: [PositiveBytes]) -> BlockCount? {
  claim if result is some(size) { fewest <= size <= @nodes and @can_use(size, memories) }
  claim every size in fewest..=@nodes {
    if @can_use(size, memories) { result is some(chosen) and chosen >= size }
  }

  points = lattice.volume(@grid)
  for size in reverse fewest..min(@nodes, memories.size) + 1 {
    if points % size == 0 and memories.count(memory => @fits(size, memory)) >= size { return size }
  }

  none
}
