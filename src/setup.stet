// What an operator says about a simulation when they create it. None of it changes afterward.
import json { Json }
import ./lattice { BlockCount, Extents }

pub type Label = Text where 1 <= it.size <= 255
pub type PositiveBytes = Int where it >= 1

// `nodes` is how many members it should have, and `min_nodes` is the fewest that it may shrink to.
pub data Setup is Json {
  name: Label,
  grid: Extents,
  bytes_per_point: PositiveBytes,
  nodes: BlockCount,
  min_nodes: BlockCount = 1,
}
  where min_nodes <= nodes, "min_nodes can't be more than nodes",
    lattice.volume(grid) % nodes == 0, "the grid can't be cut into that many equal blocks"
