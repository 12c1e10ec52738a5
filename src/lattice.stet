// The geometry of a four-dimensional grid that wraps around at its edges.

pub const max_blocks = 4096

// This keeps a grid's volume, and the traffic across it, within an Int.
pub type Extent = Int where 1 <= it <= 16_384

// A size along each of the axes x, y, z and t.
pub type Extents = [Extent; 4]

pub type BlockCount = Int where 1 <= it <= max_blocks

pub fn volume(extents: Extents) -> Int {
  claim 1 <= result <= 1 << 56

  extents[0] * extents[1] * extents[2] * extents[3]
}
