// The geometry of a four-dimensional grid that wraps around at its edges: its blocks, and which of
// them are neighbors. proofs/lattice.stet proves that they fit together.
import json { Json }

part proofs/lattice

pub const max_blocks = 4096

// This keeps a grid's volume, and the traffic across it, within an Int.
pub type Extent = Int where 1 <= it <= 16_384

// A size along each of the axes x, y, z and t.
pub type Extents = [Extent; 4]

pub type Point = [Int; 4]
pub type Axis = Int where 0 <= it < 4
pub type BlockCount = Int where 1 <= it <= max_blocks

// A block's number. They count up along t first, and along x last.
pub type Block = Int where 0 <= it < max_blocks

pub table Direction | axis: Axis | step: Int | label: Str {
  x_up              | 0          | 1         | "+x"
  x_down            | 0          | -1        | "-x"
  y_up              | 1          | 1         | "+y"
  y_down            | 1          | -1        | "-y"
  z_up              | 2          | 1         | "+z"
  z_down            | 2          | -1        | "-z"
  t_up              | 3          | 1         | "+t"
  t_down            | 3          | -1        | "-t"
}

pub fn volume(extents: Extents) -> Int {
  claim 1 <= result <= 1 << 56

  extents[0] * extents[1] * extents[2] * extents[3]
}

// A box of grid points.
pub data Region is Json { origin: Point, size: Extents }

pub spec fn Region.has(self, point: Point) -> Bool {
  every axis in 0..4 { @origin[axis] <= point[axis] < @origin[axis] + @size[axis] }
}

pub spec fn is_inside(extents: Extents, point: Point) -> Bool {
  every axis in 0..4 { 0 <= point[axis] < extents[axis] }
}

// Whether `shape` cuts the grid into equal blocks, and not too many.
pub fn can_cut(grid: Extents, shape: Extents) -> Bool {
  grid[0] % shape[0] == 0
    and grid[1] % shape[1] == 0
    and grid[2] % shape[2] == 0
    and grid[3] % shape[3] == 0
    and volume(shape) <= max_blocks
}

// A grid that's cut into equal blocks. `shape` is the number of blocks along each axis.
pub data Layout { grid: Extents, shape: Extents } where can_cut(grid, shape)

pub fn Layout.blocks(self) -> BlockCount { volume(@shape) }

pub fn Layout.block_size(self) -> Extents {
  [@grid[0] / @shape[0], @grid[1] / @shape[1], @grid[2] / @shape[2], @grid[3] / @shape[3]]
}

// Where a block is, counted in blocks.
pub fn position_of(shape: Extents, block: Block) -> Point {
  require block < volume(shape)
  claim is_inside(shape, result)

  line = block / shape[3]
  plane = line / shape[2]
  [plane / shape[1], plane % shape[1], line % shape[2], block % shape[3]]
}

pub fn block_at(shape: Extents, position: Point) -> Int {
  ((position[0] * shape[1] + position[1]) * shape[2] + position[2]) * shape[3] + position[3]
}

pub fn Layout.region(self, block: Block) -> Region {
  require block < @blocks()

  at = position_of(@shape, block)
  size = @block_size()
  Region { origin: [at[0] * size[0], at[1] * size[1], at[2] * size[2], at[3] * size[3]], size }
}

// Along an axis that isn't cut, a block is its own neighbor.
pub fn Layout.neighbor(self, block: Block, direction: Direction) -> Block {
  require block < @blocks()

  block_at(@shape, stepped(@shape, position_of(@shape, block), direction))
}

fn stepped(shape: Extents, from: Point, direction: Direction) -> Point {
  axis = direction.axis
  var to = from
  to[axis] = (from[axis] + direction.step).floor_mod(shape[axis])
  to
}
