// The geometry of a four-dimensional grid that wraps around at its edges: its blocks, and which of
// them are neighbors. proofs/lattice.stet proves that they fit together.
import json { Json }

part proofs/lattice

pub const max_blocks = 4096

// This keeps a grid's volume, and the traffic across it, within an Int.
pub type Extent = Int where 1 <= it <= 16_384

// A size along each of the axes x, y, z and t.
pub type Extents = [Extent; 4]

pub type Point = [Int; 4]
pub type Axis = Int where 0 <= it < 4
pub type BlockCount = Int where 1 <= it <= max_blocks

// A block's number. They count up along t first, and along x last.
pub type Block = Int where 0 <= it < max_blocks

pub table Direction | axis: Axis | step: Int | label: Str {
  x_up              | 0          | 1         | "+x"
  x_down            | 0          | -1        | "-x"
  y_up              | 1          | 1         | "+y"
  y_down            | 1          | -1        | "-y"
  z_up              | 2          | 1         | "+z"
  z_down            | 2          | -1        | "-z"
  t_up              | 3          | 1         | "+t"
  t_down            | 3          | -1        | "-t"
}

pub fn volume(extents: Extents) -> Int {
  claim 1 <= result <= 1 << 56

  extents[0] * extents[1] * extents[2] * extents[3]
}

// A box of grid points.
pub data Region is Json { origin: Point, size: Extents }

pub spec fn Region.has(self, point: Point) -> Bool {
  every axis in 0..4 { @origin[axis] <= point[axis] < @origin[axis] + @size[axis] }
}

pub spec fn is_inside(extents: Extents, point: Point) -> Bool {
  every axis in 0..4 { 0 <= point[axis] < extents[axis] }
}

// Whether `shape` cuts the grid into equal blocks, and not too many.
pub fn can_cut(grid: Extents, shape: Extents) -> Bool {
  grid[0] % shape[0] == 0
    and grid[1] % shape[1] == 0
    and grid[2] % shape[2] == 0
    and grid[3] % shape[3] == 0
    and volume(shape) <= max_blocks
}

// A grid that's cut into equal blocks. `shape` is the number of blocks along each axis.
pub data Layout { grid: Extents, shape: Extents } where can_cut(grid, shape)

pub fn Layout.blocks(self) -> BlockCount { volume(@shape) }

pub fn Layout.block_size(self) -> Extents {
  [@grid[0] / @shape[0], @grid[1] / @shape[1], @grid[2] / @shape[2], @grid[3] / @shape[3]]
}

// Where a block is, counted in blocks.
pub fn position_of(shape: Extents, block: Block) -> Point {
  require block < volume(shape)
  claim is_inside(shape, result)

  line = block / shape[3]
  plane = line / shape[2]
  [plane / shape[1], plane % shape[1], line % shape[2], block % shape[3]]
}

pub fn block_at(shape: Extents, position: Point) -> Int {
  ((position[0] * shape[1] + position[1]) * shape[2] + position[2]) * shape[3] + position[3]
}

pub fn Layout.region(self, block: Block) -> Region {
  require block < @blocks()

  at = position_of(@shape, block)
  size = @block_size()
  Region { origin: [at[0] * size[0], at[1] * size[1], at[2] * size[2], at[3] * size[3]], size }
}

// Along an axis that isn't cut, a block is its own neighbor.
pub fn Layout.neighbor(self, block: Block, direction: Direction) -> Block {
  require block < @blocks()

  block_at(@shape, stepped(@shape, position_of(@shape, block), direction))
}

fn stepped(shape: Extents, from: Point, direction: Direction) -> Point {
  axis = direction.axis
  var to = from
  to[axis] = (from[axis] + direction.step).floor_mod(shape[axis])
  to
}

// The points that two regions share, if there are any.
fn overlap(a: Region, b: Region) -> Region? {
  claim every point: Point {
    (a.has(point) and b.has(point)) == (result is some(shared) and shared.has(point))
  }

  (x, dx) = try overlap_along(a, b, 0)
  (y, dy) = try overlap_along(a, b, 1)
  (z, dz) = try overlap_along(a, b, 2)
  (t, dt) = try overlap_along(a, b, 3)
  Region { origin: [x, y, z, t], size: [dx, dy, dz, dt] }
}

fn overlap_along(a: Region, b: Region, axis: Axis) -> (Int, Extent)? {
  start = max(a.origin[axis], b.origin[axis])
  end = min(a.origin[axis] + a.size[axis], b.origin[axis] + b.size[axis])
  if start < end { (start, end - start) } else { none }
}

// The part of one block that's inside some region.
pub data Part { block: Block, region: Region }

// Cuts a region along this layout's blocks.
pub fn Layout.parts_of(self, wanted: Region) -> List<Part> {
  // Each part is just the wanted points of its block, no block comes twice, and none is missed.
  claim every part in result { @is_part_of(wanted, part) }
  claim every i in 0..result.size {
    every j in 0..i { result[j].block < result[i].block }
  }

  claim every block in 0..@blocks() {
    @misses(block, wanted) or any part in result { part.block == block }
  }

  var parts = List<Part>()
  for block in 0..@blocks() {
    invariant every part in parts { part.block < block and @is_part_of(wanted, part) }

    if overlap(@region(block), wanted) is some(region) { parts.push(Part { block, region }) }
  }

  parts
}

pub spec fn Layout.is_part_of(self, wanted: Region, part: Part) -> Bool {
  part.block < @blocks() and every point: Point {
    part.region.has(point) == (wanted.has(point) and @region(part.block).has(point))
  }
}

pub spec fn Layout.misses(self, block: Int, wanted: Region) -> Bool {
  0 <= block < @blocks()
    and every point: Point { not (wanted.has(point) and @region(block).has(point)) }
}
