part of lattice

// Every point of the grid is in some block.
pub proof fn every_point_has_a_block(layout: Layout, point: Point) {
  require is_inside(layout.grid, point)
  claim any block in 0..layout.blocks() { layout.region(block).has(point) }

  size = layout.block_size()
  at = [point[0] / size[0], point[1] / size[1], point[2] / size[2], point[3] / size[3]]
  position_reads_back(layout.shape, at)

  // This is the block that has it.
  prove layout.region(block_at(layout.shape, at)).has(point)
}

pub proof fn no_point_has_two_blocks(layout: Layout, a: Block, b: Block, point: Point) {
  require a < layout.blocks(), b < layout.blocks()
  require layout.region(a).has(point), layout.region(b).has(point)
  claim a == b

  at_a = position_of(layout.shape, a)
  at_b = position_of(layout.shape, b)
  size = layout.block_size()
  intervals_are_apart(at_a[0], at_b[0], size[0], point[0])  // the same place along x
  intervals_are_apart(at_a[1], at_b[1], size[1], point[1])  // the same place along y
  intervals_are_apart(at_a[2], at_b[2], size[2], point[2])  // the same place along z
  intervals_are_apart(at_a[3], at_b[3], size[3], point[3])  // the same place along t
}

pub proof fn blocks_are_equal_and_in_the_grid(layout: Layout, block: Block, point: Point) {
  require block < layout.blocks()
  claim layout.region(block).size == layout.region(0).size
  claim if layout.region(block).has(point) { is_inside(layout.grid, point) }
}

// A direction's label is its sign and its axis, and the eight come in the order that the API gives.
pub proof fn labels_are_true(way: Direction) {
  claim way.step == 1 or way.step == -1
  claim way.label.size == 2 and way.label[1] == "xyzt"[way.axis]
  claim way.label[0] == if way.step == 1 { '+' } else { '-' }
  claim Int(way) == 2 * way.axis + if way.step == 1 { 0 } else { 1 }
}

pub proof fn neighbors_name_each_other(
  layout: Layout,
  block: Block,
  out: Direction,
  back: Direction,
) {
  require block < layout.blocks(), back.axis == out.axis, back.step == -out.step
  claim layout.neighbor(layout.neighbor(block, out), back) == block

  neighbor_is_one_step_away(layout, block, out)
  other = layout.neighbor(block, out)
  neighbor_is_one_step_away(layout, other, back)
  prove position_of(layout.shape, layout.neighbor(other, back)) == position_of(layout.shape, block)
  block_reads_back(layout.shape, block)
}

// A neighbor is the same box, moved by its own length along one axis, and around the grid's edge.
pub proof fn neighbors_touch(layout: Layout, block: Block, direction: Direction, axis: Axis) {
  require block < layout.blocks()

  spec mine = layout.region(block)
  spec moved = mine.origin[axis] + direction.step * mine.size[axis]
  claim layout.region(layout.neighbor(block, direction)).origin[axis]
    == if axis == direction.axis { wrapped(moved, layout.grid[axis]) } else { mine.origin[axis] }

  neighbor_is_one_step_away(layout, block, direction)
}

// A block that's loaded from the pieces of any other layout gets each of its points once.
pub proof fn parts_have_each_point_once(
  saved: Layout,
  wanted: Region,
  point: Point,
  i: Size,
  j: Size,
) {
  require is_inside(saved.grid, point)

  spec parts = saved.parts_of(wanted)
  claim wanted.has(point) == any part in parts { part.region.has(point) }
  claim if i < parts.size
      and j < parts.size
      and parts[i].region.has(point)
      and parts[j].region.has(point) {
    i == j
  }

  every_point_has_a_block(saved, point)
  if i < parts.size
      and j < parts.size
      and parts[i].region.has(point)
      and parts[j].region.has(point) {
    no_point_has_two_blocks(saved, parts[i].block, parts[j].block, point)
  }
}

pub spec fn wrapped(at: Int, length: Int) -> Int {
  if at < 0 { at + length } else if at >= length { at - length } else { at }
}

proof fn neighbor_is_one_step_away(layout: Layout, block: Block, direction: Direction) {
  require block < layout.blocks()

  spec from = position_of(layout.shape, block)
  claim layout.neighbor(block, direction) < layout.blocks()
  claim every axis in 0..4 {
    position_of(layout.shape, layout.neighbor(block, direction))[axis]
      == if axis == direction.axis {
        wrapped(from[axis] + direction.step, layout.shape[axis])
      } else {
        from[axis]
      }
  }

  position_reads_back(layout.shape, stepped(layout.shape, from, direction))
}

proof fn block_reads_back(shape: Extents, block: Block) {
  require block < volume(shape)
  claim block_at(shape, position_of(shape, block)) == block
}

proof fn position_reads_back(shape: Extents, at: Point) {
  require is_inside(shape, at), volume(shape) <= max_blocks
  claim 0 <= block_at(shape, at) < volume(shape)
  claim position_of(shape, block_at(shape, at)) == at

  plane = at[0] * shape[1] + at[1]
  line = plane * shape[2] + at[2]
  digit_reads_back(at[0], shape[0], at[1], shape[1])
  digit_reads_back(plane, shape[0] * shape[1], at[2], shape[2])

  // The last digit follows as the others do.
  digit_reads_back(line, shape[0] * shape[1] * shape[2], at[3], shape[3])
}

proof fn digit_reads_back(high: Int, limit: Int, digit: Int, base: Int) {
  require 0 <= high < limit, 0 <= digit < base
  claim 0 <= high * base + digit < limit * base
  claim (high * base + digit) / base == high and (high * base + digit) % base == digit
}

proof fn intervals_are_apart(a: Int, b: Int, size: Int, at: Int) {
  require a * size <= at < a * size + size, b * size <= at < b * size + size
  claim a == b
}
