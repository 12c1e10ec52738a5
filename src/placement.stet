// Chooses a shape, and a node for each block, so that little traffic crosses between racks.
//
// Traffic is counted in grid points on the faces between blocks. The search groups blocks into
// tiles, which are boxes of blocks that are meant for one rack. It tries the most promising tilings
// of each size, and measures each on the real racks, so it's a heuristic. Whatever it proposes is
// checked by the store's rules.
import ./lattice { Block, BlockCount, Direction, Extent, Extents, Layout, volume }

pub data Candidate { name: Text, rack: Text }

// `members` has the name of each block's node.
pub data Plan { layout: Layout, members: List<Text> }

// The nodes that the search gives to each block, as positions in the list of candidates.
type Trial { layout: Layout, seats: List<Size>, rack_traffic: Int, all_traffic: Int }

// Every candidate has to have the memory for a block. Those who are left over become spares.
pub fn place(grid: Extents, blocks: BlockCount, candidates: [Candidate]) -> Plan {
  require volume(grid) % blocks == 0, candidates.size >= blocks

  racks = by_rack(candidates)
  var rack_of = List<Size>.filled(candidates.size, 0)
  for number, rack in racks {
    for node in rack { rack_of[node] = number }
  }

  // A small job can afford to try every tiling.
  tries = max(4, lattice.max_blocks / blocks)
  var best: Trial? = none
  for per_tile in reverse 1..blocks + 1 {
    if blocks % per_tile != 0 { continue }
    line = line_up(racks, per_tile)
    tilings = shapes(grid, blocks / per_tile).sorted_by(tiles => cut_area(grid, tiles))
    for tiles in tilings.first_items(tries) {
      trial = try_tiling(Layout { grid, shape: tiles }, per_tile, line, rack_of)
      if best is some(leader) and leader.cost() <= trial.cost() { continue }
      best = trial
    }
  }

  chosen = best else panic("a number that divides a volume has a shape")
  Plan { layout: chosen.layout, members: chosen.seats.map(node => copy candidates[node].name) }
}

fn Trial.cost(self) -> (Int, Int) { (@rack_traffic, @all_traffic) }

// Gives each vacant block to a spare, and leaves the other members where they are. `seats` has each
// block's node, if it still has one.
pub fn substitute(layout: Layout, take seats: List<Candidate?>, spares: [Candidate]) -> Plan {
  require seats.size == layout.blocks(), seats.count(seat => seat is none) <= spares.size

  var unused = Map<Text, List<Candidate>>()
  for spare in reverse spares { unused.get_or_insert(spare.rack, []).push(spare) }

  // Blocks that have a spare in a neighbor's rack go first, so that no other block takes it.
  for block in 0..seats.size {
    if seats[block] is not none { continue }
    rack = closest_rack(layout, seats, block, unused) else continue
    edit waiting = unused.get(rack) else panic("that rack has a spare")
    seats[block] = waiting.pop()
  }

  // The rest come from the racks with the most spares, so that they may be each other's neighbors.
  var rest = unused.values().sorted_by(rack => rack.size).join([])
  var members = List<Text>()
  for seat in seats {
    node = seat else rest.pop() else panic("there are enough spares")
    members.push(node.name)
  }

  Plan { layout, members }
}

// Of the racks that have a spare, the one that this block exchanges the most with, if any.
fn closest_rack(
  layout: Layout,
  seats: [Candidate?],
  block: Block,
  unused: Map<Text, List<Candidate>>,
) -> Text? {
  var traffic = Map<Text, Int>()
  for direction in Direction.all {
    neighbor = seats[layout.neighbor(block, direction)] else continue
    if unused.get(neighbor.rack) is some(spares) and not spares.is_empty() {
      traffic.get_or_insert(neighbor.rack, 0) += face_area(layout, direction)
    }
  }

  traffic.entry_list().max_by(entry => entry.value)?.key
}

// The positions of each rack's candidates, with the fullest rack first.
fn by_rack(candidates: [Candidate]) -> List<List<Size>> {
  var racks = Map<Text, List<Size>>()
  for node, candidate in candidates { racks.get_or_insert(candidate.rack, []).push(node) }
  racks.values().sorted_by(rack => -rack.size)
}

// Orders the nodes so that as many tiles as possible get all of theirs from one rack.
fn line_up(racks: [List<Size>], per_tile: BlockCount) -> List<Size> {
  var line = List<Size>()
  for rack in racks { line.extend(rack[rack.size % per_tile..]) }
  for rack in racks.sorted_by(rack => -(rack.size % per_tile)) {
    line.extend(rack[..rack.size % per_tile])
  }

  line
}

// Cuts each of the tiling's boxes into `per_tile` blocks, and fills them from the front of the
// line.
fn try_tiling(tiling: Layout, per_tile: BlockCount, line: [Size], rack_of: [Size]) -> Trial {
  (grid, tiles) = (tiling.grid, tiling.shape)
  cuts = shapes(tiling.block_size(), per_tile)
  tile = cuts.min_by(cut => cut_area(grid, times(tiles, cut)))
    else panic("a number that divides a volume has a shape")

  layout = Layout { grid, shape: times(tiles, tile) }
  var seats = List<Size>.filled(layout.blocks(), 0)
  for turn in 0..layout.blocks() {
    outer = lattice.position_of(tiles, turn / per_tile)
    var at = lattice.position_of(tile, turn % per_tile)
    for axis in 0..4 { at[axis] += outer[axis] * tile[axis] }
    seats[lattice.block_at(layout.shape, at)] = line[turn]
  }

  rack_traffic = traffic_between(layout, seats.map(node => rack_of[node]))
  Trial { layout, seats, rack_traffic, all_traffic: cut_area(grid, layout.shape) }
}

fn times(a: Extents, b: Extents) -> Extents { [a[0] * b[0], a[1] * b[1], a[2] * b[2], a[3] * b[3]] }

// Every way to cut a box into this many equal parts.
fn shapes(box: Extents, parts: BlockCount) -> List<Extents> {
  var found = List<Extents>()
  divisors = List.filled_by(parts, n => n + 1).filter(n => parts % n == 0)
  for x in divisors.filter(n => box[0] % n == 0) {
    for y in divisors.filter(n => box[1] % n == 0 and parts % (x * n) == 0) {
      for z in divisors.filter(n => box[2] % n == 0 and parts % (x * y * n) == 0) {
        t = parts / (x * y * z)
        if box[3] % t == 0 { found.push([x, y, z, t]) }
      }
    }
  }

  found
}

// The traffic between all blocks. Since the grid wraps, n blocks along an axis meet at n cuts.
fn cut_area(grid: Extents, shape: Extents) -> Int {
  var area = 0
  for axis in 0..4 {
    if shape[axis] > 1 { area += volume(grid) / grid[axis] * shape[axis] }
  }

  area
}

fn face_area(layout: Layout, direction: Direction) -> Int {
  size = layout.block_size()
  volume(size) / size[direction.axis]
}

// The traffic between racks, given each block's rack.
fn traffic_between(layout: Layout, racks: [Size]) -> Int {
  var traffic = 0
  for direction in Direction.all {
    if direction.step < 0 or layout.shape[direction.axis] == 1 { continue }
    area = face_area(layout, direction)
    for block, rack in racks {
      if racks[layout.neighbor(block, direction)] != rack { traffic += area }
    }
  }

  traffic
}
