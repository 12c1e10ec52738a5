// Nodes named "RACK/NUMBER", in racks of these sizes.
fn racks_of(sizes: [Int]) -> List<Candidate> {
  var nodes = List<Candidate>()
  for rack, size in sizes {
    for number in 0..size {
      nodes.push(Candidate { name: "{rack}/{number}", rack: "{rack}" })
    }
  }

  nodes
}

// Counts the pairs of adjacent grid points that are in different racks, one point at a time.
fn crossings(plan: Plan) -> Int {
  (grid, shape) = (plan.layout.grid, plan.layout.shape)
  var count = 0
  for number in 0..volume(grid) {
    var point = [0; 4], rest = number
    for axis in 0..4 {
      point[axis] = rest % grid[axis]
      rest /= grid[axis]
    }

    for axis in 0..4 {
      var next = copy point
      next[axis] = (point[axis] + 1) % grid[axis]
      if rack_at(plan, point) != rack_at(plan, next) { count += 1 }
    }
  }

  count
}

fn rack_at(plan: Plan, point: [Int; 4]) -> Str {
  var block = 0
  for axis in 0..4 {
    along = plan.layout.shape[axis]
    block = block * along + point[axis] * along / plan.layout.grid[axis]
  }

  plan.members[block].cut('/').0
}

test "in one rack, the shape with the least traffic between nodes wins" {
  expect place([4, 4, 4, 32], 4, racks_of([4])).layout.shape == [1, 1, 1, 4]
}

test "racks are cut apart where the grid is thinnest" {
  expect crossings(place([4, 4, 4, 8], 16, racks_of([8, 8]))) == 2 * 4 * 4 * 4
}

test "less traffic between racks is worth more traffic inside them" {
  expect place([1, 1, 18, 24], 12, racks_of([12])).layout.shape == [1, 1, 3, 4]
  plan = place([1, 1, 18, 24], 12, racks_of([4, 4, 4]))
  expect plan.layout.shape == [1, 1, 2, 6] and crossings(plan) == 3 * 18
}

test "stray nodes in small racks are left as spares" {
  plan = place([4, 4, 4, 8], 8, racks_of([1, 2, 8, 1]))
  expect plan.members.all(name => name.starts_with("2/"))
}

type Small = Int where 1 <= it <= 6

fn small_grid(sizes: [Small; 4]) -> Extents { [sizes[0], sizes[1], sizes[2], sizes[3]] }

test "each block gets a different candidate" (
  sizes: [Small; 4],
  first: Small,
  others: List<Small>,
) {
  grid = small_grid(sizes)
  candidates = racks_of([Int(first)] + others.first_items(5).map(size => Int(size)))
  for blocks in 1..=candidates.size {
    if volume(grid) % blocks != 0 { continue }
    plan = place(grid, blocks, candidates)
    expect plan.layout.grid == grid and plan.layout.blocks() == blocks
    expect plan.members.size == blocks and Set.of(plan.members).size == blocks
    expect plan.members.all(name => candidates.any(node => node.name == name))
  }
}

test "equal racks do at least as well as with any cut into one box for each rack" (
  sizes: [Small; 4],
  racks: Small,
  per_rack: Small,
) {
  grid = small_grid(sizes)
  if volume(grid) % (racks * per_rack) != 0 { return }
  found = crossings(place(grid, racks * per_rack, racks_of(List.filled(racks, Int(per_rack)))))
  one_each = racks_of(List.filled(racks, 1)).map(node => copy node.name)
  for number in 0..6 * 6 * 6 * 6 {
    shape: Extents = [number % 6 + 1, number / 6 % 6 + 1, number / 36 % 6 + 1, number / 216 + 1]
    if volume(shape) != racks or not lattice.can_cut(grid, shape) { continue }
    expect found <= crossings(Plan { layout: Layout { grid, shape }, members: one_each })
  }
}

const ring = Layout { grid: [1, 1, 1, 6], shape: [1, 1, 1, 6] }

// A node's rack is the first letter of its name, and "" is a vacant block.
fn refill(seats: [Str], spares: [Str]) -> List<Text> {
  seated = seats.map(name => if name == "" { none } else { some(named(name)) })
  substitute(ring, seated, spares.map(name => named(name))).members
}

fn named(name: Str) -> Candidate { Candidate { name, rack: name[..1] } }

test "a spare in a neighbor's rack is preferred, and nobody else moves" {
  expect refill(["a1", "", "a3", "b1", "b2", "b3"], ["b4", "c1", "a4"])
    == ["a1", "a4", "a3", "b1", "b2", "b3"]
}

test "a block with no spare nearby doesn't take one that suits another" {
  expect refill(["a1", "", "a3", "b1", "", "b3"], ["b4", "c1"])
    == ["a1", "c1", "a3", "b1", "b4", "b3"]
}

test "a lost rack is replaced from one rack, if that can be done" {
  expect refill(["", "", "", "b1", "b2", "b3"], ["c1", "d1", "d2", "d3", "e1"])
    == ["d1", "d2", "d3", "b1", "b2", "b3"]
}
