// The rules in NOTES.md, as nodes would see them by comparing their orders.
part of orders

pub proof fn no_point_is_given_to_two_nodes(state: State, id: Str, a: Str, b: Str, point: Point) {
  require for_node(state, id, a) returns _, for_node(state, id, b) returns _
  claim if for_node(state, id, a).assignment() is some(mine)
      and for_node(state, id, b).assignment() is some(theirs) {
    mine.arrangement == theirs.arrangement
      and mine.restart == theirs.restart
      and mine.region.size == theirs.region.size
      and (a == b or not (mine.region.has(point) and theirs.region.has(point)))
  }

  if state.arrangement(id) is some(current)
      and for_node(state, id, a).assignment() is some(mine)
      and for_node(state, id, b).assignment() is some(theirs)
      and mine.region.has(point)
      and theirs.region.has(point) {
    lattice.no_point_has_two_blocks(current.layout, mine.block, theirs.block, point)
  }
}

// Each point has a block whose node is told that point. `State.rules` checks that every block has a
// node.
pub proof fn every_point_is_given(state: State, id: Str, current: Arrangement, point: Point) {
  require state.arrangement(id) == current, lattice.is_inside(current.layout.grid, point)
  claim any block in 0..current.layout.blocks() {
    if state.seats.row((id, block)) is some(name) and for_node(state, id, name) returns orders {
      orders.assignment() is some(told) and told.region.has(point)
    }
  }

  lattice.every_point_has_a_block(current.layout, point)
}

// The node that I'm told is on one side has me on the other, and its region is next to mine there.
pub proof fn neighbors_agree(
  state: State,
  id: Str,
  current: Arrangement,
  me: Str,
  mine: Assignment,
  out: Direction,
  back: Direction,
  axis: lattice.Axis,
) {
  require state.arrangement(id) == current, back.axis == out.axis, back.step == -out.step
  require for_node(state, id, me) returns orders and orders.assignment() == mine

  spec start = mine.region.origin[axis]
  spec moved = lattice.wrapped(start + out.step * mine.region.size[axis], current.layout.grid[axis])
  claim mine.neighbors.size == 8 and mine.neighbors[Int(out)].direction == out.label
  claim if for_node(state, id, mine.neighbors[Int(out)].node) returns reply {
    reply.assignment() is some(theirs)
      and theirs.neighbors[Int(back)].node == me
      and theirs.region.origin[axis] == if axis == out.axis { moved } else { start }
  }

  lattice.neighbors_name_each_other(current.layout, mine.block, out, back)
  lattice.neighbors_touch(current.layout, mine.block, out, axis)
}

// What a node is told to load has each point of its region once, from a piece that has it.
pub proof fn loads_have_each_point_once(
  state: State,
  id: Str,
  name: Str,
  told: Assignment,
  point: Point,
  i: Size,
  j: Size,
) {
  require for_node(state, id, name) returns :load(mine) and mine == told, told.restart is not none
  claim told.region.has(point) == any load in told.load { load.needed.has(point) }
  claim if i < told.load.size and told.load[i].needed.has(point) {
    told.load[i].holds.has(point)
      and (j == i or j >= told.load.size or not told.load[j].needed.has(point))
  }

  if state.arrangement(id) is some(current) and told.restart is some(checkpoint) {
    saved = Layout { grid: current.layout.grid, shape: checkpoint.shape }
    lattice.blocks_are_equal_and_in_the_grid(current.layout, told.block, point)
    if told.region.has(point) {
      lattice.parts_have_each_point_once(saved, told.region, point, i, j)
    }
  }
}

// Nobody is sent after a piece that's gone, or back past work that could be loaded.
pub proof fn loads_can_be_fetched_and_lose_nothing(
  state: State,
  id: Str,
  name: Str,
  told: Assignment,
) {
  require state.is_valid(), for_node(state, id, name) returns :load(mine) and mine == told
  claim every load in told.load { not load.sources.is_empty() }
  claim state.catalog.is_newest(id, told.restart)
  claim told.restart is not none or not state.has_saved_work(id)

  prove state.loads_newest(id)
}
