// What a node is told. proofs/orders.stet proves that different nodes' orders fit together.
import json { Json }
import ./arrangement { Arrangement }
import ./catalog { Catalog, rack_key }
import ./checkpoints { Checkpoint, Piece }
import ./lattice { Block, Direction, Extents, Layout, Point, Region }
import ./state { Node, Obstacle, State }

part proofs/orders

const max_sources = 4

pub type Orders = wait(Wait) | spare | load(Assignment) | run(Assignment)
pub Orders is Json { tag = :member("order") }

pub data Wait { reason: Obstacle }

pub data Assignment {
  arrangement: Int,
  acknowledged: Bool,
  shape: Extents,
  block: Block,
  region: Region,
  neighbors: List<Neighbor>,
  restart: Checkpoint?,
  load: List<Load>,  // This is empty once it runs, since the pieces may then be deleted.
}

Assignment is Json { writes_null = true }

pub data Neighbor {
  direction: Text,
  block: Block,
  node: Text,
  boot: Text,
  address: Text,
  rack: Text,
}

// Piece number `piece` has the points in `holds`, of which the node needs those in `needed`.
pub data Load { piece: Block, holds: Region, needed: Region, sources: List<Source> }

pub data Source { node: Text, address: Text }

pub spec fn Orders.assignment(self) -> Assignment? {
  match self {
    :load(told) | :run(told) => told
    :wait(_) | :spare => none
  }
}

// Whether this describes its block as the arrangement has it.
spec fn Assignment.is_of(self, state: State, id: Str, arrangement: Arrangement) -> Bool {
  layout = arrangement.layout
  @block < layout.blocks()
    and @arrangement == arrangement.number
    and @acknowledged == arrangement.acknowledged[@block]
    and @shape == layout.shape
    and @region == layout.region(@block)
    and @restart == arrangement.restart
    and @neighbors.size == 8
    and every way: Direction {
      @neighbors[Int(way)].direction == way.label
        and @neighbors[Int(way)].block == layout.neighbor(@block, way)
        and @neighbors[Int(way)].is_seated(state, id)
    }
}

spec fn Neighbor.is_seated(self, state: State, id: Str) -> Bool {
  state.seats.row((id, @block)) == @node
    and state.nodes.row((id, @node)) is some(node)
    and @boot == node.boot
    and @address == node.address
    and @rack == node.rack
}

// Whether these are the parts of a region, cut along the pieces of a checkpoint's layout.
spec fn are_parts_of(loads: [Load], saved: Layout, region: Region) -> Bool {
  parts = saved.parts_of(region)
  loads.size == parts.size and every at, load in loads {
    load.piece == parts[at].block
      and load.needed == parts[at].region
      and load.holds == saved.region(load.piece)
  }
}

// Whether these are checked-in holders of the piece, and there's at least one if it has any.
pub spec fn are_sources_of(listed: [Source], state: State, id: Str, piece: Piece) -> Bool {
  listed.is_empty() != state.catalog.survives(id, piece) and every source in listed {
    state.catalog.holds(id, source.node, piece)
      and state.nodes.row((id, source.node))?.address == source.address
  }
}

spec fn Load.is_sourced(self, state: State, id: Str, checkpoint: Checkpoint) -> Bool {
  checkpoint.piece(@piece) is some(piece) and are_sources_of(@sources, state, id, piece)
}

pub fn for_node(state: State, id: Str, name: Str) -> Orders {
  // Nobody is told to run an arrangement until every one of its members has acknowledged it.
  claim if succeeds and result is :run(told) {
    state.simulations.row(id) is some(saved)
      and saved.phase is :arranged(agreed)
      and agreed.number == told.arrangement
      and every block in 0..agreed.layout.blocks() { agreed.acknowledged[block] }
  }

  // Nobody is told to load or run during a pause.
  claim if succeeds and state.pause(id) is not none {
    result is :wait(told) and told.reason == :gathering
  }

  // Every node that's checked in gets orders, and every member gets an assignment.
  claim succeeds == (state.simulations.has(id) and state.nodes.has((id, name)))
  claim if succeeds and state.arrangement(id) is not none {
    every block: Int {
      if state.seats.row((id, block)) == name { result.assignment()?.block == block }
    }
  }

  // An assignment is the node's own block of the saved arrangement.
  claim if succeeds and result.assignment() is some(told) {
    state.seats.row((id, told.block)) == name
      and state.arrangement(id) is some(current)
      and told.is_of(state, id, current)
  }

  // It's told to load its own region, from the checkpoint that it's told to restart from.
  claim if succeeds and result is :load(told) and state.arrangement(id) is some(current) {
    match told.restart {
      some(checkpoint) => lattice.can_cut(current.layout.grid, checkpoint.shape)
        and are_parts_of(
          told.load,
          Layout { grid: current.layout.grid, shape: checkpoint.shape },
          told.region,
        )
      none => told.load.is_empty()
    }
  }

  claim if succeeds and result is :load(told) and told.restart is some(checkpoint) {
    every load in told.load { load.is_sourced(state, id, checkpoint) }
  }

  simulation = state.simulation(id)
  _ = state.node(id, name)
  match simulation.phase {
    :waiting(reason) => :wait(Wait { reason })
    :arranged(arrangement) => {
      block = state.block_of(id, name) else return :spare
      mine = assignment(state, id, arrangement, block)
      if arrangement.is_running() { return :run(mine) }
      :load(Assignment { ..mine, load: loads(state, id, name, arrangement, block) })
    }
  }
}

fn assignment(state: State, id: Str, arrangement: Arrangement, block: Block) -> Assignment {
  layout = arrangement.layout
  Assignment {
    arrangement: arrangement.number,
    acknowledged: arrangement.acknowledged[block],
    shape: layout.shape,
    block,
    region: layout.region(block),
    neighbors: Direction.all.map(direction => {
      other = layout.neighbor(block, direction)
      (name, node) = state.member(id, other)
      Neighbor {
        direction: direction.label,
        block: other,
        node: name,
        boot: node.boot,
        address: node.address,
        rack: node.rack,
      }
    }),
    restart: arrangement.restart,
    load: [],
  }
}

fn loads(state: State, id: Str, name: Str, arrangement: Arrangement, block: Block) -> List<Load> {
  checkpoint = arrangement.restart else return []
  saved = Layout { grid: arrangement.layout.grid, shape: checkpoint.shape }
  rack = state.node(id, name).rack
  saved.parts_of(arrangement.layout.region(block)).map(part => Load {
    piece: part.block,
    holds: saved.region(part.block),
    needed: part.region,
    sources: sources(state, id, Piece { checkpoint, block: part.block }, name, rack),
  })
}

// The nearest holders of a piece: the reader itself, then those in its rack, and then the others.
pub fn sources(state: State, id: Str, piece: Piece, reader: Str, rack: Str) -> List<Source> {
  claim are_sources_of(result, state, id, piece)

  holders = likely_sources(state.catalog, id, piece, reader, rack).map(name => {
    (copy name, state.nodes.get((id, name)) else panic("every holder is checked in"))
  })

  holders
    .sorted_by(((name, node)) => (name != reader, node.rack != rack))
    .first_items(max_sources)
    .map(((name, node)) => Source { node: name, address: node.address })
}

// A few of a piece's holders, among which are the nearest. This is on the path of every heartbeat
// while its node loads or fetches, so it mustn't read them all.
fn likely_sources(catalog: Catalog, id: Str, piece: Piece, reader: Str, rack: Str) -> List<Text> {
  claim every name in result { catalog.holds(id, name, piece) }
  claim result.is_empty() != catalog.survives(id, piece)

  first = catalog.first_holders(id, piece, max_sources)
  if first.size < max_sources { return first }

  var names = catalog.first_holders_in(id, piece, rack_key(rack), max_sources)
  if catalog.is_holder(id, reader, piece) { names.push_unique(reader) }
  for name in first { names.push_unique(name) }
  names
}
