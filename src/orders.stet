// What a node is told.
import json { Json }
import ./arrangement { Arrangement }
import ./checkpoints { Checkpoint }
import ./lattice { Block, Direction, Extents, Region }
import ./state { Obstacle, State }

pub type Orders = wait(Wait) | spare | load(Assignment) | run(Assignment)
pub Orders is Json { tag = :member("order") }

pub data Wait { reason: Obstacle }

pub data Assignment {
  arrangement: Int,
  acknowledged: Bool,
  shape: Extents,
  block: Block,
  region: Region,
  neighbors: List<Neighbor>,
  restart: Checkpoint?,
}

Assignment is Json { writes_null = true }

pub data Neighbor { direction: Text, block: Block, node: Text, address: Text, rack: Text }

pub fn for_node(state: State, id: Str, name: Str) -> Orders {
  // Nobody is told to run an arrangement until every one of its members has acknowledged it.
  claim if succeeds and result is :run(told) {
    state.simulations.row(id) is some(saved)
      and saved.phase is :arranged(agreed)
      and agreed.number == told.arrangement
      and every block in 0..agreed.layout.blocks() { agreed.acknowledged[block] }
  }

  simulation = state.simulation(id)
  _ = state.node(id, name)
  match simulation.phase {
    :waiting(reason) => :wait(Wait { reason })
    :arranged(arrangement) => {
      block = state.block_of(id, name) else return :spare
      mine = assignment(state, id, arrangement, block)
      if arrangement.is_running() { :run(mine) } else { :load(mine) }
    }
  }
}

fn assignment(state: State, id: Str, arrangement: Arrangement, block: Block) -> Assignment {
  layout = arrangement.layout
  Assignment {
    arrangement: arrangement.number,
    acknowledged: arrangement.acknowledged[block],
    shape: layout.shape,
    block,
    region: layout.region(block),
    neighbors: Direction.all.map(direction => {
      other = layout.neighbor(block, direction)
      (name, node) = state.member(id, other)
      Neighbor {
        direction: direction.label,
        block: other,
        node: name,
        address: node.address,
        rack: node.rack,
      }
    }),
    restart: arrangement.restart,
  }
}
