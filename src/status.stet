// A whole simulation, as it's shown to an operator.
import json { Json }
import ./arrangement { Arrangement }
import ./catalog { Tally }
import ./checkpoints { Checkpoint }
import ./lattice { Block, Extents, Region }
import ./safety
import ./setup { Setup }
import ./state { Obstacle, Simulation, State }

pub type Stage = waiting | loading | running

pub data Summary is Json { id: Text, setup: Setup, status: Stage, reason: Obstacle? }

pub data Status is Json {
  simulation: Summary,
  arrangement: NodeMap?,
  spares: List<Text>,
  checkpoints: List<Coverage>,
  fetching: List<Text>?,  // This is left out if `copies` is 0.
}

// `holders` and `racks` are the fewest that any one piece has. `safe` is left out if `copies` is 0.
pub data Coverage { checkpoint: Checkpoint, surviving: Int, holders: Int, racks: Int, safe: Bool? }

pub data NodeMap { number: Int, shape: Extents, restart: Checkpoint?, members: List<Member> }

pub data Member {
  block: Block,
  region: Region,
  node: Text,
  boot: Text,
  address: Text,
  rack: Text,
  acknowledged: Bool,
}

pub fn summary(id: Str, simulation: Simulation) -> Summary {
  setup = simulation.setup
  match simulation.phase {
    :waiting(reason) => Summary { id, setup, status: :waiting, reason }
    :arranged(arrangement) => {
      Summary {
        id,
        setup,
        status: if arrangement.is_running() { :running } else { :loading },
        reason: none,
      }
    }
  }
}

pub fn of(state: State, id: Str) -> Status {
  // A checkpoint that's shown as safe survives losing any `copies` - 1 nodes or racks.
  claim if succeeds {
    every shown in result.checkpoints {
      if shown.safe == true { safety.is_safe(state, id, shown.checkpoint) }
    }
  }

  simulation = state.simulation(id)
  names = state.nodes.all().under(id).map(row => copy row.key().1)
  Status {
    simulation: summary(id, simulation),
    arrangement: simulation.arrangement().map(arrangement => node_map(state, id, arrangement)),
    spares: names.filter(
      name => simulation.phase is :waiting(_) or state.block_of(id, name) is none
    ),
    checkpoints: state.catalog.survey(id).reversed().map(tally => coverage(state, id, tally)),
    fetching: if state.copies(id) > 0 {
      state.fetches.all().under(id).map(row => copy row.key().1)
    } else {
      none
    },
  }
}

fn coverage(state: State, id: Str, tally: Tally) -> Coverage {
  claim result.checkpoint == tally.checkpoint
  claim if result.safe == true { safety.is_safe(state, id, result.checkpoint) }

  least = safety.least_spread(state, id, tally.checkpoint)
  Coverage {
    checkpoint: tally.checkpoint,
    surviving: tally.surviving,
    holders: least.holders,
    racks: least.racks,
    safe: if state.copies(id) > 0 { least.reaches(safety.goal(state, id)) } else { none },
  }
}

fn node_map(state: State, id: Str, arrangement: Arrangement) -> NodeMap {
  // The map shows each block as its own node is told it.
  claim result.number == arrangement.number
    and result.shape == arrangement.layout.shape
    and result.restart == arrangement.restart
  claim result.members.size == arrangement.layout.blocks()
    and every block, member in result.members {
      member.block == block
        and member.region == arrangement.layout.region(member.block)
        and member.acknowledged == arrangement.acknowledged[block]
        and state.seats.row((id, block)) == member.node
        and state.nodes.row((id, member.node))?.boot == member.boot
    }

  layout = arrangement.layout
  members = List.filled_by(layout.blocks(), block => {
    (name, node) = state.member(id, block)
    Member {
      block,
      region: layout.region(block),
      node: name,
      boot: node.boot,
      address: node.address,
      rack: node.rack,
      acknowledged: arrangement.acknowledged[block],
    }
  })

  NodeMap { number: arrangement.number, shape: layout.shape, restart: arrangement.restart, members }
}
