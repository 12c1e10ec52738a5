// The checks behind `State.rules`. Each compares the state before a change with the state after it,
// and shares no decisions with the coordinator.
import ./checkpoints { Checkpoint, Piece }
import ./lattice { Block }
import ./safety { Spread }
import ./state { Node, State }

pub fn setups_are_fixed(before: State, after: State) -> Bool {
  after.simulations.all_changes(before.simulations, (_, was, now) => {
    was is none or now is none or was?.setup == now?.setup
  })
}

// Whether the simulation had an arrangement, and still has the same one.
fn keeps_arrangement(before: State, after: State, id: Str) -> Bool {
  was = before.arrangement(id) else return false
  after.arrangement(id)?.number == was.number
}

fn fixed_details(node: Node) -> Node { Node { ..node, max_checkpoints: none } }

// While an arrangement stands, so do its shape, its checkpoint, its members and their details,
// apart from `max_checkpoints`.
pub fn arrangements_are_fixed(before: State, after: State) -> Bool {
  same_plan = after.simulations.all_changes(before.simulations, (_, was, now) => {
    earlier = was?.arrangement() else return true
    later = now?.arrangement() else return true
    earlier.number != later.number
      or (earlier.layout == later.layout and earlier.restart == later.restart)
  })

  same_seats = after.seats.all_changes(before.seats, ((id, _), was, now) => {
    was == now or not keeps_arrangement(before, after, id)
  })

  same_members = after.nodes.all_changes(before.nodes, ((id, name), was, now) => {
    was.map(fixed_details) == now.map(fixed_details)
      or before.block_of(id, name) is none
      or not keeps_arrangement(before, after, id)
  })

  same_plan and same_seats and same_members
}

// A new arrangement has an unused number, and gives each block to a checked-in node that can hold
// it. The index on seats keeps a node from having two.
pub fn new_arrangements_are_whole(before: State, after: State) -> Bool {
  after.simulations.all_changes(before.simulations, (id, was, now) => {
    simulation = now else return true
    last_number = was?.last_number else 0
    if simulation.last_number < last_number { return false }
    arrangement = simulation.arrangement() else return true
    if keeps_arrangement(before, after, id) { return true }

    blocks = arrangement.layout.blocks()
    for block in 0..blocks {
      name = after.seats.get((id, block)) else return false
      node = after.nodes.get((id, name)) else return false
      if not simulation.setup.fits(blocks, node.memory) { return false }
    }

    after.seats.count_under(id) == blocks
      and arrangement.layout.grid == simulation.setup.grid
      and last_number < arrangement.number <= simulation.last_number
  })
}

// The highest number that was refused is never forgotten, and a new arrangement's is above it.
pub fn refusals_are_heeded(before: State, after: State) -> Bool {
  after.simulations.all_changes(before.simulations, (id, was, now) => {
    simulation = now else return true
    if simulation.highest_refused < (was?.highest_refused else 0) { return false }
    arrangement = simulation.arrangement() else return true
    keeps_arrangement(before, after, id) or arrangement.number > simulation.highest_refused
  })
}

// A new arrangement has no acknowledgments. After that, a change adds at most one, and removes
// none.
pub fn acknowledgments_are_single(before: State, after: State) -> Bool {
  after.simulations.all_changes(before.simulations, (_, was, now) => {
    later = now?.arrangement() else return true
    is_blank = not later.acknowledged.has(true)
    earlier = was?.arrangement() else return is_blank
    if earlier.number != later.number { return is_blank }

    var added = 0
    for block, had in earlier.acknowledged {
      has = later.acknowledged.get(block) else return false
      if had and not has { return false }
      if has and not had { added += 1 }
    }

    added <= 1
  })
}

// An arrangement's shape is recorded when it starts to run, and stays until its simulation goes.
pub fn runs_are_recorded(before: State, after: State) -> Bool {
  none_missed = after.simulations.all_changes(before.simulations, (id, was, now) => {
    arrangement = now?.arrangement() else return true
    starts = arrangement.is_running() and was?.arrangement()?.is_running() != true
    not starts or after.runs.has((id, arrangement.number))
  })

  none_missed and after.runs.all_changes(before.runs, ((id, number), _, now) => {
    shape = now else return not after.simulations.has(id)
    arrangement = after.arrangement(id) else return false
    arrangement.is_running() and arrangement.number == number and arrangement.layout.shape == shape
  })
}

// This is checked when an arrangement is proposed, and again when it's told to run. It looks for
// each piece, and doesn't rely on the catalog's tallies or their order.
pub fn restarts_are_newest(before: State, after: State) -> Bool {
  after.simulations.all_changes(before.simulations, (id, was, now) => {
    simulation = now else return true
    arrangement = simulation.arrangement() else return true
    starts = arrangement.is_running() and was?.arrangement()?.is_running() != true
    if keeps_arrangement(before, after, id) and not starts { return true }

    oldest_first =
      held_checkpoints(after, id).sorted_by(held => (held.arrangement, held.step, held.shape))
    for checkpoint in reverse oldest_first {
      if is_whole(after, id, checkpoint) { return arrangement.restart == checkpoint }
    }

    arrangement.restart is none and not simulation.has_saved_work
  })
}

// The checkpoints of which some node holds a piece. This reads every holding, and no tally.
fn held_checkpoints(state: State, id: Str) -> List<Checkpoint> {
  var found = Set<Checkpoint>()
  for row in state.catalog.holdings.all().under(id) {
    for piece in row.value().pieces { found.add(piece.checkpoint) }
  }

  found.keys()
}

fn is_whole(state: State, id: Str, checkpoint: Checkpoint) -> Bool {
  for block in 0..lattice.volume(checkpoint.shape) {
    if state.catalog.count_copies(id, Piece { checkpoint, block }) == 0 { return false }
  }

  true
}

// `restarts_are_newest` trusts `has_saved_work`, so this and the next check keep that true. It has
// to be set by a whole checkpoint, or by any piece that's listed before the first arrangement. A
// recount would be too slow for every report, so this reads the tallies, which are proved right.
pub fn saved_work_is_noted(before: State, after: State) -> Bool {
  all_reporters(before, after, (id, _) => {
    simulation = after.simulations.get(id) else return false
    simulation.has_saved_work
      or ((before.simulations.get(id)?.last_number else 0) != 0
        and after.catalog.newest_checkpoint(id) is none)
  })
}

// Tests the simulation's id and the name of each node whose list has changed, and isn't now empty.
fn all_reporters(before: State, after: State, rule: fn(Str, Str) -> Bool) -> Bool {
  after.catalog.holdings.all_changes(before.catalog.holdings, ((id, name), _, now) => {
    now is none or rule(id, name)
  })
}

// Only an operator gives up saved work, by removing its simulation, or by starting over when no
// checkpoint is whole.
pub fn saved_work_is_kept(before: State, after: State, is_by_operator: Bool) -> Bool {
  after.simulations.all_changes(before.simulations, (id, was, now) => {
    if was?.has_saved_work != true or now?.has_saved_work == true { return true }
    simulation = now else return is_by_operator
    arrangement = simulation.arrangement() else return false
    is_by_operator and arrangement.restart is none and not keeps_arrangement(before, after, id)
  })
}

pub fn holders_are_checked_in(before: State, after: State) -> Bool {
  none_left = after.nodes.all_changes(before.nodes, ((id, name), _, now) => {
    now is not none or not after.catalog.holdings.has((id, name))
  })

  none_left and all_reporters(before, after, (id, name) => after.nodes.has((id, name)))
}

// The catalog's copy of each holder's rack is the same as the node's.
pub fn holders_have_racks(before: State, after: State) -> Bool {
  after.nodes.all_changes(before.nodes, ((id, name), _, _) => has_its_rack(after, id, name))
    and all_reporters(before, after, (id, name) => has_its_rack(after, id, name))
}

fn has_its_rack(state: State, id: Str, name: Str) -> Bool {
  rack = state.catalog.rack_of(id, name) else return true
  state.rack_of(id, name) == rack
}

// A process keeps its highest sequence for as long as it has its name, and no longer.
pub fn sequences_only_rise(before: State, after: State) -> Bool {
  none_left = after.nodes.all_changes(before.nodes, (key, _, now) => {
    now is not none or not after.sequences.has(key)
  })

  none_left and after.sequences.all_changes(before.sequences, (key, was, now) => {
    node = after.nodes.get(key) else return now is none
    earlier = was else return true
    before.nodes.get(key)?.boot != node.boot or (now is some(later) and later >= earlier)
  })
}

// Each piece of the newest whole checkpoint would be safe if its fetches were listed. This looks at
// all that a changed node held or was to fetch, and at every piece if the checkpoint or the goal is
// new.
pub fn fetches_suffice(before: State, after: State) -> Bool {
  var keys = Set<(Text, Text)>()
  _ = after.catalog.holdings.all_changes(before.catalog.holdings, (key, _, _) => {
    keys.add(key)
    true
  })

  _ = after.nodes.all_changes(before.nodes, (key, _, _) => {
    keys.add(key)
    true
  })

  _ = after.fetches.all_changes(before.fetches, (key, _, _) => {
    keys.add(key)
    true
  })

  keys.keys().group_by(key => copy key.0).all((id, changed) => {
    (checkpoint, goal) = to_make_safe(after, id) else return true
    var blocks = Set<Block>()
    if to_make_safe(before, id) != (checkpoint, goal) {
      for block in 0..lattice.volume(checkpoint.shape) { blocks.add(block) }
    } else {
      for (_, name) in changed {
        blocks.extend(before.to_fetch(id, name))
        for piece in before.catalog.pieces_of(id, name) {
          if piece.checkpoint == checkpoint { blocks.add(piece.block) }
        }
      }
    }

    blocks.all(block => will_reach(after, id, Piece { checkpoint, block }, goal))
  })
}

fn to_make_safe(state: State, id: Str) -> (Checkpoint, Spread)? {
  if not 0 < state.copies(id) <= state.nodes.count_under(id) { return none }
  (try state.catalog.newest_checkpoint(id), safety.goal(state, id))
}

fn will_reach(state: State, id: Str, piece: Piece, goal: Spread) -> Bool {
  var group = safety.holders(state, id, piece, enough: goal)
  for name in state.fetchers(id, piece.block) {
    group.add(name, state.rack_of(id, name) else continue)
  }

  group.spread().reaches(goal)
}
