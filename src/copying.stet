// What a node is told to copy and to delete, beside its orders.
import format { Flat }
import json { Json }
import ./checkpoints { Checkpoint, Piece }
import ./fetches
import ./lattice { Block, volume }
import ./orders { Orders, Source }
import ./safety
import ./state { State }

// If `copies` is 0, this is just the orders.
pub data Instructions is Json {
  orders: Flat<Orders>,
  fetch: List<Fetch>? = none,
  discard: List<Checkpoint>? = none,
}

pub data Fetch { checkpoint: Checkpoint, piece: Block, sources: List<Source> }

pub fn instructions(state: State, id: Str, name: Str) -> Instructions {
  told = Flat(orders.for_node(state, id, name))
  if state.copies(id) == 0 { return Instructions { orders: told } }
  Instructions {
    orders: told,
    fetch: fetch_list(state, id, name),
    discard: discard_list(state, id, name),
  }
}

fn fetch_list(state: State, id: Str, name: Str) -> List<Fetch> {
  blocks = state.fetches.get((id, name)) else return []
  checkpoint = state.catalog.newest_checkpoint(id) else panic("only a whole checkpoint is fetched")
  rack = state.node(id, name).rack
  blocks.map(block => Fetch {
    checkpoint,
    piece: block,
    sources: orders.sources(state, id, Piece { checkpoint, block }, name, rack),
  })
}

// Oldest first.
fn discard_list(state: State, id: Str, name: Str) -> List<Checkpoint> {
  // Until it runs, a restart's checkpoint may yet prove unreadable.
  simulation = state.simulation(id)
  if simulation.arrangement()?.is_running() != true { return [] }

  kept = oldest_kept(state, id, simulation.setup.keep) else return []
  held = Set.of(state.catalog.pieces_of(id, name).map(piece => piece.checkpoint))
  held.keys()
    .filter(checkpoint => checkpoint.written() < kept.written())
    .sorted_by(checkpoint => checkpoint.key())
}

// Counts whole checkpoints back from the newest, until it has `keep` of them and one is safe.
fn oldest_kept(state: State, id: Str, keep: Int) -> Checkpoint? {
  goal = safety.goal(state, id)
  var counted = Set<(Int, Int)>(), has_safe = false
  for tally in state.catalog.survey(id).reversed() {
    checkpoint = tally.checkpoint
    if tally.surviving != volume(checkpoint.shape) { continue }
    counted.add(checkpoint.written())
    has_safe = has_safe or safety.is_copied(state, id, checkpoint, goal)
    if has_safe and counted.size >= keep { return checkpoint }
  }

  none
}

// Every change to a simulation's nodes or their lists has to call this. `was` is the state before
// it, and `names` are the nodes that it touched.
pub fn follow(edit state: State, was: State, id: Str, names: [Text]) {
  if state.copies(id) <= 1 { return }  // With 1, a checkpoint is safe as soon as it's whole.
  changed = changed_pieces(was, state, id, names)
  safety.recount(edit state, id, changed)
  fetches.revise(edit state, was, id, names, changed)
}

// The pieces that one of these nodes has gained, lost or taken to another rack.
fn changed_pieces(was: State, now: State, id: Str, names: [Text]) -> Set<Piece> {
  var changed = Set<Piece>()
  for name in names {
    before = Set.of(was.catalog.pieces_of(id, name))
    after = Set.of(now.catalog.pieces_of(id, name))
    has_moved = was.rack_of(id, name) != now.rack_of(id, name)
    var pieces = before.union(after)
    pieces.retain(piece => has_moved or before.has(piece) != after.has(piece))
    changed.add_all(pieces)
  }

  changed
}
