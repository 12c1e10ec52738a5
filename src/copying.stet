// What a node is told to copy and to delete, beside its orders.
import format { Flat }
import json { Json }
import ./checkpoints { Checkpoint, Piece }
import ./lattice { Block, volume }
import ./orders { Orders, Source }
import ./safety
import ./state { State }

part proofs/copying

// If `copies` is 0, this is just the orders.
pub data Instructions is Json {
  orders: Flat<Orders>,
  fetch: List<Fetch>? = none,
  discard: List<Checkpoint>? = none,
}

pub data Fetch { checkpoint: Checkpoint, piece: Block, sources: List<Source> }

pub fn instructions(state: State, id: Str, name: Str) -> Instructions {
  claim succeeds == (orders.for_node(state, id, name) returns _)
  claim if succeeds { result.orders.value == orders.for_node(state, id, name) }

  // Nobody is told to discard a checkpoint unless an arrangement is running and a newer one is
  // safe.
  claim if succeeds
      and state.is_valid()
      and safety.counts_are_sound(state)
      and result.discard is some(unwanted) {
    every checkpoint in unwanted { can_be_spared(state, id, checkpoint) }
  }

  // Nobody is told to discard an earlier job's checkpoint unless a safe one has a higher step.
  claim if succeeds
      and state.is_valid()
      and safety.counts_are_sound(state)
      and result.discard is some(unwanted) {
    every checkpoint in unwanted {
      checkpoint.arrangement > 0 or is_overtaken(state, id, checkpoint)
    }
  }

  // Only `keep` has a node discard one of its newest `max_checkpoints`, or any if it has no limit.
  claim if succeeds and state.is_valid() and result.discard is some(unwanted) {
    every checkpoint in unwanted {
      is_past_keep(state, id, checkpoint) or is_past_limit(state, id, name, checkpoint)
    }
  }

  claim if succeeds and state.is_valid() and result.fetch is some(wanted) {
    every fetch in wanted { fetch.can_be_done(state, id) }
  }

  told = Flat(orders.for_node(state, id, name))
  if state.copies(id) == 0 { return Instructions { orders: told } }
  Instructions {
    orders: told,
    fetch: fetch_list(state, id, name),
    discard: discard_list(state, id, name),
  }
}

fn fetch_list(state: State, id: Str, name: Str) -> List<Fetch> {
  claim if state.nodes.has((id, name)) { succeeds }
  claim if succeeds and state.is_valid() {
    every fetch in result { fetch.can_be_done(state, id) }
  }

  blocks = state.fetches.get((id, name)) else return []
  checkpoint = state.catalog.newest_checkpoint(id) else panic("only a whole checkpoint is fetched")

  prove every piece: Piece {
    if state.is_valid() and piece.checkpoint == checkpoint { state.catalog.survives(id, piece) }
  } by {
    prove state.catalog.has_block(id, checkpoint, piece.block)
  }

  rack = state.node(id, name).rack
  blocks.map(block => Fetch {
    checkpoint,
    piece: block,
    sources: orders.sources(state, id, Piece { checkpoint, block }, name, rack),
  })
}

// Oldest first.
fn discard_list(state: State, id: Str, name: Str) -> List<Checkpoint> {
  require state.copies(id) > 0
  claim succeeds == state.simulations.has(id)
  claim if succeeds and state.is_valid() and safety.counts_are_sound(state) {
    every checkpoint in result { can_be_spared(state, id, checkpoint) }
  }

  claim if succeeds and state.is_valid() and safety.counts_are_sound(state) {
    every checkpoint in result {
      checkpoint.arrangement > 0 or is_overtaken(state, id, checkpoint)
    }
  }

  claim if succeeds and state.is_valid() {
    every checkpoint in result {
      is_past_keep(state, id, checkpoint) or is_past_limit(state, id, name, checkpoint)
    }
  }

  // Until it runs, a restart's checkpoint may yet prove unreadable.
  simulation = state.simulation(id)
  if simulation.arrangement()?.is_running() != true { return [] }

  whole = state.catalog.whole_checkpoints(id)
  safe = safety.newest_safe(state, id, whole) else return []
  outdated = past_keep(state, id, whole, simulation.setup.keep)
  limit = state.nodes.get((id, name))?.max_checkpoints
  if outdated.is_empty() and limit is none { return [] }  // A file server's list is slow to read.

  held = state.catalog.checkpoints_of(id, name)
  oldest_with_room = if limit is some(most) { nth_newest(held, most) } else { none }

  // Even a node that's over its limit waits for a newer checkpoint to be safe.
  held
    .filter(checkpoint => {
      is_superseded(checkpoint, safe)
        and (outdated.has(checkpoint) or is_before(checkpoint, oldest_with_room))
    })
    .sorted_by(checkpoint => checkpoint.key())
}

// The checkpoints that have `keep` newer ones. For one that isn't whole, those needn't be whole
// either, since a node's limit may never leave that many whole. `whole` is oldest first.
fn past_keep(state: State, id: Str, whole: [Checkpoint], keep: Int) -> Set<Checkpoint> {
  claim if state.is_valid() and every each in whole { state.catalog.is_whole(id, each) } {
    every checkpoint in result { is_past(state, id, checkpoint, keep) }
  }

  // Those that are newer than every whole one may never be finished.
  newest = whole.last() else return Set()
  partial = state.catalog.partial_checkpoints(id).filter(each => each.written() <= newest.written())
  counted = whole + partial
  oldest_whole = nth_newest(whole, keep)
  oldest_partial = nth_newest(counted, keep)

  spec is_sound = state.is_valid() and every each in whole { state.catalog.is_whole(id, each) }
  prove every each in whole {
    if is_sound {
      state.catalog.has_block(id, each, 0) and is_counted(state, id, each)
    }
  }

  prove every each in partial {
    if is_sound {
      is_counted(state, id, each) and not state.catalog.is_whole(id, each)
    }
  }

  prove every each in counted {
    if is_sound { is_counted(state, id, each) }
  }

  prove every each in whole {
    if is_sound and is_before(each, oldest_whole) {
      has_newer(each, keep, newer => state.catalog.is_whole(id, newer))
    }
  }

  prove every each in partial {
    if is_sound and is_before(each, oldest_partial) {
      has_newer(each, keep, newer => is_counted(state, id, newer))
    }
  }

  Set.of(
    whole.filter(each => is_before(each, oldest_whole))
      + partial.filter(each => is_before(each, oldest_partial))
  )
}

// A run that started from the beginning is newer than an earlier job, but may not have got as far.
fn is_superseded(checkpoint: Checkpoint, safe: Checkpoint) -> Bool {
  if checkpoint.arrangement == 0 { return checkpoint.step < safe.step }
  checkpoint.written() < safe.written()
}

// When the nth newest of these was written, if there are that many. Two shapes of one step count as
// one.
fn nth_newest(checkpoints: [Checkpoint], n: Int) -> (Int, Int)? {
  claim every older: Checkpoint {
    if is_before(older, result) { has_newer(older, n, each => checkpoints.has(each)) }
  }

  times = Set.of(checkpoints.map(checkpoint => checkpoint.written())).keys().sorted()
  prove every time in times {
    any each in checkpoints { each.written() == time }
  }

  prove if times.get(times.size - n) is some(cutoff) {
    every time in times[times.size - n..] { time >= cutoff and times.has(time) }
  }

  prove every older: Checkpoint {
    if is_before(older, times.get(times.size - n)) {
      are_newer(times[times.size - n..], older, each => checkpoints.has(each))
    }
  }

  times.get(times.size - n)
}

fn is_before(checkpoint: Checkpoint, cutoff: (Int, Int)?) -> Bool {
  cutoff is some(written) and checkpoint.written() < written
}
