// What a node is told to copy and to delete, beside its orders.
import format { Flat }
import json { Json }
import ./checkpoints { Checkpoint, Piece }
import ./discards
import ./lattice { Block }
import ./orders { Orders, Source }
import ./safety
import ./state { State }

// If `copies` is 0, this is just the orders.
pub data Instructions is Json {
  orders: Flat<Orders>,
  fetch: List<Fetch>? = none,
  discard: List<Checkpoint>? = none,
}

pub data Fetch { checkpoint: Checkpoint, piece: Block, sources: List<Source> }

// It's a piece of the newest whole checkpoint, and its sources are checked-in nodes that hold it.
spec fn Fetch.can_be_done(self, state: State, id: Str) -> Bool {
  state.catalog.is_newest(id, @checkpoint)
    and not @sources.is_empty()
    and @checkpoint.piece(@piece) is some(piece)
    and orders.are_sources_of(@sources, state, id, piece)
}

pub fn instructions(state: State, id: Str, name: Str) -> Instructions {
  claim succeeds == (orders.for_node(state, id, name) returns _)
  claim if succeeds { result.orders.value == orders.for_node(state, id, name) }

  // Nobody is told to discard a checkpoint unless an arrangement is running and a newer one is
  // safe.
  claim if succeeds
      and state.is_valid()
      and safety.counts_are_sound(state)
      and result.discard is some(unwanted) {
    every checkpoint in unwanted { discards.has_safe_successor(state, id, checkpoint) }
  }

  // Nobody is told to discard an earlier job's checkpoint unless a safe one has a higher step.
  claim if succeeds
      and state.is_valid()
      and safety.counts_are_sound(state)
      and result.discard is some(unwanted) {
    every checkpoint in unwanted {
      checkpoint.arrangement > 0 or discards.has_safe_higher_step(state, id, checkpoint)
    }
  }

  // Only `keep` has a node discard one of its newest `max_checkpoints`, or any if it has no limit.
  claim if succeeds and state.is_valid() and result.discard is some(unwanted) {
    every checkpoint in unwanted {
      discards.is_past_keep(state, id, checkpoint)
        or discards.is_past_limit(state, id, name, checkpoint)
    }
  }

  claim if succeeds and state.is_valid() and result.fetch is some(wanted) {
    every fetch in wanted { fetch.can_be_done(state, id) }
  }

  told = Flat(orders.for_node(state, id, name))
  if state.copies(id) == 0 { return Instructions { orders: told } }
  Instructions {
    orders: told,
    fetch: fetch_list(state, id, name),
    discard: discards.for_node(state, id, name),
  }
}

fn fetch_list(state: State, id: Str, name: Str) -> List<Fetch> {
  claim if state.nodes.has((id, name)) { succeeds }
  claim if succeeds and state.is_valid() {
    every fetch in result { fetch.can_be_done(state, id) }
  }

  blocks = state.fetches.get((id, name)) else return []
  checkpoint = state.catalog.newest_checkpoint(id) else panic("only a whole checkpoint is fetched")

  prove every piece: Piece {
    if state.is_valid() and piece.checkpoint == checkpoint { state.catalog.survives(id, piece) }
  } by {
    prove state.catalog.has_block(id, checkpoint, piece.block)
  }

  rack = state.node(id, name).rack
  blocks.map(block => Fetch {
    checkpoint,
    piece: block,
    sources: orders.sources(state, id, Piece { checkpoint, block }, name, rack),
  })
}
