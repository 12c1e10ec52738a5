// Terms for the claims on what nodes are told to copy and to delete.
part of copying

spec fn can_be_spared(state: State, id: Str, checkpoint: Checkpoint) -> Bool {
  state.arrangement(id)?.is_running() == true and any newer: Checkpoint {
    newer.is_newer_than(checkpoint)
      and state.catalog.is_whole(id, newer)
      and safety.is_safe(state, id, newer)
  }
}

spec fn is_overtaken(state: State, id: Str, checkpoint: Checkpoint) -> Bool {
  any further: Checkpoint {
    further.step > checkpoint.step
      and state.catalog.is_whole(id, further)
      and safety.is_safe(state, id, further)
  }
}

spec fn is_past_keep(state: State, id: Str, checkpoint: Checkpoint) -> Bool {
  state.simulations.row(id) is some(simulation)
    and is_past(state, id, checkpoint, simulation.setup.keep)
}

spec fn is_past(state: State, id: Str, checkpoint: Checkpoint, keep: Int) -> Bool {
  has_newer(checkpoint, keep, newer => state.catalog.is_whole(id, newer))
    or (not state.catalog.is_whole(id, checkpoint)
      and has_newer(checkpoint, keep, newer => is_counted(state, id, newer)))
}

// Some node lists a piece of it, and it's no newer than some whole checkpoint.
spec fn is_counted(state: State, id: Str, checkpoint: Checkpoint) -> Bool {
  state.catalog.has_some_of(id, checkpoint) and any whole: Checkpoint {
    state.catalog.is_whole(id, whole) and not checkpoint.is_newer_than(whole)
  }
}

spec fn is_past_limit(state: State, id: Str, name: Str, checkpoint: Checkpoint) -> Bool {
  state.nodes.row((id, name))?.max_checkpoints is some(most)
    and has_newer(checkpoint, most, newer => state.catalog.holds_part_of(id, name, newer))
}

// At least `count` checkpoints that pass the test are newer than `older`, and no two are equally
// new.
spec fn has_newer(older: Checkpoint, count: Int, passes: fn(Checkpoint) -> Bool) -> Bool {
  any times: List<(Int, Int)> { times.size == count and are_newer(times, older, passes) }
}

// Each of these is the arrangement and step of a different one of those checkpoints.
spec fn are_newer(times: [(Int, Int)], older: Checkpoint, passes: fn(Checkpoint) -> Bool) -> Bool {
  times.all_distinct(time => time) and every time in times {
    any newer: Checkpoint {
      newer.written() == time and newer.is_newer_than(older) and passes(newer)
    }
  }
}

// It's a piece of the newest whole checkpoint, and its sources are checked-in nodes that hold it.
spec fn Fetch.can_be_done(self, state: State, id: Str) -> Bool {
  state.catalog.is_newest(id, @checkpoint)
    and not @sources.is_empty()
    and @checkpoint.piece(@piece) is some(piece)
    and orders.are_sources_of(@sources, state, id, piece)
}
