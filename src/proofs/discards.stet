// Terms for the claims on what nodes are told to discard, and their lemmas. The terms state the
// rules afresh, so keep them apart from the code that they check.
part of discards

// Rule 11: an arrangement is running, and a newer checkpoint is whole and safe.
pub spec fn has_safe_successor(state: State, id: Str, checkpoint: Checkpoint) -> Bool {
  state.arrangement(id)?.is_running() == true and any newer: Checkpoint {
    newer.is_newer_than(checkpoint)
      and state.catalog.is_whole(id, newer)
      and safety.is_safe(state, id, newer)
  }
}

// Rule 16: a checkpoint with a higher step is whole and safe.
pub spec fn has_safe_higher_step(state: State, id: Str, checkpoint: Checkpoint) -> Bool {
  any further: Checkpoint {
    further.step > checkpoint.step
      and state.catalog.is_whole(id, further)
      and safety.is_safe(state, id, further)
  }
}

// Rule 13: the node has a limit, and holds pieces of that many newer checkpoints.
pub spec fn is_past_limit(state: State, id: Str, name: Str, checkpoint: Checkpoint) -> Bool {
  state.nodes.row((id, name))?.max_checkpoints is some(most)
    and has_newer(checkpoint, most, newer => state.catalog.holds_part_of(id, name, newer))
}

// Rule 14: the checkpoint has enough newer ones for its simulation's `keep`.
pub spec fn is_past_keep(state: State, id: Str, checkpoint: Checkpoint) -> Bool {
  state.simulations.row(id) is some(simulation)
    and has_enough_newer(state, id, checkpoint, simulation.setup.keep)
}

// There are `keep` newer whole ones, or else it isn't whole, and there are `keep` newer ones that
// count.
spec fn has_enough_newer(state: State, id: Str, checkpoint: Checkpoint, keep: Int) -> Bool {
  has_newer(checkpoint, keep, newer => state.catalog.is_whole(id, newer))
    or (not state.catalog.is_whole(id, checkpoint)
      and has_newer(checkpoint, keep, newer => counts_toward_keep(state, id, newer)))
}

// Some node lists a piece of it, and it's no newer than some whole checkpoint.
spec fn counts_toward_keep(state: State, id: Str, checkpoint: Checkpoint) -> Bool {
  state.catalog.has_some_of(id, checkpoint) and any whole: Checkpoint {
    state.catalog.is_whole(id, whole) and not checkpoint.is_newer_than(whole)
  }
}

spec fn are_whole(state: State, id: Str, checkpoints: [Checkpoint]) -> Bool {
  every checkpoint in checkpoints { state.catalog.is_whole(id, checkpoint) }
}

// At least `count` checkpoints that pass the test are newer than `older`, and no two are equally
// new.
spec fn has_newer(older: Checkpoint, count: Int, passes: fn(Checkpoint) -> Bool) -> Bool {
  any times: List<(Int, Int)> { times.size == count and are_newer(times, older, passes) }
}

// Each of these is the arrangement and step of a different one of those checkpoints.
spec fn are_newer(times: [(Int, Int)], older: Checkpoint, passes: fn(Checkpoint) -> Bool) -> Bool {
  times.all_distinct(time => time) and every time in times {
    any newer: Checkpoint {
      newer.written() == time and newer.is_newer_than(older) and passes(newer)
    }
  }
}

spec fn has_newer_among(older: Checkpoint, count: Int, among: [Checkpoint]) -> Bool {
  has_newer(older, count, each => among.has(each))
}

// Counting newer checkpoints in a node's own list is enough for rule 13.
proof fn list_justifies_limit(state: State, id: Str, name: Str, held: [Checkpoint]) {
  require every each in held { state.catalog.holds_part_of(id, name, each) }
  claim every older: Checkpoint {
    if state.nodes.row((id, name))?.max_checkpoints is some(most)
        and has_newer_among(older, most, held) {
      is_past_limit(state, id, name, older)
    }
  }
}

// Counting newer checkpoints in the lists of whole and partial ones is enough for rule 14.
proof fn lists_justify_keep(
  state: State,
  id: Str,
  whole: [Checkpoint],
  partial: [Checkpoint],
  keep: Int,
) {
  require whole.last() is some(newest) and every each in partial { not each.is_newer_than(newest) }

  spec are_sound = are_whole(state, id, whole) and every each in partial {
    state.catalog.has_some_of(id, each) and not state.catalog.is_whole(id, each)
  }

  claim every older in whole {
    if are_sound and has_newer_among(older, keep, whole) {
      has_enough_newer(state, id, older, keep)
    }
  }

  claim every older in partial {
    if are_sound and has_newer_among(older, keep, whole + partial) {
      has_enough_newer(state, id, older, keep)
    }
  }

  prove every each in whole {
    if are_sound {
      state.catalog.has_block(id, each, 0) and counts_toward_keep(state, id, each)
    }
  }

  prove every each in partial {
    if are_sound { counts_toward_keep(state, id, each) }
  }

  prove every each in whole + partial {
    if are_sound { counts_toward_keep(state, id, each) }
  }
}

// `times` says when each of `among` was written, in order and without repeats. So whatever is older
// than the last `count` of them has that many newer checkpoints.
proof fn last_times_are_newer(times: [(Int, Int)], count: Int, among: [Checkpoint]) {
  require 0 < count <= times.size, times.is_sorted(), times.all_distinct(time => time)
  require every time in times {
    any each in among { each.written() == time }
  }

  claim every older: Checkpoint {
    if older.written() < times[times.size - count] { has_newer_among(older, count, among) }
  }

  last = times[times.size - count..]
  prove every time in last { time >= times[times.size - count] and times.has(time) }
}
