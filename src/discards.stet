// Which checkpoints a node is told to discard. The rules' numbers are those in NOTES.md.
//
// A checkpoint needs a reason to go, which is the node's limit (rule 13) or `keep` (rule 14). Even
// then, it stays until a safe one has replaced it (rules 11 and 16).
import ./checkpoints { Checkpoint }
import ./safety { counts_are_sound }
import ./state { CheckpointLimit, State }

part proofs/discards

// Oldest first.
pub fn for_node(state: State, id: Str, name: Str) -> List<Checkpoint> {
  require state.copies(id) > 0
  claim succeeds == state.simulations.has(id)

  // Rule 11
  claim if succeeds and state.is_valid() and counts_are_sound(state) {
    every checkpoint in result { has_safe_successor(state, id, checkpoint) }
  }

  // Rule 16
  claim if succeeds and state.is_valid() and counts_are_sound(state) {
    every checkpoint in result {
      checkpoint.arrangement > 0 or has_safe_higher_step(state, id, checkpoint)
    }
  }

  // Rules 13 and 14
  claim if succeeds and state.is_valid() {
    every checkpoint in result {
      is_past_keep(state, id, checkpoint) or is_past_limit(state, id, name, checkpoint)
    }
  }

  // Until it runs, a restart's checkpoint may yet prove unreadable.
  simulation = state.simulation(id)
  if simulation.arrangement()?.is_running() != true { return [] }

  whole = state.catalog.whole_checkpoints(id)
  newest_safe = safety.newest_safe(state, id, whole) else return []
  outdated = past_keep(state, id, whole, simulation.setup.keep)
  limit = state.nodes.get((id, name))?.max_checkpoints
  if outdated.is_empty() and limit is none { return [] }  // A file server's list is slow to read.

  held = state.catalog.checkpoints_of(id, name)
  surplus = past_limit(held, limit)
  proof list_justifies_limit(state, id, name, held)
  held
    .filter(checkpoint => {
      (outdated.has(checkpoint) or surplus.has(checkpoint))
        and is_older(checkpoint, newest_safe)
        and not is_unsurpassed_earlier_work(checkpoint, newest_safe)
    })
    .sorted_by(checkpoint => checkpoint.key())
}

// Rule 11: a checkpoint only goes once a newer one is safe, even if its node is over its limit.
fn is_older(checkpoint: Checkpoint, newest_safe: Checkpoint) -> Bool {
  checkpoint.written() < newest_safe.written()
}

// Rule 16: an earlier job's checkpoint only goes once a safe one has a higher step. A run that
// started from the beginning is newer than that job, but may not have got as far.
fn is_unsurpassed_earlier_work(checkpoint: Checkpoint, newest_safe: Checkpoint) -> Bool {
  checkpoint.arrangement == 0 and checkpoint.step >= newest_safe.step
}

// Rule 13: a limit is a reason to discard all but the newest `limit` that the node holds.
fn past_limit(held: [Checkpoint], limit: CheckpointLimit?) -> Set<Checkpoint> {
  claim every checkpoint in result {
    limit is some(most) and has_newer_among(checkpoint, most, held)
  }

  most = limit else return Set()
  Set.of(with_newer(held, most, among: held))
}

// Rule 14: `keep` is a reason to discard a checkpoint that has that many newer whole ones. For one
// that isn't whole, the newer ones needn't be either, since a node's limit may never leave that
// many whole. `whole` is oldest first.
fn past_keep(state: State, id: Str, whole: [Checkpoint], keep: Int) -> Set<Checkpoint> {
  claim if state.is_valid() and are_whole(state, id, whole) {
    every checkpoint in result { has_enough_newer(state, id, checkpoint, keep) }
  }

  // Those that are newer than every whole one may never be finished, so they don't count.
  newest = whole.last() else return Set()
  partial = state.catalog.partial_checkpoints(id).filter(each => each.written() <= newest.written())
  old_whole = with_newer(whole, keep, among: whole)
  old_partial = with_newer(partial, keep, among: whole + partial)
  proof lists_justify_keep(state, id, whole, partial, keep)
  Set.of(old_whole + old_partial)
}

// Those of `checkpoints` that have at least `count` newer ones in `among`. Two shapes of one step
// count as one.
fn with_newer(checkpoints: [Checkpoint], count: Int, among: [Checkpoint]) -> List<Checkpoint> {
  claim every older in result {
    checkpoints.has(older) and has_newer_among(older, count, among)
  }

  times = Set.of(among.map(checkpoint => checkpoint.written())).keys().sorted()
  cutoff = times.get(times.size - count) else return []
  proof last_times_are_newer(times, count, among)
  checkpoints.filter(checkpoint => checkpoint.written() < cutoff)
}
