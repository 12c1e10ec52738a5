// What the choice of an arrangement or a pause leaves alone.
part of planner

// The simulation may have a different arrangement, but its pieces and saved work are the same.
pub spec fn only_arranges(was: State, now: State, id: Str) -> Bool {
  now.simulations.differs_only_at(was.simulations, id)
    and identical(now.catalog, was.catalog)
    and now.keeps_copies(was)
    and now.has_saved_work(id) == was.has_saved_work(id)
    and now.last_number(id) >= was.last_number(id)
}

// A pause that was in progress still is. A simulation that gathers has no arrangement that it
// didn't have before, and one that doesn't gather begins no pause.
pub spec fn respects_pauses(was: State, now: State, id: Str) -> Bool {
  if was.pause(id) is not none {
    now.pause(id) == was.pause(id)
  } else if was.simulations.row(id)?.setup.gather_seconds == 0 {
    now.pause(id) is none
  } else {
    now.arrangement(id) is none or now.arrangement(id) == was.arrangement(id)
  }
}
