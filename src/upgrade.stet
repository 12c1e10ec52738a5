// Adds what an earlier version didn't save, as the service starts. So far that's only the rack of
// each list in the catalog, which is empty in such data.
import server/rules
import ./safety { counts_are_sound }
import ./state { database, State }

// If this is cut short, the next start does the rest.
pub fn run() {
  for id in lacking_racks(database.state()) {
    database.change(rules.no_caller(), (state, tx) => {
      tx.allow_when_full()
      note_racks(edit state, id)
    })
  }
}

// The simulations that have a list whose rack hasn't been filled in.
fn lacking_racks(state: State) -> Set<Text> {
  var ids = Set<Text>()
  for row in state.catalog.holdings.all() {
    if row.read(holding => holding.rack.is_empty()) { ids.add(row.key().0) }
  }

  ids
}

// Saves each of a simulation's lists again, with its node's rack.
fn note_racks(edit state: State, id: Str) {
  claim if succeeds and (old state).is_valid() { state.is_valid() }
  claim if succeeds and counts_are_sound(old state) { counts_are_sound(state) }

  for (key, node) in state.nodes.all().under(id).to_list() {
    invariant state.catalog.has_same_pieces(old state.catalog)
    invariant if (old state).catalog.is_valid() { state.catalog.is_valid() }

    state.catalog.report(id, key.1, Set.of(state.catalog.pieces_of(id, key.1)), node.rack)
  }
}
