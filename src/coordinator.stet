// Every change to a simulation's nodes and arrangement. These functions use no ports, and each runs
// inside one change to the store, which saves nothing if it fails.
import error
import ./state { Node, State }

const max_nodes = 8192

pub fn check_in(edit state: State, id: Str, name: Str, node: Node) {
  _ = state.simulation(id)
  if not state.nodes.has((id, name)) and state.nodes.count_under(id) >= max_nodes {
    fail error.conflict("A simulation can have {max_nodes} nodes.", code: "too_many_nodes")
  }

  state.nodes.put((id, name), node)
}
