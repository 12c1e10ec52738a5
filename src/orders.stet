// What a node is told.
import json { Json }
import ./state { State }

pub type Orders = wait(Wait)
pub Orders is Json { tag = :member("order") }

pub data Wait { reason: Text }

pub fn for_node(state: State, id: Str, name: Str) -> Orders {
  _ = state.node(id, name)
  :wait(Wait { reason: "too_few_nodes" })
}
