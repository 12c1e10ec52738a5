// What nodes are told doesn't depend on the stored hashes of their keys.
part of access

import ../orders
import ../state { Simulation, State }
import ../status

type Outcome<T> = replied(T) | refused(error.Error)

fn outcome<T>(reply: fn() -> T fails error.Error) -> Outcome<T> {
  :replied(reply() catch failure { return :refused(failure) })
}

// Giving any simulation another key makes no difference to any node's orders, or to a refusal.
pub fn orders_hide_keys(
  edit state: State,
  id: Str,
  name: Str,
  rekeyed: Str,
  key_hash: Text,
) -> ProofOnly<Bool> fails nothing {
  claim result

  before = outcome(() => orders.for_node(state, id, name))
  _ = state.simulations.update(rekeyed, simulation => { simulation.key_hash = key_hash })
  after = outcome(() => orders.for_node(state, id, name))
  proof_only(identical(before, after))
}

// Nor does it to a simulation's summary. The rest of its status is only tested.
pub proof fn summary_hides_key(id: Str, simulation: Simulation, key_hash: Text) {
  claim status.summary(id, Simulation { ..simulation, key_hash }) == status.summary(id, simulation)
}
