// The stored data, and the rules that every change to it has to pass.
import error
import server/saved_state { Tx }
import server/store
import ./setup { Label, PositiveBytes, Setup }

// `key_hash` is the hash of the key that its nodes sign in with.
pub data Simulation { setup: Setup, key_hash: Text }

// A node that's checked in. `boot` tells one run of its process from the next.
pub data Node { boot: Label, rack: Label, address: Label, memory: PositiveBytes }

// Every key begins with a simulation's id.
pub type State {
  pub simulations: store.Table<Text, Simulation, store.InMemory, SimulationIndexes> = store.Table(),
  pub nodes: store.Table<(Text, Text), Node> = store.Table(),  // by name
}

pub State is store.Tables

pub const database = saved_state.Database<State>.new()

pub data SimulationIndexes { key_hash: store.Index<Text> }

SimulationIndexes is store.Indexes<Text, Simulation> {
  fn add_keys(edit self, _id: Text, simulation: Simulation) {
    @key_hash.add_unique(simulation.key_hash)
  }
}

pub fn State.simulation(self, id: Str) -> Simulation {
  @simulations.get(id)
    else fail error.new(404, "There's no such simulation.", code: "no_simulation")
}

pub fn State.node(self, id: Str, name: Str) -> Node {
  @nodes.get((id, name))
    else fail error.new(404, "That node isn't checked in.", code: "not_checked_in")
}

pub State is saved_state.Stored {
  fn check_caller(self, user: saved_state.AppUser, _now: Moment) {
    hash = user.key_hash else return
    if @simulations.find(it => it.key_hash, hash) is none {
      fail error.new(401, code: "key_revoked")
    }
  }

  fn rules(before: State, after: State, edit tx: Tx) {
    State { simulations, nodes: _ } = after
    same_setup = simulations.all_changes(before.simulations, (_, was, now) => {
      was is none or now is none or was?.setup == now?.setup
    })

    tx.guard_rule("a simulation's setup never changes", same_setup)
  }
}
