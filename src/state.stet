// The stored data, and the rules that every change to it has to pass.
import server/saved_state { Tx }
import server/store
import ./setup { Setup }

pub data Simulation { setup: Setup }

pub type State { pub simulations: store.Table<Text, Simulation> = store.Table() }
pub State is store.Tables

pub const database = saved_state.Database<State>.new()

pub State is saved_state.Stored {
  fn rules(before: State, after: State, edit tx: Tx) {
    State { simulations } = after
    same_setup = simulations.all_changes(before.simulations, (_, was, now) => {
      was is none or now is none or was?.setup == now?.setup
    })

    tx.guard_rule("a simulation's setup never changes", same_setup)
  }
}
