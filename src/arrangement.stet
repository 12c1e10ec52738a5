// One way of sharing out the grid. An arrangement is never amended: any change to its members makes
// a new one, with a new number.
import server/store
import ./lattice { Layout }

pub type Arrangement { pub readonly number: Int, pub readonly layout: Layout }

pub Arrangement is store.Row

pub fn Arrangement.new(number: Int, layout: Layout) -> Arrangement {
  Arrangement { number, layout }
}
