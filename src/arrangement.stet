// One way of sharing out the grid, and who has agreed to it. An arrangement is never amended: any
// change to its members or its checkpoint makes a new one, with a new number, which everyone has to
// acknowledge anew.
import server/store
import ./checkpoints { Checkpoint }
import ./lattice { Block, Layout }

pub type Arrangement {
  pub readonly number: Int,
  pub readonly layout: Layout,
  pub readonly restart: Checkpoint?,      // With none, it starts from the beginning.
  pub readonly acknowledged: List<Bool>,  // by each block's member
}
  claim @acknowledged.size == @layout.blocks()

pub Arrangement is store.Row

pub fn Arrangement.new(number: Int, layout: Layout, restart: Checkpoint?) -> Arrangement {
  claim result.number == number and result.layout == layout and result.restart == restart
  claim not result.acknowledged.has(true)

  Arrangement { number, layout, restart, acknowledged: List.filled(layout.blocks(), false) }
}

// Returns false if the member acknowledged some other arrangement, which doesn't count.
pub fn Arrangement.acknowledge(edit self, block: Block, number: Int) -> Bool {
  require block < @layout.blocks()
  claim result == (number == @number)
  claim identical(self, Arrangement { ..old self, acknowledged: @acknowledged })
  claim every each in 0..@layout.blocks() {
    @acknowledged[each] == ((old @acknowledged)[each] or (each == block and number == @number))
  }

  if number != @number { return false }
  @acknowledged[block] = true
  true
}

pub fn Arrangement.is_running(self) -> Bool {
  claim result == every block in 0..@layout.blocks() { @acknowledged[block] }

  not @acknowledged.has(false)
}
