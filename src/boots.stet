// The order in which a simulation's processes first checked in. A boot is any text, so this is the
// only way to tell a replaced process's late check-in from a new process's first.
import server/store

// For each simulation, which is enough for four boots of every node at full size.
const max_boots = 32_768

data Arrival { name: Text, boot: Text }
data ArrivalIndexes { process: store.Index<(Text, Text, Text)> }

ArrivalIndexes is store.Indexes<(Text, Int), Arrival> {
  fn add_keys(edit self, key: (Text, Int), arrival: Arrival) {
    @process.add_unique((key.0, arrival.name, arrival.boot))
  }
}

// Each simulation's arrivals are numbered from 0.
pub type BootOrder {
  arrivals: store.Table<(Text, Int), Arrival, store.InMemory, ArrivalIndexes> = store.Table(),
}

pub BootOrder is store.Tables

pub fn BootOrder.new() -> BootOrder { BootOrder {} }

fn BootOrder.number_of(self, id: Str, name: Str, boot: Str) -> Int? {
  ((_, number), _) = try @arrivals.find(it => it.process, (id, name, boot))
  number
}

// Whether both of a node's boots are remembered, and `boot` came before `other`.
pub fn BootOrder.is_before(self, id: Str, name: Str, boot: Str, other: Str) -> Bool {
  @number_of(id, name, boot) is some(first)
    and @number_of(id, name, other) is some(second)
    and first < second
}

// A boot that's remembered keeps its place. Past the limit, a new one pushes out the oldest.
pub fn BootOrder.record(edit self, id: Str, name: Str, boot: Str, limit: Size = max_boots) {
  if @number_of(id, name, boot) is not none { return }

  last = @arrivals.all().under(id).reversed().limit(1).keys()
  number = if last is [(_, latest)] { latest + 1 } else { 0 }
  @arrivals.insert((id, number), Arrival { name, boot })
  if number >= limit { @arrivals.remove((id, number - limit)) }
}

pub fn BootOrder.forget(edit self, id: Str) { _ = @arrivals.remove_range(:under(id)) }
