// The stored data, and the rules that every change to it has to pass.
import error
import server/saved_state { Tx }
import server/store
import ./access
import ./arrangement { Arrangement }
import ./boots { BootOrder }
import ./catalog { Catalog }
import ./checkpoints { CheckpointKey, Counter, Piece }
import ./invariants
import ./lattice { Block, Extents, Layout }
import ./safety
import ./setup { Copies, Label, PositiveBytes, Setup }

pub type Obstacle = too_few_nodes | no_checkpoint | gathering
pub type Phase = waiting(Obstacle) | arranged(Arrangement)

// A wait for nodes that may still be on their way. A simulation's pauses are numbered from 1, and
// `ended` is the layout of the arrangement that this one ended, if any.
pub data Pause { number: Int = 0, ended: Layout? = none }

pub data Simulation {
  setup: Setup,
  key_hash: Text,  // of the key that its nodes sign in with
  phase: Phase = :waiting(:too_few_nodes),
  last_number: Int = 0,          // its latest arrangement's, or 0 before the first
  has_saved_work: Bool = false,  // so starting from the beginning would lose something
  last_pause: Pause = Pause {},
  // The latest arrangement that ran before `State.runs` was kept. It's 0 in a newer simulation.
  last_unrecorded: Int = 0,
  // The highest arrangement that a refused list has named. Later ones are numbered above it.
  highest_refused: Int = 0,
}

pub Simulation is store.Row { last_unrecorded as "last_run" }

pub fn Simulation.arrangement(self) -> Arrangement? {
  if @phase is :arranged(arrangement) { arrangement } else { none }
}

// The pause that's in progress.
pub fn Simulation.pause(self) -> Pause? {
  if @phase is :waiting(:gathering) { @last_pause } else { none }
}

pub type CheckpointLimit = Int where 1 <= it <= 1024

// A node that's checked in. `boot` tells one run of its process from the next.
pub data Node {
  boot: Label,
  rack: Label,
  address: Label,
  memory: PositiveBytes,
  max_checkpoints: CheckpointLimit? = none,
}

// A process can change its limit as it runs. Any other difference means that it has restarted.
pub fn Node.is_same_process(self, other: Node) -> Bool {
  self == Node { ..other, max_checkpoints: @max_checkpoints }
}

// Every key begins with a simulation's id.
pub type State {
  pub simulations: store.Table<Text, Simulation, store.InMemory, SimulationIndexes> = store.Table(),
  // by name
  pub nodes: store.Table<(Text, Text), Node, store.InMemory, NodeIndexes> = store.Table(),
  // The highest number on a list that was accepted from each node's present process, if any had
  // one.
  pub sequences: store.Table<(Text, Text), Counter> = store.Table(),
  // The name of each block's node, in the current arrangement. A pause keeps those of the one that
  // it ended, though they may drop out.
  pub seats: store.Table<(Text, Int), Text, store.InMemory, SeatIndexes> = store.Table(),
  // The shape of each arrangement that was told to run, by its number.
  pub runs: store.Table<(Text, Int), Extents> = store.Table(),
  pub catalog: Catalog = Catalog(),
  pub boots: BootOrder = BootOrder(),
  // The number of racks, up to `copies`, of each piece that has at least `copies` holders. This
  // follows from the catalog and the nodes, and is kept so that a heartbeat doesn't have to look at
  // every piece. It has no rows if `copies` is 0 or 1.
  pub copied: store.Table<(Text, CheckpointKey, Int), Int, store.InMemory, CopiedIndexes> =
    store.Table(),
  // The pieces of the newest whole checkpoint that each node is to fetch, in order, if it has any.
  pub fetches: store.Table<(Text, Text), List<Block>, store.InMemory, FetchIndexes> = store.Table(),
}

pub State is store.Tables

pub const database = saved_state.Database<State>.new()

pub data SimulationIndexes { key_hash: store.Index<Text> }

SimulationIndexes is store.Indexes<Text, Simulation> {
  fn add_keys(edit self, _id: Text, simulation: Simulation) {
    @key_hash.add_unique(simulation.key_hash)
  }
}

pub data NodeIndexes { rack: store.Index<(Text, Text)> }

NodeIndexes is store.Indexes<(Text, Text), Node> {
  fn add_keys(edit self, key: (Text, Text), node: Node) { @rack.add((key.0, node.rack)) }
}

pub data SeatIndexes { node: store.Index<(Text, Text)> }

SeatIndexes is store.Indexes<(Text, Int), Text> {
  fn add_keys(edit self, key: (Text, Int), name: Text) { @node.add_unique((key.0, name)) }
}

pub data CopiedIndexes { racks: store.Index<(Text, CheckpointKey, Int)> }

CopiedIndexes is store.Indexes<(Text, CheckpointKey, Int), Int> {
  fn add_keys(edit self, key: (Text, CheckpointKey, Int), racks: Int) {
    @racks.add((key.0, key.1, racks))
  }
}

pub data FetchIndexes { piece: store.Index<(Text, Int)>, load: store.Index<(Text, Int)> }

FetchIndexes is store.Indexes<(Text, Text), List<Block>> {
  fn add_keys(edit self, key: (Text, Text), blocks: List<Block>) {
    for block in blocks { @piece.add((key.0, block)) }
    @load.add((key.0, blocks.size))
  }
}

pub fn State.simulation(self, id: Str) -> Simulation {
  @simulations.get(id)
    else fail error.new(404, "There's no such simulation.", code: "no_simulation")
}

pub fn State.node(self, id: Str, name: Str) -> Node {
  @nodes.get((id, name))
    else fail error.new(404, "That node isn't checked in.", code: "not_checked_in")
}

// Refuses a message from a process that another has since replaced.
pub fn State.require_boot(self, id: Str, name: Str, boot: Str) {
  if @node(id, name).boot != boot { fail replaced() }
}

pub fn replaced() -> error.Error {
  error.conflict("Another process has checked in with that name.", code: "replaced")
}

pub fn State.arrangement(self, id: Str) -> Arrangement? { (try @simulations.get(id)).arrangement() }

pub fn State.pause(self, id: Str) -> Pause? { (try @simulations.get(id)).pause() }

// This is 0 if there's no such simulation.
pub fn State.copies(self, id: Str) -> Copies {
  @simulations.read(id, simulation => simulation.setup.copies) else 0
}

pub spec fn State.keeps_copies(self, was: State) -> Bool {
  every id: Text { @copies(id) == was.copies(id) }
}

pub fn State.rack_of(self, id: Str, name: Str) -> Text? { (try @nodes.get((id, name))).rack }

// The racks that have a checked-in node, or any `up_to` of them if there are more. It finds one,
// and then looks on each side of it, so it reads just one node in each.
pub fn State.racks(
  self,
  id: Str,
  up_to: Int,
  above: Text? = none,
  below: Text? = none,
) -> List<Text> {
  claim terminates
  claim result.size >= up_to or every name: Text {
    if @nodes.row((id, name)) is some(node)
        and not (above is some(low) and node.rack <= low)
        and not (below is some(high) and node.rack >= high) {
      result.has(node.rack)
    }
  }

  if up_to <= 0 { return [] }
  var walk = @nodes.all_by(it => it.rack).under(id)
  if above is some(low) { walk = walk.after((id, low)) }
  if below is some(high) { walk = walk.before((id, high)) }
  [node] = walk.limit(1).values() else return []

  // allow(deep-input): Each call lowers `up_to`, which starts at `copies`.
  var racks = @racks(id, up_to - 1, above, node.rack)
  racks.push(node.rack)
  racks + @racks(id, up_to - racks.size, node.rack, below)
}

pub fn State.to_fetch(self, id: Str, name: Str) -> List<Block> { @fetches.get((id, name)) else [] }

// The names of the nodes that are to fetch a piece.
pub fn State.fetchers(self, id: Str, block: Block) -> List<Text> {
  @fetches.all_with_key(it => it.piece, (id, block)).keys().map(((_, name)) => copy name)
}

// Returns none for a spare. During a pause, this is the block that the node had before it.
pub fn State.block_of(self, id: Str, name: Str) -> Block? {
  claim if result is some(block) { @seats.row((id, block)) == name }
  claim every block: Int {
    if @seats.row((id, block)) == name { result == block }
  }

  ((_, block), _) = try @seats.find(it => it.node, (id, name))
  block
}

// The node that has a block of the current arrangement, and its name.
pub fn State.member(self, id: Str, block: Block) -> (Text, Node) {
  claim @seats.row((id, block)) == result.0 and @nodes.row((id, result.0)) == result.1

  name = @seats.get((id, block)) else panic("every block has a member")
  node = @nodes.get((id, name)) else panic("every member is checked in")
  (name, node)
}

// ## Rule 4, for proofs

pub spec fn State.has_saved_work(self, id: Str) -> Bool {
  @simulations.row(id) is some(simulation) and simulation.has_saved_work
}

pub spec fn State.last_number(self, id: Str) -> Int { @simulations.row(id)?.last_number else 0 }

pub spec fn State.keeps_saved_work(self, was: State) -> Bool {
  every id: Text {
    if was.has_saved_work(id) { @has_saved_work(id) }
  }
}

// No other simulation's row or pieces have changed.
pub spec fn is_confined(was: State, now: State, id: Str) -> Bool {
  now.simulations.differs_only_at(was.simulations, id) and every other: Text {
    every piece: Piece {
      other == id or now.catalog.survives(other, piece) == was.catalog.survives(other, piece)
    }
  }
}

// Unless a simulation has saved work, none of its checkpoints is whole, and before its first
// arrangement it has no pieces at all.
pub spec fn State.notes_saved_work(self, id: Str) -> Bool {
  @last_number(id) >= 0
    and (@has_saved_work(id)
      or (@catalog.is_newest(id, none)
        and (@last_number(id) > 0 or every piece: Piece { not @catalog.survives(id, piece) })))
}

// An arrangement that's loading restarts from the newest whole checkpoint, and from the beginning
// only if there's no saved work.
pub spec fn State.loads_newest(self, id: Str) -> Bool {
  if @arrangement(id) is some(proposed) and not proposed.is_running() {
    @catalog.is_newest(id, proposed.restart)
      and (proposed.restart is not none or not @has_saved_work(id))
  } else {
    true
  }
}

// A new server starts out valid, and `rules` has it proved that every change keeps it so.
pub spec fn State.is_valid(self) -> Bool {
  @catalog.is_valid() and every id: Text { @notes_saved_work(id) and @loads_newest(id) }
}

pub proof fn new_state_is_valid() {
  claim State {}.is_valid() and safety.counts_are_sound(State {})
}

// ## The rules

pub State is saved_state.Stored {
  fn check_caller(self, user: saved_state.AppUser, _now: Moment) {
    hash = user.key_hash else return
    if @simulations.find(it => it.key_hash, hash) is none {
      fail error.new(401, code: "key_revoked")
    }
  }

  fn rules(before: State, after: State, edit tx: Tx) {
    // A new table won't compile until it's listed here, as a reminder to give it a rule.
    State {
      simulations: _,
      nodes: _,
      sequences: _,
      seats: _,
      runs: _,
      catalog: _,
      boots: _,
      copied: _,
      fetches: _,
    } = after

    tx.guard_rule("a simulation's setup never changes", invariants.setups_are_fixed(before, after))
    tx.guard_rule(
      "an arrangement is never amended",
      invariants.arrangements_are_fixed(before, after),
    )
    tx.guard_rule(
      "members acknowledge one at a time",
      invariants.acknowledgments_are_single(before, after),
    )
    tx.guard_rule(
      "each block has one node that can hold it",
      invariants.new_arrangements_are_whole(before, after),
    )
    tx.guard_rule("a refused number is never used", invariants.refusals_are_heeded(before, after))
    tx.guard_rule(
      "a restart uses the newest whole checkpoint",
      invariants.restarts_are_newest(before, after),
    )
    tx.guard_rule("each run's shape is recorded", invariants.runs_are_recorded(before, after))
    tx.guard_rule("saved work is noted", invariants.saved_work_is_noted(before, after))
    tx.guard_rule(
      "only an operator gives up saved work",
      invariants.saved_work_is_kept(before, after, access.is_by_operator(tx)),
    )
    tx.guard_rule(
      "a lost node takes its pieces with it",
      invariants.holders_are_checked_in(before, after),
    )
    tx.guard_rule("pieces are in their node's rack", invariants.holders_have_racks(before, after))
    tx.guard_rule("a process's sequence never falls", invariants.sequences_only_rise(before, after))
    tx.guard_rule("fetches would make each piece safe", invariants.fetches_suffice(before, after))

    // This is proved of every route and background task, and never runs.
    if not tx.skips_proof {
      proved require if before.is_valid() { after.is_valid() }
      proved require if safety.counts_are_sound(before) { safety.counts_are_sound(after) }
    }
  }
}
