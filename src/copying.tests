// Plays histories, and after each step checks what the nodes are told against a plain model of the
// rules on copies. The model uses only what the nodes have said, and none of the program's counts.
import error
import server/saved_state
import ./coordinator
import ./inventory { BadCheckpoint, Inventory }
import ./lattice { BlockCount }
import ./setup { Keep, Setup }
import ./state { CheckpointLimit, Node, Simulation }
import ./status

type SomeCopies = Int where 1 <= it <= 3

type Cluster {
  state: State,
  copies: Int,
  keep: Int,
  racks: Map<Text, Int> = Map(),         // of the nodes that are checked in
  limits: Map<Text, Int> = Map(),        // of those whose last check-in had one
  disks: Map<Text, Set<Piece>> = Map(),  // These outlast a failure.
  told: Map<Text, List<Piece>> = Map(),  // each node's fetches, at the last check
}

fn Cluster.new(copies: SomeCopies, keep: Keep = 1, nodes: BlockCount = 1) -> Cluster {
  var state = State {}
  setup = Setup { name: "quarks", grid: [1, 1, 1, 720], bytes_per_point: 1, nodes, copies, keep }
  state.simulations.insert("s", Simulation { setup, key_hash: "hash" })
  Cluster { state, copies, keep }
}

fn slabs(step: Size, count: Int) -> Checkpoint {
  Checkpoint { arrangement: 0, step, shape: [1, 1, 1, count] }
}

fn all_of(checkpoint: Checkpoint) -> List<Piece> {
  List.filled_by(checkpoint.shape[3], block => Piece { checkpoint, block })
}

// ## What nodes do

// `may_move` says which pieces' fetches may move or lapse, if the checkpoint to copy is the same.
fn Cluster.change(
  edit self,
  may_move: fn(Piece) -> Bool,
  make_edit: fn(edit State) fails error.Error | BadCheckpoint,
) {
  var after = copy @state, tx = saved_state.fake_tx("", Moment.epoch(), 0)
  make_edit(edit after)
  saved_state.run_rules(@state, after, edit tx)
  expect tx.broken_rule is none
  @state = after

  earlier = copy @told
  @check_fetches()
  @check_discards()
  @check_coverage()
  newest = @whole().last()
  for name, pieces in earlier {
    for piece in pieces {
      if may_move(piece) or piece.checkpoint != newest or @disk(name).has(piece) { continue }
      expect @told[name].has(piece)
    }
  }
}

// Each rack's label begins with the one before, as r10 does with r1.
fn Cluster.join(edit self, name: Str, rack: Int, limit: CheckpointLimit? = none) {
  @racks[name] = rack
  if limit is some(most) { @limits[name] = most } else { @limits.swap_remove(name) }
  node = Node {
    boot: "first",
    rack: "r".repeat(rack + 1),
    address: "{name}:1",
    memory: 720,
    max_checkpoints: limit,
  }

  held = Inventory { pieces: @disk(name) }
  @change(_ => true, state => coordinator.check_in(edit state, "s", name, node, held))
}

fn Cluster.set_limit(edit self, name: Str, limit: CheckpointLimit?) {
  rack = @racks.get(name) else return
  before = orders.for_node(@state, "s", name)
  @join(name, rack, limit)
  expect orders.for_node(@state, "s", name) == before
}

fn Cluster.drop(edit self, names: [Text]) {
  for name in names { @racks.swap_remove(name) }
  @change(_ => true, state => coordinator.drop_out(edit state, "s", names))
}

fn Cluster.list(edit self, name: Str, pieces: Set<Piece>) {
  before = @disk(name)
  @disks[name] = pieces
  told = copy @told.get(name) else return
  @change(
    piece => before.has(piece) != pieces.has(piece) and not told.has(piece),
    state => coordinator.report(edit state, "s", name, "first", Inventory { pieces }),
  )
}

fn Cluster.gain(edit self, name: Str, pieces: [Piece]) {
  @list(name, @disk(name).union(Set.of(pieces)))
}

fn Cluster.discard(edit self, name: Str) {
  unwanted = instructions(@state, "s", name).discard else panic("all orders have a list")
  @list(name, Set.of(@disk(name).keys().filter(piece => not unwanted.has(piece.checkpoint))))
}

// ## The model

fn Cluster.disk(self, name: Str) -> Set<Piece> { @disks.get(name) else Set() }

fn Cluster.holders(self, piece: Piece) -> List<Text> {
  @racks.keys().filter(name => @disks.get(name)?.has(piece) == true)
}

fn Cluster.count_racks(self, names: [Text]) -> Int { Set.of(names.map(name => @racks[name])).size }

fn Cluster.are_enough(self, names: [Text]) -> Bool {
  racks = @count_racks(names)
  names.size >= @copies and (racks >= @copies or racks == @count_racks(@racks.keys()))
}

// The checkpoints of which these nodes have a piece, oldest first.
fn Cluster.listed_by(self, names: [Text]) -> List<Checkpoint> {
  Set.of(names.flat_map(name => @disk(name).map(piece => piece.checkpoint)))
    .keys()
    .sorted_by(saved => (saved.arrangement, saved.step, saved.shape))
}

fn Cluster.whole(self) -> List<Checkpoint> {
  @listed_by(@racks.keys())
    .filter(saved => all_of(saved).all(piece => not @holders(piece).is_empty()))
}

// Tries every way of adding up to `more` nodes.
fn Cluster.could_be_enough(self, names: List<Text>, more: Int) -> Bool {
  @are_enough(names)
    or (more > 0
      and @racks.any(
        (name, _) => not names.has(name) and @could_be_enough(names + [name], more - 1)
      ))
}

fn Cluster.check_fetches(edit self) {
  newest = @whole().last()
  @told = Map()
  for name, rack in @racks {
    entries = instructions(@state, "s", name).fetch else panic("all orders have a list")
    expect entries.map(entry => entry.piece).is_sorted()
    for entry in entries {
      holders = @holders(Piece { checkpoint: entry.checkpoint, block: entry.piece })
      expect entry.checkpoint == newest and not holders.has(name)
      nearest = holders.sorted().sorted_by(holder => @racks[holder] != rack)
      expect entry.sources
        == nearest.first_items(4).map(node => Source { node, address: "{node}:1" })
    }

    @told[name] = entries.map(entry => Piece { checkpoint: entry.checkpoint, block: entry.piece })
    expect Set.of(@told[name]).size == entries.size
  }

  expect status.of(@state, "s").fetching
    == @told.keys().filter(name => not @told[name].is_empty()).sorted()
  for piece in all_of(newest else return) {
    holders = @holders(piece)
    fetchers = @told.keys().filter(name => @told[name].has(piece))
    if @racks.size < @copies {
      expect holders.size + fetchers.size == @racks.size
    } else {
      expect @are_enough(holders + fetchers)
      expect fetchers.is_empty() or not @could_be_enough(holders, fetchers.size - 1)
    }
  }
}

fn Cluster.is_safe(self, checkpoint: Checkpoint) -> Bool {
  all_of(checkpoint).all(piece => @are_enough(@holders(piece)))
}

fn newer_than(held: Checkpoint, others: [Checkpoint]) -> List<Checkpoint> {
  others.filter(saved => (saved.arrangement, saved.step) > (held.arrangement, held.step))
}

fn count_steps(checkpoints: [Checkpoint]) -> Int {
  Set.of(checkpoints.map(saved => (saved.arrangement, saved.step))).size
}

fn Cluster.check_discards(self) {
  is_running = @racks.any((name, _) => orders.for_node(@state, "s", name) is :run(_))
  whole = @whole()
  newest_safe = whole.last_where(saved => @is_safe(saved))
  counted = @listed_by(@racks.keys())
    .filter(saved => whole.any(other => newer_than(other, [saved]).is_empty()))
  for name, _ in @racks {
    mine = @listed_by([name])
    expected = mine.filter(held => {
      newer = newer_than(held, whole)
      has_no_room = @limits.get(name) is some(most) and count_steps(newer_than(held, mine)) >= most
      is_left_behind = not whole.has(held) and count_steps(newer_than(held, counted)) >= @keep
      is_running
        and (held.arrangement != 0 or (newest_safe is some(saved) and saved.step > held.step))
        and (count_steps(newer) >= @keep or is_left_behind or has_no_room)
        and newer.any(saved => @is_safe(saved))
    })

    expect instructions(@state, "s", name).discard == expected
  }
}

fn Cluster.check_coverage(self) {
  for shown in status.of(@state, "s").checkpoints {
    holders = all_of(shown.checkpoint).map(piece => @holders(piece))
    expect shown.holders == holders.map(names => Int(names.size)).min()
    expect shown.racks == holders.map(names => @count_racks(names)).min()
    expect shown.safe == @is_safe(shown.checkpoint)
  }
}

// ## Histories

type Who = Int where 0 <= it < 6
type Rack = Int where 0 <= it < 4
type Which = Int where 0 <= it < 5
type Tens = Int where 0 <= it <= 5  // a step below, among or above those of `choices`
type SmallLimit = Int where 1 <= it <= 4

// Two of these are equally new.
const choices = [slabs(10, 2), slabs(20, 1), slabs(20, 3), slabs(30, 2), slabs(40, 6)]

// The bits of a `u8` choose some of a list of pieces.
type Step =
  | join(Who, Rack)
  | join_empty(Who, Rack)
  | set_limit(Who, SmallLimit?)  // It checks in again, from the same rack.
  | drop(Who)
  | drop_rack(Rack)
  | gain(Who, Which, u8)
  | gain_all(Who, Which)
  | lose(Who, Which, u8)
  | fetch(Who, u8)
  | all_fetch
  | all_discard
  | acknowledge
  | save(Tens)  // The member saves a checkpoint of its own arrangement.

fn some_of(pieces: [Piece], bits: u8) -> List<Piece> {
  pieces.filter(piece => (Int(bits) >> piece.block) % 2 == 1)
}

fn Cluster.play(edit self, step: Step) {
  match step {
    :join(who, rack) => @join("{who}", rack)
    :join_empty(who, rack) => {
      @disks["{who}"] = Set()
      @join("{who}", rack)
    }
    :set_limit(who, limit) => @set_limit("{who}", limit)
    :drop(who) => @drop(["{who}"])
    :drop_rack(rack) => @drop(@racks.keys().filter(name => @racks[name] == rack))
    :gain(who, which, bits) => @gain("{who}", some_of(all_of(choices[which]), bits))
    :gain_all(who, which) => @gain("{who}", all_of(choices[which]))
    :lose(who, which, bits) => {
      @list("{who}", @disk("{who}").difference(Set.of(some_of(all_of(choices[which]), bits))))
    }
    :fetch(who, bits) => @gain("{who}", some_of(@told.get("{who}") else return, bits))
    :all_fetch => {
      for name, pieces in copy @told { @gain(name, pieces) }
      expect @told.all((_, pieces) => pieces.is_empty())
      if @whole().last() is some(newest) { expect @is_safe(newest) == (@racks.size >= @copies) }
    }
    :all_discard => {
      newest_safe = copy @whole().last_where(saved => @is_safe(saved))
      for name in @racks.keys() { @discard(name) }
      if newest_safe is some(saved) { expect @is_safe(saved) }
    }
    :acknowledge => {
      number = @state.arrangement("s")?.number else return
      (name, _) = @state.member("s", 0)
      @change(_ => false, state => coordinator.acknowledge(edit state, "s", name, "first", number))
    }
    :save(tens) => if @state.arrangement("s") is some(current) and current.is_running() {
      @gain(@state.member("s", 0).0, all_of(Checkpoint {
        ..slabs(10 * tens, 1),
        arrangement: current.number,
      }))
    }
  }
}

test "no history breaks a rule on copies" (
  copies: SomeCopies,
  racks: List<Rack>,
  steps: List<Step>,
) {
  set_time_limit(120s)
  var cluster = Cluster(copies)
  for who, rack in racks.first_items(6) { cluster.join("{who}", rack) }
  for step in steps.first_items(40) + [:all_fetch] { cluster.play(step) }
}

test "no history of a run with several checkpoints breaks a rule on copies" (
  copies: SomeCopies,
  keep: SomeCopies,
  racks: [Rack; 5],
  saves: [(Who, Bool); 5],  // who has each checkpoint, and whether it's copied
  steps: List<Step>,
) {
  set_time_limit(120s)
  var cluster = Cluster(copies, keep)
  for who, rack in racks { cluster.join("{who}", rack) }
  cluster.play(:acknowledge)
  for which, (who, is_copied) in saves {
    cluster.play(:gain_all(who, which))
    if is_copied { cluster.play(:all_fetch) }
  }

  for step in steps.first_items(20) + [:acknowledge, :all_discard, :all_fetch] {
    cluster.play(step)
  }
}

test "nodes with limits that discard whenever they're told never lose the newest safe checkpoint" (
  copies: SomeCopies,
  keep: Keep,
  nodes: [(Rack, SmallLimit?); 4],
  saves: [([u8; 4], Bool); 5],  // each node's pieces of each checkpoint, and whether it's copied
  steps: List<Step>,
) {
  set_time_limit(120s)
  var cluster = Cluster(copies, keep)
  for who, (rack, limit) in nodes { cluster.join("{who}", rack, limit) }
  cluster.play(:acknowledge)
  for which, (shares, is_copied) in saves {
    for who, bits in shares { cluster.play(:gain(who, which, bits)) }
    if is_copied { cluster.play(:all_fetch) }
    cluster.play(:all_discard)
  }

  for step in steps.first_items(10) + [:acknowledge, :all_discard] { cluster.play(step) }
}

test "whatever a new run saves, the furthest step that an earlier job reached isn't given up" (
  copies: SomeCopies,
  keep: SomeCopies,
  nodes: [(Rack, SmallLimit?); 4],
  earlier: [(Who, Which); 3],
  saves: [Tens; 4],
) {
  set_time_limit(120s)
  var cluster = Cluster(copies, keep)
  for who, (rack, limit) in nodes { cluster.join("{who}", rack, limit) }
  cluster.play(:acknowledge)
  for (who, which) in earlier { cluster.play(:gain_all(who, which)) }
  reached = cluster.whole().map(saved => saved.step).max()
  for tens in saves {
    for step in [Step.save(tens), :all_fetch, :all_discard] { cluster.play(step) }
    if reached is some(step) and saves.all(other => 10 * other <= step) {
      expect cluster.whole().any(saved => saved.arrangement == 0 and saved.step == step)
    }
  }
}

type Member = Int where 0 <= it < 4
type Round = Int where 0 <= it < 12

// In each round, the members save a step, which some may miss, and take turns to discard, beginning
// with any of them. There may be `keep` whole checkpoints, and as many that are no longer whole.
test "while new checkpoints become safe, old ones don't pile up, whatever the nodes' limits" (
  copies: SomeCopies,
  keep: SomeCopies,
  nodes: [(Rack, SmallLimit?); 4],
  firsts: [Member; 12],
  misses: [(Round, Member); 3],
) {
  set_time_limit(120s)
  var cluster = Cluster(copies, keep, nodes: 4)
  for who, (rack, limit) in nodes { cluster.join("{who}", rack, limit) }
  for who in 0..4 {
    cluster.change(
      _ => false,
      state => coordinator.acknowledge(edit state, "s", "{who}", "first", 1),
    )
  }

  for step, first in firsts {
    pieces = all_of(Checkpoint { ..slabs(step, 4), arrangement: 1 })
    for who in 0..4 {
      if not misses.has((step, who)) { cluster.gain("{who}", [pieces[who]]) }
    }

    cluster.play(:all_fetch)
    for turn in 0..4 { cluster.discard("{(first + turn) % 4}") }
    if misses.all(miss => miss.0 != step) {
      expect cluster.listed_by(cluster.racks.keys()).size <= 2 * keep
    }
  }
}

// There are more holders here than sources, or than `copies`, so some have to be passed over.
test "however a crowd of holders is placed, and then moved, sources and counts are exact" (
  copies: SomeCopies,
  nodes: [(Rack, u8); 12],
  moves: [Rack; 3],
) {
  set_time_limit(120s)
  var cluster = Cluster(copies)
  pieces = all_of(slabs(10, 2))
  for n, (rack, bits) in nodes {
    cluster.gain("{n}", some_of(pieces, ~(bits & (bits >> 2))))
    cluster.join("{n}", rack)
  }

  for n, rack in moves { cluster.join("{n}", rack) }
  for reader, rack in cluster.racks {
    for piece in pieces {
      nearest = cluster.holders(piece)
        .sorted_by(name => (name != reader, cluster.racks[name] != rack, copy name))
      told = orders.sources(cluster.state, "s", piece, reader, "r".repeat(rack + 1))
      expect told.map(source => copy source.node) == nearest.first_items(4)
    }
  }
}

// ## Sharing the work

fn Cluster.loads(self) -> List<Int> { @told.map((_, pieces) => Int(pieces.size)).sorted() }

test "the first node from a rack is relieved as the others arrive, and only they gain fetches" {
  var cluster = Cluster(2)
  cluster.gain("server", all_of(slabs(10, 12)))
  cluster.join("server", 0)
  for n, most in [12, 6, 4, 3, 3, 2, 2] {
    earlier = copy cluster.told
    cluster.join("{n}", 1)
    expect cluster.loads().last() == most
    expect earlier.all((name, pieces) => cluster.told[name].all(piece => pieces.has(piece)))
  }

  expect cluster.told["6"].is_empty()
}

test "a list that loses copies has them replaced by the nodes with least to do" {
  var cluster = Cluster(2)
  for n in 0..5 { cluster.join("{n}", n) }
  pieces = all_of(slabs(10, 4))
  for name in ["0", "1"] { cluster.gain(name, pieces) }
  for left in reverse 0..4 { cluster.list("1", Set.of(pieces[..left])) }
  expect cluster.loads() == [0, 1, 1, 1, 1]
}

type RackCount = Int where 1 <= it <= 6
type RackSize = Int where 1 <= it <= 4

// `order` shuffles the nodes. With a server, the checkpoint is whole while they're still arriving.
test "in whatever order equal racks fill, nobody fetches more than copies" (
  copies: SomeCopies,
  racks: RackCount,
  size: RackSize,
  spares: u8,
  server_rack: RackCount?,
  order: [u8; 24],
) {
  set_time_limit(120s)
  var cluster = Cluster(copies), members = racks * size - Int(spares) % (racks * size)
  while 720 % members != 0 { members += 1 }
  pieces = all_of(slabs(10, members))
  for n, piece in pieces { cluster.gain("{n}", [piece]) }
  if server_rack is some(rack) {
    cluster.gain("server", pieces)
    cluster.join("server", rack)
  }

  for n in List.filled_by(racks * size, n => n).sorted_by(n => order[n]) {
    cluster.join("{n}", n / size)
  }

  if server_rack is not none { cluster.drop(["server"]) }
  expect cluster.loads().all(load => load <= copies)
}

// Only lists change here, so no fetch can be moved to even things out.
test "when the members of equal racks shed all but their own pieces, nobody fetches more than copies" (
  copies: SomeCopies,
  racks: RackCount,
  size: RackSize,
  is_copied: Bool,
  order: [u8; 24],
) {
  set_time_limit(120s)
  var cluster = Cluster(copies)
  members = List.filled_by(racks * size, n => n).sorted_by(n => order[n])
  for n in members { cluster.join("{n}", n / size) }
  pieces = all_of(slabs(10, members.size))
  cluster.gain("0", pieces)
  if is_copied { cluster.play(:all_fetch) }
  for n in members { cluster.gain("{n}", [pieces[n]]) }
  for n in members { cluster.list("{n}", Set.of([pieces[n]])) }
  expect cluster.loads().all(load => load <= copies)
}
