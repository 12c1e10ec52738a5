// Plays generated histories, and after each step checks what the nodes are told against the rules
// in NOTES.md. The checks go point by point, and use none of the program's own geometry or
// counting.
import server/saved_state
import ./access
import ./checkpoints { Checkpoint }
import ./inventory { BadCheckpoint }
import ./lattice { Axis, Extents, Point, Region }
import ./orders { Assignment }
import ./setup { Setup }
import ./state { Obstacle, Simulation }

// Each has 24 points. Between them, they get three or more blocks along each axis, which it takes
// for the + and - neighbors to differ.
table Grid | extents: Extents {
  long_x   | [6, 1, 2, 2]
  long_y   | [2, 6, 1, 2]
  long_z   | [2, 2, 6, 1]
  long_t   | [1, 2, 2, 6]
  wide_xy  | [3, 4, 2, 1]
  wide_zt  | [1, 2, 4, 3]
}

fn Grid.points(self) -> List<Point> {
  [_, y, z, t] = @extents
  List.filled_by(24, n => [n / (y * z * t), n / (z * t) % y, n / t % z, n % t])
}

type Who = Int where 0 <= it < 8

type Detail = rack | address | memory | limit

// Which pieces of an earlier job's checkpoint a node has.
type Share = even | odd | whole

// How many arrangements before the latest. -1 is the next, which hasn't been made.
type Age = Int where -1 <= it <= 3

// A whole checkpoint that no member saved. With no `cut`, it has its arrangement's shape, if any.
data Hearsay { age: Age, cut: Axis?, is_check_in: Bool }

type Step =
  | check_in(Who, is_small: Bool)
  | check_in_again(Who, changed: Detail?, is_erased: Bool)  // with the same boot
  | check_in_late(Who, process: Size)  // from any process that has had the name
  | ack_as_replaced(Who)
  | erase_as_replaced(Who)
  | inherit(Who, Share, is_fine: Bool)
  | drop(Who)
  | drop_rack(Who)
  | ack(Who, is_stale: Bool)
  | all_ack
  | save(lazy: Who, copy_to: Who)
  | list_hearsay(Who, Hearsay)
  | erase(Who)
  | rearrange(may_start_over: Bool)
  | time_is_up      // for the latest pause, which may be over
  | old_time_is_up  // for the one before

// All that the nodes themselves know.
type World {
  grid: Grid,
  gathers: Bool,
  paused: Map<Text, (Assignment, Bool)>? = none,  // During a pause, these are the last members.
  memories: Map<Text, Int> = Map(),  // of the nodes that are checked in
  details: Map<Text, Node> = Map(),  // as each node last gave them
  processes: Map<Text, List<Node>> = Map(),  // all that have had each name, oldest first
  disks: Map<Text, Set<Piece>> = Map(),  // These outlast a failure.
  acks: Set<(Text, Text, Int)> = Set(),  // name, boot and arrangement
  told: Map<Text, (Assignment, Bool)> = Map(),  // the members, at the last check
  ran: Map<Int, Extents> = Map(),  // the shape of each arrangement that was told to run
  clock: Int = 0,
  has_started: Bool = false,
  has_saved: Bool = false,
}

fn rack_of(who: Who) -> Text { "rack {who / 3}" }
fn World.disk(self, name: Str) -> Set<Piece> { @disks.get(name) else Set() }
fn World.boot(self, name: Str) -> Text { @details.get(name)?.boot else "never" }

// Each member's assignment, and whether it's told to run.
fn World.members(self, state: State) -> Map<Text, (Assignment, Bool)> {
  var members = Map<Text, (Assignment, Bool)>()
  for name, _ in @memories {
    match orders.for_node(state, "s", name) {
      :load(mine) => members[name] = (mine, false)
      :run(mine) => members[name] = (mine, true)
      :spare | :wait(_) => {}
    }
  }

  members
}

// Does what the store does with a change. If it's refused, this returns the error's code.
fn attempt(
  edit state: State,
  change: fn(edit State) fails error.Error | BadCheckpoint,
  role: Int = 0,
) -> Text? {
  var after = copy state, tx = saved_state.fake_tx("", Moment.epoch(), role)
  change(edit after) catch failure {
    match failure {
      BadCheckpoint(bad) => return copy bad.refusal().client_code()
      error.Error(e) => {
        expect e.status is 404 | 409
        return copy e.client_code()
      }
    }
  }

  saved_state.run_rules(state, after, edit tx)
  expect tx.broken_rule is none
  state = after
  none
}

fn World.ack(edit self, edit state: State, name: Str, number: Int) {
  boot = @boot(name)
  is_current = @members(state).get(name)?.0.arrangement == number
  refusal = attempt(edit state, s => acknowledge(edit s, "s", name, boot, number))
  expect (refusal is none) == is_current
  if is_current { @acks.add((name, boot, number)) }
}

fn World.set_disk(edit self, edit state: State, name: Str, pieces: Set<Piece>) {
  @disks[name] = pieces
  refusal = attempt(edit state, s => report(edit s, "s", name, @boot(name), Inventory { pieces }))
  expect (refusal is none) == @memories.has(name)
  @check(state)
}

fn World.drop(edit self, edit state: State, names: [Text]) {
  for name in names { @memories.swap_remove(name) }
  expect attempt(edit state, s => drop_out(edit s, "s", names)) is none
  @check(state, must_end: names.any(name => @told.has(name)))
}

fn World.check_in(edit self, edit state: State, name: Str, node: Node) {
  has_restarted = not (@details.get(name) is some(was)
    and (was.boot, was.rack, was.address, was.memory)
      == (node.boot, node.rack, node.address, node.memory))
  @details[name] = node
  @memories[name] = node.memory
  expect attempt(edit state, s => check_in(edit s, "s", name, node, Inventory {
    pieces: @disk(name),
  })) is none

  @check(state, must_end: has_restarted and @told.has(name))
}

// No process displaces one that started after it, and any other may check in.
fn World.check_in_late(edit self, edit state: State, name: Str, process: Size) {
  started = copy @processes.get(name) else return
  at = process % started.size
  if @memories.has(name) and started[at + 1..].any(later => later.boot == @boot(name)) {
    expect attempt(edit state, s => check_in(edit s, "s", name, started[at], Inventory {}))
      == "replaced"
  } else {
    @check_in(edit state, name, started[at])
  }
}

// A list is believed just if some run could have saved all that it names.
fn World.list_hearsay(edit self, edit state: State, name: Str, hearsay: Hearsay) {
  if not @memories.has(name) { return }
  arrangement = max(state.simulation("s").last_number - hearsay.age, 0)
  var shape: Extents = [1; 4]
  match hearsay.cut {
    some(axis) => shape[axis] = @grid.extents[axis]
    none => shape = @ran.get(arrangement) else shape
  }

  checkpoint = Checkpoint { arrangement, step: 1000 + @clock, shape }
  pieces = @disk(name)
    .union(Set.of(List.filled_by(lattice.volume(shape), block => Piece { checkpoint, block })))
  refusal = attempt(edit state, s => if hearsay.is_check_in {
    check_in(edit s, "s", name, @details[name], Inventory { pieces })
  } else {
    report(edit s, "s", name, @boot(name), Inventory { pieces })
  })

  if arrangement == 0 or @ran.get(arrangement) == shape {
    expect refusal is none
    @disks[name] = pieces
  } else {
    expect refusal == "bad_checkpoint"
  }
}

fn World.end_pause(edit self, edit state: State) {
  latest = state.simulation("s")
  expect attempt(edit state, s => planner.end_pause(edit s, "s", latest.last_pause.number)) is none
  earlier = @paused.take() else return
  @check(state, may_pause: false)
  for name, (mine, _) in @told {
    expect mine.arrangement == latest.last_number + 1
    if @told.size == earlier.size and earlier.get(name) is some((was, _)) {
      expect mine.region == was.region
    }
  }
}

fn World.old_boot(self, name: Str) -> Text {
  @processes.get(name)?.last_where(process => process.boot != @boot(name))?.boot else "never"
}

fn World.refusal_of_replaced(self, name: Str) -> Text {
  if @memories.has(name) { "replaced" } else { "not_checked_in" }
}

// An earlier job saved step 700 in a piece for each point, and step 900 in a few slabs. Both steps
// are later than any that this simulation reaches.
fn Grid.inheritance(self, share: Share, is_fine: Bool) -> Set<Piece> {
  checkpoint = if is_fine {
    Checkpoint { arrangement: 0, step: 700, shape: @extents }
  } else {
    Checkpoint { arrangement: 0, step: 900, shape: [1, @extents[1], 1, @extents[3]] }
  }

  pieces = List.filled_by(lattice.volume(checkpoint.shape), block => Piece { checkpoint, block })
  Set.of(pieces.filter(piece => share == :whole or piece.block % 2 == Int(share)))
}

fn World.play(edit self, edit state: State, step: Step) {
  @clock += 1
  match step {
    :check_in(who, is_small) => {
      name = "{who}"
      node = Node {
        boot: "{@clock}",
        rack: rack_of(who),
        address: "{name}:7000",
        memory: if is_small { 6 } else { 12 },
      }

      @processes.get_or_insert(name, []).push(node)
      @check_in(edit state, name, node)
    }
    :check_in_again(who, changed, is_erased) => {
      var node = copy @details.get("{who}") else return
      match changed {
        some(:rack) => node.rack = "new rack {@clock}"
        some(:address) => node.address = "{who}:{@clock}"
        some(:memory) => node.memory = if node.memory == 6 { 12 } else { 6 }
        some(:limit) => node.max_checkpoints = if node.max_checkpoints is none { 1 } else { none }
        none => {}
      }

      if is_erased { @disks["{who}"] = Set() }
      @check_in(edit state, "{who}", node)
    }
    :check_in_late(who, process) => @check_in_late(edit state, "{who}", process)
    :ack_as_replaced(who) => {
      (name, latest) = ("{who}", state.simulation("s").last_number)
      expect attempt(edit state, s => acknowledge(edit s, "s", name, @old_boot(name), latest))
        == @refusal_of_replaced(name)
    }
    :erase_as_replaced(who) => {
      name = "{who}"
      expect attempt(edit state, s => report(edit s, "s", name, @old_boot(name), Inventory {}))
        == @refusal_of_replaced(name)
    }
    :inherit(who, share, is_fine) => {
      @set_disk(edit state, "{who}", @disk("{who}").union(@grid.inheritance(share, is_fine)))
    }
    :drop(who) => @drop(edit state, ["{who}"])
    :drop_rack(who) => @drop(edit state, List.filled_by(3, n => "{who / 3 * 3 + n}"))
    :ack(who, is_stale) => {
      latest = state.simulation("s").last_number
      @ack(edit state, "{who}", if is_stale { latest - 1 } else { latest })
    }
    :all_ack => for name, (mine, _) in @members(state) {
      @ack(edit state, name, mine.arrangement)
      @check(state)
    }
    :save(lazy, copy_to) => for name, (mine, is_running) in @members(state) {
      if not is_running or name == "{lazy}" { continue }

      // Steps repeat, so different arrangements save the same ones.
      checkpoint = Checkpoint { arrangement: mine.arrangement, step: @clock % 5, shape: mine.shape }
      piece = Set.of([Piece { checkpoint, block: mine.block }])
      for holder in [name, "{copy_to}"] {
        @set_disk(edit state, holder, @disk(holder).union(piece))
      }
    }
    :list_hearsay(who, hearsay) => @list_hearsay(edit state, "{who}", hearsay)
    :erase(who) => @set_disk(edit state, "{who}", Set())
    :rearrange(may_start_over) => {
      is_possible =
        @best_size(2) is not none and (@newest() is not none or not @has_saved or may_start_over)
      refusal = attempt(
        edit state,
        s => planner.rearrange(edit s, "s", may_start_over),
        access.operator_role,
      )
      expect (refusal is none) == is_possible
      if is_possible { (@has_started, @has_saved, @paused) = (true, false, none) }
      @check(state, must_end: is_possible, may_pause: not is_possible)
    }
    :time_is_up => @end_pause(edit state)
    :old_time_is_up => {
      number = state.simulation("s").last_pause.number - 1
      expect attempt(edit state, s => planner.end_pause(edit s, "s", number)) is none
    }
  }

  @check(state)
}

fn contains(region: Region, point: Point) -> Bool {
  [0, 1, 2, 3].all(axis => 0 <= point[axis] - region.origin[axis] < region.size[axis])
}

fn Grid.piece_has(self, piece: Piece, point: Point) -> Bool {
  shape = piece.checkpoint.shape
  var block = 0
  for axis in 0..4 {
    block = block * shape[axis] + point[axis] * shape[axis] / @extents[axis]
  }

  block == piece.block
}

fn World.newest(self) -> Checkpoint? {
  pieces = @memories.keys().flat_map(name => @disk(name).keys())
  Set.of(pieces.map(piece => piece.checkpoint))
    .keys()
    .filter(
      saved => @grid.points().all(
        point => pieces.any(piece => piece.checkpoint == saved and @grid.piece_has(piece, point))
      )
    )
    .max_by(saved => (saved.arrangement, saved.step))
}

fn World.best_size(self, fewest: Int) -> Int? {
  [6, 4, 3, 2].first_where(
    n => n >= fewest and @memories.count((_, memory) => memory * n >= 24) >= n
  )
}

// `must_end` says that the change lost a member, or was an operator's request for a new
// arrangement. `may_pause` is false if it was that request, or the end of a pause.
fn World.check(edit self, state: State, must_end: Bool = false, may_pause: Bool = true) {
  (members, newest) = (@members(state), @newest())
  @check_succession(members, must_end)
  earlier = replace(edit @told, members)
  is_continued = not @has_started and @memories.any((name, _) => not @disk(name).is_empty())
  if is_continued or newest is not none { @has_saved = true }
  if not members.is_empty() { @has_started = true }
  size = @best_size(if @has_started { 2 } else { 6 })
  is_stuck = size is none or (newest is none and @has_saved)
  is_outdone = earlier.all((_, (was, is_running)) => {
    not is_running and (size != earlier.size or was.restart != newest)
  })

  would_arrange = if must_end { size is not none } else { is_outdone and not is_stuck }
  if @gathers and may_pause and would_arrange and @paused is none { @paused = earlier }
  if members.is_empty() or @paused is not none {
    expect is_stuck or @paused is not none
    reason: Obstacle = if @paused is not none {
      :gathering
    } else if size is none {
      :too_few_nodes
    } else {
      :no_checkpoint
    }

    for name, _ in @memories {
      expect orders.for_node(state, "s", name) is :wait(told) and told.reason == reason
    }

    return
  }

  for point in @grid.points() {
    expect members.count((_, (mine, _)) => contains(mine.region, point)) == 1
  }

  for name, (mine, is_running) in members {
    points = @grid.points().count(point => contains(mine.region, point))
    expect points * members.size == 24 and @memories.get(name) is some(memory) and points <= memory
    expect members.all((_, (theirs, _)) => theirs.arrangement == mine.arrangement)
    expect mine.acknowledged == @acks.has((name, @boot(name), mine.arrangement))
    expect is_running
      == members.all((other, _) => @acks.has((other, @boot(other), mine.arrangement)))
    @check_neighbors(name, mine, members)
    if is_running {
      @ran[mine.arrangement] = mine.shape
      continue
    }

    expect not is_stuck and size == members.size and mine.restart == newest
    @check_loads(mine)
  }
}

// An arrangement ends when it must, and otherwise only for a better one, before it has started.
fn World.check_succession(self, members: Map<Text, (Assignment, Bool)>, must_end: Bool) {
  for name, (earlier, was_running) in @told {
    (mine, _) = members.get(name) else {
      expect must_end or not was_running
      continue
    }

    is_as_good = members.size == @told.size and mine.restart == earlier.restart
    if not must_end and (was_running or is_as_good) {
      expect mine.arrangement == earlier.arrangement and mine.block == earlier.block
    } else {
      expect mine.arrangement > earlier.arrangement
    }
  }
}

fn World.check_neighbors(
  self,
  name: Str,
  mine: Assignment,
  members: Map<Text, (Assignment, Bool)>,
) {
  expect mine.neighbors.map(each => copy each.direction)
    == ["+x", "-x", "+y", "-y", "+z", "-z", "+t", "-t"]
  for way, neighbor in mine.neighbors {
    (theirs, _) = members.get(neighbor.node) else panic("a neighbor isn't a member")
    expect theirs.neighbors[way ^ 1].node == name and neighbor.block == theirs.block
    node = @details[neighbor.node]
    expect (neighbor.boot, neighbor.address, neighbor.rack) == (node.boot, node.address, node.rack)
    axis = way / 2
    var beyond = copy mine.region.origin
    beyond[axis] += if way % 2 == 0 { mine.region.size[axis] } else { -1 }
    beyond[axis] = beyond[axis].floor_mod(@grid.extents[axis])
    expect contains(theirs.region, beyond)
  }
}

fn World.check_loads(self, mine: Assignment) {
  checkpoint = mine.restart else {
    expect mine.load.is_empty()
    return
  }

  for point in @grid.points() {
    needed = mine.load.filter(load => contains(load.needed, point))
    expect needed.size == if contains(mine.region, point) { 1 } else { 0 }
    for load in needed {
      piece = Piece { checkpoint, block: load.piece }
      expect @grid.piece_has(piece, point)
        and contains(load.holds, point)
        and not load.sources.is_empty()
      expect load.sources.all(
        source => @memories.has(source.node) and @disk(source.node).has(piece)
      )
    }
  }
}

fn play_all(grid: Grid, steps: [Step], gathers: Bool = false) -> (World, State) {
  var state = State {}, world = World { grid, gathers }
  setup = Setup {
    name: "quarks",
    grid: grid.extents,
    bytes_per_point: 1,
    nodes: 6,
    min_nodes: 2,
    gather_seconds: Int(gathers),
  }

  state.simulations.insert("s", Simulation { setup, key_hash: "hash" })
  for step in steps { world.play(edit state, step) }
  (world, state)
}

test "no history from a cold start breaks a rule" (grid: Grid, steps: List<Step>) {
  _ = play_all(grid, steps.first_items(40))
}

fn seven_check_in() -> List<Step> { List.filled_by(7, who => Step.check_in(who, false)) }

// Six members have saved a checkpoint, of which the spare has a copy.
fn warm_up() -> List<Step> { seven_check_in() + [:all_ack, :save(7, 6)] }

test "no history of a running simulation breaks a rule" (grid: Grid, steps: List<Step>) {
  set_time_limit(120s)
  _ = play_all(grid, warm_up() + steps.first_items(40))
}

// The Bool beside each step says whether any pause's time is up after it.
test "no history with pauses breaks a rule" (grid: Grid, is_warm: Bool, steps: List<(Step, Bool)>) {
  set_time_limit(120s)
  var history = seven_check_in()
  if is_warm { history += [:time_is_up, :all_ack, :save(7, 6)] }
  for (step, is_up) in steps.first_items(30) {
    history.push(step)
    if is_up { history.push(:time_is_up) }
  }

  _ = play_all(grid, history + [:time_is_up], gathers: true)
}

test "no history that continues an earlier job breaks a rule" (
  grid: Grid,
  first: (Who, Share, Bool),
  others: List<(Who, Share, Bool)>,
  steps: List<Step>,
) {
  set_time_limit(120s)
  disks = ([first] + others.first_items(4)).map(
    ((who, share, is_fine)) => Step.inherit(who, share, is_fine)
  )
  _ = play_all(grid, disks + seven_check_in() + steps.first_items(40))
}

test "an earlier job's checkpoint is used once it's whole, until the new run saves its own" {
  grid = each(Grid.all)
  var steps = seven_check_in()
  steps.insert(0, :inherit(0, :even, true))
  expect play_all(grid, steps).0.told.is_empty()
  steps += [:inherit(6, :odd, true)]
  expect play_all(grid, steps).0.told["0"].0.restart?.step == 700
  steps += [:all_ack, :save(7, 6), :drop(1)]
  expect play_all(grid, steps).0.told["0"].0.restart?.arrangement == 1
}

test "a member that checks in with the same boot ends its arrangement only if a detail differs" {
  changed = each(none, some(Detail.rack), some(Detail.address), some(Detail.memory))
  acks = each(Step.ack(0, false), Step.all_ack)
  (world, _) = play_all(:long_x, seven_check_in() + [acks, :check_in_again(0, changed, false)])
  expect world.told["0"].0.arrangement == if changed is none { 1 } else { 2 }
}

test "a replaced process can't acknowledge for its successor, or erase its pieces" {
  steps = warm_up() + [
    :check_in(0, false),
    :check_in(6, false),
    :ack_as_replaced(0),
    :erase_as_replaced(0),
    :erase_as_replaced(6),
  ]
  (mine, _) = play_all(:long_x, steps).0.told["0"]
  expect not mine.acknowledged and mine.restart?.arrangement == 1
}

test "a process whose boot was forgotten still can't displace its successor" {
  var (world, state) = play_all(:long_x, warm_up())
  state.boots.forget("s")
  world.play(edit state, :check_in(0, false))
  world.play(edit state, :check_in_late(0, 0))
}

type Turn = reboot | drop | late(Size)

test "however one node's processes come and go, none displaces a later one" (turns: List<Turn>) {
  set_time_limit(120s)
  steps = turns.first_items(12).map(turn => match turn {
    :reboot => Step.check_in(0, false)
    :drop => Step.drop(0)
    :late(process) => Step.check_in_late(0, process)
  })

  _ = play_all(:long_x, warm_up() + steps)
}

test "whichever arrangements ran, only what they could have saved is believed" (
  grid: Grid,
  does_run: [Bool; 3],
  lists: List<Hearsay>,
) {
  set_time_limit(120s)
  var steps = seven_check_in()
  for who, runs in does_run {
    if runs { steps.push(:all_ack) }
    steps.push(:drop(who))
  }

  _ = play_all(grid, steps + lists.first_items(8).map(hearsay => Step.list_hearsay(6, hearsay)))
}

test "a run that shrinks through every size goes on from its last checkpoint each time" {
  var steps = warm_up()
  for who in 0..5 { steps += [:drop(who), :all_ack, :save(7, 6)] }
  (world, state) = play_all(each(Grid.all), steps)
  members = world.members(state)
  expect members.size == 2 and members.all((_, (mine, _)) => mine.restart is not none)
  expect members.all((_, (_, is_running)) => is_running)
}

test "along each axis, some grid's members have different + and - neighbors" {
  axis = each(0..4)
  (world, state) = play_all(Grid.all[axis], warm_up())
  (mine, _) = world.members(state)["0"]
  expect mine.neighbors[2 * axis].node != mine.neighbors[2 * axis + 1].node
}
