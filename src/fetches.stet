// Chooses which nodes fetch each piece of the newest whole checkpoint. The choice is saved, so that
// it stands while a copy is being made, and a change only looks again at the pieces that it
// affects.
import sorted { SortedSet }
import ./checkpoints { Checkpoint, Piece }
import ./lattice { Block, volume }
import ./safety { Group, Spread }
import ./state { State }

// `was` is the state before a change to the nodes in `names`, which affected the holders of
// `changed`.
pub fn revise(edit state: State, was: State, id: Str, names: [Text], changed: Set<Piece>) {
  claim identical(state, State { ..old state, fetches: state.fetches })

  newest = state.catalog.newest_checkpoint(id)
  is_new = newest != was.catalog.newest_checkpoint(id)
  if is_new { _ = state.fetches.remove_range(:under(id)) }
  checkpoint = newest else return

  target = Target { id, checkpoint, goal: reachable_goal(state, id) }
  if is_new or target.goal != reachable_goal(was, id) {
    target.fill(edit state, target.all_blocks())
  } else {
    held = changed.filter(piece => piece.checkpoint == checkpoint).map(piece => piece.block)
    fetched = names.flat_map(name => state.to_fetch(id, name))
    target.fill(edit state, Set.of(held + fetched).keys())
  }

  // A fetch that's still needed can only move when a node comes, goes or changes racks.
  moved = names.filter(name => was.rack_of(id, name) != state.rack_of(id, name))
  if not is_new and not moved.is_empty() { target.share_out(edit state, moved) }
}

// With fewer than `copies` nodes, the best that can be done is for all to hold each piece.
fn reachable_goal(state: State, id: Str) -> Spread {
  goal = safety.goal(state, id)
  Spread { ..goal, holders: min(goal.holders, state.nodes.count_under(id)) }
}

// A simulation's checkpoint to copy, and how widely.
type Target { id: Text, checkpoint: Checkpoint, goal: Spread }

fn Target.all_blocks(self) -> List<Block> {
  List<Block>.filled_by(volume(@checkpoint.shape), block => block)
}

// Leaves each of these pieces with just the fetches that it needs, keeping those that it can.
fn Target.fill(self, edit state: State, blocks: [Block]) {
  var lapsed = Map<Text, Set<Block>>(), short = List<(Block, Team)>()
  for block in blocks {
    var team = @holders(state, block)
    for name in state.fetchers(@id, block) {
      if state.rack_of(@id, name) is some(rack) and team.needs(name, rack) {
        team.group.add(name, rack)
      } else {
        lapsed.get_or_insert(name, Set()).add(block)
      }
    }

    if team.is_short() { short.push((block, team)) }
  }

  for name, lost in lapsed { withdraw(edit state, @id, name, lost) }
  if short.is_empty() { return }  // This is the usual case, and a Queue has to read every node.

  var queue = Queue(state, @id), given = Map<Text, List<Block>>()
  for edit (block, team) in short {
    while team.is_short() {
      given.get_or_insert(queue.recruit(edit team), []).push(block)
    }
  }

  for name, added in given { give(edit state, @id, name, added) }
}

// Relieves the nodes that have more than `copies` to fetch, such as the first to arrive from a
// rack.
fn Target.share_out(self, edit state: State, moved: [Text]) {
  for name in moved {
    if state.rack_of(@id, name) is some(rack) { @hand_over(edit state, name, rack) }
  }

  // With equal racks and a node for each piece, a fresh start gives nobody more than `copies`,
  // however uneven the past has left them. It interrupts copies in progress, so it's a last resort.
  if volume(@checkpoint.shape) <= state.nodes.count_under(@id)
      and not overloaded(state, @id).is_empty()
      and has_equal_racks(state, @id) {
    _ = state.fetches.remove_range(:under(@id))
    @fill(edit state, @all_blocks())
  }
}

// The nodes with more than `copies` to fetch, and their pieces, busiest first.
fn overloaded(state: State, id: Str) -> List<(Text, List<Block>)> {
  rows = state.fetches.all_by(it => it.load).under(id).after((id, state.copies(id))).reversed()
  rows.to_list().map(((key, blocks)) => (copy key.1, copy blocks))
}

fn has_equal_racks(state: State, id: Str) -> Bool {
  racks = all_racks(state, id)
  racks.all(rack => rack.names.size == racks[0].names.size)
}

// Gives a newcomer the ends of the longest lists, until its own is as long.
fn Target.hand_over(self, edit state: State, newcomer: Str, rack: Str) {
  busy = overloaded(state, @id)
  (_, longest) = busy.first() else return
  var mine = Set.of(state.to_fetch(@id, newcomer)), taken = Map<Text, Set<Block>>()
  for at in reverse state.copies(@id)..longest.size {
    for (name, blocks) in busy {
      if blocks.size <= at or mine.size >= at { break }
      block = blocks[at]
      if not mine.has(block) and @team_without(state, block, name).needs(newcomer, rack) {
        mine.add(block)
        taken.get_or_insert(name, Set()).add(block)
      }
    }
  }

  for name, blocks in taken { withdraw(edit state, @id, name, blocks) }
  if not taken.is_empty() { state.fetches.put((@id, newcomer), mine.keys().sorted()) }
}

fn give(edit state: State, id: Str, name: Str, blocks: [Block]) {
  state.fetches.put((id, name), (state.to_fetch(id, name) + blocks).sorted())
}

fn withdraw(edit state: State, id: Str, name: Str, blocks: Set<Block>) {
  left = state.to_fetch(id, name).filter(block => not blocks.has(block))
  if left.is_empty() {
    state.fetches.remove((id, name))
  } else {
    state.fetches.put((id, name), left)
  }
}

// The nodes that hold one piece or are to fetch it. It may leave out holders beyond the goal.
type Team { goal: Spread, group: Group }

fn Target.holders(self, state: State, block: Block) -> Team {
  piece = Piece { checkpoint: @checkpoint, block }
  Team { goal: @goal, group: safety.holders(state, @id, piece, enough: @goal) }
}

fn Target.team_without(self, state: State, block: Block, fetcher: Str) -> Team {
  var team = @holders(state, block)
  for name in state.fetchers(@id, block) {
    if name == fetcher { continue }
    team.group.add(name, state.rack_of(@id, name) else panic("every fetcher is checked in"))
  }

  team
}

fn Team.is_short(self) -> Bool { not @group.spread().reaches(@goal) }

// Whether one more node from this rack would leave one fewer to find.
fn Team.needs_rack(self, rack: Str) -> Bool {
  nodes_short = @goal.holders - @group.names.size
  racks_short = max(@goal.racks - @group.racks.size, 0)
  nodes_short > racks_short or (racks_short > 0 and not @group.racks.has(rack))
}

fn Team.needs(self, name: Str, rack: Str) -> Bool {
  @needs_rack(rack) and not @group.names.has(name)
}

type Rack { label: Text, names: List<Text> }

fn all_racks(state: State, id: Str) -> List<Rack> {
  var by_rack = Map<Text, List<Text>>()
  for row in state.nodes.all().under(id) {
    by_rack.get_or_insert(row.value().rack, []).push(row.key().1)
  }

  by_rack.map((label, names) => Rack { label, names })
}

// Every node, from the one with the least to fetch. An entry in `line` is that number, and the
// node's positions in `racks` and in its rack, so that a search can pass over a whole rack at once.
type Queue { racks: List<Rack>, line: SortedSet<(Int, Int, Int)> }

fn Queue.new(state: State, id: Str) -> Queue {
  racks = all_racks(state, id)
  var loads = Map<Text, Int>()
  for row in state.fetches.all().under(id) { loads[row.key().1] = row.value().size }

  var line = SortedSet<(Int, Int, Int)>()
  for number, rack in racks {
    for at, name in rack.names { _ = line.add((loads.get(name) else 0, number, at)) }
  }

  Queue { racks, line }
}

// Adds the first node in line that the team needs, and returns its name.
fn Queue.recruit(edit self, edit team: Team) -> Text {
  var from = (0, 0, 0)
  loop {
    (load, number, at) =
      copy @line.iter().at_least(from).first() else panic("the goal is reachable")
    (rack, name) = (@racks[number].label, @racks[number].names[at])
    if team.needs(name, rack) {
      team.group.add(name, rack)
      _ = @line.remove((load, number, at))
      _ = @line.add((load + 1, number, at))
      return name
    }

    from = if team.needs_rack(rack) { (load, number, at + 1) } else { (load, number + 1, 0) }
  }
}
