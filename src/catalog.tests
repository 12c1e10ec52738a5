import ./checkpoints { Counter }
import ./coordinator
import ./invariants
import ./inventory { Inventory }
import ./lattice { Block }
import ./planner
import ./setup { Setup }
import ./state { Node, Simulation, State }

fn halves(arrangement: Counter, step: Counter) -> Checkpoint {
  Checkpoint { arrangement, step, shape: [1, 1, 1, 2] }
}

fn pieces_of(checkpoint: Checkpoint, blocks: [Block]) -> Set<Piece> {
  Set.of(blocks.map(block => Piece { checkpoint, block }))
}

fn Catalog.newest(self) -> Checkpoint? { @newest_checkpoint("s") }

test "two copies of one piece don't stand in for another" {
  var catalog = Catalog()
  for name in ["a", "b"] {
    catalog.report("s", name, pieces_of(halves(1, 10), [0]), "r1")
  }

  catalog.report("other", "c", pieces_of(halves(1, 10), [1]), "r1")
  expect catalog.newest() is none
  catalog.report("s", "c", pieces_of(halves(1, 10), [1]), "r1")
  catalog.forget_node("s", "a")
  expect catalog.newest() == halves(1, 10)
  catalog.forget_node("s", "b")
  expect catalog.newest() is none
}

test "pieces of one step from different arrangements don't mix" {
  var catalog = Catalog()
  catalog.report("s", "a", pieces_of(halves(1, 10), [0]), "r1")
  catalog.report("s", "b", pieces_of(halves(2, 10), [1]), "r1")
  expect catalog.newest() is none
}

test "what a later arrangement saved is newer than an abandoned later step" {
  var catalog = Catalog()
  for number, checkpoint in [halves(2, 60), halves(1, 100), halves(2, 55)] {
    catalog.report("s", "{number}", pieces_of(checkpoint, [0, 1]), "r1")
  }

  expect catalog.newest() == halves(2, 60)
}

test "a simulation's checkpoints are limited" {
  var catalog = Catalog()
  many = List.filled_by(1024, step => Piece { checkpoint: halves(1, step), block: 0 })
  catalog.report("s", "a", Set.of(many), "r1")
  expect catalog.report("s", "b", pieces_of(halves(2, 0), [0]), "r1") fails error.Error {
    status: 409,
    ..,
  }
}

type Few = Int where 0 <= it < 3

test "the tallies always match a recount" (reports: List<(Few, List<(Few, Bool)>)>) {
  var catalog = Catalog(), held = [Set<Piece>(), Set<Piece>(), Set<Piece>()]
  for (node, listed) in reports {
    held[node] = Set.of(listed.map(((step, is_second)) => {
      Piece { checkpoint: halves(1, step), block: if is_second { 1 } else { 0 } }
    }))

    catalog.report("s", "{node}", held[node], "r1")
    everything = held[0].union(held[1]).union(held[2])
    recount = List.filled_by(3, step => Tally {
      checkpoint: halves(1, step),
      surviving: everything.count(piece => piece.checkpoint.step == step),
    })

    expect catalog.survey("s") == recount.filter(tally => tally.surviving > 0)
  }
}

test "a lost tally doesn't hide a checkpoint from the check on each change" {
  var before = State {}
  setup = Setup { name: "quarks", grid: [1, 1, 1, 2], bytes_per_point: 1, nodes: 1 }
  before.simulations.insert("s", Simulation { setup, key_hash: "hash" })
  node = Node { boot: "first", rack: "a", address: "a:7000", memory: 2 }
  pieces = pieces_of(halves(0, 10), [0, 1]).union(pieces_of(halves(0, 20), [0, 1]))
  coordinator.check_in(edit before, "s", "a", node, Inventory { pieces })

  is_lost = each(false, true)
  if is_lost { before.catalog.tallies.remove(("s", halves(0, 20).key())) }
  var after = copy before
  planner.rearrange(edit after, "s", may_start_over: false)
  expect after.arrangement("s")?.restart == halves(0, if is_lost { 10 } else { 20 })
  expect invariants.restarts_are_newest(before, after) == not is_lost
}
