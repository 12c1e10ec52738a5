// The routes that nodes call.
import error
import json { Json }
import url
import server/http { Request, Response }
import server/verbs { Verbs }
import ./access { KeyHolder, Participant }
import ./checkpoints { Checkpoint, Counter, Piece }
import ./coordinator
import ./copying { Instructions }
import ./heartbeats { Boot, Heard }
import ./inventory { BadCheckpoint, Inventory }
import ./lattice { Block, Extents }
import ./setup { Label, PositiveBytes }
import ./state { CheckpointLimit, database, Node, State }

// The writes that reply with orders don't store them for an idempotency key, since they could be
// out of date when they're repeated. Each can safely be sent twice in a row. They note that their
// sender is alive as they start, and again in `answer`, since a change may be slow or refused.
pub fn add_routes(edit router: http.Router<Text>) {
  // A file server may list every piece of several checkpoints.
  router.with(http.Options { max_body: 1 << 20 }, group => {
    group.write("PUT /simulations/:id/nodes/:name", check_in)
    group.write("PUT /simulations/:id/nodes/:name/checkpoints", report)
  })

  router.write("POST /simulations/:id/nodes/:name/ack", acknowledge)
  router.write("DELETE /simulations/:id/nodes/:name", dismiss)
  router.read("POST /simulations/:id/nodes/:name/heartbeat", heartbeat)
  router.read("GET /simulations/:id/nodes/:name", show)
}

fn show(_: Participant, request: Request, id: Str, name: Label) -> Instructions {
  database.read(request, state => copying.instructions(state, id, name))
}

// Returns the orders for a process that has just called, and notes that it's alive.
fn answer(request: Request, id: Str, name: Str, boot: Str) -> Instructions {
  told = database.read(request, state => {
    state.require_boot(id, name, boot)
    copying.instructions(state, id, name)
  })

  Heard.record(Boot { id, name, boot })
  told
}

data Heartbeat is Json { boot: Label }

fn heartbeat(
  _: KeyHolder,
  request: Request,
  id: Str,
  name: Label,
  body: Heartbeat,
) -> Instructions {
  answer(request, id, name, body.boot)
}

// The pieces that a node holds of one checkpoint.
data Saved { arrangement: Counter, step: Counter, shape: Extents, pieces: List<Block> }
  where pieces.all(block => block < lattice.volume(shape)),
    "lists a piece that its shape doesn't have"

fn inventory_of(listed: [Saved], sequence: Counter?) -> Inventory {
  var held = Inventory { sequence }
  for saved in listed {
    checkpoint = Checkpoint { arrangement: saved.arrangement, step: saved.step, shape: saved.shape }
    if saved.pieces.is_empty() { held.empty.push(checkpoint) }
    for block in saved.pieces { held.pieces.add(Piece { checkpoint, block }) }
  }

  held
}

// Saves what `accept` does with a list. If that fails with a `BadCheckpoint`, this saves only the
// numbers that the list named, and in the same change, so that no arrangement can take one first.
inline fn save_list(
  caller: KeyHolder,
  id: Str,
  held: Inventory,
  accept: pure fn(edit State) fails error.Error | BadCheckpoint,
) {
  refusal: error.Error? = database.change(caller.by, (state, tx) => {
    was = copy state
    accept(edit state) catch BadCheckpoint(bad) {
      state = was
      tx.allow_when_full()
      inventory.reserve_numbers(edit state, id, held)
      return some(bad.refusal())
    }

    none
  })

  if refusal is some(e) { fail e }
}

data CheckIn is Json {
  boot: Label,
  rack: Label,
  address: Label,
  memory: PositiveBytes,
  max_checkpoints: CheckpointLimit?,
  checkpoints: List<Saved> = [],
  sequence: Counter?,
}

fn check_in(
  caller: KeyHolder,
  request: Request,
  id: Str,
  name: Label,
  body: CheckIn,
) -> Instructions {
  Heard.record(Boot { id, name, boot: body.boot })
  node = Node {
    boot: body.boot,
    rack: body.rack,
    address: body.address,
    memory: body.memory,
    max_checkpoints: body.max_checkpoints,
  }

  held = inventory_of(body.checkpoints, body.sequence)
  save_list(caller, id, held, state => coordinator.check_in(edit state, id, name, node, held))
  answer(request, id, name, body.boot)
}

data Report is Json { boot: Label, checkpoints: List<Saved>, sequence: Counter? }

fn report(caller: KeyHolder, request: Request, id: Str, name: Label, body: Report) -> Instructions {
  Heard.record(Boot { id, name, boot: body.boot })
  held = inventory_of(body.checkpoints, body.sequence)
  save_list(caller, id, held, state => coordinator.report(edit state, id, name, body.boot, held))
  answer(request, id, name, body.boot)
}

data Ack is Json { boot: Label, arrangement: Int }

fn acknowledge(
  caller: KeyHolder,
  request: Request,
  id: Str,
  name: Label,
  body: Ack,
) -> Instructions {
  // The node, the process and the arrangement are the ones that the request names.
  claim before coordinator.acknowledge(_, simulation, sender, boot, number) {
    simulation == id and sender == name and boot == body.boot and number == body.arrangement
  }

  Heard.record(Boot { id, name, boot: body.boot })
  database.change(caller.by, (state, _) => {
    coordinator.acknowledge(edit state, id, name, body.boot, body.arrangement)
  })

  answer(request, id, name, body.boot)
}

// An empty boot is refused, since reading it as none would drop whichever process has the name.
data Departure { boot: Label? }
Departure is http.Query { null_is_none = false }

// A node leaves, or a neighbor or an operator reports that it has failed.
fn dismiss(
  caller: Participant,
  request: Request,
  id: Str,
  name: Label,
  query: Departure,
) -> Response {
  // The node and the process are the ones that the request names.
  claim before coordinator.dismiss(_, simulation, node, boot) {
    simulation == id and node == name and boot == query.boot
  }

  // Anything else may be a misplaced boot, and to ignore that would drop whoever has the name.
  (_, sent) = request.target().cut('?')
  if request.has_body() or url.parse_query(sent else "").any(each => each.name != "boot") {
    fail error.bad_request("A node's DELETE takes no body, and no parameter but boot.")
  }

  database.write(request, caller.by, (state, _) => {
    coordinator.dismiss(edit state, id, name, query.boot)
    http.empty(204)
  })
}
