// The routes by which operators manage simulations.
import codec
import json { Json }
import server/auth
import server/http { Request, Response }
import server/verbs { Verbs }
import ./access { Operator, Participant }
import ./coordinator
import ./planner
import ./setup { Setup }
import ./state { database, Simulation }
import ./status { Status, Summary }

pub fn add_routes(edit router: http.Router<Text>) {
  router.write("POST /simulations", create)
  router.read("GET /simulations", list)
  router.read("GET /simulations/:id", show)
  router.write("POST /simulations/:id/arrange", arrange)
  router.write("DELETE /simulations/:id", remove)
}

fn create(caller: Operator, request: Request, wanted: Setup) -> Response {
  key = auth.new_token()
  database.write(request, caller, (state, tx) => {
    id = tx.new_id()
    state.simulations.insert(id, Simulation { setup: wanted, key_hash: codec.hex(key.hash) })
    http.json(201, json.object().put("id", id).finish()).with_token("node_key", key)
  })
}

data Cursor is http.Query { from: Text = "" }
data Listing is Json { simulations: List<Summary>, next: Text? }

fn list(_: Operator, request: Request, cursor: Cursor) -> Listing {
  database.read(request, state => {
    page = state.simulations.all()
      .page(cursor.from, 100, (id, simulation) => some(status.summary(id, simulation)))
    Listing { simulations: page.items, next: page.next }
  })
}

fn show(_: Participant, request: Request, id: Str) -> Status {
  database.read(request, state => status.of(state, id))
}

data Arrange is Json { may_start_over: Bool = false }

fn arrange(caller: Operator, request: Request, id: Str, body: Arrange) -> Response {
  // Saved work is only given up if the request says that it may be.
  claim before planner.rearrange(_, simulation, may_start_over) {
    simulation == id and may_start_over == body.may_start_over
  }

  database.write(request, caller, (state, _) => {
    planner.rearrange(edit state, id, body.may_start_over)
    http.json(200, json.object().put("arrangement", state.simulation(id).last_number).finish())
  })
}

fn remove(caller: Operator, request: Request, id: Str) -> Response {
  database.write(request, caller, (state, _) => {
    coordinator.remove_simulation(edit state, id)
    http.empty(204)
  })
}
