// The routes by which operators manage simulations.
import codec
import json
import server/auth
import server/http { Request, Response }
import server/verbs { Verbs }
import ./access { Operator }
import ./setup { Setup }
import ./state { database, Simulation }

pub fn add_routes(edit router: http.Router<Text>) { router.write("POST /simulations", create) }

fn create(caller: Operator, request: Request, wanted: Setup) -> Response {
  key = auth.new_token()
  database.write(request, caller, (state, tx) => {
    id = tx.new_id()
    state.simulations.insert(id, Simulation { setup: wanted, key_hash: codec.hex(key.hash) })
    http.json(201, json.object().put("id", id).finish()).with_token("node_key", key)
  })
}
