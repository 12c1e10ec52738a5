// Gives compute nodes their block of a four-dimensional simulation and their neighbors, and
// rebuilds the arrangement when members drop out. NOTES.md lists the rules that must always hold.
import cores
import settings
import system
import server/config
import server/http
import server/saved_state
import ./access
import ./arrangement { Arrangement }
import ./coordinator
import ./heartbeats { Heard, Inbox }
import ./node_routes
import ./operator_routes
import ./pauses
import ./planner
import ./state { database }
import ./upgrade

// A block is only ever marked as acknowledged by a node's request to acknowledge.
claim never uses Arrangement.acknowledge except [coordinator.acknowledge]
claim never uses coordinator.acknowledge except [node_routes.acknowledge]

// A request can only drop a node by way of the check on its boot.
claim never uses coordinator.drop_out except [coordinator.dismiss, heartbeats.watch]

// No request ends a pause by passing for its timer.
claim never uses planner.end_pause except [pauses.watch]

// These are the two changes that can give up saved work, and only operators' routes make them.
claim never uses planner.rearrange except [operator_routes.arrange]
claim never uses coordinator.remove_simulation except [operator_routes.remove]

fn add_routes(edit router: http.Router<Text>) {
  operator_routes.add_routes(edit router)
  node_routes.add_routes(edit router)
  router.background(heartbeats.watch)
  router.background(pauses.watch)
  router.health("/healthz", () => true)
}

fn main() {
  system.private_file_modes()
  host = settings.host("HOST") else "127.0.0.1"
  port = settings.port("PORT") else 8080
  operators = config.tokens_from_env("OPERATOR_TOKENS")

  // Losing a file server or every node at once can edit all of a simulation's pieces in one change,
  // which takes a second or so at the limits, and hundreds of MB if names are long. Stopping it
  // would leave dead nodes in the arrangement.
  http_config = http.Config {
    max_body: 65_536,
    staff_role: access.operator_role,
    cpu: 10s,
    memory: 1 << 30,
    max_background_slice: 30s,
  }

  // Check the settings first, since opening the data may upgrade it, and that can't be undone.
  http_config.validate(host)
  with saved_state.Store = database.open(), Heard = Inbox {} {
    upgrade.run()
    cores.each(config.core_count(port), _ => {
      http.serve(
        host,
        port,
        http_config,
        request => access.sign_in(operators, request),
        http.coded_errors,
        add_routes,
        store: database.upkeep(),
      )
    })
  }
}
