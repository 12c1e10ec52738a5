// What the scenes in this folder share. A scene runs the real server on a simulated network, disk
// and clock, and each file has those of one subject.
import json
import server/scenarios { Reply, TestClient, as_user, kill, start }
import ../main { operator_token }

pub fn crash_and_restart() {
  kill()
  start([])
}

pub fn operator() -> TestClient {
  as_user("olga").with_header("authorization", "Bearer {operator_token}")
}

// ## Making a simulation

// What an operator asks for in a new simulation. A field that's none isn't sent, so the service's
// own default applies. Each point takes a byte.
pub data Options {
  name: Text = "quarks",
  grid: List<Int> = [4, 4, 4, 4],
  nodes: Int = 2,
  min_nodes: Int? = none,
  timeout_seconds: Int? = 86_400,  // so that nodes needn't send heartbeats, even through a fault
  gather_seconds: Int? = none,
  copies: Int? = none,
  keep: Int? = none,
}

// This has 2,048 points, and is best cut along t alone.
pub const long_grid: List<Int> = [4, 4, 4, 32]

// The service's own timeout is 30 s.
pub const default_timeout = Options { timeout_seconds: none }

pub const one_copy = Options { copies: 1, keep: 2 }
pub const two_copies = Options { copies: 2, keep: 1 }

fn Options.body(self) -> Text {
  required = json.object()
    .put("name", @name)
    .put("grid", @grid)
    .put("bytes_per_point", 1)
    .put("nodes", @nodes)
  finish_with(required, [
    ("min_nodes", @min_nodes),
    ("timeout_seconds", @timeout_seconds),
    ("gather_seconds", @gather_seconds),
    ("copies", @copies),
    ("keep", @keep),
  ])
}

// Ends a request's body with those of these fields that aren't none.
fn finish_with(take body: json.Writer, optional: [(Str, Int?)]) -> Text {
  for (name, value) in optional {
    if value is some(number) { body = body.put(name, number) }
  }

  body.finish()
}

pub fn post_simulation(options: Options, client: TestClient = operator()) -> Reply {
  client.post("/simulations", options.body())
}

// A simulation, as the nodes that have its key see it.
pub data Job { path: Text, client: TestClient }

pub fn create(options: Options = Options {}) -> Job { job_of(post_simulation(options)) }

pub fn job_of(reply: Reply) -> Job { job_with(reply.text_at("id"), reply.text_at("node_key")) }

pub fn job_with(id: Str, key: Str) -> Job {
  Job {
    path: "/simulations/{id}",
    client: as_user("nodes of {id}").with_header("authorization", "Bearer {key}"),
  }
}

// A new simulation whose `members` are running arrangement 1. Two members get the shape
// [1, 1, 1, 2], and the first has block 0. The first checks in with `limit_of_first`, if any.
pub fn running_job(
  members: [Str],
  options: Options = Options {},
  spares: [Str] = [],
  limit_of_first: Int? = none,
) -> Job {
  job = create(Options { ..options, nodes: members.size })
  expect_ok(job.check_in(members[0], limit: limit_of_first))
  job.check_in_all(members[1..])
  job.check_in_all(spares)
  if (options.gather_seconds else 0) > 0 { expect_ok(job.arrange()) }
  job.run_with(members, 1)
  job
}

// ## Requests, which return the reply

// Unless it's given, a node's rack is the first letter of its name. `raw` has further fields, whose
// values are JSON.
pub fn Job.check_in(
  self,
  name: Str,
  memory: Int = 2048,
  boot: Str = "first",
  listed: [Text] = [],
  sequence: Int? = none,
  rack: Str? = none,
  limit: Int? = none,
  raw: [(Str, Str)] = [],
) -> Reply {
  var body = json.object()
    .put("boot", boot)
    .put("rack", rack else name[..1])
    .put("address", "{name}:7000")
    .put("memory", memory)
  if not listed.is_empty() { body = body.raw_list("checkpoints", listed) }
  for (field, value) in raw { body = body.raw(field, value) }
  @client.put("{@path}/nodes/{name}", finish_with(body, [
    ("sequence", sequence),
    ("max_checkpoints", limit),
  ]))
}

pub fn Job.heartbeat(self, name: Str, boot: Str = "first") -> Reply {
  @client.post("{@path}/nodes/{name}/heartbeat", json.object().put("boot", boot).finish())
}

pub fn Job.ack(self, name: Str, arrangement: Int, boot: Str = "first") -> Reply {
  body = json.object().put("boot", boot).put("arrangement", arrangement)
  @client.post("{@path}/nodes/{name}/ack", body.finish())
}

pub fn Job.report(
  self,
  name: Str,
  listed: [Text],
  boot: Str = "first",
  sequence: Int? = none,
) -> Reply {
  body = json.object().put("boot", boot).raw_list("checkpoints", listed)
  @client.put("{@path}/nodes/{name}/checkpoints", finish_with(body, [("sequence", sequence)]))
}

pub fn Job.orders(self, name: Str) -> Reply { @client.get("{@path}/nodes/{name}") }

pub fn Job.delete(self, name: Str, boot: Str? = none) -> Reply {
  query = if boot is some(named) { "?boot={named.percent_encode()}" } else { "" }
  @client.delete("{@path}/nodes/{name}{query}")
}

pub fn Job.arrange(self, may_start_over: Bool = false) -> Reply {
  operator().post("{@path}/arrange", json.object().put("may_start_over", may_start_over).finish())
}

// The simulation's status, as an operator sees it.
pub fn Job.show(self) -> Reply { operator().get(@path) }

// ## Steps that have to succeed

pub fn expect_ok(reply: Reply) { expect reply.status() == 200 }

pub fn Job.check_in_all(self, names: [Str]) {
  for name in names { expect_ok(@check_in(name)) }
}

// Each of these nodes sends the same list.
pub fn Job.report_all(self, names: [Str], listed: [Text]) {
  for name in names { expect_ok(@report(name, listed)) }
}

// Each member acknowledges the arrangement, which then has to be running.
pub fn Job.run_with(self, members: [Str], arrangement: Int) {
  for name in members { expect_ok(@ack(name, arrangement)) }
  expect @orders(members[0]).text_at("order") == "run"
}

pub fn Job.drop(self, name: Str) { expect @delete(name).status() == 204 }

// ## Checkpoints, as JSON

const halves: List<Int> = [1, 1, 1, 2]

// An entry in a node's list, which has some pieces of one checkpoint.
pub fn saved(arrangement: Int, step: Int, pieces: [Int], shape: [Int] = halves) -> Text {
  checkpoint_fields(arrangement, step, shape).put("pieces", pieces).finish()
}

// A list with all of each of these steps of arrangement 1.
pub fn whole_steps(steps: [Int]) -> List<Text> { steps.map(step => saved(1, step, [0, 1])) }

// A checkpoint, as a reply shows it.
pub fn checkpoint_json(arrangement: Int, step: Int, shape: [Int] = halves) -> Text {
  checkpoint_fields(arrangement, step, shape).finish()
}

fn checkpoint_fields(arrangement: Int, step: Int, shape: [Int]) -> json.Writer {
  json.object().put("arrangement", arrangement).put("step", step).put("shape", shape)
}

// ## Reading replies

// The status and the error's code, as in "409 stale".
pub fn refusal(reply: Reply) -> Text { "{reply.status()} {reply.text_at("error")}" }

pub fn runs_first_arrangement(orders: Reply) -> Bool {
  orders.text_at("order") == "run" and orders.int_at("arrangement") == 1
}

// Why the status says that it's waiting, or else that it's loading or running.
pub fn Job.stage(self) -> Text {
  shown = @show()
  status = shown.text_at("simulation.status")
  if status == "waiting" { shown.text_at("simulation.reason") } else { status }
}

// The names of the sources of one entry in a node's orders, such as "load.0".
pub fn sources(orders: Reply, entry: Str) -> List<Text> {
  path = "{entry}.sources"
  List.filled_by(orders.int_at("{path}.size"), n => orders.text_at("{path}.{n}.node"))
}

pub fn Job.copies_and_keep(self) -> (Int, Int) {
  shown = @show()
  (shown.int_at("simulation.setup.copies"), shown.int_at("simulation.setup.keep"))
}

// The newest checkpoint's `holders`, `racks` and `safe`.
pub fn Job.coverage(self) -> Text {
  shown = @show()
  ["holders", "racks", "safe"].map(field => shown.json_at("checkpoints.0.{field}")).join(" ")
}

pub fn Job.fetching(self) -> Text { @show().json_at("fetching") }

// The step, the piece and the sources of each fetch.
pub fn Job.fetches(self, name: Str) -> List<Text> {
  orders = @orders(name)
  List.filled_by(orders.int_at("fetch.size"), n => {
    (step, piece) = (orders.int_at("fetch.{n}.checkpoint.step"), orders.int_at("fetch.{n}.piece"))
    names = sources(orders, "fetch.{n}")
    "{step}/{piece} from {names.join(" ")}"
  })
}

// The steps that a node is told to discard.
pub fn Job.discards(self, name: Str) -> List<Int> { steps_to_discard(@orders(name)) }

pub fn steps_to_discard(orders: Reply) -> List<Int> {
  List.filled_by(orders.int_at("discard.size"), n => orders.int_at("discard.{n}.step"))
}
