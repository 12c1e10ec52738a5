// Who may call what, and what each caller can learn.
import codec
import sha256
import server/access_test { Customer }
import server/request_search
import server/scenarios { anonymous, stored_rows }
import server/two_worlds
import ../main { with_server }
import ./helpers {
  create, default_timeout, Job, job_of, long_grid, operator, Options, post_simulation, saved,
}

with scenarios

// A simulation whose two members are running, and have saved a checkpoint.
fn set_up_customer(name: Str) -> Customer {
  job = create(Options { name, grid: long_grid, min_nodes: 1 })
  names = ["{name}-1", "{name}-2", "{name}-3"]
  for node in names { expect job.check_in(node).status() == 200 }
  job.run_with([names[0], names[1]], 1)
  expect job.report(names[0], [saved(1, 10, [0, 1])]).status() == 200
  expect job.heartbeat(names[0]).status() == 200
  Customer {
    people: [job.client],
    staff: [operator()],
    staff_only: [
      "GET POST /simulations",
      "POST /simulations/:id/arrange",
      "DELETE /simulations/:id",
    ],
  }
}

test "only an operator can create a simulation" {
  with_server(() => {
    expect post_simulation(Options {}, anonymous()).status() == 401
    expect post_simulation(Options {}, operator()).status() == 201
    expect post_simulation(Options {}, create().client).status() == 403
  })
}

test "anyone can ask whether the service is healthy" {
  with_server(() => { expect anonymous().get("/healthz").status() == 200 })
}

test "a key only works for its own simulation, and an operator can't speak for a node" {
  with_server(() => {
    (job, other) = (create(Options { nodes: 4 }), create(Options { nodes: 4 }))
    _ = job.check_in("a1")
    intruder = Job { ..job, client: other.client }
    expect intruder.check_in("a2").status() == 403 and intruder.orders("a1").status() == 403

    watcher = Job { ..job, client: operator() }
    expect watcher.check_in("a2").status() == 403 and watcher.orders("a1").status() == 200

    stranger = Job { ..job, client: anonymous().with_header("authorization", "Bearer a-guess") }
    expect stranger.check_in("a2").status() == 401 and stranger.orders("a1").status() == 401
  })
}

test "a key is shown once, and its hash never is" {
  with_server(() => {
    made = post_simulation(Options { nodes: 1, copies: each(none, some(2)) })
    key = made.text_at("node_key")
    hash = codec.hex(sha256.sha256(key))
    job = job_of(made)
    expect stored_rows("simulations")[0].value.contains(hash)
    expect stored_rows().all(row => not row.value.contains(key))
    replies = [
      job.check_in("a1"),
      job.ack("a1", 2),
      job.ack("a1", 1),
      job.heartbeat("a1", boot: "old"),
      job.orders("a2"),
      job.arrange(),
      job.check_in("b1", listed: [saved(0, 10, [0, 1])]),
      job.heartbeat("a1"),
      job.client.get(job.path),
      job.show(),
      operator().get("/simulations"),
      create(Options { nodes: 1 }).client.get(job.path),
    ]
    expect replies.all(reply => not reply.contains(key) and not reply.contains(hash))
  })
}

test "each route keeps simulations apart" {
  set_time_limit(5m)
  access_test.run(with_server, set_up_customer)
}

test "one simulation's nodes can't tell what another's have done" {
  set_time_limit(5m)
  two_worlds.run(with_server, worlds => {
    (job, other) = (create(default_timeout), create(Options { ..default_timeout, nodes: 1 }))
    job.check_in_all(["a1"])
    other.check_in_all(["a1"])
    _ = worlds.secretly(owner: job.client, outsiders: [other.client, anonymous()], () => {
      job.check_in_all(["a2"])
      job.report("a1", [saved(0, 10, [0, 1])])
    })

    worlds.also_get(["{job.path}/nodes/a2", "{other.path}/nodes/a2"])
  })
}

test "no request breaks a rule, or gets a 500" (seed: request_search.Seed) {
  set_time_limit(5m)
  request_search.run(with_server, seed, set_up_customer)
}
