// Which checkpoint a new arrangement restarts from, and where its members get the pieces.
import tasks
import server/scenarios
import ../main { with_server }
import ./helpers { create, long_grid, operator, Options, running_job, saved, sources }

with scenarios

// ## The choice of checkpoint

test "a restart passes over a newer checkpoint that has lost a piece" {
  with_server(() => {
    job = running_job(["a1", "a2"], spares: ["b1"])
    _ = job.report("a1", [saved(1, 10, [0, 1]), saved(1, 20, [0, 1]), saved(1, 30, [0])])
    expect job.report("a2", [saved(1, 30, [1])]).text_at("order") == "run"
    job.drop("a2")
    expect job.orders("b1").json_at("restart") == `{"arrangement":1,"step":20,"shape":[1,1,1,2]}`
  })
}

test "a piece that turns up or is lost before the start changes the checkpoint" {
  with_server(() => {
    job = running_job(["a1", "a2"], spares: ["b1"])
    _ = job.report("a1", [saved(1, 10, [0, 1]), saved(1, 20, [0])])
    job.drop("a2")
    _ = job.ack("a1", 2)
    expect job.report("b1", [saved(1, 20, [1])]).int_at("restart.step") == 20
    expect job.ack("b1", 2).text_at("error") == "not_current"
    expect job.report("b1", []).int_at("restart.step") == 10
  })
}

test "a failure before the first whole checkpoint starts again from the beginning" {
  with_server(() => {
    job = running_job(["a1", "a2"], spares: ["b1"])
    _ = job.report("a1", [saved(1, 10, [0])])
    job.drop("a2")
    expect job.orders("a1").json_at("restart") == "null"
  })
}

test "a new simulation waits for all of an earlier job's checkpoint" {
  with_server(() => {
    job = create()
    job.check_in_all(["a1"])
    _ = job.report("a1", [saved(0, 500, [0, 1, 2], [1, 1, 1, 4])])
    expect job.check_in("a2").text_at("reason") == "no_checkpoint"
    expect job.report("a2", [saved(0, 500, [3], [1, 1, 1, 4])]).int_at("restart.step") == 500
  })
}

// ## Saved work that has been lost

test "with its saved work lost, a simulation waits for the holder to come back" {
  with_server(() => {
    job = running_job(["a1", "a2"], spares: ["b1"])
    _ = job.report("a1", [saved(1, 10, [0])])
    _ = job.report("a2", [saved(1, 10, [1])])
    job.drop("a2")
    expect job.orders("a1").text_at("reason") == "no_checkpoint"
    told = job.check_in("a2", boot: "second", listed: [saved(1, 10, [1])])
    expect told.int_at("restart.step") == 10
  })
}

test "only an operator's word gives up lost work" {
  with_server(() => {
    job = running_job(["a1", "a2"], spares: ["b1"])
    _ = job.report("b1", [saved(1, 10, [0, 1])])
    job.drop("b1")
    expect job.arrange().text_at("error") == "no_checkpoint"
    expect operator().post("{job.path}/arrange", "\{}").text_at("error") == "no_checkpoint"
    expect job.client.post("{job.path}/arrange", `{"may_start_over":true}`).status() == 403
    expect job.orders("a1").text_at("order") == "run"
    job.drop("a2")
    expect job.orders("a1").text_at("reason") == "no_checkpoint"
    expect job.arrange(may_start_over: true).int_at("arrangement") == 2
    expect job.orders("a1").json_at("restart") == "null"
    job.run_with(["a1"], 2)
  })
}

test "a holder that returns as an operator starts over has its work used, whichever comes first" {
  with_server(() => {
    job = running_job(["a1", "a2"], spares: ["b1"])
    _ = job.report("a2", [saved(1, 10, [0, 1])])
    job.drop("a2")
    (started, reported) = simulate(only: [], () => {
      tasks.all(
        () => job.arrange(may_start_over: true),
        () => job.report("b1", [saved(1, 10, [0, 1])]),
      )
    })

    expect started.status() == 200 and reported.status() == 200
    expect job.orders("a1").int_at("restart.step") == 10
  })
}

// ## Pieces and their sources

test "after shrinking, a node is told each piece to load and its nearest holders" {
  with_server(() => {
    job = running_job(["a1", "a2", "b1", "b2"], Options { grid: long_grid })
    _ = job.report("a1", [saved(1, 10, [0, 2, 3], [1, 1, 1, 4])])
    _ = job.report("a2", [saved(1, 10, [1], [1, 1, 1, 4])])
    _ = job.report("b1", [saved(1, 10, [2, 1], [1, 1, 1, 4])])
    _ = job.report("b2", [saved(1, 10, [3, 2], [1, 1, 1, 4])])
    job.drop("a2")

    orders = job.orders("b2")
    expect orders.int_at("block") == 1 and orders.int_at("load.size") == 2
    expect orders.int_at("load.0.piece") == 2 and orders.int_at("load.1.piece") == 3
    expect orders.json_at("load.1.needed") == `{"origin":[0,0,0,24],"size":[4,4,4,8]}`
    expect sources(orders, "load.0") == ["b2", "b1", "a1"]

    // Losing one copy of a piece only shortens its list of holders.
    _ = job.report("a1", [saved(1, 10, [0], [1, 1, 1, 4])])
    expect job.orders("b2").json_at("load.1.sources") == `[{"node":"b2","address":"b2:7000"}]`
    job.run_with(["b1", "b2"], 2)
    expect job.orders("b2").int_at("load.size") == 0
  })
}

test "only a piece's four nearest holders are listed" {
  with_server(() => {
    job = create(Options { nodes: 1 })
    names = ["c3", "a1", "b1", "c1", "c2"]
    job.check_in_all(names)
    for name in names { _ = job.report(name, [saved(0, 10, [0], [1, 1, 1, 1])]) }
    expect sources(job.orders("c3"), "load.0") == ["c3", "c1", "c2", "a1"]
  })
}
