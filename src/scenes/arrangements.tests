// How nodes get their blocks, agree to run, and are replaced.
import json
import tasks
import server/scenarios
import ../main { with_server }
import ./helpers {
  crash_and_restart, create, expect_ok, long_grid, one_copy, Options, running_job, saved,
}

with scenarios

// ## Blocks and neighbors

test "a node checks in and waits, and a crash doesn't forget it" {
  with_server(() => {
    job = create(Options { nodes: 4 })
    expect job.check_in("a1").text_at("order") == "wait"
    expect job.check_in("a2", memory: 0).status() == 400
    crash_and_restart()
    expect job.orders("a1").text_at("order") == "wait"
    expect job.orders("a2").status() == 404
  })
}

test "once enough nodes with enough memory are in, each learns its block and neighbors" {
  with_server(() => {
    job = create(Options { grid: long_grid, nodes: 4 })
    job.check_in_all(["a1", "b1", "a2"])
    expect job.check_in("c1", memory: 511).text_at("reason") == "too_few_nodes"
    expect job.check_in("b2", memory: 512).text_at("order") == "load"
    expect job.orders("c1").text_at("order") == "spare"

    orders = job.orders("a1")
    expect orders.int_at("arrangement") == 1 and orders.json_at("shape") == "[1,1,1,4]"
    expect orders.json_at("region") == `{"origin":[0,0,0,0],"size":[4,4,4,8]}`
    expect orders.int_at("neighbors.size") == 8 and orders.text_at("neighbors.0.node") == "a1"
    expect orders.json_at("neighbors.6")
      == `{"direction":"+t","block":1,"node":"a2","boot":"first","address":"a2:7000","rack":"a"}`
    expect orders.text_at("neighbors.7.node") == "b2"
  })
}

test "with three blocks along every axis, each label names the node on that side" {
  with_server(() => {
    job = create(Options { grid: [3, 6, 12, 15], nodes: 81 })
    names = List.filled_by(81, n => "a{n}")
    for name in names { _ = job.check_in(name) }
    told = Map.of(names, name => (copy name, job.orders(name)))
    for name, mine in told {
      expect mine.json_at("region.size") == "[1,2,4,5]"
      for way, label in ["+x", "-x", "+y", "-y", "+z", "-z", "+t", "-t"] {
        expect mine.text_at("neighbors.{way}.direction") == label
        theirs = told[mine.text_at("neighbors.{way}.node")]
        expect theirs.text_at("neighbors.{way ^ 1}.node") == name

        // One block down is two blocks up, around the edge.
        length = mine.int_at("region.size.{way / 2}")
        var origin = List.filled_by(4, axis => mine.int_at("region.origin.{axis}"))
        origin[way / 2] = (origin[way / 2] + (1 + way % 2) * length) % (3 * length)
        expect theirs.json_at("region.origin") == json.encode(origin)
      }
    }
  })
}

test "an operator can start short of nodes, and grow the run later" {
  with_server(() => {
    job = create(Options { nodes: 4, min_nodes: 2 })
    job.check_in_all(["a1"])
    expect job.arrange().text_at("error") == "too_few_nodes"
    job.check_in_all(["a2"])
    expect job.client.post("{job.path}/arrange", "\{}").status() == 403
    expect job.arrange().int_at("arrangement") == 1
    job.run_with(["a1", "a2"], 1)
    _ = job.report("a1", [saved(1, 10, [0, 1])])
    job.check_in_all(["b1", "b2"])

    // Leave to start over isn't used while a checkpoint survives.
    expect job.arrange(may_start_over: true).int_at("arrangement") == 2
    expect job.orders("b2").int_at("restart.step") == 10
    expect job.report("a1", []).text_at("reason") == "no_checkpoint"
  })
}

// ## Acknowledgments

test "nobody runs until every member has acknowledged" {
  with_server(() => {
    job = create()
    job.check_in_all(["a1"])
    expect job.ack("a1", 1).text_at("error") == "not_current"
    job.check_in_all(["a2", "b1"])
    expect job.ack("b1", 1).text_at("error") == "not_current"
    expect job.ack("a2", 2).text_at("error") == "not_current"
    for _ in 0..2 { expect job.ack("a1", 1).text_at("order") == "load" }
    expect job.orders("a1").json_at("acknowledged") == "true"
    expect job.orders("a2").json_at("acknowledged") == "false"
    expect job.ack("a2", 1).text_at("order") == "run"
    expect job.orders("a1").text_at("order") == "run"
  })
}

test "an old arrangement's acknowledgments don't count, and nor do an old process's" {
  with_server(() => {
    job = create()
    job.check_in_all(["a1", "a2"])
    _ = job.ack("a1", 1)
    _ = job.check_in("a2", boot: "second")
    expect job.ack("a2", 2).text_at("error") == "replaced"
    expect job.ack("a2", 2, boot: "second").text_at("order") == "load"
    expect job.ack("a1", 1).text_at("error") == "not_current"
    expect job.ack("a1", 2).text_at("order") == "run"
  })
}

test "nodes that check in and acknowledge all at once end up running one arrangement" {
  with_server(() => {
    job = create(Options { nodes: 4 })
    names = ["a1", "a2", "b1", "b2"]
    simulate(only: [], () => {
      expect tasks.map(names, name => job.check_in(name).status()).all(status => status == 200)
      expect tasks.map(names, name => job.ack(name, 1).text_at("order")).has("run")
    })

    expect names.all(name => job.orders(name).text_at("order") == "run")
  })
}

// These run many times, with a crash, a power loss, a full disk or a failed sync at each write.
test "whatever fails, an order to run is never forgotten" {
  with_server(() => {
    job = create()
    names = ["a1", "a2"]
    job.check_in_all(names)
    replies = simulate(() => tasks.map(names, name => job.ack(name, 1)))
    if replies.any(reply => reply.end is :status(200) and reply.text_at("order") == "run") {
      expect names.all(name => job.orders(name).text_at("order") == "run")
    }

    job.run_with(names, 1)
  })
}

// ## Reboots

test "a repeated check-in changes nothing, but a member's reboot makes a new arrangement" {
  with_server(() => {
    job = create()
    job.check_in_all(["a1", "a2", "b1"])
    expect job.check_in("a1").int_at("arrangement") == 1
    expect job.check_in("b1", boot: "second").text_at("order") == "spare"
    expect job.check_in("a1", boot: "second").int_at("arrangement") == 2
  })
}

test "a replaced process's late check-in doesn't cost its successor's block or pieces" {
  with_server(() => {
    job = create()
    _ = job.check_in("a1", boot: "crashed")
    job.check_in_all(["a1", "a2"])
    job.run_with(["a1", "a2"], 1)
    _ = job.report("a2", [saved(1, 10, [0, 1])])
    _ = job.report("a1", [saved(1, 900, [0, 1])])
    crash_and_restart()

    late = job.check_in("a1", boot: "crashed")
    expect late.status() == 409 and late.text_at("error") == "replaced"
    expect job.heartbeat("a1").text_at("order") == "run"
    job.drop("a2")
    expect job.heartbeat("a1").int_at("restart.step") == 900
  })
}

// ## Losing a member

test "a spare takes a failed member's block, and the others keep theirs" {
  with_server(() => {
    job = create(Options { grid: long_grid, nodes: 4 })
    job.check_in_all(["a1", "a2", "b1", "b2", "c1", "b3"])
    _ = job.check_in("a3", memory: 511)
    job.run_with(["a1", "a2", "b1", "b2"], 1)
    job.drop("a2")
    expect job.orders("a2").text_at("error") == "not_checked_in"
    for block, name in ["a1", "b3", "b1", "b2"] {
      orders = job.orders(name)
      expect orders.text_at("order") == "load" and orders.int_at("arrangement") == 2
      expect orders.int_at("block") == block
    }
  })
}

test "spares come and go without disturbing a run" {
  with_server(() => {
    job = running_job(["a1", "b1"])
    job.check_in_all(["a2"])
    job.drop("a2")
    expect job.orders("a1").text_at("order") == "run"
    expect job.delete("a2").status() == 404
  })
}

test "with no spare it shrinks, as far as min_nodes and memory allow" {
  with_server(() => {
    job = create(Options { grid: long_grid, nodes: 4, min_nodes: 2 })
    job.check_in_all(["a1", "a2", "a3"])
    _ = job.check_in("a4", memory: 1023)
    job.drop("a1")
    expect job.orders("a2").json_at("shape") == "[1,1,1,2]"
    expect job.orders("a4").text_at("order") == "spare"
    job.drop("a2")
    expect job.orders("a3").text_at("reason") == "too_few_nodes"
    expect job.check_in("a1").int_at("arrangement") == 3
  })
}

test "after a wait for nodes, every block is given out afresh" {
  with_server(() => {
    job = create(Options { ..one_copy, nodes: 4, min_nodes: 4 })
    members = ["a", "b", "c", "d"]
    for name in members { expect_ok(job.check_in(name, rack: "r1")) }
    job.run_with(members, 1)
    expect members.map(name => job.orders(name).int_at("block")) == [0, 1, 2, 3]
    job.drop("a")
    waiting = job.orders("b")
    expect waiting.text_at("order") == "wait" and waiting.text_at("reason") == "too_few_nodes"
    expect job.check_in("e", rack: "r1").int_at("arrangement") == 2
    expect ["b", "c", "d", "e"].map(name => job.orders(name).int_at("block")) == [0, 1, 2, 3]
  })
}

test "returning nodes enlarge an arrangement that hasn't started, but not one that has" {
  with_server(() => {
    job = create()
    job.check_in_all(["a1", "a2"])
    job.drop("a2")
    expect job.check_in("a2").json_at("shape") == "[1,1,1,2]"
    job.drop("a2")
    job.run_with(["a1"], 4)
    expect job.check_in("a2").text_at("order") == "spare"
  })
}

test "when a failure races the last acknowledgment, nobody is left running with the lost node" {
  with_server(() => {
    job = create()
    job.check_in_all(["a1", "a2", "a3"])
    _ = job.ack("a1", 1)
    _ = simulate(only: [], () => tasks.all(() => job.ack("a2", 1), () => job.drop("a1")))
    expect job.orders("a2").text_at("order") == "load"
    expect job.ack("a3", 2).text_at("order") == "load"
  })
}

test "whatever fails, a lost member is replaced once, and its pieces go with it" {
  with_server(() => {
    job = running_job(["a1", "a2"], spares: ["b1"])
    _ = job.report("a1", [saved(1, 10, [0, 1]), saved(1, 20, [0])])
    _ = job.report("a2", [saved(1, 20, [1])])
    client = job.client.with_header("idempotency-key", "k")
    _ = simulate(() => client.delete("{job.path}/nodes/a2"))
    expect client.delete("{job.path}/nodes/a2").status() == 204
    orders = job.orders("b1")
    expect orders.int_at("arrangement") == 2 and orders.int_at("restart.step") == 10
  })
}
