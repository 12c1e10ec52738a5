// When a checkpoint is safe, and what nodes are told to fetch until it is.
import tasks
import server/scenarios { wait }
import ../main { with_server }
import ./helpers {
  checkpoint_json, crash_and_restart, create, default_timeout, expect_ok, Options, running_job,
  saved, two_copies,
}

with scenarios

// ## Being safe

test "a checkpoint is safe in one rack, for just as long as there's no other" {
  with_server(() => {
    job = running_job(["a1", "a2"], two_copies)
    job.report_all(["a1", "a2"], [saved(1, 10, [0])])
    expect job.coverage() == "0 0 false"
    job.report_all(["a1"], [saved(1, 10, [0, 1])])
    expect job.coverage() == "1 1 false"
    job.report_all(["a2"], [saved(1, 10, [0, 1])])
    _ = running_job(["a1", "c1"], two_copies)  // Another simulation's racks make no difference.
    expect job.coverage() == "2 1 true"
    expect_ok(job.check_in("b1", memory: 1))
    expect job.coverage() == "2 1 false"
    job.drop("b1")
    expect job.coverage() == "2 1 true"
  })
}

test "the fewest holders and the fewest racks may be those of different pieces" {
  with_server(() => {
    job = running_job(["a", "b"], two_copies)
    job.report_all(["a"], [saved(1, 10, [0, 1])])
    job.report_all(["b"], [saved(1, 10, [1])])
    for name in ["c", "d"] {
      expect_ok(job.check_in(name, listed: [saved(1, 10, [0])], rack: "a"))
    }

    expect job.coverage() == "2 1 false"
    expect_ok(job.check_in("d", listed: [saved(1, 10, [0])], rack: "c"))
    expect job.coverage() == "2 2 true"
  })
}

// ## Fetching

test "once a checkpoint is whole, each node fetches the other's piece, which counts when it's listed" {
  with_server(() => {
    job = running_job(["a", "b"], two_copies)
    job.report_all(["a"], [saved(1, 10, [0])])
    expect job.fetching() == "[]" and job.coverage() == "0 0 false"
    told = job.report("b", [saved(1, 10, [1])])
    expect told.text_at("order") == "run" and told.json_at("discard") == "[]"
    expect told.json_at("fetch")
      == `[{"checkpoint":`
        + checkpoint_json(1, 10)
        + `,"piece":0,"sources":[{"node":"a","address":"a:7000"}]}]`
    expect job.fetches("a") == ["10/1 from b"]
    expect job.fetching() == `["a","b"]` and job.coverage() == "1 1 false"
    if each(true, false) {
      job.drop("b")
      expect job.orders("a").body
        == `{"order":"wait","fetch":[],"discard":[],"reason":"no_checkpoint"}`
      return
    }

    job.report_all(["a", "b"], [saved(1, 10, [0, 1])])
    expect job.fetching() == "[]" and job.coverage() == "2 2 true"
    job.drop("b")
    alone = job.orders("a")
    expect alone.int_at("arrangement") == 2 and alone.json_at("shape") == "[1,1,1,1]"
    expect alone.int_at("restart.step") == 10 and alone.json_at("fetch") == "[]"
    expect job.coverage() == "1 1 false"
  })
}

test "a node in a new rack fetches every piece, whatever its memory, even after a crash" {
  with_server(() => {
    job = running_job(["a1", "a2"], two_copies)
    job.report_all(["a1", "a2"], [saved(1, 10, [0, 1])])
    expect_ok(job.check_in("b1", memory: 1))
    expect job.orders("b1").text_at("order") == "spare"
    expect job.fetches("b1") == ["10/0 from a1 a2", "10/1 from a1 a2"]
    crash_and_restart()
    expect job.fetches("b1") == ["10/0 from a1 a2", "10/1 from a1 a2"]
    expect job.report("b1", [saved(1, 10, [0, 1])]).body
      == `{"order":"spare","fetch":[],"discard":[]}`
    expect job.coverage() == "3 2 true"
    for name in ["a1", "a2"] {
      expect job.fetches(name).is_empty() and job.discards(name).is_empty()
    }
  })
}

test "each piece goes to one node in each rack that it needs, and stays there" {
  with_server(() => {
    job = running_job(["a1", "a2"], Options { copies: 3, keep: 1 })
    job.check_in_all(["b1", "b2", "c1"])
    job.report_all(["a1", "a2"], [saved(1, 10, [0, 1])])
    expect job.fetches("c1") == ["10/0 from a1 a2", "10/1 from a1 a2"]
    expect job.fetches("b1") == ["10/0 from a1 a2"] and job.fetches("b2") == ["10/1 from a1 a2"]
    job.report_all(["c1"], [saved(1, 10, [0, 1])])
    expect job.fetches("b1") == ["10/0 from a1 a2 c1"]
      and job.fetches("b2") == ["10/1 from a1 a2 c1"]
    job.report_all(["b1"], [saved(1, 10, [0])])
    job.report_all(["b2"], [saved(1, 10, [1])])
    expect job.coverage() == "4 3 true"
  })
}

// ## Failures

test "a fetch goes to another node when its own falls silent" {
  with_server(() => {
    job = create(Options { ..default_timeout, nodes: 1, copies: 2 })
    _ = job.check_in("a1", listed: [saved(0, 10, [0], [1, 1, 1, 1])])
    job.check_in_all(["b1", "b2"])
    wait(29s)
    for name in ["a1", "b2"] { _ = job.heartbeat(name) }
    expect job.fetching() == `["b1"]`
    wait(3s)
    expect job.fetching() == `["b2"]`
  })
}

test "when lists race a failure, the lost copies are replaced whichever comes first" {
  with_server(() => {
    job = running_job(["a", "b"], two_copies)
    expect_ok(job.check_in("c", rack: "b"))
    both = [saved(1, 10, [0, 1])]
    _ = simulate(only: [], () => {
      tasks.all(() => tasks.map(["a", "b"], name => job.report(name, both)), () => job.drop("b"))
    })

    expect job.fetching() == `["c"]` and job.fetches("c") == ["10/0 from a", "10/1 from a"]
  })
}

test "whatever fails, a list and the fetches that it leads to are saved together" {
  with_server(() => {
    job = create(Options { copies: 2 })
    job.check_in_all(["a1", "b1"])
    _ = simulate(() => job.report("a1", [saved(0, 10, [0, 1])]))
    is_listed = job.show().int_at("checkpoints.size") == 1
    expect job.fetches("b1").size == if is_listed { 2 } else { 0 }
  })
}
