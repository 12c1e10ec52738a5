// These tests run the real server on a simulated network, disk and clock.
import tasks
import server/scenarios { wait }
import ./scenes/helpers {
  checkpoint_json, crash_and_restart, create, default_timeout, expect_ok, Job, job_with, Options,
  refusal, running_job, runs_first_arrangement, saved, sources, steps_to_discard, two_copies,
  whole_steps,
}

with scenarios

pub const operator_token = "a-token-that-is-only-for-tests"

// Runs a scene against a new server, whose data folder starts with these files.
pub fn with_data(folder: [(Str, [u8])], scene: fn()) {
  paths = folder.map(((name, _)) => "data/{name}")
  files = List.filled_by(paths.size, n => (paths[n][..], folder[n].1))
  scenarios.run(main, settings: ["OPERATOR_TOKENS=olga:{operator_token}"], files: files, scene)
}

pub fn with_server(scene: fn()) { with_data([], scene) }

// The program wrote this folder before it recorded shapes. It has two simulations, each with the
// members a1 and a2. In `running`, arrangement 1 is running. In `loading`, 1 never ran, 2 did, and
// 3 is loading.
const old_data: [(Str, [u8])] = embed "../test/old_data/"

type OldJobs { running: Job, loading: Job }

fn with_old_data(scene: fn(OldJobs)) {
  with_data(old_data, () => {
    scene(OldJobs {
      running: job_with("066489103dca303b19903a0f408ffb08", "e328473d4b892aa557b6cb47f9edc817"),
      loading: job_with("066489103e916866270755f3db536f94", "f5308d66e8d0bc3251e601e6e71ec2b5"),
    })
  })
}

test "old data goes on running, and its next arrangement's shape is checked" {
  with_old_data(jobs => {
    job = jobs.running
    expect job.orders("a1").text_at("order") == "run"
    expect job.show().int_at("simulation.setup.gather_seconds") == 0
    expect job.report("a1", [saved(1, 10, [0, 1])]).status() == 200
    job.drop("a2")
    expect job.orders("a1").int_at("arrangement") == 2
    expect job.ack("a1", 2).json_at("shape") == "[1,1,1,1]"
    expect refusal(job.report("a1", [saved(2, 20, [0, 1])])) == "400 bad_checkpoint"
    expect job.report("a1", [saved(1, 10, [0, 1]), saved(2, 20, [0], [1, 1, 1, 1])]).status() == 200
  })
}

test "in old data, just the arrangements up to the last that ran take any shape" {
  with_old_data(jobs => {
    job = jobs.loading
    expect refusal(job.report("a1", [saved(3, 10, [0])])) == "400 bad_checkpoint"
    job.run_with(["a1", "a2"], 3)
    crash_and_restart()
    for number in 0..=4 {
      for blocks in 1..=4 {
        is_taken = if number <= 2 { blocks != 3 } else { (number, blocks) == (3, 2) }
        expect job.report("a1", [saved(number, 10, [0], [1, 1, 1, blocks])]).status()
          == if is_taken { 200 } else { 400 }
      }
    }
  })
}

// ## Copies

// The program wrote this folder before it had `copies`. Nodes a and b, in racks r1 and r2, are
// running arrangement 1, and each lists all of steps 10, 20 and 30.
const data_before_copies: [(Str, [u8])] = embed "../test/data_before_copies/"

test "data from before copies goes on running, with nothing to fetch or discard" {
  with_data(data_before_copies, () => {
    job = job_with("066489a45a9568d43f95bcc1e24e4d8b", "53214708c39daac6528e436b2b66ec9f")
    expect job.copies_and_keep() == (0, 2)
    for name in ["a", "b"] {
      orders = job.heartbeat(name)
      expect orders.text_at("order") == "run" and orders.int_at("arrangement") == 1
      expect not orders.contains("fetch") and not orders.contains("discard")
    }

    shown = job.show()
    for at, step in [30, 20, 10] {
      expect shown.json_at("checkpoints.{at}")
        == "\{\"checkpoint\":{checkpoint_json(1, step)},\"surviving\":2,\"holders\":2,\"racks\":2}"
    }

    expect not shown.contains("fetching")
  })
}

test "a checkpoint is safe in one rack, for just as long as there's no other" {
  with_server(() => {
    job = running_job(["a1", "a2"], two_copies)
    job.report_all(["a1", "a2"], [saved(1, 10, [0])])
    expect job.coverage() == "0 0 false"
    job.report_all(["a1"], [saved(1, 10, [0, 1])])
    expect job.coverage() == "1 1 false"
    job.report_all(["a2"], [saved(1, 10, [0, 1])])
    _ = running_job(["a1", "c1"], two_copies)  // Another simulation's racks make no difference.
    expect job.coverage() == "2 1 true"
    expect_ok(job.check_in("b1", memory: 1))
    expect job.coverage() == "2 1 false"
    job.drop("b1")
    expect job.coverage() == "2 1 true"
  })
}

test "the fewest holders and the fewest racks may be those of different pieces" {
  with_server(() => {
    job = running_job(["a", "b"], two_copies)
    job.report_all(["a"], [saved(1, 10, [0, 1])])
    job.report_all(["b"], [saved(1, 10, [1])])
    for name in ["c", "d"] {
      expect_ok(job.check_in(name, listed: [saved(1, 10, [0])], rack: "a"))
    }

    expect job.coverage() == "2 1 false"
    expect_ok(job.check_in("d", listed: [saved(1, 10, [0])], rack: "c"))
    expect job.coverage() == "2 2 true"
  })
}

test "a checkpoint is discarded once a newer one is safe, even if it isn't whole" {
  with_server(() => {
    job = running_job(["a", "b"], two_copies)
    (five, ten, twenty) = (saved(0, 5, [0]), saved(1, 10, [0, 1]), saved(1, 20, [0, 1]))
    job.report_all(["b"], [ten, saved(1, 20, [1])])
    job.report_all(["a"], [ten, five, saved(1, 20, [0])])
    job.report_all(["a"], [ten, five, twenty])
    expect job.discards("a") == [5] and job.discards("b").is_empty()
    expect job.report("b", [ten, twenty]).json_at("discard") == "[{checkpoint_json(1, 10)}]"
    crash_and_restart()
    expect job.heartbeat("a").json_at("discard")
      == "[{checkpoint_json(0, 5)},{checkpoint_json(1, 10)}]"

    // A piece counts until it's no longer listed.
    expect job.show().int_at("checkpoints.1.holders") == 2
    job.report_all(["b"], [ten, saved(1, 20, [1])])
    expect job.discards("a") == [5] and job.discards("b").is_empty()
  })
}

test "it takes keep newer whole checkpoints, of which any one may be the safe one" {
  with_server(() => {
    job = running_job(["a", "b"], Options { copies: 2, keep: 2 })
    (five, ten, twenty) = (saved(0, 5, [0]), saved(1, 10, [0, 1]), saved(1, 20, [0, 1]))
    job.report_all(["b"], [ten])
    job.report_all(["a"], [five, ten, saved(1, 20, [0])])
    expect job.discards("a").is_empty()
    job.report_all(["b"], [ten, saved(1, 20, [1])])
    expect job.discards("a") == [5]
    job.report_all(["b"], [ten, twenty])
    job.report_all(["a"], [five, ten, twenty, saved(1, 30, [0])])
    expect job.discards("a") == [5] and job.discards("b").is_empty()
    job.report_all(["b"], [ten, twenty, saved(1, 30, [1])])
    expect job.discards("a") == [5, 10] and job.discards("b") == [10]
  })
}

test "two shapes of one step count as one, and neither is discarded for the other" {
  with_server(() => {
    keep = each(1, 2)
    job = running_job(["a", "b"], Options { copies: 2, keep })
    (halved, single) = (saved(0, 10, [0, 1]), saved(0, 10, [0], [1, 1, 1, 1]))
    job.report_all(["a"], [saved(0, 5, [0, 1]), halved, single])
    job.report_all(["b"], [each(halved, single)])
    expect job.orders("a").json_at("discard")
      == if keep == 1 { "[{checkpoint_json(0, 5)}]" } else { "[]" }
  })
}

test "from a failure until the restart runs, lost copies are replaced and nothing is discarded" {
  with_server(() => {
    gather_seconds = each(0, 60)
    job = running_job(["a", "b"], Options { ..two_copies, gather_seconds })
    expect_ok(job.check_in("c", rack: "b"))
    job.report_all(["a", "b"], [saved(1, 10, [0, 1]), saved(1, 20, [0, 1])])
    expect job.discards("a") == [10] and job.discards("b") == [10]
    job.drop("b")
    expect job.discards("a").is_empty() and job.fetches("c") == ["20/0 from a", "20/1 from a"]
    expect job.orders("c").text_at("order") == if gather_seconds > 0 { "wait" } else { "load" }
    job.report_all(["c"], [saved(1, 20, [0, 1])])
    expect job.coverage() == "2 2 true"
    if gather_seconds > 0 {
      expect job.orders("c").text_at("reason") == "gathering" and job.discards("a").is_empty()
      wait(62s)
    }

    for name in ["a", "c"] {
      expect job.orders(name).int_at("restart.step") == 20 and job.discards("a").is_empty()
      expect job.ack(name, 2).status() == 200
    }

    expect job.discards("a") == [10] and job.discards("c").is_empty()
  })
}

test "once a checkpoint is whole, each node fetches the other's piece, which counts when it's listed" {
  with_server(() => {
    job = running_job(["a", "b"], two_copies)
    job.report_all(["a"], [saved(1, 10, [0])])
    expect job.fetching() == "[]" and job.coverage() == "0 0 false"
    told = job.report("b", [saved(1, 10, [1])])
    expect told.text_at("order") == "run" and told.json_at("discard") == "[]"
    expect told.json_at("fetch")
      == `[{"checkpoint":`
        + checkpoint_json(1, 10)
        + `,"piece":0,"sources":[{"node":"a","address":"a:7000"}]}]`
    expect job.fetches("a") == ["10/1 from b"]
    expect job.fetching() == `["a","b"]` and job.coverage() == "1 1 false"
    if each(true, false) {
      job.drop("b")
      expect job.orders("a").body
        == `{"order":"wait","fetch":[],"discard":[],"reason":"no_checkpoint"}`
      return
    }

    job.report_all(["a", "b"], [saved(1, 10, [0, 1])])
    expect job.fetching() == "[]" and job.coverage() == "2 2 true"
    job.drop("b")
    alone = job.orders("a")
    expect alone.int_at("arrangement") == 2 and alone.json_at("shape") == "[1,1,1,1]"
    expect alone.int_at("restart.step") == 10 and alone.json_at("fetch") == "[]"
    expect job.coverage() == "1 1 false"
  })
}

test "a node in a new rack fetches every piece, whatever its memory, even after a crash" {
  with_server(() => {
    job = running_job(["a1", "a2"], two_copies)
    job.report_all(["a1", "a2"], [saved(1, 10, [0, 1])])
    expect_ok(job.check_in("b1", memory: 1))
    expect job.orders("b1").text_at("order") == "spare"
    expect job.fetches("b1") == ["10/0 from a1 a2", "10/1 from a1 a2"]
    crash_and_restart()
    expect job.fetches("b1") == ["10/0 from a1 a2", "10/1 from a1 a2"]
    expect job.report("b1", [saved(1, 10, [0, 1])]).body
      == `{"order":"spare","fetch":[],"discard":[]}`
    expect job.coverage() == "3 2 true"
    for name in ["a1", "a2"] {
      expect job.fetches(name).is_empty() and job.discards(name).is_empty()
    }
  })
}

test "each piece goes to one node in each rack that it needs, and stays there" {
  with_server(() => {
    job = running_job(["a1", "a2"], Options { copies: 3, keep: 1 })
    job.check_in_all(["b1", "b2", "c1"])
    job.report_all(["a1", "a2"], [saved(1, 10, [0, 1])])
    expect job.fetches("c1") == ["10/0 from a1 a2", "10/1 from a1 a2"]
    expect job.fetches("b1") == ["10/0 from a1 a2"] and job.fetches("b2") == ["10/1 from a1 a2"]
    job.report_all(["c1"], [saved(1, 10, [0, 1])])
    expect job.fetches("b1") == ["10/0 from a1 a2 c1"]
      and job.fetches("b2") == ["10/1 from a1 a2 c1"]
    job.report_all(["b1"], [saved(1, 10, [0])])
    job.report_all(["b2"], [saved(1, 10, [1])])
    expect job.coverage() == "4 3 true"
  })
}

test "a fetch goes to another node when its own falls silent" {
  with_server(() => {
    job = create(Options { ..default_timeout, nodes: 1, copies: 2 })
    _ = job.check_in("a1", listed: [saved(0, 10, [0], [1, 1, 1, 1])])
    job.check_in_all(["b1", "b2"])
    wait(29s)
    for name in ["a1", "b2"] { _ = job.heartbeat(name) }
    expect job.fetching() == `["b1"]`
    wait(3s)
    expect job.fetching() == `["b2"]`
  })
}

test "when lists race a failure, the lost copies are replaced whichever comes first" {
  with_server(() => {
    job = running_job(["a", "b"], two_copies)
    expect_ok(job.check_in("c", rack: "b"))
    both = [saved(1, 10, [0, 1])]
    _ = simulate(only: [], () => {
      tasks.all(() => tasks.map(["a", "b"], name => job.report(name, both)), () => job.drop("b"))
    })

    expect job.fetching() == `["c"]` and job.fetches("c") == ["10/0 from a", "10/1 from a"]
  })
}

test "whatever fails, a list and the fetches that it leads to are saved together" {
  with_server(() => {
    job = create(Options { copies: 2 })
    job.check_in_all(["a1", "b1"])
    _ = simulate(() => job.report("a1", [saved(0, 10, [0, 1])]))
    is_listed = job.show().int_at("checkpoints.size") == 1
    expect job.fetches("b1").size == if is_listed { 2 } else { 0 }
  })
}

// ## A node's limit on checkpoints

const keep_three = Options { copies: 2, keep: 3 }

test "a member that changes only its limit hasn't restarted" {
  with_server(() => {
    job = running_job(["a", "b"], keep_three, limit_of_first: 2)
    for limit in [1, 1024] {
      expect runs_first_arrangement(job.check_in("a", limit: limit))
    }

    expect runs_first_arrangement(job.check_in("a")) and runs_first_arrangement(job.orders("b"))
    expect_ok(job.check_in("a", memory: 4096, limit: 1))
    expect job.orders("b").int_at("arrangement") == 2
  })
}

test "a limit is a whole number from 1 to 1,024" {
  with_server(() => {
    job = running_job(["a", "b"], keep_three, limit_of_first: 2)
    job.report_all(["b", "a"], whole_steps([10, 20, 30]))
    for limit in ["0", "1025", "1.5", `"2"`] {
      expect job.check_in("a", raw: [("max_checkpoints", limit)]).status() == 400
    }

    expect job.discards("a") == [10]
  })
}

test "with copies at 0, a limit is accepted and has no effect" {
  with_server(() => {
    job = running_job(["a", "b"], Options { copies: 0, keep: 3 }, limit_of_first: 2)
    job.report_all(["b", "a"], whole_steps([10, 20, 30]))
    orders = job.orders("a")
    expect runs_first_arrangement(orders)
    expect not orders.contains("fetch") and not orders.contains("discard")
  })
}

// The program wrote this folder before it had `max_checkpoints`. `copies` is 2 and `keep` is 3.
// Nodes a and b are running arrangement 1, and each lists all of steps 10, 20, 30 and 40.
const data_before_limits: [(Str, [u8])] = embed "../test/data_before_limits/"

test "data from before limits goes on running, and no node has one" {
  with_data(data_before_limits, () => {
    job = job_with("06648c73d5c3608f8ce7044cb51c7fc7", "cea4228b071e5a9c7c6f9842726b43ba")
    for name in ["a", "b"] {
      expect runs_first_arrangement(job.heartbeat(name)) and job.discards(name) == [10]
    }
  })
}

test "a node over its limit discards its oldest checkpoint, and the others keep theirs" {
  with_server(() => {
    job = running_job(["a", "b"], keep_three, limit_of_first: 2)
    job.report_all(["b", "a"], whole_steps([10, 20]))
    expect job.discards("a").is_empty() and job.discards("b").is_empty()
    job.report_all(["b"], whole_steps([10, 20, 30]))
    told = job.report("a", whole_steps([10, 20, 30]))
    expect told.text_at("order") == "run"
      and told.json_at("discard") == "[{checkpoint_json(1, 10)}]"
    expect job.discards("b").is_empty()

    job.report_all(["a"], whole_steps([20, 30]))
    expect job.discards("a").is_empty() and job.fetches("a").is_empty()
    expect job.show().json_at("checkpoints.2")
      == `{"checkpoint":`
        + checkpoint_json(1, 10)
        + `,"surviving":2,"holders":1,"racks":1,"safe":false}`
  })
}

test "a limit adds to what keep discards, and takes nothing from it" {
  with_server(() => {
    small = running_job(["a", "b"], keep_three, limit_of_first: 1)
    large = running_job(["a", "b"], keep_three, limit_of_first: 8)
    for job in [small, large] {
      job.report_all(["b", "a"], whole_steps([10, 20, 30, 40]))
      expect job.discards("b") == [10]
    }

    expect small.discards("a") == [10, 20, 30] and large.discards("a") == [10]
  })
}

test "toward a limit, one piece counts, two shapes count as one, and no pieces don't count" {
  with_server(() => {
    limit = each(2, 3)
    job = running_job(["a", "b"], keep_three, limit_of_first: limit)
    five = saved(0, 5, [0])
    var listed = whole_steps([20, 30]) + [saved(0, 5, [0], [2, 1, 1, 1]), five]
    if each(false, true) { listed.push(saved(1, 40, [])) }
    job.report_all(["b"], whole_steps([20, 30]))
    expect job.report("a", listed).json_at("discard")
      == if limit == 2 {
        "[{checkpoint_json(0, 5)},{checkpoint_json(0, 5, [2, 1, 1, 1])}]"
      } else {
        "[]"
      }
  })
}

test "each check-in sets the limit afresh, and it outlasts lists, heartbeats and a crash" {
  with_server(() => {
    job = running_job(["a", "b"], keep_three, limit_of_first: 2)
    listed = whole_steps([10, 20, 30])
    job.report_all(["b", "a"], listed)
    lowered = job.check_in("a", listed: listed, limit: 1)
    expect runs_first_arrangement(lowered)
    expect lowered.json_at("discard") == "[{checkpoint_json(1, 10)},{checkpoint_json(1, 20)}]"
    job.report_all(["a"], listed)
    expect job.heartbeat("a").status() == 200 and job.discards("a") == [10, 20]
    crash_and_restart()
    expect job.discards("a") == [10, 20]
    removed = job.check_in("a", listed: listed)
    expect runs_first_arrangement(removed) and removed.json_at("discard") == "[]"
  })
}

test "a check-in that's refused leaves the limit alone" {
  with_server(() => {
    job = running_job(["a", "b"], keep_three, limit_of_first: 2)
    for name in ["b", "a"] { _ = job.report(name, whole_steps([10, 20, 30]), sequence: 5) }
    expect refusal(job.check_in("a", sequence: 4, limit: 1)) == "409 stale"
    expect refusal(job.check_in("a", listed: [saved(2, 10, [0])])) == "400 bad_checkpoint"
    expect job.discards("a") == [10]
  })
}

test "a spare has a limit too, and no limit applies until the restart runs" {
  with_server(() => {
    job = running_job(["a", "b"], keep_three, limit_of_first: 2)
    expect_ok(job.check_in("c", rack: "b", limit: 1))
    job.report_all(["b", "a", "c"], whole_steps([10, 20, 30]))
    expect job.orders("c").text_at("order") == "spare" and job.discards("c") == [10, 20]
    job.drop("b")
    for name in ["a", "c"] {
      expect job.discards("a").is_empty() and job.discards("c").is_empty()
      expect job.ack(name, 2).int_at("restart.step") == 30
    }

    expect job.discards("a") == [10] and job.discards("c") == [10, 20]
  })
}

test "nodes stay over their limits until a newer checkpoint is safe, so one failure loses no work" {
  with_server(() => {
    job = running_job(["a", "b"], keep_three, limit_of_first: 1)
    expect_ok(job.check_in("b", limit: 1))
    ten = saved(1, 10, [0, 1])
    job.report_all(["b", "a"], [ten])

    // Step 20 is begun, then whole, and then half copied.
    for (name, twenty) in [
      ("a", saved(1, 20, [0])),
      ("b", saved(1, 20, [1])),
      ("a", saved(1, 20, [0, 1])),
    ] {
      job.report_all([name], [ten, twenty])
      expect job.discards("a").is_empty() and job.discards("b").is_empty()
    }

    if each(true, false) {
      job.drop("a")
      expect job.orders("b").int_at("restart.step") == 10
    } else {
      job.report_all(["b"], whole_steps([10, 20]))
      expect job.discards("a") == [10] and job.discards("b") == [10]
    }
  })
}

test "a node at its limit still fetches, and isn't told to discard what it has just fetched" {
  with_server(() => {
    job = running_job(["a", "b"], keep_three, limit_of_first: 1)
    thirty = saved(1, 30, [0])
    job.report_all(["b"], whole_steps([10, 20]))
    job.report_all(["a"], whole_steps([10]) + [thirty])
    expect job.fetches("a") == ["20/0 from b", "20/1 from b"] and job.discards("a").is_empty()
    job.report_all(["a"], whole_steps([10, 20]) + [thirty])
    expect job.fetches("a").is_empty() and job.discards("a") == [10]
  })
}

test "when a new limit races the list that makes a checkpoint safe, both count" {
  with_server(() => {
    job = running_job(["a", "b"], keep_three, limit_of_first: 2)
    listed = whole_steps([10, 20, 30])
    _ = simulate(only: [], () => {
      tasks.all(() => job.check_in("a", listed: listed, limit: 1), () => job.report("b", listed))
    })

    expect runs_first_arrangement(job.orders("b")) and job.discards("a") == [10, 20]
  })
}

// ## An earlier job's work

test "an earlier job's checkpoint is kept until a safe one has a higher step" {
  with_server(() => {
    job = running_job(["a", "b"], Options { copies: 1, keep: 2 })
    earlier = each(saved(0, 1_000_000, [0, 1]), saved(0, 1_000_000, [0]))
    expect_ok(job.check_in("f", memory: 1, listed: [earlier]))
    job.report_all(["a", "b"], whole_steps([10, 20]))
    expect job.discards("f").is_empty()
    job.report_all(["a", "b"], whole_steps([10, 20, 1_000_000]))
    expect job.discards("f").is_empty()
    job.report_all(["a", "b"], whole_steps([10, 20, 1_000_000, 1_000_010]))
    expect job.orders("f").json_at("discard") == "[{checkpoint_json(0, 1_000_000)}]"
  })
}

test "a node's limit doesn't have it discard an earlier job's checkpoint any sooner" {
  with_server(() => {
    job = running_job(["a", "b"], Options { copies: 1, keep: 2 })
    listed = [saved(0, 1_000_000, [0, 1]), saved(1, 20, [0, 1])]
    expect_ok(job.check_in("f", memory: 1, listed: listed, limit: 1))
    job.report_all(["a", "b"], whole_steps([10, 20]))
    expect job.discards("f").is_empty()
    job.report_all(["a", "b"], whole_steps([10, 20, 1_000_000]))
    job.report_all(["a"], whole_steps([10, 20, 1_000_000]) + [saved(1, 1_000_010, [0])])
    expect job.discards("f").is_empty()
    job.report_all(["b"], whole_steps([10, 20, 1_000_000]) + [saved(1, 1_000_010, [1])])
    expect job.orders("f").json_at("discard")
      == "[{checkpoint_json(0, 1_000_000)},{checkpoint_json(1, 20)}]"
  })
}

// ## Many holders

// The program wrote this folder before it kept a rack with each list. `copies` is 2. The spares a1
// to a4, and b1 and b2, which are loading arrangement 1, all list step 10 of an earlier job.
const data_before_racks: [(Str, [u8])] = embed "../test/data_before_racks/"

test "data from before lists had racks still has the nearest sources, and is still safe" {
  with_data(data_before_racks, () => {
    job = job_with("0664904f8262086df32d3227471d3147", "21da0c2892cd4722ea85d95db4df1335")
    for _ in 0..2 {
      orders = job.orders("b2")
      expect orders.text_at("order") == "load" and orders.int_at("arrangement") == 1
      expect sources(orders, "load.0") == ["b2", "b1", "a1", "a2"]
      expect job.coverage() == "6 2 true"
      crash_and_restart()
    }

    job.drop("a1")
    expect job.coverage() == "5 2 true" and job.fetching() == "[]"
  })
}

// ## Checkpoints that aren't whole

// A node lists its own piece of each of these steps, and returns those that it's told to discard.
fn Job.report_own(self, name: Str, steps: [Int]) -> List<Int> {
  told = @report(name, steps.map(step => saved(1, step, [if name == "a" { 0 } else { 1 }])))
  expect told.status() == 200
  steps_to_discard(told)
}

test "one small disk doesn't stop another node from discarding" {
  set_time_limit(120s)
  with_server(() => {
    job = running_job(["a", "b"], Options { copies: 1, keep: 2 })
    expect_ok(job.check_in("a", limit: 1))
    var on_a = List<Int>(), on_b = List<Int>()
    for step in 1..=1100 {
      on_b.push(step)
      expect job.report_own("b", on_b).is_empty()
      on_a.push(step)
      for_a = job.report_own("a", on_a)
      if step == 6 { expect for_a == [5] and job.discards("b") == [4] }
      on_a.retain(held => not for_a.has(held))
      expect job.report_own("a", on_a).is_empty()

      // By the time that b asks, only the newest checkpoint is whole.
      for_b = job.discards("b")
      on_b.retain(held => not for_b.has(held))
      expect job.report_own("b", on_b).is_empty()
      if step >= 5 { expect on_a == [step] and on_b == [step - 1, step] }
    }
  })
}

test "a checkpoint that isn't whole goes once keep newer ones are listed, and one is safe" {
  with_server(() => {
    (copies, keep) = each((1, 2), (1, 3), (2, 2))
    job = running_job(["a", "b"], Options { copies, keep })
    job.report_all(["a"], whole_steps([10, 40]) + [saved(1, 20, [0]), saved(1, 30, [0])])
    expect job.orders("a").json_at("discard")
      == if (copies, keep) == (1, 2) { "[{checkpoint_json(1, 20)}]" } else { "[]" }
  })
}

test "toward discarding one that isn't whole, any node's piece counts, up to the newest whole step" {
  with_server(() => {
    job = running_job(["a", "b"], Options { copies: 1, keep: 2 })
    thirty = saved(1, 30, [0, 1])
    job.report_all(["a"], [saved(0, 30, [0]), saved(1, 10, [0]), thirty, saved(1, 40, [0])])
    expect job.discards("a").is_empty()
    job.report_all(["b"], [saved(1, 20, [])])
    expect job.discards("a").is_empty()
    job.report_all(["b"], [saved(1, 20, [1])])
    expect job.discards("a") == [10] and job.discards("b").is_empty()
  })
}

test "toward discarding one that isn't whole, two shapes of one step count as one" {
  with_server(() => {
    job = running_job(["a", "b"], Options { copies: 1, keep: 3 })
    twenty = saved(0, 20, [0])
    thirty = [saved(0, 30, [0, 1]), saved(0, 30, [0], [2, 1, 1, 1])]
    job.report_all(["a"], [saved(0, 10, [0]), twenty, saved(0, 20, [0], [2, 1, 1, 1])] + thirty)
    expect job.discards("a").is_empty()
    job.report_all(["b"], [saved(0, 25, [0])])
    expect job.discards("a") == [10]
  })
}

// The program wrote this folder when only whole checkpoints counted toward `keep`. `copies` is 1
// and `keep` is 2. Nodes a and b are running arrangement 1. Node a has a limit of 1, and lists
// piece 0 of step 5, and b lists piece 1 of steps 1 to 5.
const data_before_partials: [(Str, [u8])] = embed "../test/data_before_partials/"

test "data in which old pieces have piled up goes on running, and they're discarded" {
  with_data(data_before_partials, () => {
    job = job_with("0664904f6fa910d1296a82d344dd3617", "f74d641033b3f9e8364cadaf11e8b6cb")
    for name in ["a", "b"] { expect runs_first_arrangement(job.heartbeat(name)) }
    expect job.discards("b") == [1, 2, 3] and job.discards("a").is_empty()
    expect job.arrange().int_at("arrangement") == 2
    expect job.orders("a").json_at("restart") == checkpoint_json(1, 5)
  })
}
