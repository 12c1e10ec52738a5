// A node's `max_checkpoints`.
import tasks
import server/scenarios
import ../main { with_server }
import ./helpers {
  checkpoint_json, crash_and_restart, expect_ok, one_copy, Options, refusal, running_job,
  runs_first_arrangement, saved, whole_steps,
}

with scenarios

const keep_three = Options { copies: 2, keep: 3 }

// ## Setting a limit

test "a limit is a whole number from 1 to 1,024" {
  with_server(() => {
    job = running_job(["a", "b"], keep_three, limit_of_first: 2)
    job.report_all(["b", "a"], whole_steps([10, 20, 30]))
    for limit in ["0", "1025", "1.5", `"2"`] {
      expect job.check_in("a", raw: [("max_checkpoints", limit)]).status() == 400
    }

    expect job.discards("a") == [10]
  })
}

test "a member that changes only its limit hasn't restarted" {
  with_server(() => {
    job = running_job(["a", "b"], keep_three, limit_of_first: 2)
    for limit in [1, 1024] {
      expect runs_first_arrangement(job.check_in("a", limit: limit))
    }

    expect runs_first_arrangement(job.check_in("a")) and runs_first_arrangement(job.orders("b"))
    expect_ok(job.check_in("a", memory: 4096, limit: 1))
    expect job.orders("b").int_at("arrangement") == 2
  })
}

test "each check-in sets the limit afresh, and it outlasts lists, heartbeats and a crash" {
  with_server(() => {
    job = running_job(["a", "b"], keep_three, limit_of_first: 2)
    listed = whole_steps([10, 20, 30])
    job.report_all(["b", "a"], listed)
    lowered = job.check_in("a", listed: listed, limit: 1)
    expect runs_first_arrangement(lowered)
    expect lowered.json_at("discard") == "[{checkpoint_json(1, 10)},{checkpoint_json(1, 20)}]"
    job.report_all(["a"], listed)
    expect job.heartbeat("a").status() == 200 and job.discards("a") == [10, 20]
    crash_and_restart()
    expect job.discards("a") == [10, 20]
    removed = job.check_in("a", listed: listed)
    expect runs_first_arrangement(removed) and removed.json_at("discard") == "[]"
  })
}

test "a null limit removes the limit, and a null sequence is accepted" {
  with_server(() => {
    job = running_job(["a", "b"], one_copy)
    expect_ok(job.check_in("a", limit: 1))
    listed = whole_steps([10, 20])
    job.report_all(["a", "b"], listed)
    expect job.discards("a") == [10]
    told =
      job.check_in("a", listed: listed, raw: [("max_checkpoints", "null"), ("sequence", "null")])
    expect runs_first_arrangement(told) and told.json_at("discard") == "[]"
  })
}

test "a check-in that's refused leaves the limit alone" {
  with_server(() => {
    job = running_job(["a", "b"], keep_three, limit_of_first: 2)
    for name in ["b", "a"] { _ = job.report(name, whole_steps([10, 20, 30]), sequence: 5) }
    expect refusal(job.check_in("a", sequence: 4, limit: 1)) == "409 stale"
    expect refusal(job.check_in("a", listed: [saved(2, 10, [0])])) == "400 bad_checkpoint"
    expect job.discards("a") == [10]
  })
}

test "when a new limit races the list that makes a checkpoint safe, both count" {
  with_server(() => {
    job = running_job(["a", "b"], keep_three, limit_of_first: 2)
    listed = whole_steps([10, 20, 30])
    _ = simulate(only: [], () => {
      tasks.all(() => job.check_in("a", listed: listed, limit: 1), () => job.report("b", listed))
    })

    expect runs_first_arrangement(job.orders("b")) and job.discards("a") == [10, 20]
  })
}

// ## What it discards

test "a node over its limit discards its oldest checkpoint, and the others keep theirs" {
  with_server(() => {
    job = running_job(["a", "b"], keep_three, limit_of_first: 2)
    job.report_all(["b", "a"], whole_steps([10, 20]))
    expect job.discards("a").is_empty() and job.discards("b").is_empty()
    job.report_all(["b"], whole_steps([10, 20, 30]))
    told = job.report("a", whole_steps([10, 20, 30]))
    expect told.text_at("order") == "run"
      and told.json_at("discard") == "[{checkpoint_json(1, 10)}]"
    expect job.discards("b").is_empty()

    job.report_all(["a"], whole_steps([20, 30]))
    expect job.discards("a").is_empty() and job.fetches("a").is_empty()
    expect job.show().json_at("checkpoints.2")
      == `{"checkpoint":`
        + checkpoint_json(1, 10)
        + `,"surviving":2,"holders":1,"racks":1,"safe":false}`
  })
}

test "a limit adds to what keep discards, and takes nothing from it" {
  with_server(() => {
    small = running_job(["a", "b"], keep_three, limit_of_first: 1)
    large = running_job(["a", "b"], keep_three, limit_of_first: 8)
    for job in [small, large] {
      job.report_all(["b", "a"], whole_steps([10, 20, 30, 40]))
      expect job.discards("b") == [10]
    }

    expect small.discards("a") == [10, 20, 30] and large.discards("a") == [10]
  })
}

test "toward a limit, one piece counts, two shapes count as one, and no pieces don't count" {
  with_server(() => {
    limit = each(2, 3)
    job = running_job(["a", "b"], keep_three, limit_of_first: limit)
    five = saved(0, 5, [0])
    var listed = whole_steps([20, 30]) + [saved(0, 5, [0], [2, 1, 1, 1]), five]
    if each(false, true) { listed.push(saved(1, 40, [])) }
    job.report_all(["b"], whole_steps([20, 30]))
    expect job.report("a", listed).json_at("discard")
      == if limit == 2 {
        "[{checkpoint_json(0, 5)},{checkpoint_json(0, 5, [2, 1, 1, 1])}]"
      } else {
        "[]"
      }
  })
}

test "with copies at 0, a limit is accepted and has no effect" {
  with_server(() => {
    job = running_job(["a", "b"], Options { copies: 0, keep: 3 }, limit_of_first: 2)
    job.report_all(["b", "a"], whole_steps([10, 20, 30]))
    orders = job.orders("a")
    expect runs_first_arrangement(orders)
    expect not orders.contains("fetch") and not orders.contains("discard")
  })
}

test "a spare has a limit too, and no limit applies until the restart runs" {
  with_server(() => {
    job = running_job(["a", "b"], keep_three, limit_of_first: 2)
    expect_ok(job.check_in("c", rack: "b", limit: 1))
    job.report_all(["b", "a", "c"], whole_steps([10, 20, 30]))
    expect job.orders("c").text_at("order") == "spare" and job.discards("c") == [10, 20]
    job.drop("b")
    for name in ["a", "c"] {
      expect job.discards("a").is_empty() and job.discards("c").is_empty()
      expect job.ack(name, 2).int_at("restart.step") == 30
    }

    expect job.discards("a") == [10] and job.discards("c") == [10, 20]
  })
}

test "nodes stay over their limits until a newer checkpoint is safe, so one failure loses no work" {
  with_server(() => {
    job = running_job(["a", "b"], keep_three, limit_of_first: 1)
    expect_ok(job.check_in("b", limit: 1))
    ten = saved(1, 10, [0, 1])
    job.report_all(["b", "a"], [ten])

    // Step 20 is begun, then whole, and then half copied.
    for (name, twenty) in [
      ("a", saved(1, 20, [0])),
      ("b", saved(1, 20, [1])),
      ("a", saved(1, 20, [0, 1])),
    ] {
      job.report_all([name], [ten, twenty])
      expect job.discards("a").is_empty() and job.discards("b").is_empty()
    }

    if each(true, false) {
      job.drop("a")
      expect job.orders("b").int_at("restart.step") == 10
    } else {
      job.report_all(["b"], whole_steps([10, 20]))
      expect job.discards("a") == [10] and job.discards("b") == [10]
    }
  })
}

test "a node at its limit still fetches, and isn't told to discard what it has just fetched" {
  with_server(() => {
    job = running_job(["a", "b"], keep_three, limit_of_first: 1)
    thirty = saved(1, 30, [0])
    job.report_all(["b"], whole_steps([10, 20]))
    job.report_all(["a"], whole_steps([10]) + [thirty])
    expect job.fetches("a") == ["20/0 from b", "20/1 from b"] and job.discards("a").is_empty()
    job.report_all(["a"], whole_steps([10, 20]) + [thirty])
    expect job.fetches("a").is_empty() and job.discards("a") == [10]
  })
}
