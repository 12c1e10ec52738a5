// What nodes are told to discard. node_limits.tests has what `max_checkpoints` adds to that.
import server/scenarios { wait }
import ../main { with_server }
import ./helpers {
  checkpoint_json, crash_and_restart, expect_ok, Job, one_copy, Options, running_job, saved,
  steps_to_discard, two_copies, whole_steps,
}

with scenarios

// ## Newer checkpoints, one of which is safe

test "a checkpoint is discarded once a newer one is safe, even if it isn't whole" {
  with_server(() => {
    job = running_job(["a", "b"], two_copies)
    (five, ten, twenty) = (saved(0, 5, [0]), saved(1, 10, [0, 1]), saved(1, 20, [0, 1]))
    job.report_all(["b"], [ten, saved(1, 20, [1])])
    job.report_all(["a"], [ten, five, saved(1, 20, [0])])
    job.report_all(["a"], [ten, five, twenty])
    expect job.discards("a") == [5] and job.discards("b").is_empty()
    expect job.report("b", [ten, twenty]).json_at("discard") == "[{checkpoint_json(1, 10)}]"
    crash_and_restart()
    expect job.heartbeat("a").json_at("discard")
      == "[{checkpoint_json(0, 5)},{checkpoint_json(1, 10)}]"

    // A piece counts until it's no longer listed.
    expect job.show().int_at("checkpoints.1.holders") == 2
    job.report_all(["b"], [ten, saved(1, 20, [1])])
    expect job.discards("a") == [5] and job.discards("b").is_empty()
  })
}

test "it takes keep newer whole checkpoints, of which any one may be the safe one" {
  with_server(() => {
    job = running_job(["a", "b"], Options { copies: 2, keep: 2 })
    (five, ten, twenty) = (saved(0, 5, [0]), saved(1, 10, [0, 1]), saved(1, 20, [0, 1]))
    job.report_all(["b"], [ten])
    job.report_all(["a"], [five, ten, saved(1, 20, [0])])
    expect job.discards("a").is_empty()
    job.report_all(["b"], [ten, saved(1, 20, [1])])
    expect job.discards("a") == [5]
    job.report_all(["b"], [ten, twenty])
    job.report_all(["a"], [five, ten, twenty, saved(1, 30, [0])])
    expect job.discards("a") == [5] and job.discards("b").is_empty()
    job.report_all(["b"], [ten, twenty, saved(1, 30, [1])])
    expect job.discards("a") == [5, 10] and job.discards("b") == [10]
  })
}

test "two shapes of one step count as one, and neither is discarded for the other" {
  with_server(() => {
    keep = each(1, 2)
    job = running_job(["a", "b"], Options { copies: 2, keep })
    (halved, single) = (saved(0, 10, [0, 1]), saved(0, 10, [0], [1, 1, 1, 1]))
    job.report_all(["a"], [saved(0, 5, [0, 1]), halved, single])
    job.report_all(["b"], [each(halved, single)])
    expect job.orders("a").json_at("discard")
      == if keep == 1 { "[{checkpoint_json(0, 5)}]" } else { "[]" }
  })
}

test "from a failure until the restart runs, lost copies are replaced and nothing is discarded" {
  with_server(() => {
    gather_seconds = each(0, 60)
    job = running_job(["a", "b"], Options { ..two_copies, gather_seconds })
    expect_ok(job.check_in("c", rack: "b"))
    job.report_all(["a", "b"], [saved(1, 10, [0, 1]), saved(1, 20, [0, 1])])
    expect job.discards("a") == [10] and job.discards("b") == [10]
    job.drop("b")
    expect job.discards("a").is_empty() and job.fetches("c") == ["20/0 from a", "20/1 from a"]
    expect job.orders("c").text_at("order") == if gather_seconds > 0 { "wait" } else { "load" }
    job.report_all(["c"], [saved(1, 20, [0, 1])])
    expect job.coverage() == "2 2 true"
    if gather_seconds > 0 {
      expect job.orders("c").text_at("reason") == "gathering" and job.discards("a").is_empty()
      wait(62s)
    }

    for name in ["a", "c"] {
      expect job.orders(name).int_at("restart.step") == 20 and job.discards("a").is_empty()
      expect job.ack(name, 2).status() == 200
    }

    expect job.discards("a") == [10] and job.discards("c").is_empty()
  })
}

// ## Checkpoints that aren't whole

test "a checkpoint that isn't whole goes once keep newer ones are listed, and one is safe" {
  with_server(() => {
    (copies, keep) = each((1, 2), (1, 3), (2, 2))
    job = running_job(["a", "b"], Options { copies, keep })
    job.report_all(["a"], whole_steps([10, 40]) + [saved(1, 20, [0]), saved(1, 30, [0])])
    expect job.orders("a").json_at("discard")
      == if (copies, keep) == (1, 2) { "[{checkpoint_json(1, 20)}]" } else { "[]" }
  })
}

test "toward discarding one that isn't whole, any node's piece counts, up to the newest whole step" {
  with_server(() => {
    job = running_job(["a", "b"], one_copy)
    thirty = saved(1, 30, [0, 1])
    job.report_all(["a"], [saved(0, 30, [0]), saved(1, 10, [0]), thirty, saved(1, 40, [0])])
    expect job.discards("a").is_empty()
    job.report_all(["b"], [saved(1, 20, [])])
    expect job.discards("a").is_empty()
    job.report_all(["b"], [saved(1, 20, [1])])
    expect job.discards("a") == [10] and job.discards("b").is_empty()
  })
}

test "toward discarding one that isn't whole, two shapes of one step count as one" {
  with_server(() => {
    job = running_job(["a", "b"], Options { copies: 1, keep: 3 })
    twenty = saved(0, 20, [0])
    thirty = [saved(0, 30, [0, 1]), saved(0, 30, [0], [2, 1, 1, 1])]
    job.report_all(["a"], [saved(0, 10, [0]), twenty, saved(0, 20, [0], [2, 1, 1, 1])] + thirty)
    expect job.discards("a").is_empty()
    job.report_all(["b"], [saved(0, 25, [0])])
    expect job.discards("a") == [10]
  })
}

test "a shape that isn't whole may go while a whole one of the same step stays" {
  with_server(() => {
    job = running_job(["a", "b"], one_copy)
    whole = [saved(0, 10, [0, 1]), saved(0, 30, [0, 1])]
    told = job.report("a", whole + [saved(0, 20, [0]), saved(0, 10, [0], [2, 1, 1, 1])])
    expect told.json_at("discard") == "[{checkpoint_json(0, 10, [2, 1, 1, 1])}]"
  })
}

// A node lists its own piece of each of these steps, and returns those that it's told to discard.
fn Job.report_own(self, name: Str, steps: [Int]) -> List<Int> {
  told = @report(name, steps.map(step => saved(1, step, [if name == "a" { 0 } else { 1 }])))
  expect told.status() == 200
  steps_to_discard(told)
}

test "one small disk doesn't stop another node from discarding" {
  set_time_limit(120s)
  with_server(() => {
    job = running_job(["a", "b"], one_copy)
    expect_ok(job.check_in("a", limit: 1))
    var on_a = List<Int>(), on_b = List<Int>()
    for step in 1..=1100 {
      on_b.push(step)
      expect job.report_own("b", on_b).is_empty()
      on_a.push(step)
      for_a = job.report_own("a", on_a)
      if step == 6 { expect for_a == [5] and job.discards("b") == [4] }
      on_a.retain(held => not for_a.has(held))
      expect job.report_own("a", on_a).is_empty()

      // By the time that b asks, only the newest checkpoint is whole.
      for_b = job.discards("b")
      on_b.retain(held => not for_b.has(held))
      expect job.report_own("b", on_b).is_empty()
      if step >= 5 { expect on_a == [step] and on_b == [step - 1, step] }
    }
  })
}

// ## An earlier job's checkpoints

test "an earlier job's checkpoint is kept until a safe one has a higher step" {
  with_server(() => {
    job = running_job(["a", "b"], one_copy)
    earlier = each(saved(0, 1_000_000, [0, 1]), saved(0, 1_000_000, [0]))
    expect_ok(job.check_in("f", memory: 1, listed: [earlier]))
    job.report_all(["a", "b"], whole_steps([10, 20]))
    expect job.discards("f").is_empty()
    job.report_all(["a", "b"], whole_steps([10, 20, 1_000_000]))
    expect job.discards("f").is_empty()
    job.report_all(["a", "b"], whole_steps([10, 20, 1_000_000, 1_000_010]))
    expect job.orders("f").json_at("discard") == "[{checkpoint_json(0, 1_000_000)}]"
  })
}

test "a node's limit doesn't have it discard an earlier job's checkpoint any sooner" {
  with_server(() => {
    job = running_job(["a", "b"], one_copy)
    listed = [saved(0, 1_000_000, [0, 1]), saved(1, 20, [0, 1])]
    expect_ok(job.check_in("f", memory: 1, listed: listed, limit: 1))
    job.report_all(["a", "b"], whole_steps([10, 20]))
    expect job.discards("f").is_empty()
    job.report_all(["a", "b"], whole_steps([10, 20, 1_000_000]))
    job.report_all(["a"], whole_steps([10, 20, 1_000_000]) + [saved(1, 1_000_010, [0])])
    expect job.discards("f").is_empty()
    job.report_all(["b"], whole_steps([10, 20, 1_000_000]) + [saved(1, 1_000_010, [1])])
    expect job.orders("f").json_at("discard")
      == "[{checkpoint_json(0, 1_000_000)},{checkpoint_json(1, 20)}]"
  })
}
