// Which of a node's lists of checkpoints are accepted.
import tasks
import server/scenarios { wait }
import ../main { with_server }
import ./helpers {
  crash_and_restart, create, default_timeout, expect_ok, one_copy, refusal, running_job, saved,
  whole_steps,
}

with scenarios

// ## Checkpoints that can't have been saved

test "a checkpoint that can't exist is refused" {
  with_server(() => {
    job = running_job(["a1", "a2"], spares: ["b1"])
    for bad in [
      saved(2, 10, [0]),
      saved(1, -1, [0]),
      saved(1, 10, [2]),
      saved(1, 10, [0], [1, 1, 1, 3]),
    ] {
      expect job.report("a1", [bad]).status() == 400
    }
  })
}

test "an arrangement can't have saved anything until its last member has acknowledged" {
  with_server(() => {
    job = create()
    job.check_in_all(["a1", "a2"])
    for name in ["a1", "a2"] {
      expect job.report("a1", [saved(1, 10, [0, 1])]).text_at("error") == "bad_checkpoint"
      _ = job.ack(name, 1)
    }

    expect job.report("a1", [saved(1, 10, [0, 1])]).text_at("order") == "run"
  })
}

test "one piece in the wrong shape doesn't pass for the whole grid" {
  with_server(() => {
    job = running_job(["a1", "a2"])
    expect job.report("a1", [saved(1, 10, [0, 1])]).status() == 200
    expect refusal(job.report("a2", [saved(1, 20, [0], [1, 1, 1, 1])])) == "400 bad_checkpoint"
    crash_and_restart()
    expect refusal(job.report("a2", [saved(1, 20, [0], [1, 1, 1, 1])])) == "400 bad_checkpoint"
    expect job.report("a2", [saved(0, 20, [0], [1, 1, 1, 1])]).status() == 200
    expect job.arrange().status() == 200
    expect job.orders("a1").json_at("restart") == `{"arrangement":1,"step":10,"shape":[1,1,1,2]}`
  })
}

test "an arrangement that was passed over can't have saved anything" {
  with_server(() => {
    job = create()
    job.check_in_all(["a1", "a2"])
    expect job.arrange().int_at("arrangement") == 2
    job.run_with(["a1", "a2"], 2)
    for listed in [saved(1, 10, [0, 1]), saved(1, 10, [])] {
      expect refusal(job.report("a1", [listed])) == "400 bad_checkpoint"
      expect refusal(job.check_in("a3", listed: [listed])) == "400 bad_checkpoint"
    }

    expect job.orders("a3").status() == 404
    expect job.report("a1", [saved(2, 10, [0, 1]), saved(2, 20, [])]).status() == 200
    expect job.check_in("a3", listed: [saved(2, 10, [0, 1])]).status() == 200
  })
}

// ## Lists that arrive late

test "a late list doesn't hide a newer one" {
  with_server(() => {
    job = running_job(["a1", "a2"])
    (older, newer) = ([saved(1, 10, [0, 1])], [saved(1, 900, [0, 1])])
    expect job.report("a1", newer, sequence: 5).status() == 200
    expect refusal(job.report("a1", older, sequence: 4)) == "409 stale"
    expect refusal(job.check_in("a1", listed: older, sequence: 4)) == "409 stale"
    crash_and_restart()
    expect refusal(job.check_in("a1", listed: older, sequence: 4)) == "409 stale"
    expect job.show().int_at("checkpoints.0.checkpoint.step") == 900
    expect job.report("a1", newer, sequence: 5).status() == 200
    job.drop("a2")
    expect job.orders("a1").int_at("restart.step") == 900
    expect job.check_in("a1", boot: "second", sequence: 0).status() == 200
  })
}

test "a sequence is a whole number from 0, and counts even if the pieces are the same" {
  with_server(() => {
    job = running_job(["a1", "a2"])
    expect job.report("a1", [], sequence: -1).status() == 400
    expect job.check_in("a1", sequence: -1).status() == 400
    for sequence in [0, Int.max_value()] {
      expect job.report("a1", [], sequence: sequence).status() == 200
    }

    expect refusal(job.report("a1", [], sequence: Int.max_value() - 1)) == "409 stale"
  })
}

test "a replaced process's numbers don't count against its successor, nor a timed-out one's" {
  with_server(() => {
    job = create(default_timeout)
    _ = job.check_in("a1", sequence: 5)
    _ = job.check_in("a1", boot: "second", sequence: 3)
    for sequence in [1, 9] {
      expect refusal(job.check_in("a1", sequence: sequence)) == "409 replaced"
      expect refusal(job.report("a1", [], sequence: sequence)) == "409 replaced"
    }

    expect job.report("a1", [], "second", sequence: 3).status() == 200
    wait(33s)
    expect job.check_in("a1", boot: "second", sequence: 0).status() == 200
  })
}

test "of lists that are sent together, the one with the highest number stands" {
  with_server(() => {
    job = running_job(["a1", "a2"])
    _ = simulate(only: [], () => {
      tasks.map_index(4, n => job.report("a1", [saved(1, n, [0, 1])], sequence: n))
    })

    expect job.show().int_at("checkpoints.0.checkpoint.step") == 3
  })
}

type Sequence = Int where 0 <= it < 4

// How a list is sent. One that `moves` has the same boot and a new memory, and one that's `wrong`
// has a shape that never ran.
type Carrier = list | check_in | moves | wrong | reboot | after_a_drop

test "in whatever order a process's lists arrive, none replaces one with a higher number" (
  messages: List<(Carrier, Sequence?)>,
) {
  set_time_limit(120s)
  with_server(() => {
    job = running_job(["a1", "a2"])
    _ = job.report("a2", [], sequence: 9)  // Another node's numbers make no difference.
    var boot = "first", accepted = List<Int>()
    for step, (carrier, sequence) in messages.first_items(10) {
      if carrier is :reboot { boot = "boot {step}" }
      if carrier is :after_a_drop { job.drop("a1") }
      if carrier is :reboot | :after_a_drop { accepted = [] }

      before = job.show().body
      listed = [saved(1, step, [0], [1, 1, 1, if carrier is :wrong { 1 } else { 2 }])]
      reply = match carrier {
        :list | :wrong => job.report("a1", listed, boot, sequence)
        :moves => job.check_in("a1", 4096 + step, boot, listed, sequence)
        else => job.check_in("a1", 2048, boot, listed, sequence)
      }

      shown = job.show()
      is_late = sequence is some(number) and accepted.any(earlier => earlier > number)
      if is_late or carrier is :wrong {
        expect refusal(reply) == if is_late { "409 stale" } else { "400 bad_checkpoint" }
        expect shown.body == before
      } else {
        expect reply.status() == 200 and shown.int_at("checkpoints.0.checkpoint.step") == step
        if sequence is some(number) { accepted.push(number) }
      }
    }
  })
}

// ## Repeats and limits

test "a piece that's listed twice counts once, and two entries for a checkpoint add up" {
  with_server(() => {
    job = running_job(["a", "b"], one_copy)
    expect_ok(job.report("a", [saved(1, 10, [0, 0]), saved(1, 10, [0])]))
    expect job.show().int_at("checkpoints.size") == 1
    expect job.show().int_at("checkpoints.0.surviving") == 1 and job.coverage() == "0 0 false"

    expect_ok(job.report("a", [saved(1, 10, [1]), saved(1, 10, [0, 1])]))
    expect job.show().int_at("checkpoints.size") == 1
    expect job.show().int_at("checkpoints.0.surviving") == 2 and job.coverage() == "1 1 true"
  })
}

test "a list or a check-in with one checkpoint too many changes nothing, not even the sequence" {
  with_server(() => {
    job = running_job(["a", "b"], one_copy)
    steps = List.filled_by(1025, n => saved(1, n + 1, [0]))
    expect_ok(job.report("a", steps[..1024], sequence: 1))
    before = job.show().body

    expect refusal(job.report("a", steps, sequence: 9)) == "409 too_many_pieces"
    rebooted = job.check_in("b", boot: "second", listed: [saved(1, 1025, [1])])
    expect refusal(rebooted) == "409 too_many_pieces"
    expect job.show().body == before and job.heartbeat("b").text_at("order") == "run"
    expect_ok(job.report("a", steps[1..], sequence: 2))
  })
}

test "a list can have 1 MiB, and no more" {
  with_server(() => {
    job = running_job(["a", "b"], one_copy)
    expect_ok(job.report("a", whole_steps([10])))
    (path, empty) = ("{job.path}/nodes/a/checkpoints", `{"boot":"first","checkpoints":[]}`)
    expect job.client.put(path, empty.pad_end(1_048_577)).status() == 413
    expect job.show().int_at("checkpoints.0.checkpoint.step") == 10
    expect_ok(job.client.put(path, empty.pad_end(1_048_576)))
    expect job.show().int_at("checkpoints.size") == 0
  })
}
