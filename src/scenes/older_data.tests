// Data that earlier versions wrote still opens. The oldest folder is first.
import server/scenarios
import ../main { with_data }
import ./helpers {
  checkpoint_json, crash_and_restart, job_with, refusal, runs_first_arrangement, saved, sources,
}

with scenarios

// The program wrote this folder before it recorded shapes. It has two simulations, each with the
// members a1 and a2. In the first, arrangement 1 is running. In the second, 1 never ran, 2 did, and
// 3 is loading.
const data_before_shapes: [(Str, [u8])] = embed "../../test/data_before_shapes/"

test "data from before shapes goes on running, and its next arrangement's shape is checked" {
  with_data(data_before_shapes, () => {
    job = job_with("066489103dca303b19903a0f408ffb08", "e328473d4b892aa557b6cb47f9edc817")
    expect job.orders("a1").text_at("order") == "run"
    expect job.show().int_at("simulation.setup.gather_seconds") == 0
    expect job.report("a1", [saved(1, 10, [0, 1])]).status() == 200
    job.drop("a2")
    expect job.orders("a1").int_at("arrangement") == 2
    expect job.ack("a1", 2).json_at("shape") == "[1,1,1,1]"
    expect refusal(job.report("a1", [saved(2, 20, [0, 1])])) == "400 bad_checkpoint"
    expect job.report("a1", [saved(1, 10, [0, 1]), saved(2, 20, [0], [1, 1, 1, 1])]).status() == 200
  })
}

test "in data from before shapes, just the arrangements up to the last that ran take any shape" {
  with_data(data_before_shapes, () => {
    job = job_with("066489103e916866270755f3db536f94", "f5308d66e8d0bc3251e601e6e71ec2b5")
    expect refusal(job.report("a1", [saved(3, 10, [0])])) == "400 bad_checkpoint"
    job.run_with(["a1", "a2"], 3)
    crash_and_restart()
    for number in 0..=4 {
      for blocks in 1..=4 {
        is_taken = if number <= 2 { blocks != 3 } else { (number, blocks) == (3, 2) }
        expect job.report("a1", [saved(number, 10, [0], [1, 1, 1, blocks])]).status()
          == if is_taken { 200 } else { 400 }
      }
    }
  })
}

// The program wrote this folder before it had `copies`. Nodes a and b, in racks r1 and r2, are
// running arrangement 1, and each lists all of steps 10, 20 and 30.
const data_before_copies: [(Str, [u8])] = embed "../../test/data_before_copies/"

test "data from before copies goes on running, with nothing to fetch or discard" {
  with_data(data_before_copies, () => {
    job = job_with("066489a45a9568d43f95bcc1e24e4d8b", "53214708c39daac6528e436b2b66ec9f")
    expect job.copies_and_keep() == (0, 2)
    for name in ["a", "b"] {
      orders = job.heartbeat(name)
      expect orders.text_at("order") == "run" and orders.int_at("arrangement") == 1
      expect not orders.contains("fetch") and not orders.contains("discard")
    }

    shown = job.show()
    for at, step in [30, 20, 10] {
      expect shown.json_at("checkpoints.{at}")
        == "\{\"checkpoint\":{checkpoint_json(1, step)},\"surviving\":2,\"holders\":2,\"racks\":2}"
    }

    expect not shown.contains("fetching")
  })
}

// The program wrote this folder before it had `max_checkpoints`. `copies` is 2 and `keep` is 3.
// Nodes a and b are running arrangement 1, and each lists all of steps 10, 20, 30 and 40.
const data_before_limits: [(Str, [u8])] = embed "../../test/data_before_limits/"

test "data from before limits goes on running, and no node has one" {
  with_data(data_before_limits, () => {
    job = job_with("06648c73d5c3608f8ce7044cb51c7fc7", "cea4228b071e5a9c7c6f9842726b43ba")
    for name in ["a", "b"] {
      expect runs_first_arrangement(job.heartbeat(name)) and job.discards(name) == [10]
    }
  })
}

// The program wrote this folder before it kept a rack with each list. `copies` is 2. The spares a1
// to a4, and b1 and b2, which are loading arrangement 1, all list step 10 of an earlier job.
const data_before_racks: [(Str, [u8])] = embed "../../test/data_before_racks/"

test "data from before lists had racks still has the nearest sources, and is still safe" {
  with_data(data_before_racks, () => {
    job = job_with("0664904f8262086df32d3227471d3147", "21da0c2892cd4722ea85d95db4df1335")
    for _ in 0..2 {
      orders = job.orders("b2")
      expect orders.text_at("order") == "load" and orders.int_at("arrangement") == 1
      expect sources(orders, "load.0") == ["b2", "b1", "a1", "a2"]
      expect job.coverage() == "6 2 true"
      crash_and_restart()
    }

    job.drop("a1")
    expect job.coverage() == "5 2 true" and job.fetching() == "[]"
  })
}

// The program wrote this folder when only whole checkpoints counted toward `keep`. `copies` is 1
// and `keep` is 2. Nodes a and b are running arrangement 1. Node a has a limit of 1, and lists
// piece 0 of step 5, and b lists piece 1 of steps 1 to 5.
const data_before_partials: [(Str, [u8])] = embed "../../test/data_before_partials/"

test "data in which old pieces have piled up goes on running, and they're discarded" {
  with_data(data_before_partials, () => {
    job = job_with("0664904f6fa910d1296a82d344dd3617", "f74d641033b3f9e8364cadaf11e8b6cb")
    for name in ["a", "b"] { expect runs_first_arrangement(job.heartbeat(name)) }
    expect job.discards("b") == [1, 2, 3] and job.discards("a").is_empty()
    expect job.arrange().int_at("arrangement") == 2
    expect job.orders("a").json_at("restart") == checkpoint_json(1, 5)
  })
}
