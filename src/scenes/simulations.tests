// How an operator creates, reads and removes simulations.
import server/scenarios { stored_rows }
import ../main { with_server }
import ./helpers {
  create, long_grid, one_copy, operator, Options, post_simulation, running_job, saved, two_copies,
}

with scenarios

test "a setup that could never be arranged is refused" {
  with_server(() => {
    for options in [
      Options { nodes: 3 },
      Options { nodes: 0 },
      Options { nodes: 8192 },
      Options { nodes: 4, min_nodes: 5 },
      Options { grid: [4, 4, 4] },
      Options { grid: [4, 4, 4, 0] },
      Options { grid: [4, 4, 4, 4, 4] },
    ] {
      expect post_simulation(options).status() == 400
    }
  })
}

test "a pause is from 0 to 3,600 seconds" {
  with_server(() => {
    for (seconds, status) in [(-1, 400), (0, 201), (3600, 201), (3601, 400)] {
      expect post_simulation(Options { gather_seconds: seconds }).status() == status
    }
  })
}

test "copies is from 0 to 3, and keep is from 1 to 8" {
  with_server(() => {
    for (copies, keep) in [(-1, 1), (4, 1), (2, 0), (2, 9)] {
      expect post_simulation(Options { copies, keep }).status() == 400
    }

    for (copies, keep) in [(0, 1), (3, 8)] {
      expect create(Options { copies, keep }).copies_and_keep() == (copies, keep)
    }

    expect create().copies_and_keep() == (0, 2)
  })
}

test "an operator sees the whole map" {
  with_server(() => {
    job = running_job(["a1", "a2"], Options { grid: long_grid }, spares: ["b1"])
    _ = job.report("a1", [saved(1, 10, [0, 1]), saved(1, 20, [0])])
    shown = job.show()
    expect shown.text_at("simulation.status") == "running" and shown.json_at("spares") == `["b1"]`
    expect shown.text_at("arrangement.members.1.node") == "a2"
    expect shown.json_at("arrangement.members.1.region.origin") == "[0,0,0,16]"
    expect shown.int_at("checkpoints.0.checkpoint.step") == 20
    expect shown.int_at("checkpoints.0.surviving") == 1

    other = create()
    expect operator().get("/simulations").text_at("simulations.1.reason") == "too_few_nodes"
    expect other.client.get(job.path).status() == 403
    expect other.client.get("/simulations").status() == 403
  })
}

test "simulations are listed 100 to a page" {
  with_server(() => {
    paths = List.filled_by(101, _ => create(one_copy).path)
    first = operator().get("/simulations")
    expect first.int_at("simulations.size") == 100
    second = operator().get("/simulations?from={first.text_at("next").percent_encode()}")
    expect second.int_at("simulations.size") == 1 and not second.body.contains(`"next"`)

    ids = List.filled_by(100, n => first.text_at("simulations.{n}.id"))
      + [second.text_at("simulations.0.id")]
    expect Set.of(ids.map(id => "/simulations/{id}")) == Set.of(paths)
  })
}

test "removing a simulation ends its key, and leaves other simulations alone" {
  with_server(() => {
    job = running_job(["a1", "a2"], spares: ["b1"])
    other = running_job(["a1", "a2"], spares: ["b1"])
    _ = job.report("a1", [saved(1, 10, [0, 1])], sequence: 1)
    expect job.client.delete(job.path).status() == 403
    expect operator().delete(job.path).status() == 204
    expect job.show().status() == 404 and job.heartbeat("a1").status() == 401
    expect other.heartbeat("a1").text_at("order") == "run"
    expect stored_rows("nodes").size == 3 and stored_rows("seats").size == 2
    expect stored_rows("boots.arrivals").size == 3 and stored_rows("runs").size == 1
    expect stored_rows("sequences").is_empty()
  })
}

test "removing a simulation removes its fetches and counts, and no other's" {
  with_server(() => {
    job = running_job(["a", "b"], two_copies)
    other = running_job(["a", "b"], two_copies)
    for pair in [job, other] {
      pair.report_all(["a"], [saved(1, 10, [0, 1])])
      pair.report_all(["b"], [saved(1, 10, [1])])
    }

    expect operator().delete(job.path).status() == 204
    expect stored_rows("fetches").size == 1 and stored_rows("copied").size == 1
    expect other.fetches("b") == ["10/0 from a"]
  })
}
