// When a node is dropped for being silent, and when it isn't.
import server/scenarios { kill, move_clock, set_disk_fault, start, wait }
import ../main { with_server }
import ./helpers { create, default_timeout, Job, Options, refusal, running_job, saved }

with scenarios

test "a node that's silent for longer than the timeout drops out" {
  with_server(() => {
    job = running_job(["a1", "a2"], default_timeout, spares: ["a3"])
    wait(29s)
    for name in ["a1", "a3"] { expect job.heartbeat(name).status() == 200 }
    expect job.heartbeat("a2", boot: "another").text_at("error") == "replaced"
    expect job.orders("a2").text_at("order") == "run"
    wait(3s)
    expect job.heartbeat("a2").text_at("error") == "not_checked_in"
    expect job.heartbeat("a1").text_at("neighbors.6.node") == "a3"
  })
}

test "nobody is dropped because the service was down or its clock jumped" {
  with_server(() => {
    job = running_job(["a1", "a2"], default_timeout)
    kill()
    wait(5m)
    start([])
    move_clock(2h)
    wait(29s)
    expect job.heartbeat("a1").text_at("order") == "run"
    wait(3s)
    expect job.heartbeat("a1").json_at("shape") == "[1,1,1,1]"
  })
}

test "a rebooted node gets a full timeout, which the process that it replaced can't extend" {
  with_server(() => {
    job = create(default_timeout)
    job.check_in_all(["a1"])
    wait(29s)
    _ = job.check_in("a1", boot: "second")
    wait(29s)
    for reply in [job.heartbeat("a1"), job.ack("a1", 1), job.report("a1", [saved(0, 10, [0])])] {
      expect reply.status() == 409 and reply.text_at("error") == "replaced"
    }

    expect job.show().int_at("checkpoints.size") == 0
    wait(3s)
    expect job.orders("a1").status() == 404
  })
}

test "a node isn't dropped as silent while its check-in is being saved" {
  with_server(() => {
    job = create(Options { ..default_timeout, nodes: 1 })
    job.check_in_all(["a1"])
    wait(29s)
    set_disk_fault(:slow(3s))
    job.check_in_all(["a1"])
    set_disk_fault(:ok)
    wait(5s)
    expect job.heartbeat("a1").status() == 200
  })
}

test "a process that checks in as its silent predecessor is being dropped stays" {
  with_server(() => {
    job = create(Options { ..default_timeout, nodes: 1 })
    job.check_in_all(["a1"])
    wait(29s)
    set_disk_fault(:slow(3s))
    expect job.check_in("a1", boot: "second").status() == 200
    set_disk_fault(:ok)
    wait(5s)
    expect job.heartbeat("a1", boot: "second").status() == 200
  })
}

test "a silent member is still dropped after the disk has been full" {
  with_server(() => {
    job = running_job(["a1", "a2"], default_timeout, spares: ["b1"])
    wait(20s)
    for name in ["a1", "b1"] { _ = job.heartbeat(name) }
    set_disk_fault(:full)
    wait(15s)
    set_disk_fault(:ok)
    wait(10s)
    expect job.heartbeat("a1").text_at("neighbors.6.node") == "b1"
  })
}

// ## Every kind of message counts as a heartbeat

type Message =
  | heartbeat
  | check_in
  | stale_check_in
  | report
  | stale_report
  | bad_report
  | ack
  | stale_ack

fn Job.send(self, name: Str, message: Message) {
  match message {
    :heartbeat => expect @heartbeat(name).status() == 200
    :check_in => expect @check_in(name).status() == 200
    :report => expect @report(name, [saved(0, 10, [0])]).status() == 200
    :bad_report => expect @report(name, [saved(9, 10, [0])]).status() == 400
    :stale_check_in => expect refusal(@check_in(name, sequence: 0)) == "409 stale"
    :stale_report => expect refusal(@report(name, [], sequence: 0)) == "409 stale"
    :ack => expect @ack(name, 1).status() == 200
    :stale_ack => expect @ack(name, 0).status() == 409
  }
}

test "any message that arrives in time earns one more timeout, even on a slow disk" {
  set_time_limit(120s)
  with_server(() => {
    job = create(Options { ..default_timeout, nodes: 1 })
    expect job.check_in("a1", sequence: 1).status() == 200
    wait(each(10s, 29s))
    sent = Clock.monotonic()
    set_disk_fault(:slow(each(1ms, 3s, 25s)), optional: true)
    job.send("a1", each(Message.all))
    set_disk_fault(:ok)

    // The timeout may count from the message or from its reply.
    delay = Clock.monotonic() - sent
    wait(29s - delay)
    expect job.orders("a1").status() == 200
    wait(3s + delay)
    expect job.orders("a1").status() == 404
  })
}
