// The pause that `gather_seconds` puts before each arrangement.
import json
import server/scenarios {
  becomes_true, checkpoint, kill, move_clock, set_disk_fault, start, stored_rows, wait,
}
import ../main { with_server }
import ./helpers { create, default_timeout, Job, operator, Options, refusal, running_job, saved }

with scenarios

const eight = ["n0", "n1", "n2", "n3", "n4", "n5", "n6", "n7"]

// Eight members are running arrangement 1. Each holds its own piece of step 900, and n0 has all of
// step 10 too. This also returns each one's list.
fn eight_with_saved_work(gather_seconds: Int) -> (Job, List<List<Text>>) {
  job = running_job(eight, Options { gather_seconds })
  var lists = List<List<Text>>()
  for name in eight {
    orders = job.orders(name)
    shape = List.filled_by(4, axis => orders.int_at("shape.{axis}"))
    var listed: List<Text> = [saved(1, 900, [orders.int_at("block")], shape)]
    if name == "n0" {
      listed.push(saved(1, 10, List.filled_by(8, block => block), shape))
    }

    expect job.report(name, listed).status() == 200
    lists.push(listed)
  }

  (job, lists)
}

// ## Waiting for stragglers

test "after an outage, the first node back waits for the rest" {
  with_server(() => {
    (job, lists) = eight_with_saved_work(5)

    // If n0 goes first, no checkpoint is whole for the others.
    first = each(0, 1)
    for n in 0..8 { job.drop(eight[(first + n) % 8]) }
    expect job.stage() == "gathering"
    wait(7s)
    expect job.stage() == "too_few_nodes"

    told = job.check_in("n0", boot: "second", listed: lists[0])
    expect told.body == `{"order":"wait","reason":"gathering"}`
    wait(3s)
    for n in 1..8 { _ = job.check_in(eight[n], boot: "second", listed: lists[n]) }
    wait(1900ms)
    expect job.stage() == "gathering"
    wait(2100ms)
    shown = job.show()
    expect shown.int_at("arrangement.number") == 2 and shown.int_at("arrangement.members.size") == 8
    expect eight.all(name => job.orders(name).int_at("restart.step") == 900)
  })
}

test "the first arrangement pauses too, until an operator asks for it" {
  with_server(() => {
    job = create(Options { gather_seconds: 60 })
    names = ["a1", "a2"]
    job.check_in_all(names)
    expect names.all(name => job.orders(name).text_at("reason") == "gathering")
    expect operator().post("{job.path}/arrange", "\{}").int_at("arrangement") == 1
    expect names.all(name => job.orders(name).text_at("order") == "load")
    wait(70s)
    expect job.orders("a1").int_at("arrangement") == 1
  })
}

test "during a pause, the status has no arrangement, and no acknowledgment counts" {
  with_server(() => {
    (job, lists) = eight_with_saved_work(5)
    _ = job.check_in("n1", boot: "second", listed: lists[1])
    expect eight.all(name => job.orders(name).body == `{"order":"wait","reason":"gathering"}`)
    for number in [1, 2] { expect refusal(job.ack("n0", number)) == "409 not_current" }
    shown = job.show()
    expect not shown.contains("members") and shown.json_at("spares") == json.encode(eight)
    expect shown.int_at("simulation.setup.gather_seconds") == 5
    expect operator().get("/simulations").text_at("simulations.0.reason") == "gathering"
  })
}

type Seconds = Int where 1 <= it <= 5
type Percent = Int where 0 <= it < 100
type OneOfEight = Int where 0 <= it < 8
type Happening = reboots | reboots_twice | leaves_and_returns | erases_and_lists

test "whenever members come back within a pause, one arrangement has them all, in their blocks" (
  seconds: Seconds,
  offset: Percent,  // of a second, since the service looks once a second
  first: OneOfEight,
  others: List<(Percent, OneOfEight, Happening)>,
) {
  set_time_limit(120s)
  with_server(() => {
    (job, lists) = eight_with_saved_work(seconds)
    blocks = eight.map(name => job.orders(name).int_at("block"))
    pause = Duration.from_seconds(seconds)
    wait(10ms * offset)
    began = Clock.monotonic()
    _ = job.check_in(eight[first], boot: "second", listed: lists[first])
    for turn, (percent, n, happening) in others.first_items(6).sorted_by(other => other.0) {
      wait(began + pause * percent / 101 - Clock.monotonic())
      (name, boot) = (eight[n], "boot {turn}")
      match happening {
        :reboots => {}
        :reboots_twice => _ = job.check_in(name, boot: "brief {turn}")
        :leaves_and_returns => job.drop(name)
        :erases_and_lists => _ = job.check_in(name, boot: boot)
      }

      expect job.check_in(name, boot: boot, listed: lists[n]).text_at("reason") == "gathering"
    }

    wait(began + pause - 1ms - Clock.monotonic())
    expect job.stage() == "gathering"
    wait(2100ms)
    for n, name in eight {
      orders = job.orders(name)
      expect orders.int_at("arrangement") == 2 and orders.int_at("restart.step") == 900
      expect orders.int_at("block") == blocks[n]
    }
  })
}

// ## When a pause ends

test "neither a refused arrange, a timeout nor a new date moves the end of a pause" {
  with_server(() => {
    job = create(Options { ..default_timeout, gather_seconds: 40 })
    job.check_in_all(["a1", "a2"])
    wait(35s)
    expect job.orders("a1").status() == 404
    expect refusal(job.arrange()) == "409 too_few_nodes"
    move_clock(each(2h, -2h))
    job.check_in_all(["b1", "b2"])
    wait(4900ms)
    expect job.stage() == "gathering"
    wait(2100ms)
    expect job.orders("b1").int_at("arrangement") == 1
  })
}

test "a pause gets its full time, even just after an operator has ended another" {
  with_server(() => {
    job = create(Options { gather_seconds: 10 })
    job.check_in_all(["a1", "a2"])
    wait(8s)
    _ = job.arrange()
    _ = job.check_in("a1", boot: "second")
    wait(9900ms)
    expect job.stage() == "gathering"
    wait(2100ms)
    expect job.orders("a1").int_at("arrangement") == 2
  })
}

test "a pause begins afresh when the service restarts, and still keeps the members' blocks" {
  with_server(() => {
    job = create(Options { gather_seconds: 10 })
    job.check_in_all(["a1", "a2"])
    _ = job.arrange()
    job.check_in_all(["a3"])
    job.drop("a1")
    wait(8s)
    kill()
    wait(1m)
    start([])
    wait(9900ms)
    expect job.stage() == "gathering"
    wait(2100ms)
    expect job.orders("a2").int_at("block") == 1 and job.orders("a3").int_at("block") == 0
  })
}

test "pauses that are due together don't wait in line for the disk" {
  with_server(() => {
    jobs = List.filled_by(20, _ => create(Options { nodes: 1, gather_seconds: 5 }))
    for job in jobs { job.check_in_all(["a1"]) }
    set_disk_fault(:slow(200ms))
    wait(7s)
    expect jobs.all(job => job.stage() == "loading")
  })
}

test "a pause that can't be ended on a full disk ends once there's room" {
  with_server(() => {
    job = create(Options { gather_seconds: 5 })
    job.check_in_all(["a1", "a2"])
    set_disk_fault(:full)
    wait(10s)
    set_disk_fault(:ok)
    expect becomes_true(4s, () => job.stage() == "loading")
  })
}

test "an arrange or a removal that races the end of a pause has the last word" {
  with_server(() => {
    job = create(Options { gather_seconds: 2 })
    job.check_in_all(["a1", "a2"])
    wait(1500ms)
    set_disk_fault(:slow(3s))
    if each(true, false) {
      expect job.arrange().int_at("arrangement") == 1
      wait(10s)
      expect job.orders("a1").int_at("arrangement") == 1
    } else {
      expect operator().delete(job.path).status() == 204
      since = checkpoint()
      wait(10s)
      expect stored_rows("seats").is_empty() and not since.was_logged("couldn't end")
    }
  })
}
