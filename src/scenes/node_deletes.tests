// A node's DELETE, by which it leaves or is reported as failed.
import tasks
import server/scenarios { BodyType, Reply, close, write }
import ../main { with_server }
import ./helpers {
  create, Job, one_copy, operator, refusal, running_job, runs_first_arrangement, saved,
}

with scenarios

// Writes the request out, since a TestClient chooses for itself how to frame a body.
fn Job.delete_by_hand(self, name: Str, framing: Str, body: Str) -> Reply {
  var request = "DELETE {@path}/nodes/{name} HTTP/1.1\r\nhost: 127.0.0.1\r\n"
  for (header, value) in @client.headers { request.add("{header}: {value}\r\n") }
  replies = write("by hand", "{request}{framing}\r\n\r\n{body}", 2s)
  close("by hand")
  replies[0]
}

// ## Which process is dropped

test "a late report of a failure doesn't drop the process that came after" {
  with_server(() => {
    job = running_job(["a1", "a2"])
    _ = job.report("a1", [saved(1, 10, [0, 1]), saved(1, 900, [0])])
    _ = job.check_in("a2", boot: "second", listed: [saved(1, 900, [1])])
    orders = job.orders("a1")
    expect orders.int_at("arrangement") == 2 and orders.int_at("restart.step") == 900

    late = job.delete("a2", "first")
    expect job.orders("a1").body == orders.body
    expect refusal(late) == "409 replaced"
    expect orders.text_at("neighbors.6.boot") == "second"
    shown = job.show()
    expect shown.text_at("arrangement.members.0.boot") == "first"
    expect shown.text_at("arrangement.members.1.boot") == "second"

    expect job.delete("a2", "second").status() == 204
    alone = job.orders("a1")
    expect alone.int_at("arrangement") == 3 and alone.json_at("shape") == "[1,1,1,1]"
    expect alone.int_at("restart.step") == 10
    expect refusal(job.delete("a2", "second")) == "404 not_checked_in"
  })
}

test "a node that reboots as its failure is reported stays, whichever comes first" {
  with_server(() => {
    job = running_job(["a1", "a2"])
    _ = simulate(only: [], () => {
      tasks.all(() => job.delete("a2", "first"), () => job.check_in("a2", boot: "second"))
    })

    expect job.orders("a1").text_at("neighbors.6.boot") == "second"
  })
}

// A boot is any text, so these have what a query has to escape.
const odd_boots = ["1", "01", "a b", "a+b", "a%20b", "a&boot=1", "é/?#"]

type Process = Int where 0 <= it < 7
type Failure = reboot | of_latest | of(Process) | of_whoever

test "a report of a failure drops the process that it names, and no other" (events: List<Failure>) {
  set_time_limit(120s)
  with_server(() => {
    job = running_job(["a1", "a2"])
    var started = 0, present: Text? = "first", latest = "first"
    for event in events.first_items(7) {
      if event is :reboot {
        latest = odd_boots[started]
        expect job.check_in("a2", boot: latest, listed: [saved(1, started, [0, 1])]).status() == 200
        (started, present) = (started + 1, latest)
        continue
      }

      named: Text? = match event {
        :of(process) => odd_boots[process]
        :of_latest => latest
        else => none
      }

      before = job.show().body
      reply = job.delete("a2", named)
      if present is not none and (named is none or named == present) {
        expect reply.status() == 204 and job.orders("a2").status() == 404
        present = none
      } else {
        expect job.show().body == before
        expect refusal(reply) == if present is none { "404 not_checked_in" } else { "409 replaced" }
      }
    }
  })
}

// ## Requests that aren't understood

test "a boot that's empty, too long or given twice drops nobody" {
  with_server(() => {
    job = running_job(["a1", "a2"])
    for query in ["boot=", "boot", "boot={"x".repeat(256)}", "boot=other&boot=first"] {
      expect job.client.delete("{job.path}/nodes/a2?{query}").status() == 400
    }

    expect job.orders("a2").text_at("order") == "run"
  })
}

test "a DELETE with its boot in the body, or with another parameter, drops nobody" {
  with_server(() => {
    job = create(one_copy)
    _ = job.check_in("a", boot: "2")
    _ = job.check_in("b")
    _ = (job.ack("a", 1, boot: "2"), job.ack("b", 1))
    path = "{job.path}/nodes/a"
    for client in [job.client, operator()] {
      for body in [`{"boot":"1"}`, `{"boot":"2"}`, `{}`] {
        expect client.call("DELETE", path, body).status() == 400
      }

      for query in ["Boot=1", "boot=2&x=1"] {
        expect client.delete("{path}?{query}").status() == 400
      }
    }

    expect runs_first_arrangement(job.orders("a"))
    expect refusal(job.delete("a", "1")) == "409 replaced"
    expect job.client.delete(path + each("?boot=2", "")).status() == 204
  })
}

test "a DELETE's body is refused even if it's chunked and empty, but a length of 0 is no body" {
  with_server(() => {
    job = running_job(["a", "b"], one_copy)
    expect job.delete_by_hand("a", "transfer-encoding: chunked", "0\r\n\r\n").status() == 400
    expect job.client.call("DELETE", "{job.path}/nodes/a", " ".repeat(65_537)).status() == 413
    expect job.heartbeat("a").text_at("order") == "run"
    expect job.delete_by_hand("a", "content-length: 0", "").status() == 204
  })
}

type ParameterName = boot | escaped_boot | capital | plural | indexed | spaced | nameless | other

table ParameterName.spelling(self) -> Str {
  :boot         => "boot"
  :escaped_boot => "%62oot"
  :capital      => "Boot"
  :plural       => "boots"
  :indexed      => "boot%5B%5D"
  :spaced       => "+boot"
  :nameless     => ""
  :other        => "x"
}

type BodyText = Int where 0 <= it < 6

const odd_bodies = [`{"boot":"old"}`, `{"boot":"first"}`, `{}`, "boot=old", "null", " "]

// Each parameter's value is the live process's boot, or an older one.
test "a DELETE is only obeyed if all that it says is understood" (
  parameters: List<(ParameterName, Bool)>,
  body: (BodyText, BodyType)?,
  is_operator: Bool,
) {
  set_time_limit(120s)
  with_server(() => {
    job = running_job(["a1", "a2"])
    sent = parameters.first_items(2)
    query =
      sent.map(((name, is_live)) => "{name.spelling()}={if is_live { "first" } else { "old" }}")
    path = "{job.path}/nodes/a2?{query.join("&")}"
    client = if is_operator { operator() } else { job.client }
    reply = match body {
      some((text, kind)) => client.call("DELETE", path, odd_bodies[text], kind)
      none => client.delete(path)
    }

    expected = match sent {
      _ if body is not none => 400
      [] | [(:boot | :escaped_boot, true)] => 204
      [(:boot | :escaped_boot, false)] => 409
      else => 400
    }

    expect reply.status() == expected
    expect job.orders("a2").status() == if expected == 204 { 404 } else { 200 }
  })
}
