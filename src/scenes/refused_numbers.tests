// No later arrangement takes a number that a list named when it got `bad_checkpoint`.
import tasks
import server/scenarios { kill, read_file_bytes, remove_file, start, stored_rows, wait, write_file }
import ../main { with_server }
import ./helpers {
  checkpoint_json, crash_and_restart, create, expect_ok, one_copy, Options, refusal, running_job,
  runs_first_arrangement, saved,
}

with scenarios

// Stops the service, and returns a copy of its data.
fn back_up() -> Map<Text, List<u8>?> {
  kill()
  Map.of(["0", "1", "end", "repeats"], ending => {
    ("data/state.{ending}", read_file_bytes("data/state.{ending}"))
  })
}

// Stops the service, and starts it on the copy.
fn restore(backup: Map<Text, List<u8>?>) {
  kill()
  for path, contents in backup {
    if contents is some(bytes) { write_file(path, bytes) } else { remove_file(path) }
  }

  start([])
}

test "after a restore, a lost arrangement's piece stays refused, so a restart doesn't mix two runs" {
  with_server(() => {
    job = running_job(["a", "b"], Options { copies: 0, keep: 2 })
    expect_ok(job.check_in("c", rack: "b"))
    ten = saved(1, 10, [0, 1])
    job.report_all(["a", "b"], [ten])
    backup = back_up()
    start([])
    job.drop("b")
    job.run_with(["a", "c"], 2)
    lost = [saved(2, 100, [1])]
    job.report_all(["c"], lost)

    restore(backup)
    expect refusal(job.report("c", lost)) == "400 bad_checkpoint"
    expect runs_first_arrangement(job.orders("a"))
    crash_and_restart()
    job.drop("b")
    expect job.orders("a").int_at("arrangement") == 3
    expect job.orders("a").json_at("restart") == checkpoint_json(1, 10)
    job.run_with(["a", "c"], 3)
    expect refusal(job.report("c", lost)) == "400 bad_checkpoint"

    told = job.check_in("a", boot: "second", listed: [ten, saved(3, 100, [0])])
    expect told.int_at("arrangement") == 4 and told.json_at("restart") == checkpoint_json(1, 10)
  })
}

test "arrangements are numbered above a refused number, unless it's over 1,000,000 ahead" {
  with_server(() => {
    job = create(one_copy)
    expect refusal(job.check_in("a", listed: [saved(7, 10, [0])])) == "400 bad_checkpoint"
    expect job.show().json_at("spares") == "[]"
    told = job.check_in("a")
    expect told.text_at("order") == "wait" and told.text_at("reason") == "too_few_nodes"
    told_last = job.check_in("b")
    expect told_last.int_at("arrangement") == 8 and told_last.json_at("restart") == "null"

    job.run_with(["a", "b"], 8)
    for number in [7, 1_000_009] {
      expect refusal(job.report("a", [saved(number, 10, [0])])) == "400 bad_checkpoint"
    }

    expect job.arrange().int_at("arrangement") == 9
    expect refusal(job.report("a", [saved(1_000_009, 10, [0])])) == "400 bad_checkpoint"
    expect job.arrange().int_at("arrangement") == 1_000_010
  })
}

test "a refused check-in saves nothing but the numbers that it named" {
  with_server(() => {
    job = running_job(["a1", "a2"])
    _ = job.report("a1", [saved(1, 10, [0, 1])], sequence: 5)
    before = stored_rows()
    told =
      job.check_in(each("a1", "b1"), 4096, "second", [saved(each(1, 7), 10, [0], [1, 1, 1, 1])], 9)
    expect refusal(told) == "400 bad_checkpoint"
    expect stored_rows().filter(row => row.table != "simulations")
      == before.filter(row => row.table != "simulations")
  })
}

test "whatever fails, no arrangement takes a number once a list has been refused for it" {
  with_server(() => {
    job = create()
    names = ["a1", "a2"]
    job.check_in_all(names)
    replies = simulate(() => tasks.map(names, name => job.report(name, [saved(7, 10, [0])])))
    number = job.arrange().int_at("arrangement")
    expect number == 8 or (number == 2 and replies.all(reply => reply.end is not :status(400)))
  })
}

test "when refused lists race a failure, the arrangement is numbered before them or above one" {
  with_server(() => {
    job = running_job(["a1", "a2"], spares: ["b1"])
    _ = simulate(only: [], () => {
      tasks.all(
        () => tasks.map([7, 5], number => job.report("a1", [saved(number, 10, [0])])),
        () => job.drop("a2"),
      )
    })

    first = job.orders("a1").int_at("arrangement")
    expect first is 2 | 6 | 8 and job.arrange().int_at("arrangement") == max(first, 7) + 1
  })
}

// ## Generated histories

// How far a number is above the latest arrangement's.
table Distance | above: Int {
  earlier      | -1
  latest       | 0
  next         | 1
  near         | 3
  farthest     | 1_000_000
  too_far      | 1_000_001
  far_too_far  | 1 << 62
}

// An entry in a list. No arrangement has the shape of one that `is_misshapen`.
data Mention { distance: Distance, has_pieces: Bool, is_misshapen: Bool }

// How a list is sent. The last two are refused for something other than their checkpoints.
type Sender = list | check_in | newcomer | reboot | replaced | stale

type Incident = names(Sender, Mention, List<Mention>) | joins | leaves | all_ack | arrange | crash

test "however an arrangement comes about, it takes the first number above all that were refused" (
  gathers: Bool,
  is_warm: Bool,
  incidents: List<Incident>,
) {
  set_time_limit(120s)
  with_server(() => {
    job = create(Options { gather_seconds: Int(gathers) })
    _ = job.check_in("a1", sequence: 1)
    var latest = 0, refused = List<Int>(), boot = "first"
    warm_up: List<Incident> = if is_warm { [:joins, :all_ack] } else { [] }
    for turn, incident in warm_up + incidents.first_items(8) + [:joins, :leaves] {
      match incident {
        :names(sender, first, others) => {
          mentions = [first] + others.first_items(2)
          numbers = mentions.map(mention => max(latest + mention.distance.above, 0))
          listed = List.filled_by(mentions.size, n => {
            pieces: List<Int> = if mentions[n].has_pieces { [0] } else { [] }
            saved(numbers[n], 10, pieces, [1, 1, 1, if mentions[n].is_misshapen { 3 } else { 2 }])
          })

          before = job.show().body
          reply = match sender {
            :list => job.report("a1", listed, boot)
            :check_in => job.check_in("a1", 2048, boot, listed)
            :newcomer => job.check_in("b{turn}", 1, listed: listed)
            :reboot => job.check_in("a1", 2048, "boot {turn}", listed, sequence: 1)
            :replaced => job.report("a1", listed, "never")
            :stale => job.report("a1", listed, boot, sequence: 0)
          }

          if reply.status() == 200 {
            if sender is :reboot { boot = "boot {turn}" }
          } else {
            expect job.show().body == before
            if refusal(reply) == "400 bad_checkpoint" {
              refused += numbers.filter(number => number <= latest + 1_000_000)
            }
          }
        }
        :joins => _ = job.check_in("a2")
        :leaves => _ = job.delete("a2")
        :all_ack => _ = (job.ack("a1", latest, boot), job.ack("a2", latest))
        :arrange => _ = job.arrange()
        :crash => { crash_and_restart() }
      }

      if gathers { wait(3s) }
      if job.stage() is "loading" | "running" {
        number = job.show().int_at("arrangement.number")
        expect number == latest or number == max(latest, refused.max() else 0) + 1
        latest = number
      }
    }
  })
}
