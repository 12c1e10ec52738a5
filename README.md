# Lattice Node Neighbor Maps
This HTTP service shares a physics simulation out among compute nodes, and gets it running again when one
of them fails. The simulation's grid has four dimensions, and wraps around at its edges. The service tells
each node which part of it to compute, who its eight neighbors are, and what saved work to load, and it
tries to keep neighbors in the same rack. It never handles the saved work itself, and knows only what the
nodes say that they hold.

- A **block** is one of the equal boxes that the grid is cut into. The **shape** is the number of blocks
  along each axis.
- A **member** is a node that has a block. A **spare** is a node that has checked in, but has no block.
- An **arrangement** is a shape, with a member for each block. Each has a higher number than the last, and
  runs once all of its members have acknowledged it. When a member drops out, the next arrangement uses a
  spare, or has fewer blocks.
- A **piece** is one block's contents, as saved at some step. A checked-in node that lists it is a
  **holder**.
- A **checkpoint** is the pieces that one arrangement saved at one step. It's **whole** while each of
  them has a holder. Pieces from different arrangements are never mixed, even of one step.

A new arrangement restarts from the newest whole checkpoint. *Newer* means from a later arrangement, or a
later step of the same one, so a fresh step 60 is newer than an abandoned step 100.

## Running it
Build the service, and start it with a token for each operator:

    stet build
    OPERATOR=$(openssl rand -hex 16)
    OPERATOR_TOKENS=olga:$OPERATOR tmp/main > server.log 2>&1 &
    curl -s --retry 10 --retry-connrefused 127.0.0.1:8080/healthz; echo

It listens on `HOST` and `PORT` (127.0.0.1:8080), and saves its data in the folder `DATA` (data). Set
`HOSTS` to the names that it's called by.

In the same shell, create a simulation for two nodes. The reply has its `id`, and the `node_key` that its
nodes share.

    api() { curl -s -X $2 127.0.0.1:8080$3 -H "Authorization: Bearer $1" ${4:+--json} ${4:+"$4"}; echo; }
    made=$(api $OPERATOR POST /simulations '{"name":"quarks","grid":[16,16,16,64],"bytes_per_point":4096,"nodes":2,"timeout_seconds":3600}')
    SIM=/simulations/$(echo "$made" | cut -d'"' -f4) KEY=$(echo "$made" | cut -d'"' -f8)

Check nodes a and b in. The first reply has `"order":"wait"`. The second has `"order":"load"`, with
arrangement 1, the shape `[1,1,1,2]`, and b's `region` and `neighbors`.

    for n in a b; do api $KEY PUT $SIM/nodes/$n '{"boot":"1","rack":"r1","address":"'$n':7000","memory":8000000000}'; done

Have both acknowledge it. The order stays `load` until the last one has, and then it's `run`.

    for n in a b; do api $KEY POST $SIM/nodes/$n/ack '{"boot":"1","arrangement":1}'; done

Now a lists both pieces of step 100, b fails, and a sends a heartbeat.

    api $KEY PUT $SIM/nodes/a/checkpoints '{"boot":"1","checkpoints":[{"arrangement":1,"step":100,"shape":[1,1,1,2],"pieces":[0,1]}]}'
    api $OPERATOR DELETE "$SIM/nodes/b?boot=1"
    api $KEY POST $SIM/nodes/a/heartbeat '{"boot":"1"}'

The last reply tells a to `load` arrangement 2, whose shape `[1,1,1,1]` gives it the whole grid. Its
`restart` is step 100, and its list `load` names both pieces and where to get them. Stop the service with
`kill $!`.

## What's proved, and what's only tested
For every grid and shape, it's proved that:
- No two nodes are told to compute the same point, and neighbors name each other in opposite directions.
- Nobody is told to run until every member has acknowledged the same arrangement.
- A node is told to load the newest whole checkpoint, and each point of its block once, from nodes that
  hold it. Saved work is only given up if an operator says so.
- Nobody is told to discard a checkpoint until a newer one is whole and has the copies that were asked for.

Other rules are checked on every change, which isn't saved if it breaks one. The main one is that each
block has its own checked-in node, with enough memory, so that no point is left out.

The proofs mostly rule out wrong orders. That an arrangement is made whenever it can be is only tested,
and so are the choice of shape, timeouts, access, and recovery from a crash. The proofs also believe what
nodes say, and don't cover a restore from a backup. [The last section](#the-proofs-and-tests-in-detail)
has the details.

## The API
Bodies are JSON, and errors are `{"error": CODE, "message": …}`. Send an operator's token, or the
simulation's node key, as a bearer token. Lists of four numbers go x, y, z, t.

| Route | Who | Body | Reply |
|-|-|-|-|
| `POST /simulations` | operator | `name`, `grid`, `bytes_per_point`, `nodes`, and optionally `min_nodes` (1), `timeout_seconds` (30), `gather_seconds` (0), `copies` (0) and `keep` (2) | `id` and `node_key`, which is shown only once |
| `GET /simulations?from=` | operator | | Up to 100 `simulations`, and a `next` cursor if there are more |
| `GET /simulations/ID` | either | | The status, the whole map, the spares, the checkpoints and who is `fetching` |
| `POST /simulations/ID/arrange` | operator | `{}`, or `may_start_over` | The number of a fresh `arrangement` of the nodes that are here, or 409 if there can't be one |
| `DELETE /simulations/ID` | operator | | 204 |
| `PUT …/ID/nodes/NAME` | node | `boot`, `rack`, `address`, `memory` in bytes, and optionally `checkpoints`, `sequence` and `max_checkpoints` | Checks in, and returns its orders |
| `POST …/nodes/NAME/heartbeat` | node | `boot` | Its orders |
| `POST …/nodes/NAME/ack` | node | `boot`, `arrangement` | Its orders, or 409 `not_current` |
| `PUT …/nodes/NAME/checkpoints` | node | `boot`, `checkpoints`, and optionally `sequence` | Its orders |
| `GET …/nodes/NAME` | either | | Its orders. This doesn't count as a heartbeat |
| `DELETE …/nodes/NAME?boot=B` | either | | 204. The node has left or failed. `boot` is optional, and if another has the name, it's 409 `replaced`. A body or any other parameter gets 400 |
| `GET /healthz` | anyone | | 200 |

`nodes` is the most members that a simulation has, and `min_nodes` is the fewest. The first arrangement
waits for `nodes` nodes with enough memory, unless an operator asks for it sooner. A block needs its points
times `bytes_per_point`, so that figure has to allow for halos and buffers.

### What a node does
A node makes up a new `boot` text each time that its process starts, and checks in. It then sends
heartbeats well within the timeout, even while it's loading or waiting for another reply. Each reply has
an `order`:

| `order` | The node should |
|-|-|
| `wait` | Stop computing. The `reason` is `too_few_nodes`, `no_checkpoint` or `gathering` |
| `spare` | Stop computing, and keep serving its pieces |
| `load` | Stop computing, load its block, and then acknowledge `arrangement`. Until all have, the order stays `load`, with `acknowledged` true |
| `run` | Compute, and tag what it sends its neighbors with `arrangement`, so they can ignore a node that's behind |

`load` and `run` come with the `shape`, the node's `block` number and `region` (`origin` and `size`), eight
`neighbors` (`+x`, `-x` … `-t`), and the checkpoint to `restart` from, which is null for the beginning.
Each entry in the list `load` has a `piece`, the region that it `holds`, the part that's `needed`, and up
to four `sources`, nearest first.

On 404 `not_checked_in`, a node has been dropped, and should stop and check in again. On 409 `replaced`,
another process has its name, and it should exit. It should try again on 503, 504 or 507, which mean that
the service is busy or its disk is full.

When you report a failure, put the failed process's `boot` in the `DELETE`, percent-encoded. Orders show
each neighbor's, and the status shows each member's. Without it, a late `DELETE` drops whichever process
has the name by then.

### Listing checkpoints
A node lists all that it holds, each time, as `{"arrangement", "step", "shape", "pieces"}`, where the
pieces are block numbers. Arrangement 0 stands for an earlier job, and takes any shape that divides the
grid. Any other has to have run with that shape, or the message gets 400 `bad_checkpoint`. Later
arrangements then skip the numbers that it named, but nothing else of a refused message is saved.

Put a `sequence` on every check-in and list. It's a whole number from 0, which a process raises whenever its
list changes. One below the highest accepted from that boot gets 409 `stale`, which needs no action. An
equal one is accepted, so a retry is safe. A message without one always replaces the list.

A piece is lost with its last holder. So set `copies`, or have a file server check in with a `memory` of 1
and list every piece. To continue an earlier job, check in a holder of its pieces first, or the run may
start from the beginning. The status gives each checkpoint's `holders` and `racks`, which are the fewest
that any one of its pieces has.

### Copying and discarding
With `copies` from 1 to 3, a piece is **safe** when it has that many holders in that many racks, or in
every rack that has a node, if that's fewer. A checkpoint is safe when all of its pieces are, and the
status says which are `safe`. All orders, even `wait` and `spare`, then have two more lists:

| List | Each entry | The node should |
|-|-|-|
| `fetch` | A `checkpoint`, a `piece` and its `sources`, in order of piece | Copy the piece, and then list it |
| `discard` | A checkpoint, in the form of `restart`, oldest first | Take it off its list, and then delete its pieces |

Only the newest whole checkpoint is copied, to the fewest further nodes that would make it safe. Lost
copies are replaced at once, and nobody's `run` waits for one.

A checkpoint is only discarded while an arrangement is running and a newer checkpoint is safe. An earlier
job's also stays until the newest safe one has a higher step. Subject to that, a node is told to discard
a checkpoint in any of these cases, where two shapes of one step count as one:
- There are `keep` (1 to 8) newer whole ones.
- It isn't whole, and there are `keep` newer ones, whole or not, up to and including the newest whole one.
- The node checked in with `max_checkpoints` (1 to 1,024), and lists pieces of that many newer ones.

### Waiting for stragglers
With `gather_seconds` at 0, the service arranges at once. So after an outage, the first node back may run
alone from an old checkpoint, and the rest become spares. To avoid that, set it (up to 3,600) to a little
more than the time between the first node's return and the last's. Unless failures are reported by
`DELETE`, make it longer than `timeout_seconds` too.

The service then pauses for that long before each arrangement that it makes by itself, including the
first. Any present arrangement ends, and nodes are told `gathering`. An operator's `arrange` acts at once,
and ends the pause unless it's refused.

## Limits
An axis has up to 16,384 points, and a name or other text up to 255 bytes. A simulation has up to 4,096
members, 8,192 nodes, 1,024 checkpoints and 131,072 copies of pieces.

At that size, on four cores, a new arrangement takes about 0.1 s, and a heartbeat from every member 1 to
2 s in all, however many nodes hold the same pieces. Replacing every piece at once takes up to 4 s. If all
members restart together, their check-ins take about 2 s within a pause. With no pause they take 60 to
80 s, and those that wait past the timeout are dropped, with their pieces, until their turn comes.

### Limits that can lose work
**After a restore from a backup, make a new simulation,** and list the checkpoint to continue from as
arrangement 0. Otherwise a number may be used again, and pieces from two runs can pass for one checkpoint.

- **A data file that's cut short after a kill is like a restore.** The service starts from an earlier state,
  and only says so in its log.
- **With `copies` 1 and `keep` 1,** one failure just after a discard can leave no checkpoint.
- **One node's limit can cost everyone an older checkpoint.** What it discards isn't copied elsewhere
  first, so fewer than `keep` may stay whole.
- **Copying has to keep up with saving.** A newer whole checkpoint cancels the fetches of the last, so if
  copying is slower, none becomes safe and nothing is discarded.
- **Reaching a limit on pieces doesn't lead to discards.** If `keep` leaves no room for another checkpoint,
  or 1,024 pile up while none is safe, every list or check-in with a new one is refused.
- **A dropped process's `sequence` is forgotten.** Its old check-in may then be accepted, with its old list,
  so a restart may use an older checkpoint.
- **A dead process's first-ever check-in can pass for news.** If it arrives after its successor's, it
  takes the name. The live process gets `replaced`, and its pieces no longer count. Neither `sequence` nor
  `boot` on a `DELETE` prevents that.
- **An earlier job's shape is taken on trust,** so a wrong one under arrangement 0 can pass as whole.
- **Nodes trust each other.** Any of them can acknowledge for another, or drop it with its pieces.

### Copies and disk space
- **Fetching has no deadline.** A node that sends heartbeats but never fetches keeps its checkpoint from
  becoming safe, and so may keep older ones from being discarded. Look for it in `fetching`.
- **Fetches don't consider disk space,** or `max_checkpoints`. The only node in its rack may be told to
  fetch every piece.
- **A node that's alone in its rack is costly at full size.** If it lists each of 4,096 pieces as it copies
  it, that takes about 100 s of the service's CPU, and check-ins are slow meanwhile.
- **Fetches don't allow for the limit on copies.** A list that would pass it gets 409 `too_many_pieces`.
  At 4,096 members and 3 copies, ten checkpoints fit.
- **`max_checkpoints` isn't a hard cap.** A node keeps the newest safe checkpoint and all that are newer,
  or everything if none is safe. So leave room for at least one more than the limit.
- **`sequence` doesn't protect `max_checkpoints`.** A check-in that gets `stale` doesn't change the limit,
  and a late one with an equal `sequence` does.

### Arrangements and timeouts
- **Loading has no deadline.** A member that sends heartbeats but never acknowledges holds everyone
  up, until someone removes it.
- **Members may get other blocks after a wait** for nodes or for a checkpoint, even at the same size.
- **The shape may not be the best.** With racks of odd sizes, 25% more traffic between racks has been seen.
- **A long timeout runs late on a busy service,** by about 4 s in 900 with 8,192 nodes checked in.

### Requests
- **A node's name can't have `/`,** and a `;` has to be sent as `%3B`, or only its check-in works.
- **A list or check-in over 1 MiB gets 413,** which indented JSON can reach.

## The proofs and tests in detail
The numbers are those of the rules in NOTES.md.

| Rule | What's proved | What's checked on every change |
|-|-|-|
| 1, 6 | Each member is told its own block, and blocks are equal, don't overlap and cover the grid. The service works out the most blocks that memory allows. | Each block has its own checked-in node, with enough memory. A setup never changes, and nor does an arrangement's plan. |
| 2 | Each neighbor has the next region on its side, and names this node on the opposite one. | |
| 3 | `run` is only given once every block is marked. A block is only marked by an acknowledgment with its member's name and present boot, for the current arrangement. | Marks start blank, come one at a time and are never taken back. |
| 4 | `load` names the newest whole checkpoint, and the beginning only if there's no saved work. A list or a drop changes only those nodes' pieces. A piece is only accepted in the shape recorded for its arrangement, if shapes were recorded for it. | The checkpoint is checked against the nodes' lists. Each run's shape is recorded. Only an operator gives up saved work. |
| 5 | A node's loads have each point of its block once, and each has a source that holds it. | Only checked-in nodes hold pieces, and each list is saved with its node's rack. |
| 7 | A `DELETE` that names a boot drops no other process. | |
| 8 | A numbered list is only accepted if it's no lower than its process's highest. | The highest never falls while the process is checked in. |
| 9 | In a pause, every order is `wait`, and no check-in, list or drop ends it. | |
| 10 | Each fetch is for the newest whole checkpoint, and has a source that holds it. | The fetches would make each piece safe, given `copies` nodes. |
| 11, 13, 14, 16 | A node is only told to discard a checkpoint as "Copying and discarding" allows. For an earlier job's, the proof shows that some safe one has a higher step. | |
| 12 | A checkpoint that's shown as safe survives losing any `copies` − 1 nodes, or that many racks unless those are all the racks. | |
| 15 | Saving a refused list's numbers covers each that's within the bound, and changes nothing else. | A new arrangement's number is above them. |

It's also proved that orders and summaries don't depend on a key's hash, leaving aside `fetch` and `discard`.

The proofs are about calls that don't panic, and take the store's word for what its tables do. They end
before the JSON, so reading requests and sending replies are only tested. Rules 4, 10, 11, 13, 14 and 16, and
that a piece has a source, rest on saved counts. So those are proved for data that this version wrote
from an empty folder, and data from earlier versions is only tested.

These are only tested too:
- An arrangement is made, kept or ended when it should be, with as many blocks as it can have. Pauses last
  as long as they should. Generated histories check this on six small grids.
- Nodes are told all of their fetches and discards, fetches are few and stay with their nodes, and the
  status shows exact counts and every safe checkpoint. Generated histories compare these with a plain model.
- Old checkpoints don't pile up (rule 17).
- Good requests are accepted, and bad ones get the right error. A refused list's numbers are saved before
  the reply, and a replaced process can't take its name back.
- Shapes, spares and sources are chosen sensibly, and each caller can do and see only what it should.
- The service copes with timeouts, races, crashes, disk faults and a run at full size.

`stet prove --thorough` runs the proofs, and `stet test --thorough --scripts` runs the tests, apart from
slow/shared_file_system.py, which you run by hand. AGENTS.md says where things are in the code.
