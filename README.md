# Lattice Node Neighbor Maps
An HTTP service that gives compute nodes their block of a four-dimensional grid that wraps around,
and their eight neighbors. When a member drops out, it substitutes a spare or chooses a smaller
arrangement, and lists the saved pieces that each node has to load.

## Running it
Build it with `stet build`, and start it with a token for each operator:

    export OPERATOR=$(openssl rand -hex 16)
    OPERATOR_TOKENS=olga:$OPERATOR tmp/main &

It listens on `HOST` and `PORT` (127.0.0.1:8080), and saves its data in the folder `DATA` (data).
Set `HOSTS` to the names that it's called by.

Here two nodes run, one fails, and the other carries on from the checkpoint that it has all of:

    api() { curl -s -X $2 127.0.0.1:8080$3 -H "Authorization: Bearer $1" ${4:+--json} ${4:+"$4"}; echo; }
    made=$(api $OPERATOR POST /simulations '{"name":"quarks","grid":[16,16,16,64],"bytes_per_point":4096,"nodes":2}')
    SIM=/simulations/$(echo "$made" | cut -d'"' -f4) KEY=$(echo "$made" | cut -d'"' -f8)
    for n in a b; do api $KEY PUT $SIM/nodes/$n '{"boot":"1","rack":"r1","address":"'$n':7000","memory":8000000000}'; done
    for n in a b; do api $KEY POST $SIM/nodes/$n/ack '{"boot":"1","arrangement":1}'; done
    api $KEY PUT $SIM/nodes/a/checkpoints '{"boot":"1","checkpoints":[{"arrangement":1,"step":100,"shape":[1,1,1,2],"pieces":[0,1]}]}'
    api $OPERATOR DELETE $SIM/nodes/b
    api $KEY POST $SIM/nodes/a/heartbeat '{"boot":"1"}'

## The API
Bodies are JSON, and errors are `{"error": CODE, "message": …}`. Send an operator's token, or the
simulation's node key, as a bearer token. Lists of four numbers go x, y, z, t.

| Route | Who | Body | Reply |
|-|-|-|-|
| `POST /simulations` | operator | `name`, `grid`, `bytes_per_point`, `nodes`, and optionally `min_nodes` (1), `timeout_seconds` (30) and `gather_seconds` (0) | `id` and `node_key`, which is shown only once |
| `GET /simulations?from=` | operator | | A page of `simulations`, and the `next` cursor |
| `GET /simulations/ID` | either | | The status, the whole map, the spares and the checkpoints |
| `POST /simulations/ID/arrange` | operator | `{}`, or `may_start_over` | The number of a fresh `arrangement` of the nodes that are here, or 409 if there can't be one |
| `DELETE /simulations/ID` | operator | | 204 |
| `PUT …/ID/nodes/NAME` | node | `boot`, `rack`, `address`, `memory` in bytes, and optionally `checkpoints` and `sequence` | Checks in, and returns its orders |
| `POST …/nodes/NAME/heartbeat` | node | `boot` | Its orders |
| `POST …/nodes/NAME/ack` | node | `boot`, `arrangement` | Its orders, or 409 `not_current` |
| `PUT …/nodes/NAME/checkpoints` | node | `boot`, `checkpoints`, and optionally `sequence` | Its orders |
| `GET …/nodes/NAME` | either | | Its orders. This doesn't count as a heartbeat |
| `DELETE …/nodes/NAME?boot=B` | either | | 204. The node has left or failed. `boot` is optional, and if another has the name, it's 409 `replaced` |
| `GET /healthz` | anyone | | 200 |

### What a node does
It makes up a new `boot` text each time that its process starts, and checks in. Once that has
succeeded, it sends heartbeats well within the timeout, even while it's loading or waiting for another
reply. Each reply has an `order`:

| `order` | The node should |
|-|-|
| `wait` | Stop computing. The `reason` is `too_few_nodes`, `no_checkpoint` or `gathering` |
| `spare` | Stop computing, and keep serving its pieces |
| `load` | Stop computing, load its block, and then acknowledge `arrangement`. Until all have, the order stays `load`, with `acknowledged` true |
| `run` | Compute, and tag what it sends its neighbors with `arrangement`, so they can ignore a node that hasn't yet heard of a newer one |

On 404 `not_checked_in` it has been dropped, and should stop and check in again. On 409 `replaced`
another process has its name, and it should exit. On 503 it should try again.

**Put a `boot` on every `DELETE`,** percent-encoded. Each neighbor in a node's orders shows its `boot`,
as does each member in the status. Name the one that failed, from the orders that you were following.
Without it, a late `DELETE` drops whichever process has the name by then, with its pieces.

`load` and `run` come with the `shape` (blocks along each axis), the node's `block` number and
`region` (`origin` and `size`), eight `neighbors` (`+x`, `-x` … `-t`), and the checkpoint to
`restart` from, which is null for the beginning. Each entry in the list `load` has a `piece`, the
region that it `holds`, the part that's `needed`, and up to four `sources`, nearest first.

### Checkpoints
A node lists all that it holds, each time, as `{"arrangement", "step", "shape", "pieces"}`. The
pieces are block numbers in the arrangement that saved them. Use arrangement 0 for a checkpoint from
an earlier job, in any shape that divides the grid. Any other arrangement has to have run, with just
that shape, or the list or check-in gets 400 `bad_checkpoint`.

**Put a `sequence` on every check-in and list.** It's a whole number from 0, which a process raises
each time that its list changes. One that's below the highest accepted from that boot gets 409 `stale`,
which needs no action, since a newer list is in. It changes nothing, but counts as a heartbeat. An equal
one is accepted, so a retry is safe. A message without one always replaces the list, even if it's late.

**A piece is lost with its last holder,** so nodes should keep copies of each
other's, or a file server should check in, with a `memory` of 1, and list them all. To continue an
earlier job, check in a holder of its pieces first, or the run may start from the beginning.

### Waiting for stragglers
With `gather_seconds` at 0, the service arranges at once. So after an outage, the first node back may
run alone from an old checkpoint, and the rest become spares. **Set it, up to 3,600, to a little more
than the time between the first node's return and the last's.** Every restart then takes that much
longer, even for a single failure. A dead node counts as present until it's dropped, so unless
failures are reported by `DELETE`, make the pause longer than `timeout_seconds` too.

Wherever the service would make an arrangement by itself, including the first, it then pauses. Any
present arrangement ends, and the nodes and the status say `gathering`. Check-ins, lists, drops and
timeouts go on, and don't move the pause's end. After `gather_seconds`, and within about two seconds
more, it decides once, from the nodes and pieces that are there. If no arrangement is possible, it
waits with the usual reason, and the next chance begins a new pause. An operator's `arrange` acts at
once, and ends the pause unless it's refused. If the service restarts, a pause begins afresh.

### Limits
An axis has up to 16,384 points, and a name or other text up to 255 bytes. A simulation has up to
4,096 members, 8,192 nodes, 1,024 checkpoints and 131,072 copies of pieces. At that size, on four
cores, a substitution or a new shape takes about 0.1 s, and replacing every piece at once 1.5 s. If all
4,096 members restart together within a pause, their check-ins take about 2 s. With no pause, each
makes an arrangement, which takes 60 to 80 s in all, and those that wait past the timeout are dropped,
with their pieces, until their turn comes.

- **Loading has no deadline.** A member that sends heartbeats but never acknowledges holds everyone
  up, until someone removes it.
- **A dead process's first-ever check-in can pass for news.** If it arrives after its successor's, it
  takes the name. The live process gets `replaced`, and its pieces no longer count, so a restart may
  use an older checkpoint. Neither `sequence` nor `boot` on a `DELETE` prevents that.
- **An earlier job's shape is taken on trust,** so a wrong one under arrangement 0 can pass as whole.

## What's proved, checked and tested
The numbers are those of the rules in NOTES.md.

**Proved,** of the orders that nodes get, for every grid and shape:
1. A member is told its own block of the saved arrangement. No two nodes are told the same point,
   and all regions are the same size. If each block has a checked-in node, which is checked below,
   every point is in some node's region.
2. The neighbor labeled `+x` has the next region along x, around the edge, and names this node as its
   `-x`. The same goes for all eight labels. A neighbor's boot, address and rack are those saved for it.
3. The order `run` is only given once each block of the saved arrangement is marked as acknowledged.
   Marks start blank. An acknowledgment is accepted just when it has a member's name, its present
   boot and the current arrangement's number, and it marks that member's block and no other.
4. Every route and background task keeps these true:
   - Each checkpoint's count of surviving pieces matches a recount, and no count is missing.
   - The order `load` names a checkpoint that has a holder for each piece, and no such checkpoint is
     newer. It says to start from the beginning only if there's no saved work.
   - A whole checkpoint is always noted as saved work, and so is any piece that's held while the
     simulation waits for its first arrangement.

   A check-in or a report saves just the pieces that it lists, for just its sender. Dropping nodes
   forgets them and their pieces, and no others. Each piece that's accepted has the shape that's
   recorded for its arrangement, unless that's arrangement 0, or in old data, one from before shapes
   were recorded. That the record is true is checked below.

   Checking in, reporting, acknowledging and dropping out never give up saved work, and nor does
   `arrange` without `may_start_over`. To give it up is to allow a start from the beginning. Going
   back to an older checkpoint needs no operator.
5. If a node is told to load a checkpoint, its list has each point of its region once, from a piece
   that has it. Each piece has at least one source, and each source is a checked-in node that holds it.
6. Given the nodes' memories, the number of blocks is the largest allowed that they can hold. That
   the arrangement then has that many is only tested, and rule 6 itself is checked below.
7. A `DELETE` that names a boot is only accepted if that boot has the name, and drops just that node.
8. A numbered check-in or list is only accepted if its number is no lower than the highest that's saved
   for its process, and it then becomes the highest. One without a number leaves that alone. That
   nothing else lowers or forgets it is checked below.
9. During a pause, every node's order is `wait`, with the reason `gathering`. No check-in, list or drop
   ends a pause or begins it again. With `gather_seconds` above 0, none of those makes an arrangement,
   and with 0, none begins a pause. An `arrange` that's accepted leaves no pause in progress.

Also, a node's orders, a refusal to give them and a simulation's summary don't depend on any key's hash.

**Where the proofs stop.** They're about calls that don't panic, and take the store's word for what
its tables do. They end before the JSON: reading a request, and sending the orders to the node that
asked, are only tested. They take the messages that are accepted as true, even late ones that have no
`boot` or `sequence` to give them away.
Those of 4, and that a piece has a source, hold for data that this program wrote from an empty
folder, since nothing recounts it at startup. A service that always said `wait`, or refused every
check-in, would satisfy them, so that it makes an arrangement whenever it can is only tested.

**Checked on every change,** which isn't saved if it fails:
- An arrangement cuts its simulation's own grid, and each block has its own checked-in node, with
  enough memory. Only checked-in nodes hold pieces.
- A setup never changes, and nor do an arrangement's members, shape and checkpoint under its number.
- A new arrangement has no acknowledgments. A change adds at most one, and takes none back.
- When an arrangement is proposed, and again when it starts, its checkpoint is the newest that has a
  holder for each piece. This reads the nodes' lists, and not the counts.
- An arrangement's shape is recorded as it starts to run, and kept until its simulation is removed.
  No other is recorded.
- A process's highest `sequence` never falls, and is kept until the process is dropped or replaced.
- Saved work is noted when it's reported. Only an operator's request gives it up, by starting over
  when no checkpoint is whole, or by removing the simulation.

**Only tested:**
- When an arrangement is made, kept or ended. Generated histories check this, and rules 1 to 6 point
  by point, on six small grids that between them are cut along every axis. They include an earlier
  job's checkpoints, check-ins with the same boot, messages from replaced processes, checkpoints that
  nobody saved, and pauses.
- When a pause begins, how long it lasts, and that members keep their blocks through it.
- That good lists and `DELETE`s are accepted, and which error a bad one gets.
- That data from before shapes were recorded still opens. test/old_data is such a folder.
- That a process which has checked in before can't take its name from a later one.
- The choice of shape, racks and spares, which is a heuristic and may miss the best, and the order
  of a piece's sources.
- Who may call what, that no later reply shows a key or its hash, and that one simulation's nodes
  can't see or change what another's have done.
- Timeouts, limits, races, crashes and disk faults, and a run at full size.
