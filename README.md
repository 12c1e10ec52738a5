# Lattice Node Neighbor Maps
An HTTP service that gives compute nodes their block of a four-dimensional grid that wraps around,
and their eight neighbors. When a member drops out, it substitutes a spare or chooses a smaller
arrangement, and lists the saved pieces that each node has to load. It can also tell nodes which pieces
to copy, and which checkpoints to discard.

## Running it
Build it with `stet build`, and start it with a token for each operator:

    export OPERATOR=$(openssl rand -hex 16)
    OPERATOR_TOKENS=olga:$OPERATOR tmp/main &

It listens on `HOST` and `PORT` (127.0.0.1:8080), and saves its data in the folder `DATA` (data).
Set `HOSTS` to the names that it's called by.

Here two nodes run, one fails, and the other carries on from the checkpoint that it has all of:

    api() { curl -s -X $2 127.0.0.1:8080$3 -H "Authorization: Bearer $1" ${4:+--json} ${4:+"$4"}; echo; }
    made=$(api $OPERATOR POST /simulations '{"name":"quarks","grid":[16,16,16,64],"bytes_per_point":4096,"nodes":2}')
    SIM=/simulations/$(echo "$made" | cut -d'"' -f4) KEY=$(echo "$made" | cut -d'"' -f8)
    for n in a b; do api $KEY PUT $SIM/nodes/$n '{"boot":"1","rack":"r1","address":"'$n':7000","memory":8000000000}'; done
    for n in a b; do api $KEY POST $SIM/nodes/$n/ack '{"boot":"1","arrangement":1}'; done
    api $KEY PUT $SIM/nodes/a/checkpoints '{"boot":"1","checkpoints":[{"arrangement":1,"step":100,"shape":[1,1,1,2],"pieces":[0,1]}]}'
    api $OPERATOR DELETE $SIM/nodes/b
    api $KEY POST $SIM/nodes/a/heartbeat '{"boot":"1"}'

## The API
Bodies are JSON, and errors are `{"error": CODE, "message": …}`. Send an operator's token, or the
simulation's node key, as a bearer token. Lists of four numbers go x, y, z, t.

| Route | Who | Body | Reply |
|-|-|-|-|
| `POST /simulations` | operator | `name`, `grid`, `bytes_per_point`, `nodes`, and optionally `min_nodes` (1), `timeout_seconds` (30), `gather_seconds` (0), `copies` (0) and `keep` (2) | `id` and `node_key`, which is shown only once |
| `GET /simulations?from=` | operator | | A page of `simulations`, and the `next` cursor |
| `GET /simulations/ID` | either | | The status, the whole map, the spares, the checkpoints and who is `fetching` |
| `POST /simulations/ID/arrange` | operator | `{}`, or `may_start_over` | The number of a fresh `arrangement` of the nodes that are here, or 409 if there can't be one |
| `DELETE /simulations/ID` | operator | | 204 |
| `PUT …/ID/nodes/NAME` | node | `boot`, `rack`, `address`, `memory` in bytes, and optionally `checkpoints`, `sequence` and `max_checkpoints` | Checks in, and returns its orders |
| `POST …/nodes/NAME/heartbeat` | node | `boot` | Its orders |
| `POST …/nodes/NAME/ack` | node | `boot`, `arrangement` | Its orders, or 409 `not_current` |
| `PUT …/nodes/NAME/checkpoints` | node | `boot`, `checkpoints`, and optionally `sequence` | Its orders |
| `GET …/nodes/NAME` | either | | Its orders. This doesn't count as a heartbeat |
| `DELETE …/nodes/NAME?boot=B` | either | | 204. The node has left or failed. `boot` is optional, and if another has the name, it's 409 `replaced`. A body or any other parameter gets 400 |
| `GET /healthz` | anyone | | 200 |

### What a node does
It makes up a new `boot` text each time that its process starts, and checks in. Once that has
succeeded, it sends heartbeats well within the timeout, even while it's loading or waiting for another
reply. Each reply has an `order`:

| `order` | The node should |
|-|-|
| `wait` | Stop computing. The `reason` is `too_few_nodes`, `no_checkpoint` or `gathering` |
| `spare` | Stop computing, and keep serving its pieces |
| `load` | Stop computing, load its block, and then acknowledge `arrangement`. Until all have, the order stays `load`, with `acknowledged` true |
| `run` | Compute, and tag what it sends its neighbors with `arrangement`, so they can ignore a node that hasn't yet heard of a newer one |

On 404 `not_checked_in` it has been dropped, and should stop and check in again. On 409 `replaced`
another process has its name, and it should exit. It should try again on 503 or 504, when the service is
busy, and on 507, when the service's disk is full.

**Put a `boot` in the query of every `DELETE`,** percent-encoded. Each neighbor in a node's orders shows
its `boot`, as does each member in the status. Name the one that failed, from the orders that you were
following. Without it, a late `DELETE` drops whichever process has the name by then, with its pieces.

`load` and `run` come with the `shape` (blocks along each axis), the node's `block` number and
`region` (`origin` and `size`), eight `neighbors` (`+x`, `-x` … `-t`), and the checkpoint to
`restart` from, which is null for the beginning. Each entry in the list `load` has a `piece`, the
region that it `holds`, the part that's `needed`, and up to four `sources`, nearest first.

### Checkpoints
A node lists all that it holds, each time, as `{"arrangement", "step", "shape", "pieces"}`. The
pieces are block numbers in the arrangement that saved them. Use arrangement 0 for a checkpoint from
an earlier job, in any shape that divides the grid. Any other arrangement has to have run, with just
that shape, or the list or check-in gets 400 `bad_checkpoint`.

Later arrangements are then numbered above every arrangement that it named, even if the service restarts,
so numbers may be skipped. A number is ignored if it's more than 1,000,000 above the latest arrangement's,
which counts as 0 before the first. The refusal changes nothing else.

**After a restore from a backup, make a new simulation,** and list the checkpoint to continue from as
arrangement 0. Skipping numbers misses a list that first arrives after its number is reused, and then
pieces from two different runs can pass for one whole checkpoint.

**Put a `sequence` on every check-in and list.** It's a whole number from 0, which a process raises
each time that its list changes. One that's below the highest accepted from that boot gets 409 `stale`,
which needs no action, since a newer list is in. It changes nothing, but counts as a heartbeat. An equal
one is accepted, so a retry is safe. A message without one always replaces the list, even if it's late.

**A piece is lost with its last holder,** so set `copies`, or have a file server check in, with a
`memory` of 1, and list them all. To continue an earlier job, check in a holder of its pieces first, or
the run may start from the beginning. In the status, each checkpoint has `holders` and `racks`: the
fewest nodes, and the fewest racks, that hold any one of its pieces. Both are 0 unless it's whole.

### Copying and discarding
With `copies` from 1 to 3, a piece is *safe* when that many checked-in nodes list it, in that many racks,
or in every rack that has a checked-in node, if that's fewer. A checkpoint is safe when all of its pieces
are. The status then shows `safe` for each, and `fetching`, the sorted names of the nodes that have
something to fetch. All orders, even `wait` and `spare`, have two more lists, whatever the node's memory:

| List | Each entry | The node should |
|-|-|-|
| `fetch` | A `checkpoint`, a `piece` and its `sources`, as in `load`. They go by piece number | Copy the piece, and then list it |
| `discard` | A checkpoint, in the form of `restart`. The oldest is first | Take it off its list, and then delete its pieces |

Only the checkpoint that a restart would use now is copied, and each piece goes to the fewest further
nodes that would make it safe. With fewer than `copies` nodes, it goes to all that lack it. Where racks
are equal in size and each member holds just its own piece, nobody fetches more than `copies`. Lost
copies are replaced at once, even while loading, waiting or pausing, and nobody's `run` waits for one.
A fetch stays with its node until it's listed, even if the service restarts. It may move or lapse only
when a node checks in or is dropped, the checkpoint to copy changes, or that piece's holders change
other than as told.

A node is told to discard a checkpoint, whole or not, once there are `keep` (1 to 8) newer whole ones,
of which at least one is safe. One that isn't whole also goes once there are `keep` newer ones, whole or
not, of which at least one is safe. That counts those that any node lists a piece of, up to and including
the newest whole one. Two shapes of one arrangement and step count as one. The list is empty unless an
arrangement is running. Surplus copies of a checkpoint that's kept stay.

**An earlier job's checkpoint (arrangement 0) is only discarded while the newest safe checkpoint has a
higher step,** whatever `keep` and `max_checkpoints` say. A restart still prefers any of this run's.

**A node with a small disk can check in with `max_checkpoints`,** from 1 to 1,024. If it lists more
checkpoints than that, its `discard` also names the oldest, so that its newest `max_checkpoints` are left,
whatever `keep` is. **Each is named only once a newer checkpoint is safe,** so the node may be over its
limit until then. A checkpoint counts if the node lists any piece of it, and two shapes of one arrangement
and step count as one, and go together. A limit never saves a checkpoint that `keep` discards.

This goes for members and spares, and has no effect with `copies` at 0. Each accepted check-in sets the
limit afresh, so one without the field removes it. A member that changes only its limit hasn't restarted,
so nobody loads again, but that check-in has to list its `checkpoints` like any other.

### Waiting for stragglers
With `gather_seconds` at 0, the service arranges at once. So after an outage, the first node back may
run alone from an old checkpoint, and the rest become spares. **Set it, up to 3,600, to a little more
than the time between the first node's return and the last's.** Every restart then takes that much
longer, even for a single failure. A dead node counts as present until it's dropped, so unless
failures are reported by `DELETE`, make the pause longer than `timeout_seconds` too.

Wherever the service would make an arrangement by itself, including the first, it then pauses. Any
present arrangement ends, and the nodes and the status say `gathering`. Check-ins, lists, drops and
timeouts go on, and don't move the pause's end. After `gather_seconds`, and within about two seconds
more, it decides once, from the nodes and pieces that are there. If no arrangement is possible, it
waits with the usual reason, and the next chance begins a new pause. An operator's `arrange` acts at
once, and ends the pause unless it's refused. If the service restarts, a pause begins afresh.

### Limits
An axis has up to 16,384 points, and a name or other text up to 255 bytes. A simulation has up to
4,096 members, 8,192 nodes, 1,024 checkpoints and 131,072 copies of pieces. At that size, on four
cores, a substitution or a new shape takes about 0.1 s, and replacing every piece at once 1.5 s. If all
4,096 members restart together within a pause, their check-ins take about 2 s. With no pause, each
makes an arrangement, which takes 60 to 80 s in all, and those that wait past the timeout are dropped,
with their pieces, until their turn comes.

With `copies` at 3 and 4,096 members, the list that makes a checkpoint whole takes about 0.1 s. A
heartbeat from each member, one after another, takes 1 to 2 s in all, and a list from each 3 to 6 s.
Replacing a lost copy reads every node, which takes about 5 ms at 8,192, and replacing every piece at
once takes 3 to 4 s.

A heartbeat costs the same however many nodes hold its pieces, so all 4,096 members may list an earlier
job's, as on a shared file system.

- **Fetching has no deadline.** A node that sends heartbeats but never fetches keeps its checkpoint from
  becoming safe, and so may keep older ones from being discarded. Look for it in `fetching`.
- **Fetches don't consider disk space,** or `max_checkpoints`. The only node in its rack may be told to
  fetch every piece.
- **`max_checkpoints` isn't a hard cap.** A node keeps the newest safe checkpoint and all that are newer,
  or everything if none is safe. So leave room for at least one more than the limit.
- **One node's limit can cost everyone an older checkpoint.** What it discards isn't copied elsewhere
  first, so fewer than `keep` may stay whole.
- **Fetches don't allow for the limit on copies.** A list that would pass it gets 409 `too_many_pieces`.
  At 4,096 members and 3 copies, ten checkpoints fit.
- **Reaching a limit on pieces doesn't lead to discards.** If `keep` leaves no room for another checkpoint,
  or 1,024 pile up while none is safe, every list or check-in with a new one is refused.
- **Copying has to keep up with saving.** A newer whole checkpoint cancels the fetches of the last, so if
  copying is slower, none becomes safe and nothing is discarded.
- **A node that's alone in its rack is costly at full size.** If it lists each of 4,096 pieces as it copies
  it, that takes about 100 s of the service's CPU, and check-ins are slow meanwhile.
- **With `copies` 1 and `keep` 1,** one failure just after a discard can leave no checkpoint.
- **`sequence` doesn't protect `max_checkpoints`.** A check-in that gets `stale` doesn't change the limit,
  and a late one with an equal `sequence` does.
- **A dropped process's `sequence` is forgotten.** Its old check-in may then be accepted, with its old list,
  so a restart may use an older checkpoint.
- **Loading has no deadline.** A member that sends heartbeats but never acknowledges holds everyone
  up, until someone removes it.
- **A dead process's first-ever check-in can pass for news.** If it arrives after its successor's, it
  takes the name. The live process gets `replaced`, and its pieces no longer count, so a restart may
  use an older checkpoint. Neither `sequence` nor `boot` on a `DELETE` prevents that.
- **An earlier job's shape is taken on trust,** so a wrong one under arrangement 0 can pass as whole.
- **Nodes trust each other.** Any of them can acknowledge for another, or drop it.
- **Members may get other blocks after a wait** for nodes or for a checkpoint, even at the same size.
- **The shape may not be the best.** With racks of odd sizes, 25% more traffic between racks has been seen.
- **A long timeout runs late on a busy service,** by about 4 s in 900 with 8,192 nodes checked in.
- **A node's name can't have `/`,** and a `;` has to be sent as `%3B`, or only its check-in works.
- **A list or check-in over 1 MiB gets 413,** which indented JSON can reach.
- **A data file that's cut short after a kill is like a restore.** The service starts from an earlier state,
  and only says so in its log.

## What's proved, checked and tested
The numbers are those of the rules in NOTES.md. A *holder* is a checked-in node that lists a piece, and
a checkpoint is *whole* when each of its pieces has one. *Newer* means from a later arrangement, or a
later step of the same one. So a new run's step 10 is newer than an earlier job's step 1,000.

**Proved,** for every grid and shape:
1. A member is told its own block of the saved arrangement. No two nodes are told the same point,
   and all regions are the same size. If each block has a checked-in node, which is checked below,
   every point is in some node's region.
2. The neighbor labeled `+x` has the next region along x, around the edge, and names this node as its
   `-x`. The same goes for all eight labels. A neighbor's boot, address and rack are those saved for it.
3. The order `run` is only given once each block of the saved arrangement is marked as acknowledged.
   Marks start blank. An acknowledgment is accepted just when it has a member's name, its present
   boot and the current arrangement's number, and it marks that member's block and no other.
4. The order `load` names the newest whole checkpoint. It says to start from the beginning only if
   there's no saved work.
   - There's saved work once a checkpoint has been whole, or a piece has been listed before the first
     arrangement. Checking in, listing, acknowledging and dropping out never give that up, and nor
     does `arrange` without `may_start_over`. They may go back to an older checkpoint.
   - A check-in or a list saves just the pieces that it names, for just its sender. Dropping nodes
     forgets them and their pieces, and no others. Each checkpoint's count of surviving pieces is exact.
   - A piece is only accepted in the shape that's recorded for its arrangement. Arrangement 0 has no
     such record, and nor do those in data from before shapes were recorded. That the record is true
     is checked below.
5. If a node is told to load a checkpoint, its list has each point of its region once, from a piece
   that has it. Each piece has at least one source, and each source is a checked-in node that holds it.
6. The service works out the largest allowed number of blocks that the nodes have the memory for.
   That the arrangement then has that many is only tested. That each block goes to a checked-in node
   with enough memory is checked below.
7. A `DELETE` that names a boot is only accepted if that boot has the name, and drops just that node.
8. A numbered check-in or list is only accepted if its number is no lower than the highest that's saved
   for its process, and it then becomes the highest. One without a number leaves that alone. That
   the highest is kept until the process is dropped or replaced is checked below.
9. During a pause, every node's order is `wait`, with the reason `gathering`. No check-in, list or drop
   ends a pause or begins it again. With `gather_seconds` above 0, none of those makes an arrangement,
   and with 0, none begins a pause. An `arrange` that's accepted leaves no pause in progress.
10. Each fetch is for a piece of the newest whole checkpoint. It has at least one source, and each is
    a checked-in node that holds it. That there are enough fetches is checked below.
11. A node is only told to discard a checkpoint while an arrangement is running, and a newer checkpoint
    is whole and would survive the losses in 12. With `copies` at 1, it needn't survive any.
12. If the status shows a checkpoint as safe, each of its pieces still has a holder after losing any
    `copies` − 1 nodes, or that many racks, unless those are all the racks that there are.
13. A node with a limit is only told to discard a checkpoint if it lists pieces of `max_checkpoints` newer
    ones, or as in 14. Two shapes of one arrangement and step count as one.
14. A node with no limit is only told to discard a whole checkpoint if there are `keep` newer whole ones.
    It's only told to discard any other if `keep` newer ones have a piece that's listed, and none of
    those is newer than the newest whole one.
15. Saving a refused list's numbers covers each that's within the bound, and changes nothing else. That
    later arrangements are numbered above them is checked below.
16. A node is only told to discard a checkpoint of arrangement 0 if one with a higher step is whole, and
    would survive the losses in 12.

Also, a node's orders, a refusal to give them and a simulation's summary don't depend on any key's hash.
For the lists `fetch` and `discard`, that's only tested.

**Where the proofs stop:**
- **They believe what nodes say.** A dead node counts as a holder until it's dropped. A late message
  is believed unless its `boot` or `sequence` gives it away, and once a process has been dropped,
  neither stops its old check-in from being accepted.
- **They don't cover a restore from a backup,** after which an arrangement's number may be used again.
- **They mostly rule out wrong orders.** That an arrangement is made whenever it can be,
  that a safe checkpoint is shown as safe, and that nodes are told all that they should discard are
  only tested.
- **They end before the JSON.** Reading a request, and sending the orders to the node that asked, are
  only tested.
- **Some rest on saved counts,** which nothing recounts at startup. So 4, 10, 11, 13, 14 and 16, and
  that a piece has a source, are proved for data that this version wrote from an empty folder. Data from
  an earlier version is only tested.
- They're about calls that don't panic, and take the store's word for what its tables do.

**Checked on every change,** which isn't saved if it fails:
- An arrangement cuts its simulation's own grid, and each block has its own checked-in node, with
  enough memory. Only checked-in nodes hold pieces, and each list is saved with its node's rack.
- A setup never changes, and nor do an arrangement's members, shape and checkpoint under its number.
- A new arrangement's number is above the highest that's saved as refused, which never falls.
- A new arrangement has no acknowledgments. A change adds at most one, and takes none back.
- When an arrangement is proposed, and again when it starts, its checkpoint is the newest that has a
  holder for each piece. This reads the nodes' lists, and not the counts.
- An arrangement's shape is recorded as it starts to run, and kept until its simulation is removed.
  No other is recorded.
- A process's highest `sequence` never falls, and is kept until the process is dropped or replaced.
- Saved work is noted when it's reported. Only an operator's request gives it up, by starting over
  when no checkpoint is whole, or by removing the simulation.
- With at least `copies` nodes checked in, each piece of the newest whole checkpoint would be safe if its
  saved fetches were listed. This looks at the pieces that the change could have affected.

**Only tested:**
- When an arrangement is made, kept or ended. Generated histories check this, and rules 1 to 6 point
  by point, on six small grids that between them are cut along every axis. They include an earlier
  job's checkpoints, check-ins with the same boot, messages from replaced processes, checkpoints that
  nobody saved, and pauses.
- When a pause begins, how long it lasts, and that members keep their blocks through it.
- That good lists and `DELETE`s are accepted, and which error a bad one gets.
- That a list's numbers are saved before it gets `bad_checkpoint`, and that the rest of it is undone.
- That nodes are told all of their fetches and discards, in order, with or without a limit, that
  fetches are as few as possible and stay with their nodes, and that `holders` and `racks` are exact.
  Generated histories check these against a plain model, and others check how the work is shared.
- That this run's old checkpoints don't pile up, whatever the nodes' limits.
- That a member can change its `max_checkpoints` without a new arrangement.
- That data from earlier versions still opens. test/data_before_* are such folders.
- That a process which has checked in before can't take its name from a later one.
- The choice of shape, racks and spares, which is a heuristic and may miss the best, and the order
  of a piece's sources.
- Who may call what, that no later reply shows a key or its hash, and that one simulation's nodes
  can't see or change what another's have done.
- Timeouts, limits, races, crashes and disk faults, and a run at full size.
- That thousands of holders of a piece don't slow the service. slow/shared_file_system.py starts such a
  run in real time, and has to be run by hand.
