# Notes

## Open questions about the spec
None. The owner has accepted the limits that README.md lists.

## Rules that must always hold
1. Every grid point belongs to exactly one node, and all blocks are the same size.
2. If I name you as my neighbor in one direction, you name me in the opposite one, and our blocks
   touch there.
3. Nobody is told to run until every member has acknowledged the same arrangement.
4. A restart uses the newest checkpoint whose surviving pieces cover the whole grid. Once there's
   saved work, it never starts from the beginning without an operator's word.
5. The pieces that I'm told to load give me every point of my block, once.
6. No block is given to a node that has dropped out, or that lacks the memory for it.
7. A `DELETE` that names a boot drops no other process.
8. A numbered list never replaces one with a higher number from the same process, unless that process
   has been dropped in between.
9. Nobody is told to load or run during a pause.
10. With at least `copies` nodes checked in, if all list what they're told to fetch and nothing else
    changes, the newest whole checkpoint is safe.
11. Nobody is told to discard a checkpoint unless a newer one is safe. The owner has decided that this
    wins over `max_checkpoints`, so a node stays over its limit until then.
12. A checkpoint that's shown as safe survives losing any `copies` − 1 nodes, or that many racks if at
    least `copies` are present.
13. A node's limit never has it discard one of its newest `max_checkpoints` checkpoints.
14. Given the same lists, a node with no limit is told to discard just what `keep` calls for, whatever
    limits the others have. That's a checkpoint with `keep` newer whole ones, and also one that isn't whole
    and has `keep` newer ones, whole or not, up to the newest whole one. Rules 11 and 16 come first.
15. No later arrangement takes a number that a list or check-in named when it got `bad_checkpoint`, unless
    that number was more than 1,000,000 above the latest arrangement's.
16. Nobody is told to discard an earlier job's checkpoint unless a safe one has a higher step.
17. While new checkpoints become safe and nodes do as they're told, this run's old ones don't pile up,
    whatever the nodes' limits.

## Other rules
- The newest checkpoint is the one written last: the later arrangement, and then the later step. So
  after a restart from step 50, a fresh step 60 is newer than an abandoned step 100.
- Pieces with different arrangement numbers are never mixed, even of one step, since their histories
  needn't agree. After a restore, or a data file that's cut short, two runs can still have one number.
- A piece survives while a node that's checked in says that it holds a copy. The service only tells
  nodes to make or delete copies, and never looks inside one.
- Each shape of a step is whole or not by itself. So one with a piece missing may be discarded while a
  whole one of the same step is kept.
- A new fetch goes to the node with the fewest to fetch, of those that would bring its piece nearer
  to safe. What a node already holds isn't counted as work.
- A node that's new, or in a new rack, takes over fetches from those that have more than `copies`. If
  its arrival, or a drop, leaves the racks equal in size, with a node for each piece, and someone still
  has more than `copies`, all fetches are given out afresh. No other fetch moves while it's still
  useful, even if its node comes back with a new boot.
- A fetch isn't held back for the limit of 131,072 copies, even if listing it would pass that.
- If no checkpoint survives and there was saved work, everyone waits until a holder comes back or an
  operator agrees to start over. If there never was any, it starts from the beginning.
- Rule 15 covers each entry of the refused list, even one that's valid or has no `pieces`, and the bound
  is applied to each by itself. A message that gets any other error reserves no number, and an
  arrangement that's already loading keeps its own.
- A simulation's nodes trust each other. They share one key, so one could acknowledge for another, or
  report it as failed.
- Loading has no deadline, and a boot is any text, so a dead process's first-ever check-in can pass
  for news. README.md says what follows from each.
- The first arrangement, or its pause, comes as soon as `nodes` nodes with enough memory are in. An
  operator can start it sooner, with at least `min_nodes`.
- A block needs its points times `bytes_per_point`, so that figure has to allow for halos and buffers.
- The most blocks come first. Then it aims for the least traffic between racks, and then between nodes,
  though it may miss the best.
- A running arrangement ends only when it loses a member or an operator asks. So it doesn't grow by
  itself, and an operator's `arrange` gives up whatever was computed since the last checkpoint.
- An arrangement that hasn't started is replaced if a larger one becomes possible, or if the newest
  whole checkpoint changes. A restart also takes the largest size, up to `nodes`.
- If the size stays the same, surviving members keep their blocks, and a spare in a neighbor's rack
  is preferred. That goes for the arrangement that a pause ended too, even for a member that left and
  came back within it. An operator's `arrange` places everyone afresh, and so does a later pause, or a
  wait for nodes or for a checkpoint.
- With `gather_seconds` above 0, losing a member begins a pause whenever enough nodes are left, even if
  no checkpoint is whole, and `no_checkpoint` shows only when that pause ends. With too few left, it's
  `too_few_nodes` at once, so that the first to return gets a full pause.
- While a simulation waits or pauses, its status has no arrangement, and lists every node as a spare.
- A member that checks in with a different boot, rack, address or memory has restarted, and
  everyone has to load again. With the same details, only its list of pieces and its `max_checkpoints`
  are replaced.
- A check-in gets 409 `replaced` while its name is held by a process whose first check-in came after
  its own. A simulation remembers the order of its latest 32,768 boots.
- A `DELETE` with an empty `boot`, or with two, gets 400. So does one with a chunked body, even an
  empty one, but `content-length: 0` counts as no body. A body over 64 KiB gets 413.
- A process's highest `sequence` is forgotten only when it's dropped or replaced. A message without
  one leaves it as it is, and so do a new rack, address or memory under the same boot.
- A message that could be refused in several ways gets `replaced` first, then `stale`, and then
  `bad_checkpoint`. One that's refused doesn't raise the highest `sequence`.
- Any message with a node's present boot counts as a heartbeat, even if its list of pieces or its
  acknowledgment is then refused. One that can't be read doesn't, and nor does a `DELETE`, or one that
  a busy service turns away with 503.
- A node is dropped about two seconds after its timeout at most, unless that's long and the service is
  busy. When the service starts, every node gets a full timeout.
- A check-in whose pieces are refused changes nothing but the numbering, so an earlier process keeps
  the name.
- There is saved work once any checkpoint has been whole, or if any piece is listed before the first
  arrangement. `may_start_over` counts only for that request, and only if no checkpoint is whole.
- A checkpoint whose arrangement never ran with its shape is refused even if it has no `pieces`.
- In data from before shapes were recorded, every arrangement up to the last that had run is treated
  like arrangement 0.
- Along an axis with one block, a node is its own neighbor. With two, both neighbors are the same node.
