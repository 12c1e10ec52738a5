# Notes

## Open questions about the spec
None. The owner has accepted the limits that README.md lists.

## Rules that must always hold
1. Every grid point belongs to exactly one node, and all blocks are the same size.
2. If I name you as my neighbor in one direction, you name me in the opposite one, and our blocks
   touch there.
3. Nobody is told to run until every member has acknowledged the same arrangement.
4. A restart uses the newest checkpoint whose surviving pieces cover the whole grid. Once there's
   saved work, it never starts from the beginning without an operator's word.
5. The pieces that I'm told to load give me every point of my block, once.
6. No block is given to a node that has dropped out, or that lacks the memory for it.
7. A `DELETE` that names a boot drops no other process.
8. A numbered list never replaces one with a higher number from the same process, unless that process
   has been dropped in between.
9. Nobody is told to load or run during a pause.
10. With at least `copies` nodes checked in, if all list what they're told to fetch and nothing else
    changes, the newest whole checkpoint is safe.
11. Nobody is told to discard a checkpoint unless a newer one is safe, even a node that's over its
    `max_checkpoints`.
12. A checkpoint that's shown as safe survives losing any `copies` − 1 nodes, or that many racks if at
    least `copies` are present.
13. A node's limit never has it discard one of its newest `max_checkpoints` checkpoints.
14. Given the same lists, a node with no limit is told to discard just what `keep` calls for, whatever
    limits the others have. That's a checkpoint with `keep` newer whole ones, and also one that isn't whole
    and has `keep` newer ones, whole or not, up to the newest whole one. Rules 11 and 16 come first.
15. No later arrangement takes a number that a list or check-in named when it got `bad_checkpoint`, unless
    that number was more than 1,000,000 above the latest arrangement's.
16. Nobody is told to discard an earlier job's checkpoint unless a safe one has a higher step.
17. While new checkpoints become safe and nodes do as they're told, this run's old ones don't pile up,
    whatever the nodes' limits.

## Other rules
### Arrangements
- The most blocks, up to `nodes`, come first, then the least traffic between racks, and then between nodes.
  Along an axis with one block, a node is its own neighbor, and with two, both neighbors are the same node.
- A running arrangement ends only when it loses a member or an operator asks, which gives up whatever was
  computed since the last checkpoint. One that hasn't started is also replaced if a larger one becomes
  possible, or if the newest whole checkpoint changes.
- If the size stays the same, surviving members keep their blocks, and a spare in a neighbor's rack is
  preferred. That goes for the arrangement that a pause ended too, even for a member that left and came
  back within it. An operator's `arrange` places everyone afresh, and so does a later pause.
- With `gather_seconds` above 0, losing a member begins a pause whenever enough nodes are left, even if no
  checkpoint is whole. With too few left, it's `too_few_nodes` at once. While a simulation waits or pauses,
  its status has no arrangement, and lists every node as a spare.
- No check-in, list, drop or timeout moves a pause's end, but it begins afresh if the service restarts.
  Within about two seconds of its end, the service decides once. If no arrangement is possible, it waits
  with the usual reason, and the next chance begins a new pause.

### Nodes
- Each accepted check-in replaces the node's list and its `max_checkpoints`, so one that leaves them out
  removes them. A member with a different boot, rack, address or memory has restarted, and everyone has to
  load again.
- A check-in gets 409 `replaced` while its name is held by a process whose first check-in came after
  its own. A simulation remembers the order of its latest 32,768 boots.
- Any message with a node's present boot counts as a heartbeat, even if it's then refused, unless it can't
  be read, is a `DELETE` or gets 503. A node is dropped within about two seconds after its timeout, and
  gets a full timeout when the service starts.
- A `DELETE` with an empty `boot`, or with two, gets 400. So does one with a chunked body, even an
  empty one, but `content-length: 0` counts as no body. A body over 64 KiB gets 413.

### Checkpoints
- There is saved work once any checkpoint has been whole, or if any piece is listed before the first
  arrangement. If none is then whole, everyone waits until a holder comes back, or an operator sends
  `may_start_over`. That counts only for its own request, and only if no checkpoint is whole.
- A message that could be refused in several ways gets `replaced` first, then `stale`, and then
  `bad_checkpoint`, which an entry with no `pieces` can earn too.
- Rule 15 covers each entry of the refused list, even a valid one, and the bound applies to each by
  itself. Before the first arrangement, it counts from 0. One that's already loading keeps its number.
- In data from before shapes were recorded, every arrangement up to the last that had run takes any shape
  that divides the grid.
- Each shape of a step is whole or not by itself. So one with a piece missing may be discarded while a
  whole one of the same step is kept. Surplus copies of a checkpoint that's kept stay.

### Fetches
- A new fetch goes to the node with the fewest to fetch, of those that would bring its piece nearer to
  safe. Neither its memory nor how much it holds counts. With fewer than `copies` nodes, all that lack a
  piece fetch it. Where racks are equal in size and each member holds just its own piece, nobody fetches
  more than `copies`. The status sorts `fetching` by name.
- A fetch that's still useful stays with its node, even through a new boot or a restart of the service,
  with two exceptions. A node that's new, or in a new rack, takes fetches from those that have more than
  `copies`. If its arrival, or a drop, leaves the racks equal in size, with a node for each piece, and
  someone still has more than `copies`, all fetches are given out afresh.
