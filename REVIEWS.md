# Reviews

## 2027-01-08, of 413c608
Two bugs were found. The first needs a restore from a backup, and the second is small.

**What was tried,** on the built server: 135,000 random steps against a separate model of regions,
neighbors, loads, fetches, `safe` and discards, with limits on nodes and 400 kills, and none differed.
Also strangers and other simulations' keys, odd names and numbers, repeats, late messages, a failure
racing acknowledgments, a restart during a pause, uneven racks, and 2,000 simulations timing out
together. At 4,096 members: a file server checking in first, everyone timing out or rebooting at once,
and the limit on copies. A full disk and damaged data files weren't tried.

Below, the grid is [4,4,4,4], `nodes` is 2, and checkpoints have the shape [1,1,1,2], unless it says
otherwise.

### Bugs
**1. After a restore, a restart can mix pieces from two different runs, with no warning.**
1. a, b and c check in. a and b run arrangement 1, and both list all of its step 10.
2. Stop the service, copy its data folder as a backup, and start it again.
3. Delete b. a and c acknowledge arrangement 2, and c lists piece 1 of its step 100.
4. Stop the service, and start it on the backup. c's list gets 400 `bad_checkpoint`, as it should.
5. Delete b again. a and c acknowledge a new arrangement from step 10, which is also numbered 2.
6. c sends the same list. a lists step 10, and piece 0 of step 100 of the new run.
7. a checks in with a new boot and that list.

Right answer: c's list is still refused in step 6, and the restart is from step 10. NOTES.md says that
a checkpoint from an arrangement that ran after the backup is refused, and that pieces from two
arrangements are never mixed, since their histories needn't agree.

What it did: c's list got 200. The restart was from step 100, with a loading the new run's half of the
grid, and c the old run's.

**2. With a long timeout on a busy service, a silent node is dropped late.** Check 8,192 nodes in to
one simulation. In another, with `timeout_seconds` 900, check in one node and send nothing more.

Right answer: it's dropped by about 902 s. NOTES.md says "within about two seconds after its timeout".

What it did: it was dropped at 904.2 s. The delay grows with the timeout: 0.3 s at 30, and 1.5 s at 300.

### For the owner to decide
Each of these was seen. Those that can lose saved work come first.

1. **Should a late earlier job's checkpoint be discarded?** With `copies` 1, a and b start from the
   beginning. A file server then checks in with all of step 1,000,000 of arrangement 0. Once a and b list
   steps 10 and 20, it's told to delete that. README.md warns of the fresh start, but not of the deletion.
2. **Should there be a way out of the limits on pieces?** With 4,096 members, `copies` 3 and `keep` 8,
   each piece of eight checkpoints is on three members and a file server. Every list with a ninth gets
   409 `too_many_pieces`, and nobody is told to discard, so no later work is ever recorded. A member that
   reboots and lists its disk can't check in. Lists and check-ins are refused in the same way if 1,024
   checkpoints pile up while none is safe, even a list with the copy that was asked for.
3. **Should `sequence` protect a change of `max_checkpoints`?** README.md says to raise it only when the
   list changes, and that `stale` needs no action. With `copies` 2 and `keep` 3, a has a limit of 1, and
   both list steps 10, 20 and 30. If a's check-in without the limit is overtaken by a list, it gets `stale`,
   and a is still told to discard 10 and 20. If it's accepted, a late repeat of the check-in that had the
   limit, with an equal `sequence`, brings the limit back.
4. **Should a `DELETE` with a misplaced boot be refused?** With `{"boot":"1"}` in the body, as on every
   other route, or with `?Boot=1`, it got 204 and dropped the live process, whose boot was 2.
5. **Should a dropped process's `sequence` be remembered?** a lists the only copy of step 20 with
   `sequence` 5, and is dropped. Its first check-in, with 0 and no pieces, then arrives late and is
   accepted. a's heartbeats get 200, so it doesn't know to list again, and the restart is from step 10.
6. **Should members keep their blocks through a wait?** With `nodes` and `min_nodes` 4, a to d are running.
   a fails, and then e checks in. The size is the same, but b, c and d all get other blocks. NOTES.md says
   that survivors keep theirs, and doesn't name this exception.
7. **Are the gaps that README.md and NOTES.md already name acceptable?** Each is as they describe:
   - A dead process's first-ever check-in takes the name, and the live one's pieces stop counting.
   - One piece in the shape [1,1,1,1], under arrangement 0, passes for the whole grid.
   - With `copies` 1 and `keep` 1, one failure just after a discard leaves no checkpoint.
   - Nodes with a limit of 1 are told to discard all but one checkpoint, though `keep` is 3.
   - While nothing is safe, a node with a limit of 1 that lists 1,024 checkpoints is told to discard none.
   - A member that never acknowledges holds everyone up, and a node that never fetches holds up discards.
   - Any node can acknowledge for another, or drop it.
   - With no pause, 4,096 members that reboot together take about 40 s to check in.

## 2027-01-08, a second review, of 508f0da
The code is the same as above. Two more bugs were found. The first needs thousands of nodes that hold the
same pieces, and the second is small.

**What was tried,** on the built server, on four cores that it shared with its callers:
- 4,096 nodes, each on its own connection, sending heartbeats through a long load, mass reboots and mass
  `DELETE`s. Apart from bug 1, none that sent them on time was dropped, and a mass reboot didn't disturb
  another simulation.
- 258 data folders with a file cut short, zeroed, altered or missing. The service refused to start, or
  lost nothing, except as in question 4. Also a linked folder, one replaced while in use, two servers on
  one folder, and a full disk, imitated by a limit on file size.
- Idempotency keys, paging past removed simulations, a flood of revoked keys, and the longest list with
  the longest names. A mass restart with 131,072 copies took 73 s, as README.md says.
- The sharing of fetches on 500 sets of equal racks, where nobody had more than `copies`, and 328
  placements, for question 5.

### Bugs
**1. When every member holds the checkpoint, live members are dropped while loading, and the run doesn't
start.** This is how an earlier job on a shared file system would be listed.
1. Create a simulation with the grid [128,128,128,256], `nodes` 4,096, and the default timeout of 30.
2. 4,096 nodes check in, 32 to a rack. Each lists all 16 pieces of step 100 of arrangement 0, in the shape
   [16,1,1,1]. That's 65,536 copies, which is half the limit.
3. Each sends a heartbeat every 5 s, tries again a second after a 503, and checks in again after a 404. It
   acknowledges an arrangement 40 s after it's told to load it.

Right answer: nobody is dropped, and arrangement 1 runs after about a minute, as it does when only four
nodes list the pieces. NOTES.md says that any message with a node's present boot counts as a heartbeat.

What it did: most heartbeats got 503, and those didn't count. One node sent nine in about 30 s, and was
dropped as silent. The drops made new arrangements, so everyone had to begin loading again. After five
minutes there had been 549 drops and 94 arrangements, and nobody had been told to run. A second try had
722 drops, and with a heartbeat every 10 s, there were 26 and no run in three minutes.

With the shape [1,1,1,1] or [2,2,2,4], it ran and nobody was dropped, but thousands of heartbeats got 503,
and a fifth to a third of the acknowledgments got 504, though they were saved. With 1,024 nodes that each
listed 128 pieces, nothing went wrong.

**2. A node with `;` in its name can check in, but can't then send a heartbeat or acknowledge.** With
`nodes` 2, check in `a`, and then `PUT …/nodes/b;1`, with the `;` as it stands.

Right answer: the name works on every route, or its check-in is refused. README.md limits only its length.

What it did: the check-in got 200 and a block. Its heartbeats, acknowledgments and lists got 400
`odd_path`, so a was held at `load` until the timeout, and then ran alone. Written as `%3B`, it works.

### For the owner to decide
Each of these was seen.

1. **Should a copy that's under way be finished when a newer checkpoint becomes whole?** With `copies` 2
   and `keep` 1, a and b run in one rack. c, in another, copies one piece in the time that they take to save
   a checkpoint of two. After 50 checkpoints none was safe, and nothing was to be discarded, though c had
   copied 50 pieces. README.md only warns of a node that never fetches.
2. **Is a node that's alone in its rack too costly at full size?** With `copies` 2 and 4,096 members in one
   other rack, it's told to fetch every piece. If it lists each as it's copied, as README.md says, its lists
   take 136 s for one checkpoint, with 103 s of the service's CPU time. While those fetches are open, 4,095
   spares take 45 s to check in, one after another.
3. **Should README.md give these limits and replies?** A name with `/`, such as `n1/gpu0`, gets 400 even when
   it's encoded. A list over 1 MiB gets 413, which indented JSON reached within the limit on copies. A full
   disk gives 507, and a busy service 504, but a node is only told to try again on 503.
4. **Should the warning about a restore cover a data file that's cut short?** If the service was killed,
   and state.1 then loses its end, it starts from the earlier state, with one line in its log. That took
   it back to an earlier arrangement, so numbers would be used again, as in the first review's bug 1. After
   a clean stop, it refuses to start on such a file.
5. **Is the choice of shape good enough for racks of odd sizes?** README.md says that it may miss the best.
   In 15 of 328 cases, just filling some shape's blocks rack by rack did better. At worst, 64 nodes, 11 to a
   rack, on [32,32,32,64], got [1,1,2,32], with 25% more traffic between racks than [1,1,1,64].

## What became of these
Fixed: the first review's bug 1, as far as README.md says, and its questions 1 and 4, and the second
review's bug 1. The owner accepted the other findings as they stand, and README.md lists them as limits.
