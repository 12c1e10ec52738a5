# Notes

## Open questions about the spec
- **Which checkpoint is the "newest"?** After a restart from step 50, an abandoned step 100 may still
  be on disk beside a fresh step 60. We take the one written last: the later arrangement, and then
  the later step. So that is step 60.
- **May pieces of one step from two arrangements be mixed?** We say no. They come from different
  histories of the simulation, which needn't agree.
- **What if no checkpoint survives?** If there was saved work, everyone waits until a holder comes
  back or an operator agrees to start over. If there never was any, it starts from the beginning.
- **What makes a piece "surviving"?** A node that is checked in says that it holds a copy. The
  service doesn't make copies, or look inside them.

## Rules that must always hold
1. Every grid point belongs to exactly one node, and all blocks are the same size.
2. If I name you as my neighbor in one direction, you name me in the opposite one, and our blocks
   touch there.
3. Nobody is told to run until every member has acknowledged the same arrangement.
4. A restart uses the newest checkpoint whose surviving pieces cover the whole grid, and saved work
   is never given up without an operator's word.
5. The pieces that I'm told to load give me every point of my block, once.
6. No block is given to a node that has dropped out, or that lacks the memory for it.
