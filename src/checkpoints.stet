// What a checkpoint and its pieces are, and which of two checkpoints is newer.
import json { Json }
import ./lattice { Block, Extents, volume }

pub type Counter = Int where it >= 0

// The whole grid at one step, as one arrangement saved it, in a piece for each block of `shape`.
// Two arrangements may reach the same step by different histories, so their pieces never mix.
// Arrangement 0 stands for whatever ran before this simulation was created.
pub data Checkpoint is Json { arrangement: Counter, step: Counter, shape: Extents }

pub spec fn Checkpoint.is_newer_than(self, other: Checkpoint) -> Bool {
  @arrangement > other.arrangement or (@arrangement == other.arrangement and @step > other.step)
}

// This is greater for a newer checkpoint. Two shapes of one step are equally new.
pub fn Checkpoint.written(self) -> (Int, Int) { (@arrangement, @step) }

// Of two that are equally new, this takes the later in the list.
pub fn newest(checkpoints: [Checkpoint]) -> Checkpoint? {
  claim if result is some(chosen) { checkpoints.has(chosen) }
  claim every checkpoint in checkpoints {
    result is some(chosen) and not checkpoint.is_newer_than(chosen)
  }

  checkpoints.reversed().max_by(checkpoint => checkpoint.written())
}

pub data Piece { checkpoint: Checkpoint, block: Block } where block < volume(checkpoint.shape)

// This is none if the checkpoint has no such block.
pub spec fn Checkpoint.piece(self, block: Int) -> Piece? {
  if 0 <= block < min(volume(@shape), lattice.max_blocks) {
    Piece { checkpoint: self, block }
  } else {
    none
  }
}

// A key can't hold an array of numbers, so this spells a checkpoint out.
pub data CheckpointKey { arrangement: Int, step: Int, x: Int, y: Int, z: Int, t: Int }
pub CheckpointKey is Ordered

pub fn Checkpoint.key(self) -> CheckpointKey {
  [x, y, z, t] = @shape
  CheckpointKey { arrangement: @arrangement, step: @step, x, y, z, t }
}
