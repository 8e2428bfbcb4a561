// Each file's *original*, which is the file as it was at its first read in a benchmark.
//
// A whole read of one of the volume's files has to take the very time that `age` gave for it. A
// ReadTimer adds up the jumps in another order, and so could round it differently. So a read of
// just the original's blocks is timed here, as `age` does it, even once the file has grown.
import ./timing { ByDrive }
import ./volume { Capacity, Extent, Slot }

pub type Originals {
  pub readonly blocks: List<u32> = [],       // for each slot, or 0 until its file is read
  seconds: Map<Slot, ByDrive<F64>> = Map(),  // only those that `keep_time` was asked for
}

// A file is being read for the first time, again at its original size, or after it has grown.
pub type Visit = first | again | grown

pub fn Originals.new() -> Originals { Originals {} }

// `blocks` is how many the file has now.
pub inline fn Originals.note_read(edit self, slot: Slot, blocks: Size) -> Visit {
  @blocks.grow_to(Int(slot) + 1, 0)
  if @blocks[slot] == 0 {
    @blocks[slot] = u32(blocks)
    return :first
  }

  if blocks > @blocks[slot] { :grown } else { :again }
}

// Whether the blocks in `from..to` are all of the file's original, and no more.
pub fn Originals.is_whole(self, slot: Slot, from: Int, to: Int) -> Bool {
  from == 0 and to == @blocks[slot]
}

pub fn Originals.kept_time(self, slot: Slot) -> ByDrive<F64>? { @seconds.get(slot) }

pub fn Originals.keep_time(edit self, slot: Slot, original: [Extent], capacity: Capacity) {
  @seconds[slot] = timing.time_extents(original, capacity)
}

pub fn Originals.drop_time(edit self, slot: Slot) { _ = @seconds.swap_remove(slot) }

// The slot's next read will be of a new file.
pub fn Originals.forget(edit self, slot: Slot) {
  if slot < @blocks.size { @blocks[slot] = 0 }
  @drop_time(slot)
}
