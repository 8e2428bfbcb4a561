// Times reads of any part of one file, with little work however many extents the part has.
import ./timing { ByDrive, Drive, on_each_drive }
import ./volume { Capacity, Extent }

pub const extents_per_checkpoint = 32

pub type ReadTimer {
  capacity: Capacity,
  extents: List<Extent> = [],
  ends: List<u32> = [],  // how many of the file's blocks there are up to each extent's end

  // The time of all the jumps up to every 32nd extent.
  checkpoints: List<ByDrive<F64>> = [[0.0; 2]],
}

pub fn ReadTimer.new(extents: [Extent], capacity: Capacity) -> ReadTimer {
  var timer = ReadTimer { capacity }
  timer.extend(extents)
  timer
}

pub fn ReadTimer.blocks(self) -> u32 { @ends.last() else 0 }

// Adds the blocks that the file has gained.
pub fn ReadTimer.extend(edit self, extents: [Extent]) {
  @extents.extend(extents)
  for extent in extents { @ends.push(@blocks() + extent.length) }

  while @checkpoints.size * extents_per_checkpoint < @extents.size {
    last = @checkpoints.size - 1
    first = last * extents_per_checkpoint
    next = on_each_drive(drive => {
      @checkpoints[last][Int(drive)]
        + @plus_jumps(drive, 0.0, first, first + extents_per_checkpoint)
    })

    @checkpoints.push(next)
  }
}

// The time to read the blocks in `from..to`, counted from the file's start.
pub fn ReadTimer.time(self, from: Int, to: Int) -> ByDrive<F64> {
  require 0 <= from < to <= @blocks()

  first = @ends.partition_point(end => end <= from)
  last = @ends.partition_point(end => end < to)
  (low, high) = (first.ceil_div(extents_per_checkpoint), last / extents_per_checkpoint)
  on_each_drive(drive => {
    unbroken = drive.unbroken_seconds(to - from)
    if low >= high { return @plus_jumps(drive, unbroken, first, last) }

    before = @plus_jumps(drive, unbroken, first, low * extents_per_checkpoint)
    between = @checkpoints[high][Int(drive)] - @checkpoints[low][Int(drive)]
    @plus_jumps(drive, before + between, high * extents_per_checkpoint, last)
  })
}

fn ReadTimer.plus_jumps(self, drive: Drive, seconds: F64, first: Int, last: Int) -> F64 {
  drive.plus_jumps(seconds, @extents[first..last + 1], @capacity)
}
