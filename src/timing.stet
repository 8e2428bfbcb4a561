// How long it would take to read each file from start to end, with nothing cached. The times come
// from models of drives, so they're the same on every machine.
import ./volume { Capacity, File, Volume, block_bytes }

pub table Drive | title: Str  | bytes_per_second: F64 {
  hard_disk     | "hard disk" | 150e6
  flash         | "flash"     | 500e6
}

const flash_request_seconds = 80e-6
const half_turn_seconds = 0.5 * 60.0 / 7200.0
const shortest_seek_seconds = 1e-3
const longest_seek_seconds = 15e-3

// The mean distance between two random places, as a share of the volume.
const typical_distance = 1.0 / 3.0

// Seconds to read files where they lie, and if each were in one piece, as on a fresh volume.
pub data Timing { aged: F64 = 0.0, fresh: F64 = 0.0 }

pub fn Drive.time_file(self, file: File, capacity: Capacity) -> Timing {
  if file.bytes == 0 { return Timing {} }

  fresh = @access_seconds(typical_distance) + @transfer_seconds(volume.blocks_for(file.bytes))
  var aged = fresh
  for at in 1..file.extents.size {
    aged += @jump_seconds(file.extents[at].start - file.extents[at - 1].end(), capacity)
  }

  Timing { aged, fresh }
}

pub fn Drive.time_volume(self, disk: Volume) -> Timing {
  var total = Timing {}
  disk.each_file((_, file) => {
    timing = @time_file(file, disk.capacity)
    total.aged += timing.aged
    total.fresh += timing.fresh
  })

  total
}

fn Drive.transfer_seconds(self, blocks: Int) -> F64 {
  F64(blocks * block_bytes) / @bytes_per_second
}

// The time to start reading somewhere else. The distance is a share of the volume.
fn Drive.access_seconds(self, distance: F64) -> F64 {
  match self {
    :flash => flash_request_seconds
    :hard_disk => {
      travel = (longest_seek_seconds - shortest_seek_seconds) * distance.sqrt()
      shortest_seek_seconds + travel + half_turn_seconds
    }
  }
}

// The gap is negative for a jump backward. A short gap ahead is quicker to read through.
fn Drive.jump_seconds(self, gap: Int, capacity: Capacity) -> F64 {
  access = @access_seconds(F64(gap.abs()) / F64(capacity))
  if gap < 0 { access } else { min(access, @transfer_seconds(gap)) }
}

// Writes a row for each file, with its times in microseconds.
pub fn write_csv<E>(disk: Volume, write: fn([u8]) fails E) {
  write("file,bytes,extents")
  for drive in Drive.all { write(",{drive.name}_aged_us,{drive.name}_fresh_us") }
  write("\n")

  disk.each_file((id, file) => {
    write("{id},{file.bytes},{file.extents.size}")
    for drive in Drive.all {
      timing = drive.time_file(file, disk.capacity)
      write(",{(timing.aged * 1e6).to_fixed(0)},{(timing.fresh * 1e6).to_fixed(0)}")
    }

    write("\n")
  })
}
