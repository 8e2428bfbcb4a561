// How long it would take to read each file from start to end, with nothing cached. The times come
// from models of drives, so they're the same on every machine.
import ./volume { Capacity, Extent, File, Slot, Volume, block_bytes }

pub table Drive | title: Str  | bytes_per_second: F64 {
  hard_disk     | "hard disk" | 150e6
  flash         | "flash"     | 500e6
}

// A value for each drive, in the order of `Drive.all`.
pub type ByDrive<T> = [T; 2]

const flash_request_seconds = 80e-6
const half_turn_seconds = 0.5 * 60.0 / 7200.0
const shortest_seek_seconds = 1e-3
const longest_seek_seconds = 15e-3

// The mean distance between two random places, as a share of the volume.
const typical_distance = 1.0 / 3.0

// Seconds to read files where they lie, and if each were in one piece, as on a fresh volume.
pub data AgedAndFresh { aged: F64 = 0.0, fresh: F64 = 0.0 }

inline fn Drive.time_file(self, file: File, capacity: Capacity) -> AgedAndFresh {
  if file.bytes == 0 { return AgedAndFresh {} }

  fresh = @unbroken_seconds(volume.blocks_for(file.bytes))
  AgedAndFresh { aged: @plus_jumps(fresh, file.extents, capacity), fresh }
}

// The time to read this many blocks, if they're in one piece.
pub inline fn Drive.unbroken_seconds(self, blocks: Int) -> F64 {
  @access_seconds(typical_distance) + @transfer_seconds(blocks)
}

// Adds the time to get from each extent to the next.
pub inline fn Drive.plus_jumps(self, seconds: F64, extents: [Extent], capacity: Capacity) -> F64 {
  var total = seconds
  for at in 1..extents.size {
    total += @jump_seconds(extents[at].start - extents[at - 1].end(), capacity)
  }

  total
}

pub inline fn on_each_drive(time: fn(Drive) -> F64) -> ByDrive<F64> {
  [time(:hard_disk), time(:flash)]
}

// The time to read a file that has just these extents.
pub fn time_extents(extents: [Extent], capacity: Capacity) -> ByDrive<F64> {
  require not extents.is_empty()

  blocks = volume.blocks_in(extents)
  on_each_drive(drive => drive.plus_jumps(drive.unbroken_seconds(blocks), extents, capacity))
}

// The files' times are added in order, since that decides how the sums are rounded.
pub fn time_volume(disk: Volume) -> ByDrive<AgedAndFresh> {
  var totals = [AgedAndFresh {}; 2]
  disk.map_parts(
    part => time_files(disk, part),
    files => {
      for timings in files {
        for drive, timing in timings {
          totals[drive].aged += timing.aged
          totals[drive].fresh += timing.fresh
        }
      }
    },
  )

  totals
}

fn time_files(disk: Volume, part: [Slot]) -> List<ByDrive<AgedAndFresh>> {
  var files = List<ByDrive<AgedAndFresh>>()
  disk.each_file_in(part, (_, file) => files.push(timings_of(file, disk.capacity)))
  files
}

fn timings_of(file: File, capacity: Capacity) -> ByDrive<AgedAndFresh> {
  [Drive.hard_disk.time_file(file, capacity), Drive.flash.time_file(file, capacity)]
}

inline fn Drive.transfer_seconds(self, blocks: Int) -> F64 {
  F64(blocks * block_bytes) / @bytes_per_second
}

// The time to start reading somewhere else. The distance is a share of the volume.
inline fn Drive.access_seconds(self, distance: F64) -> F64 {
  match self {
    :flash => flash_request_seconds
    :hard_disk => {
      travel = (longest_seek_seconds - shortest_seek_seconds) * distance.sqrt()
      shortest_seek_seconds + travel + half_turn_seconds
    }
  }
}

// The gap is negative for a jump backward. A short gap ahead is quicker to read through.
inline fn Drive.jump_seconds(self, gap: Int, capacity: Capacity) -> F64 {
  access = @access_seconds(F64(gap.abs()) / F64(capacity))
  if gap < 0 { access } else { min(access, @transfer_seconds(gap)) }
}

// Writes a row for each file, with its times in microseconds.
pub fn write_csv<E>(disk: Volume, write: fn([u8]) fails E) {
  write(csv_header())
  disk.map_parts(part => csv_rows(disk, part), rows => write(rows))
}

pub fn csv_header() -> Text {
  var header = "file,bytes,extents"
  for drive in Drive.all { header += ",{drive.name}_aged_us,{drive.name}_fresh_us" }
  header + "\n"
}

fn csv_rows(disk: Volume, part: [Slot]) -> List<u8> {
  var rows = List<u8>()
  disk.each_file_in(part, (id, file) => {
    rows.extend_number(id, 10)
    add_cell(edit rows, file.bytes)
    add_cell(edit rows, file.extents.size)
    for timing in timings_of(file, disk.capacity) {
      add_cell(edit rows, microseconds(timing.aged))
      add_cell(edit rows, microseconds(timing.fresh))
    }

    rows.push('\n')
  })

  rows
}

inline fn add_cell(edit row: List<u8>, number: Int) {
  row.push(',')
  row.extend_number(number, 10)
}

inline fn microseconds(seconds: F64) -> Int {
  (seconds * 1e6).round().to_int() else panic("even the largest file is read in a few years")
}
