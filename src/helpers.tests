// Helpers for the other tests, with slow and obvious ways to look at a volume a block at a time.
import ./number_file { Kind, Writer }
import ./target { Target }
import ./units { Share }
import ./volume { Extent, File, Tally, Volume }

// A volume as its users see it, whatever slots its files are in.
pub data Unpacked { capacity: Int, seed: u64, age: Int, files: Map<Int, File> }

pub fn unpacked(disk: Volume) -> Unpacked {
  var files = Map<Int, File>()
  disk.each_file((id, file) => files[id] = file)
  Unpacked { capacity: disk.capacity, seed: disk.seed, age: disk.age, files }
}

pub fn blocks_of(file: File) -> List<Int> {
  file.extents.flat_map(extent => List.filled_by(extent.length, at => extent.start + at))
}

pub fn count_blocks(disk: Volume) -> Tally {
  var total = Tally {}
  for _, file in unpacked(disk).files {
    blocks = blocks_of(file)
    for at, block in blocks {
      total.blocks += 1
      if at > 0 { total.followers += 1 }
      if at > 0 and block == blocks[at - 1] + 1 { total.adjacent += 1 }
    }
  }

  total
}

// Makes a file that fills these extents, each given as its start and length.
pub fn file_at(runs: [(u32, u32)]) -> File {
  extents = runs.map(((start, length)) => Extent { start, length })
  File { created: 0, bytes: 4096 * extents.sum(extent => Int(extent.length)), extents }
}

pub fn volume_of(capacity: Int, files: [File]) -> Volume {
  var disk = Volume.empty(capacity, seed: 1, age: 0)
  for at, file in files { disk.add(at + 1, file) }
  disk
}

// Makes a number file with good checksums, whatever the numbers are.
pub fn encoded(kind: Kind, numbers: [u64]) -> List<u8> {
  var writer = Writer.new(kind), out = List<u8>()
  for number in numbers {
    writer.numbers.put_u64(number)
    writer.drain(piece => out.extend(piece))
  }

  writer.finish(piece => out.extend(piece))
  out
}

pub fn target_of(fullness: Str, score: Str, tolerance: Str) -> Target {
  Target { fullness: share(fullness), score: share(score), tolerance: share(tolerance) }
}

fn share(text: Str) -> Share { Share.read(text) else panic("a test's share is misspelled") }
