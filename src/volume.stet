// What a volume holds: its files, and the blocks where each one lies. It holds no file contents.
import splitmix
import ./direct_count { adjacent_in, block_list, followers_in }

pub const block_bytes = 4096
pub const max_blocks = (1 << 32) - 1  // Block numbers have 32 bits.

pub type Capacity = Int where 1 <= it <= max_blocks

// Files are numbered from 1 as they're created, and no number is used twice.
pub type FileId = Size

// Hours of simulated time since the volume was fresh.
pub type Hour = Size

// A run of consecutive blocks.
pub data Extent { start: u32, length: u32 } where length > 0

pub fn Extent.end(self) -> Size { Int(@start) + @length }

pub data File { created: Hour, bytes: Size = 0, extents: List<Extent> = [] }

pub data Volume {
  capacity: Capacity,
  seed: u64,  // decides what the files contain
  age: Hour = 0,
  files: Map<FileId, File> = Map(),
}

pub fn blocks_for(bytes: Int) -> Int { bytes.ceil_div(block_bytes) }

// Counts of the blocks in some files. The layout score is `adjacent / followers`.
pub data Tally {
  blocks: Size = 0,
  followers: Size = 0,  // those with a predecessor, which is all but each file's first
  adjacent: Size = 0,   // those that lie directly after their predecessor
}

pub fn Tally.plus(self, other: Tally) -> Tally {
  Tally {
    blocks: @blocks + other.blocks,
    followers: @followers + other.followers,
    adjacent: @adjacent + other.adjacent,
  }
}

pub fn Tally.minus(self, other: Tally) -> Tally {
  Tally {
    blocks: @blocks - other.blocks,
    followers: @followers - other.followers,
    adjacent: @adjacent - other.adjacent,
  }
}

// Counts the blocks of `extent`, which comes after `earlier` in its file.
pub fn tally_after(earlier: [Extent], extent: Extent) -> Tally {
  length = Int(extent.length)
  last = earlier.last()
    else return Tally { blocks: length, followers: length - 1, adjacent: length - 1 }

  adjacent = if extent.start == last.end() { length } else { length - 1 }
  Tally { blocks: length, followers: length, adjacent }
}

pub fn File.tally(self) -> Tally {
  claim result.is_count_of(block_list(@extents))

  var total = Tally {}
  for at, extent in @extents {
    // Counting an extent at a time keeps up with counting a block at a time.
    invariant total.is_count_of(block_list(@extents[..at]))

    proof direct_count.adding_a_run(block_list(@extents[..at]), extent.start, extent.length)
    total = total.plus(tally_after(@extents[..at], extent))
  }

  total
}

spec fn Tally.is_count_of(self, blocks: [Int]) -> Bool {
  @blocks == blocks.size and @followers == followers_in(blocks) and @adjacent == adjacent_in(blocks)
}

// Counts afresh from where the blocks lie. Every score that's reported comes from here.
pub fn Volume.tally(self) -> Tally {
  claim result.blocks == direct_count.used(self)
  claim result.followers == direct_count.followers(self)
  claim result.adjacent == direct_count.adjacent(self)

  var total = Tally {}
  for _, file in @files { total = total.plus(file.tally()) }
  total
}

// Visits the files in the order that they were created.
pub fn Volume.each_file<E>(self, visit: fn(FileId, File) fails E) {
  var ids = @files.keys()
  ids.sort_by_int(id => id)
  for id in ids {
    visit(id, @files.get(id) else panic("the ids are the map's own keys"))
  }
}

// A hash of which blocks each file has, to tell two layouts apart.
pub fn Volume.fingerprint(self) -> u64 {
  var hash = u64(@capacity)
  @each_file((id, file) => {
    hash = hash_in(hash_in(hash, u64(id)), u64(file.bytes))
    for extent in file.extents {
      hash = hash_in(hash, (u64(extent.start) << 32) | extent.length)
    }
  })

  hash
}

fn hash_in(hash: u64, number: u64) -> u64 { splitmix.mix((hash +% splitmix.increment) ^ number) }
