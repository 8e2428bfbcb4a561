// What a volume holds: its files, and the blocks where each one lies. It holds no file contents.
import parallel
import splitmix
import ./direct_count { adjacent_in, block_list, blocks_of, followers_in, uses }
import ./directory { Directory, lists_each_file }
import ./extent_table { ExtentTable }
import ./file_blocks
import ./layout { Layout }
import ./runs { uses_in }

pub const block_bytes = 4096
pub const max_blocks = (1 << 32) - 1  // Block numbers have 32 bits.

pub type Capacity = Int where 1 <= it <= max_blocks

// Files are numbered from 1 as they're created, and no number is used twice.
pub type FileId = Size

// A file's place in the tables, like an inode number. A deleted file's slot is used again.
pub type Slot = u32
pub const max_files = 1 << 32

// Hours of simulated time since the volume was fresh.
pub type Hour = Size

// A run of consecutive blocks.
pub data Extent { start: u32, length: u32 } where length > 0

pub fn Extent.end(self) -> Size { Int(@start) + @length }
pub spec fn Extent.has(self, block: Int) -> Bool { @start <= block < @start + @length }

pub inline fn blocks_in(extents: [Extent]) -> Int { extents.sum(extent => Int(extent.length)) }

// A file, unpacked from the tables.
pub data File { created: Hour, bytes: Size = 0, extents: List<Extent> = [] }

pub type Volume {
  pub readonly capacity: Capacity,
  pub readonly seed: u64,  // decides what the files contain
  pub readonly age: Hour,
  pub readonly files: List<Slot> = [],
  pub readonly directory: Directory,
  pub readonly extents: ExtentTable,
}
  // Whatever counts, lists or saves `files` sees each of the volume's files exactly once.
  claim lists_each_file(@directory.ids, @files)

// Whether no block is used twice, and none lies past the volume's end.
pub spec fn Volume.shares_no_block(self) -> Bool {
  every block: Size { uses(@extents.stored, block) <= Int(block < @capacity) }
}

pub fn Volume.empty(capacity: Capacity, seed: u64, age: Hour) -> Volume {
  Volume { capacity, seed, age, directory: Directory.new(), extents: ExtentTable.new() }
}

pub fn Volume.of(seed: u64, age: Hour, take directory: Directory, take layout: Layout) -> Volume {
  claim result.shares_no_block()

  capacity = layout.capacity
  extents = layout.into_extents()
  Volume { capacity, seed, age, files: directory.slots(), directory, extents }
}

// Adds a file that's newer than all the others.
pub fn Volume.add(edit self, id: FileId, file: File) {
  claim @capacity == old @capacity and every block: Size {
    uses(@extents.stored, block) == uses(old @extents.stored, block) + uses_in(file.extents, block)
  }

  slot = @directory.add(id, file.created)
  @directory.lengthen(slot, file.bytes)
  @extents.grow_to(@directory.ids.size)
  proof file_blocks.padding_adds_nothing(old @extents.stored, @extents.stored)
  for done, extent in file.extents {
    invariant every block: Size {
      uses(@extents.stored, block)
        == uses(old @extents.stored, block) + uses_in(file.extents[..done], block)
    }

    @extents.push(slot, extent)
  }

  @files.push(slot)
}

pub fn Volume.file(self, id: FileId) -> File? {
  at = try @files.find_where(slot => @directory.ids[slot] == id)
  var found: File? = none
  @each_file_in(@files[at..at + 1], (_, file) => found = file)
  found
}

pub inline fn blocks_for(bytes: Size) -> Int { (bytes + (block_bytes - 1)) / block_bytes }

// Counts of the blocks in some files. The layout score is `adjacent / followers`.
pub data Tally {
  blocks: Size = 0,
  followers: Size = 0,  // those with a predecessor, which is all but each file's first
  adjacent: Size = 0,   // those that lie directly after their predecessor
}

pub fn Tally.plus(self, other: Tally) -> Tally {
  Tally {
    blocks: @blocks + other.blocks,
    followers: @followers + other.followers,
    adjacent: @adjacent + other.adjacent,
  }
}

// Counts the blocks of `extent`, which comes after `earlier` in its file.
fn tally_after(earlier: [Extent], extent: Extent) -> Tally {
  length = Int(extent.length)
  last = earlier.last()
    else return Tally { blocks: length, followers: length - 1, adjacent: length - 1 }

  adjacent = if extent.start == last.end() { length } else { length - 1 }
  Tally { blocks: length, followers: length, adjacent }
}

// Counts the blocks of a file that has these extents.
pub fn tally_of(extents: [Extent]) -> Tally {
  claim result.is_count_of(block_list(extents))

  var total = Tally {}
  for at, extent in extents {
    // Counting an extent at a time keeps up with counting a block at a time.
    invariant total.is_count_of(block_list(extents[..at]))

    proof direct_count.adding_a_run(block_list(extents[..at]), extent.start, extent.length)
    total = total.plus(tally_after(extents[..at], extent))
  }

  total
}

spec fn Tally.is_count_of(self, blocks: [Int]) -> Bool {
  @blocks == blocks.size and @followers == followers_in(blocks) and @adjacent == adjacent_in(blocks)
}

pub spec fn Tally.is_count_of_all(self, files: [List<Extent>]) -> Bool {
  @blocks == files.sum(file => block_list(file).size)
    and @followers == files.sum(file => followers_in(block_list(file)))
    and @adjacent == files.sum(file => adjacent_in(block_list(file)))
}

pub spec fn Tally.is_count_of_volume(self, disk: Volume) -> Bool {
  @blocks == direct_count.used(disk)
    and @followers == direct_count.followers(disk)
    and @adjacent == direct_count.adjacent(disk)
}

// Counts afresh from where the blocks lie. A saved volume's score always comes from here.
pub fn Volume.tally(self) -> Tally {
  claim result.is_count_of_volume(self)

  tally_files(@extents, @files)
}

// The files that were created in a volume's last hour, and their blocks.
pub data LastHour { files: Size, blocks: Size }

pub fn Volume.last_hour(self) -> LastHour {
  claim result.files == direct_count.new_files(self)
  claim result.blocks == direct_count.new_blocks(self)

  // Looking up the hours of the older files too would slow a run by up to a tenth.
  first = @directory.first_created_in(@age)
  older = @files.partition_point(slot => @directory.ids[slot] < first)
  var slots = List<Slot>()
  for at in older..@files.size {
    invariant slots == @files[..at].filter(slot => @directory.hour_of(slot) == @age)

    if @directory.created(@files[at]).0 == @age { slots.push(@files[at]) }
  }

  LastHour { files: slots.size, blocks: tally_files(@extents, slots).blocks }
}

const files_per_count = 2048

pub fn tally_files(extents: ExtentTable, files: [Slot]) -> Tally {
  claim result.blocks == files.sum(slot => blocks_of(extents.stored, slot).size)
  claim result.followers == files.sum(slot => followers_in(blocks_of(extents.stored, slot)))
  claim result.adjacent == files.sum(slot => adjacent_in(blocks_of(extents.stored, slot)))

  if files.size > files_per_count {
    half = files.size / 2
    (earlier, later) = parallel.both_complete(
      () => tally_files(extents, files[..half]),
      () => tally_files(extents, files[half..]),
    )

    prove files == files[..half] + files[half..]
    return earlier.plus(later)
  }

  for slot in files { extents.prefetch(slot) }

  var total = Tally {}
  for slot in files { total = total.plus(tally_of(extents.extents_of(slot))) }
  total
}

// Visits the files in the order that they were created.
pub fn Volume.each_file<E>(self, visit: fn(FileId, File) fails E) {
  for part in @files.chunks(@files_per_part()) { @each_file_in(part, visit) }
}

// Visits a part of `files`.
pub inline fn Volume.each_file_in<E>(self, part: [Slot], visit: fn(FileId, File) fails E) {
  for slot in part {
    @directory.prefetch(slot)
    @extents.prefetch(slot)
  }

  for slot in part { @extents.prefetch_spilled(slot) }

  var file = File { created: 0 }, next_hours_first = 0
  for slot in part {
    id = @directory.ids[slot]
    if id >= next_hours_first { (file.created, next_hours_first) = @directory.created(slot) }
    @extents.read(slot, edit file.extents)
    file.bytes = @directory.bytes_of(slot, blocks_in(file.extents))
    visit(id, file)
  }
}

const records_per_part = 1024
const parts_at_once = 16

// Parts have fewer files if those have many extents, so that little is unpacked at once.
fn Volume.files_per_part(self) -> Size {
  records_per_part * @files.size / (@extents.record_count() + 1) + 1
}

// Works on the parts of `files` on all cores, and passes on the results in order.
pub inline fn Volume.map_parts<R: Owned, E>(
  self,
  work: pure fn([Slot]) -> R,
  add: nonblocking fn(R) fails E,
) {
  parts = @files.chunks(@files_per_part()).list()
  var buffers = List.filled_by(2, _ => List<R>())
  _ = buffers.pipeline(
    parts.size.ceil_div(parts_at_once),
    (group, edit results) => {
      results.clear()
      results = parallel.map(parts.chunk_up_to(group, parts_at_once), part => work(part))
      true
    },
    (_, edit results) => for result in results { add(result) },
  )
}

// A hash of which blocks each file has, to tell two layouts apart.
pub fn Volume.fingerprint(self) -> u64 {
  var hash = u64(@capacity)
  @map_parts(
    part => @numbers_to_hash(part),
    numbers => {
      for number in numbers { hash = hash_in(hash, number) }
    },
  )

  hash
}

fn Volume.numbers_to_hash(self, part: [Slot]) -> List<u64> {
  var numbers = List<u64>()
  @each_file_in(part, (id, file) => {
    numbers.push(u64(id))
    numbers.push(u64(file.bytes))
    for extent in file.extents { numbers.push((u64(extent.start) << 32) | extent.length) }
  })

  numbers
}

fn hash_in(hash: u64, number: u64) -> u64 { splitmix.mix((hash +% splitmix.increment) ^ number) }
