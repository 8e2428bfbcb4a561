// Saves and loads a volume.
//
// An image is a number file: the capacity, the seed, the age and the number of files, and then the
// files from oldest to newest. Each has its number, the hour when it was created, its size in
// bytes, and the start and length of as many extents as that size takes.
import file_changes
import io
import ./bitmap { Bitmap }
import ./direct_count { uses }
import ./number_file { Damage, Numbers, Reader, Writer }
import ./runs { uses_in }
import ./volume { Capacity, Extent, File, Slot, Volume }

pub table Inconsistency | message: Str {
  files_out_of_order    | "its files are out of order"
  bad_extent            | "an extent doesn't fit its file or the volume"
  shared_block          | "a block is used twice"
}

// Equal volumes give the same bytes.
pub fn encode<E>(disk: Volume, write: fn([u8]) fails E) {
  var writer = Writer.new(:volume)
  writer.numbers.put(disk.capacity)
  writer.numbers.put_u64(disk.seed)
  writer.numbers.put(disk.age)
  writer.numbers.put(disk.files.size)
  disk.map_parts(
    part => encode_files(disk, part),
    numbers => {
      writer.numbers.extend(numbers)
      writer.drain(write)
    },
  )

  writer.finish(write)
}

fn encode_files(disk: Volume, part: [Slot]) -> Numbers {
  var numbers = Numbers.new()
  disk.each_file_in(part, (id, file) => {
    numbers.put(id)
    numbers.put(file.created)
    numbers.put(file.bytes)
    for extent in file.extents { numbers.put_pair(extent.start, extent.length) }
  })

  numbers
}

// Saves the volume in place of whatever is there. `results.save_volume` spares a tester's file.
pub fn overwrite(disk: Volume, path: Path) {
  // `save_by_writer` can write while other cores encode, but only `save_with` accepts /dev/null.
  if io.stat(path) is some(found) and found.kind != :file {
    var contents = List<u8>()
    encode(disk, piece => contents.extend(piece))
    return io.save_with(path, write => write(contents))
  }

  file_changes.save_by_writer(path, (edit out) => encode(disk, piece => out.add(piece)))
}

pub fn load(path: Path) -> Volume {
  claim if succeeds { result.shares_no_block() }

  var reader = Reader.open(path, :volume)
  capacity = Capacity.of(reader.next()) else fail Damage.bad_number
  seed = reader.next_u64()
  var disk = Volume.empty(capacity, seed, reader.next()), used = Bitmap.new(capacity), last_id = 0
  file_count = reader.next()
  for _ in 0..file_count {
    invariant every block: Size { uses(disk.extents.stored, block) == used.blocks.uses(block) }

    id = reader.next()
    if id <= last_id { fail Inconsistency.files_out_of_order }
    disk.add(id, read_file(edit reader, capacity, edit used))
    last_id = id
  }

  reader.finish()
  disk
}

fn read_file(edit reader: Reader, capacity: Capacity, edit used: Bitmap) -> File {
  proved require used.blocks.size() == capacity
  claim used.blocks.size() == capacity
  claim if succeeds {
    every block: Size {
      used.blocks.uses(block) == (old used.blocks).uses(block) + uses_in(result.extents, block)
    }
  }

  created = reader.next()
  var file = File { created, bytes: reader.next() }
  var blocks_left = volume.blocks_for(file.bytes)
  while blocks_left > 0 {
    start = reader.next()
    length = reader.next()
    end = start + length
    if length == 0 or length > blocks_left or end > capacity { fail Inconsistency.bad_extent }
    if used.next_used(start, end) < end { fail Inconsistency.shared_block }

    used.mark(start, end, true)
    file.extents.push(Extent { start: u32(start), length: u32(length) })
    blocks_left -= length
  }

  file
}
