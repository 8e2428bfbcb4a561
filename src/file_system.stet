// The simulated file system. Its callers can look at the volume, but can change it only by a Call,
// and no Call names a block.
import ./free_space { FreeSpace }
import ./volume { Capacity, Extent, File, FileId, Tally, Volume, blocks_for, tally_after }

pub type Call =
  | create  // makes an empty file, with the next number
  | append(file: FileId, bytes: Size)
  | delete(file: FileId)
  | wait  // lets an hour pass

// A call that's refused changes nothing.
pub type Refusal = no_such_file | no_space

pub type FileSystem {
  pub readonly volume: Volume,
  pub readonly newest_file: FileId = 0,
  pub readonly tally: Tally = Tally {},  // kept equal to volume.tally(), so that feedback is cheap
  allocator: Allocator,
}

pub fn FileSystem.new(capacity: Capacity, seed: u64) -> FileSystem {
  FileSystem {
    volume: Volume { capacity, seed },
    allocator: Allocator { space: FreeSpace.new(capacity) },
  }
}

pub fn FileSystem.free_blocks(self) -> Int { @volume.capacity - @tally.blocks }

pub fn FileSystem.unmount(take self) -> Volume { take @volume }

pub fn FileSystem.apply(edit self, call: Call) {
  match call {
    :create => {
      @newest_file += 1
      @volume.files[@newest_file] = File { created: @volume.age }
    }
    :append(id, bytes) => @append(id, bytes)
    :delete(id) => @delete(id)
    :wait => @volume.age += 1
  }
}

simd fn FileSystem.append(edit self, id: FileId, bytes: Size) {
  free = @free_blocks()
  edit file = @volume.files.get(id) else fail Refusal.no_such_file
  var needed = blocks_for(file.bytes + bytes) - blocks_for(file.bytes)
  if needed > free { fail Refusal.no_space }

  file.bytes += bytes
  while needed > 0 {
    extent = @allocator.allocate(file.extents.last()?.end(), needed)
    needed -= extent.length
    @tally = @tally.plus(tally_after(file.extents, extent))
    if edit file.extents.last() is some(last) and last.end() == extent.start {
      last.length += extent.length
    } else {
      file.extents.push(extent)
    }
  }
}

fn FileSystem.delete(edit self, id: FileId) {
  file = @volume.files.swap_remove(id) else fail Refusal.no_such_file
  @allocator.space.release_all(file.extents)
  @tally = @tally.minus(file.tally())
}

// The cursor is where the last allocation ended.
type Allocator { space: FreeSpace, cursor: Size = 0 }

// Takes up to `wanted` blocks in one run, directly after the file's end if any are free there.
fn Allocator.allocate(edit self, file_end: Size?, wanted: Size) -> Extent {
  extent = @in_place(file_end, wanted) else @space.next_fit(@cursor, wanted)
  @space.occupy(extent.start, extent.length)
  @cursor = extent.end()
  extent
}

fn Allocator.in_place(self, file_end: Size?, wanted: Size) -> Extent? {
  start = try file_end
  length = @space.run_at(start, wanted)
  if length == 0 { none } else { Extent { start: u32(start), length: u32(length) } }
}
