// Finds runs of free blocks.
//
// While most searches end near where they began, the bitmap alone is quickest. Once they go far, an
// index pays for its upkeep. So the index is built and dropped as the work changes, and the answers
// are the same either way.
import ./bitmap { Bitmap, FreeRuns, Short }
import ./run_index { RunIndex }
import ./runs { Blocks }
import ./volume { Capacity, Extent }

// What the index costs, as the number of words that could be scanned in the same time.
const upkeep_per_extent = 16
const building_per_word = 4

pub type FreeSpace {
  capacity: Capacity,
  used: Bitmap,
  index: RunIndex? = none,
  benefit: Int = 0,  // the scanning that an index saved lately, or would have, less its upkeep
}
  claim if @index is some(index) { index.describes(@used.blocks) }

pub spec fn FreeSpace.blocks(self) -> Blocks { @used.blocks }

pub fn FreeSpace.new(capacity: Capacity) -> FreeSpace {
  claim result.blocks() == Blocks.fresh(capacity)

  FreeSpace { capacity, used: Bitmap.new(capacity) }
}

pub inline fn FreeSpace.occupy(edit self, start: Size, length: Size) {
  proved require 0 < length <= @blocks().run(start)
  claim @blocks() == (old self).blocks().marked(start, start + length, true)

  if edit @index is some(index) {
    index.occupy(edit @used, start, start + length)
  } else {
    @used.mark(start, start + length, true)
  }
}

pub simd fn FreeSpace.release_all(edit self, extents: [Extent]) {
  proved require @blocks().can_release(extents)
  claim @blocks().is_release_of((old self).blocks(), extents)

  @benefit = max(@benefit - upkeep_per_extent * extents.size, 0)
  if @benefit == 0 { @index = none }

  if edit @index is some(index) {
    index.release_all(edit @used, extents)
  } else {
    for extent in extents { @used.mark(extent.start, extent.end(), false) }
  }
}

// Starts to load what releasing an extent that ends here will read.
pub inline fn FreeSpace.prefetch(self, end: Size) {
  @used.words.prefetch(end / 64)
  if @index is some(index) { index.prefetch(end) }
}

// Returns how many blocks in a row are free from `start` on, counting no further than `limit`.
pub inline fn FreeSpace.run_at(self, start: Size, limit: Size) -> Size {
  claim result == min(@blocks().run(start), limit)

  @used.next_used(start, start + limit) - start
}

pub fn FreeSpace.free_runs(self) -> FreeRuns { @used.free_runs() }

pub inline fn FreeSpace.has_index(self) -> Bool { @index is not none }

pub inline fn FreeSpace.is_free(self, block: Size) -> Bool {
  claim result == not @blocks().is_used(block)

  (@used.words[block / 64] >> (block % 64)) % 2 == 0
}

// Occupies the free blocks from `start` on, up to `limit`, and returns how many there were.
pub inline fn FreeSpace.take_short_run_at(edit self, start: Size, limit: Short) -> Size {
  proved require not @has_index() and not @blocks().is_used(start)
  claim result == min((old self).blocks().run(start), limit) and not @has_index()
  claim @blocks() == (old self).blocks().marked(start, start + result, true)

  window = @used.window(start)
  proof bitmap.edges_of_window(window, @blocks(), start)
  length = min(window.trailing_zeros(), limit)
  @used.mark(start, start + length, true)
  length
}

// Occupies the first place for `length` blocks, if that's soon after `from`.
pub inline fn FreeSpace.take_short_run_near(edit self, from: Size, length: Short) -> Size? {
  spec before = (old self).blocks()
  proved require not @has_index()
  claim if result is some(start) {
    before.is_first_fit(from, length, start)
      and @blocks() == before.marked(start, start + length, true)
  } else {
    @blocks() == before
  }

  @used.words.prefetch(from / 64 + 32)
  start = try @used.find_nearby_run(from, length)
  @used.mark(start, start + length, true)
  start
}

// Occupies the first place for `wanted` blocks, from `from` on and then from the volume's start. If
// there's none, it takes the first of the longest runs instead. It panics if no block is free.
pub inline fn FreeSpace.take_next_fit(edit self, from: Size, wanted: Size) -> Extent {
  require wanted > 0
  claim (old self).blocks().is_next_fit(from, wanted, result.start, result.length)
  claim @blocks() == (old self).blocks().marked(result.start, result.end(), true)

  if @index is none {
    if @scan(from, wanted) is some(start) {
      @used.mark(start, start + wanted, true)
      return Extent { start: u32(start), length: u32(wanted) }
    }

    @build_index()
  }

  edit index = @index else panic("the index was just built")
  extent = index.take_next_fit(edit @used, from, wanted)
  if extent.start != from or extent.length < wanted {
    @count_search(if extent.length < wanted { @capacity } else { @distance(from, extent.start) })
  }

  extent
}

// Searches without the index. Returns none if that fails, or if it's time to build the index.
fn FreeSpace.scan(edit self, from: Size, length: Size) -> Size? {
  proved require length > 0

  if @benefit > @building_cost() { return none }
  start = try (@used.find_run(from, length) else @used.find_run(0, length))
  @count_search(@distance(from, start))
  start
}

fn FreeSpace.build_index(edit self) {
  @index = RunIndex.of(@used)
  @benefit = @building_cost()
}

fn FreeSpace.count_search(edit self, blocks: Size) {
  @benefit = min(@benefit + blocks / 64, 2 * @building_cost())
}

fn FreeSpace.building_cost(self) -> Int { building_per_word * @used.words.size }

fn FreeSpace.distance(self, from: Size, to: Size) -> Size {
  if from <= to { to - from } else { @capacity - from + to }
}
