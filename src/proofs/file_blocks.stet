// Why totals of extents keep up with a count of blocks.
part of file_blocks

proof fn counting_a_file(file: [Extent]) {
  require breaks_at_each_extent(file)
  claim block_list(file).size == file.sum(extent => Int(extent.length)) >= file.size
  claim adjacent_in(block_list(file)) == block_list(file).size - file.size

  if file.last() is some(last) {
    counting_a_file(file[..file.size - 1])
    direct_count.adding_a_run(block_list(file[..file.size - 1]), last.start, last.length)
  }
}

proof fn counting_by_extents(stored: [List<Extent>]) {
  require every file in stored { breaks_at_each_extent(file) }

  spec blocks = stored.sum(file => file.sum(extent => Int(extent.length)))
  claim stored.sum(file => block_list(file).size) == blocks
  claim stored.sum(file => followers_in(block_list(file)))
    == blocks - stored.sum(file => Int(file.size > 0))
  claim stored.sum(file => adjacent_in(block_list(file))) == blocks - stored.sum(file => file.size)

  if stored.last() is some(last) {
    counting_by_extents(stored[..stored.size - 1])
    counting_a_file(last)
  }
}

pub proof fn padding_adds_nothing(before: [List<Extent>], after: [List<Extent>]) {
  require is_padded(before, after)
  decreases after.size
  claim have_same_totals(before, after, [])
  claim after.sum(file => Int(file.size > 0)) == before.sum(file => Int(file.size > 0))

  if after.size > before.size { padding_adds_nothing(before, after[..after.size - 1]) }
}

proof fn lengthening(before: [Extent], after: [Extent], blocks: Int) {
  require is_lengthened(before, after, blocks), blocks >= 0, breaks_at_each_extent(before)

  spec end = before[before.size - 1].end()
  claim block_list(before).last() == end - 1
    and block_list(after) == block_list(before) + range_list(end, end + blocks)
  claim after.sum(extent => Int(extent.length)) == before.sum(extent => Int(extent.length)) + blocks
  claim every block: Size {
    uses_in(after, block) == uses_in(before, block) + Int(end <= block < end + blocks)
  }

  claim breaks_at_each_extent(after)
}

// Whether `after` and `freed` together have the extents and the blocks of `before`.
spec fn have_same_totals(before: [List<Extent>], after: [List<Extent>], freed: [Extent]) -> Bool {
  before.sum(file => file.size) == after.sum(file => file.size) + freed.size
    and before.sum(file => file.sum(extent => Int(extent.length)))
      == after.sum(file => file.sum(extent => Int(extent.length)))
        + freed.sum(extent => Int(extent.length))
    and every block: Size {
      uses(before, block) == uses(after, block) + uses_in(freed, block)
    }
}

spec fn joined(stored: [List<Extent>]) -> [Extent] {
  claim have_same_totals(stored, [], result)
  claim every extent: Extent { result.count_of(extent) == copies(stored, extent) }

  last = stored.last() else return []
  joined(stored[..stored.size - 1]) + last
}

proof fn moving_keeps_totals(before: [List<Extent>], after: [List<Extent>], freed: [Extent]) {
  require every extent: Extent {
    copies(before, extent) == copies(after, extent) + freed.count_of(extent)
  }

  claim have_same_totals(before, after, freed)

  spec (was, now) = (joined(before), joined(after) + freed)
  prove is_permutation(was, now)
  permutation_size(was, now)
  permutation_sum(was, now, extent => Int(extent.length))
  prove every block: Size { uses_in(was, block) == uses_in(now, block) } by {
    permutation_sum(was, now, extent => Int(extent.has(block)))
  }
}
