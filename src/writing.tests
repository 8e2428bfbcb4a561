import ./helpers
import ./units { Share }

const three_quarters = Share { millionths: 750_000 }

test "files get exactly their sizes however little is spare, and no temporary file is left" (
  sizes: List<u16>,
  score: Share,
  spare: u8,
) {
  capacity = max(sizes.sum(bytes => blocks_for(bytes)) + spare % 4, 1)
  var recorder = Recorder.new(capacity, 0), bursts = Bursts.new(score), rng = random.new(1)
  files = write_files(edit recorder, sizes.map(bytes => Size(bytes)), edit bursts, edit rng)
  disk = recorder.system.unmount()
  expect files.size == sizes.size and disk.files.size == sizes.size
  for at, slot in files {
    expect disk.file(disk.directory.ids[slot])?.bytes == Size(sizes[at])
  }
}

test "a single file can be fragmented" {
  var recorder = Recorder.new(2500, 0), bursts = Bursts.new(three_quarters), rng = random.new(1)
  _ = write_files(edit recorder, [1001 * block_bytes], edit bursts, edit rng)
  expect 745 <= helpers.count_blocks(recorder.system.unmount()).adjacent <= 755
}

fn extents_after_writing(sizes: [Size], score: Share) -> List<List<volume.Extent>> {
  var recorder = Recorder.new(40 * sizes.size + 1, 0)
  var bursts = Bursts.new(score)
  var rng = random.new(1)
  _ = write_files(edit recorder, sizes, edit bursts, edit rng)
  files = helpers.unpacked(recorder.system.unmount()).files.values()
  files.filter(file => file.bytes > 0).map(file => file.extents)
}

test "empty files make no difference to where the others lie" (sizes: List<u16?>, score: Share) {
  all = sizes.map(bytes => Size(bytes else 0))
  expect extents_after_writing(all, score)
    == extents_after_writing(all.filter(bytes => bytes > 0), score)
}
