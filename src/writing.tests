import ./plain

const three_quarters = Share { millionths: 750_000 }

fn burst_at(adjacent: Int) -> F64 {
  mean_burst(Tally { blocks: million, followers: million, adjacent }, three_quarters)
}

test "bursts grow when the score is too low, and shrink when it's too high" {
  expect burst_at(750_000) == 4.0
  expect burst_at(749_750) == 8.0
  expect burst_at(750_125) == 2.0
  expect burst_at(900_000) == 1.0
}

test "files get exactly their sizes however little is spare, and no temporary file is left" (
  sizes: List<u16>,
  score: Share,
  spare: u8,
) {
  capacity = max(sizes.sum(bytes => blocks_for(bytes)) + spare % 4, 1)
  var recorder = Recorder.new(capacity, 0), rng = random.new(1)
  files = write_files(edit recorder, sizes.map(bytes => Size(bytes)), score, edit rng)
  disk = recorder.system.unmount()
  expect files.size == sizes.size and disk.files.size == sizes.size
  for at, slot in files {
    expect disk.file(disk.directory.ids[slot])?.bytes == Size(sizes[at])
  }
}

test "a single file can be fragmented" {
  var recorder = Recorder.new(2500, 0), rng = random.new(1)
  _ = write_files(edit recorder, [1001 * block_bytes], three_quarters, edit rng)
  expect 745 <= plain.count_blocks(recorder.system.unmount()).adjacent <= 755
}
