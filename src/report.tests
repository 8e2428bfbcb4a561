import ./aging { Churn }
import ./helpers
import ./volume { File }

fn churn_row(blocks_written: Size) -> Text {
  aged = Aged { volume: helpers.volume_of(1, []), fingerprint: 0, churn: Churn { blocks_written } }
  judge(aged, helpers.target_of("0", "1", "0")).text.lines()[7]
}

test "the churn is reported even if its bytes don't fit in an Int" {
  (blocks, size) =
    each((1 << 47, "512.0 PiB"), (1 << 48, "1.0 EiB"), (1 << 51, "8.0 EiB"), (1 << 56, "256.0 EiB"))
  expect churn_row(blocks) == "churn         0 files created ({size}), 0 expired, 0 deleted early"
}

// Each list has its files' sizes in blocks. The older files are from the hour before the last.
fn warning_for(older: [u32], new: [u32]) -> Text {
  var disk = Volume.empty(1000, seed: 1, age: 5), start: u32 = 0
  for at, blocks in older + new {
    file = if blocks == 0 { helpers.file_at([]) } else { helpers.file_at([(start, blocks)]) }
    disk.add(at + 1, File { ..file, created: if at < older.size { 4 } else { 5 } })
    start += blocks
  }

  warning_row(disk, disk.tally())
}

test "an empty volume gives no warning, and nor does exactly a tenth" {
  expect warning_for([], []) == ""
  expect warning_for(List.filled(9, u32(10)), [10]) == ""
}

test "just over a tenth of either the files or the blocks gives a warning" {
  expect warning_for(List.filled(9, u32(10)), [11])
    == "warning       made in the last hour: 1 of 10 files, 11 of 101 blocks\n"
  expect warning_for(List.filled(8, u32(10)), [0])
    == "warning       made in the last hour: 1 of 9 files, 0 of 80 blocks\n"
}
