import io
import system { FakeDisk }
import ./calls { Caller }
import ./helpers

with Fs, Disk, FileInfo, FileControl = FakeDisk.new()

test "a volume reads back" (seed: u64, appends: List<(u8, u16)>) {
  var files = Caller.new(16 * appends.size + 1, seed)
  for _ in 0..4 {
    files.apply(:create)
    files.apply(:wait)
  }

  for (file, bytes) in appends { files.apply(:append(1 + file % 4, bytes)) }
  files.apply(:delete(1))

  disk = files.unmount()
  var contents = List<u8>()
  encode(disk, piece => contents.extend(piece))
  io.save("volume", contents)
  expect helpers.unpacked(load("volume")) == helpers.unpacked(disk)
}

fn load_numbers(numbers: [u64]) -> Volume {
  io.save("volume", helpers.encoded(:volume, numbers))
  load("volume")
}

test "the format stays as it is" {
  expect helpers.unpacked(load_numbers([9, 1, 0, 2, 1, 0, 12_288, 7, 2, 0, 1, 2, 0, 0]))
    == helpers.unpacked(helpers.volume_of(9, [
      helpers.file_at([(7, 2), (0, 1)]),
      helpers.file_at([]),
    ]))
}

test "an image with good checksums and an impossible layout is refused" {
  expect load_numbers([1 << 32, 1, 0, 0]) fails Damage.bad_number
  expect load_numbers([9, 1, 0, 1 << 50]) fails Damage.cut_short
  expect load_numbers([9, 1, 0, 2, 1, 0, 0, 1, 0, 0]) fails Inconsistency.files_out_of_order
  expect load_numbers([9, 1, 0, 1, 1, 0, 8192, 8, 2]) fails Inconsistency.bad_extent
  expect load_numbers([9, 1, 0, 1, 1, 0, 8192, 0, 3]) fails Inconsistency.bad_extent
  expect load_numbers([9, 1, 0, 1, 1, 0, 8192, 0, 0]) fails Inconsistency.bad_extent
  expect load_numbers([
    9, 1, 0, 2, 1, 0, 8192, 3, 2, 2, 0, 1, 4, 1,
  ]) fails Inconsistency.shared_block
}
