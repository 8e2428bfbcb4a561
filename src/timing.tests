import ./helpers { file_at, volume_of }

// On the hard disk, a file's first access takes 13,250 us, and each block 27.3 us. A seek over a
// quarter of the volume takes 12,167 us. On flash they take 80 us, 8.2 us and 80 us.
test "times that were worked out by hand" {
  disk = volume_of(4000, [
    file_at([]),
    file_at([(10, 2)]),
    file_at([(20, 1), (23, 1)]),
    file_at([(30, 1), (1031, 1)]),
    file_at([(1039, 1), (40, 1)]),
  ])

  var out = List<u8>()
  write_csv(disk, piece => out.extend(piece))
  expect out.utf8_lossy().lines() == [
    "file,bytes,extents,hard_disk_aged_us,hard_disk_fresh_us,flash_aged_us,flash_fresh_us",
    "1,0,0,0,0,0,0",
    "2,8192,1,13304,13304,96,96",
    "3,8192,2,13359,13304,113,96",
    "4,8192,2,25471,13304,176,96",
    "5,8192,2,25471,13304,176,96",
  ]

  total = time_volume(disk)[Int(Drive.flash)]
  expect total.aged.to_fixed(6) == "0.000562" and total.fresh.to_fixed(6) == "0.000386"
}

test "a short jump backward can't be read through" {
  expect Drive.hard_disk.jump_seconds(-2, 4000) > half_turn_seconds
}
