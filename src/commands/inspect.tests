// The commands that show a saved volume: `inspect`, `list` and `cat`.
import server/scenarios { CommandResult, run_command, write_file }
import ../main { output_of, refused, small_volume, volume_with_shared_block, with_tool }

test "a volume can be measured and listed" with scenarios {
  with_tool(() => {
    write_file("volume", small_volume())
    expect run_command("list volume") == CommandResult { stdout: "4 9000 30 7+2 0+1\n" }
    expect run_command("inspect volume").stdout.lines().first_items(6) == [
      "volume        40.0 KiB, aged 2d",
      "files         1",
      "fullness      0.300000 (3 of 10 blocks)",
      "layout score  0.500000 (1 of 2 blocks with a predecessor)",
      "hard disk     reads every file in 0.032 s, against 0.013 s fresh (2.38x)",
      "flash         reads every file in 0.000 s, against 0.000 s fresh (1.76x)",
    ]

    write_file("volume", volume_with_shared_block())
    expect run_command("inspect volume") == refused("can't use this volume: a block is used twice")
  })
}

test "a file can be read whole or in part" with scenarios {
  with_tool(() => {
    write_file("volume", small_volume())
    whole = output_of("cat volume 4")
    expect whole.size == 9000
    expect output_of("cat volume 4 --offset 4K --length 3") == whole[4096..4099]
    expect output_of("cat volume 4 --offset 8999 --length 1M") == whole[8999..]
    expect output_of("cat volume 4 --offset 1M").is_empty()
    expect run_command("cat volume 5") == refused("the volume has no file 5")
  })
}
