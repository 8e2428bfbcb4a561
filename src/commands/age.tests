// What `age` reports, and which options and mixes it refuses.
import server/scenarios { CommandResult, read_file, read_file_bytes, run_command, write_file }
import ../main { age_small, expect_rows, refused, with_tool }

const too_many_files = "the target fullness would take more files than a volume can hold"

fn expect_report(mix_text: Str, options: Str, exit_code: u8, rows: Str) {
  with_tool(() => {
    write_file("mix", mix_text)
    expect_rows("age --mix mix {options} --out aged", rows, exit_code)
    expect read_file("aged/report.txt") == "{rows}\n"
  })
}

test "a run that meets both targets says so, and exits with 0" with scenarios {
  with_tool(() => {
    result = run_command("{age_small} --score 0.7")
    expect result == CommandResult { stdout: read_file("aged/report.txt") else "no report" }
    expect result.stdout.contains("fullness      0.750000 (384 of 512 blocks)\n")
    expect result.stdout.ends_with("result        success\n")
    expect read_file("aged/timings.csv")?.lines().size
      == run_command("list aged/volume").stdout.lines().size + 1
  })
}

test "a run that misses either target says which, keeps its results and exits with 1"
    with scenarios {
  (mix_text, score, fullness_verdict, score_verdict, new) = each(
    ("1 4K 1d", "0.5", "met", "MISSED", "368 of 384 files, 368 of 384 blocks"),
    ("1 1M 1d", "1", "MISSED", "met", "1 of 1 files, 256 of 256 blocks"),
  )
  with_tool(() => {
    write_file("mix", mix_text)
    result = run_command("{age_small} --score {score}")
    expect result.exit_code == 1
    expect result.stdout.lines().last_items(4) == [
      "target        fullness 0.75 +/- 0.01: {fullness_verdict}",
      "target        layout score {score} +/- 0.01: {score_verdict}",
      "warning       made in the last hour: {new}",
      "result        FAILED",
    ]
    expect read_file_bytes("aged/volume") is not none
  })
}

test "hopeless files are skipped, one an hour, until a day is left" with scenarios {
  expect_report("1 4K 10y", "--size 1M --fullness 50% --score 1 --span 100h", 0, """
    volume        1.0 MiB, aged 100h
    files         128
    fullness      0.500000 (128 of 256 blocks)
    layout score  1.000000 (0 of 0 blocks with a predecessor)
    hard disk     reads every file in 1.699 s, against 1.699 s fresh (1.00x)
    flash         reads every file in 0.011 s, against 0.011 s fresh (1.00x)
    fingerprint   8601edfba7876996
    churn         128 files created (512.0 KiB), 0 expired, 0 deleted early
    skipped       51 (no room before the span's end)
    target        fullness 0.5 +/- 0.01: met
    target        layout score 1 +/- 0.01: met
    result        success
    """)
}

test "a file is skipped once those that outlast the span leave it no room" with scenarios {
  expect_report("1 4K 50h", "--size 1M --fullness 50% --score 1 --span 100h", 0, """
    volume        1.0 MiB, aged 100h
    files         128
    fullness      0.500000 (128 of 256 blocks)
    layout score  1.000000 (0 of 0 blocks with a predecessor)
    hard disk     reads every file in 1.699 s, against 1.699 s fresh (1.00x)
    flash         reads every file in 0.011 s, against 0.011 s fresh (1.00x)
    fingerprint   72516af545966bdf
    churn         256 files created (1.0 MiB), 128 expired, 0 deleted early
    skipped       1 (no room before the span's end)
    target        fullness 0.5 +/- 0.01: met
    target        layout score 1 +/- 0.01: met
    result        success
    """)
}

test "a file whose lifetime ends in the last hour is waited for" with scenarios {
  expect_report("1 4K 49h", "--size 1M --fullness 50% --score 1 --span 99h", 0, """
    volume        1.0 MiB, aged 99h
    files         128
    fullness      0.500000 (128 of 256 blocks)
    layout score  1.000000 (0 of 0 blocks with a predecessor)
    hard disk     reads every file in 1.699 s, against 1.699 s fresh (1.00x)
    flash         reads every file in 0.011 s, against 0.011 s fresh (1.00x)
    fingerprint   ad8648c11f2a2380
    churn         261 files created (1.0 MiB), 133 expired, 0 deleted early
    target        fullness 0.5 +/- 0.01: met
    target        layout score 1 +/- 0.01: met
    result        success
    """)
}

test "exactly a tenth of new files gives no warning" with scenarios {
  expect_report("1 4K 10h", "--size 800K --fullness 50% --score 1 --span 40h", 0, """
    volume        800.0 KiB, aged 40h
    files         100
    fullness      0.500000 (100 of 200 blocks)
    layout score  1.000000 (0 of 0 blocks with a predecessor)
    hard disk     reads every file in 1.328 s, against 1.328 s fresh (1.00x)
    flash         reads every file in 0.009 s, against 0.009 s fresh (1.00x)
    fingerprint   330d8fb0e08c076d
    churn         400 files created (1.6 MiB), 300 expired, 0 deleted early
    target        fullness 0.5 +/- 0.01: met
    target        layout score 1 +/- 0.01: met
    result        success
    """)
}

test "just over a tenth of new files gives a warning" with scenarios {
  expect_report("1 4K 10h", "--size 808K --fullness 50% --score 1 --span 40h", 0, """
    volume        808.0 KiB, aged 40h
    files         101
    fullness      0.500000 (101 of 202 blocks)
    layout score  1.000000 (0 of 0 blocks with a predecessor)
    hard disk     reads every file in 1.341 s, against 1.341 s fresh (1.00x)
    flash         reads every file in 0.009 s, against 0.009 s fresh (1.00x)
    fingerprint   bbcdc066ac392f7f
    churn         404 files created (1.6 MiB), 303 expired, 0 deleted early
    target        fullness 0.5 +/- 0.01: met
    target        layout score 1 +/- 0.01: met
    warning       made in the last hour: 11 of 101 files, 11 of 101 blocks
    result        success
    """)
}

test "a miss gets the warning too" with scenarios {
  expect_report("1 4K 1h", "--size 1M --fullness 50% --score 0.5 --span 30h", 1, """
    volume        1.0 MiB, aged 30h
    files         128
    fullness      0.500000 (128 of 256 blocks)
    layout score  1.000000 (0 of 0 blocks with a predecessor)
    hard disk     reads every file in 1.699 s, against 1.699 s fresh (1.00x)
    flash         reads every file in 0.011 s, against 0.011 s fresh (1.00x)
    fingerprint   d3d0ebcccce14f23
    churn         4148 files created (16.2 MiB), 3264 expired, 756 deleted early
    target        fullness 0.5 +/- 0.01: met
    target        layout score 0.5 +/- 0.01: MISSED
    warning       made in the last hour: 128 of 128 files, 128 of 128 blocks
    result        FAILED
    """)
}

test "new blocks give the warning, even if they're in few files" with scenarios {
  expect_report(
    "50 4K 1y\n1 256K 6h",
    "--size 4M --fullness 80% --score 0.9 --seed 4 --span 24h",
    0,
    """
      volume        4.0 MiB, aged 1d
      files         756
      fullness      0.799805 (819 of 1024 blocks)
      layout score  0.904762 (57 of 63 blocks with a predecessor)
      hard disk     reads every file in 10.051 s, against 10.039 s fresh (1.00x)
      flash         reads every file in 0.068 s, against 0.067 s fresh (1.01x)
      fingerprint   30ab13784ef7d859
      churn         767 files created (5.9 MiB), 11 expired, 0 deleted early
      target        fullness 0.8 +/- 0.01: met
      target        layout score 0.9 +/- 0.01: met
      warning       made in the last hour: 51 of 756 files, 114 of 819 blocks
      result        success
      """,
  )
}

test "the warning agrees with a count of the saved volume, and only age gives it" (
  lifetime: u8,
  hours: u8,
  seed: u16,
) with scenarios {
  with_tool(() => {
    write_file("mix", "1 0 1h..1w\n5 1K..40K 1h..{Int(lifetime) + 1}h")
    span = Int(hours) + 1
    aged = run_command("{age_small} --score 0.8 --tolerance 0.1 --span {span}h --seed {seed}")
    var files = 0, blocks = 0, new_files = 0, new_blocks = 0
    for line in run_command("list aged/volume").stdout.lines() {
      words = line.words().list()
      size = (words[1].to_int() else panic("list gives the bytes")).ceil_div(4096)
      (files, blocks) = (files + 1, blocks + size)
      if words[2] == "{span}" { (new_files, new_blocks) = (new_files + 1, new_blocks + size) }
    }

    counts = "{new_files} of {files} files, {new_blocks} of {blocks} blocks"
    warnings = aged.stdout.lines().filter(line => line.starts_with("warning"))
    if 10 * new_files > files or 10 * new_blocks > blocks {
      expect warnings == ["warning       made in the last hour: {counts}"]
    } else {
      expect warnings.is_empty()
    }

    for command in ["inspect aged/volume", "replay aged/history --out again"] {
      expect run_command(command).stdout.lines() == aged.stdout.lines().first_items(7)
    }
  })
}

test "a gap in a mix of over 1,000 classes gets the files on record" with scenarios {
  histogram = List.filled_by(1000, line => "1 {40 * (line + 1)} 1y\n").join("")
  expect_report(
    "{histogram}50 6550K 1y\n",
    "--size 8M --fullness 80% --score 0.8 --span 1d",
    0,
    """
      volume        8.0 MiB, aged 1d
      files         304
      fullness      0.799805 (1638 of 2048 blocks)
      layout score  0.798351 (1065 of 1334 blocks with a predecessor)
      hard disk     reads every file in 4.128 s, against 4.073 s fresh (1.01x)
      flash         reads every file in 0.054 s, against 0.038 s fresh (1.42x)
      fingerprint   360e8099dba93d6d
      churn         304 files created (6.4 MiB), 0 expired, 0 deleted early
      target        fullness 0.8 +/- 0.01: met
      target        layout score 0.8 +/- 0.01: met
      warning       made in the last hour: 288 of 304 files, 1552 of 1638 blocks
      result        success
      """,
  )
}

test "bad input is refused before anything is written" with scenarios {
  with_tool(() => {
    command = "{age_small} --score 0.9"
    for size in ["4095", "16T"] {
      expect run_command("{command} --size {size}")
        == refused("--size must be at least 4K, and less than 16T")
    }

    expect run_command("{command} --fullness 1%")
      == refused("the mix's largest file alone would exceed the target fullness")
    expect run_command("{command} --mix lost") == refused("\"lost\": no such file or folder")
    expect run_command("{command} --fullness 80").exit_code == 2

    write_file("mix", "# sizes\n1 9K..1K 1d")
    expect run_command(command) == refused("mix:2: a range must have its low end first")
    write_file("mix", "# sizes\r\n3 1K..16K 1d\r1 4K 50min..10min\n")
    expect run_command(command) == refused("mix:3: a range must have its low end first")
    expect read_file_bytes("aged/history") is none
  })
}

test "a mix that hardly ever gives a file any data is refused" with scenarios {
  with_tool(() => {
    earlier = run_command("{age_small} --score 0.7")
    write_file("mix", "1e30 0 1d\n1 8K 1d")
    expect run_command("{age_small} --score 0.7") == refused(too_many_files)
    expect read_file("aged/report.txt") == earlier.stdout
  })
}

// With 1e10 empty files for each of the others, even the first block takes too many.
test "empty files are accepted in a mix, unless they'd outnumber what a volume holds" (
  power: u8,
  bytes: u16,
  blocks: u8,
) with scenarios {
  command = "{age_small} --score 1 --tolerance 1 --span 3h --size {4 * (Int(blocks) + 25)}K"
  others = "1 {bytes / 2}..{Int(bytes) + 1} 1d"
  with_tool(() => {
    write_file("mix", "1e{Int(power) + 10} 0 1d\n{others}")
    expect run_command(command) == refused(too_many_files)
    write_file("mix", "1e{1 - Int(power)} 0 1d\n{others}")
    expect run_command(command).exit_code == 0
  })
}
