// The commands that read a history: `replay`, `calls`, and then `replay --at`.
import server/scenarios { CommandResult, read_file, read_file_bytes, run_command, write_file }
import ../contents
import ../helpers
import ../main { age_small, expect_rows, output_of, refused, with_four_week_run, with_tool }

test "a replay gives the same volume, byte for byte" with scenarios {
  with_tool(() => {
    aged = run_command("{age_small} --score 0.7")
    replayed = run_command("replay aged/history --out again")
    expect replayed.exit_code == 0 and replayed.stdout.contains("fingerprint")
    expect aged.stdout.starts_with(replayed.stdout)
    expect read_file_bytes("again") == read_file_bytes("aged/volume")
  })
}

test "a replay refuses a damaged history, and doesn't overwrite a good one" with scenarios {
  with_tool(() => {
    _ = run_command("{age_small} --score 0.7")
    saved = read_file_bytes("aged/history") else panic("age saves a history")
    write_file("cut", saved[..saved.size - 1])
    expect run_command("replay cut --out again") == refused("can't use this file: it ends too soon")
    expect run_command("replay aged/volume --out again")
      == refused("can't use this file: it isn't the kind that this command reads")
    expect read_file_bytes("again") is none
    expect run_command("replay aged/history --out ./aged/history")
      == refused("the volume would overwrite the history")
  })
}

test "a replay saves nothing if the layout isn't the recorded one" with scenarios {
  with_tool(() => {
    write_file("history", helpers.encoded(:history, [9, 7, 1, 4, 2, 0, 12345]))
    expect run_command("replay history --out again")
      == refused("can't use this history: its calls don't lead to the layout that was recorded")
    expect read_file_bytes("again") is none
  })
}

test "a history's calls can be printed" with scenarios {
  with_tool(() => {
    write_file("mix", "1 5000 1h")
    _ = run_command("age --mix mix --size 16K --span 2h --fullness 50% --score 1 --out aged")
    expect run_command("calls aged/history") == CommandResult {
      stdout: "wait\ncreate 1\nappend 1 5000\nwait\ndelete 1\ncreate 2\nappend 2 5000\n",
    }
  })
}

test "the calls include the temporary files that scatter a lone file" with scenarios {
  report_rows = """
    volume        32.0 KiB, aged 3h
    files         1
    fullness      0.375000 (3 of 8 blocks)
    layout score  0.000000 (0 of 2 blocks with a predecessor)
    hard disk     reads every file in 0.032 s, against 0.013 s fresh (2.37x)
    flash         reads every file in 0.000 s, against 0.000 s fresh (1.84x)
    fingerprint   79ae65de75469761
    churn         2 files created (24.0 KiB), 1 expired, 0 deleted early
    target        fullness 0.375 +/- 0.01: met
    target        layout score 0 +/- 0.01: met
    warning       made in the last hour: 1 of 1 files, 3 of 3 blocks
    result        success
    """
  call_rows = """
    wait
    create 1
    append 1 4096
    create 2
    append 2 4096
    append 1 4096
    append 2 4096
    append 1 1024
    delete 2
    wait
    wait
    delete 1
    create 3
    append 3 4096
    create 4
    append 4 4096
    append 3 4096
    append 4 4096
    append 3 1024
    delete 4
    """
  with_tool(() => {
    write_file("mix", "1 9K 2h\n")
    expect_rows(
      "age --mix mix --size 32K --fullness 37.5% --score 0 --span 3h --out aged",
      report_rows,
    )
    expect_rows("calls aged/history", call_rows)
    expect run_command("cat aged/volume 1") == refused("the volume has no file 1")
    expect run_command("replay aged/history --out aged/history")
      == refused("the volume would overwrite the history")
  })
}

test "a replay can stop halfway, and its volume can be inspected and benchmarked" with scenarios {
  rows = """
    volume        1.0 MiB, aged 2w
    files         20
    fullness      0.730469 (187 of 256 blocks)
    layout score  0.694611 (116 of 167 blocks with a predecessor)
    hard disk     reads every file in 0.362 s, against 0.270 s fresh (1.34x)
    flash         reads every file in 0.006 s, against 0.003 s fresh (1.83x)
    fingerprint   de246d93bf0fc795
    """
  with_four_week_run(seed: 2, () => {
    expect_rows("replay aged/history --at 2w --out half", rows)
    expect_rows("inspect half", rows)
    write_file("app.work", "read @159\ncreate doc\nappend doc 64K\n")
    expect_rows(
      "bench half app.work",
      """
        workload      3 calls, 48629 bytes read, 65536 bytes written
        hard disk     reads in 16.499 ms, against 13.577 ms fresh (1.22x)
        hard disk     writes in 17.946 ms, against 13.686 ms fresh (1.31x)
        flash         reads in 0.467 ms, against 0.178 ms fresh (2.62x)
        flash         writes in 0.379 ms, against 0.211 ms fresh (1.80x)
        fullness      0.792969 (203 of 256 blocks)
        layout score  0.703297 (128 of 182), against 1.000000 (182 of 182) fresh
        created files 0.800000 (12 of 15), against 1.000000 (15 of 15) fresh
        free runs     30 (longest 3), against 1 (longest 53) fresh
        """,
    )
  })
}

test "--at is rounded up, and takes in all of that hour's calls" with scenarios {
  with_four_week_run(seed: 2, () => {
    expect_rows(
      "replay aged/history --at 27.2h --out young",
      """
        volume        1.0 MiB, aged 28h
        files         6
        fullness      0.121094 (31 of 256 blocks)
        layout score  0.680000 (17 of 25 blocks with a predecessor)
        hard disk     reads every file in 0.081 s, against 0.080 s fresh (1.01x)
        flash         reads every file in 0.001 s, against 0.001 s fresh (1.26x)
        fingerprint   476772c2db465f92
        """,
    )
    expect_rows(
      "list young",
      """
        12 37548 16 19+2 23+1 25+5 35+1 37+1
        14 42247 23 38+2 42+3 48+5 58+1
        17 2192 25 60+1
        18 7550 25 61+2
        19 20571 27 63+4 71+2
        21 2710 28 73+1
        """,
    )
  })
}

test "at the history's age, a replay gives the volume that age saved" with scenarios {
  with_four_week_run(seed: 2, () => {
    expect_rows(
      "replay aged/history --at 28d --out whole",
      """
        volume        1.0 MiB, aged 4w
        files         20
        fullness      0.750000 (192 of 256 blocks)
        layout score  0.703488 (121 of 172 blocks with a predecessor)
        hard disk     reads every file in 0.364 s, against 0.270 s fresh (1.35x)
        flash         reads every file in 0.006 s, against 0.003 s fresh (1.92x)
        fingerprint   97d344fadb320112
        """,
    )
    expect read_file_bytes("whole") == read_file_bytes("aged/volume")
  })
}

test "a time that's zero or past the history's end is refused, and nothing is saved"
    with scenarios {
  with_four_week_run(seed: 2, () => {
    write_file("kept", "as it was")
    for out in ["kept", "none"] {
      for time in ["673h", "672.000001h", "1000000000y"] {
        expect run_command("replay aged/history --at {time} --out {out}")
          == refused("--at is past the end of this history, which is aged 4w")
      }

      zero = run_command("replay aged/history --at 0h --out {out}")
      expect zero.exit_code == 2 and zero.stdout == "" and zero.stderr.contains("--at")
    }

    expect read_file("kept") == "as it was" and read_file_bytes("none") is none
  })
}

test "a file has the size and contents that it had then, whatever came later" with scenarios {
  with_tool(() => {
    // File 1 gets 100 bytes in hour 1 and 5,000 more in hour 2, and is deleted in hour 3.
    write_file("history", helpers.encoded(:history, [9, 7, 2, 1, 5, 100, 2, 5, 5000, 2, 3, 0, 9]))
    for hour in 1..=3 {
      expect run_command("replay history --at {hour}h --out at{hour}").exit_code == 0
    }

    var expected = List<u8>()
    contents.generate(seed: 7, file: 1, from: 0, to: 5100, piece => expected.extend(piece))
    expect output_of("cat at1 1") == expected[..100]
    expect output_of("cat at2 1") == expected
    expect run_command("cat at3 1") == refused("the volume has no file 1")
  })
}

test "an early volume may be empty, and every command takes it" with scenarios {
  with_four_week_run(seed: 2, () => {
    early = run_command("replay aged/history --at 1s --out early")
    expect early.exit_code == 0 and early == run_command("inspect early")
    expect early.stdout.starts_with("volume        1.0 MiB, aged 1h\nfiles         0\n")
    expect run_command("list early") == CommandResult {}
    expect run_command("cat early 1") == refused("the volume has no file 1")
    write_file("app.work", "create doc\nappend doc 1M\n")
    expect run_command("bench early app.work").stdout.contains("(256 of 256 blocks)")
  })
}

test "a wrong fingerprint is refused, whether --at is before the end, at it or past it"
    with scenarios {
  with_tool(() => {
    write_file("history", helpers.encoded(:history, [9, 7, 2, 1, 4, 2, 2, 0, 12345]))
    for time in ["1h", "2h", "3h"] {
      expect run_command("replay history --at {time} --out early")
        == refused("can't use this history: its calls don't lead to the layout that was recorded")
    }

    expect read_file_bytes("early") is none
  })
}
