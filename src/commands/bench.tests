// What `bench` reports, and which workloads and volumes it refuses.
import server/scenarios { read_file, run_command, write_file }
import ../main {
  expect_rows, refused, run_bench, saved_results, small_volume, volume_with_shared_block,
  with_four_week_run, with_tool,
}
import ../helpers

fn expect_comparison(calls: Str, rows: Str) {
  with_four_week_run(seed: 1, () => {
    before = saved_results()
    write_file("app.work", calls)
    expect_rows("bench aged/volume app.work", rows)
    expect saved_results() == before
  })
}

test "a benchmark compares the aged volume with its fresh twin" with scenarios {
  calls = """
    # save a document, and open it again
    create doc
    append doc 40K
    append doc 24K  # the same transfer

    read doc
    read @466
    delete @466
    """
  expect_comparison(calls, """
    workload      6 calls, 127698 bytes read, 65536 bytes written
    hard disk     reads in 30.732 ms, against 27.373 ms fresh (1.12x)
    hard disk     writes in 15.953 ms, against 13.686 ms fresh (1.17x)
    flash         reads in 0.890 ms, against 0.422 ms fresh (2.11x)
    flash         writes in 0.451 ms, against 0.211 ms fresh (2.14x)
    fullness      0.750000 (192 of 256 blocks)
    layout score  0.701863 (113 of 161), against 1.000000 (161 of 161) fresh
    created files 0.800000 (12 of 15), against 1.000000 (15 of 15) fresh
    free runs     28 (longest 9), against 2 (longest 48) fresh
    """)
}

test "reads in pieces are one transfer, and stop at the file's end" with scenarios {
  calls = """
    read @495 0 5000
    read @495 5000 11384
    read @495 16K 1M
    read @390 4095 2
    read @550 2K 1K
    append @550 0
    """
  expect_comparison(calls, """
    workload      6 calls, 62438 bytes read, 0 bytes written
    hard disk     reads in 46.976 ms, against 26.991 ms fresh (1.74x)
    hard disk     nothing to write
    flash         reads in 0.599 ms, against 0.307 ms fresh (1.95x)
    flash         nothing to write
    fullness      0.750000 (192 of 256 blocks)
    layout score  0.695652 (112 of 161), against 1.000000 (161 of 161) fresh
    created files 1.000000 (0 of 0), against 1.000000 (0 of 0) fresh
    free runs     30 (longest 7), against 1 (longest 64) fresh
    """)
}

test "appends by turns are separate transfers, and a name can be a number" with scenarios {
  calls = """
    create 390
    create 391
    append 390 6K
    append 391 8K
    append 390 1K
    wait
    append 390 9K
    append @390 5000
    delete 391
    create 391
    append 391 12K
    """
  expect_comparison(calls, """
    workload      11 calls, 0 bytes read, 41864 bytes written
    hard disk     nothing to read
    hard disk     writes in 89.672 ms, against 85.123 ms fresh (1.05x)
    flash         nothing to read
    flash         writes in 0.724 ms, against 0.691 ms fresh (1.05x)
    fullness      0.785156 (201 of 256 blocks)
    layout score  0.696429 (117 of 168), against 0.988095 (166 of 168) fresh
    created files 0.800000 (4 of 5), against 0.800000 (4 of 5) fresh
    free runs     29 (longest 7), against 2 (longest 53) fresh
    """)
}

test "fragmented files can be read again, whole or in part, and after they've grown"
    with scenarios {
  options = "--size 2M --fullness 70% --score 0.3 --span 2w --tolerance 0.05"
  report_rows = """
    volume        2.0 MiB, aged 2w
    files         5
    fullness      0.691406 (354 of 512 blocks)
    layout score  0.297994 (104 of 349 blocks with a predecessor)
    hard disk     reads every file in 0.147 s, against 0.076 s fresh (1.93x)
    flash         reads every file in 0.009 s, against 0.003 s fresh (2.69x)
    fingerprint   3a101f6931c01bee
    churn         19 files created (5.6 MiB), 14 expired, 0 deleted early
    target        fullness 0.7 +/- 0.05: met
    target        layout score 0.3 +/- 0.05: met
    result        success
    """
  calls = """
    read @19
    read @29 10K 200K
    read @33 4K 300K
    read @29 100K 8K
    read @19
    append @19 100K
    read @19
    read @19 0 321423
    read @19 300K 1M
    create log
    append log 5K
    read log
    append log 60K
    read log 4K 50K
    delete log
    create log
    append log 1
    read log
    """
  bench_rows = """
    workload      18 calls, 2081228 bytes read, 168961 bytes written
    hard disk     reads in 244.325 ms, against 174.800 ms fresh (1.40x)
    hard disk     writes in 73.118 ms, against 61.736 ms fresh (1.18x)
    flash         reads in 11.217 ms, against 5.251 ms fresh (2.14x)
    flash         writes in 0.849 ms, against 0.769 ms fresh (1.10x)
    fullness      0.742188 (380 of 512 blocks)
    layout score  0.342246 (128 of 374), against 0.997326 (373 of 374) fresh
    created files 1.000000 (0 of 0), against 1.000000 (0 of 0) fresh
    free runs     85 (longest 13), against 2 (longest 115) fresh
    """
  with_tool(() => {
    write_file("mix", "1 200K..400K 1d..2w\n")
    expect_rows("age --mix mix {options} --out aged", report_rows)
    write_file("app.work", calls)
    expect_rows("bench aged/volume app.work", bench_rows)
  })
}

test "an empty workload describes the two volumes" with scenarios {
  expect_comparison(
    "# nothing yet\n",
    """
      workload      0 calls, 0 bytes read, 0 bytes written
      hard disk     nothing to read
      hard disk     nothing to write
      flash         nothing to read
      flash         nothing to write
      fullness      0.750000 (192 of 256 blocks)
      layout score  0.695652 (112 of 161), against 1.000000 (161 of 161) fresh
      created files 1.000000 (0 of 0), against 1.000000 (0 of 0) fresh
      free runs     30 (longest 7), against 1 (longest 64) fresh
      """,
  )
}

test "a workload can fill the volume to its last byte" with scenarios {
  calls = """
    delete @527
    create big
    append big 292K
    append @550 2787
    read big 100K 64K
    """
  expect_comparison(calls, """
    workload      5 calls, 65536 bytes read, 301795 bytes written
    hard disk     reads in 35.629 ms, against 13.686 ms fresh (2.60x)
    hard disk     writes in 102.616 ms, against 44.926 ms fresh (2.28x)
    flash         reads in 0.611 ms, against 0.211 ms fresh (2.90x)
    flash         writes in 2.948 ms, against 0.846 ms fresh (3.48x)
    fullness      1.000000 (256 of 256 blocks)
    layout score  0.648889 (146 of 225), against 0.995556 (224 of 225) fresh
    created files 0.569444 (41 of 72), against 0.986111 (71 of 72) fresh
    free runs     0 (longest 0), against 0 (longest 0) fresh
    """)
}

test "a benchmark runs even if the volume has used up its numbers and hours" with scenarios {
  with_tool(() => {
    write_file("volume", helpers.encoded(:volume, [10, 1, 1 << 56, 1, 1 << 56, 30, 1, 7, 1]))
    write_file("app.work", "create a\nwait\nappend a 2\nread @{1 << 56}")
    expect run_command("bench volume app.work").stdout
      .starts_with("workload      4 calls, 1 bytes read, 2 bytes written\n")
  })
}

test "a whole file takes the times that age gave, however its read is cut" (
  cuts: List<u16>,
  pick: u8,
) with scenarios {
  with_four_week_run(seed: 1, () => {
    timings = read_file("aged/timings.csv") else panic("age saves the timings")
    cells = timings.lines()[1 + pick % 31].split(',').list()
    var calls = "", from = 0
    for to in cuts.sorted() {
      calls += "read @{cells[0]} {from} {to - from}\n"
      from = to
    }

    result = run_bench("{calls}read @{cells[0]} {from} 1M")
    rows = result.stdout.lines()
    ms = cells[3..].map(micros => ((micros.to_float() else panic("a time")) / 1e3).to_fixed(3))
    expect rows[1].starts_with("hard disk     reads in {ms[0]} ms, against {ms[1]} ms fresh")
    expect rows[3].starts_with("flash         reads in {ms[2]} ms, against {ms[3]} ms fresh")
  })
}

test "what calls prints is a workload, which ages an empty volume in the same way" with scenarios {
  with_four_week_run(seed: 1, () => {
    write_file("aged/volume", helpers.encoded(:volume, [256, 1, 0, 0]))
    score = "0.695652 (112 of 161)"
    expect run_bench(run_command("calls aged/history").stdout).stdout.lines().last_items(4) == [
      "fullness      0.750000 (192 of 256 blocks)",
      "layout score  {score}, against {score} fresh",
      "created files {score}, against {score} fresh",
      "free runs     30 (longest 7), against 30 (longest 7) fresh",
    ]
  })
}

test "a workload's first bad line is reported, and nothing else is" with scenarios {
  with_four_week_run(seed: 1, () => {
    over = "delete @527\ncreate big\nappend big 292K\n\nappend @550 2788\nrename big small\n"
    expect run_bench(over)
      == refused("app.work:5: it needs more blocks than are free (1 against 0)")
    expect run_bench("create next\nappend next 4K\nread @587\n")
      == refused("app.work:3: there's no file @587")
    expect run_bench("delete @390\ncreate a\nread @390")
      == refused("app.work:3: there's no file @390")
    expect run_bench("read 390") == refused("app.work:1: there's no file 390")
    expect run_bench("create a\r\ncreate a\r\n") == refused("app.work:2: there's already a file a")
    expect run_bench("# a comment\nrename a b\nread a")
      == refused("app.work:2: expected create, append, read, delete or wait")
    expect run_command("bench aged/volume lost") == refused("\"lost\": no such file or folder")
  })
}

test "a benchmark refuses a damaged volume as inspect does" with scenarios {
  good = small_volume()
  damaged = each(copy good[..good.size - 1], volume_with_shared_block())
  with_tool(() => {
    write_file("volume", damaged)
    write_file("app.work", "rename a b")
    result = run_command("bench volume app.work")
    expect result.exit_code == 2 and result == run_command("inspect volume")
  })
}
