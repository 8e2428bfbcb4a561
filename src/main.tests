// These tests run the real main on a simulated machine.
import server/scenarios { CommandResult, read_file, read_file_bytes, run_command, write_file }
import ./plain

pub const age_small = "age --mix mix --size 2M --span 1w --fullness 75% --out aged"
pub const age_briefly = "{age_small} --size 200K --span 3h --score 0.7 --tolerance 0.5"
const age_four_weeks = "age --mix mix --size 1M --fullness 75% --score 0.7 --span 4w --out aged"

pub fn with_tool(scene: fn()) {
  files: List<(Str, [u8])> = [("mix", "3 1K..20K 1h..9h\n1 20K..60K 1d..1y\n")]
  scenarios.run(main, autostart: false, files: files, scene)
}

pub fn expect_rows(command: Str, rows: Str, exit_code: u8 = 0) {
  expect run_command(command) == CommandResult { exit_code, stdout: "{rows}\n" }
}

pub fn refused(message: Str) -> CommandResult {
  CommandResult { exit_code: 2, stderr: "agevol: {message}\n" }
}

// A saved volume of 10 blocks, with one file. That has blocks 7 and 8, and then `last_block`.
pub fn small_volume(last_block: u64 = 0) -> List<u8> {
  (capacity, seed, age, files) = (u64(10), u64(1), u64(48), u64(1))
  (number, created, bytes) = (u64(4), u64(30), u64(9000))
  plain.encoded(:volume, [capacity, seed, age, files, number, created, bytes, 7, 2, last_block, 1])
}

pub fn volume_with_shared_block() -> List<u8> { small_volume(last_block: 8) }

test "a volume can be measured and listed" with scenarios {
  with_tool(() => {
    write_file("volume", small_volume())
    expect run_command("list volume") == CommandResult { stdout: "4 9000 30 7+2 0+1\n" }
    expect run_command("inspect volume").stdout.lines().first_items(6) == [
      "volume        40.0 KiB, aged 2d",
      "files         1",
      "fullness      0.300000 (3 of 10 blocks)",
      "layout score  0.500000 (1 of 2 blocks with a predecessor)",
      "hard disk     reads every file in 0.032 s, against 0.013 s fresh (2.38x)",
      "flash         reads every file in 0.000 s, against 0.000 s fresh (1.76x)",
    ]

    write_file("volume", volume_with_shared_block())
    expect run_command("inspect volume") == refused("can't use this volume: a block is used twice")
  })
}

test "a file can be read whole or in part" with scenarios {
  with_tool(() => {
    write_file("volume", small_volume())
    whole = output_of("cat volume 4")
    expect whole.size == 9000
    expect output_of("cat volume 4 --offset 4K --length 3") == whole[4096..4099]
    expect output_of("cat volume 4 --offset 8999 --length 1M") == whole[8999..]
    expect output_of("cat volume 4 --offset 1M").is_empty()
    expect run_command("cat volume 5") == refused("the volume has no file 5")
  })
}

pub fn output_of(arguments: Str) -> List<u8> {
  process = scenarios.start_command(arguments)
  expect process.wait_for_exit(1m) == 0
  process.stdout_bytes()
}

pub const result_names: List<Text> = ["report.txt", "timings.csv", "volume", "history"]

pub fn saved_results() -> List<List<u8>?> {
  result_names.map(name => read_file_bytes("aged/{name}"))
}

// The scene starts with a four-week run's results in the folder "aged".
pub fn with_four_week_run(seed: Int, scene: fn()) {
  with_tool(() => {
    write_file("mix", "3 1K..16K 1h..2d\n1 16K..64K 1d..2w\n")
    aged = run_command("{age_four_weeks} --seed {seed}")
    expect aged == CommandResult { stdout: read_file("aged/report.txt") else "no report" }
    scene()
  })
}

test "the four-week runs that other tests start from give the reports on record" with scenarios {
  first = """
    volume        1.0 MiB, aged 4w
    files         31
    fullness      0.750000 (192 of 256 blocks)
    layout score  0.695652 (112 of 161 blocks with a predecessor)
    hard disk     reads every file in 0.451 s, against 0.416 s fresh (1.08x)
    flash         reads every file in 0.007 s, against 0.004 s fresh (1.63x)
    fingerprint   87a985736213e197
    churn         491 files created (6.8 MiB), 460 expired, 0 deleted early
    target        fullness 0.75 +/- 0.01: met
    target        layout score 0.7 +/- 0.01: met
    warning       made in the last hour: 5 of 31 files, 9 of 192 blocks
    result        success
    """
  second = """
    volume        1.0 MiB, aged 4w
    files         20
    fullness      0.750000 (192 of 256 blocks)
    layout score  0.703488 (121 of 172 blocks with a predecessor)
    hard disk     reads every file in 0.364 s, against 0.270 s fresh (1.35x)
    flash         reads every file in 0.006 s, against 0.003 s fresh (1.92x)
    fingerprint   97d344fadb320112
    churn         403 files created (5.6 MiB), 383 expired, 0 deleted early
    target        fullness 0.75 +/- 0.01: met
    target        layout score 0.7 +/- 0.01: met
    result        success
    """
  (seed, rows) = each((1, first), (2, second))
  with_four_week_run(seed, () => expect read_file("aged/report.txt") == "{rows}\n")
}

pub fn run_bench(calls: Str) -> CommandResult {
  write_file("app.work", calls)
  run_command("bench aged/volume app.work")
}

test "a comment ends at a lone CR, in a mix and in a workload" with scenarios {
  with_tool(() => {
    write_file("mix", "3 1K..16K 1h..2d # small\r1 16K..64K 1d..2w # large\r")
    expect_rows(
      "{age_four_weeks} --seed 3",
      """
        volume        1.0 MiB, aged 4w
        files         24
        fullness      0.750000 (192 of 256 blocks)
        layout score  0.696429 (117 of 168 blocks with a predecessor)
        hard disk     reads every file in 0.432 s, against 0.323 s fresh (1.34x)
        flash         reads every file in 0.006 s, against 0.003 s fresh (1.80x)
        fingerprint   30a473eb702d691a
        churn         431 files created (6.3 MiB), 407 expired, 0 deleted early
        target        fullness 0.75 +/- 0.01: met
        target        layout score 0.7 +/- 0.01: met
        result        success
        """,
    )

    write_file("app.work", "create a # x\rappend a 40K # y\r\n\rappend a 24K\nread a\r")
    expect_rows(
      "bench aged/volume app.work",
      """
        workload      4 calls, 65536 bytes read, 65536 bytes written
        hard disk     reads in 18.929 ms, against 13.686 ms fresh (1.38x)
        hard disk     writes in 18.929 ms, against 13.686 ms fresh (1.38x)
        flash         reads in 0.463 ms, against 0.211 ms fresh (2.19x)
        flash         writes in 0.463 ms, against 0.211 ms fresh (2.19x)
        fullness      0.812500 (208 of 256 blocks)
        layout score  0.699454 (128 of 183), against 1.000000 (183 of 183) fresh
        created files 0.733333 (11 of 15), against 1.000000 (15 of 15) fresh
        free runs     28 (longest 4), against 1 (longest 48) fresh
        """,
    )
  })
}

test "each kind of line ending counts once in an error's line number" with scenarios {
  with_four_week_run(seed: 1, () => {
    expect run_bench("# first\rcreate a\r\n\r\r\nwait # fifth\nread b\rwait\r")
      == refused("app.work:6: there's no file b")
  })
}

table Ending | characters: Str {
  lf         | "\n"
  crlf       | "\r\n"
  cr         | "\r"
}

// What follows a line's words.
data Tail { has_comment: Bool, ending: Ending, blank_lines: u8 }

// Other programs end a line at some of these.
const odd_comment = "# \u{b}a\u{c}b\u{1c}c\u{1e}d\u{85}e\u{2028}f\u{2029}g\u{0}h"

// Returns the lines with these tails, and then with as many LFs and no comments.
fn both_spellings(lines: [Str], tails: [Tail]) -> (Text, Text) {
  var mixed = "", usual = ""
  for at, line in lines {
    tail = tails[at]
    count = 1 + tail.blank_lines % 3
    mixed += "{line}{if tail.has_comment { odd_comment } else { "" }}"
    mixed += tail.ending.characters.repeat(count)
    usual += line + "\n".repeat(count)
  }

  (mixed, usual)
}

test "a mix gives the same answers, whichever line endings it has" (tails: [Tail; 3])
    with scenarios {
  last = each("2 0..9K 1y", "2 9K..0 1y")
  (mixed, usual) = both_spellings(["3 1K..20K 1h..9h", "1 20K..60K 1d", last], tails)
  with_tool(() => {
    write_file("mix", usual)
    expected = (run_command(age_briefly), saved_results())
    write_file("mix", mixed)
    expect (run_command(age_briefly), saved_results()) == expected
  })
}

test "a workload gives the same answers, whichever line endings it has" (tails: [Tail; 4])
    with scenarios {
  last = each("read a", "read b")
  (mixed, usual) = both_spellings(["create a", "append a 9K", "read @4", last], tails)
  with_tool(() => {
    write_file("aged/volume", small_volume())
    expect run_bench(mixed) == run_bench(usual)
  })
}
