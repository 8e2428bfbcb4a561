// The helpers that the tests in commands/ share. Those run the real main on a simulated machine.
import server/scenarios { CommandResult, read_file, read_file_bytes, run_command, write_file }
import ./helpers

pub const age_small = "age --mix mix --size 2M --span 1w --fullness 75% --out aged"
pub const age_briefly = "{age_small} --size 200K --span 3h --score 0.7 --tolerance 0.5"
pub const age_four_weeks = "age --mix mix --size 1M --fullness 75% --score 0.7 --span 4w --out aged"

pub const result_names: List<Text> = ["report.txt", "timings.csv", "volume", "history"]

pub fn with_tool(scene: fn()) {
  files: List<(Str, [u8])> = [("mix", "3 1K..20K 1h..9h\n1 20K..60K 1d..1y\n")]
  scenarios.run(main, autostart: false, files: files, scene)
}

// The scene starts with a four-week run's results in the folder "aged".
pub fn with_four_week_run(seed: Int, scene: fn()) {
  with_tool(() => {
    write_file("mix", "3 1K..16K 1h..2d\n1 16K..64K 1d..2w\n")
    aged = run_command("{age_four_weeks} --seed {seed}")
    expect aged == CommandResult { stdout: read_file("aged/report.txt") else "no report" }
    scene()
  })
}

pub fn run_bench(calls: Str) -> CommandResult {
  write_file("app.work", calls)
  run_command("bench aged/volume app.work")
}

pub fn output_of(arguments: Str) -> List<u8> {
  process = scenarios.start_command(arguments)
  expect process.wait_for_exit(1m) == 0
  process.stdout_bytes()
}

pub fn expect_rows(command: Str, rows: Str, exit_code: u8 = 0) {
  expect run_command(command) == CommandResult { exit_code, stdout: "{rows}\n" }
}

pub fn refused(message: Str) -> CommandResult {
  CommandResult { exit_code: 2, stderr: "agevol: {message}\n" }
}

pub fn saved_results() -> List<List<u8>?> {
  result_names.map(name => read_file_bytes("aged/{name}"))
}

// A saved volume of 10 blocks, with one file. That has blocks 7 and 8, and then `last_block`.
pub fn small_volume(last_block: u64 = 0) -> List<u8> {
  header: List<u64> = [10, 1, 48, 1]  // its blocks, seed, age and count of files
  file: List<u64> = [4, 30, 9000]     // its number, creation hour and bytes
  extents: List<u64> = [7, 2, last_block, 1]
  helpers.encoded(:volume, header + file + extents)
}

pub fn volume_with_shared_block() -> List<u8> { small_volume(last_block: 8) }

test "the four-week runs that other tests start from give the reports on record" with scenarios {
  first = """
    volume        1.0 MiB, aged 4w
    files         31
    fullness      0.750000 (192 of 256 blocks)
    layout score  0.695652 (112 of 161 blocks with a predecessor)
    hard disk     reads every file in 0.451 s, against 0.416 s fresh (1.08x)
    flash         reads every file in 0.007 s, against 0.004 s fresh (1.63x)
    fingerprint   87a985736213e197
    churn         491 files created (6.8 MiB), 460 expired, 0 deleted early
    target        fullness 0.75 +/- 0.01: met
    target        layout score 0.7 +/- 0.01: met
    warning       made in the last hour: 5 of 31 files, 9 of 192 blocks
    result        success
    """
  second = """
    volume        1.0 MiB, aged 4w
    files         20
    fullness      0.750000 (192 of 256 blocks)
    layout score  0.703488 (121 of 172 blocks with a predecessor)
    hard disk     reads every file in 0.364 s, against 0.270 s fresh (1.35x)
    flash         reads every file in 0.006 s, against 0.003 s fresh (1.92x)
    fingerprint   97d344fadb320112
    churn         403 files created (5.6 MiB), 383 expired, 0 deleted early
    target        fullness 0.75 +/- 0.01: met
    target        layout score 0.7 +/- 0.01: met
    result        success
    """
  (seed, rows) = each((1, first), (2, second))
  with_four_week_run(seed, () => expect read_file("aged/report.txt") == "{rows}\n")
}
