// `age` reads a mix's lines, and `bench` a workload's, by the same rule.
import server/scenarios { run_command, write_file }
import ../main {
  age_briefly, age_four_weeks, expect_rows, refused, run_bench, saved_results, small_volume,
  with_four_week_run, with_tool,
}

table Ending | characters: Str {
  lf         | "\n"
  crlf       | "\r\n"
  cr         | "\r"
}

// What follows a line's words.
data Tail { has_comment: Bool, ending: Ending, blank_lines: u8 }

// Other programs end a line at some of these.
const odd_comment = "# \u{b}a\u{c}b\u{1c}c\u{1e}d\u{85}e\u{2028}f\u{2029}g\u{0}h"

// Returns the lines with these tails, and then with as many LFs and no comments.
fn both_spellings(lines: [Str], tails: [Tail]) -> (Text, Text) {
  var mixed = "", usual = ""
  for at, line in lines {
    tail = tails[at]
    count = 1 + tail.blank_lines % 3
    mixed += "{line}{if tail.has_comment { odd_comment } else { "" }}"
    mixed += tail.ending.characters.repeat(count)
    usual += line + "\n".repeat(count)
  }

  (mixed, usual)
}

test "a comment ends at a lone CR, in a mix and in a workload" with scenarios {
  with_tool(() => {
    write_file("mix", "3 1K..16K 1h..2d # small\r1 16K..64K 1d..2w # large\r")
    expect_rows(
      "{age_four_weeks} --seed 3",
      """
        volume        1.0 MiB, aged 4w
        files         24
        fullness      0.750000 (192 of 256 blocks)
        layout score  0.696429 (117 of 168 blocks with a predecessor)
        hard disk     reads every file in 0.432 s, against 0.323 s fresh (1.34x)
        flash         reads every file in 0.006 s, against 0.003 s fresh (1.80x)
        fingerprint   30a473eb702d691a
        churn         431 files created (6.3 MiB), 407 expired, 0 deleted early
        target        fullness 0.75 +/- 0.01: met
        target        layout score 0.7 +/- 0.01: met
        result        success
        """,
    )

    write_file("app.work", "create a # x\rappend a 40K # y\r\n\rappend a 24K\nread a\r")
    expect_rows(
      "bench aged/volume app.work",
      """
        workload      4 calls, 65536 bytes read, 65536 bytes written
        hard disk     reads in 18.929 ms, against 13.686 ms fresh (1.38x)
        hard disk     writes in 18.929 ms, against 13.686 ms fresh (1.38x)
        flash         reads in 0.463 ms, against 0.211 ms fresh (2.19x)
        flash         writes in 0.463 ms, against 0.211 ms fresh (2.19x)
        fullness      0.812500 (208 of 256 blocks)
        layout score  0.699454 (128 of 183), against 1.000000 (183 of 183) fresh
        created files 0.733333 (11 of 15), against 1.000000 (15 of 15) fresh
        free runs     28 (longest 4), against 1 (longest 48) fresh
        """,
    )
  })
}

test "each kind of line ending counts once in an error's line number" with scenarios {
  with_four_week_run(seed: 1, () => {
    expect run_bench("# first\rcreate a\r\n\r\r\nwait # fifth\nread b\rwait\r")
      == refused("app.work:6: there's no file b")
  })
}

test "a mix gives the same answers, whichever line endings it has" (tails: [Tail; 3])
    with scenarios {
  last = each("2 0..9K 1y", "2 9K..0 1y")
  (mixed, usual) = both_spellings(["3 1K..20K 1h..9h", "1 20K..60K 1d", last], tails)
  with_tool(() => {
    write_file("mix", usual)
    expected = (run_command(age_briefly), saved_results())
    write_file("mix", mixed)
    expect (run_command(age_briefly), saved_results()) == expected
  })
}

test "a workload gives the same answers, whichever line endings it has" (tails: [Tail; 4])
    with scenarios {
  last = each("read a", "read b")
  (mixed, usual) = both_spellings(["create a", "append a 9K", "read @4", last], tails)
  with_tool(() => {
    write_file("aged/volume", small_volume())
    expect run_bench(mixed) == run_bench(usual)
  })
}
