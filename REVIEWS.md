# Reviews

## 2027-01-08, at 75a7ecb

### Bugs

**1. A mix of 1,000 lines takes three minutes, where one of 1,001 takes five seconds.** It's a
histogram of small files, and a disk image:

    awk -v n=999 'BEGIN { for (i = 1; i <= n; i++) print 1, 16 * i, "1d..30d"
                          print "1 100G 10y" }' > tmp/sizes.mix
    tmp/agevol age --mix tmp/sizes.mix --size 200G --fullness 80% --score 0.85 --out tmp/aged

It should take seconds: with `n=1000` it takes 4.7 s, to create about as many files (28.5 million)
and save as much (536 MB). It took 183 s, and 196 s with `--seed 2`. A histogram of 256 ranges of
64 bytes, with the same image, took 58 s. All these runs end in success.

**2. README.md called it proved that "it doesn't matter where" an append is cut, and it does.** On the
README's 20G volume, `bench` with `create doc` and then 64M of appends should by that sentence give
one answer. It gave:

| Appends | Hard disk writes | Flash writes | Score of `doc` |
|-|-|-|-|
| 1 of 64M | 3170.468 ms (6.88x) | 155.818 ms (1.16x) | 0.983581 |
| 16,384 of 4K | 1877.911 ms (4.08x) | 299.728 ms (2.23x) | 0.842703 |

Both agree with the rules for allocating and timing, so this review corrects README.md.

### For the owner to decide

Each of these follows a written rule, and could still hurt a tester.

- **Should a transfer's appends be given their blocks together?** As it is, the size of a product's
  write buffer can nearly double its slowdown, as in bug 2.
- **Should a skip end the hour's creations?** With the lines `1 4K..64K 1d..30d` and `0.01 10G 10y`,
  on 20G at 80% and 0.85, a file is skipped in 22,139 of the 26,280 hours. The volume is 52% full at
  one year, at two, and an hour before the end, and 93% of its files come from the last hour. `age`
  succeeds with the warning, but README.md doesn't list this among its causes.
- **Should settling try for a score that can't be reached?** `1 4K 10y`, on 100G at 80%, takes 4.5 s
  for a score of 1. For 0.85 it takes 99 s to miss, and deletes 42 million files early.
- **Should `replay --at` replace the `volume` in a run's folder?** After `--at 30d`, the `report.txt`
  there still says "aged 3y" and "success", beside a volume that's 9% full.
- **Should `age` remove files that it didn't write?** Given a folder with an unrelated `report.txt`
  and a subfolder `history`, it deleted the report, and then exited with 2. A run that's killed or
  interrupted loses the folder's earlier results too.
- **Should `calls` print part of a damaged history?** With a history cut to a third,
  `calls HISTORY | bench VOLUME /dev/stdin` prints an ordinary report of that third. `calls` gives
  its error, but the pipeline exits with 0 unless the shell has `pipefail`.

### What was tried, and held

- About 5,700 random runs on 1 to 9,000 blocks, against a separate block-by-block model: scores,
  verdicts, warnings, `timings.csv`, replay byte for byte, `--at` (numbers, sizes, creation hours and
  blocks), and a random workload's times and counts. None differed.
- About 400 random mixes on 256M to 20G. Each miss was of a target that the mix's sizes rule out.
  23 runs with heavy churn or long settling were stopped at 20 s, and not followed further.
- README.md's examples of `age`, `bench` and `--at`, and the largest volume, filled by one file.
- The edges of `--at`, sizes and weights, byte-order marks, CRLF and odd names.
- 400 cut or bit-flipped histories and volumes, a doubled history, and one replaced while being read.
- `--out` as a link, a hard link to the history, a folder, a pipe and /dev/null; a full standard
  output; four runs into one folder at once; and a run after a kill.
- Empty files pile up as NOTES.md says, which the owner has already accepted.
