# Reviews

## 2027-01-08, at 75a7ecb

### Bugs

**1. A mix of 1,000 lines takes three minutes, where one of 1,001 takes five seconds.** It's a
histogram of small files, and a disk image:

    awk -v n=999 'BEGIN { for (i = 1; i <= n; i++) print 1, 16 * i, "1d..30d"
                          print "1 100G 10y" }' > tmp/sizes.mix
    tmp/agevol age --mix tmp/sizes.mix --size 200G --fullness 80% --score 0.85 --out tmp/aged

It should take seconds: with `n=1000` it takes 4.7 s, to create about as many files (28.5 million)
and save as much (536 MB). It took 183 s, and 196 s with `--seed 2`. A histogram of 256 ranges of
64 bytes, with the same image, took 58 s. All these runs end in success.

**2. README.md called it proved that "it doesn't matter where" an append is cut, and it does.** On the
README's 20G volume, `bench` with `create doc` and then 64M of appends should by that sentence give
one answer. It gave:

| Appends | Hard disk writes | Flash writes | Score of `doc` |
|-|-|-|-|
| 1 of 64M | 3170.468 ms (6.88x) | 155.818 ms (1.16x) | 0.983581 |
| 16,384 of 4K | 1877.911 ms (4.08x) | 299.728 ms (2.23x) | 0.842703 |

Both agree with the rules for allocating and timing, so this review corrects README.md.

### For the owner to decide

Each of these follows a written rule, and could still hurt a tester.

- **Should a transfer's appends be given their blocks together?** As it is, the size of a product's
  write buffer can nearly double its slowdown, as in bug 2.
- **Should a skip end the hour's creations?** With the lines `1 4K..64K 1d..30d` and `0.01 10G 10y`,
  on 20G at 80% and 0.85, a file is skipped in 22,139 of the 26,280 hours. The volume is 52% full at
  one year, at two, and an hour before the end, and 93% of its files come from the last hour. `age`
  succeeds with the warning, but README.md doesn't list this among its causes.
- **Should settling try for a score that can't be reached?** `1 4K 10y`, on 100G at 80%, takes 4.5 s
  for a score of 1. For 0.85 it takes 99 s to miss, and deletes 42 million files early.
- **Should `replay --at` replace the `volume` in a run's folder?** After `--at 30d`, the `report.txt`
  there still says "aged 3y" and "success", beside a volume that's 9% full.
- **Should `age` remove files that it didn't write?** Given a folder with an unrelated `report.txt`
  and a subfolder `history`, it deleted the report, and then exited with 2. A run that's killed or
  interrupted loses the folder's earlier results too.
- **Should `calls` print part of a damaged history?** With a history cut to a third,
  `calls HISTORY | bench VOLUME /dev/stdin` prints an ordinary report of that third. `calls` gives
  its error, but the pipeline exits with 0 unless the shell has `pipefail`.

### What was tried, and held

- About 5,700 random runs on 1 to 9,000 blocks, against a separate block-by-block model: scores,
  verdicts, warnings, `timings.csv`, replay byte for byte, `--at` (numbers, sizes, creation hours and
  blocks), and a random workload's times and counts. None differed.
- About 400 random mixes on 256M to 20G. Each miss was of a target that the mix's sizes rule out.
  23 runs with heavy churn or long settling were stopped at 20 s, and not followed further.
- README.md's examples of `age`, `bench` and `--at`, and the largest volume, filled by one file.
- The edges of `--at`, sizes and weights, byte-order marks, CRLF and odd names.
- 400 cut or bit-flipped histories and volumes, a doubled history, and one replaced while being read.
- `--out` as a link, a hard link to the history, a folder, a pipe and /dev/null; a full standard
  output; four runs into one folder at once; and a run after a kill.
- Empty files pile up as NOTES.md says, which the owner has already accepted.

## 2027-01-08, a second review, at 42c4bab

### Bugs

**1. A mix with a line for each of a volume's 400,000 files takes over six minutes.**
test/many_classes.sh says that a mix may be such a listing, and tries 50,000 lines.

    awk -v n=400000 'BEGIN { for (i = 0; i < n; i++) print 1, 20 * (i % 4000 + 1), "1d..3y" }' \
      > tmp/listing.mix
    tmp/agevol age --mix tmp/listing.mix --size 20G --fullness 80% --score 0.85 --out tmp/aged

It should take seconds: `n=4000` gives the same sizes the same odds, and takes 1.5 s to create as
many files (3.2 million). It took 398 s, and 7.5 s with `n=50000`. All three succeed. Unlike the slow
mix above, this one has no large file, and over 1,000 lines. Nothing is skipped or deleted early.

**2. A benchmark that reads every file once, as a backup does, needs 12 times the memory of
`inspect`.**

    echo '1 4K 10y' > tmp/small.mix
    tmp/agevol age --mix tmp/small.mix --size 50G --fullness 80% --score 1 --out tmp/aged
    tmp/agevol list tmp/aged/volume | awk '{ print "read @" $1 }' > tmp/backup.work
    tmp/agevol bench tmp/aged/volume tmp/backup.work

README.md says "two to three times the memory of `inspect`: 4.9 GB for 40 million files". `inspect`
takes 493 MB here, so it should take at most 1.5 GB. It took 6.0 GB for these 10.5 million files,
against 1.3 GB for a workload of one `wait`. At that rate 40 million files would need about 23 GB,
which wasn't run. On the mail volume in README.md's table it took 838 MB against 94 MB for `inspect`,
and on the first desktop volume 345 MB against 62 MB.

**3. With `--tolerance 0`, a long mix that needs settling takes over three minutes.** Make the mix of
bug 1 with `n=50000`, and run:

    tmp/agevol age --mix tmp/listing.mix --size 20G --fullness 95% --score 0.99 --tolerance 0 \
      --out tmp/aged

It should take seconds: the usual tolerance takes 12 s, and creates only 5% fewer files. It took
207 s, and deleted 99,745 files early. With `--tolerance 0.0001` it deletes nine times as many, in
33 s. All three succeed. With `n=4000`, a tolerance of 0 takes 25 s, against 2 s.

### For the owner to decide

- **Should lines that end in a lone CR be refused?** A comment on such a line hides the rest of the
  file, with no error. The mix `60 1K..16K 1h..2w # small\r5 2M 30d..5y # large\r` succeeds with no
  file over 16K. The workload `create a # x\rappend a 1M\rread a\r` is reported as one call.
- **Should a low score on a nearly full volume cost a third of its files?** `1 2M..8M 10y` on 20G, at
  97% and 0.3, ends with 1,681 of 4,741 files made in the last hour. At 99% it misses from below, at
  0.286, though `--span 1h` reaches 0.300. The warnings and verdicts are right, but README.md names
  only high scores as hard to reach on a full volume.

### What was tried, and held

- 654 runs of five mixes, at 5% to 100% full, scores of 0 to 1, spans of 1h to 3y and tolerances down
  to 0.0001. None panicked, and every miss was at 95% full or more.
- `cat` of 300 files, and 1,800 parts of them at odd offsets and around 64K and the file's end. The
  143 that existed at two years had the same contents under `--at`, and no two blocks began alike.
- The weights, sizes and lifetimes of 270,000 files in a 20-year history, against their mix, with
  lifetimes from 10 minutes to 12 years.
- Reading every file in `bench` gives the totals that `age` reported. Deleting them all leaves one
  free run. `calls` piped into `bench` on an empty volume gives the aged volume's counts.
- A million calls on 256G and on 15T, which create and delete, or append and read by turns: 1 to 7 s.
- One core saves the same bytes as four. A save that fails partway exits with 2, and leaves no part
  of a file, and `replay` keeps the old volume.
- Huge offsets, lengths and lifetimes, the least and greatest seeds, and a mix from a pipe.
