# Notes

## Rules that must always hold
1. Replaying a history gives exactly the same block layout. With `--at`, it gives just the files
   that existed at the end of that hour, with the numbers, sizes, creation hours, blocks and contents
   that they had then. At the history's age, that's the volume that `age` saved, byte for byte.
2. Aging uses only ordinary file calls. It never chooses a block.
3. Every score and count in a report equals a direct count, and the warning of a mostly new volume
   appears exactly when a direct count of the saved volume calls for it.
4. Success is claimed only when both the fullness and the score are within tolerance.
5. No block belongs to two files, and no block is lost, on a volume or on its fresh twin.
6. A file's contents are made only when it's read, and are the same on every read.
7. A damaged history or volume is refused, and never taken for a good one.
8. A file is never skipped if room would have come for it before the span's end.
9. A seed keeps its results. Unless a run skips a file, the same mix and options save the same
   history, volume and timings in every version. Old histories and volumes still open.
10. A benchmark is fair. After every call, the volume and its fresh twin have the same files, of the
    same sizes.
11. A workload that reads one of the volume's files whole takes the aged and fresh times that `age`
    gave for it, however the read is cut into consecutive pieces.
12. `age` never removes or replaces a file that doesn't begin as its result does. A refused run
    changes nothing in the folder.
13. A mix or a workload gives the same answers, whichever line endings it has.

## Other rules

### Volumes and targets
- `--size` is rounded down to whole blocks.
- Fullness counts whole blocks of file data. There are no folders, and metadata takes no space.
- A file's first block has no predecessor, so it's left out of both the score's count and its total.
  A volume of contiguous files scores 1, and so does one where no file has a second block.
- The tolerance is absolute, and its edge counts as within it.

### Mixes
- Spans and lifetimes are rounded up to whole hours. A year has 365 days.
- The log scale is of one more than the bytes or hours, so that sizes can start at 0. Lifetimes under
  an hour get their share of the plain log scale between the range's ends, and then last an hour.
- A mix is refused if all its files are empty, or its largest would exceed the target fullness alone.
  So is one with so many empty files that the fullness would take over 2^32 files on average, even
  if each were the largest of its class.

### Aging
- Whether a file could ever fit is judged by the target fullness, rounded to the nearest block. A
  file outlasts the span if its lifetime ends after the last hour.
- A file is skipped in the hour that its turn comes, if more than 24 hours are left. It gets no
  number, and isn't in the history or the churn.
- Empty files always fit, so they may pile up while others are being skipped. `1000 0 10y` with
  `1 4K 10y`, on 1M at 50%, ends with 20 million files.
- A history also has temporary files that aren't from the mix. Each is deleted within its hour, and
  the report's churn leaves them out.
- Settling is tried even if no whole number of blocks is within tolerance. It tends to replace large
  files with small ones. It gives up after deleting twice the volume's files plus 500, or writing
  four times its size plus 4 GiB.

### The results folder
- `age` removes the folder's earlier results before it starts, and saves `report.txt` last. A second
  run into the same folder waits for the first.
- A result's first line includes its LF. So an empty file isn't a result, and nor is a link to
  nothing. If a link leads to a result, the link is replaced, and the file that it led to is kept.
- `age` looks at each name again just before it saves there. If another file has taken it meanwhile,
  that file is kept, and `age` exits with 2, but the earlier results are gone by then.
- A run that's killed leaves a hidden, partly saved file, which the next run into that folder removes.

### Histories
- `replay` replaces whatever `--out` names, except its history, even among another run's results.
- With `--at`, a fault after TIME is refused as it is without `--at`, and is reported ahead of a TIME
  that's too late.
- `calls` prints as it reads, so it may print the good part of a damaged history before it fails.

### Workloads
- `bench` checks the volume before it opens the workload.
- A workload's line has to be UTF-8, as a mix does. Names are compared exactly, so `7` and `07` are
  two names, while `@7` and `@07` are one file.
- Comments and blank lines aren't calls, and don't end a transfer. A read or an append of no bytes is
  a call like any other, so it ends a transfer unless it continues it.
- The bytes read are those that the files had, and not those that were asked for.
