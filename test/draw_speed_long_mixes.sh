#!/bin/sh
# A file takes about as long to draw from any mix, whatever its length and its weights. Each run
# here takes a few seconds, and would take minutes if many files cost a pass over the mix.
set -eu
. "$(dirname "$0")/age_within.inc"

for lines in 5000 70000 1000000; do
  while read -r weight; do
    awk "BEGIN {
      srand($lines)
      for (n = 0; n < $lines; n++) print $weight, int(80000 * rand()), \"1d..3y\"
    }" > drawn.mix
    age_within 60 "$lines lines of weight $weight" --size 10G
  done <<END
1 + int(9 * rand())
0.1
exp(-20 * rand())
1 + int(9 * rand()) "e-300"
END
done

# A mix may have a line for each file of a real volume.
awk 'BEGIN { for (i = 0; i < 400000; i++) print 1, 20 * (i % 4000 + 1), "1d..3y" }' > drawn.mix
age_within 60 "400,000 lines" --size 20G
grep -q '^fingerprint   df149ecf6aac30dc$' report
