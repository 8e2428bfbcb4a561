#!/bin/sh
# A file takes about as long to draw from any mix, whatever its length and its weights. Each run
# here takes a second or two, and would take minutes if many files cost a pass over the mix.
set -eu

for lines in 5000 70000 1000000; do
  while read -r weight; do
    awk "BEGIN {
      srand($lines)
      for (n = 0; n < $lines; n++) print $weight, int(80000 * rand()), \"1d..3y\"
    }" > long.mix
    timeout 60 "$PROGRAM" age --mix long.mix --size 10G --fullness 80% --score 0.85 --out aged \
      > report || { echo "failed or too slow with $lines lines of weight $weight"; exit 1; }
  done <<END
1 + int(9 * rand())
0.1
exp(-20 * rand())
1 + int(9 * rand()) "e-300"
END
done
