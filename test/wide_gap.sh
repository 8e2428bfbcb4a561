#!/bin/sh
# A disk image that finds no room leaves a wide gap to be filled when the time is up. That would
# take minutes if each of its six million files cost a pass over the mix.
set -eu

awk 'BEGIN { for (i = 1; i <= 999; i++) print 1, 16 * i, "1d..30d"; print "1 100G 10y" }' \
  > sizes.mix
timeout 90 "$PROGRAM" age --mix sizes.mix --size 200G --fullness 80% --score 0.85 \
  --out aged > report || { echo "failed or too slow"; exit 1; }
grep -q '^fingerprint   7ffce2c40a3705f4$' report
