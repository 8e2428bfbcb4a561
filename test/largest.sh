#!/bin/sh
# Fills the largest volume to its last block, where block numbers need all of their 32 bits.
set -eu

printf '1 4K..64G 1d..1y\n' > large.mix
"$PROGRAM" age --mix large.mix --size $(((1 << 44) - 1)) --span 8w --fullness 100% \
  --score 0.9999 --tolerance 0.00001 --out aged > report
grep -qF '(4294967295 of 4294967295 blocks)' report

"$PROGRAM" replay aged/history --out again > replayed
cmp again aged/volume
"$PROGRAM" inspect again | cmp - replayed

# The files that last from the fourth week to the end were in the same blocks then.
"$PROGRAM" replay aged/history --at 4w --out half > /dev/null
"$PROGRAM" list half > half_files
"$PROGRAM" list again | awk '$3 <= 4 * 7 * 24' > survivors
test -s survivors
awk 'NR == FNR { lasts[$1]; next } $1 in lasts' survivors half_files | cmp - survivors

# A benchmark replaces every file with a single one, and reads more bytes than 64 bits can count.
"$PROGRAM" list again | awk '{ print "delete @" $1 } END {
  print "create all"
  print "append all 17179869180K"
  for (n = 0; n < 2000000; n++) print "read all"
}' > all.work
"$PROGRAM" bench again all.work > compared
grep -qF '35184372080640000000 bytes read, 17592186040320 bytes written' compared
grep -qF 'created files 1.000000 (4294967294 of 4294967294), against 1.000000' compared
grep -qF '0 (longest 0), against 0 (longest 0) fresh' compared
