#!/bin/sh
# A mix may have a line for each file of a real volume. A run here takes a second or two, and would
# take minutes if each new file cost a pass over the mix.
set -eu

# The large file finds no room, and so leaves a wide gap to be filled when the time is up.
awk 'BEGIN {
  for (line = 0; line < 50000; line++) print 1, 1000 + line % 9000, "1d..10y"
  print 0.1, "3G", "1y"
}' > listing.mix
timeout 30 "$PROGRAM" age --mix listing.mix --size 4G --fullness 80% --score 0.85 --out aged > report
