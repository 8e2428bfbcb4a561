#!/bin/sh
# A large file that finds no room leaves a wide gap to be filled when the time is up. Each run here
# takes a few seconds, and would take minutes if each of the gap's files cost a pass over the mix.
set -eu
. "$(dirname "$0")/age_within.inc"

# src/gap.stet fills a gap in one way for up to 1,000 classes. This one takes six million files.
awk 'BEGIN { for (i = 1; i <= 999; i++) print 1, 16 * i, "1d..30d"; print "1 100G 10y" }' \
  > drawn.mix
age_within 90 "a histogram and a disk image" --size 200G
grep -q '^fingerprint   7ffce2c40a3705f4$' report

# These mixes are filled in the other way. In a span of a day, the large file isn't skipped. A range
# may reach past the gap, so that the part of the mix that fits is different for each file.
while read -r small large; do
  awk -v small="$small" -v large="$large" 'BEGIN {
    for (line = 0; line < 50000; line++) printf "1 " small " 1d..10y\n", 1000 + line % 9000
    print "0.1 3G 1y\n0.001", large, "1y"
  }' > drawn.mix
  for span in 1d 3y; do
    age_within 30 "$small, $large and $span" --size 4G --span $span
  done
done <<END
%d 1M..3G
%d..16K 1M..3G
%d..16K 3G
%d 3G
END
