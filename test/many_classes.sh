#!/bin/sh
# A mix may have a line for each file of a real volume. A run here takes a few seconds, and would
# take minutes if each new file cost a pass over the mix.
set -eu

# The large file finds no room. In a span of a day it isn't skipped, and so leaves a wide gap to be
# filled when the time is up. A range may reach past the gap, so that the part of the mix that fits
# is different for each file.
while read -r small large; do
  awk -v small="$small" -v large="$large" 'BEGIN {
    for (line = 0; line < 50000; line++) printf "1 " small " 1d..10y\n", 1000 + line % 9000
    print "0.1 3G 1y\n0.001", large, "1y"
  }' > listing.mix
  for span in 1d 3y; do
    timeout 30 "$PROGRAM" age --mix listing.mix --size 4G --fullness 80% --score 0.85 --span $span \
      --out aged > report || { echo "failed or too slow with $small, $large and $span"; exit 1; }
  done
done <<END
%d 1M..3G
%d..16K 1M..3G
%d..16K 3G
%d 3G
END

# Once files that outlast the span have filled the volume, another is drawn and skipped every hour.
awk 'BEGIN { for (line = 0; line < 50000; line++) print 1, 1000 + line % 9000, "200y" }' > kept.mix
timeout 30 "$PROGRAM" age --mix kept.mix --size 10M --fullness 80% --score 0.85 --span 100y \
  --out aged > report || { echo "failed or too slow with a skip in every hour"; exit 1; }
grep -q '^skipped  *656977 ' report

awk 'BEGIN { for (i = 0; i < 400000; i++) print 1, 20 * (i % 4000 + 1), "1d..3y" }' > listing.mix
timeout 60 "$PROGRAM" age --mix listing.mix --size 20G --fullness 80% --score 0.85 \
  --out aged > report || { echo "failed or too slow with 400,000 lines"; exit 1; }
grep -q '^fingerprint   df149ecf6aac30dc$' report
