#!/bin/sh
# Once files that outlast the span have filled the volume, another is drawn and skipped every hour.
# That would take minutes if each cost a pass over the mix.
set -eu
. "$(dirname "$0")/age_within.inc"

awk 'BEGIN { for (line = 0; line < 50000; line++) print 1, 1000 + line % 9000, "200y" }' > drawn.mix
age_within 30 "a skip in every hour" --size 10M --span 100y
grep -q '^skipped  *656977 ' report
