#!/bin/sh
# Tries the built program, $PROGRAM, on real files.
set -eu

printf '70 1K..16K 1h..3d\n29 16K..1M 1d..2y\n1 1M..8M 1w..1y\n' > office.mix
"$PROGRAM" age --mix office.mix --fullness 80% --score 0.85 --out aged > report
cmp report aged/report.txt
grep -q '^result  *success$' report
