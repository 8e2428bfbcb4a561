#!/bin/sh
# Settling rewrites nearly half of this volume, though it deletes few of the run's files early.
set -eu

printf '%s\n' '50 1K..32K 1h..1d' '45 2K..128K 1d..3y' '5 128K..4M 1d..1y' > mail.mix
"$PROGRAM" age --mix mail.mix --size 1G --fullness 95% --score 0.99 --span 26280h \
  --out aged > report
cmp report aged/report.txt
diff report - <<END
volume        1.0 GiB, aged 3y
files         18965
fullness      0.949566 (248923 of 262144 blocks)
layout score  0.980001 (225359 of 229958 blocks with a predecessor)
hard disk     reads every file in 305.589 s, against 258.075 s fresh (1.18x)
flash         reads every file in 3.922 s, against 3.556 s fresh (1.10x)
fingerprint   170161305ead74d9
churn         199697 files created (14.7 GiB), 177774 expired, 2958 deleted early
target        fullness 0.95 +/- 0.01: met
target        layout score 0.99 +/- 0.01: met
warning       made in the last hour: 8086 of 18965 files, 118149 of 248923 blocks
result        success
END
