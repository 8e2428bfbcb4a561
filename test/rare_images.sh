#!/bin/sh
# A desktop's mix with rare disk images, some of which can never find room. Files go on being
# created to the end, so few of the volume's are from the last hour.
set -eu

printf '%s\n' '55 200..16K 1h..3d' '25 4K..256K 1d..12w' '16 8K..2M 4w..5y' '3.8 1M..8M 1w..3y' \
  '0.2 8M..64M 1d..2y' '0.002 1G..4G 1y..5y' > images.mix

for seed in 1 2 3 4 5 6; do
  "$PROGRAM" age --mix images.mix --size 10G --fullness 80% --score 0.85 --seed $seed \
    --out aged > report
  if grep '^warning' report; then exit 1; fi
  "$PROGRAM" list aged/volume > layout
  awk -v seed=$seed '$3 == 26280 { new++ } $3 < 26280 { latest = $3 } END {
    if (10 * new <= NR && latest > 26280 - 14 * 24) exit 0
    print "seed " seed ": nothing after hour " latest ", and then " new " of " NR " files"
    exit 1
  }' layout
done
