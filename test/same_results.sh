#!/bin/sh
# The same options have to give the same results in every version, unless those were wrong. Each
# checksum below is of all that's saved.
set -eu

printf '%s\n' '55 200..16K 1h..3d' '25 4K..256K 1d..12w' '16 8K..2M 4w..5y' '3.8 1M..8M 1w..3y' \
  '0.2 8M..64M 1d..2y' > desktop.mix
printf '%s\n' '50 1K..32K 1h..1d' '45 2K..128K 1d..3y' '5 128K..4M 1d..1y' > mail.mix
printf '%s\n' '1 0..2G 1h..1y' > large.mix
printf '%s\n' '1 1..2G 1h..1y' > never_empty.mix

while read -r expected mix options; do
  "$PROGRAM" age --mix "$mix.mix" $options --out aged > /dev/null || test $? = 1
  "$PROGRAM" replay aged/history --out again > replayed
  found=$(cat aged/history aged/volume aged/timings.csv aged/report.txt again replayed | cksum)
  test "${found%% *}" = "$expected" || { echo "other results for $mix $options"; exit 1; }
done <<END
1359045960 desktop --size 4G --fullness 80% --score 0.85
1498427296 desktop --size 4G --fullness 95% --score 0.99
2632971334 desktop --size 1G --fullness 99% --score 1 --seed 7
2297502103 desktop --size 1G --fullness 99% --score 1 --seed 8
1547912196 desktop --size 1G --fullness 10% --score 0.97 --span 20y
3745239131 desktop --size 8G --fullness 10% --score 0.97 --span 20y
3107233452 mail --size 2G --fullness 90% --score 0.7
764508361 mail --size 300M --fullness 100% --score 0 --span 1y
1618390806 mail --size 20G --fullness 70% --score 0.5 --span 3h
2848240777 large --size 100G --fullness 92% --score 0.9995 --span 1y
763110379 never_empty --size 100G --fullness 92% --score 0.9995 --span 1y
END
