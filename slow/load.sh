#!/bin/bash
# Times the load that the program is tuned for, and checks that its results haven't changed. Run it
# from the project's top, as in `PROGRAM=tmp/agevol slow/load.sh`. It needs 600 MB of disk.
set -eu

out=$(mktemp -d)
trap 'rm -r "$out"' EXIT

while read -r expected mix options; do
  rm -f "$out"/*
  TIMEFORMAT="%2R s to age $mix ${options//%/%%}"
  time "$PROGRAM" age --mix "mixes/$mix.mix" $options --out "$out" > /dev/null
  TIMEFORMAT="%2R s to replay it"
  time "$PROGRAM" replay "$out/history" --out "$out/again" > /dev/null
  found=$(cat "$out"/{history,volume,timings.csv,report.txt,again} | cksum)
  test "${found%% *}" = "$expected" || { echo "the results have changed"; exit 1; }
done <<END
602813482 desktop --size 256G --fullness 80% --score 0.85
1329303266 desktop --size 256G --fullness 95% --score 0.99
1858470875 mail --size 100G --fullness 90% --score 0.7
END
