#!/bin/sh
# Makes a million calls on a huge, fragmented file of a 256G volume. Each run takes a few seconds,
# and would take hours if a call went through all of the file's extents.
set -eu

printf '1 64G 10y\n' > huge.mix
"$PROGRAM" age --mix huge.mix --size 256G --fullness 75% --score 0.8 --span 1h --out aged > /dev/null
sort -t , -k 3,3nr aged/timings.csv > by_extents
IFS=, read -r file _ extents disk disk_fresh flash flash_fresh < by_extents
test "$extents" -gt 1000000

# Plays the calls that this awk statement prints, for each n below 2^20.
play() {
  awk -v file="@$file" "BEGIN { for (n = 0; n < 1048576; n++) $1 }" |
    timeout 60 "$PROGRAM" bench aged/volume /dev/stdin > report
}

ms() { printf '%d.%03d ms' $(($1 / 1000)) $(($1 % 1000)); }

play 'print "read", file, n * 64 "K", "64K"'
grep -qF "hard disk     reads in $(ms "$disk"), against $(ms "$disk_fresh") fresh" report
grep -qF "flash         reads in $(ms "$flash"), against $(ms "$flash_fresh") fresh" report

# One block takes 88.192 us on flash, wherever it lies.
play 'print "read", file, n * 7919 % 16777216 * 4 "K", "4K"'
grep -qF 'flash         reads in 92476.015 ms, against 92476.015 ms fresh' report

play 'print (n % 2 ? "read " file " " n "K 32G" : "append " file " 5K")'
grep -qF "1048576 calls, $((1 << 54)) bytes read, $((5 << 29)) bytes written" report
