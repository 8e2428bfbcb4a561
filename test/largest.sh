#!/bin/sh
# Fills the largest volume to its last block, where block numbers need all of their 32 bits.
set -eu

printf '1 4K..64G 1d..1y\n' > large.mix
"$PROGRAM" age --mix large.mix --size $(((1 << 44) - 1)) --span 8w --fullness 100% \
  --score 0.9999 --tolerance 0.00001 --out aged > report
grep -qF '(4294967295 of 4294967295 blocks)' report

"$PROGRAM" replay aged/history --out again > replayed
cmp again aged/volume
"$PROGRAM" inspect again | cmp - replayed
