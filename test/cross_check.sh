#!/bin/sh
# Tries the built program, $PROGRAM, at a realistic size, and checks its answers with other tools.
set -eu

printf '70 1K..16K 1h..3d\n29 16K..1M 1d..2y\n1 1M..8M 1w..1y\n' > office.mix
"$PROGRAM" age --mix office.mix --size 10G --fullness 80% --score 0.85 --tolerance 0.001 \
  --out aged > report
cmp report aged/report.txt
grep -q '^result  *success$' report

# Replaying the history gives the same volume.
"$PROGRAM" replay aged/history --out again > /dev/null
cmp again aged/volume
"$PROGRAM" replay aged/history --at 3y --out whole > /dev/null
cmp whole aged/volume

# A history can come through a pipe, and be checked without saving its volume.
cat aged/history | "$PROGRAM" replay /dev/stdin --out /dev/null > replayed
head -n 7 report | cmp - replayed

# A count of single blocks gives the reported figures, and they're within tolerance.
"$PROGRAM" list aged/volume > layout
awk '{
  previous = -1
  for (field = 4; field <= NF; field++) {
    split($field, extent, "+")
    for (block = extent[1] + 0; block < extent[1] + extent[2]; block++) {
      used++
      if (previous >= 0) { followers++; if (block == previous + 1) adjacent++ }
      previous = block
    }
  }
} END { print used, adjacent, followers }' layout > counts
read -r used adjacent followers < counts
capacity=2621440
grep -qF "($used of $capacity blocks)" report
grep -qF "($adjacent of $followers blocks with a predecessor)" report
test $((799 * capacity <= 1000 * used && 1000 * used <= 801 * capacity)) = 1
test $((849 * followers <= 1000 * adjacent && 1000 * adjacent <= 851 * followers)) = 1

# The history's calls alone account for every file and its size.
"$PROGRAM" calls aged/history > calls
awk '$1 == "create" { size[$2] = 0 } $1 == "append" { size[$2] += $3 }
  $1 == "delete" { delete size[$2] } END { for (file in size) print file, size[file] }' calls |
  sort -n > sizes
cut -d ' ' -f 1,2 layout | cmp - sizes

# So do the first year's calls for the volume at that age, even if the history comes through a pipe.
cat aged/history | "$PROGRAM" replay /dev/stdin --at 1y --out young > replayed
"$PROGRAM" inspect young | cmp - replayed
awk '$1 == "wait" && ++hour > 365 * 24 { exit }
  $1 == "create" { size[$2] = 0; created[$2] = hour } $1 == "append" { size[$2] += $3 }
  $1 == "delete" { delete size[$2]; delete created[$2] }
  END { for (file in size) print file, size[file], created[file] }' calls | sort -n > young_files
"$PROGRAM" list young | cut -d ' ' -f 1-3 | cmp - young_files

# The contents can be read, though the volume is far too small to hold them.
sort -k 2,2nr sizes > by_size
read -r file bytes < by_size
"$PROGRAM" cat aged/volume "$file" > contents
test "$(wc -c < contents)" -eq "$bytes"
"$PROGRAM" cat again "$file" | cmp - contents
test "$(wc -c < aged/volume)" -lt "$bytes"
