#!/bin/sh
# A pipe with a result's name is refused without being read. So is a link that leads out of the
# folder, even to a real result.
set -eu

echo '1 1K..16K 1h..3d' > small.mix
age_into() {
  timeout 30 "$PROGRAM" age --mix small.mix --size 10M --span 1w --fullness 80% --score 0.85 \
    --out "$1"
}

age_into aged > /dev/null
mkdir piped linked_to_mix linked_to_result
mkfifo piped/history
ln -s ../small.mix linked_to_mix/history
ln -s ../aged/history linked_to_result/history
for out in piped linked_to_mix linked_to_result; do
  cp aged/report.txt $out
  age_into $out > said 2> error && exit 1 || test $? = 2
  grep -qF $out/history error
  test ! -s said
  test -e $out/history
  cmp aged/report.txt $out/report.txt
done
