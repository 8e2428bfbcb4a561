#!/bin/sh
# Checks that `bench` takes at most three times the memory of `inspect`. Run it by hand from the
# project's top, as in `PROGRAM=tmp/agevol slow/memory.sh`. It needs GNU time and 1 GB of disk.
set -eu

out=$(mktemp -d)
trap 'rm -r "$out"' EXIT

peak_mb() {
  env time -f %M -o "$out/peak" "$PROGRAM" "$@" > /dev/null
  echo $(($(cat "$out/peak") / 1024))
}

age() {
  echo "$*"
  "$PROGRAM" age --fullness 80% --out "$out" "$@" > /dev/null
  inspect_mb=$(peak_mb inspect "$out/volume")
}

# Plays the calls that this awk statement prints for each of the volume's files.
play() {
  "$PROGRAM" list "$out/volume" | cut -d ' ' -f 1,2 |
    awk "{ file = \"@\" \$1; bytes = \$2; $1 }" > "$out/work"
  bench_mb=$(peak_mb bench "$out/volume" "$out/work")
  printf '  %s\n' "$bench_mb MB against $inspect_mb MB: $1"
  test "$bench_mb" -le $((3 * inspect_mb)) || { echo "that's too much"; exit 1; }
}

echo '1 4K 10y' > "$out/small.mix"
echo '1 20M..200M 10y' > "$out/large.mix"
while read -r options; do
  age $options
  play 'print "read", file'
  play 'printf "read %s 0 4K\r", file'
  play 'print "read", file, int(bytes / 3), bytes'
  play 'print "read", file; print "read", file'
done <<END
--mix mixes/mail.mix --size 100G --score 0.7
--mix mixes/desktop.mix --size 256G --score 0.85
--mix $out/large.mix --size 256G --score 0.5
--mix $out/small.mix --size 50G --score 1
END
