#!/bin/sh
# Decoding takes no more memory than README.md says. Run this by hand, from the project's top.
set -eu

mkdir -p tmp
program=tmp/memory
trap 'rm -f "$program"' EXIT

stet build slow/memory.stet -o "$program" > /dev/null

status=0
measure() {
  printf '%s: ' "$*"
  "$program" "$@" || status=1
}

measure close 2000000 1000 100000 102000000000
measure close 2000000 1000 100000 2600000x8 3300000x32
measure close 2000000 1000 100000 2600000x8 3300000x8 4200000x16

measure chosen 2000000 1000 100000 102000000000
measure chosen 2100000 1 3 300x56

# Lists far shorter and far longer than the layers, with sizes just past where a list doubles, and
# counts on both sides of the limit for large ones.
for keys in 10 30000 600000 2200000; do
  for n in 3 20000 270000 2200000; do
    half=$((n / 2 + 1))
    for layers in "${n}x3" "${n}x17" "${n}x56" "${n}x3 3x56" "3x3 ${n}x56" \
      "${n}x8 ${half}x30" "${half}x8 ${n}x30" "${n}x5 ${n}x5 ${n}x56"
    do
      for least in 4 300 10000000 100000000000; do measure usual "$keys" "$least" 3 $layers; done
    done
  done
done

eight=$(for _ in 1 2 3 4 5 6 7 8; do printf '600000x3 '; done)
for least in 4 30 10000000; do measure usual 300000 "$least" 3 $eight; done

exit $status
