#!/bin/sh
# Decoding takes no more memory than README.md says. Run this by hand, from the project's top.
set -eu

mkdir -p tmp
program=tmp/memory
trap 'rm -f "$program"' EXIT

stet build bench/memory/main.stet -o "$program" > /dev/null

status=0
measure() {
  printf '%s: ' "$*"
  "$program" "$@" || status=1
}

measure close 2000000 1000 102000000000
measure close 2000000 1000 2600000x8 3300000x32
measure close 2000000 1000 2600000x8 3300000x8 4200000x16

exit $status
