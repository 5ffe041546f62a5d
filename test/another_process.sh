#!/bin/sh
# One process saves a braid, and another loads it and gets the names' keys from it.
set -eu

mkdir -p tmp
program=tmp/views
saved=tmp/views.braid
trap 'rm -f "$program" "$saved"' EXIT

stet build demo/views/main.stet --dev -o "$program" > /dev/null
"$program" save "$saved"
output=$("$program" load "$saved")

expected='502 5464 [2, 500, 0]
505 5464 [5, 500, 0]'
[ "$output" = "$expected" ] || { echo "the second process printed: $output"; exit 1; }
