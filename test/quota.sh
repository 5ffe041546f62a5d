#!/bin/sh
# Asking for ceilings is quick however often it's done. That takes an optimized build to show.
set -eu

mkdir -p tmp
program=tmp/quota
trap 'rm -f "$program"' EXIT

stet build bench/quota/main.stet -o "$program" > /dev/null
"$program"
