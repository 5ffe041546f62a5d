#!/bin/sh
# Questions are quick in any layers, even with thousands of flows waiting in the backlog.
set -eu

mkdir -p tmp
program=tmp/layers
trap 'rm -f "$program"' EXIT

stet build bench/layers/main.stet -o "$program" > /dev/null
"$program"
