#!/bin/sh
# Each example in README.md prints what's shown after it.
set -eu

examples=tmp/readme
mkdir -p "$examples"
trap 'rm -rf "$examples"' EXIT

# Inside this project, the package's name has no scope.
sed 's|^import local/braid|import braid|' README.md | awk -v prefix="$examples/example" '
  /^```stet$/ { file = prefix (++count) ".stet"; next }
  /^```text$/ { file = prefix count ".txt"; next }
  /^```$/ { file = "" }
  file { print > file }
'

for example in "$examples"/*.stet; do
  stet build "$example" --dev -o "$examples/program" > /dev/null
  "$examples/program" | diff "${example%.stet}.txt" -
done
