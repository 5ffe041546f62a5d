#!/bin/sh
# A program can't make a braid, or get a name's key, without a seed.
set -eu

mkdir -p tmp
program=tmp/needs_seed.stet
trap 'rm -f "$program"' EXIT

check() {
  printf 'import braid\n\nfn main() { _ = %s }\n' "$1" > "$program"
  stet check "$program" 2>&1
}

# The first expression has to compile, and the second has to be refused with this error.
expect_only_first() {
  output=$(check "$1") || { echo "$1 doesn't compile: $output"; exit 1; }
  if output=$(check "$2"); then echo "$2 compiles"; exit 1; fi
  echo "$output" | grep -q "error: $3:" || { echo "$2 has another error: $output"; exit 1; }
}

shapes='[braid.LayerShape { counters: 30, bits: 8 }]'
expect_only_first "braid.Braid.new($shapes, 0)" "braid.Braid.new($shapes)" arg-count
expect_only_first 'braid.Braid.sized_for(10, 100, 0)' 'braid.Braid.sized_for(10, 100)' arg-count
expect_only_first 'braid.Braid.sized_for(10, 100, 0).key_of("a")' 'braid.key_of("a")' unknown-name
