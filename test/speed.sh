#!/bin/sh
# Asking for ceilings is as quick as README.md says. The checks are in speed/, and aren't scripts of
# their own because they need an optimized build.
set -eu

mkdir -p tmp
program=tmp/speed
trap 'rm -f "$program" "$program.stet"' EXIT

cat > "$program.stet" <<'END'
import /test/speed/layers
import /test/speed/quota

fn main() {
  quota.check()
  layers.check()
}
END

stet build "$program.stet" -o "$program" > /dev/null
"$program"
