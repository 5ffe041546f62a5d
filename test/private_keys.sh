#!/bin/sh
# A program that doesn't catch the failure for a repeated name prints no key.
set -eu

mkdir -p tmp
program=tmp/private_keys
trap 'rm -f "$program" "$program.stet"' EXIT

cat > "$program.stet" <<'END'
import braid { Braid }

fn main() {
  var views = Braid.sized_for(keys: 1000, total: 1_000_000, seed: 7)
  views.add(views.key_of("/home"), 2)
  _ = views.decode(["/home", "/news", "/home"].map(page => views.key_of(page)))
}
END

stet build "$program.stet" --dev -o "$program" > /dev/null
if output=$("$program" 2>&1); then echo "the list wasn't refused"; exit 1; fi
case "$output" in
  *7761222035635001136*) echo "it printed the key: $output"; exit 1 ;;
  *"a key is listed twice"*) ;;
  *) echo "it printed: $output"; exit 1 ;;
esac
