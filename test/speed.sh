#!/bin/sh
# Asking for ceilings is as quick as README.md says. That takes optimized builds to show.
set -eu

mkdir -p tmp
program=tmp/speed
trap 'rm -f "$program"' EXIT

status=0
for check in quota layers; do
  stet build "test/speed/$check.stet" -o "$program" > /dev/null
  "$program" || { echo "test/speed/$check.stet failed"; status=1; }
done

exit $status
