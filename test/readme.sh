#!/bin/sh
# Runs the correction and the three rounds in README.md as they're written there, and compares what
# they print.
set -eu

project=$(dirname "$0")/..
cp -R "$project/demo" demo
mkdir tmp
ln -s "$PROGRAM" tmp/main

sed -n '/^## Correcting a log/,/^### Warnings/s/^    //p' "$project/README.md" |
  grep -vx 'stet build' > shown
grep -e '--' shown > commands
test "$(grep -c '^tmp/main ' commands)" = 4

sh -e commands > out
grep -v -e '--' shown | diff - out
test -s tmp/round2.json
grep -qF '"inflated_prices": 0.507000' tmp/round3.json
