#!/bin/sh
# Runs the two rounds in README.md as they're written there, and compares what they print.
set -eu

project=$(dirname "$0")/..
cp -R "$project/demo" demo
mkdir tmp
ln -s "$PROGRAM" tmp/main

sed -n '/^## Paying in rounds/,/^\*\*Pay /s/^    //p' "$project/README.md" > shown
grep -e '--' shown > commands
test "$(grep -c '^tmp/main ' commands)" = 2

sh -e commands > out
grep -v -e '--' shown | diff - out
test -s tmp/round2.json
