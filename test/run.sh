#!/bin/sh
# Tests the output and exit codes of the built program, $PROGRAM. It runs in an empty folder.
set -eu

demo=$(dirname "$0")/../demo

# expect_exit_to STDOUT STDERR CODE ARGUMENTS...
# Runs the program on the demo's budgets and rulings, sends what it prints to those two files, and
# checks its exit code.
expect_exit_to() {
  stdout=$1 stderr=$2 expected_code=$3
  shift 3
  code=0
  "$PROGRAM" --budgets "$demo/budgets.json" --rulings "$demo/rulings.json" "$@" \
    > "$stdout" 2> "$stderr" || code=$?
  if [ "$code" != "$expected_code" ]; then
    echo "$*: expected exit code $expected_code, but got $code"
    if [ -f "$stderr" ]; then cat "$stderr"; fi
    exit 1
  fi
}

expect_exit() { expect_exit_to out err "$@"; }

expect_exit 0 "$demo/log.jsonl"
diff - out <<END
advertiser,billed,invalid_views,inflated_prices,credit,corrected
ann,5.000000,1.000000,2.500000,3.500000,1.500000
bob,2.300000,0.000000,0.600000,0.600000,1.700000
scam,1.200000,0.000000,0.000000,0.000000,1.200000
END
test ! -s err

sed 's/"price":4/"price":4.25/' "$demo/log.jsonl" > surcharged
expect_exit 0 surcharged
diff - err <<END
reprice: warning: surcharges on 1 of 5 placements, 0.250000 in all, first in auction "a1"
END

cat "$demo/log.jsonl" "$demo/log.jsonl" | expect_exit 1
grep -qF 'log line 4: auction "a1" is in the log twice' err
test ! -s out

expect_exit 2 missing
grep -qF 'no such file or folder' err

# A link is never replaced or followed, even if it leads nowhere.
mkdir rounds
ln -s nowhere rounds/link
expect_exit 2 "$demo/log.jsonl" --by payment --first --save rounds/link
test ! -s out
expect_exit 2 "$demo/log.jsonl" --by payment --first --save rounds
expect_exit 3 "$demo/log.jsonl" --by payment --first --save rounds/missing/next

# A full disk mustn't pass for a complete report.
if [ -w /dev/full ]; then
  expect_exit_to /dev/full err 3 "$demo/log.jsonl"
  grep -qF 'the output is incomplete' err

  # If the warning is lost, there's no report to pay from.
  expect_exit_to out /dev/full 3 surcharged
  test ! -s out

  # Nothing counts as paid unless its report and warning were written.
  expect_exit_to /dev/full err 3 "$demo/log.jsonl" --by payment --first --save rounds/next

  expect_exit_to out /dev/full 3 surcharged --by payment --first --save rounds/next
  test ! -s out

  # The same goes for the warning of a kept day. This round has a new fraud, and no surcharge.
  echo '{"rulings": {}, "advertisers": {"cy": {"paid": 0, "days": {"2027-01-01":
    {"spent": 1, "budget": 1, "invalid_views": 0, "inflated_prices": 0}}}}}' > kept
  expect_exit_to out /dev/full 3 "$demo/log.jsonl" --by payment --settled kept --save rounds/next
  test ! -s out
fi

test "$(ls -A rounds)" = link
