#!/bin/sh
# Tests the output and exit codes of the built program, $PROGRAM. It runs in an empty folder.
set -eu

demo=$(dirname "$0")/../demo

# Runs the program on the demo's budgets and rulings, saves what it prints in the files out and err,
# and checks its exit code.
expect_exit() {
  expected_code=$1
  shift
  code=0
  "$PROGRAM" --budgets "$demo/budgets.json" --rulings "$demo/rulings.json" "$@" > out 2> err || code=$?
  if [ "$code" != "$expected_code" ]; then
    echo "$*: expected exit code $expected_code, but got $code: $(cat err)"
    exit 1
  fi
}

expect_exit 0 "$demo/log.jsonl"
diff - out <<END
advertiser,billed,invalid_views,inflated_prices,credit,corrected
ann,5.000000,1.000000,2.500000,3.500000,1.500000
bob,2.300000,0.000000,0.600000,0.600000,1.700000
scam,1.200000,0.000000,0.000000,0.000000,1.200000
END
test ! -s err

sed 's/"price":4/"price":4.25/' "$demo/log.jsonl" > surcharged
expect_exit 0 surcharged
diff - err <<END
reprice: warning: surcharges on 1 of 5 placements, 0.250000 in all, first in auction "a1"
END

cat "$demo/log.jsonl" "$demo/log.jsonl" | expect_exit 1
grep -qF 'log line 4: auction "a1" is in the log twice' err
test ! -s out

expect_exit 2 missing
grep -qF 'no such file or folder' err

# A link is never replaced or followed, even if it leads nowhere.
mkdir rounds
ln -s nowhere rounds/link
expect_exit 2 "$demo/log.jsonl" --by payment --first --save rounds/link
test ! -s out
expect_exit 2 "$demo/log.jsonl" --by payment --first --save rounds
expect_exit 3 "$demo/log.jsonl" --by payment --first --save rounds/missing/next

# A full disk mustn't pass for a complete report.
if [ -w /dev/full ]; then
  code=0
  "$PROGRAM" --budgets "$demo/budgets.json" --rulings "$demo/rulings.json" "$demo/log.jsonl" \
    > /dev/full 2> err || code=$?
  test "$code" = 3
  grep -qF 'the output is incomplete' err

  # If the warning is lost, there's no report to pay from.
  code=0
  "$PROGRAM" --budgets "$demo/budgets.json" --rulings "$demo/rulings.json" surcharged \
    > out 2> /dev/full || code=$?
  test "$code" = 3
  test ! -s out

  # Nothing counts as paid unless its report and warning were written.
  code=0
  "$PROGRAM" --budgets "$demo/budgets.json" --rulings "$demo/rulings.json" "$demo/log.jsonl" \
    --by payment --first --save rounds/next > /dev/full 2> err || code=$?
  test "$code" = 3

  code=0
  "$PROGRAM" --budgets "$demo/budgets.json" --rulings "$demo/rulings.json" surcharged \
    --by payment --first --save rounds/next > out 2> /dev/full || code=$?
  test "$code" = 3
  test ! -s out

  # The same goes for the warning of a kept day. This round has a new fraud, and no surcharge.
  echo '{"rulings": {}, "advertisers": {"cy": {"paid": 0, "days": {"2027-01-01":
    {"spent": 1, "budget": 1, "invalid_views": 0, "inflated_prices": 0}}}}}' > kept
  code=0
  "$PROGRAM" --budgets "$demo/budgets.json" --rulings "$demo/rulings.json" "$demo/log.jsonl" \
    --by payment --settled kept --save rounds/next > out 2> /dev/full || code=$?
  test "$code" = 3
  test ! -s out
fi

test "$(ls -A rounds)" = link
