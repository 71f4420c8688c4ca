#!/bin/sh
# Corrects a log of 200,000 auctions and one auction of 5,000 placements, whose credits are known.
set -eu

# Ann wins every auction at 0.004, which a bot set. Bob's honest bid would have set 0.001.
awk 'BEGIN {
  for (i = 0; i < 200000; i++) {
    printf "{\"id\":\"a%d\",\"day\":\"2027-01-%02d\",\"bids\":[", i, int(i / 10000) + 1
    printf "{\"ad\":\"boots\",\"advertiser\":\"ann\",\"amount\":0.005,\"quality\":2,"
    printf "\"placement\":{\"slot\":1,\"minimum_price\":0.0005,\"price\":0.004}},"
    printf "{\"ad\":\"pills\",\"advertiser\":\"bot%d\",\"amount\":0.008,\"quality\":1},", i % 1000
    printf "{\"ad\":\"tea\",\"advertiser\":\"bob\",\"amount\":0.002,\"quality\":1}]}\n"
  }
}' > log

# Every bot is fraudulent, and every tenth view is invalid.
awk 'BEGIN {
  printf "{\"fraudulent_bidders\":["
  for (i = 0; i < 1000; i++) printf "%s\"bot%d\"", (i ? "," : ""), i
  printf "],\"invalid_views\":["
  for (i = 0; i < 200000; i += 10) printf "%s{\"auction\":\"a%d\",\"ad\":\"boots\"}", (i ? "," : ""), i
  print "]}"
}' > rulings

# On each of 20 days, Ann's views cost 40, the valid ones 36, and at their corrected prices 9.
echo '{"ann":{"daily":37}}' > budgets
"$PROGRAM" log --budgets budgets --rulings rulings > out
grep -qx 'ann,740.000000,20.000000,540.000000,560.000000,180.000000' out

"$PROGRAM" log --budgets budgets --rulings rulings --by placement > out
test "$(grep -c ',repriced$' out)" = 180000
test "$(grep -c ',invalid_view$' out)" = 20000

# Three rounds that overlap pay the same 560 between them. The first knows only of the bots, which
# is 27 on each of its 15 days. The second adds the invalid views of the last 10 days, and the third
# those of the whole log.
sed 's/,"invalid_views".*/}/' rulings > bots
sed 's/{"auction":"a[0-9]\{1,5\}","ad":"boots"},//g' rulings > later
head -n 150000 log |
  "$PROGRAM" --budgets budgets --rulings bots --first --by payment --save one > out
grep -qx 'ann,0.000000,405.000000,405.000000,0.000000,405.000000,0.000000' out
tail -n 100000 log |
  "$PROGRAM" --budgets budgets --rulings later --settled one --by payment --save two > out
grep -qx 'ann,10.000000,540.000000,550.000000,405.000000,145.000000,0.000000' out
"$PROGRAM" log --budgets budgets --rulings rulings --settled two --by payment > out
grep -qx 'ann,20.000000,540.000000,560.000000,550.000000,10.000000,0.000000' out

# Every auction so far is remembered, so none can come back a day late.
test "$(grep -c '^    "a[0-9]*": "2027-01-' two)" = 200000
code=0
tail -n 1 log | sed 's/2027-01-20/2027-01-21/' |
  "$PROGRAM" --budgets budgets --rulings bots --settled two --by payment > out 2> err || code=$?
test "$code" = 1
grep -qF 'auction "a199999" was settled for 2027-01-20, but the log has it on 2027-01-21' err

# With an advertiser for each auction, the settlement has 200,000 of them, and none is paid twice.
awk -F ann '{ print $1 "ann" NR $2 }' log > many
awk 'BEGIN {
  for (i = 1; i <= 200000; i++) printf "%s\"ann%d\":{\"daily\":1}", (i > 1 ? "," : "{"), i
  print "}"
}' > budgets
"$PROGRAM" many --budgets budgets --rulings bots --first --by payment --save all > out
test "$(grep -c ',0.003000,0.000000,0.003000,0.000000$' out)" = 200000
"$PROGRAM" many --budgets budgets --rulings bots --settled all --by payment --save again > out
test "$(grep -c ',0.003000,0.003000,0.000000,0.000000$' out)" = 200000
cmp all again

# A late ruling counts each kept date once, though 10,000 advertisers are settled on it.
echo '{"fraudulent_bidders":["bob"]}' > late
tail -n 10000 many | "$PROGRAM" --budgets budgets --rulings late --settled all --by payment > out 2> err
test "$(grep -c ',0.003500,0.003000,0.000500,0.000000$' out)" = 10000
diff - err <<END
reprice: warning: kept days not repriced for a new fraudulent bidder: 19, from 2027-01-01 to 2027-01-19
END

# In cents, each keeps the 0.003 that it was paid. If the bots had set 0.04, each credit would be
# 0.039, and 0.03 more would be due.
"$PROGRAM" many --budgets budgets --rulings bots --settled all --by payment --cents --save kept > out
test "$(grep -c ',0.00,0.00,0.00,0.00,0.00,0.00$' out)" = 200000
cmp all kept
sed 's/:0.005,/:0.05,/; s/:0.004}/:0.04}/; s/:0.008,/:0.08,/' many |
  "$PROGRAM" --budgets budgets --rulings bots --settled all --by payment --cents --save cents > out
test "$(grep -c ',0.00,0.03,0.03,0.00,0.03,0.00$' out)" = 200000
test "$(grep -c '"paid": 0.033000' cents)" = 200000

# A fee of 5% in every price is warned of, and isn't refunded as inflation. Each day's views now cost
# 42, the valid ones 37.80, and at their corrected prices 10.80.
echo '{"ann":{"daily":100}}' > budgets
sed 's/"price":0.004/"price":0.0042/' log | "$PROGRAM" --budgets budgets --rulings rulings > out 2> err
grep -qx 'ann,840.000000,84.000000,540.000000,624.000000,216.000000' out
diff - err <<END
reprice: warning: surcharges on 200000 of 200000 placements, 40.000000 in all, first in auction "a0"
END

# Ann and a bot take turns down the feed, each bidding 1 less than the last. Without the bot, each
# of Ann's 2,500 placements costs the minimum, since her own bids set no price.
awk 'BEGIN {
  printf "{\"id\":\"a\",\"day\":\"2027-01-01\",\"bids\":["
  for (i = 0; i < 5000; i++) {
    printf "%s{\"ad\":\"x%d\",\"advertiser\":\"%s\",", (i ? "," : ""), i, (i % 2 ? "bot" : "ann")
    printf "\"amount\":%d,\"quality\":1,", 5001 - i
    printf "\"placement\":{\"slot\":%d,\"minimum_price\":1,\"price\":%d}}", i + 1, 5000 - i
  }
  print "]}"
}' > log
echo '{"fraudulent_bidders":["bot"]}' > rulings
echo '{"ann":{"daily":10000000},"bot":{"daily":1}}' > budgets
"$PROGRAM" log --budgets budgets --rulings rulings > out
grep -qx 'ann,6252500.000000,0.000000,6250000.000000,6250000.000000,2500.000000' out
