# Feed Auctions Repriced

An advertiser in a social feed pays just enough to beat the next best bid, so a fraudulent bidder raises other people's costs even when it loses. This library, and the small command that drives it, reprices past auctions once bidders, bids or views are ruled invalid. It keeps the placements that really ran, recomputes their prices and reapplies the daily budgets. Each advertiser gets a credit, divided into invalid views and inflated prices.

A bid's score is its amount times its quality weight. A placement's **rule price** is just enough to match the next best score among all of its auction's bids, and is at least its minimum price. Anything that it was charged above that, such as a fee, is its **surcharge**. A correction applies the same rule to the valid bids alone, and keeps the surcharge on top. An invalid view is free. NOTES.md has the finer rules.

## Correcting a log
Build the command, and run it on the demo's files:

    stet build
    tmp/main demo/log.jsonl --budgets demo/budgets.json --rulings demo/rulings.json

It prints:

    advertiser,billed,invalid_views,inflated_prices,credit,corrected
    ann,5.000000,1.000000,2.500000,3.500000,1.500000
    bob,2.300000,0.000000,0.600000,0.600000,1.700000
    scam,1.200000,0.000000,0.000000,0.000000,1.200000

Ann's two views cost 5.50, which her budget capped at 5. A losing bid by `scam` had pushed one up by 2.50. The other was invalid and cost 1.50, but the cap had already forgiven 0.50, so she gets 1 back for it. Add `--by day` to see each day's bill, or `--by placement` to see each price before caps.

The command reads three inputs. Amounts are for one view, in one currency, and amounts and weights are exact to six decimal places.

- [The log](demo/log.jsonl), which may come from standard input, has an auction on each line, in any order. **Give it whole days.** An auction has an `id`, a billing `day` and `bids`. A bid has an `ad`, an `advertiser`, an `amount` and a `quality`. If its ad was shown, it also has a `placement`, with a `slot`, a `minimum_price` and the `price` that was charged before any cap.
- [The budgets](demo/budgets.json) give each advertiser a `daily` budget, budgets `by_day`, or both. A day with a placement and no budget is refused, so for no cap, give one that can't be reached.
- [The rulings](demo/rulings.json) list any of `fraudulent_bidders`, `invalid_bids` and `invalid_views`. A bid or a view is named by its `auction` and `ad`. A new ruling that matches nothing in the log is refused.

The command exits with 1 if it refuses the input, with 2 for a wrong option or a file that it can't read, with 3 if output was lost or a settlement couldn't be saved, and with 141 if its reader closes the pipe.

## Paying in rounds
That report measures each credit from the original bill, whatever you've paid since. If more rulings may arrive, pay in rounds with `--by payment`. Each round saves a **settlement** for the next, so that no credit is paid twice.

1. Run the round with `--first` if nothing has been paid yet, and otherwise give the latest settlement with `--settled`. It needs exactly one of them.
2. Name a new file for the next settlement with `--save`. It's written once the report is printed, and counts what's due as paid.
3. Read any warnings. **Pay the `due` column, and only if the command exits with 0.**

Here is a first round:

    tmp/main demo/log.jsonl --budgets demo/budgets.json --rulings demo/rulings.json \
      --first --by payment --save tmp/round1.json

It prints:

    advertiser,invalid_views,inflated_prices,credit,paid,due,overpaid
    ann,1.000000,2.500000,3.500000,0.000000,3.500000,0.000000
    bob,0.000000,0.600000,0.600000,0.000000,0.600000,0.000000
    scam,0.000000,0.000000,0.000000,0.000000,0.000000,0.000000

The second round's log has January 5 again, and January 6. Its one new ruling is that Bob's view on the 5th was invalid:

    tmp/main demo/later_log.jsonl --budgets demo/budgets.json --rulings demo/later_rulings.json \
      --settled tmp/round1.json --by payment --save tmp/round2.json

It prints:

    advertiser,invalid_views,inflated_prices,credit,paid,due,overpaid
    ann,1.000000,3.000000,4.000000,3.500000,0.500000,0.000000
    bob,1.800000,0.000000,1.800000,0.600000,1.200000,0.000000
    scam,0.000000,0.000000,0.000000,0.000000,0.000000,0.000000

The settlement's rulings still apply, so the one against `scam` gives Ann 0.50 more on the 6th. A day in the log is corrected afresh, so Bob's January 5 now earns 1.80, of which he already has 0.60. A day that isn't in the log, such as Ann's January 4, is **kept** with the credit that it had, unless its advertiser is now fraudulent.

The credit covers all of an advertiser's days, and `paid` is from before this round. If the credit falls below `paid`, the difference is `overpaid`. That isn't taken back, but later credits are set against it.

### In whole cents
A bank can't send a millionth, so `--cents` pays in whole cents, in any round. This third round has January 7, and no new ruling:

    tmp/main demo/third_log.jsonl --budgets demo/budgets.json --rulings demo/later_rulings.json \
      --settled tmp/round2.json --by payment --cents --save tmp/round3.json

It prints:

    advertiser,invalid_views,inflated_prices,credit,paid,due,overpaid
    ann,1.00,3.50,4.50,4.00,0.50,0.00
    bob,1.80,0.00,1.80,1.80,0.00,0.00
    scam,0.00,0.00,0.00,0.00,0.00,0.00

Ann's exact credit is now 4.507. The settlement stays exact, so the 0.007 waits for a later round. The totals in `credit`, `invalid_views` and `paid` are each rounded down, `inflated_prices` is the rest of the credit, and `due` and `overpaid` come from the rounded amounts.

A fraction of a cent that was already paid still counts, so `due` is a cent less if that cent would pass the exact credit. With 1.007 paid and a credit of 3.013, 2.00 is due, and the next `paid` is 3.007.

### Warnings
Warnings go to standard error, and leave the exit code at 0. If one can't be written, the command prints no report and exits with 3.

    reprice: warning: surcharges on 1 of 2 placements, 1.000000 in all, first in auction "a1"

Any report has this one if a placement has a surcharge. It may mean that the real auctions used another price rule.

    reprice: warning: kept days not repriced for a new fraudulent bidder: 2, from 2027-01-03 to 2027-01-04

Payments have this one if a fraudulent bidder is new to the settlement and some settled dates aren't in the log. Those days may be underpaid, so **give their logs again** in a later round. Note the dates, since the warning comes only once.

### When a round is refused
A log is refused if it conflicts with the settlement, and the message names the first conflict.

- If the log has a settled day, each advertiser that's settled for that day needs a placement on it, the same budget, and at least as much spent.
- A settlement **remembers** the day of every auction that had an invalid bid or view, including any bid by a fraudulent bidder. The log can't have that auction on another day, or that day without the auction.

## Editing a settlement
A settlement looks like this:

    {"rulings": {"fraudulent_bidders": ["bot"]},
     "advertisers": {"ann": {"paid": 1, "days": {"2027-01-04":
       {"spent": 7, "budget": 6, "invalid_views": 0, "inflated_prices": 1}}}},
     "auctions": {"a1": "2027-01-04"}}

You may edit it. It's checked as strictly as the other input, and is refused if a day's credit is above its `budget`, or above `spent`, which is its logged prices before the cap.

- **If a payment failed, or you rounded one by hand,** set `paid` to what was really sent.
- **To withdraw a ruling,** take it out and give its days' logs again. Until then those days keep their credits, and any unpaid part stays due.
- **To clear an advertiser of fraud,** take it out of `fraudulent_bidders` and give its days' logs again. Until then its kept days stay at 0, with no warning, and what it was paid for them counts as overpaid.
- **To mend a budget,** change it in both the settlement and the budgets, set that day's `invalid_views` and `inflated_prices` to 0, and give the day's log again. Otherwise the day keeps the credit that its old budget gave, which can refund what the cap forgave.
- **If you add a fraudulent bidder by hand,** it's never new, so you get no warning of kept days.
- **If you remove or change an entry in `auctions`,** that auction can be paid again on another day, since its old day keeps its credit. A settlement without `auctions`, as earlier versions saved, remembers none until you give their days' logs again.

## Limits that can cost money
Each of these can pay the wrong amount, though the command exits with 0.

- **It can't tell that a day is whole.** It works out the original bill from the log, so with auctions missing it may underpay, or refund what a cap had forgiven. Even a settled day passes if late auctions make up for missing ones that aren't remembered, or if it lacks the same ones as before.
- **It assumes that the real auctions used its price rule.** The next best bid is never the advertiser's own, one below the placement's minimum price, or one that scored higher. If the real auctions counted other rivals, credits can be wrong, even where there's no surcharge.
- **A discount is set against the credit, with no warning.** If fraud raised the rule's price from 2.993 to 4, an advertiser that was charged only 3 gets 0.007, and not 1.007.
- **An invalid bid keeps its logged price,** even if its view is invalid too.
- **A ruling reprices a kept day only when that day's log is given again.** The warning of kept days comes only in the round in which a fraudulent bidder is new.
- **A settlement only knows the rounds that led to it.** Two rounds on the same settlement can both find the same credit due, and so can two rounds with `--first`.
- **An id has to mean the same auction in every log.** An auction that comes back under another id can be paid twice, and one that takes a remembered id on the same day passes for the first.

## Size and speed
A log's prices, and an advertiser's credit, can each add up to 9,223,372,036,854.775807. More is refused.

A million auctions of eight bids each (780 MB) take about 5 seconds and 100 MB, or 80 MB more if all are ruled on. `--by placement` also holds its whole report in memory. An auction's time grows with its bids times its placements, so one with 40,000 of each takes about 7 seconds.

A settlement is held in memory. Reading and saving a million days takes about 1 second and 400 MB for 1,000 advertisers, and about 4 seconds and 720 MB for a million advertisers with one day each. Each remembered auction adds its id and 22 bytes to the file for good, and a million add about 1 second and 200 MB to a round.

## The library
In your own project, run `stet add PATH_TO_THIS_FOLDER ads/repricing`. This program prints `ann gets 2.500000`:

```stet
import time
import ads/repricing { Correction }
import ads/repricing/auction { Auction, Bid, Placement }
import ads/repricing/billing { Budget }
import ads/repricing/rulings { Rulings }

fn main() {
  budgets: Map<Text, Budget> = Map.of_pairs([("ann", Budget { daily: 5 })])
  var correction = Correction.new(budgets, Rulings { fraudulent_bidders: Set.of(["scam"]) })

  placement = Placement { slot: 1, minimum_price: 0.5, price: 4 }
  _ = correction.add(Auction {
    id: "a1",
    day: time.Date { year: 2027, month: 1, day: 4 },
    bids: [
      Bid { ad: "boots", advertiser: "ann", amount: 5, quality: 2, placement },
      Bid { ad: "pills", advertiser: "scam", amount: 8, quality: 1 },
      Bid { ad: "tea", advertiser: "bob", amount: 3, quality: 1 },
    ],
  })

  for advertiser, statement in correction.statements() {
    Console.print("{advertiser} gets {statement.total.credit()}")
  }
}
```

`add` returns the auction's corrected charges, and each statement has a bill for each of its `days`. The library prints no warnings, so look at each charge's `surcharge` before you pay.

To pay in rounds, import `Round` from `ads/repricing/rounds` and `Settlement` from `ads/repricing/settlement`, and use a `Round` in place of the `Correction`:

```stet
var round = Round.new(Settlement.empty(), budgets, rulings)
for auction in log { _ = round.add(auction) }
payout = round.payout()
for advertiser, payment in payout.payments {
  Console.print("{advertiser} is due {payment.due()}")
}
```

Give `payout.next` to the next round. Store its `to_json()`, and read that back with `json.decode_strict<Settlement>`. `round.unrepriced_days()` lists the dates behind the warning of kept days, so look at it once the log is in. `round.statements()` covers only this log. Like `payout`, it fails with `DayConflict` or `AuctionConflict` if the log conflicts with the settlement.

To pay in whole cents, call `round.payout(:cent)`. The amounts are still `Money`, with six decimal places. Pay each payment's `due()`, which can be a cent less than `credit() - paid`.

If you call `Ledger.record`, `Ledger.record_all` or `Bill.total` yourself, they fail with `TotalTooLarge` past the largest amount. A `Ledger` adds up whatever you record, and only a `Correction` refuses repeats and unmatched rulings.

## What's proved
These hold for any auctions, budgets, rulings and settlement that the library is given.

**Prices**
- Each placement that ran has exactly one charge, and an ad that wasn't shown has none.
- A correction never raises a price, and a valid placement never costs less than its minimum price before budget caps.
- The rule gives the least price that reaches the minimum and matches the next best score, and a surcharge is how far the logged price is above that.
- A valid bid's invalid view is free. With a valid view, it costs the rule's price among the valid bids plus its surcharge, or its logged price if that's less.
- Unless its view is invalid, a price never falls by more than taking out the invalid bids lowered the rule's price.
- An invalid bid keeps its logged price, and so does every placement of an auction that no ruling touches.

**Bills and credits, for the days in the log**
- An advertiser has a bill for just the days on which it had an ad shown. Each is the sum of that day's charges, capped at its budget, and a correction never raises it. A statement's total is the sum of its days.
- A credit's two parts add up to exactly what the bill fell by, and spending that the cap had forgiven is never refunded as well.
- Each part of a credit has a ruling of its kind behind it on that day, and a fraudulent bidder gets no credit.

**Rounds**
- The settlement's rulings apply along with the new ones. The next settlement has all of those, and gains just the log's advertisers that had a placement and its auctions that had an invalid bid or view. It loses none.
- A day in the log comes from that log alone. Other days are kept as they were, except that a fraudulent bidder has no credit on any day.
- An advertiser's credit is the sum of its days' credits, and what's due or overpaid is worked out as above, in cents too. No round pays anything that takes the total paid above the exact credit, lowers that total, or leaves anyone a cent or more short.
- If each round is given the settlement that the last one made, no auction's id has a price lowered on two days.
- A round that's run again on the settlement that it made has nothing due, if both runs are in cents or neither is.
- If you start with no settlement and give every round the same log and budgets, you end with the same credits as a single round with all their rulings.
- `unrepriced_days` has exactly the settled dates that aren't in the log, in order, if a fraudulent bidder is new. Otherwise it's empty.

**Refusals**
- `add` refuses an auction exactly if its id is a repeat or its prices would pass the limit, and then it changes nothing.
- A correction's `statements` fails exactly if a new ruling matches nothing or a budget is missing, and names one. A round's `payout` fails for those faults, for a conflict with the settlement and for a credit that's too large, and for nothing else. It names the first conflict, by advertiser and date, or by auction id.
- The library's calculations never overflow or panic.

**The command**
- If a report needs a warning, it isn't printed until the command has written to standard error.
- No settlement is saved until the report has been printed, and no file is changed in any other way.

The proofs can't tell whether the input is true or whole, and they take a kept day's credit on trust, so the limits above still apply. They don't cover time or memory. Two claims, on looking up whether a bid or a view is ruled invalid, only repeat their code, so those lookups rely on the tests.

## What's checked at run time
Each value is checked as it's read or built. It has to be in its range, a logged price has to be between its minimum and its bid, an auction can't have an ad or a slot twice, and a settled day's credit has to be within its spending and its budget. A reader refuses a bad value, but code of yours that builds one panics. So does a call of `price_among` with a minimum price above the bid.

## What's only tested
- The order of the log, and of an auction's bids, doesn't matter.
- Later rulings never lower a credit, unless they're against the advertiser or its own bids.
- A round that's run again is accepted, a round's credits equal a plain `Correction`'s, and its `statements` refuses all that its `payout` does.
- Giving the kept days' logs again makes up what a late fraud ruling underpaid, and mending a budget as above ends with the right credit.
- A settlement reads back exactly from its JSON, and equal settlements have the same bytes.
- `--save` writes this round's settlement, never replaces a file, and leaves none if it fails. The tests fail the disk at each step, cut the power, and run two saves at once.
- The rest of the command is only tested too. That includes its options, reading JSON, the CSV and its escapes, the exit codes, what the warnings and refusals say, and which fault comes first. So is the exact value of the largest amount.

The tests also compare prices, bills, the warning of surcharges and runs of six rounds, exact and in cents, with a slow, plain model on generated logs. The model assumes the same price rule.
