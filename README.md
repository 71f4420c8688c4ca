# Feed Auctions Repriced

A library, and a small command, that reprices past advertising auctions after a fraudulent bidder or invalid views are removed. It keeps the placements that really ran, recomputes their prices and reapplies the daily budgets. Each advertiser gets a credit, divided into invalid views and inflated prices.

Bids are ranked by their amount times their quality weight. A placement pays just enough to match the score of the next best valid bid, and at least its minimum price. NOTES.md has the details.

A placement's **rule price** is what that rule gives among all of its auction's bids, valid or not. Its **surcharge** is how far its logged price is above that, as it may be through a fee, and is 0 if it's at or below it. No ruling caused a surcharge, so it's kept as an amount on top of the recomputed price, and is only refunded with an invalid view.

## The command

    stet build
    tmp/main demo/log.jsonl --budgets demo/budgets.json --rulings demo/rulings.json

prints

    advertiser,billed,invalid_views,inflated_prices,credit,corrected
    ann,5.000000,1.000000,2.500000,3.500000,1.500000
    bob,2.300000,0.000000,0.600000,0.600000,1.700000
    scam,1.200000,0.000000,0.000000,0.000000,1.200000

Ann's two views cost 5.50, which her budget capped at 5. A losing bid by `scam` had pushed one up by 2.50. The other was invalid and cost 1.50, but the cap had already forgiven 0.50, so she gets 1 back for it.

`--by day` shows each day's bill, and `--by placement` each price before caps. The command exits with 1 if it refuses the input, with 2 for a wrong option or a file that it can't read, with 3 if output was lost, and with 141 if its reader closes the pipe.

If any placement has a surcharge, whether or not a ruling touches it, the command writes one line to standard error before the report, and still exits with 0:

    reprice: warning: surcharges on 1 of 2 placements, 1.000000 in all, first in auction "a1"

"First" is in the log's order. Input that's refused gets no warning. If the warning can't be written, the command prints no report and exits with 3.

| Input | What it holds |
|-|-|
| [The log](demo/log.jsonl), or standard input | An auction on each line, in any order, with its `id`, billing `day` and `bids`. A bid has an `ad`, an `advertiser`, an `amount` and a `quality`. If its ad was shown, it has a `placement` too, with a `slot`, a `minimum_price` and the `price` that was charged before any cap. |
| [Budgets](demo/budgets.json) | For each advertiser that had a placement, a `daily` budget, budgets `by_day`, or both. For no cap, give one that it can't reach. |
| [Rulings](demo/rulings.json) | Any of `fraudulent_bidders`, `invalid_bids` and `invalid_views`. A bid or a view is named by its `auction` and `ad`. |

Amounts are for one view, in one currency. Amounts and weights are exact, with up to six decimal places.

- **Give it whole days.** It can't tell that auctions are missing, and without them it may refund what a cap had forgiven.
- **It assumes that the real auctions used this price rule.** The rule skips an advertiser's own bids, bids below the placement's minimum and bids that scored higher. If the real auctions counted other rivals, credits can be wrong. The warning is a sign of that, though its absence is no proof.
- **A credit is measured from the original bill.** If more rulings arrive later, run it with all of them in one file, and subtract what you've already paid. Subtract the whole credit, since money can move between its two parts. The difference can be negative if a new ruling is against the advertiser or one of its own bids.

A million auctions of eight bids each (780 MB) take about 5 seconds and 100 MB. `--by placement` also holds its whole report in memory. An auction's time grows with its bids times its placements, so one with 40,000 of each takes about 7 seconds.

## The library
In your own project, run `stet add PATH_TO_THIS_FOLDER ads/repricing`. This prints `ann gets 2.500000`:

```stet
import time
import ads/repricing { Correction }
import ads/repricing/auction { Auction, Bid, Placement }
import ads/repricing/billing { Budget }
import ads/repricing/rulings { Rulings }

fn main() {
  budgets: Map<Text, Budget> = Map.of_pairs([("ann", Budget { daily: 5 })])
  var correction = Correction.new(budgets, Rulings { fraudulent_bidders: Set.of(["scam"]) })

  placement = Placement { slot: 1, minimum_price: 0.5, price: 4 }
  _ = correction.add(Auction {
    id: "a1",
    day: time.Date { year: 2027, month: 1, day: 4 },
    bids: [
      Bid { ad: "boots", advertiser: "ann", amount: 5, quality: 2, placement },
      Bid { ad: "pills", advertiser: "scam", amount: 8, quality: 1 },
      Bid { ad: "tea", advertiser: "bob", amount: 3, quality: 1 },
    ],
  })

  for advertiser, statement in correction.statements() {
    Console.print("{advertiser} gets {statement.total.credit()}")
  }
}
```

`add` returns the auction's corrected charges, and each statement has a bill for each of its `days`. Each charge gives its `surcharge`, whatever its outcome, so look at those before you pay.

A log's prices can add up to 9,223,372,036,854.775807, and `add` refuses an auction that would pass that. `Ledger.record`, `Ledger.record_all` and `Bill.total` fail with `TotalTooLarge` at the same limit.

## What's proved
These hold for any auctions, budgets and rulings that a `Correction` is given.

**Prices**
- Each placement that ran has exactly one charge, and an ad that wasn't shown has none. The statements are made from just those charges.
- A correction never raises a price, and a valid placement never costs less than its minimum price before budget caps.
- A recomputed price is the least that reaches the minimum and matches every valid rival's score. A rival is another advertiser's bid that reaches the placement's minimum and ranks below it.
- Each charge's surcharge is how far its logged price is above its rule price, or else 0, whatever its outcome.
- A valid bid with a valid view costs its recomputed price plus its surcharge, and never more than its logged price.
- Unless its view is invalid, a placement's price never falls by more than taking out the invalid bids lowered the rule's price.
- A valid bid's invalid view is free. An invalid bid keeps its logged price, and so does every placement of an auction that no ruling touches.

**Bills and credits**
- An advertiser has a bill for each day on which it had an ad shown, and for no other. One that had none has no statement.
- Each day's bill, before and after, is the sum of that day's charges, capped at its budget. A statement's total is the sum of its days. A correction raises neither.
- Spending that the cap had forgiven is never refunded as well.
- A credit's two parts add up to exactly what the bill fell by.
- A credit for invalid views needs one of the advertiser's own views on that day to be ruled invalid. A credit for inflated prices needs someone else's invalid bid, in an auction where the advertiser won a valid view on that day.
- A fraudulent bidder gets no credit.

**Refusals**
- `add` refuses an auction if its id was accepted before or its prices would pass the limit, and accepts every other. An auction that's refused changes nothing.
- `statements` fails if a ruling matches nothing in the log or a placement's day has no budget, and names such a ruling or day. Otherwise it succeeds.
- The library's calculations never overflow or panic, even if you call a `Ledger` or `Bill.total` directly.

**The command**
- It has a warning exactly if one of the correction's charges has a surcharge, and then prints no report until a write to standard error has succeeded. What that write says is only tested.

### Where the proofs stop
- They begin with the values that the library is given, and, apart from the warning, end with the charges and statements that it returns. They can't tell whether the log and the budgets are true or the log has whole days, and they don't cover time or memory.
- They take it that the real auctions used this price rule. The model below shares that reading.
- A `Ledger` that you use directly adds up and caps whatever you record. Only a `Correction` refuses repeats and unmatched rulings.
- Two claims, on looking up whether a bid or a view is ruled invalid, only repeat their code. The model tests those lookups separately.

## What's checked at run time
- Each value's range, that a logged price is between its minimum and its bid, and that an auction has no ad or slot twice, are checked as the value is read or built. The checks for ads and slots are proved to be exact. A reader refuses a bad value, but code of yours that builds one panics.
- A direct call of `price_among` panics if the minimum price is above the bid.

## What's only tested
- That the order of the log, and of an auction's bids, doesn't matter.
- That later rulings never lower a credit, unless they're against the advertiser or its own bids.
- The limit's exact value, and the wording of each refusal.
- The warning's wording, its counts, its total and which auction it names.
- Reading JSON, and the rest of the command: reading the files, passing them to the library, writing the CSV, escaping its names and the exit codes.

Prices, surcharges, bills and the warning are also compared with a plain model on generated logs. Those have discounts, surcharges, prices that were rounded down, slots out of order and minimum prices of 0. One test makes sure that each of these meets both a ruling and a cap.
