# Feed Auctions Repriced

A library, and a small command, that reprices past advertising auctions after a fraudulent bidder or invalid views are removed. It keeps the placements that really ran, recomputes their prices and reapplies the daily budgets. Each advertiser gets a credit, divided into invalid views and inflated prices.

Bids are ranked by their amount times their quality weight. A placement pays just enough to match the score of the next best valid bid, and at least its minimum price. NOTES.md has the details, and the choices that SPEC.md left open.

## The command

    stet build
    tmp/main demo/log.jsonl --budgets demo/budgets.json --rulings demo/rulings.json

prints

    advertiser,billed,invalid_views,inflated_prices,credit,corrected
    ann,5.000000,1.000000,2.500000,3.500000,1.500000
    bob,2.300000,0.000000,0.600000,0.600000,1.700000
    scam,1.200000,0.000000,0.000000,0.000000,1.200000

Ann's two views cost 5.50, which her budget capped at 5. A losing bid by `scam` had pushed one up by 2.50. The other was invalid and cost 1.50, but the cap had already forgiven 0.50, so she gets 1 back for it.

`--by day` shows each day's bill, and `--by placement` each price before caps. The command exits with 1 if it refuses the input, with 2 for a wrong option or a file that it can't read, and with 3 if output was lost.

| Input | What it holds |
|-|-|
| [The log](demo/log.jsonl), or standard input | An auction on each line, in any order, with its `id`, billing `day` and `bids`. A bid has an `ad`, an `advertiser`, an `amount` and a `quality`. If its ad was shown, it has a `placement` too, with a `slot`, a `minimum_price` and the `price` that was charged before any cap. |
| [Budgets](demo/budgets.json) | For each advertiser that had a placement, a `daily` budget, budgets `by_day`, or both. For no cap, give one that it can't reach. |
| [Rulings](demo/rulings.json) | Any of `fraudulent_bidders`, `invalid_bids` and `invalid_views`. A bid or a view is named by its `auction` and `ad`. |

Amounts are for one view, in one currency. Amounts and weights are exact, with up to six decimal places.

- **Give it whole days.** It can't tell that auctions are missing, and without them it may refund what a cap had forgiven.
- **A credit is measured from the original bill.** If more rulings arrive later, run it with all of them, and subtract what you've already paid.

A million auctions of eight bids each (780 MB) take about 5 seconds and 100 MB. An auction's time grows with its bids times its placements.

## The library
In your own project, run `stet add PATH_TO_THIS_FOLDER ads/repricing`. This prints `ann gets 2.500000`:

```stet
import time
import ads/repricing { Correction }
import ads/repricing/auction { Auction, Bid, Placement }
import ads/repricing/billing { Budget }
import ads/repricing/rulings { Rulings }

fn main() {
  budgets: Map<Text, Budget> = Map.of_pairs([("ann", Budget { daily: 5 })])
  var correction = Correction.new(budgets, Rulings { fraudulent_bidders: Set.of(["scam"]) })

  placement = Placement { slot: 1, minimum_price: 0.5, price: 4 }
  _ = correction.add(Auction {
    id: "a1",
    day: time.Date { year: 2027, month: 1, day: 4 },
    bids: [
      Bid { ad: "boots", advertiser: "ann", amount: 5, quality: 2, placement },
      Bid { ad: "pills", advertiser: "scam", amount: 8, quality: 1 },
      Bid { ad: "tea", advertiser: "bob", amount: 3, quality: 1 },
    ],
  })

  for advertiser, statement in correction.statements() {
    Console.print("{advertiser} gets {statement.total.credit()}")
  }
}
```

`add` returns the auction's corrected charges, and each statement has a bill for each of its `days`.

## What's proved
Whenever the library gives an answer:
- A correction never raises a price, a day's bill or an advertiser's total.
- Each placement that ran has exactly one charge, and an ad that wasn't shown has none.
- A valid placement never costs less than its minimum price before budget caps.
- A recomputed price is the least that reaches the minimum and matches every valid rival's score. A valid bid's invalid view is free.
- Each day's bill, before and after, is the sum of that day's charges, capped at its budget. Spending that the cap had forgiven is never refunded as well.
- A credit's two parts add up to exactly what the bill fell by.
- An auction that no ruling touches keeps its prices, and so does a fraudulent bidder. A day on which none of an advertiser's prices changed earns it no credit.
- An auction's id is never accepted twice, and an auction that's refused changes nothing.

## What's only tested or checked at run time
- Each value's range, and that a logged price is between its minimum and its bid, are checked as the value is read or built.
- It's only tested that good input is accepted, that unmatched rulings are refused, that totals can't overflow, and that the order of the log doesn't matter. Whole corrections are compared with a plain model on generated logs.
- The command is only tested: reading the files, passing them to the library and writing the CSV.
