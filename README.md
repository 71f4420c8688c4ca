# Feed Auctions Repriced

A library, and a small command, that reprices past advertising auctions after a fraudulent bidder or invalid views are removed. It keeps the placements that really ran, recomputes their prices and reapplies the daily budgets. Each advertiser gets a credit, divided into invalid views and inflated prices.

Bids are ranked by their amount times their quality weight. A placement pays just enough to match the score of the next best valid bid, and at least its minimum price. NOTES.md has the details.

A placement's **rule price** is what that rule gives among all of its auction's bids, valid or not. Its **surcharge** is how far its logged price is above that, as it may be through a fee, and is 0 if it's at or below it. No ruling caused a surcharge, so it's kept as an amount on top of the recomputed price, and is only refunded with an invalid view.

## The command

    stet build
    tmp/main demo/log.jsonl --budgets demo/budgets.json --rulings demo/rulings.json

prints

    advertiser,billed,invalid_views,inflated_prices,credit,corrected
    ann,5.000000,1.000000,2.500000,3.500000,1.500000
    bob,2.300000,0.000000,0.600000,0.600000,1.700000
    scam,1.200000,0.000000,0.000000,0.000000,1.200000

Ann's two views cost 5.50, which her budget capped at 5. A losing bid by `scam` had pushed one up by 2.50. The other was invalid and cost 1.50, but the cap had already forgiven 0.50, so she gets 1 back for it.

`--by day` shows each day's bill, and `--by placement` each price before caps. The command exits with 1 if it refuses the input, with 2 for a wrong option or a file that it can't read, with 3 if output was lost or a settlement couldn't be saved, and with 141 if its reader closes the pipe.

If any placement has a surcharge, whether or not a ruling touches it, the command writes one line to standard error before the report, and still exits with 0:

    reprice: warning: surcharges on 1 of 2 placements, 1.000000 in all, first in auction "a1"

"First" is in the log's order. Input that's refused gets no warning. If the warning can't be written, the command prints no report and exits with 3.

| Input | What it holds |
|-|-|
| [The log](demo/log.jsonl), or standard input | An auction on each line, in any order, with its `id`, billing `day` and `bids`. A bid has an `ad`, an `advertiser`, an `amount` and a `quality`. If its ad was shown, it has a `placement` too, with a `slot`, a `minimum_price` and the `price` that was charged before any cap. |
| [Budgets](demo/budgets.json) | For each advertiser that had a placement, a `daily` budget, budgets `by_day`, or both. For no cap, give one that it can't reach. |
| [Rulings](demo/rulings.json) | Any of `fraudulent_bidders`, `invalid_bids` and `invalid_views`. A bid or a view is named by its `auction` and `ad`. |

Amounts are for one view, in one currency. Amounts and weights are exact, with up to six decimal places.

- **Give it whole days.** It can't tell that auctions are missing, and without them it may refund what a cap had forgiven.
- **It assumes that the real auctions used this price rule.** The rule skips an advertiser's own bids, bids below the placement's minimum and bids that scored higher. If the real auctions counted other rivals, credits can be wrong. The warning is a sign of that, though its absence is no proof.
- **A credit is measured from the original bill.** If more rulings may arrive later, pay in rounds, as below.

A million auctions of eight bids each (780 MB) take about 5 seconds and 100 MB. `--by placement` also holds its whole report in memory. An auction's time grows with its bids times its placements, so one with 40,000 of each takes about 7 seconds.

## Paying in rounds
A **settlement** carries one round to the next, so that no credit is paid twice. The first round has none, and says so with `--first`:

    tmp/main demo/log.jsonl --budgets demo/budgets.json --rulings demo/rulings.json \
      --first --by payment --save tmp/round1.json

prints

    advertiser,invalid_views,inflated_prices,credit,paid,due,overpaid
    ann,1.000000,2.500000,3.500000,0.000000,3.500000,0.000000
    bob,0.000000,0.600000,0.600000,0.000000,0.600000,0.000000
    scam,0.000000,0.000000,0.000000,0.000000,0.000000,0.000000

The second round's log has January 5 again, and January 6. Its one new ruling is that Bob's view on the 5th was invalid:

    tmp/main demo/later_log.jsonl --budgets demo/budgets.json --rulings demo/later_rulings.json \
      --settled tmp/round1.json --by payment --save tmp/round2.json

prints

    advertiser,invalid_views,inflated_prices,credit,paid,due,overpaid
    ann,1.000000,3.000000,4.000000,3.500000,0.500000,0.000000
    bob,1.800000,0.000000,1.800000,0.600000,1.200000,0.000000
    scam,0.000000,0.000000,0.000000,0.000000,0.000000,0.000000

Ann's January 4 is kept, and the settled ruling against `scam` gives her 0.50 more on the 6th. Bob's January 5 is corrected afresh, to a credit of 1.80, of which he already has 0.60.

**Pay the `due` column, and only if the command exits with 0.** The first three amounts cover all of an advertiser's days, and `paid` is from before this round. `overpaid` is what the credit falls short of `paid` by. It isn't taken back, but later credits are set against it.

- `--by payment` needs exactly one of `--first` and `--settled`, and `--first` needs `--by payment`. Otherwise the command prints no report and exits with 2.
- The settlement's rulings apply in every report, and needn't match the log. A new ruling has to. The other reports, and the warning of surcharges, cover only this log.
- Each advertiser's day in the log replaces the settled one, and other days are kept. A fraudulent bidder loses its credit on kept days too.
- If the log has any auction on a settled day, each advertiser settled for that day needs a placement on it, the same budget, and at least as much spent. Otherwise the input is refused, naming the first such advertiser and day. So is a round in which a credit would pass the limit on a log's prices.
- A settlement remembers, for good, the day of every auction with an invalid bid or view, whether or not it earned a credit. That includes each auction in which a fraudulent bidder bid. A log is refused if it has a remembered id on another day, or a remembered auction's day without that auction. The message names the first such auction by id, and its remembered day.
- `--save` writes the next settlement once the whole report is printed, with what's due counted as paid. Without `--by payment`, or if the file is already there, the command prints no report and exits with 2. If saving fails, it exits with 3 and leaves no new file. A kill or a power cut during the save leaves the whole settlement or none, and may leave a hidden temporary file beside it.

A kept day isn't repriced, so a late fraud ruling can underpay. With `--by payment`, if a fraudulent bidder is new to the settlement and any settled date isn't in the log, the command writes:

    reprice: warning: kept days not repriced for a new fraudulent bidder: 2, from 2027-01-03 to 2027-01-04

It counts each such date once, whoever was settled on it, and gives the earliest and the latest. **Give those days' logs again** in a later round. Note the dates, since the warning comes only in the round in which the bidder is new. A bidder that you add to the settlement by hand is never new. This warning follows any about surcharges. Like that one, it comes before the report and leaves the exit code at 0, refused input doesn't get it, and the command stops with 3 if it can't be written.

You may edit a settlement, to withdraw a ruling, mend a budget as below, change its `auctions`, or lower `paid` after a failed payment. It's checked as strictly as the other input, and refused if a day's credit is above its `budget`, or above `spent`, which is its logged prices before the cap. It looks like this:

    {"rulings": {"fraudulent_bidders": ["bot"]},
     "advertisers": {"ann": {"paid": 1, "days": {"2027-01-04":
       {"spent": 7, "budget": 6, "invalid_views": 0, "inflated_prices": 1}}}},
     "auctions": {"a1": "2027-01-04"}}

Rounds have these limits:

- **A ruling reprices a kept day only when that day's log is given again.** So does withdrawing one, and until then the day keeps its credit, and any unpaid part of it stays due.
- **The program can't tell that a budget was edited,** so the day keeps the credit that its old budget gave, which can refund what the cap forgave. The safe way is to mend the budget in both the settlement and the budgets, set that day's `invalid_views` and `inflated_prices` to 0, and give the day's log again.
- **The check on a settled day can't prove that the day is whole.** A log passes if late auctions make up for missing ones, or if it lacks the same ones as before. Only the remembered auctions have to be there.
- **A settlement only knows the rounds that led to it.** Give each round the latest one, since two rounds on the same settlement can both find the same credit due. So can two rounds with `--first`.
- **Only the auctions in `auctions` are remembered.** A settlement without that field, as earlier versions saved, still opens and remembers none. Its auctions can be paid again on another day, until you give their own days' logs again. So can one whose entry you remove or change, since its old day keeps its credit.
- **An id has to mean the same auction in every log,** since rulings name auctions by id. Another auction that takes a remembered id on the same day passes for the first.

A settlement is held in memory. Reading and saving one with a million days adds about 1 to 3 seconds and up to 400 MB. Each remembered auction adds its id and 22 bytes to the file, for good. A million with short ids add about 30 MB to the file, and 1 second and 200 MB to a round. The other reports hold them too, which takes about 80 MB for a million in the log.

### In whole cents
A bank can't send a millionth, so `--cents` pays in whole cents. It needs `--by payment`, and without that the command prints no report and exits with 2. Here a third round has January 7, and no new ruling:

    tmp/main demo/third_log.jsonl --budgets demo/budgets.json --rulings demo/later_rulings.json \
      --settled tmp/round2.json --by payment --cents --save tmp/round3.json

prints

    advertiser,invalid_views,inflated_prices,credit,paid,due,overpaid
    ann,1.00,3.50,4.50,4.00,0.50,0.00
    bob,1.80,0.00,1.80,1.80,0.00,0.00
    scam,0.00,0.00,0.00,0.00,0.00,0.00

Ann's exact credit is now 4.507. The settlement keeps each day's exact amounts, so the 0.007 waits, and counts in later rounds.

- `credit`, `invalid_views` and `paid` are each rounded down to a cent, and `inflated_prices` is the rest of the credit. A credit is rounded once, after all of its days are added up. `due` and `overpaid` come from the rounded `credit` and `paid`.
- The settlement doesn't record the option, so any round may use it or not. The refusals and the warnings are the same either way.
- **A fraction of a cent that's already paid still counts,** though the row doesn't show it. A round without `--cents` can leave one. It stays in the saved `paid`, and `due` is a cent less if that cent would take the total past the exact credit. So with 1.007 paid and a credit of 3.013, 2.00 is due, and the next `paid` is 3.007. If you rounded earlier payments by hand, first edit `paid` to what was really sent.

## The library
In your own project, run `stet add PATH_TO_THIS_FOLDER ads/repricing`. This prints `ann gets 2.500000`:

```stet
import time
import ads/repricing { Correction }
import ads/repricing/auction { Auction, Bid, Placement }
import ads/repricing/billing { Budget }
import ads/repricing/rulings { Rulings }

fn main() {
  budgets: Map<Text, Budget> = Map.of_pairs([("ann", Budget { daily: 5 })])
  var correction = Correction.new(budgets, Rulings { fraudulent_bidders: Set.of(["scam"]) })

  placement = Placement { slot: 1, minimum_price: 0.5, price: 4 }
  _ = correction.add(Auction {
    id: "a1",
    day: time.Date { year: 2027, month: 1, day: 4 },
    bids: [
      Bid { ad: "boots", advertiser: "ann", amount: 5, quality: 2, placement },
      Bid { ad: "pills", advertiser: "scam", amount: 8, quality: 1 },
      Bid { ad: "tea", advertiser: "bob", amount: 3, quality: 1 },
    ],
  })

  for advertiser, statement in correction.statements() {
    Console.print("{advertiser} gets {statement.total.credit()}")
  }
}
```

`add` returns the auction's corrected charges, and each statement has a bill for each of its `days`. Each charge gives its `surcharge`, whatever its outcome, so look at those before you pay.

To pay in rounds, import `Round` from `ads/repricing/rounds` and `Settlement` from `ads/repricing/settlement`, and use a `Round` in place of the `Correction`:

```stet
var round = Round.new(Settlement.empty(), budgets, rulings)
for auction in log { _ = round.add(auction) }
payout = round.payout()
for advertiser, payment in payout.payments {
  Console.print("{advertiser} is due {payment.due()}")
}
```

Give `payout.next` to the next round. Its `to_json()` is the text to store, and `json.decode_strict<Settlement>` reads that back. `round.statements()` covers only this log, and refuses the same input as `payout`. Both fail with `AuctionConflict` for a remembered auction that has moved or is missing. `round.unrepriced_days()` lists the dates behind the warning of kept days, earliest first, so look at it once the log is in.

To pay in whole cents, call `round.payout(:cent)`. Each payment then has the amounts that `--cents` prints, still as `Money` with six decimal places. Pay its `due()`, which can be a cent less than `credit() - paid`.

A log's prices can add up to 9,223,372,036,854.775807, and `add` refuses an auction that would pass that. `Ledger.record`, `Ledger.record_all` and `Bill.total` fail with `TotalTooLarge` at the same limit.

## What's proved
These hold for any auctions, budgets, rulings and settlement that the library is given. "Where the proofs stop", below, says what they leave out.

**Prices**
- Each placement that ran has exactly one charge, and an ad that wasn't shown has none. The statements are made from just those charges.
- A correction never raises a price, and a valid placement never costs less than its minimum price before budget caps.
- A recomputed price is the least that reaches the minimum and matches every valid rival's score. A score is an amount times its quality weight. A rival is another advertiser's bid that reaches the placement's minimum and ranks below the ad that was shown.
- A placement's surcharge is how far its logged price is above its rule price, or else 0, even if its bid or view is invalid.
- A valid bid with a valid view costs its recomputed price plus its surcharge, and never more than its logged price.
- Unless its view is invalid, a placement's price never falls by more than taking out the invalid bids lowered the rule's price.
- A valid bid's invalid view is free. An invalid bid keeps its logged price, and so does every placement of an auction that no ruling touches.

**Bills and credits, for the days in the log**
- An advertiser has a bill for each day on which it had an ad shown, and for no other. One that had none has no statement.
- Each day's bill, before and after the correction, is the sum of that day's charges, capped at its budget. A statement's total is the sum of its days. A correction raises neither.
- Spending that the cap had forgiven is never refunded as well.
- A credit's two parts add up to exactly what the bill fell by.
- A credit for invalid views needs one of the advertiser's own views on that day to be ruled invalid. A credit for inflated prices needs someone else's invalid bid, in an auction where the advertiser won a valid view on that day.
- A fraudulent bidder gets no credit.

**Rounds**
- The settlement's rulings apply along with the new ones, and the next settlement has exactly those.
- Each advertiser that was settled or had a placement has a payment and is in the next settlement, and no other is.
- An advertiser's day in the log gets its spending, budget and credit from this log alone. Its other days are kept as they were, except that a fraudulent bidder has no credit on any day.
- An advertiser's credit is the sum of its days' credits. If that's above `paid`, the difference is due, and is added to the next `paid`. If it's below, the difference is overpaid.
- In cents, a payment's amounts are rounded as "In whole cents" says, and the next settlement's days stay exact. What's due is a whole number of cents, and nobody is left a cent or more short of its exact credit.
- In cents or not, no round pays anything that takes an advertiser's total paid above its exact credit, and no round lowers that total.
- The next settlement remembers the auctions that this one did, and those in the log with an invalid bid or view, each with its day, and no others.
- If each round is given the settlement that the last one made, no auction has a price lowered on two days, however many rounds there are. Auctions are told apart by id.
- If a fraudulent bidder is new to the settlement, `unrepriced_days` has each settled date that isn't in the log, once and in order, and no other. Otherwise it's empty.
- A round that's run again on the settlement that it made has nothing due, if both runs are in cents or neither is. That it's accepted again is only tested.
- If you start with no settlement and give every round the same log and budgets, you end with the same credits as a single round with all their rulings. That holds in cents too. That those credits equal the totals of a plain `Correction` is only tested.

**Refusals**
- `add` refuses an auction if this log already has its id, or if its prices would pass the limit, and accepts every other. An auction that's refused changes nothing.
- A correction's `statements` fails if a new ruling matches nothing in the log or a placement's day has no budget, and names such a ruling or day. Otherwise it succeeds.
- A round's `payout` fails for those two faults, for a credit that would pass the limit, if the log disagrees with a settled day, and if it misplaces a remembered auction. It fails for nothing else.
- A log disagrees with an advertiser's settled day if it has that day, but the advertiser has no placement on it, another budget, or less spent. The failure names the first such day, by advertiser and then by date.
- A log misplaces a remembered auction if it has that id on another day, or that day without the id. The failure names the first such auction by id, and its remembered day.
- The library's calculations never overflow or panic, even if you call a `Ledger` or `Bill.total` directly.

**The command**
- If any placement has a surcharge, it prints no report until it has written to standard error. Nor does it print payments until then, if a new fraudulent bidder leaves a settled date unrepriced. What it writes there, and that it otherwise writes nothing, is only tested.
- It saves no settlement until the report has been printed, and changes no file in any other way. That it then does save one, and that the file holds this round's settlement, is only tested.

### Where the proofs stop
- Apart from the command's rules above, they cover only the library, from the values that it's given to the ones that it returns. They don't cover time or memory.
- They can't tell whether the log, the budgets and the settlement are true, or whether the log has whole days.
- A kept day's credit is taken from the settlement on trust. It still counts if its ruling has been withdrawn or its budget edited, and a new ruling against another bidder doesn't raise it.
- An auction can still be paid for twice if a round isn't given the latest settlement, if that settlement doesn't remember it because it was edited or saved by an earlier version, or if the auction comes back under another id.
- They take it that the real auctions used this price rule. The model below shares that reading.
- A `Ledger` that you use directly adds up and caps whatever you record. Only a `Correction` refuses repeats and unmatched rulings.
- Two claims, on looking up whether a bid or a view is ruled invalid, only repeat their code. The model tests those lookups separately.

## What's checked at run time
- Each value's range, that a logged price is between its minimum and its bid, that an auction has no ad or slot twice, and that a settled day's credit is within its spending and its budget, are checked as the value is read or built. The checks for ads and slots are proved to be exact. A reader refuses a bad value, but code of yours that builds one panics.
- A direct call of `price_among` panics if the minimum price is above the bid.

## What's only tested
- That the order of the log, and of an auction's bids, doesn't matter.
- That later rulings never lower a credit, unless they're against the advertiser or its own bids.
- The limit's exact value, the wording of each refusal, and which comes first if the input has several faults.
- The warnings' wording and order, their counts, and the total, the auction and the dates that they name.
- That giving the unrepriced days' logs again makes up what a late fraud ruling underpaid, and that mending a budget the safe way ends with the right credit.
- That a round's `statements` refuses the same input as its `payout`.
- That a settlement reads back exactly from its JSON, and that equal settlements have the same bytes.
- That `--save` never replaces a file and leaves none if it fails. The tests fail the disk at each step, cut the power, and run two saves at once.
- Reading JSON, and the rest of the command: which options go together, reading the files, passing them and `--cents` to the library, writing the CSV with its decimal places, escaping its names and the exit codes.

Prices, surcharges, bills and the warning of surcharges are also compared with a plain model on generated logs. Those have discounts, surcharges, prices that were rounded down, slots out of order and minimum prices of 0. One test makes sure that each of these meets both a ruling and a cap. Runs of six rounds on overlapping logs, whose auctions sometimes move to another day, are compared with a model too, with their refusals, and so are the payments of runs that mix exact rounds with rounds in cents.
