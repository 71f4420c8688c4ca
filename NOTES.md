# Notes

## Rules that must always hold
README.md defines a placement's rule price and its surcharge.

1. A correction never raises an advertiser's bill.
2. Nobody is charged for an ad that wasn't shown, and every placement that ran is kept.
3. A valid placement never costs less than its minimum price before budget caps.
4. Spending that a cap had already forgiven is never refunded as well.
5. A valid bid's invalid view is free, surcharge and all. A valid bid with a valid view costs the rule's price among the valid bids, plus its surcharge, and never more than its logged price.
6. Unless its view is invalid, a placement's price never falls by more than taking out the invalid bids lowered the rule's price.
7. A credit's two parts, invalid views and inflated prices, add up to exactly what the bill fell by.
8. Nobody gets a credit that no ruling caused, and a fraudulent bidder gets none. A withdrawn ruling still counts for a kept day, until that day's log is given again.
9. No round pays an advertiser anything that takes its exact total paid above its exact credit, and no round lowers that total.
10. A round that's run again on the settlement that it saved has nothing due, apart from a fraction of a cent that was left waiting.
11. A round in cents shows each credit rounded down, pays whole cents, and leaves nobody a cent or more short. The settlement stays exact, so the fraction waits until it makes a cent or a round is run without `--cents`.
12. Rounds on one log and its budgets end with the same credits as one run with all their rulings.
13. From a first round on, if each round gets the latest settlement unedited, no auction earns a credit on two days.
14. The command never prints a report without its warnings. Any report has one if a placement has a surcharge, and payments have one if a new fraudulent bidder leaves a settled date unrepriced.

## Other rules

### Prices and bills
- A price matches the next best bid's score, and needn't pass it. It's rounded up to a millionth.
- Of two bids with the same score, the one in the earlier slot ranks higher, and one that wasn't shown ranks last.
- A ruling on one bid leaves that advertiser's other bids to be corrected as usual. A ruling on a view leaves its bid valid, so that bid still sets other prices.
- A cap eats the invalid views first. They're removed at their logged prices, and the cap is applied. What the new prices save after that counts as inflated prices.

### Input
- An auction, a ruling or a budget that's twice in one file is refused, even if both copies are the same. So is an option that's given twice. But the rulings file may repeat a ruling that's in the settlement, and that ruling isn't new.
- An ad that wasn't shown has no view. So a new ruling on its view is refused, and a settled one doesn't make its auction remembered.
- Blank lines in the log are skipped.
- An unknown JSON field is refused. The message names it as the JSON spells it, such as `\u001b` for an escape character, and cuts a long name to 100 bytes and `...`. The exception is `"stet_version": 1`, which is ignored among the fields of any input. Any other value of that field is refused.
- `--first`, `--cents` and `--save` each need `--by payment`. `--settled` works with any report. Its rulings then apply and needn't match the log, but those reports, and the warning of surcharges, cover only the log's days.
- A settlement's fields are all required, except `auctions` and those inside `rulings`, so a file that has lost its `paid` never counts as nothing paid.
- Of several faults, an unmatched ruling or a missing budget is reported first, then a conflict with a settled day, then one with a remembered auction, and then a credit that's too large. Each is refused with any `--by`.

### Output
- Names in a report are escaped, for spreadsheets and terminals. A ' goes wherever a formula could start, which may be before a name or inside it, so `a,=b` is printed as `a,'=b`. A control character, a line break or a direction mark is printed as an escape, such as `\u{1b}`. Where a name already has `\u{`, that backslash is printed as `\u{5c}`.
- Warnings come before the report, with the one about surcharges first, and refused input gets none. Surcharges count whether or not a ruling touches them, and the first is in the log's order. The warnings and refusals are the same with `--cents`, and keep their exact amounts.

### Rounds
- A day is in the log if any auction is on it, even one in which no ad was shown. An auction with an invalid bid or view is remembered even if it earned no credit, or no ad was shown in it.
- A date is settled if any advertiser has it among its `days`, even a fraudulent one. The warning of kept days counts each such date once. One that's only in `auctions` has nothing to reprice, and isn't warned of.
- The limit on a credit applies after the round, so a settlement that's above it is accepted if the round brings it down.
- An advertiser stays in the settlement for good, even with no credit and no days. So does a remembered auction, even if its ruling is withdrawn.
- A saved settlement has its names, days, rulings and auctions in order, so the order of the input doesn't change its bytes. Auctions' ids are ordered as text, there and in a refusal, so `a10` comes before `a9`.
- If `--save` names a file, a link or a folder that's already there, the command prints no report and exits with 2. If a file appears while the command runs, it's kept, and the command exits with 3 after its report.
- A kill or a power cut during the save leaves the whole settlement or none, and may leave a hidden temporary file beside it.
