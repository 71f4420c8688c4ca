# Notes

## Open questions
None.

## Rules that must always hold
README.md defines a placement's rule price and its surcharge.

1. A correction never raises an advertiser's bill.
2. Nobody is charged for an ad that wasn't shown, and every placement that ran is kept.
3. A valid placement never costs less than its minimum price before budget caps.
4. Spending that a cap had already forgiven is never refunded as well.
5. A valid bid's invalid view is free, surcharge and all. A valid bid with a valid view costs the rule's price among the valid bids, plus its surcharge, and never more than its logged price.
6. A credit's two parts, invalid views and inflated prices, add up to exactly what the bill fell by. A payment in cents shows that sum rounded down, and the settlement keeps it exact.
7. Nobody gets a credit that no ruling caused, and a fraudulent bidder gets none. A withdrawn ruling still counts for a kept day, until that day's log is given again.
8. Unless its view is invalid, a placement's price never falls by more than taking out the invalid bids lowered the rule's price.
9. If any placement was charged more than its rule price, the command never prints a report without the warning.
10. No round pays an advertiser anything that takes its total paid above its credit, and no round lowers what it has been paid. This is about the exact amounts, even in cents.
11. A round that's run again on the settlement that it saved has nothing due. If it was in cents and is run again without them, only the fraction of a cent that was waiting is due.
12. Rounds on one log and its budgets end with the same credits as one run with all their rulings.
13. With `--cents`, what's due is always a whole number of cents.
14. After a round in cents, nobody is left a cent or more short of its credit.
15. From a first round on, if each round gets the latest settlement unedited, no auction earns a credit on two days.
16. If a new fraudulent bidder leaves any settled date unrepriced, the command never prints payments without the warning.

## Other rules
- An invalid bid that won keeps its logged price, even if its view is invalid too. That advertiser's other bids are corrected as usual, unless it's ruled fraudulent.
- A price matches the next best bid's score, and needn't pass it. It's rounded up to a millionth.
- The next best bid is never the advertiser's own, one below the placement's minimum price, or one that scored higher, even if that wasn't shown.
- A cap eats the invalid views first. They're removed at their logged prices, and the cap is applied. What the new prices save after that counts as inflated prices.
- The original bill is worked out from the log and the budgets. The input has no real totals to check it against.
- Of two bids with the same score, the one in the earlier slot ranks higher, and one that wasn't shown ranks last.
- A bid whose view was invalid is still a valid bid, and still sets other prices.
- An auction that's in the log twice is refused, even if both copies are the same.
- A new ruling that matches nothing in the log is refused, and so is an invalid view of an ad that wasn't shown. A ruling that's in the settlement isn't new, even if the rulings file repeats it.
- A day with a placement and no budget is refused, and isn't taken to be uncapped.
- The command skips blank lines in the log, and refuses a JSON field that it doesn't know. The message names that field as the JSON spells it, such as `\u001b` for an escape character, and cuts a name short after 100 bytes.
- A name that a spreadsheet would run as a formula is printed with a ' before it.
- A control character, a line break or a direction mark in a name is printed as an escape, such as `\u{1b}`. Where a name already has `\u{`, that backslash is printed as `\u{5c}`.
- The command refuses a ruling or a budget that's listed twice, and an option that's given twice.
- A date is settled if any advertiser has it among its `days`, even a fraudulent one. One that's only in `auctions` has nothing to reprice, and isn't warned of.
- A day is in the log if any auction is on it, even one in which no ad was shown.
- An unmatched ruling or a missing budget is reported before a day that doesn't agree with the settlement, that before a remembered auction that has moved or is missing, and that before a credit that's too large. Each is refused with any `--by`.
- In a round in cents, a settled `paid` keeps its fraction of a cent, and `due` is a cent less where that cent would pass the exact credit. So `due` isn't always the row's `credit` less its `paid`.
- The limit on a credit applies after the round, so a settlement that's above it is accepted if the round brings it down.
- A settlement's fields are all required, except `auctions` and those inside `rulings`, so a file that has lost its `paid` never counts as nothing paid.
- An advertiser stays in the settlement for good, even with no credit. So does a remembered auction, even if its ruling is withdrawn.
- An auction with an invalid bid is remembered even if no ad was shown in it. A settled ruling on the view of an ad that wasn't shown doesn't make it remembered.
- Auctions' ids are ordered as text, so `a10` comes before `a9`.
- A saved settlement has its names, days, rulings and auctions in order, so the order of the input doesn't change its bytes.
- `--save` takes a link or a folder to be a file that's already there. If a file appears while the command runs, it's kept, and the command exits with 3 after its report.
