# Notes

## Open questions
SPEC.md leaves these open. Each says what the program does today.

1. **Does an invalid bid that won get anything back?** No. It keeps its logged price, even if its view is invalid too, because the refunds are for honest bidding. The other bids of that advertiser are corrected as usual, unless the advertiser itself is ruled fraudulent. So a view that was refunded as invalid is charged again if its bid is later ruled invalid. If one invalid bid shouldn't stop an advertiser being honest under rule 5, the alternative is that an invalid view is free to all but a fraudulent bidder.
2. **Does "beat the next best bid" mean match it or pass it?** Match it, since the placement already holds its slot. The price is rounded up to a millionth.
3. **What if a logged price isn't what the price rule gives?** Settled by rules 5 and 8.
4. **Which part of a credit does a cap eat first?** The invalid views. They're removed first, at their logged prices, and the cap is applied. What the new prices save after that counts as inflated prices. The total is the same in either order.
5. **Which bids can be "the next best bid"?** SPEC.md names no exceptions, and the program makes three. It skips the advertiser's own bids, a bid below the placement's minimum price, and a bid that scored higher, even one that wasn't shown. If the real auction counted those, credits can be wrong. The alternative is to count whichever of them it did.
   - Ann bids 9 and 8, a fraudster 7 and Cy 2, and her two slots were charged 8 and 7. They come down to 3 and 2, so she gets 10. If her own bid sets the first price, she should get 5.
   - A fraudster bids 0.90 at a quality of 5, and runs in slot 2. Ann was charged 4.50 for slot 1, whose minimum is 1. She gets nothing. If that bid set her price, she should get 3.50.
6. **Should the input say what was really billed?** It doesn't, so the original bill is worked out from the log and the budgets. A log that's cut off between two lines, or a budget that's too high, can then refund what a cap had forgiven. Five views that fall from 4 to 1 under a cap of 5 earn nothing, but a log with only two of them earns 3. The alternative is to take each day's real totals, before and after the cap, and refuse input that doesn't match them.

## Rules that must always hold
README.md defines a placement's rule price and its surcharge.

1. A correction never raises an advertiser's bill.
2. Nobody is charged for an ad that wasn't shown, and every placement that ran is kept.
3. A valid placement never costs less than its minimum price before budget caps.
4. Spending that a cap had already forgiven is never refunded as well.
5. An honest advertiser pays nothing for an invalid view, surcharge and all. A valid bid with a valid view costs the rule's price among the valid bids, plus its surcharge, and never more than its logged price.
6. A credit's two parts, invalid views and inflated prices, add up to exactly what the bill fell by.
7. Nobody gets a credit that no ruling caused, and a fraudulent bidder gets none.
8. Unless its view is invalid, a placement's price never falls by more than taking out the invalid bids lowered the rule's price.
9. If any placement was charged more than its rule price, the command never prints a report without the warning.

## Other rules
- Of two bids with the same score, the one in the earlier slot ranks higher, and one that wasn't shown ranks last.
- A bid whose view was invalid is still a valid bid, and still sets other prices.
- An auction that's in the log twice is refused, even if both copies are the same.
- A ruling that matches nothing in the log is refused, and so is an invalid view of an ad that wasn't shown.
- A day with a placement and no budget is refused, and isn't taken to be uncapped.
- The command skips blank lines in the log, and refuses a JSON field that it doesn't know.
- A name that a spreadsheet would run as a formula is printed with a ' before it.
- A control character, a line break or a direction mark in a name is printed as an escape, such as `\u{1b}`. Where a name already has `\u{`, that backslash is printed as `\u{5c}`.
- The command refuses a ruling or a budget that's listed twice, and an option that's given twice.
