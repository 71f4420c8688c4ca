# Reviews

## 2027-01-09, at 30574cd: no bug found

### What was tried
- **Amounts.** 6,000 rounds on 1,200 generated logs, exact and in cents, with ties, fees, discounts, caps and huge weights. Every payment, saved `paid` and surcharge total matched a separate model that was written for the review.
- **Input.** Repeated keys and auctions, cut files, bad UTF-8, CR LF, exponents, the largest amount, years 0 and 9999, and 37 awkward names. Each was read exactly or refused, and no two names gave the same cell.
- **Files.** Closed and full outputs, pipes, links, the report piped back in, a log replaced or emptied while it was read, a kill during `--save`, and three saves at once. No settlement was lost or left in part.
- **Size.** A million auctions took 2 s. 200,000 advertisers, days, rulings or bids took about 1 s or less, and 40,000 placements in one auction took 7 s.
- **The library,** from another project: a repeated auction, both kinds of payout, and a settlement read back from its JSON.

### For the owner to decide
README.md or NOTES.md names each of these gaps, so none counts as a bug. But each can pay the wrong amount, with exit code 0 and no warning. They're listed worst first.

In `a1`, on January 4, Ann bids 5 and is charged 4, Bot bids 4, and Cy 2.993. Qualities are 1, the minimum is 0.50, and her budget is 6. Unless it says otherwise, Bot is fraudulent, so her credit is 1.007.

1. **An auction that comes back on another day is paid twice.** Settle `a1`, and give it again dated January 5, as a change of time zone might. Another 1.007 is due. Likewise, if her view in `a1` was ruled invalid and settled, a different auction that reuses the id and the ad is refunded in full. Should a settlement remember which day an id was on?
2. **A round without the latest settlement pays again.** Leave out `--settled` on a second run of `a1`, and 1.007 is due again. Should a first round have to say that it's the first?
3. **Part of a day passes for all of it.** If Ann also paid 4 in an honest auction that day, her cap had forgiven the harm and her credit is 0, but `a1` alone pays 1.007. It can underpay too. With a budget of 60, settle `a1`, and then give only a second auction just like it. That replaces `a1`, so nothing is due, where the two together earn 2.014. Should a day's real bill be an input, to check against?
4. **A bid that the price rule skips can't hold a price up.** If Cy bids 6 and isn't shown, or bids 0.40 at quality 9, or the third bid is Ann's own, her price falls to the minimum and her credit is 3.50. The logged price fits the rule, so there's no warning. Do the real auctions skip those bids too?
5. **Clearing an advertiser doesn't restore its credit.** Settle `a1`, rule Ann fraudulent in a round on another day, and then withdraw that ruling. January 4's credit stays at 0, so her 1.007 counts as overpaid and eats her later credits, until that day's log is given again. Should the command say which days need giving again?
6. **An invalid view is still charged if its bid is invalid too.** Rule Ann's view in `a1` invalid, and she gets 4 back. Rule her bid invalid as well, and she gets nothing, though she isn't fraudulent. Is that meant?

NOTES.md's open question also shows in a report. With 1.007 paid and a credit of 1.011, `--cents` prints `credit` 1.01, `paid` 1.00 and `due` 0.00. No money is lost, but the row doesn't add up.

### Also noticed
README.md says that a settlement with a million days adds up to 400 MB. That fits 1,000 advertisers with 1,000 days each. 100,000 with ten days each took 450 MB, and a million with one day each took 690 MB.

## 2027-01-09, at 99f3e36: no bug found

This review looked where the one above didn't.

### What was tried
- **All four reports, on edited settlements.** 4,200 rounds in runs of six, with parts of days, and with `paid` lowered, rulings withdrawn and budgets mended in between. Every row, warning, saved settlement and refusal matched a separate model.
- **Options and JSON.** Empty and missing values, the wrong file for an option, `null` at each level, keys repeated under an escape, other spellings of dates and amounts, and files joined together. Each was read exactly or refused.
- **Names.** 112,000 names, including every mix of up to four of 14 awkward characters. No two gave the same cell, and their settlement read back and saved the same bytes.
- **Interruptions.** Signals while the log was read, a pipe that stalled for 70 s, a connection that was reset, and limits on file size and open files. No run paid on part of its log, and none that failed left a file.
- **Size.** A year of days for 75,000 advertisers saved as 4.6 GB and read back exactly, in about 20 s and 11 GB. 100,000 `by_day` budgets, or a name of a megabyte, took under 1 s.
- **The library,** from another project: a payout partway through a log, going on after a refusal, a copied round, and 3,000 rounds in a row. Its claims prove there too.

### For the owner to decide
These follow the tickets, and README.md gives the rules behind them, so none counts as a bug. But each pays the wrong amount with exit code 0 and no warning, and the list above doesn't have them. They're listed worst first, and `a1` is as above.

1. **A new fraud ruling earns nothing on kept days.** Settle `a1` with no rulings. Then rule Bot fraudulent, in a round whose log is a like auction on January 5. 1.007 is due, where the two days earn 2.014. With nightly logs, that leaves out all of a fraud but its last day, until someone gives the older logs again. Should a round with a new fraudulent bidder say how many kept days it didn't reprice?
2. **A mended budget doesn't change its day's credit.** Settle `a1`, set `paid` back to 0 as after a failed payment, and mend the budget to 3 in both the settlement and the budgets. With an empty log, 1.007 is due. Her credit is really 0.007, as giving `a1` again shows, so 1.00 that the cap forgave is refunded. Mending a budget upwards underpays in the same way. README.md invites this edit, and says to give the log again only for rulings. Should it say so for budgets too?
3. **A discount is set against the credit.** If Ann had a quarter off in `a1` and was charged 3, she gets 0.007. With the same discount and no Bot, she'd have paid about 0.755 less. Only prices above the rule get the warning. Do the real logs have discounts, and should those be warned of too?

### Also noticed
- The ticket at 3fa4cfd already settled the rules behind gaps 3, 4 and 6 of the review above: no real totals in the input, the skipped bids, and no refund for an invalid bid's invalid view.
- NOTES.md says that a ' goes before a name. It can also go inside one, so `,=` is printed as `,'=`. That matters to anyone who matches the report's names to accounts.
