import ./auction { Amount, largest_amount }
import ./samples {
  a1, a2, ann_wins, auction_of, b1, inflated, january, lost, odd_b1, rulings_of, won,
}

fn round_on(
  settled: Settlement,
  log: [Auction],
  rulings: Rulings = Rulings {},
  daily: Amount = 6,
) -> Round {
  budgets: Map<Text, Budget> = Map.of(["ann", "bob"], name => (name, Budget { daily }))
  var round = Round.new(settled, budgets, rulings)
  for auction in log { _ = round.add(auction) }
  round
}

// Ann's invalid views, inflated prices, credit, paid, due and overpaid.
fn Payout.row(self) -> List<Amount> {
  ann = @payments["ann"]
  [ann.invalid_views, ann.inflated_prices, ann.credit(), ann.paid, ann.due(), ann.overpaid()]
}

fn first_payout() -> Payout {
  round_on(Settlement.empty(), [a1(), a2()], rulings_of(["bot"])).payout()
}

fn second_payout() -> Payout {
  round_on(first_payout().next, [a1(), a2()], rulings_of(views: [("a2", "boots")])).payout()
}

test "a first round's credit is due, and isn't due again" {
  first = first_payout()
  expect first.payments.keys() == ["ann"]
  expect first.row() == [0, 1, 1, 0, 1, 0]

  day = SettledDay { spent: 7, budget: 6, invalid_views: 0, inflated_prices: 1 }
  ann = Account { paid: 1, days: Map.of_pairs([(january(4), day)]) }
  expect first.next == Settlement {
    rulings: rulings_of(["bot"]),
    advertisers: Map.of_pairs([("ann", ann)]),
    auctions: Map.of_pairs([("a1", january(4))]),
  }

  again = round_on(first.next, [a1(), a2()], rulings_of(["bot"])).payout()
  expect again.row() == [0, 1, 1, 1, 0, 0]
  expect again.next == first.next
}

test "a day that's given again is corrected under the old rulings and the new" {
  expect second_payout().row() == [2, 2, 4, 1, 3, 0]
  expect second_payout().next.advertisers["ann"].paid == 4
}

test "other days are kept, and the statements leave them out" {
  round = round_on(second_payout().next, [b1()], rulings_of(views: [("b1", "boots")]))
  expect round.statements()["ann"].days.keys() == [january(5)]

  payout = round.payout()
  expect payout.row() == [4, 2, 6, 4, 2, 0]
  expect payout.next.advertisers["ann"].days.keys() == [january(4), january(5)]
  expect payout.next.rulings == rulings_of(["bot"], views: [("a2", "boots"), ("b1", "boots")])
}

test "an overpayment stays paid, and later credits are set against it" {
  over = round_on(first_payout().next, [a1(), a2()], rulings_of(bids: [("a1", "boots")])).payout()
  expect over.row() == [0, 0, 0, 1, 0, 1]
  expect over.next.advertisers["ann"].paid == 1
  expect round_on(over.next, [b1()], rulings_of(views: [("b1", "boots")])).payout().row()
    == [2, 0, 2, 1, 1, 0]
}

test "a fraudulent bidder loses its credit on kept days too" {
  payout = round_on(second_payout().next, [b1()], rulings_of(["ann"])).payout()
  expect payout.row() == [0, 0, 0, 4, 0, 4]
  expect payout.next.advertisers["ann"].days[january(4)]
    == SettledDay { spent: 7, budget: 6, invalid_views: 0, inflated_prices: 0 }
}

test "so does one that was added to the settlement by hand, and isn't in the log" {
  var settled = second_payout().next
  settled.rulings.fraudulent_bidders.add("ann")
  expect round_on(settled, []).payout().row() == [0, 0, 0, 4, 0, 4]
}

test "a new fraudulent bidder leaves each settled date that the log lacks unrepriced" {
  both = auction_of("c1", [won("ann", 5, 1, 2), won("bob", 2, 2, 1)], day: 9)
  only_bob = auction_of("c2", [won("bob", 5, 1, 1)], day: 1)

  // It's remembered, but has nothing to reprice.
  unshown = auction_of("c3", [lost("cy", 1)], day: 2)
  settled =
    round_on(Settlement.empty(), [both, a1(), only_bob, unshown], rulings_of(["cy"])).payout().next
  expect round_on(settled, [a1()], rulings_of(["bot"])).unrepriced_days()
    == [january(1), january(9)]
  expect round_on(settled, [a1()], rulings_of(["cy"], bids: [("a1", "bot")])).unrepriced_days()
    == []
}

test "a late auction can use up the room that a credit had under the cap" {
  log = [a1(), a2(), ann_wins("a3", 0.5, [])]
  expect round_on(first_payout().next, log).payout().row() == [0, 0.5, 0.5, 1, 0, 0.5]
}

test "a credit may reach the largest amount over several rounds, and no further" {
  most: Amount = largest_amount - 2
  log = [auction_of("z", [won("ann", most, 1, most), lost("bot", 0)], day: 1)]
  settled = round_on(Settlement.empty(), log, rulings_of(views: [("z", "ann")]), most).payout().next
  full = round_on(settled, [b1()], rulings_of(views: [("b1", "boots")])).payout()
  expect full.next.advertisers["ann"].paid == largest_amount

  over = round_on(full.next, [a1()], rulings_of(["bot"]))
  expect over.payout() fails CreditTooLarge { advertiser: "ann" }
  expect over.statements() fails CreditTooLarge { advertiser: "ann" }
}

test "a settlement that's above the limit is accepted only if the round brings it down" {
  most = largest_amount
  day = SettledDay { spent: most, budget: most, invalid_views: most, inflated_prices: 0 }
  var settled = Settlement.empty()
  settled.advertisers["ann"] = Account { paid: 0, days: Map.of([1, 2], at => (january(at), day)) }
  expect round_on(settled, [b1()]).payout() fails CreditTooLarge { advertiser: "ann" }
  expect round_on(settled, [b1()], rulings_of(["ann"])).payout().row() == [0, 0, 0, 0, 0, 0]
}

test "an auction with an invalid bid or view is remembered, whether or not it earned a credit" {
  log = [
    ann_wins("view", 1, [], day: 1),
    ann_wins("own", 1, [], day: 2),
    auction_of("unshown", [lost("bot", 1)], day: 3),
    ann_wins("honest", 1, [lost("bob", 1)]),
  ]

  var settled = Settlement.empty()
  settled.rulings = rulings_of(views: [("honest", "bob")])  // That ad had no view.
  rulings = rulings_of(["bot"], bids: [("own", "boots")], views: [("view", "boots")])
  expect round_on(settled, log, rulings).payout().next.auctions
    == Map.of_pairs([("view", january(1)), ("own", january(2)), ("unshown", january(3))])
}

test "an auction stays remembered after its ruling is withdrawn" {
  var settled = first_payout().next
  settled.rulings = Rulings {}
  next = round_on(settled, [a1(), a2()]).payout().next
  expect next.auctions == settled.auctions
  expect round_on(next, [ann_wins("a1", 4, [], day: 5)]).payout() fails conflict
    and conflict is AuctionConflict(named)
    and named == AuctionConflict { auction: "a1", day: january(4), logged_day: january(5) }
}

test "a withdrawn ruling's credit stays due on a kept day, until that day is given again" {
  var settled = first_payout().next
  settled.rulings = Rulings {}
  settled.advertisers["ann"].paid = 0.25
  expect round_on(settled, [b1()]).payout().row() == [0, 1, 1, 0.25, 0.75, 0]
  expect round_on(settled, [a1(), a2()]).payout().row() == [0, 0, 0, 0.25, 0, 0.25]
}

// Ann's credit for the first of these is 1.007 if bot is fraudulent, and 2.006 for the second if
// her view is invalid.
fn odd_first_round() -> Round {
  round_on(Settlement.empty(), [inflated("a1", 4)], rulings_of(["bot"]))
}

fn odd_second_round(settled: Settlement) -> Round {
  round_on(settled, [odd_b1()], rulings_of(views: [("b1", "boots")]))
}

test "a fraction of a cent waits in the settlement, and counts in a later round of either kind" {
  first = odd_first_round().payout(:cent)
  expect first.row() == [0, 1, 1, 0, 1, 0]
  expect first.next.advertisers["ann"].paid == 1
  expect first.next.advertisers["ann"].days
    == odd_first_round().payout().next.advertisers["ann"].days

  expect odd_second_round(first.next).payout(:cent).row() == [2, 1.01, 3.01, 1, 2.01, 0]
  expect round_on(first.next, []).payout().row() == [0, 1.007, 1.007, 1, 0.007, 0]
}

test "a round in cents keeps a fraction of a cent that was already paid" {
  exact = odd_first_round().payout().next
  expect exact.advertisers["ann"].paid == 1.007

  again = round_on(exact, [inflated("a1", 4)]).payout(:cent)
  expect again.row() == [0, 1, 1, 1, 0, 0]
  expect again.next == exact
}

test "a round in cents after an exact one never pays past the credit" {
  second = odd_second_round(odd_first_round().payout().next).payout(:cent)
  expect second.row() == [2, 1.01, 3.01, 1, 2, 0]
  expect second.next.advertisers["ann"].paid == 3.007
  expect round_on(second.next, []).payout().row() == [2.006, 1.007, 3.013, 3.007, 0.006, 0]
}

// Here the cent fits, but if `paid` were saved as 1, the next round would pay the 0.002 again.
test "nor does it let a later round pay that fraction again" {
  var settled = odd_first_round().payout().next
  settled.advertisers["ann"].paid = 0.002
  in_cents = round_on(settled, []).payout(:cent)
  expect in_cents.row() == [0, 1, 1, 0, 1, 0]
  expect round_on(in_cents.next, []).payout().row() == [0, 1.007, 1.007, 1.002, 0.005, 0]
}
