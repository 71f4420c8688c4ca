// These use the helpers in rounds.tests.
import ../auction { largest_amount }
import ../samples { a1, a2, ann_wins, auction_of, b1, january, lost, rulings_of, won }

fn refusal(round: Round) -> Text {
  _ = round.statements() catch e {
    expect round.payout() fails
    return "{e}"
  }

  expect round.payout() succeeds
  "accepted"
}

test "a settled day that's given again needs the same budget, and at least as much spent" {
  settled = first_payout().next
  expect refusal(round_on(settled, [a1()]))
    == `"ann" was settled for 2027-01-04, with 7.000000 spent, but the log has only 4.000000`
  expect refusal(round_on(settled, [a1(), ann_wins("a2", 2.999999, [])])).contains("6.999999")
  expect refusal(round_on(settled, [a1(), ann_wins("a2", 3.000001, [])])) == "accepted"
  expect refusal(round_on(settled, [a1(), a2()], daily: 7))
    == `"ann" was settled for 2027-01-04, with a budget of 6.000000, which is now 7.000000`
  expect refusal(round_on(settled, [a1(), a2()], daily: 5.999999)).contains("5.999999")
}

test "a kept day's budget isn't compared" {
  expect refusal(round_on(first_payout().next, [b1()], daily: 7)) == "accepted"
}

test "any auction on a settled day needs a placement of each advertiser that's settled for it" {
  other = auction_of("a9", each([won("bob", 5, 1, 1)], [lost("ann", 5)], []))
  expect refusal(round_on(first_payout().next, [b1(), other]))
    == `"ann" was settled for 2027-01-04, but the log has that day without any of its placements`
}

test "that holds even if it spent nothing, or is fraudulent" {
  free = auction_of("a1", [won("ann", 5, 1, 0, minimum_price: 0)])
  settled = round_on(Settlement.empty(), [free], rulings_of(["ann"])).payout().next
  expect round_on(settled, [auction_of("a2", [])]).payout() fails DayConflict {
    reason: :no_placement,
    ..,
  }
}

test "the first day with a conflict is named, by advertiser and then by day" {
  bob_wins = auction_of("c1", [won("bob", 5, 1, 1)], day: 1)
  settled = round_on(Settlement.empty(), [bob_wins, b1(), a1()]).payout().next
  empty_days = [5, 1, 4].map(day => auction_of("e{day}", [], day))
  expect refusal(round_on(settled, empty_days)).starts_with(`"ann" was settled for 2027-01-04`)
  expect refusal(round_on(settled, empty_days[..2])).starts_with(`"ann" was settled for 2027-01-05`)
}

test "the first auction that's moved or missing is named, by id" {
  var settled = Settlement.empty()
  settled.auctions = Map.of_pairs([("b", january(1)), ("a9", january(2)), ("a10", january(3))])
  log = [auction_of("b", [], day: 2), auction_of("x", [], day: 3)]
  expect refusal(round_on(settled, log))
    == `auction "a10" was settled for 2027-01-03, but the log has that day without it`
  expect refusal(round_on(settled, log[..1])).starts_with(`auction "a9" was settled for 2027-01-02`)
  expect refusal(round_on(settled, [auction_of("b", [], day: 4)]))
    == `auction "b" was settled for 2027-01-01, but the log has it on 2027-01-04`
}

test "that comes after a day's conflict, and before a credit that's too large" {
  most = largest_amount
  day = SettledDay { spent: most, budget: most, invalid_views: most, inflated_prices: 0 }
  var settled = Settlement.empty()
  settled.advertisers["ann"] = Account { paid: 0, days: Map.of([1, 2], at => (january(at), day)) }
  settled.auctions["a1"] = january(3)
  expect round_on(settled, [a1(), auction_of("x", [], day: 1)]).payout() fails DayConflict { .. }
  expect round_on(settled, [a1()]).payout() fails AuctionConflict { .. }
  expect round_on(settled, []).payout() fails CreditTooLarge { .. }
}

test "an auction that's refused doesn't put its day in the log" {
  var round = round_on(first_payout().next, [b1()])
  expect round.add(auction_of("b1", [], day: 4)) fails :repeated_auction("b1")
  expect refusal(round) == "accepted"
}
