import ./auction { Amount, largest_amount }
import ./billing { Bill }
import ./samples { auction_of, lost, rulings_of, won }

fn correction_for(rulings: Rulings, earlier: Rulings = Rulings {}) -> Correction {
  Correction.new(Map.of_pairs([("ann", Budget { daily: 100 })]), rulings, earlier)
}

fn ann_beats_bot(id: Str) -> Auction { auction_of(id, [won("ann", 9, 1, 4), lost("bot", 4)]) }

test "a log's auctions add up to one credit for each advertiser" {
  var correction = correction_for(rulings_of(bidders: ["bot"], views: [("a2", "ann")]))
  expect correction.add(ann_beats_bot("a1")).map(charge => charge.corrected_price) == [1]
  expect correction.add(ann_beats_bot("a2")).map(charge => charge.corrected_price) == [0]

  total = correction.statements()["ann"].total
  expect (total.invalid_views, total.inflated_prices, total.credit()) == (4, 3, 7)
}

test "discounts, slots out of order and a minimum of 0 meet rulings and a cap" {
  rulings = rulings_of(bidders: ["bot"], views: [("a4", "ann")])
  budgets: Map<Text, Budget> =
    Map.of_pairs([("ann", Budget { daily: 12 }), ("bob", Budget { daily: 12 })])
  var correction = Correction.new(budgets, rulings)
  log = [
    // The rule's price was 7 and is now 2, and Ann was charged 5.
    auction_of("a1", [won("ann", 9, 1, 5), lost("bot", 7), lost("cy", 2)]),
    // Bob ran above Ann with a lower score, so he sets her price, and she doesn't set his.
    auction_of("a2", [won("bob", 3, 1, 1), won("ann", 9, 2, 6), lost("bot", 6)]),
    // The price was rounded down, and only the bot kept it above 0.
    auction_of("a3", [won("ann", 9, 1, 3.333333, quality: 3, minimum_price: 0), lost("bot", 10)]),
    auction_of("a4", [won("ann", 9, 1, 2), lost("cy", 4)]),
  ]

  var prices = List<Amount>()
  for auction in log {
    prices += correction.add(auction).map(charge => charge.corrected_price)
  }

  expect prices == [2, 1, 3, 0, 0]

  // The cap forgave 4.333333, which is all of the invalid view's 2 and some of the inflation.
  statements = correction.statements()
  expect statements["ann"].total
    is Bill { billed: 12, invalid_views: 0, inflated_prices: 7, corrected: 5 }
  expect statements["bob"].total.credit() == 0
}

test "an auction that's sent twice is refunded once" {
  var correction = correction_for(rulings_of(bidders: ["bot"]))
  _ = correction.add(ann_beats_bot("a1"))
  expect correction.add(ann_beats_bot("a1")) fails :repeated_auction("a1")
  expect correction.statements()["ann"].total.credit() == 3
}

test "prices may add up to the largest amount, and no further" {
  var correction = correction_for(rulings_of(views: [("a1", "ann")]))
  _ = correction.add(auction_of("a1", [won("ann", largest_amount, 1, largest_amount)]))
  expect correction.add(ann_beats_bot("a2")) fails :total_too_large
  expect correction.statements()["ann"].total.credit() == 100
  expect "{BadLog.total_too_large}" == "the prices add up to more than 9,223,372,036,854.775807"
}

fn refusal(rulings: Rulings, earlier: Rulings = Rulings {}) -> Text {
  var correction = correction_for(rulings, earlier)
  _ = correction.add(ann_beats_bot("a1"))
  _ = correction.statements() catch e { return "{e}" }
  "accepted"
}

test "a ruling that matches nothing is refused" {
  expect refusal(rulings_of(bidders: ["bot", "bott"]))
    == `the fraudulent bidder "bott" has no bid in the log`
  expect refusal(rulings_of(bids: [("a2", "bot")]))
    == `the log has no bid for ad "bot" in auction "a2"`
  expect refusal(rulings_of(views: [("a1", "bot")]))
    == `the log has no view of ad "bot" in auction "a1"`
}

test "rulings may overlap" {
  expect refusal(rulings_of(["ann", "bot"], [("a1", "ann"), ("a1", "bot")], [("a1", "ann")]))
    == "accepted"
}

test "earlier rulings apply along with the new ones" {
  var correction = correction_for(rulings_of(views: [("a2", "ann")]), earlier: rulings_of(["bot"]))
  expect correction.add(ann_beats_bot("a1")).map(charge => charge.corrected_price) == [1]
  expect correction.add(ann_beats_bot("a2")).map(charge => charge.corrected_price) == [0]
}

test "an earlier ruling needn't match, even if it's repeated, and a new one still must" {
  earlier = rulings_of(["gone"], [("z1", "hats")], [("z2", "hats")])
  expect refusal(rulings_of(), earlier) == "accepted"
  expect refusal(earlier, earlier) == "accepted"
  expect refusal(rulings_of(["gone", "bto"]), earlier)
    == `the fraudulent bidder "bto" has no bid in the log`

  // The earlier ruling on this ad was about its bid.
  expect refusal(rulings_of(views: [("z1", "hats")]), earlier)
    == `the log has no view of ad "hats" in auction "z1"`
}
