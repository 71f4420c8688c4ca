import ./samples { auction_of, lost, rulings_of, won }

fn corrected(bids: [Bid], rulings: Rulings) -> Text {
  charges_for(auction_of("a1", bids), rulings)
    .map(
      charge => "{charge.ad} {charge.corrected_price.text().without_trailing_zeros()} {charge.outcome.name}"
    )
    .join(", ")
}

fn feed() -> List<Bid> {
  [won("ann", 9, 1, 7), won("bob", 7, 2, 5), lost("cy", 5), lost("di", 2)]
}

test "with no rulings, nothing changes" {
  expect corrected(feed(), rulings_of()) == "ann 7 unchanged, bob 5 unchanged"
  expect corrected([], rulings_of()) == ""
}

test "a fraudulent bidder that lost had pushed up the price above it" {
  expect corrected(feed(), rulings_of(bidders: ["cy"])) == "ann 7 unchanged, bob 2 repriced"
  expect corrected(feed(), rulings_of(bidders: ["di"])) == "ann 7 unchanged, bob 5 unchanged"
}

test "a fraudulent winner still pays, and no loser takes its slot" {
  expect corrected(feed(), rulings_of(bidders: ["bob"])) == "ann 5 repriced, bob 5 invalid_bid"
  expect corrected(feed(), rulings_of(bidders: ["ann"], views: [("a1", "ann")]))
    == "ann 7 invalid_bid, bob 5 unchanged"
}

test "with every rival gone, a placement costs its minimum price" {
  expect corrected(feed(), rulings_of(bidders: ["bob", "cy", "di"]))
    == "ann 1 repriced, bob 5 invalid_bid"
}

test "one bid is invalid only in its own auction" {
  expect corrected(feed(), rulings_of(bids: [("a1", "cy")])) == "ann 7 unchanged, bob 2 repriced"
  expect corrected(feed(), rulings_of(bids: [("a2", "cy")])) == "ann 7 unchanged, bob 5 unchanged"
}

test "an invalid view is free, and its bid still sets the price above it" {
  expect corrected(feed(), rulings_of(views: [("a1", "bob")]))
    == "ann 7 unchanged, bob 0 invalid_view"
}

test "a discounted price is never raised" {
  bids = [won("ann", 9, 1, 3), lost("cy", 7), lost("di", 5)]
  expect corrected(bids, rulings_of(bidders: ["cy"])) == "ann 3 unchanged"
}

test "a price above the rule's earns back only what an invalid bid added" {
  bids = [won("ann", 9, 1, 7.01), lost("cy", 7), lost("di", 5)]
  expect corrected(bids, rulings_of(bidders: ["di"])) == "ann 7.01 unchanged"
  expect corrected(bids, rulings_of(bidders: ["cy"])) == "ann 5.01 repriced"
}

test "a later ruling against a bid takes back its view's refund" {
  views: List<(Text, Text)> = [("a1", "ann")]
  expect corrected(feed(), rulings_of(views: views)) == "ann 0 invalid_view, bob 5 unchanged"
  expect corrected(feed(), rulings_of(bids: views, views: views))
    == "ann 7 invalid_bid, bob 5 unchanged"
}

test "a fraudulent bid that added 0.01 earns 0.01, however large the surcharge is" {
  ann = won("ann", 9, 1, 9, minimum_price: 0.5)
  rulings = rulings_of(bidders: ["bot"])
  expect corrected([ann, lost("bot", 2.01), lost("cy", 2)], rulings) == "ann 8.99 repriced"
  expect corrected([ann, lost("bot", 2), lost("cy", 2)], rulings) == "ann 9 unchanged"
}

test "a surcharge is kept as an amount, and a price below the rule's has none to keep" {
  (logged, expected): (Amount, Text) =
    each((4.01, "ann 1.51 repriced"), (3, "ann 1.5 repriced"), (1, "ann 1 unchanged"))
  ann = won("ann", 5, 1, logged, quality: 2, minimum_price: 0.5)
  expect corrected([ann, lost("bot", 8), lost("bob", 3)], rulings_of(bidders: ["bot"])) == expected
}

test "a surcharge stays on top of the minimum price, and is free with an invalid view" {
  bids = [won("ann", 5, 1, 4.25, minimum_price: 0.5), lost("bot", 4)]
  expect corrected(bids, rulings_of(bidders: ["bot"])) == "ann 0.75 repriced"
  expect corrected(bids, rulings_of(bidders: ["bot"], views: [("a1", "ann")]))
    == "ann 0 invalid_view"
}

test "what the advertiser's own bid added to a logged price is kept as a surcharge" {
  boots = Bid { ..won("ann", 9, 1, 8, minimum_price: 0.5), ad: "boots" }
  hats = Bid { ..won("ann", 8, 2, 7, minimum_price: 0.5), ad: "hats" }
  expect corrected([boots, hats, lost("bot", 7), lost("cy", 2)], rulings_of(bidders: ["bot"]))
    == "boots 3 repriced, hats 2 repriced"
}

test "a fraudulent bid below a slot's minimum earns that slot no credit, even if it ran next" {
  bids = [won("ann", 5, 1, 4.5), won("bot", 0.9, 2, 0.5, quality: 5, minimum_price: 0.5)]
  expect corrected(bids, rulings_of(bidders: ["bot"])) == "ann 4.5 unchanged, bot 0.5 invalid_bid"
}

test "each charge gives its surcharge, whatever its outcome" {
  ann: List<(Text, Text)> = [("a1", "ann")]
  (rulings, outcome): (Rulings, Outcome) = each(
    (rulings_of(), :unchanged),
    (rulings_of(bidders: ["bot"]), :repriced),
    (rulings_of(bidders: ["bot"], views: ann), :invalid_view),
    (rulings_of(bidders: ["bot"], bids: ann), :invalid_bid),
  )
  (logged, surcharge): (Amount, Amount) = each((4.25, 0.25), (4, 0), (3, 0))
  bids = [won("ann", 5, 1, logged, minimum_price: 0.5), lost("bot", 4)]
  charge = charges_for(auction_of("a1", bids), rulings)[0]
  expect (charge.outcome, charge.surcharge) == (outcome, surcharge)
}
