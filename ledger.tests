import ./charges { charges_for }
import ./samples { auction_of, january, lost, rulings_of, won }

// Each of Ann's views was charged 4 and should have cost 1, and the one in a3 is invalid.
fn three_views() -> Ledger {
  rulings = rulings_of(bidders: ["bot"], views: [("a3", "ann")])
  var ledger = Ledger {}
  for (id, day) in [("a1", 4), ("a2", 5), ("a3", 4)] {
    auction = auction_of(id, [won("ann", 9, 1, 4), lost("bot", 4)], day)
    for charge in charges_for(auction, rulings) { ledger.record(charge) }
  }

  ledger
}

test "each day is capped by itself, and the statement adds them up" {
  statements = three_views().statements(Map.of_pairs([("ann", Budget { daily: 6 })]))
  expect statements.keys() == ["ann"]

  ann = statements["ann"]
  expect ann.days[january(4)]
    is Bill { billed: 6, invalid_views: 2, inflated_prices: 3, corrected: 1 }
  expect ann.days[january(5)]
    is Bill { billed: 4, invalid_views: 0, inflated_prices: 3, corrected: 1 }
  expect ann.total is Bill { billed: 10, invalid_views: 2, inflated_prices: 6, corrected: 2 }
}

test "a day with placements needs a budget" {
  expect three_views().statements(Map()) fails NoBudget { advertiser: "ann", .. }

  one_day = Budget { by_day: Map.of_pairs([(january(4), 6)]) }
  expect three_views().statements(Map.of_pairs([("ann", one_day)])) fails NoBudget {
    day: time.Date { day: 5, .. },
    ..,
  }
}

fn charge_of(price: Amount, advertiser: Str = "ann") -> Charge {
  charges_for(
    auction_of("a1", [won(advertiser, price, 1, price, minimum_price: 0)]),
    rulings_of(),
  )[0]
}

test "a charge that would overflow the totals is refused, and changes nothing" {
  var ledger = Ledger()
  ledger.record(charge_of(5_000_000_000_000))
  expect ledger.record(charge_of(5_000_000_000_000)) fails TotalTooLarge {}

  statements = ledger.statements(Map.of_pairs([("ann", Budget { daily: largest_amount })]))
  expect statements["ann"].total.billed == 5_000_000_000_000
}

test "several charges are recorded together or not at all" {
  var ledger = Ledger()
  ledger.record(charge_of(largest_amount - 3))
  expect ledger.record_all([charge_of(1, "bob"), charge_of(2.000001)]) fails TotalTooLarge {}

  ledger.record_all([charge_of(1), charge_of(2)])
  statements = ledger.statements(Map.of_pairs([("ann", Budget { daily: largest_amount })]))
  expect statements.keys() == ["ann"]
  expect statements["ann"].total.billed == largest_amount
}
