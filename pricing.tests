import ./auction { Quality }
import ./samples { lost, won }

fn prices(bids: [Bid]) -> List<Amount> {
  bids.filter_map(bid => price_among(bid, try bid.placement, bids))
}

test "each placement pays the next best bid, in whatever order the bids are listed" {
  expect prices([lost("cy", 2), won("ann", 9, 1, 5), lost("di", 3), won("bob", 5, 2, 3)]) == [5, 3]
}

test "a better ad pays less to beat the same bid" {
  expect prices([won("ann", 4, 1, 1.5, quality: 2), lost("bob", 6, quality: 0.5)]) == [1.5]
}

test "a price is rounded up to a millionth" {
  expect prices([won("ann", 4, 1, 4, quality: 3), lost("bob", 10)]) == [3.333334]
}

test "an ad pays the minimum price if nothing pushes it higher" {
  expect prices([won("ann", 4, 1, 1)]) == [1]
  expect prices([won("ann", 4, 1, 1), lost("bob", 2, quality: 0.1)]) == [1]
}

test "a tie costs the earlier slot its whole bid, and not the later one" {
  expect prices([won("bob", 5, 2, 2), won("ann", 5, 1, 5), lost("cy", 2)]) == [2, 5]
  expect prices([lost("bob", 5), won("ann", 5, 1, 5)]) == [5]
}

test "an advertiser's own bid, a bid below the minimum and a better bid set no price" {
  for other in [lost("ann", 4), lost("bob", 0.9, quality: 5), lost("bob", 6)] {
    expect prices([won("ann", 5, 1, 2), other, lost("cy", 2)]) == [2]
  }
}

test "the largest bids and weights don't overflow" {
  most: Amount = 9_223_372_036_854.775807
  best: Quality = 9_223_372_036_854.775807
  expect prices([won("ann", most, 1, most, quality: best), lost("bob", most, best)]) == [most]
}
