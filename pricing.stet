// The auction's price rule: an ad pays just enough to beat the next best bid.
pub module

import ./auction { Amount, Bid, Money, Placement }

// The bids that the placement had to beat. Only claims use this, so that they don't share the
// code's test.
pub spec fn is_rival(other: Bid, bid: Bid, placement: Placement) -> Bool {
  theirs = other.amount.units * other.quality.units
  ours = bid.amount.units * bid.quality.units
  is_above = other.placement is some(shown) and shown.slot <= placement.slot

  other.advertiser != bid.advertiser
    and other.amount >= placement.minimum_price
    and (theirs < ours or (theirs == ours and not is_above))
}

// Whether paying `units` millionths would reach the minimum price and beat every rival.
pub spec fn is_enough(units: Int, bid: Bid, placement: Placement, bids: [Bid]) -> Bool {
  units >= placement.minimum_price.units and every other in bids {
    if is_rival(other, bid, placement) {
      units * bid.quality.units >= other.amount.units * other.quality.units
    }
  }
}

// Returns the least that `bid` has to pay for its placement in an auction among `bids`.
pub fn price_among(bid: Bid, placement: Placement, bids: [Bid]) -> Amount {
  require placement.minimum_price <= bid.amount

  claim is_enough(result.units, bid, placement, bids)
  claim not is_enough(result.units - 1, bid, placement, bids)
  claim placement.minimum_price <= result <= bid.amount

  var price = placement.minimum_price
  for other in bids {
    if has_to_beat(bid, placement, other) { price = max(price, price_to_beat(bid, other)) }
  }

  price
}

// Bids are ranked by their amount times their quality weight.
fn score(bid: Bid) -> i128 { i128(bid.amount.units) * bid.quality.units }

fn has_to_beat(bid: Bid, placement: Placement, other: Bid) -> Bool {
  if other.advertiser == bid.advertiser or other.amount < placement.minimum_price { return false }
  if score(other) != score(bid) { return score(other) < score(bid) }

  their_slot = other.placement?.slot else return true
  their_slot > placement.slot
}

// This rounds up, since a price that was rounded down would lose to `other`.
fn price_to_beat(bid: Bid, other: Bid) -> Amount {
  require score(other) <= score(bid)

  quality = i128(bid.quality.units)
  Money.units(Int((score(other) + quality - 1) / quality))
}
