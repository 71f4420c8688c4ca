// Works out what each placement of an auction should have cost, before budget caps.
pub module

import time
import ./auction { Amount, Auction, Bid, Placement }
import ./pricing { price_among }
import ./rulings { Rulings }

pub type Outcome =
  | unchanged
  | repriced      // An invalid bid had pushed the price up.
  | invalid_view  // The view is free.
  | invalid_bid   // The placement's own bid is invalid, so it earns no credit.

// A placement that really ran, and its corrected price.
pub type Charge {
  pub readonly auction: Text,
  pub readonly day: time.Date,
  pub readonly ad: Text,
  pub readonly advertiser: Text,
  pub readonly placement: Placement,
  pub readonly surcharge: Amount,  // How far the logged price is above the rule's, among all bids.
  pub readonly corrected_price: Amount,
  pub readonly outcome: Outcome,
}
  // A correction never raises a price.
  claim @corrected_price <= @placement.price

  // A valid placement never costs less than its minimum price.
  claim @outcome == :invalid_view or @corrected_price >= @placement.minimum_price

  claim match @outcome {
    :unchanged | :invalid_bid => @corrected_price == @placement.price
    :repriced => @corrected_price < @placement.price
    :invalid_view => @corrected_price == 0
  }

// Whether these are the charges for each auction of the log in turn, and no others.
pub spec fn are_charges_for_log(charges: [Charge], log: [Auction], rulings: Rulings) -> Bool {
  last = log.last() else return charges.is_empty()
  start = charges.size - last.bids.filter(bid => bid.placement is not none).size

  start >= 0
    and are_charges_for(charges[start..], last, rulings)
    and are_charges_for_log(charges[..start], log[..log.size - 1], rulings)
}

// Whether there's the right charge for each ad that was shown, and none for any other.
pub spec fn are_charges_for(charges: [Charge], auction: Auction, rulings: Rulings) -> Bool {
  are_charges_for_bids(charges, auction.bids, auction, rulings)
}

spec fn are_charges_for_bids(
  charges: [Charge],
  bids: [Bid],
  auction: Auction,
  rulings: Rulings,
) -> Bool {
  shown = bids.filter(bid => bid.placement is not none)

  charges.size == shown.size
    and every at, charge in charges { is_charge_for(charge, shown[at], auction, rulings) }
}

// Whether this is the right charge for `bid`, which has to be one that was shown.
pub spec fn is_charge_for(charge: Charge, bid: Bid, auction: Auction, rulings: Rulings) -> Bool {
  charge.auction == auction.id
    and charge.day == auction.day
    and charge.ad == bid.ad
    and charge.advertiser == bid.advertiser
    and bid.placement == charge.placement
    and charge.surcharge.units == max(
      charge.placement.price.units - price_among(bid, charge.placement, auction.bids).units,
      0,
    )
    and (charge.outcome == :invalid_bid) == rulings.is_invalid_bid(auction.id, bid)
    and (charge.outcome == :invalid_view)
      == (rulings.is_invalid_view(auction.id, bid) and not rulings.is_invalid_bid(auction.id, bid))
    and (charge.outcome is :invalid_bid | :invalid_view
      or has_fair_price(charge, bid, auction, rulings))
}

// The placement costs the rule's price among the valid bids plus its surcharge, and never more than
// its logged price.
pub spec fn has_fair_price(charge: Charge, bid: Bid, auction: Auction, rulings: Rulings) -> Bool {
  valid_bids = auction.bids.filter(other => not rulings.is_invalid_bid(auction.id, other))
  with_valid = price_among(bid, charge.placement, valid_bids).units
  logged = charge.placement.price.units

  charge.corrected_price.units == min(with_valid + charge.surcharge.units, logged)
}

// How far taking out the invalid bids lowers the rule's price for this placement.
pub spec fn added_by_invalid_bids(
  bid: Bid,
  placement: Placement,
  auction: Auction,
  rulings: Rulings,
) -> Int {
  valid_bids = auction.bids.filter(other => not rulings.is_invalid_bid(auction.id, other))

  price_among(bid, placement, auction.bids).units - price_among(bid, placement, valid_bids).units
}

// Returns a charge for each placement, in the order of the bids. An ad that lost isn't moved into
// the slot of an invalid one, since nobody saw it.
pub fn charges_for(auction: Auction, rulings: Rulings) -> List<Charge> {
  claim are_charges_for(result, auction, rulings)

  // Nobody is charged for an ad that wasn't shown.
  claim every charge in result {
    any bid in auction.bids {
      bid.advertiser == charge.advertiser and bid.placement == charge.placement
    }
  }

  // Unless its view is invalid, a price never falls by more than the invalid bids had added to it.
  claim every charge in result {
    any bid in auction.bids {
      bid.ad == charge.ad
        and bid.placement == charge.placement
        and (charge.outcome == :invalid_view
          or charge.placement.price.units - charge.corrected_price.units
            <= added_by_invalid_bids(bid, charge.placement, auction, rulings))
    }
  }

  // A fraudulent bidder pays what it was charged.
  claim every charge in result {
    if rulings.fraudulent_bidders.has(charge.advertiser) {
      charge.corrected_price == charge.placement.price
    }
  }

  // An auction that no ruling touches keeps its prices.
  claim if every bid in auction.bids {
    not rulings.is_invalid_bid(auction.id, bid) and not rulings.is_invalid_view(auction.id, bid)
  } {
    every charge in result { charge.corrected_price == charge.placement.price }
  }

  valid_bids = auction.bids.filter(bid => not rulings.is_invalid_bid(auction.id, bid))

  // With nothing taken out, both of a placement's prices come from the same bids.
  prove if every bid in auction.bids { not rulings.is_invalid_bid(auction.id, bid) } {
    valid_bids == auction.bids
  }

  var charges = List<Charge>()
  for at, bid in auction.bids {
    // A project that adds this library doesn't get proofs/found, so it needs this spelled out.
    invariant are_charges_for_bids(charges, auction.bids[..at], auction, rulings)

    placement = bid.placement else continue
    surcharge = surcharge_on(bid, placement, auction.bids)
    (outcome, corrected_price): (Outcome, Amount) = if rulings.is_invalid_bid(auction.id, bid) {
      (:invalid_bid, placement.price)
    } else if rulings.is_invalid_view(auction.id, bid) {
      (:invalid_view, 0)
    } else {
      // No ruling caused the surcharge, so it isn't refunded.
      price = min(price_among(bid, placement, valid_bids) + surcharge, placement.price)
      (if price < placement.price { :repriced } else { :unchanged }, price)
    }

    charges.push(Charge {
      auction: auction.id,
      day: auction.day,
      ad: bid.ad,
      advertiser: bid.advertiser,
      placement,
      surcharge,
      corrected_price,
      outcome,
    })
  }

  charges
}

// How far the logged price is above the rule's, as it may be through a fee or another way of
// rounding. A discount counts as 0.
fn surcharge_on(bid: Bid, placement: Placement, all_bids: [Bid]) -> Amount {
  require bid.placement == placement

  max(placement.price - price_among(bid, placement, all_bids), 0)
}
