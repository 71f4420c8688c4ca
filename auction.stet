// What an auction log records. These types refuse a log that contradicts itself, so the rest of the
// library can rely on it.
pub module

import json { Json }
import time

// One view often costs less than a cent, so money is counted in millionths.
pub type Money = Decimal(6)
pub type Amount = Money where it >= 0, "can't be negative"

pub const largest_amount: Amount = 9_223_372_036_854.775807

pub type Weight = Decimal(6)
pub type Quality = Weight where it > 0, "must be above 0"

// A position in the feed, counted from the top.
pub type Slot = Int where it >= 1, "must be 1 or more"

// One view of an ad. `price` is what it was charged at the time, before any budget cap.
pub data Placement { slot: Slot, minimum_price: Amount, price: Amount }
  where price >= minimum_price, "the price is below the minimum price"

// A bid has a placement only if its ad was really shown.
pub data Bid {
  ad: Text,
  advertiser: Text,
  amount: Amount,
  quality: Quality,
  placement: Placement? = none,
} where placement is not some(shown) or shown.price <= amount, "the price is above the bid"

// `day` is the billing day whose budgets the auction's placements count against.
pub data Auction { id: Text, day: time.Date, bids: List<Bid> }
  where has_distinct_ads(bids), "an ad bids twice",
    has_distinct_slots(bids), "two ads are in the same slot"

pub Auction is Json

// A ruling names a bid by its ad alone, so two advertisers can't share one either.
fn has_distinct_ads(bids: [Bid]) -> Bool {
  claim result == every at, bid in bids {
    every other in bids[..at] { other.ad != bid.ad }
  }

  Set.of(bids.map(bid => bid.ad)).size == bids.size
}

fn has_distinct_slots(bids: [Bid]) -> Bool {
  claim result == every at, bid in bids {
    every other in bids[..at] {
      bid.placement is none or other.placement?.slot != bid.placement?.slot
    }
  }

  slots = bids.filter_map(bid => bid.placement?.slot)
  Set.of(slots).size == slots.size
}
