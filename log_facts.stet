// What a log and its rulings say, in the terms that a correction's claims use. None of this is
// built, and none of it looks at a charge or a bill.
pub module

import time
import ./auction { Auction }
import ./rulings { Ruling, Rulings }

// Whether this is one of the rulings, and names nothing that's in the log.
pub spec fn is_unmatched(ruling: Ruling, rulings: Rulings, log: [Auction]) -> Bool {
  rulings.has(ruling) and every auction in log { not ruling.matches(auction) }
}

// Whether the advertiser had an ad shown on that day.
pub spec fn has_placement(log: [Auction], advertiser: Text, day: time.Date) -> Bool {
  any auction in log {
    auction.day == day
      and any bid in auction.bids { bid.advertiser == advertiser and bid.placement is not none }
  }
}

pub spec fn has_auction(log: [Auction], id: Text) -> Bool {
  any auction in log { auction.id == id }
}

// What an auction's placements were charged at the time.
pub spec fn logged_prices(auction: Auction) -> Int {
  auction.bids.sum(bid => if bid.placement is some(shown) { shown.price.units } else { 0 })
}
