// What a log and its rulings say, in the terms that a correction's claims use. None of this is
// built, and none of it looks at a charge or a bill.
pub module

import time
import ./auction { Auction, Bid }
import ./rulings { Ruling, Rulings }

// Whether this is one of the rulings, and names nothing that's in the log.
pub spec fn is_unmatched(ruling: Ruling, rulings: Rulings, log: [Auction]) -> Bool {
  rulings.has(ruling) and every auction in log { not ruling.matches(auction) }
}

// Whether the advertiser had an ad shown on that day.
pub spec fn has_placement(log: [Auction], advertiser: Text, day: time.Date) -> Bool {
  any auction in log {
    auction.day == day
      and any bid in auction.bids { bid.advertiser == advertiser and bid.placement is not none }
  }
}

pub spec fn has_any_placement(log: [Auction], advertiser: Text) -> Bool {
  any auction in log { has_placement(log, advertiser, auction.day) }
}

pub spec fn has_auction(log: [Auction], id: Text) -> Bool {
  any auction in log { auction.id == id }
}

pub spec fn has_auction_on(log: [Auction], id: Text, day: time.Date) -> Bool {
  any auction in log { auction.id == id and auction.day == day }
}

// Whether the log has this auction on that day, with an invalid bid or view.
pub spec fn has_ruled_auction(log: [Auction], rulings: Rulings, id: Text, day: time.Date) -> Bool {
  any auction in log {
    auction.id == id and auction.day == day and rulings.has_match_in(auction)
  }
}

pub spec fn has_day(log: [Auction], day: time.Date) -> Bool {
  any auction in log { auction.day == day }
}

// What an auction's placements were charged at the time.
pub spec fn logged_prices(auction: Auction) -> Int {
  auction.bids.sum(bid => if bid.placement is some(shown) { shown.price.units } else { 0 })
}

// Whether a view that one of the advertiser's valid bids won on that day is ruled invalid.
pub spec fn had_invalid_view(
  log: [Auction],
  rulings: Rulings,
  advertiser: Text,
  day: time.Date,
) -> Bool {
  any auction in log {
    auction.day == day and any bid in auction.bids {
      is_valid_win(bid, advertiser, auction, rulings) and rulings.is_invalid_view(auction.id, bid)
    }
  }
}

// Whether the advertiser won a valid view on that day, in an auction where someone else's bid is
// ruled invalid.
pub spec fn met_invalid_bid(
  log: [Auction],
  rulings: Rulings,
  advertiser: Text,
  day: time.Date,
) -> Bool {
  any auction in log {
    auction.day == day
      and (any bid in auction.bids {
        is_valid_win(bid, advertiser, auction, rulings)
          and not rulings.is_invalid_view(auction.id, bid)
      })
      and any other in auction.bids {
        other.advertiser != advertiser and rulings.is_invalid_bid(auction.id, other)
      }
  }
}

spec fn is_valid_win(bid: Bid, advertiser: Text, auction: Auction, rulings: Rulings) -> Bool {
  bid.advertiser == advertiser
    and bid.placement is not none
    and not rulings.is_invalid_bid(auction.id, bid)
}
