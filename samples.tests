// Short ways for tests to write auctions and rulings.
import time
import ./auction { Amount, Auction, Bid, Placement, Quality, Slot }
import ./rulings { AdInAuction, Rulings }

// A bid that wasn't shown. Its ad has the advertiser's name.
pub fn lost(advertiser: Str, amount: Amount, quality: Quality = 1) -> Bid {
  Bid { ad: advertiser, advertiser, amount, quality }
}

pub fn won(
  advertiser: Str,
  amount: Amount,
  slot: Slot,
  price: Amount,
  quality: Quality = 1,
  minimum_price: Amount = 1,
) -> Bid {
  Bid { ..lost(advertiser, amount, quality), placement: Placement { slot, minimum_price, price } }
}

// This is `won`, with a minimum price of 0.50.
pub fn shown(
  advertiser: Str,
  amount: Amount,
  slot: Slot,
  price: Amount,
  quality: Quality = 1,
) -> Bid {
  won(advertiser, amount, slot, price, quality, minimum_price: 0.5)
}

pub fn january(day: Int) -> time.Date { time.Date.of(2027, 1, day) else panic("that's a date") }

pub fn auction_of(id: Str, bids: [Bid], day: Int = 4) -> Auction {
  Auction { id, day: january(day), bids }
}

// Each pair is an auction and an ad.
pub fn rulings_of(
  bidders: [Text] = [],
  bids: [(Text, Text)] = [],
  views: [(Text, Text)] = [],
) -> Rulings {
  Rulings {
    fraudulent_bidders: Set.of(bidders),
    invalid_bids: Set.of(bids.map(((auction, ad)) => AdInAuction { auction, ad })),
    invalid_views: Set.of(views.map(((auction, ad)) => AdInAuction { auction, ad })),
  }
}

// An auction in which only Ann's ad is shown.
pub fn ann_wins(id: Str, price: Amount, losers: [Bid], day: Int = 4) -> Auction {
  boots = Bid { ..won("ann", 5, 1, price, minimum_price: 0.5), ad: "boots" }
  auction_of(id, [boots] + losers, day)
}

// Ann is charged 3, and bot doesn't bid.
pub fn honest(id: Str, day: Int) -> Auction { ann_wins(id, 3, [lost("bob", 3)], day) }

// Ann is charged 4, and her credit is 1.007 if bot is fraudulent.
pub fn inflated(id: Str, day: Int) -> Auction {
  ann_wins(id, 4, [lost("bot", 4), lost("cy", 2.993)], day)
}

pub fn a1() -> Auction { ann_wins("a1", 4, [lost("bot", 4), lost("cy", 2)]) }
pub fn a2() -> Auction { honest("a2", 4) }
pub fn b1() -> Auction { ann_wins("b1", 2, [lost("bob", 2)], day: 5) }

// This is b1 at a price that isn't whole cents.
pub fn odd_b1() -> Auction { ann_wins("b1", 2.006, [lost("bob", 2.006)], day: 5) }
