// Short ways for tests to write bids.
import ./auction { Amount, Bid, Placement, Quality, Slot }

// A bid that wasn't shown. Its ad has the advertiser's name.
pub fn lost(advertiser: Str, amount: Amount, quality: Quality = 1) -> Bid {
  Bid { ad: advertiser, advertiser, amount, quality }
}

pub fn won(
  advertiser: Str,
  amount: Amount,
  slot: Slot,
  price: Amount,
  quality: Quality = 1,
  minimum_price: Amount = 1,
) -> Bid {
  Bid { ..lost(advertiser, amount, quality), placement: Placement { slot, minimum_price, price } }
}
