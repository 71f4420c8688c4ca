// The bidders, bids and views that are now ruled invalid.
pub module

import json { Json }
import ./auction { Bid }

// Names one bid, or the view that it won.
pub data AdInAuction { auction: Text, ad: Text }

pub data Rulings {
  fraudulent_bidders: Set<Text> = Set(),  // Every bid of these advertisers is invalid.
  invalid_bids: Set<AdInAuction> = Set(),
  invalid_views: Set<AdInAuction> = Set(),
}

pub Rulings is Json

pub fn Rulings.is_invalid_bid(self, auction: Text, bid: Bid) -> Bool {
  claim result
    == (@fraudulent_bidders.has(bid.advertiser)
      or @invalid_bids.has(AdInAuction { auction, ad: bid.ad }))

  @fraudulent_bidders.has(bid.advertiser) or @invalid_bids.has(AdInAuction { auction, ad: bid.ad })
}

pub fn Rulings.is_invalid_view(self, auction: Text, bid: Bid) -> Bool {
  claim result == @invalid_views.has(AdInAuction { auction, ad: bid.ad })

  @invalid_views.has(AdInAuction { auction, ad: bid.ad })
}
