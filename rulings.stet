// The bidders, bids and views that are now ruled invalid.
pub module

import json { Json }
import ./auction { Auction, Bid }

// Names one bid, or the view that it won.
pub data AdInAuction { auction: Text, ad: Text }

pub data Rulings {
  fraudulent_bidders: Set<Text> = Set(),  // Every bid of these advertisers is invalid.
  invalid_bids: Set<AdInAuction> = Set(),
  invalid_views: Set<AdInAuction> = Set(),
}

pub Rulings is Json

pub fn Rulings.is_invalid_bid(self, auction: Text, bid: Bid) -> Bool {
  claim result
    == (@fraudulent_bidders.has(bid.advertiser)
      or @invalid_bids.has(AdInAuction { auction, ad: bid.ad }))

  @fraudulent_bidders.has(bid.advertiser) or @invalid_bids.has(AdInAuction { auction, ad: bid.ad })
}

pub fn Rulings.is_invalid_view(self, auction: Text, bid: Bid) -> Bool {
  claim result == @invalid_views.has(AdInAuction { auction, ad: bid.ad })

  @invalid_views.has(AdInAuction { auction, ad: bid.ad })
}

pub type Ruling = bidder(Text) | bid(AdInAuction) | view(AdInAuction)

pub spec fn Rulings.has(self, ruling: Ruling) -> Bool {
  match ruling {
    :bidder(name) => @fraudulent_bidders.has(name)
    :bid(bid) => @invalid_bids.has(bid)
    :view(view) => @invalid_views.has(view)
  }
}

// Whether the auction has the bidder, the bid or the view that the ruling names.
pub spec fn Ruling.matches(self, auction: Auction) -> Bool {
  any bid in auction.bids {
    match self {
      :bidder(name) => bid.advertiser == name
      :bid(named) => named.auction == auction.id and named.ad == bid.ad
      :view(named) =>
        named.auction == auction.id and named.ad == bid.ad and bid.placement is not none
    }
  }
}

// Whether the auction has an invalid bid or view. An ad that wasn't shown has no view.
pub fn Rulings.has_match_in(self, auction: Auction) -> Bool {
  claim result == any ruling: Ruling { @has(ruling) and ruling.matches(auction) }

  prove every bid in auction.bids {
    named = AdInAuction { auction: auction.id, ad: bid.ad }
    @has(:bidder(bid.advertiser)) == @fraudulent_bidders.has(bid.advertiser)
      and @has(:bid(named)) == @invalid_bids.has(named)
      and @has(:view(named)) == @invalid_views.has(named)
      and Ruling.bidder(bid.advertiser).matches(auction)
      and Ruling.bid(named).matches(auction)
      and (bid.placement is none or Ruling.view(named).matches(auction))
  }

  auction.bids.any(bid => {
    @is_invalid_bid(auction.id, bid)
      or (bid.placement is not none and @is_invalid_view(auction.id, bid))
  })
}

// Returns one of the rulings, or none if there aren't any.
pub fn Rulings.first(self) -> Ruling? {
  claim match result {
    some(ruling) => @has(ruling)
    none => every ruling: Ruling { not @has(ruling) }
  }

  for name in @fraudulent_bidders { return :bidder(name) }
  for bid in @invalid_bids { return :bid(bid) }
  for view in @invalid_views { return :view(view) }
  none
}

// Removes the rulings that name a bidder, a bid or a view of this auction.
pub fn Rulings.remove_matches(edit self, auction: Auction) {
  claim every ruling: Ruling {
    @has(ruling) == ((old self).has(ruling) and not ruling.matches(auction))
  }

  for bid in auction.bids {
    ad = AdInAuction { auction: auction.id, ad: bid.ad }
    _ = @fraudulent_bidders.swap_remove(bid.advertiser)
    _ = @invalid_bids.swap_remove(ad)
    if bid.placement is not none { _ = @invalid_views.swap_remove(ad) }
  }
}

pub fn Rulings.add_all(edit self, others: Rulings) {
  claim every ruling: Ruling {
    @has(ruling) == ((old self).has(ruling) or others.has(ruling))
  }

  @fraudulent_bidders.add_all(others.fraudulent_bidders)
  @invalid_bids.add_all(others.invalid_bids)
  @invalid_views.add_all(others.invalid_views)
}

pub fn Rulings.without(self, others: Rulings) -> Rulings {
  claim every ruling: Ruling {
    result.has(ruling) == (@has(ruling) and not others.has(ruling))
  }

  Rulings {
    fraudulent_bidders: @fraudulent_bidders.difference(others.fraudulent_bidders),
    invalid_bids: @invalid_bids.difference(others.invalid_bids),
    invalid_views: @invalid_views.difference(others.invalid_views),
  }
}

// The same rulings, with bidders by name, and bids and views by auction and then by ad.
pub fn Rulings.sorted(self) -> Rulings {
  Rulings {
    fraudulent_bidders: Set.of(@fraudulent_bidders.keys().sorted()),
    invalid_bids: sorted_ads(@invalid_bids),
    invalid_views: sorted_ads(@invalid_views),
  }
}

fn sorted_ads(ads: Set<AdInAuction>) -> Set<AdInAuction> {
  Set.of(ads.keys().sorted_by(named => (named.auction[..], named.ad[..])))
}
