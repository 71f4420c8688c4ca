// Reprices past auctions after bids or views are ruled invalid, and works out each advertiser's
// credit. This is the library's entry point, and it uses no ports.
//
//     var correction = Correction.new(budgets, rulings)
//     for auction in log { _ = correction.add(auction) }
//     for advertiser, statement in correction.statements() {
//       refund(advertiser, statement.total.credit())
//     }
pub module

must not panic

import time
import ./auction { Auction, largest_amount }
import ./billing { Budget, TotalTooLarge }
import ./charges { Charge, are_charges_for, are_charges_for_log, charges_for, is_charge_for }
import ./ledger { Ledger, Statement, are_statements_for, charges_of, has_budget, logged_cost }
import ./log_facts {
  had_invalid_view, has_auction, has_placement, has_ruled_auction, is_unmatched, logged_prices,
  met_invalid_bid,
}
import ./rulings { Ruling, Rulings }

part proofs/repricing

// Takes a log one auction at a time, in any order. It keeps their ids and totals, but not their
// bids.
pub type Correction {
  pub readonly budgets: Map<Text, Budget>,
  pub readonly rulings: Rulings,  // All that apply, whether they're new or earlier.
  pub readonly new_rulings: ProofOnly<Rulings>,
  pub readonly ledger: Ledger,
  pub readonly auction_ids: Set<Text> = Set(),
  unmatched: Rulings,  // The new rulings that no auction has matched yet.
  pub readonly log: ProofOnly<List<Auction>> = proof_only([]),  // All that were accepted.
}
  // The ledger holds what the rulings make of the log, and nothing else.
  claim are_charges_for_log(@ledger.charges, @log, @rulings)

  claim logged_cost(@ledger.charges) == @log.sum(logged_prices)

  // No auction is counted twice.
  claim every at, auction in @log { not has_auction(@log[..at], auction.id) }
  claim every id: Text { @auction_ids.has(id) == has_auction(@log, id) }

  claim every ruling: Ruling {
    @unmatched.has(ruling) == is_unmatched(ruling, @new_rulings, @log)
  }

pub type BadLog = repeated_auction(Text) | total_too_large

BadLog is Shown {
  fn text(self) -> Text {
    match self {
      :repeated_auction(id) => "auction \"{id}\" is in the log twice"
      :total_too_large => "{TotalTooLarge {}}"
    }
  }
}

// `budgets` is keyed by advertiser. The `earlier` rulings apply too, but they were made on other
// logs, so they needn't match this one, even if `rulings` repeats them.
pub fn Correction.new(
  take budgets: Map<Text, Budget>,
  take rulings: Rulings,
  earlier: Rulings = Rulings {},
) -> Correction {
  claim identical(result.budgets, old budgets)
  claim every ruling: Ruling {
    result.rulings.has(ruling) == ((old rulings).has(ruling) or earlier.has(ruling))
      and result.new_rulings.has(ruling) == ((old rulings).has(ruling) and not earlier.has(ruling))
  }

  claim result.ledger.charges.is_empty() and result.auction_ids.is_empty() and result.log.is_empty()

  unmatched = rulings.without(earlier)
  rulings.add_all(earlier)
  Correction { budgets, rulings, new_rulings: proof_only(unmatched), ledger: Ledger(), unmatched }
}

// Corrects an auction's placements, and returns their charges before budget caps.
pub fn Correction.add(edit self, auction: Auction) -> List<Charge> fails BadLog {
  claim identical(@budgets, old @budgets) and identical(@rulings, old @rulings)
  claim identical(@new_rulings, old @new_rulings)
  claim if succeeds {
    are_charges_for(result, auction, @rulings)
      and @ledger.charges == old @ledger.charges + result
      and @log == old @log + [auction]
  }

  // An auction is refused only if it's a repeat, or its prices don't fit in the total.
  spec is_repeat = has_auction(old @log, auction.id)
  spec total = (old @log).sum(logged_prices) + logged_prices(auction)
  claim if is_repeat {
    fails :repeated_auction(id) and id == auction.id
  } else if total > largest_amount.units {
    fails :total_too_large
  } else {
    succeeds
  }

  // One that's refused changes nothing.
  claim if fails { identical(self, old self) }

  if @auction_ids.has(auction.id) { fail :repeated_auction(auction.id) }
  charges = charges_for(auction, @rulings)
  @ledger.record_all(charges) catch _ { fail :total_too_large }
  @auction_ids.add(auction.id)
  @log = proof_only(@log + [auction])
  @unmatched.remove_matches(auction)
  charges
}

// Returns a statement for each advertiser that had a placement. Call it once the whole log is in,
// since a cap applies to all of a day's spending.
pub fn Correction.statements(self) -> Map<Text, Statement> fails UnmatchedRuling | ledger.NoBudget {
  claim if succeeds { are_statements_for(result, @ledger.charges, @budgets) }

  // It fails only for a new ruling that matches nothing or a budget that's missing, and names one.
  claim succeeds
    == ((every ruling: Ruling { not is_unmatched(ruling, @new_rulings, @log) })
      and every advertiser: Text, day: time.Date {
        if has_placement(@log, advertiser, day) { has_budget(@budgets, advertiser, day) }
      })

  claim if fails UnmatchedRuling { ruling } { is_unmatched(ruling, @new_rulings, @log) }
  claim if fails ledger.NoBudget { advertiser, day } {
    has_placement(@log, advertiser, day) and not has_budget(@budgets, advertiser, day)
  }

  // There's a bill for each day on which an advertiser had an ad shown, and for no other.
  claim if succeeds {
    every advertiser: Text, day: time.Date {
      (result.get(advertiser) is some(statement) and statement.days.has(day))
        == has_placement(@log, advertiser, day)
    }
  }

  // Each part of a credit has a ruling of its kind behind it, on that day.
  claim if succeeds {
    every advertiser, statement in result {
      every day, bill in statement.days {
        (bill.invalid_views == 0 or had_invalid_view(@log, @rulings, advertiser, day))
          and (bill.inflated_prices == 0 or met_invalid_bid(@log, @rulings, advertiser, day))
      }
    }
  }

  // A fraudulent bidder gets no credit.
  claim if succeeds {
    every advertiser, statement in result {
      if @rulings.fraudulent_bidders.has(advertiser) {
        statement.total.corrected == statement.total.billed
      }
    }
  }

  prove every advertiser: Text, day: time.Date {
    charges_of(@ledger.charges, advertiser, day).is_empty()
      == not has_placement(@log, advertiser, day)
  } by {
    charges_follow_placements(@ledger.charges, @log, @rulings, advertiser, day)
  }

  // A misspelled name would otherwise cost honest advertisers their refunds, with no sign of it.
  if @unmatched.first() is some(ruling) { fail UnmatchedRuling { ruling } }
  statements = @ledger.statements(@budgets)
  proof credits_have_causes(statements, @ledger.charges, @log, @rulings, @budgets)
  statements
}

pub data UnmatchedRuling { ruling: Ruling }

UnmatchedRuling is Shown {
  fn text(self) -> Text {
    match @ruling {
      :bidder(name) => "the fraudulent bidder \"{name}\" has no bid in the log"
      :bid(bid) => "the log has no bid for ad \"{bid.ad}\" in auction \"{bid.auction}\""
      :view(view) => "the log has no view of ad \"{view.ad}\" in auction \"{view.auction}\""
    }
  }
}
