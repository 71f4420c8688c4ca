// Lemmas that carry facts about each auction's charges over to the whole log.
part of repricing

pub proof fn charges_follow_placements(
  charges: [Charge],
  log: [Auction],
  rulings: Rulings,
  advertiser: Text,
  day: time.Date,
) {
  require are_charges_for_log(charges, log, rulings)

  claim charges_of(charges, advertiser, day).is_empty() == not has_placement(log, advertiser, day)

  last = log.last() else return
  shown = last.bids.filter(bid => bid.placement is not none)
  start = charges.size - shown.size
  charges_follow_placements(charges[..start], log[..log.size - 1], rulings, advertiser, day)
  prove every at, bid in shown {
    charges[start..][at].advertiser == bid.advertiser and charges[start..][at].day == last.day
  }

  prove charges_of(charges[start..], advertiser, day).is_empty()
    == not (last.day == day and any bid in shown { bid.advertiser == advertiser })
}

proof fn credits_have_causes(
  statements: Map<Text, Statement>,
  charges: [Charge],
  log: [Auction],
  rulings: Rulings,
  budgets: Map<Text, Budget>,
) {
  require are_charges_for_log(charges, log, rulings)
  require are_statements_for(statements, charges, budgets)

  claim every advertiser, statement in statements {
    every day, bill in statement.days {
      (bill.invalid_views == 0 or had_invalid_view(log, rulings, advertiser, day))
        and (bill.inflated_prices == 0 or met_invalid_bid(log, rulings, advertiser, day))
    }
  } by {
    outcomes_have_causes(charges, log, rulings)
    if budgets.get(advertiser)?.on(day) is some(cap) {
      ledger.credit_is_never_too_large(bill, charges_of(charges, advertiser, day), cap)
    }
  }
}

proof fn outcomes_have_causes(charges: [Charge], log: [Auction], rulings: Rulings) {
  require are_charges_for_log(charges, log, rulings)

  claim every charge in charges {
    (charge.outcome != :invalid_view
        or had_invalid_view(log, rulings, charge.advertiser, charge.day))
      and (charge.outcome != :repriced
        or met_invalid_bid(log, rulings, charge.advertiser, charge.day))
  }

  charges_have_bids(charges, log, rulings)
  prove every auction in log {
    every bid in auction.bids {
      every charge in charges {
        if is_charge_for(charge, bid, auction, rulings) and charge.outcome == :repriced {
          any other in auction.bids {
            other.advertiser != bid.advertiser and rulings.is_invalid_bid(auction.id, other)
          }
        }
      }
    }
  }
}

proof fn charges_have_bids(charges: [Charge], log: [Auction], rulings: Rulings) {
  require are_charges_for_log(charges, log, rulings)

  claim every charge in charges {
    any auction in log {
      any bid in auction.bids { is_charge_for(charge, bid, auction, rulings) }
    }
  }

  last = log.last() else return
  shown = last.bids.filter(bid => bid.placement is not none)
  start = charges.size - shown.size
  charges_have_bids(charges[..start], log[..log.size - 1], rulings)
}

pub proof fn lower_prices_have_rulings(charges: [Charge], log: [Auction], rulings: Rulings) {
  require are_charges_for_log(charges, log, rulings)

  claim every charge in charges {
    if charge.corrected_price < charge.placement.price {
      has_ruled_auction(log, rulings, charge.auction, charge.day)
    }
  }
}
