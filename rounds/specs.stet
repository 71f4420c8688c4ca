// The terms that a round's claims use. None of this is built.
part of rounds

// Whether the log needs this budget, and it wasn't given.
pub spec fn Round.lacks(self, missing: NoBudget) -> Bool {
  has_placement(@correction.log, missing.advertiser, missing.day)
    and not has_budget(@correction.budgets, missing.advertiser, missing.day)
}

// Whether the log has this settled day without the advertiser's placements, at another budget or
// with less spent.
pub spec fn Round.has_day_conflict(self, advertiser: Text, day: time.Date) -> Bool {
  settled = @settled.day(advertiser, day) else return false

  has_day(@correction.log, day)
    and not (has_placement(@correction.log, advertiser, day)
      and @correction.budgets.get(advertiser)?.on(day) == settled.budget
      and logged_cost(charges_of(@correction.ledger.charges, advertiser, day))
        >= settled.spent.units)
}

pub spec fn Round.is_first_day_conflict(self, named: DayConflict) -> Bool {
  @has_day_conflict(named.advertiser, named.day) and every advertiser: Text, day: time.Date {
    if advertiser < named.advertiser or (advertiser == named.advertiser and day < named.day) {
      not @has_day_conflict(advertiser, day)
    }
  }
}

// Whether the log has this remembered auction or its day, and doesn't have it on that day.
pub spec fn Round.has_auction_conflict(self, id: Text) -> Bool {
  day = @settled.auctions.get(id) else return false

  (has_auction(@correction.log, id) or has_day(@correction.log, day))
    and not has_auction_on(@correction.log, id, day)
}

pub spec fn Round.is_first_auction_conflict(self, named: AuctionConflict) -> Bool {
  @has_auction_conflict(named.auction)
    and @settled.auctions.get(named.auction) == named.day
    and every id: Text {
      if id < named.auction { not @has_auction_conflict(id) }
    }
}

// Whether these are the auctions that were remembered, and those of the log that have an invalid
// bid or view, each with its day.
pub spec fn Round.are_next_auctions(self, auctions: Map<Text, time.Date>) -> Bool {
  every id: Text, day: time.Date {
    (auctions.get(id) == day)
      == (@settled.auctions.get(id) == day
        or has_ruled_auction(@correction.log, @correction.rulings, id, day))
  }
}

// Whether someone is settled for this date, the log doesn't have it, and a fraudulent bidder is new
// to the settlement.
pub spec fn Round.leaves_unrepriced(self, day: time.Date) -> Bool {
  (any _, account in @settled.advertisers { account.days.has(day) })
    and not has_day(@correction.log, day)
    and any name in @correction.rulings.fraudulent_bidders {
      not @settled.rulings.fraudulent_bidders.has(name)
    }
}

// Whether these are all of the advertiser's days after the round. Those in the log are fresh, and
// the others are kept, but with no credit for a fraudulent bidder.
pub spec fn Round.are_next_days(self, days: Map<time.Date, SettledDay>, advertiser: Text) -> Bool {
  every day: time.Date { @is_next_day(days.get(day), advertiser, day) }
}

pub spec fn Round.is_next_day(self, next: SettledDay?, advertiser: Text, day: time.Date) -> Bool {
  if has_placement(@correction.log, advertiser, day) {
    return next is some(fresh) and @is_fresh_day(fresh, advertiser, day)
  }

  kept = @settled.day(advertiser, day) else return next is none
  if not @correction.rulings.fraudulent_bidders.has(advertiser) { return next == kept }

  next is some(cleared)
    and cleared.spent == kept.spent
    and cleared.budget == kept.budget
    and cleared.invalid_views == 0
    and cleared.inflated_prices == 0
}

pub spec fn Round.is_fresh_day(self, fresh: SettledDay, advertiser: Text, day: time.Date) -> Bool {
  charges = charges_of(@correction.ledger.charges, advertiser, day)
  cap = fresh.budget.units
  forgiven = max(logged_cost(charges) - cap, 0)

  @correction.budgets.get(advertiser)?.on(day) == fresh.budget
    and fresh.spent.units == logged_cost(charges)
    and fresh.invalid_views.units == max(logged_cost(charges) - valid_cost(charges) - forgiven, 0)
    and fresh.invalid_views.units + fresh.inflated_prices.units
      == min(logged_cost(charges), cap) - min(corrected_cost(charges), cap)
}

// Whether the advertiser has the right payment, and the account that it leaves.
pub spec fn Round.is_paid_in(
  self,
  payments: Map<Text, Payment>,
  accounts: Map<Text, Account>,
  advertiser: Text,
  unit: Unit,
) -> Bool {
  payments.get(advertiser) is some(payment)
    and accounts.get(advertiser) is some(next)
    and @are_next_days(next.days, advertiser)
    and payment.unit == unit
    and payment.settles(next, @settled.paid(advertiser))
    and next.paid.units == @settled.paid(advertiser).units + payment.due().units
}

pub spec fn Round.is_payout(self, payout: Payout, unit: Unit) -> Bool {
  identical(payout.next.rulings, @correction.rulings)
    and @are_next_auctions(payout.next.auctions)
    and every advertiser: Text {
      if @settled.advertisers.has(advertiser) or has_any_placement(@correction.log, advertiser) {
        @is_paid_in(payout.payments, payout.next.advertisers, advertiser, unit)
      } else {
        not payout.payments.has(advertiser) and not payout.next.advertisers.has(advertiser)
      }
    }
}

pub spec fn Round.has_too_much_credit(self, advertiser: Text) -> Bool {
  any account: Account {
    @are_next_days(account.days, advertiser) and account.credit() > largest_amount.units
  }
}

// Whether what's been paid never falls, and only rises to meet the credit.
pub spec fn Round.pays_within_credit(self, payout: Payout) -> Bool {
  (every advertiser: Text { payout.next.paid(advertiser) >= @settled.paid(advertiser) })
    and every advertiser, payment in payout.payments {
      payment.due() == 0
        or (payout.next.advertisers.get(advertiser) is some(account)
          and @settled.paid(advertiser).units + payment.due().units <= account.credit())
    }
}

// Whether no fraudulent bidder has a credit on any day, kept or fresh.
pub spec fn Round.gives_fraud_no_credit(self, payout: Payout) -> Bool {
  every advertiser, account in payout.next.advertisers {
    if @correction.rulings.fraudulent_bidders.has(advertiser) { account.has_no_credit() }
  }
}

pub spec fn Payout.leaves_nobody_a_cent_short(self) -> Bool {
  every _, account in @next.advertisers {
    account.credit() - account.paid.units < millionths_per_cent
  }
}

// Whether a bank can send what's due.
pub spec fn Payout.is_in_whole_cents(self) -> Bool {
  every _, payment in @payments { payment.due().units % millionths_per_cent == 0 }
}
