// What's proved of several rounds together. The lemmas are in proofs/rounds.stet.
part of rounds

// Whether two rounds have the same log and budgets, and end up with the same rulings.
pub spec fn Round.corrects_like(self, other: Round) -> Bool {
  @correction.log == other.correction.log
    and @correction.budgets == other.correction.budgets
    and every ruling: Ruling {
      @correction.rulings.has(ruling) == other.correction.rulings.has(ruling)
    }
}

// A round that's run again on the settlement that it made, in the same unit, has nothing due.
pub proof fn nothing_is_due_twice(
  first: Round,
  paid: Payout,
  second: Round,
  again: Payout,
  unit: Unit,
) {
  require first.is_payout(paid, unit), second.is_payout(again, unit)
  require second.settled == paid.next, second.corrects_like(first)

  claim every advertiser, payment in again.payments { payment.due() == 0 } by {
    second_run_repeats_days(first, paid, second, again, unit, advertiser)
    same_days_same_credit(again.next.advertisers[advertiser], paid.next.advertisers[advertiser])
  }
}

// Whether all that the settlement holds came from this log.
pub spec fn is_from_log(settlement: Settlement, log: [Auction]) -> Bool {
  every advertiser: Text, day: time.Date {
    settlement.day(advertiser, day) is none or has_placement(log, advertiser, day)
  }
}

// After any number of rounds on one log, the last gives the same credits as a single round with all
// of their rulings. The first claim carries the condition on from each round to the next.
pub proof fn rounds_end_like_one_run(
  last: Round,
  by_rounds: Payout,
  only: Round,
  at_once: Payout,
  unit: Unit,
) {
  require last.is_payout(by_rounds, unit), is_from_log(last.settled, last.correction.log)
  require only.is_payout(at_once, unit),
    only.settled.advertisers.is_empty(),
    only.corrects_like(last)

  claim is_from_log(by_rounds.next, last.correction.log)
  claim every advertiser, payment in by_rounds.payments {
    payment.invalid_views == (at_once.payments.get(advertiser)?.invalid_views else 0)
      and payment.inflated_prices == (at_once.payments.get(advertiser)?.inflated_prices else 0)
  } by {
    fresh_days_agree(only, last, advertiser)
    if at_once.next.advertisers.get(advertiser) is some(account) {
      prove only.are_next_days(account.days, advertiser)
      prove last.are_next_days(by_rounds.next.advertisers[advertiser].days, advertiser)
      same_days_same_credit(by_rounds.next.advertisers[advertiser], account)
    }
  }
}

// Whether the round lowered a price in this auction, and had it on this day.
pub spec fn Round.has_lowered_price(self, auction: Text, day: time.Date) -> Bool {
  any charge in @correction.ledger.charges {
    charge.auction == auction
      and charge.day == day
      and charge.corrected_price < charge.placement.price
  }
}

// Whether each round has its payout, and began with the settlement that the one before it made.
pub spec fn are_in_turn(rounds: [Round], payouts: [Payout], units: [Unit]) -> Bool {
  rounds.size == payouts.size == units.size and every at, round in rounds {
    round.is_payout(payouts[at], units[at]) and (at == 0 or round.settled == payouts[at - 1].next)
  }
}

// However many rounds there are, and whatever their logs, no auction earns a credit on two days.
pub proof fn no_auction_earns_on_two_days(rounds: [Round], payouts: [Payout], units: [Unit]) {
  require are_in_turn(rounds, payouts, units)

  claim every auction: Text, day: time.Date, other: time.Date {
    if (any round in rounds { round.has_lowered_price(auction, day) })
        and any round in rounds { round.has_lowered_price(auction, other) } {
      day == other
    }
  } by {
    credits_are_remembered(rounds, payouts, units, auction, day)
    credits_are_remembered(rounds, payouts, units, auction, other)
  }
}
