// Terms and lemmas that only a round's proofs use.
part of rounds

spec fn Round.are_statements(self, statements: Map<Text, Statement>) -> Bool {
  are_statements_for(statements, @correction.ledger.charges, @correction.budgets)
    and (every advertiser, statement in statements {
      if @correction.rulings.fraudulent_bidders.has(advertiser) {
        every _, bill in statement.days { bill.invalid_views == 0 and bill.inflated_prices == 0 }
      }
    })
    and every advertiser: Text, day: time.Date {
      (statements.get(advertiser) is some(statement) and statement.days.has(day))
        == has_placement(@correction.log, advertiser, day)
    }
}

proof fn statements_follow_placements(round: Round, statements: Map<Text, Statement>, name: Text) {
  require round.are_statements(statements)

  claim statements.has(name) == has_any_placement(round.correction.log, name)

  if statements.get(name) is some(statement) {
    prove has_placement(round.correction.log, name, statement.days.keys()[0])
  }
}

proof fn fraud_earns_nothing(
  round: Round,
  statements: Map<Text, Statement>,
  account: Account,
  name: Text,
) {
  require round.are_statements(statements), round.are_next_days(account.days, name)

  claim if round.correction.rulings.fraudulent_bidders.has(name) { account.has_no_credit() }

  if not round.correction.rulings.fraudulent_bidders.has(name) { return }
  prove every day, next in account.days {
    next.invalid_views == 0 and next.inflated_prices == 0
  } by {
    prove round.is_next_day(account.days.get(day), name, day)
    if has_placement(round.correction.log, name, day) {
      bill = statements[name].days[day]
      prove is_bill_for(bill, charges_of(round.correction.ledger.charges, name, day), next.budget)
    }
  }
}

proof fn second_run_repeats_days(
  first: Round,
  paid: Payout,
  second: Round,
  again: Payout,
  unit: Unit,
  name: Text,
) {
  require first.is_payout(paid, unit), second.is_payout(again, unit), again.payments.has(name)
  require second.settled == paid.next, second.corrects_like(first)

  claim paid.next.advertisers.has(name)
  claim every day: time.Date { again.next.day(name, day) == paid.next.day(name, day) }

  fresh_days_agree(second, first, name)
}

proof fn fresh_days_agree(a: Round, b: Round, name: Text) {
  require a.corrects_like(b)

  claim a.correction.rulings.fraudulent_bidders.has(name)
    == b.correction.rulings.fraudulent_bidders.has(name)
  claim every day: time.Date, ours: SettledDay, theirs: SettledDay {
    if a.is_fresh_day(ours, name, day) and b.is_fresh_day(theirs, name, day) { ours == theirs }
  }

  prove a.correction.rulings.has(:bidder(name)) == b.correction.rulings.has(:bidder(name))

  same_log_same_charges(
    a.correction.ledger.charges, b.correction.ledger.charges, a.correction.log,
    a.correction.rulings, b.correction.rulings,
  )
}

proof fn same_days_same_credit(a: Account, b: Account) {
  require every day: time.Date { a.days.get(day) == b.days.get(day) }

  claim a.invalid_views() == b.invalid_views() and a.inflated_prices() == b.inflated_prices()

  permutation_of_equal_maps(a.days, b.days)
}

proof fn same_log_same_charges(
  a: [Charge],
  b: [Charge],
  log: [Auction],
  ours: Rulings,
  theirs: Rulings,
) {
  require are_charges_for_log(a, log, ours), are_charges_for_log(b, log, theirs)
  require every ruling: Ruling { ours.has(ruling) == theirs.has(ruling) }

  claim a == b

  last = log.last() else return
  count = last.bids.filter(bid => bid.placement is not none).size
  same_log_same_charges(a[..a.size - count], b[..b.size - count], log[..log.size - 1], ours, theirs)
  same_auction_same_charges(a[a.size - count..], b[b.size - count..], last, ours, theirs)
}

proof fn same_auction_same_charges(
  a: [Charge],
  b: [Charge],
  auction: Auction,
  ours: Rulings,
  theirs: Rulings,
) {
  require are_charges_for(a, auction, ours), are_charges_for(b, auction, theirs)
  require every ruling: Ruling { ours.has(ruling) == theirs.has(ruling) }

  claim a == b

  prove every bid in auction.bids {
    ours.is_invalid_bid(auction.id, bid) == theirs.is_invalid_bid(auction.id, bid)
      and ours.is_invalid_view(auction.id, bid) == theirs.is_invalid_view(auction.id, bid)
  } by {
    named = AdInAuction { auction: auction.id, ad: bid.ad }
    prove ours.has(:bidder(bid.advertiser)) == theirs.has(:bidder(bid.advertiser))
    prove ours.has(:bid(named)) == theirs.has(:bid(named))
    prove ours.has(:view(named)) == theirs.has(:view(named))
  }
}

// The last settlement has the day of each auction that earned a credit in any of the rounds.
proof fn credits_are_remembered(
  rounds: [Round],
  payouts: [Payout],
  units: [Unit],
  auction: Text,
  day: time.Date,
) {
  require are_in_turn(rounds, payouts, units)

  claim if any round in rounds { round.has_lowered_price(auction, day) } {
    payouts[rounds.size - 1].next.auctions.get(auction) == day
  }

  last = rounds.last() else return
  before = rounds.size - 1
  credits_are_remembered(rounds[..before], payouts[..before], units[..before], auction, day)
  credit_needs_a_ruling(last, auction, day)
  prove last.are_next_auctions(payouts[before].next.auctions)
}

proof fn credit_needs_a_ruling(round: Round, id: Text, day: time.Date) {
  claim if round.has_lowered_price(id, day) {
    has_ruled_auction(round.correction.log, round.correction.rulings, id, day)
  }

  lower_prices_have_rulings(
    round.correction.ledger.charges, round.correction.log, round.correction.rulings,
  )
}
