// Corrects a log on top of an earlier round's settlement, so that no credit is paid twice.
//
//     var round = Round.new(settled, budgets, rulings)
//     for auction in log { _ = round.add(auction) }
//     payout = round.payout()
//     for advertiser, payment in payout.payments { refund(advertiser, payment.due()) }
//     save(payout.next.to_json())
//
// The module's other parts are in rounds/. conflicts.stet refuses a log that contradicts the
// settlement, specs.stet defines the terms of the claims here, and theorems.stet has what's proved
// of several rounds together.
pub module

must not panic

import time
import ./auction { Amount, Auction, largest_amount }
import ./billing { Bill, Budget }
import ./charges { Charge, are_charges_for, are_charges_for_log }
import ./ledger {
  NoBudget, Statement, are_statements_for, charges_of, corrected_cost, has_budget, is_bill_for,
  logged_cost, valid_cost,
}
import ./log_facts {
  has_any_placement, has_auction, has_auction_on, has_day, has_placement, has_ruled_auction,
  is_unmatched, logged_prices,
}
import ./payments { CreditTooLarge, Payment, Unit, millionths_per_cent, payment_for }
import ./repricing {
  BadLog, Correction, UnmatchedRuling, charges_follow_placements, lower_prices_have_rulings,
}
import ./rulings { AdInAuction, Ruling, Rulings }
import ./settlement { Account, SettledDay, Settlement }

part rounds/conflicts, rounds/specs, rounds/theorems, proofs/rounds

pub type Round {
  pub readonly settled: Settlement,
  pub readonly correction: Correction,
  days: Set<time.Date> = Set(),  // Those with any auction, even one in which no ad was shown.
  auctions: Map<Text, time.Date> = Map(),  // The log's that are remembered, or are about to be.
}
  claim every day: time.Date { @days.has(day) == has_day(@correction.log, day) }
  claim every id: Text, day: time.Date {
    (@auctions.get(id) == day)
      == (has_ruled_auction(@correction.log, @correction.rulings, id, day)
        or (@settled.auctions.has(id) and has_auction_on(@correction.log, id, day)))
  }

// There's a payment for each advertiser that was settled or had a placement. `next` counts what's
// due as paid.
pub data Payout { payments: Map<Text, Payment>, next: Settlement }

pub fn Round.new(
  take settled: Settlement,
  take budgets: Map<Text, Budget>,
  take rulings: Rulings,
) -> Round {
  claim identical(result.settled, old settled) and identical(result.correction.budgets, old budgets)
  claim result.correction.log.is_empty() and result.correction.ledger.charges.is_empty()

  // The settlement's rulings apply too, and only the others have to match the log.
  claim every ruling: Ruling {
    is_given = (old rulings).has(ruling)
    is_settled = (old settled).rulings.has(ruling)

    result.correction.rulings.has(ruling) == (is_given or is_settled)
      and result.correction.new_rulings.has(ruling) == (is_given and not is_settled)
  }

  correction = Correction.new(budgets, rulings, earlier: settled.rulings)
  Round { settled, correction }
}

// Corrects an auction's placements under all of the rulings, as `Correction.add` does.
pub fn Round.add(edit self, auction: Auction) -> List<Charge> fails BadLog {
  claim identical(@settled, old @settled)
    and identical(@correction.budgets, old @correction.budgets)
    and identical(@correction.rulings, old @correction.rulings)
    and identical(@correction.new_rulings, old @correction.new_rulings)
  claim if succeeds {
    @correction.log == old @correction.log + [auction]
      and @correction.ledger.charges == old @correction.ledger.charges + result
  } else {
    identical(self, old self)
  }

  claim fails
    == (has_auction(old @correction.log, auction.id)
      or (old @correction.log).sum(logged_prices) + logged_prices(auction) > largest_amount.units)

  charges = @correction.add(auction)
  @days.add(auction.day)
  if @correction.rulings.has_match_in(auction) or @settled.auctions.has(auction.id) {
    @auctions[auction.id] = auction.day
  }

  charges
}

// Returns the statements for this log alone. It refuses whatever `payout` does.
pub fn Round.statements(self) -> Map<Text, Statement>
    fails UnmatchedRuling | NoBudget | DayConflict | AuctionConflict | CreditTooLarge {
  claim if succeeds { @are_statements(result) }

  // No input is accepted with an unmatched ruling or a conflict.
  claim if succeeds {
    every ruling: Ruling {
      not is_unmatched(ruling, @correction.new_rulings, @correction.log)
    }
  }

  claim if succeeds {
    every advertiser: Text, day: time.Date { not @has_day_conflict(advertiser, day) }
  }

  claim if succeeds {
    every id: Text { not @has_auction_conflict(id) }
  }

  // It's refused only for a fault that the input has.
  claim if fails UnmatchedRuling { ruling } {
    is_unmatched(ruling, @correction.new_rulings, @correction.log)
  }

  claim if fails NoBudget(missing) { @lacks(missing) }
  claim if fails DayConflict(named) { @is_first_day_conflict(named) }
  claim if fails AuctionConflict(named) { @is_first_auction_conflict(named) }
  claim if fails CreditTooLarge { advertiser } { @has_too_much_credit(advertiser) }

  statements = @correction.statements()
  if @first_day_conflict() is some(conflict) { fail conflict }
  if @first_auction_conflict() is some(conflict) { fail conflict }

  // One log's credits always fit, so only a settled advertiser's can be too large.
  for advertiser, _ in @settled.advertisers {
    _ = payment_for(advertiser, @corrected_account(advertiser))
  }

  statements
}

// Call this once the whole log is in. The payments are in whole units, but the next settlement
// stays exact, so what's left over counts in later rounds.
pub fn Round.payout(self, unit: Unit = :millionth) -> Payout
    fails UnmatchedRuling | NoBudget | DayConflict | AuctionConflict | CreditTooLarge {
  claim if succeeds { @is_payout(result, unit) }
  claim if succeeds { @pays_within_credit(result) }
  claim if succeeds { @gives_fraud_no_credit(result) }
  claim if succeeds { result.leaves_nobody_a_cent_short() }
  claim if succeeds and unit is :cent { result.is_in_whole_cents() }

  // It refuses what `statements` does, and otherwise only a credit that's too large.
  claim if @statements() fails refusal {
    fails refusal
  } else {
    succeeds or (fails CreditTooLarge { advertiser } and @has_too_much_credit(advertiser))
  }

  statements = @statements()
  var advertisers = Set.of(@settled.advertisers.keys())
  advertisers.extend(statements.keys())

  prove every name: Text {
    statements.has(name) == has_any_placement(@correction.log, name)
  } by {
    statements_follow_placements(self, statements, name)
  }

  var payments = Map<Text, Payment>(), accounts = Map<Text, Account>()
  for advertiser in advertisers {
    invariant every name: Text {
      if advertisers.has(name) and not _rest.has(name) {
        @is_paid_in(payments, accounts, name, unit)
      } else {
        not payments.has(name) and not accounts.has(name)
      }
    }

    var account = @corrected_account(advertiser)
    payment = payment_for(advertiser, account, unit)
    account.paid += payment.due()
    payments[advertiser] = payment
    accounts[advertiser] = account
  }

  prove every name, account in accounts {
    if @correction.rulings.fraudulent_bidders.has(name) { account.has_no_credit() }
  } by {
    fraud_earns_nothing(self, statements, account, name)
  }

  next = Settlement {
    rulings: @correction.rulings,
    advertisers: accounts,
    auctions: @next_auctions(),
  }

  Payout { payments, next }
}

// If a fraudulent bidder is new to the settlement, returns the settled dates that aren't in the
// log, earliest first. Their credits may be too low until their logs are given again. Later rounds
// don't return them, since the bidder is no longer new.
pub fn Round.unrepriced_days(self) -> List<time.Date> {
  claim every day: time.Date { result.has(day) == @leaves_unrepriced(day) }
  claim every at in 1..result.size { result[at - 1] < result[at] }

  if @settled.rulings.fraudulent_bidders.has_all(@correction.rulings.fraudulent_bidders) {
    return []
  }

  @settled.days().difference(@days).keys().sorted()
}

fn Round.next_auctions(self) -> Map<Text, time.Date> {
  claim if every id: Text { not @has_auction_conflict(id) } { @are_next_auctions(result) }

  var auctions = copy @settled.auctions
  overlay(edit auctions, @auctions)
  auctions
}

// The advertiser's days after this round, with what it had been paid before it.
fn Round.corrected_account(self, advertiser: Text) -> Account {
  claim if succeeds {
    result.paid == @settled.paid(advertiser) and @are_next_days(result.days, advertiser)
  }

  claim if fails NoBudget(missing) { @lacks(missing) }

  var account = @settled.advertisers.get(advertiser) else Account { paid: 0, days: Map() }
  if @correction.rulings.fraudulent_bidders.has(advertiser) {
    for _, edit kept in account.days {
      kept = SettledDay { ..kept, invalid_views: 0, inflated_prices: 0 }
    }
  }

  prove every day: time.Date {
    has_placement(@correction.log, advertiser, day)
      or @is_next_day(account.days.get(day), advertiser, day)
  }

  overlay(edit account.days, @fresh_days(advertiser))
  account
}

// The advertiser's days in this log. The helpers here read the ledger, and have no `proved require`
// about the statements, because a project under `must not panic` couldn't then use a round.
fn Round.fresh_days(self, advertiser: Text) -> Map<time.Date, SettledDay> {
  claim if succeeds {
    every day: time.Date {
      if has_placement(@correction.log, advertiser, day) {
        result.get(day) is some(fresh) and @is_fresh_day(fresh, advertiser, day)
      } else {
        not result.has(day)
      }
    }
  }

  claim if fails NoBudget(missing) { @lacks(missing) }

  spending_by_day = @correction.ledger.spending_by_day(advertiser)
  prove every day: time.Date {
    spending_by_day.has(day) == has_placement(@correction.log, advertiser, day)
  } by {
    charges_follow_placements(
      @correction.ledger.charges, @correction.log, @correction.rulings, advertiser, day,
    )
  }

  var days = Map<time.Date, SettledDay>()
  for day, spending in spending_by_day {
    invariant every date: time.Date {
      if spending_by_day.has(date) and not _rest.has(date) {
        days.get(date) is some(fresh) and @is_fresh_day(fresh, advertiser, date)
      } else {
        not days.has(date)
      }
    }

    budget = @correction.budgets.get(advertiser)?.on(day) else fail NoBudget { advertiser, day }
    bill = Bill.capped(spending, budget)
    days[day] = SettledDay {
      spent: spending.logged,
      budget,
      invalid_views: bill.invalid_views,
      inflated_prices: bill.inflated_prices,
    }
  }

  days
}

// Adds the entries of `newer` to the map, in place of any that have the same keys.
fn overlay<K: Key + Copy + Owned, V: Equal + Copy + Owned>(edit map: Map<K, V>, newer: Map<K, V>) {
  claim every key: K {
    map.get(key) == if newer.has(key) { newer.get(key) } else { (old map).get(key) }
  }

  for key, value in newer {
    invariant every other: K {
      map.get(other)
        == if newer.has(other) and not _rest.has(other) {
          newer.get(other)
        } else {
          (old map).get(other)
        }
    }

    map[key] = value
  }
}
