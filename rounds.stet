// Corrects a log on top of an earlier round's settlement, so that no credit is paid twice.
//
//     var round = Round.new(settled, budgets, rulings)
//     for auction in log { _ = round.add(auction) }
//     payout = round.payout()
//     for advertiser, payment in payout.payments { refund(advertiser, payment.due()) }
//     save(payout.next.to_json())
pub module

must not panic

import time
import ./auction { Amount, Auction, largest_amount }
import ./billing { Bill, Budget }
import ./charges { Charge, are_charges_for, are_charges_for_log }
import ./ledger {
  NoBudget, Statement, are_statements_for, charges_of, corrected_cost, has_budget, is_bill_for,
  logged_cost, valid_cost,
}
import ./log_facts {
  has_any_placement, has_auction, has_auction_on, has_day, has_placement, has_ruled_auction,
  is_unmatched, logged_prices,
}
import ./payments { CreditTooLarge, Payment, Unit, payment_for }
import ./repricing {
  BadLog, Correction, UnmatchedRuling, charges_follow_placements, lower_prices_have_rulings,
}
import ./rulings { AdInAuction, Ruling, Rulings }
import ./settlement { Account, SettledDay, Settlement }

part proofs/rounds

pub type Round {
  pub readonly settled: Settlement,
  pub readonly correction: Correction,
  days: Set<time.Date> = Set(),  // Those with any auction, even one in which no ad was shown.
  auctions: Map<Text, time.Date> = Map(),  // The log's that are remembered, or are about to be.
}
  claim every day: time.Date { @days.has(day) == has_day(@correction.log, day) }
  claim every id: Text, day: time.Date {
    (@auctions.get(id) == day)
      == (has_ruled_auction(@correction.log, @correction.rulings, id, day)
        or (@settled.auctions.has(id) and has_auction_on(@correction.log, id, day)))
  }

// There's a payment for each advertiser that was settled or had a placement. `next` counts what's
// due as paid.
pub data Payout { payments: Map<Text, Payment>, next: Settlement }

// The log has an auction on a settled day, and can't be all of that day as it was settled.
pub data DayConflict { advertiser: Text, day: time.Date, reason: Conflict }

pub type Conflict =
  | no_placement
  | other_budget(settled: Amount, now: Amount)
  | less_spent(settled: Amount, now: Amount)

DayConflict is Shown {
  fn text(self) -> Text {
    details = match @reason {
      :no_placement => "but the log has that day without any of its placements"
      :other_budget(settled, now) => "with a budget of {settled.text()}, which is now {now.text()}"
      :less_spent(settled, now) => "with {settled.text()} spent, but the log has only {now.text()}"
    }

    "\"{@advertiser}\" was settled for {@day}, {details}"
  }
}

// The log has a remembered auction on `logged_day` and not on its own `day`. If that's none, it has
// the auction's day without the auction.
pub data AuctionConflict { auction: Text, day: time.Date, logged_day: time.Date? }

AuctionConflict is Shown {
  fn text(self) -> Text {
    details = match @logged_day {
      some(other) => "it on {other}"
      none => "that day without it"
    }

    "auction \"{@auction}\" was settled for {@day}, but the log has {details}"
  }
}

// Whether the log needs this budget, and it wasn't given.
pub spec fn Round.lacks(self, missing: NoBudget) -> Bool {
  has_placement(@correction.log, missing.advertiser, missing.day)
    and not has_budget(@correction.budgets, missing.advertiser, missing.day)
}

// Whether the log has this settled day without the advertiser's placements, at another budget or
// with less spent.
pub spec fn Round.has_conflict(self, advertiser: Text, day: time.Date) -> Bool {
  settled = @settled.day(advertiser, day) else return false

  has_day(@correction.log, day)
    and not (has_placement(@correction.log, advertiser, day)
      and @correction.budgets.get(advertiser)?.on(day) == settled.budget
      and logged_cost(charges_of(@correction.ledger.charges, advertiser, day))
        >= settled.spent.units)
}

pub spec fn Round.is_first_conflict(self, named: DayConflict) -> Bool {
  @has_conflict(named.advertiser, named.day) and every advertiser: Text, day: time.Date {
    if advertiser < named.advertiser or (advertiser == named.advertiser and day < named.day) {
      not @has_conflict(advertiser, day)
    }
  }
}

// Whether the log has this remembered auction or its day, and doesn't have it on that day.
pub spec fn Round.misplaces(self, id: Text) -> Bool {
  day = @settled.auctions.get(id) else return false

  (has_auction(@correction.log, id) or has_day(@correction.log, day))
    and not has_auction_on(@correction.log, id, day)
}

pub spec fn Round.is_first_misplaced(self, named: AuctionConflict) -> Bool {
  @misplaces(named.auction)
    and @settled.auctions.get(named.auction) == named.day
    and every id: Text {
      if id < named.auction { not @misplaces(id) }
    }
}

// Whether these are the auctions that were remembered, and those of the log that have an invalid
// bid or view, each with its day.
pub spec fn Round.are_next_auctions(self, auctions: Map<Text, time.Date>) -> Bool {
  every id: Text, day: time.Date {
    (auctions.get(id) == day)
      == (@settled.auctions.get(id) == day
        or has_ruled_auction(@correction.log, @correction.rulings, id, day))
  }
}

// Whether someone is settled for this date, the log doesn't have it, and a fraudulent bidder is new
// to the settlement.
pub spec fn Round.leaves_unrepriced(self, day: time.Date) -> Bool {
  (any _, account in @settled.advertisers { account.days.has(day) })
    and not has_day(@correction.log, day)
    and any name in @correction.rulings.fraudulent_bidders {
      not @settled.rulings.fraudulent_bidders.has(name)
    }
}

// Whether these are all of the advertiser's days after the round. Those in the log are fresh, and
// the others are kept, but with no credit for a fraudulent bidder.
pub spec fn Round.are_next_days(self, days: Map<time.Date, SettledDay>, advertiser: Text) -> Bool {
  every day: time.Date { @is_next_day(days.get(day), advertiser, day) }
}

pub spec fn Round.is_next_day(self, next: SettledDay?, advertiser: Text, day: time.Date) -> Bool {
  if has_placement(@correction.log, advertiser, day) {
    return next is some(fresh) and @is_fresh_day(fresh, advertiser, day)
  }

  kept = @settled.day(advertiser, day) else return next is none
  if not @correction.rulings.fraudulent_bidders.has(advertiser) { return next == kept }

  next is some(cleared)
    and cleared.spent == kept.spent
    and cleared.budget == kept.budget
    and cleared.invalid_views == 0
    and cleared.inflated_prices == 0
}

pub spec fn Round.is_fresh_day(self, fresh: SettledDay, advertiser: Text, day: time.Date) -> Bool {
  charges = charges_of(@correction.ledger.charges, advertiser, day)
  cap = fresh.budget.units
  forgiven = max(logged_cost(charges) - cap, 0)

  @correction.budgets.get(advertiser)?.on(day) == fresh.budget
    and fresh.spent.units == logged_cost(charges)
    and fresh.invalid_views.units == max(logged_cost(charges) - valid_cost(charges) - forgiven, 0)
    and fresh.invalid_views.units + fresh.inflated_prices.units
      == min(logged_cost(charges), cap) - min(corrected_cost(charges), cap)
}

// Whether the advertiser has the right payment, and the account that it leaves.
pub spec fn Round.is_paid_in(
  self,
  payments: Map<Text, Payment>,
  accounts: Map<Text, Account>,
  advertiser: Text,
  unit: Unit,
) -> Bool {
  payments.get(advertiser) is some(payment)
    and accounts.get(advertiser) is some(next)
    and @are_next_days(next.days, advertiser)
    and payment.unit == unit
    and payment.settles(next, @settled.paid(advertiser))
    and next.paid.units == @settled.paid(advertiser).units + payment.due().units
}

pub spec fn Round.is_payout(self, payout: Payout, unit: Unit) -> Bool {
  identical(payout.next.rulings, @correction.rulings)
    and @are_next_auctions(payout.next.auctions)
    and every advertiser: Text {
      if @settled.advertisers.has(advertiser) or has_any_placement(@correction.log, advertiser) {
        @is_paid_in(payout.payments, payout.next.advertisers, advertiser, unit)
      } else {
        not payout.payments.has(advertiser) and not payout.next.advertisers.has(advertiser)
      }
    }
}

pub fn Round.new(
  take settled: Settlement,
  take budgets: Map<Text, Budget>,
  take rulings: Rulings,
) -> Round {
  claim identical(result.settled, old settled) and identical(result.correction.budgets, old budgets)
  claim result.correction.log.is_empty() and result.correction.ledger.charges.is_empty()

  // The settlement's rulings apply too, and only the others have to match the log.
  claim every ruling: Ruling {
    is_given = (old rulings).has(ruling)
    is_settled = (old settled).rulings.has(ruling)

    result.correction.rulings.has(ruling) == (is_given or is_settled)
      and result.correction.new_rulings.has(ruling) == (is_given and not is_settled)
  }

  correction = Correction.new(budgets, rulings, earlier: settled.rulings)
  Round { settled, correction }
}

// Corrects an auction's placements under all of the rulings, as `Correction.add` does.
pub fn Round.add(edit self, auction: Auction) -> List<Charge> fails BadLog {
  claim identical(@settled, old @settled)
    and identical(@correction.budgets, old @correction.budgets)
    and identical(@correction.rulings, old @correction.rulings)
    and identical(@correction.new_rulings, old @correction.new_rulings)
  claim if succeeds {
    @correction.log == old @correction.log + [auction]
      and @correction.ledger.charges == old @correction.ledger.charges + result
  } else {
    identical(self, old self)
  }

  claim fails
    == (has_auction(old @correction.log, auction.id)
      or (old @correction.log).sum(logged_prices) + logged_prices(auction) > largest_amount.units)

  charges = @correction.add(auction)
  @days.add(auction.day)
  if @correction.rulings.apply_to(auction) or @settled.auctions.has(auction.id) {
    @auctions[auction.id] = auction.day
  }

  charges
}

// Returns the statements for this log alone. It refuses whatever `payout` does.
pub fn Round.statements(self) -> Map<Text, Statement>
    fails UnmatchedRuling | NoBudget | DayConflict | AuctionConflict | CreditTooLarge {
  claim if succeeds { @are_statements(result) }

  // No day is accepted with a conflict, and the first that has one is named.
  claim if succeeds {
    every advertiser: Text, day: time.Date { not @has_conflict(advertiser, day) }
  }

  claim if fails DayConflict(named) { @is_first_conflict(named) }

  // No remembered auction is accepted on another day, or missing from its own.
  claim if succeeds {
    every id: Text { not @misplaces(id) }
  }

  claim if fails AuctionConflict(named) { @is_first_misplaced(named) }

  statements = @correction.statements()
  if @first_conflict() is some(conflict) { fail conflict }
  if @first_misplaced() is some(conflict) { fail conflict }

  // One log's credits always fit, so only a settled advertiser's can be too large.
  for advertiser, _ in @settled.advertisers {
    _ = payment_for(advertiser, @corrected_account(advertiser))
  }

  statements
}

// Call this once the whole log is in. The payments are in whole units, but the next settlement
// stays exact, so what's left over counts in later rounds.
pub fn Round.payout(self, unit: Unit = :millionth) -> Payout
    fails UnmatchedRuling | NoBudget | DayConflict | AuctionConflict | CreditTooLarge {
  claim if succeeds { @is_payout(result, unit) }

  // What's been paid never falls, and only rises to meet the credit.
  claim if succeeds {
    every advertiser: Text { result.next.paid(advertiser) >= @settled.paid(advertiser) }
  }

  claim if succeeds {
    every advertiser, payment in result.payments {
      payment.due() == 0
        or @settled.paid(advertiser).units + payment.due().units
          <= result.next.advertisers[advertiser].credit()
    }
  }

  // In cents, a bank can send what's due, and nobody is left a cent short.
  claim if succeeds and unit is :cent {
    every _, payment in result.payments { payment.due().units % 10_000 == 0 }
  }

  claim if succeeds {
    every _, account in result.next.advertisers { account.credit() - account.paid.units < 10_000 }
  }

  // A fraudulent bidder has no credit on any day, kept or fresh.
  claim if succeeds {
    every advertiser, account in result.next.advertisers {
      if @correction.rulings.fraudulent_bidders.has(advertiser) { account.has_no_credit() }
    }
  }

  // It's refused only for a fault that the input has.
  claim if fails UnmatchedRuling { ruling } {
    is_unmatched(ruling, @correction.new_rulings, @correction.log)
  }

  claim if fails NoBudget(missing) { @lacks(missing) }

  claim if fails CreditTooLarge { advertiser } {
    any account: Account {
      @are_next_days(account.days, advertiser) and account.credit() > largest_amount.units
    }
  }

  claim if succeeds {
    every ruling: Ruling {
      not is_unmatched(ruling, @correction.new_rulings, @correction.log)
    }
  }

  claim if succeeds {
    every advertiser: Text, day: time.Date { not @has_conflict(advertiser, day) }
  }

  claim if fails DayConflict(named) { @is_first_conflict(named) }

  // No remembered auction is accepted on another day, or missing from its own.
  claim if succeeds {
    every id: Text { not @misplaces(id) }
  }

  claim if fails AuctionConflict(named) { @is_first_misplaced(named) }

  statements = @statements()
  var advertisers = Set.of(@settled.advertisers.keys())
  advertisers.extend(statements.keys())

  prove every name: Text {
    statements.has(name) == has_any_placement(@correction.log, name)
  } by {
    statements_follow_placements(self, statements, name)
  }

  var payments = Map<Text, Payment>(), accounts = Map<Text, Account>()
  for advertiser in advertisers {
    invariant every name: Text {
      if advertisers.has(name) and not _rest.has(name) {
        @is_paid_in(payments, accounts, name, unit)
      } else {
        not payments.has(name) and not accounts.has(name)
      }
    }

    var account = @corrected_account(advertiser)
    payment = payment_for(advertiser, account, unit)
    account.paid += payment.due()
    payments[advertiser] = payment
    accounts[advertiser] = account
  }

  prove every name, account in accounts {
    if @correction.rulings.fraudulent_bidders.has(name) { account.has_no_credit() }
  } by {
    fraud_earns_nothing(self, statements, account, name)
  }

  next = Settlement {
    rulings: @correction.rulings,
    advertisers: accounts,
    auctions: @next_auctions(),
  }

  Payout { payments, next }
}

// If a fraudulent bidder is new to the settlement, returns the settled dates that aren't in the
// log, earliest first. Their credits may be too low until their logs are given again. Later rounds
// don't return them, since the bidder is no longer new.
pub fn Round.unrepriced_days(self) -> List<time.Date> {
  claim every day: time.Date { result.has(day) == @leaves_unrepriced(day) }
  claim every at in 1..result.size { result[at - 1] < result[at] }

  if @settled.rulings.fraudulent_bidders.has_all(@correction.rulings.fraudulent_bidders) {
    return []
  }

  @settled.days().difference(@days).keys().sorted()
}

// A day in the log replaces the settled one, so if only part of it were given, its cap could
// forgive less, and that spending would be refunded.
fn Round.first_conflict(self) -> DayConflict? {
  claim if succeeds {
    match result {
      some(named) => @is_first_conflict(named)
      none => every advertiser: Text, day: time.Date { not @has_conflict(advertiser, day) }
    }
  }

  claim if fails NoBudget(missing) { @lacks(missing) }

  advertisers = @settled.advertisers.keys().sorted()
  prove every name: Text { advertisers.has(name) == @settled.advertisers.has(name) }
  for done, advertiser in advertisers {
    invariant every name in advertisers[..done] {
      every day: time.Date { not @has_conflict(name, day) }
    }

    settled = @settled.advertisers[advertiser].days
    fresh = @fresh_days(advertiser)
    days = settled.keys().sorted()
    prove every date: time.Date {
      days.has(date) == (@settled.day(advertiser, date) is not none)
    }

    for at, day in days {
      invariant every earlier in days[..at] { not @has_conflict(advertiser, earlier) }

      if @days.has(day) and conflict_between(settled[day], fresh.get(day)) is some(reason) {
        prove every name: Text, date: time.Date {
          if name < advertiser { not @has_conflict(name, date) }
        }

        prove every date: time.Date {
          if date < day { not @has_conflict(advertiser, date) }
        }

        return DayConflict { advertiser, day, reason }
      }
    }
  }

  none
}

fn conflict_between(settled: SettledDay, in_log: SettledDay?) -> Conflict? {
  fresh = in_log else return :no_placement
  if fresh.budget != settled.budget { return :other_budget(settled.budget, fresh.budget) }

  // More may have been spent, since auctions can arrive late.
  if fresh.spent < settled.spent { return :less_spent(settled.spent, fresh.spent) }
  none
}

// A day's credit stays in the settlement, so an auction that moved to another day would earn a
// second one. And one that's missing from its day would lose its credit to whatever took its place.
fn Round.first_misplaced(self) -> AuctionConflict? {
  claim match result {
    some(named) => @is_first_misplaced(named)
    none => every id: Text { not @misplaces(id) }
  }

  var first: AuctionConflict? = none
  for auction, day in @settled.auctions {
    invariant if first is some(named) {
      @misplaces(named.auction) and @settled.auctions.get(named.auction) == named.day
    }

    invariant every id: Text {
      if @misplaces(id) and not _rest.has(id) { first is some(named) and named.auction <= id }
    }

    logged_day = @auctions.get(auction)
    prove @misplaces(auction)
      == not (logged_day == day or (logged_day is none and not @days.has(day)))
    if logged_day == day or (logged_day is none and not @days.has(day)) { continue }
    if first is not some(earlier) or auction < earlier.auction {
      first = AuctionConflict { auction, day, logged_day }
    }
  }

  first
}

fn Round.next_auctions(self) -> Map<Text, time.Date> {
  claim if every id: Text { not @misplaces(id) } { @are_next_auctions(result) }

  var auctions = copy @settled.auctions
  for id, day in @auctions {
    invariant every other: Text {
      auctions.get(other)
        == if @auctions.has(other) and not _rest.has(other) {
          @auctions.get(other)
        } else {
          @settled.auctions.get(other)
        }
    }

    auctions[id] = day
  }

  auctions
}

// The advertiser's days after this round, with what it had been paid before it.
fn Round.corrected_account(self, advertiser: Text) -> Account {
  claim if succeeds {
    result.paid == @settled.paid(advertiser) and @are_next_days(result.days, advertiser)
  }

  claim if fails NoBudget(missing) { @lacks(missing) }

  var account = @settled.advertisers.get(advertiser) else Account { paid: 0, days: Map() }
  if @correction.rulings.fraudulent_bidders.has(advertiser) {
    for _, edit kept in account.days {
      kept = SettledDay { ..kept, invalid_views: 0, inflated_prices: 0 }
    }
  }

  prove every day: time.Date {
    has_placement(@correction.log, advertiser, day)
      or @is_next_day(account.days.get(day), advertiser, day)
  }

  spec kept_days = account.days
  fresh_days = @fresh_days(advertiser)
  for day, fresh in fresh_days {
    invariant every date: time.Date {
      account.days.get(date)
        == if fresh_days.has(date) and not _rest.has(date) {
          fresh_days.get(date)
        } else {
          kept_days.get(date)
        }
    }

    account.days[day] = fresh
  }

  account
}

// The advertiser's days in this log. The helpers here read the ledger, and have no `proved require`
// about the statements, because a project under `must not panic` couldn't then use a round.
fn Round.fresh_days(self, advertiser: Text) -> Map<time.Date, SettledDay> {
  claim if succeeds {
    every day: time.Date {
      if has_placement(@correction.log, advertiser, day) {
        result.get(day) is some(fresh) and @is_fresh_day(fresh, advertiser, day)
      } else {
        not result.has(day)
      }
    }
  }

  claim if fails NoBudget(missing) { @lacks(missing) }

  spending_by_day = @correction.ledger.spending_by_day(advertiser)
  prove every day: time.Date {
    spending_by_day.has(day) == has_placement(@correction.log, advertiser, day)
  } by {
    charges_follow_placements(
      @correction.ledger.charges, @correction.log, @correction.rulings, advertiser, day,
    )
  }

  var days = Map<time.Date, SettledDay>()
  for day, spending in spending_by_day {
    invariant every date: time.Date {
      if spending_by_day.has(date) and not _rest.has(date) {
        days.get(date) is some(fresh) and @is_fresh_day(fresh, advertiser, date)
      } else {
        not days.has(date)
      }
    }

    budget = @correction.budgets.get(advertiser)?.on(day) else fail NoBudget { advertiser, day }
    bill = Bill.capped(spending, budget)
    days[day] = SettledDay {
      spent: spending.logged,
      budget,
      invalid_views: bill.invalid_views,
      inflated_prices: bill.inflated_prices,
    }
  }

  days
}

// Whether two rounds have the same log and budgets, and end up with the same rulings.
pub spec fn Round.corrects_like(self, other: Round) -> Bool {
  @correction.log == other.correction.log
    and @correction.budgets == other.correction.budgets
    and every ruling: Ruling {
      @correction.rulings.has(ruling) == other.correction.rulings.has(ruling)
    }
}

// A round that's run again on the settlement that it made, in the same unit, has nothing due.
pub proof fn nothing_is_due_twice(
  first: Round,
  paid: Payout,
  second: Round,
  again: Payout,
  unit: Unit,
) {
  require first.is_payout(paid, unit), second.is_payout(again, unit)
  require second.settled == paid.next, second.corrects_like(first)

  claim every advertiser, payment in again.payments { payment.due() == 0 } by {
    second_run_repeats_days(first, paid, second, again, unit, advertiser)
    same_days_same_credit(again.next.advertisers[advertiser], paid.next.advertisers[advertiser])
  }
}

// Whether all that the settlement holds came from this log.
pub spec fn is_from_log(settlement: Settlement, log: [Auction]) -> Bool {
  every advertiser: Text, day: time.Date {
    settlement.day(advertiser, day) is none or has_placement(log, advertiser, day)
  }
}

// After any number of rounds on one log, the last gives the same credits as a single round with all
// of their rulings. The first claim carries the condition on from each round to the next.
pub proof fn rounds_end_like_one_run(
  last: Round,
  by_rounds: Payout,
  only: Round,
  at_once: Payout,
  unit: Unit,
) {
  require last.is_payout(by_rounds, unit), is_from_log(last.settled, last.correction.log)
  require only.is_payout(at_once, unit),
    only.settled.advertisers.is_empty(),
    only.corrects_like(last)

  claim is_from_log(by_rounds.next, last.correction.log)
  claim every advertiser, payment in by_rounds.payments {
    payment.invalid_views == (at_once.payments.get(advertiser)?.invalid_views else 0)
      and payment.inflated_prices == (at_once.payments.get(advertiser)?.inflated_prices else 0)
  } by {
    fresh_days_agree(only, last, advertiser)
    if at_once.next.advertisers.get(advertiser) is some(account) {
      prove only.are_next_days(account.days, advertiser)
      prove last.are_next_days(by_rounds.next.advertisers[advertiser].days, advertiser)
      same_days_same_credit(by_rounds.next.advertisers[advertiser], account)
    }
  }
}

// Whether the round lowered a price in this auction, and had it on this day.
pub spec fn Round.credits(self, auction: Text, day: time.Date) -> Bool {
  any charge in @correction.ledger.charges {
    charge.auction == auction
      and charge.day == day
      and charge.corrected_price < charge.placement.price
  }
}

// Whether each round has its payout, and began with the settlement that the one before it made.
pub spec fn are_in_turn(rounds: [Round], payouts: [Payout], units: [Unit]) -> Bool {
  rounds.size == payouts.size == units.size and every at, round in rounds {
    round.is_payout(payouts[at], units[at]) and (at == 0 or round.settled == payouts[at - 1].next)
  }
}

// However many rounds there are, and whatever their logs, no auction earns a credit on two days.
pub proof fn no_auction_earns_on_two_days(rounds: [Round], payouts: [Payout], units: [Unit]) {
  require are_in_turn(rounds, payouts, units)

  claim every auction: Text, day: time.Date, other: time.Date {
    if (any round in rounds { round.credits(auction, day) })
        and any round in rounds { round.credits(auction, other) } {
      day == other
    }
  } by {
    credits_are_remembered(rounds, payouts, units, auction, day)
    credits_are_remembered(rounds, payouts, units, auction, other)
  }
}
