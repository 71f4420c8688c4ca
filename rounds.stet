// Corrects a log on top of an earlier round's settlement, so that no credit is paid twice.
//
//     var round = Round.new(settled, budgets, rulings)
//     for auction in log { _ = round.add(auction) }
//     payout = round.payout()
//     for advertiser, payment in payout.payments { refund(advertiser, payment.due()) }
//     save(payout.next.to_json())
pub module

must not panic

import time
import ./auction { Amount, Auction }
import ./billing { Bill, Budget }
import ./charges { Charge }
import ./ledger { NoBudget, Statement }
import ./payments { CreditTooLarge, Payment, payment_for }
import ./repricing { BadLog, Correction, UnmatchedRuling }
import ./rulings { Rulings }
import ./settlement { Account, SettledDay, Settlement }

pub type Round {
  pub readonly settled: Settlement,
  pub readonly correction: Correction,
  days: Set<time.Date> = Set(),  // Those with any auction, even one in which no ad was shown.
}

// There's a payment for each advertiser that was settled or had a placement. `next` counts what's
// due as paid.
pub data Payout { payments: Map<Text, Payment>, next: Settlement }

// The log has an auction on a settled day, and can't be all of that day as it was settled.
pub data DayConflict { advertiser: Text, day: time.Date, reason: Conflict }

pub type Conflict =
  | no_placement
  | other_budget(settled: Amount, now: Amount)
  | less_spent(settled: Amount, now: Amount)

DayConflict is Shown {
  fn text(self) -> Text {
    details = match @reason {
      :no_placement => "but the log has that day without any of its placements"
      :other_budget(settled, now) => "with a budget of {settled.text()}, which is now {now.text()}"
      :less_spent(settled, now) => "with {settled.text()} spent, but the log has only {now.text()}"
    }

    "\"{@advertiser}\" was settled for {@day}, {details}"
  }
}

pub fn Round.new(
  take settled: Settlement,
  take budgets: Map<Text, Budget>,
  take rulings: Rulings,
) -> Round {
  correction = Correction.new(budgets, rulings, earlier: settled.rulings)
  Round { settled, correction }
}

// Corrects an auction's placements under all of the rulings, as `Correction.add` does.
pub fn Round.add(edit self, auction: Auction) -> List<Charge> fails BadLog {
  charges = @correction.add(auction)
  @days.add(auction.day)
  charges
}

// Returns the statements for this log alone. It refuses whatever `payout` does.
pub fn Round.statements(self) -> Map<Text, Statement>
    fails UnmatchedRuling | NoBudget | DayConflict | CreditTooLarge {
  statements = @correction.statements()
  if @first_conflict(statements) is some(conflict) { fail conflict }

  // One log's credits always fit, so only a settled advertiser's can be too large.
  for advertiser, _ in @settled.advertisers {
    _ = payment_for(advertiser, @corrected_account(advertiser, statements))
  }

  statements
}

// Call this once the whole log is in.
pub fn Round.payout(self) -> Payout
    fails UnmatchedRuling | NoBudget | DayConflict | CreditTooLarge {
  statements = @statements()
  var advertisers = Set.of(@settled.advertisers.keys())
  advertisers.extend(statements.keys())

  var payments = Map<Text, Payment>(), accounts = Map<Text, Account>()
  for advertiser in advertisers {
    var account = @corrected_account(advertiser, statements)
    payment = payment_for(advertiser, account)
    account.paid += payment.due()
    payments[advertiser] = payment
    accounts[advertiser] = account
  }

  Payout { payments, next: Settlement { rulings: @correction.rulings, advertisers: accounts } }
}

// A day in the log replaces the settled one, so if only part of it were given, its cap could
// forgive less, and that spending would be refunded.
fn Round.first_conflict(self, statements: Map<Text, Statement>) -> DayConflict? {
  for advertiser in @settled.advertisers.keys().sorted() {
    days = @settled.advertisers[advertiser].days
    for day in days.keys().sorted() {
      if not @days.has(day) { continue }
      bill = statements.get(advertiser)?.days.get(day)
        else return DayConflict { advertiser, day, reason: :no_placement }
      if conflict_between(days[day], @fresh_day(advertiser, day, bill)) is some(reason) {
        return DayConflict { advertiser, day, reason }
      }
    }
  }

  none
}

// More may have been spent, since auctions can arrive late.
fn conflict_between(settled: SettledDay, fresh: SettledDay) -> Conflict? {
  if fresh.budget != settled.budget { return :other_budget(settled.budget, fresh.budget) }
  if fresh.spent < settled.spent { return :less_spent(settled.spent, fresh.spent) }
  none
}

// The advertiser's days after this round, with what it had been paid before it.
fn Round.corrected_account(self, advertiser: Text, statements: Map<Text, Statement>) -> Account {
  var account = @settled.advertisers.get(advertiser) else Account { paid: 0, days: Map() }
  if @correction.rulings.fraudulent_bidders.has(advertiser) {
    for _, edit kept in account.days {
      kept = SettledDay { ..kept, invalid_views: 0, inflated_prices: 0 }
    }
  }

  if statements.get(advertiser) is some(statement) {
    for day, bill in statement.days { account.days[day] = @fresh_day(advertiser, day, bill) }
  }

  account
}

fn Round.fresh_day(self, advertiser: Text, day: time.Date, bill: Bill) -> SettledDay {
  SettledDay {
    spent: @correction.ledger.spent(advertiser, day),
    budget: @correction.budgets.get(advertiser)?.on(day) else never,
    invalid_views: bill.invalid_views,
    inflated_prices: bill.inflated_prices,
  }
}
