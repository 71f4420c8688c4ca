// Corrects a log on top of an earlier round's settlement, so that no credit is paid twice.
//
//     var round = Round.new(settled, budgets, rulings)
//     for auction in log { _ = round.add(auction) }
//     payout = round.payout()
//     for advertiser, payment in payout.payments { refund(advertiser, payment.due()) }
//     save(payout.next.to_json())
pub module

must not panic

import time
import ./auction { Auction }
import ./billing { Bill, Budget }
import ./charges { Charge }
import ./ledger { NoBudget, Statement }
import ./payments { CreditTooLarge, Payment, payment_for }
import ./repricing { BadLog, Correction, UnmatchedRuling }
import ./rulings { Rulings }
import ./settlement { Account, SettledDay, Settlement }

pub type Round { pub readonly settled: Settlement, pub readonly correction: Correction }

// There's a payment for each advertiser that was settled or had a placement. `next` counts what's
// due as paid.
pub data Payout { payments: Map<Text, Payment>, next: Settlement }

pub fn Round.new(
  take settled: Settlement,
  take budgets: Map<Text, Budget>,
  take rulings: Rulings,
) -> Round {
  correction = Correction.new(budgets, rulings, earlier: settled.rulings)
  Round { settled, correction }
}

// Corrects an auction's placements under all of the rulings, as `Correction.add` does.
pub fn Round.add(edit self, auction: Auction) -> List<Charge> fails BadLog {
  @correction.add(auction)
}

// Returns the statements for this log alone. It refuses whatever `payout` does.
pub fn Round.statements(self) -> Map<Text, Statement>
    fails UnmatchedRuling | NoBudget | CreditTooLarge {
  statements = @correction.statements()

  // One log's credits always fit, so only a settled advertiser's can be too large.
  for advertiser, _ in @settled.advertisers {
    _ = payment_for(advertiser, @corrected_account(advertiser, statements))
  }

  statements
}

// Call this once the whole log is in.
pub fn Round.payout(self) -> Payout fails UnmatchedRuling | NoBudget | CreditTooLarge {
  statements = @statements()
  var advertisers = Set.of(@settled.advertisers.keys())
  advertisers.extend(statements.keys())

  var payments = Map<Text, Payment>(), accounts = Map<Text, Account>()
  for advertiser in advertisers {
    var account = @corrected_account(advertiser, statements)
    payment = payment_for(advertiser, account)
    account.paid += payment.due()
    payments[advertiser] = payment
    accounts[advertiser] = account
  }

  Payout { payments, next: Settlement { rulings: @correction.rulings, advertisers: accounts } }
}

// The advertiser's days after this round, with what it had been paid before it.
fn Round.corrected_account(self, advertiser: Text, statements: Map<Text, Statement>) -> Account {
  var account = @settled.advertisers.get(advertiser) else Account { paid: 0, days: Map() }
  if @correction.rulings.fraudulent_bidders.has(advertiser) {
    for _, edit kept in account.days {
      kept = SettledDay { ..kept, invalid_views: 0, inflated_prices: 0 }
    }
  }

  if statements.get(advertiser) is some(statement) {
    for day, bill in statement.days { account.days[day] = @fresh_day(advertiser, day, bill) }
  }

  account
}

fn Round.fresh_day(self, advertiser: Text, day: time.Date, bill: Bill) -> SettledDay {
  SettledDay {
    spent: @correction.ledger.spent(advertiser, day),
    budget: @correction.budgets.get(advertiser)?.on(day) else never,
    invalid_views: bill.invalid_views,
    inflated_prices: bill.inflated_prices,
  }
}
