// Adds up charges by advertiser and day, and turns the totals into statements.
pub module

import time
import ./auction { Amount, largest_amount }
import ./billing { Bill, Budget, Spending, TotalTooLarge }
import ./charges { Charge }

part proofs/ledger

pub type Ledger {
  accounts: Map<Text, Map<time.Date, Spending>> = Map(),
  logged_total: Amount = 0,  // No other total is larger, so if this one fits, they all do.
  pub readonly charges: ProofOnly<List<Charge>> = proof_only([]),  // All that were recorded.
}
  claim @logged_total.units == logged_cost(@charges)
  claim every _, days in @accounts {
    not days.is_empty() and logged_over(days) <= @logged_total.units
  }
  claim every advertiser: Text, day: time.Date {
    recorded = charges_of(@charges, advertiser, day)
    match @spending(advertiser, day) {
      some(spending) => not recorded.is_empty() and is_total(spending, recorded)
      none => recorded.is_empty()
    }
  }

// An advertiser's bill for each day on which it had a placement, and their total.
pub data Statement { days: Map<time.Date, Bill>, total: Bill }

pub data NoBudget { advertiser: Text, day: time.Date }

NoBudget is Shown {
  fn text(self) -> Text { "\"{@advertiser}\" has no budget for {@day}" }
}

pub spec fn charges_of(charges: [Charge], advertiser: Text, day: time.Date) -> [Charge] {
  charges.filter(charge => charge.advertiser == advertiser and charge.day == day)
}

pub spec fn logged_cost(charges: [Charge]) -> Int {
  charges.sum(charge => charge.placement.price.units)
}

pub spec fn corrected_cost(charges: [Charge]) -> Int {
  charges.sum(charge => charge.corrected_price.units)
}

pub spec fn valid_cost(charges: [Charge]) -> Int {
  charges.sum(charge => if charge.outcome == :invalid_view {
    0
  } else {
    charge.placement.price.units
  })
}

pub spec fn is_total(spending: Spending, charges: [Charge]) -> Bool {
  spending.logged.units == logged_cost(charges)
    and spending.valid.units == valid_cost(charges)
    and spending.corrected.units == corrected_cost(charges)
}

spec fn logged_over(days: Map<time.Date, Spending>) -> Int {
  days.entry_list().sum(entry => entry.value.logged.units)
}

spec fn Ledger.spending(self, advertiser: Text, day: time.Date) -> Spending? {
  (try @accounts.get(advertiser)).get(day)
}

// Whether this is the bill for a day that had these charges and this budget.
pub spec fn is_bill_for(bill: Bill, charges: [Charge], budget: Amount) -> Bool {
  forgiven = max(logged_cost(charges) - budget.units, 0)

  bill.billed.units == min(logged_cost(charges), budget.units)
    and bill.corrected.units == min(corrected_cost(charges), budget.units)
    and bill.invalid_views.units == max(logged_cost(charges) - valid_cost(charges) - forgiven, 0)
}

// What `is_bill_for` means for the credit.
pub proof fn credit_is_never_too_large(bill: Bill, charges: [Charge], budget: Amount) {
  require is_bill_for(bill, charges, budget)

  spec credit = bill.invalid_views.units + bill.inflated_prices.units
  spec forgiven = logged_cost(charges) - bill.billed.units

  // What the cap forgave and what's refunded never together exceed the overcharge.
  claim credit == 0 or credit + forgiven <= logged_cost(charges) - corrected_cost(charges)

  // If no price changed, there's no credit.
  claim if every charge in charges { charge.corrected_price == charge.placement.price } {
    credit == 0
  }

  // Each part of a credit comes from a charge of its kind.
  claim bill.invalid_views == 0 or any charge in charges { charge.outcome == :invalid_view }
  claim bill.inflated_prices == 0 or any charge in charges { charge.outcome == :repriced }
}

// Whether these are the statements for all of these charges, with no advertiser or day besides.
pub spec fn are_statements_for(
  statements: Map<Text, Statement>,
  charges: [Charge],
  budgets: Map<Text, Budget>,
) -> Bool {
  (every advertiser, statement in statements {
    not statement.days.is_empty()
      and statement.total.is_sum_of(statement.days.values())
      and every day, bill in statement.days {
        not charges_of(charges, advertiser, day).is_empty()
          and budgets.get(advertiser) is some(budget)
          and budget.on(day) is some(cap)
          and is_bill_for(bill, charges_of(charges, advertiser, day), cap)
      }
  })
    and every charge in charges {
      statements.get(charge.advertiser) is some(statement) and statement.days.has(charge.day)
    }
}

pub spec fn has_budget(budgets: Map<Text, Budget>, advertiser: Text, day: time.Date) -> Bool {
  budgets.get(advertiser) is some(budget) and budget.on(day) is not none
}

pub fn Ledger.new() -> Ledger {
  claim result.charges.is_empty()

  Ledger {}
}

pub fn Ledger.record_all(edit self, charges: [Charge]) fails TotalTooLarge {
  claim fails == (logged_cost(old @charges) + logged_cost(charges) > largest_amount.units)
  claim if succeeds { @charges == old @charges + charges } else { identical(self, old self) }

  // An edit isn't undone by a failure, so this makes sure that they all fit first.
  var total = @logged_total
  for charge in charges {
    total = total.checked_add(charge.placement.price) else fail TotalTooLarge {}
  }

  for charge in charges { @record(charge) }
}

pub fn Ledger.record(edit self, charge: Charge) fails TotalTooLarge {
  claim fails == (logged_cost(old @charges) + charge.placement.price.units > largest_amount.units)
  claim if succeeds { @charges == old @charges + [charge] } else { identical(self, old self) }

  logged = charge.placement.price
  logged_total = @logged_total.checked_add(logged) else fail TotalTooLarge {}

  spec earlier = charges_of(@charges, charge.advertiser, charge.day)
  prove is_total(@spending(charge.advertiser, charge.day) else Spending {}, earlier)
  proof costs_of_one_more(earlier, charge)

  edit days = @accounts.get_or_insert(charge.advertiser, Map())
  edit spending = days.get_or_insert(charge.day, Spending {})
  spending = Spending {
    logged: spending.logged + logged,
    valid: if charge.outcome == :invalid_view { spending.valid } else { spending.valid + logged },
    corrected: spending.corrected + charge.corrected_price,
  }

  @logged_total = logged_total
  @charges = proof_only(@charges + [charge])

  prove every advertiser: Text, day: time.Date {
    charges_of(@charges, advertiser, day)
      == charges_of(old @charges, advertiser, day)
        + if advertiser == charge.advertiser and day == charge.day { [charge] } else { [] }
  }

  prove every advertiser: Text, day: time.Date {
    (advertiser == charge.advertiser and day == charge.day)
      or @spending(advertiser, day) == (old self).spending(advertiser, day)
  }

  prove charges_of(@charges, charge.advertiser, charge.day) == earlier + [charge]
  prove @spending(charge.advertiser, charge.day) is some(total)
    and is_total(total, charges_of(@charges, charge.advertiser, charge.day))
}

// What the advertiser spent on each day on which it had a placement, before the cap.
pub fn Ledger.spending_by_day(self, advertiser: Text) -> Map<time.Date, Spending> {
  claim every day: time.Date {
    recorded = charges_of(@charges, advertiser, day)
    match result.get(day) {
      some(spending) => not recorded.is_empty() and is_total(spending, recorded)
      none => recorded.is_empty()
    }
  }

  @accounts.get(advertiser) else Map()
}

// Fails if a budget is missing. Taking that to mean "no cap" could refund what a cap had forgiven.
pub fn Ledger.statements(self, budgets: Map<Text, Budget>) -> Map<Text, Statement> fails NoBudget {
  claim if succeeds { are_statements_for(result, @charges, budgets) }

  // It fails only for a budget that a charge needs, and names that one.
  claim succeeds == every charge in @charges { has_budget(budgets, charge.advertiser, charge.day) }
  claim if fails NoBudget { advertiser, day } {
    not charges_of(@charges, advertiser, day).is_empty()
      and not has_budget(budgets, advertiser, day)
  }

  var statements = Map<Text, Statement>()
  for advertiser, spending_by_day in @accounts {
    invariant every name, statement in statements {
      @accounts.get(name) is some(account) and is_statement_for(statement, name, account, budgets)
    }

    invariant every name, _ in @accounts { _rest.has(name) or statements.has(name) }

    statements[advertiser] = statement_for(advertiser, spending_by_day, budgets)
  }

  prove every charge in @charges { @spending(charge.advertiser, charge.day) is not none } by {
    prove charges_of(@charges, charge.advertiser, charge.day).has(charge)
  }

  statements
}

fn statement_for(
  advertiser: Text,
  spending_by_day: Map<time.Date, Spending>,
  budgets: Map<Text, Budget>,
) -> Statement {
  proved require logged_over(spending_by_day) <= largest_amount.units

  claim if succeeds {
    is_statement_for(result, advertiser, spending_by_day, budgets)
  }

  claim if fails NoBudget(missing) {
    missing.advertiser == advertiser
      and spending_by_day.has(missing.day)
      and not has_budget(budgets, advertiser, missing.day)
  }

  var days = Map<time.Date, Bill>()
  for day, spending in spending_by_day {
    invariant days.values().sum(bill => bill.billed.units)
        + _rest.entry_list().sum(entry => entry.value.logged.units)
      <= logged_over(spending_by_day)
    invariant every date, _ in spending_by_day { _rest.has(date) or days.has(date) }
    invariant every date, bill in days {
      spending_by_day.get(date) is some(spent)
        and budgets.get(advertiser)?.on(date) is some(cap)
        and is_capped(bill, spent, cap)
    }

    budget = budgets.get(advertiser)?.on(day) else fail NoBudget { advertiser, day }
    days[day] = Bill.capped(spending, budget)
  }

  total = Bill.total(days.values()) catch _ { never }
  Statement { days, total }
}
