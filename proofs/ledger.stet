// Terms and a lemma that only the ledger's proofs use.
part of ledger

spec fn is_statement_for(
  statement: Statement,
  advertiser: Text,
  spending_by_day: Map<time.Date, Spending>,
  budgets: Map<Text, Budget>,
) -> Bool {
  statement.total.is_sum_of(statement.days.values())
    and (every day, _ in spending_by_day { statement.days.has(day) })
    and every day, bill in statement.days {
      spending_by_day.get(day) is some(spending)
        and budgets.get(advertiser) is some(budget)
        and budget.on(day) is some(cap)
        and is_capped(bill, spending, cap)
    }
}

spec fn is_capped(bill: Bill, spending: Spending, budget: Amount) -> Bool {
  bill.billed == min(spending.logged, budget)
    and bill.corrected == min(spending.corrected, budget)
    and bill.invalid_views == bill.billed - min(spending.valid, budget)
}

proof fn costs_of_one_more(charges: [Charge], charge: Charge) {
  spec logged = charge.placement.price.units

  claim logged_cost(charges + [charge]) == logged_cost(charges) + logged
  claim valid_cost(charges + [charge])
    == valid_cost(charges) + if charge.outcome == :invalid_view { 0 } else { logged }
  claim corrected_cost(charges + [charge]) == corrected_cost(charges) + charge.corrected_price.units
}
