// Terms and lemmas that only a round's proofs use.
part of rounds

spec fn Round.are_statements(self, statements: Map<Text, Statement>) -> Bool {
  are_statements_for(statements, @correction.ledger.charges, @correction.budgets)
    and (every advertiser, statement in statements {
      if @correction.rulings.fraudulent_bidders.has(advertiser) {
        every _, bill in statement.days { bill.invalid_views == 0 and bill.inflated_prices == 0 }
      }
    })
    and every advertiser: Text, day: time.Date {
      (statements.get(advertiser) is some(statement) and statement.days.has(day))
        == has_placement(@correction.log, advertiser, day)
    }
}

proof fn statements_follow_placements(round: Round, statements: Map<Text, Statement>, name: Text) {
  require round.are_statements(statements)

  claim statements.has(name) == has_any_placement(round.correction.log, name)

  if statements.get(name) is some(statement) {
    prove has_placement(round.correction.log, name, statement.days.keys()[0])
  }
}
