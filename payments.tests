import ./samples { january }
import ./settlement { SettledDay }

// Each pair is a day's invalid views and inflated prices.
fn account_of(paid: Amount, credits: [(Amount, Amount)]) -> Account {
  var account = Account { paid, days: Map() }
  for at, (invalid_views, inflated_prices) in credits {
    account.days[january(at + 1)] = SettledDay {
      spent: largest_amount,
      budget: largest_amount,
      invalid_views,
      inflated_prices,
    }
  }

  account
}

test "what the credit exceeds the paid amount by is due, and what it falls short by is overpaid" {
  (paid, due, overpaid): (Amount, Amount, Amount) =
    each((0, 6, 0), (5.999999, 0.000001, 0), (6, 0, 0), (6.000001, 0, 0.000001))
  payment = payment_for("ann", account_of(paid, [(2, 2), (1.5, 0.5)]))
  expect (payment.invalid_views, payment.inflated_prices, payment.credit()) == (3.5, 2.5, 6)
  expect (payment.paid, payment.due(), payment.overpaid()) == (paid, due, overpaid)
}

test "an advertiser with no days has no credit" {
  payment = payment_for("ann", account_of(largest_amount, []))
  expect (payment.credit(), payment.due(), payment.overpaid()) == (0, 0, largest_amount)
}

test "a credit may add up to the largest amount, and no further" {
  most: Amount = largest_amount - 1
  expect payment_for("ann", account_of(0, [(most, 0), (0, 1)])).due() == largest_amount
  expect payment_for("ann", account_of(0, [(most, 0), (0, 1.000001)])) fails CreditTooLarge {
    advertiser: "ann",
  }
}
