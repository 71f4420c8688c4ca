import ./samples { january }
import ./settlement { SettledDay }

// Each pair is a day's invalid views and inflated prices.
fn account_of(paid: Amount, credits: [(Amount, Amount)]) -> Account {
  var account = Account { paid, days: Map() }
  for at, (invalid_views, inflated_prices) in credits {
    account.days[january(at + 1)] = SettledDay {
      spent: largest_amount,
      budget: largest_amount,
      invalid_views,
      inflated_prices,
    }
  }

  account
}

test "what the credit exceeds the paid amount by is due, and what it falls short by is overpaid" {
  (paid, due, overpaid): (Amount, Amount, Amount) =
    each((0, 6, 0), (5.999999, 0.000001, 0), (6, 0, 0), (6.000001, 0, 0.000001))
  payment = payment_for("ann", account_of(paid, [(2, 2), (1.5, 0.5)]))
  expect (payment.invalid_views, payment.inflated_prices, payment.credit()) == (3.5, 2.5, 6)
  expect (payment.paid, payment.due(), payment.overpaid()) == (paid, due, overpaid)
}

test "an advertiser with no days has no credit" {
  payment = payment_for("ann", account_of(largest_amount, []))
  expect (payment.credit(), payment.due(), payment.overpaid()) == (0, 0, largest_amount)
}

test "a credit may add up to the largest amount, and no further" {
  most: Amount = largest_amount - 1
  expect payment_for("ann", account_of(0, [(most, 0), (0, 1)])).due() == largest_amount
  expect payment_for("ann", account_of(0, [(most, 0), (0, 1.000001)])) fails CreditTooLarge {
    advertiser: "ann",
  }
}

// The invalid views, inflated prices, credit, paid, due and overpaid, in cents.
fn row_in_cents(paid: Amount, credits: [(Amount, Amount)]) -> List<Amount> {
  ann = payment_for("ann", account_of(paid, credits), :cent)
  [ann.invalid_views, ann.inflated_prices, ann.credit(), ann.paid, ann.due(), ann.overpaid()]
}

test "in cents, a credit is rounded down once, and inflated prices are the rest of it" {
  expect row_in_cents(0, [(0.009999, 0)]) == [0, 0, 0, 0, 0, 0]
  expect row_in_cents(0, [(0.009999, 0), (0.000001, 0)]) == [0.01, 0, 0.01, 0, 0.01, 0]
  expect row_in_cents(0, [(0.009999, 0), (0, 0.000001)]) == [0, 0.01, 0.01, 0, 0.01, 0]
  expect row_in_cents(1, [(2.006, 0), (0, 1.007)]) == [2, 1.01, 3.01, 1, 2.01, 0]
}

test "in cents, what's overpaid comes from the rounded amounts" {
  expect row_in_cents(3.01, [(2.006, 0)]) == [2, 0, 2, 3.01, 0, 1.01]
  expect row_in_cents(2.009, [(2.006, 0)]) == [2, 0, 2, 2, 0, 0]
  expect row_in_cents(2.01, [(2.009999, 0)]) == [2, 0, 2, 2.01, 0, 0.01]
}

test "a cent isn't due if it would take the total paid past the exact credit" {
  (credit, due): (Amount, Amount) = each((3.01, 2), (3.016999, 2), (3.017, 2.01), (3.019999, 2.01))
  expect row_in_cents(1.007, [(0, credit)]) == [0, 3.01, 3.01, 1, due, 0]
  expect row_in_cents(0.009999, [(0, 0.01)]) == [0, 0.01, 0.01, 0, 0, 0]
}

test "in cents, the limit is still on the exact credit" {
  most: Amount = 9_223_372_036_854.77
  expect row_in_cents(0, [(largest_amount, 0)]) == [most, 0, most, 0, most, 0]
  expect row_in_cents(largest_amount, []) == [0, 0, 0, most, 0, most]
  expect row_in_cents(0, [(largest_amount, 0), (0, 0.000001)]) fails CreditTooLarge { .. }
}
