import ./samples { january }

test "a cap's forgiven spending comes off the credit, invalid views first" {
  // Invalid views cost 3, and inflated prices another 2.
  spending = Spending { logged: 10, valid: 7, corrected: 5 }
  expect Bill.capped(spending, 99)
    == Bill { billed: 10, invalid_views: 3, inflated_prices: 2, corrected: 5 }
  expect Bill.capped(spending, 8)
    == Bill { billed: 8, invalid_views: 1, inflated_prices: 2, corrected: 5 }
  expect Bill.capped(spending, 6)
    == Bill { billed: 6, invalid_views: 0, inflated_prices: 1, corrected: 5 }
}

test "there's no credit if the corrected spending still reaches the cap" {
  spending = Spending { logged: 10, valid: 7, corrected: 5 }
  expect Bill.capped(spending, 5).credit() == 0
  expect Bill.capped(spending, 0).credit() == 0
}

test "a day's own budget replaces the daily one" {
  budget = json.decode_strict<Budget>(`{"daily":10,"by_day":{"2027-01-05":25}}`)
  expect budget.on(january(4)) == 10
  expect budget.on(january(5)) == 25
  expect Budget { ..budget, daily: none }.on(january(4)) is none
}

test "bills may add up to the largest amount, and no further" {
  large = Bill.capped(Spending { logged: largest_amount - 1 }, largest_amount)
  small = Bill.capped(Spending { logged: 1 }, 1)
  expect Bill.total([large, small]).credit() == largest_amount
  expect Bill.total([large, small, small]) fails TotalTooLarge {}
}
