// Applies a daily budget to a day's spending, as it was logged and as it's corrected.
pub module

import json { Json }
import time
import ./auction { Amount, largest_amount }

// An advertiser's daily budget. A day in `by_day` has that budget in place of `daily`.
pub data Budget { daily: Amount? = none, by_day: Map<time.Date, Amount> = Map() }

pub Budget is Json

pub fn Budget.on(self, day: time.Date) -> Amount? {
  claim if @by_day.has(day) { result == @by_day[day] } else { result == @daily }

  @by_day.get(day) else @daily
}

// What an advertiser's placements cost on one day, before the cap.
pub data Spending {
  logged: Amount = 0,
  valid: Amount = 0,  // This is at the logged prices too, but leaves out the invalid views.
  corrected: Amount = 0,
} where corrected <= valid <= logged

// What an advertiser was billed, what it should have been billed, and the credit between the two.
pub type Bill {
  pub readonly billed: Amount,
  pub readonly invalid_views: Amount,
  pub readonly inflated_prices: Amount,
  pub readonly corrected: Amount,
}
  // A correction never raises a bill.
  claim @corrected <= @billed

  // The credit's two parts add up to what the bill fell by.
  claim @invalid_views + @inflated_prices == @billed - @corrected

pub fn Bill.credit(self) -> Amount {
  claim result == @billed - @corrected

  @invalid_views + @inflated_prices
}

pub fn Bill.capped(spending: Spending, budget: Amount) -> Bill {
  spec forgiven = max(spending.logged - budget, 0)

  claim result.billed == min(spending.logged, budget)
  claim result.corrected == min(spending.corrected, budget)

  // What the cap had forgiven comes off the credit, beginning with the invalid views.
  claim result.billed - result.corrected == max(spending.logged - spending.corrected - forgiven, 0)
  claim result.invalid_views == max(spending.logged - spending.valid - forgiven, 0)

  // Neither part is more than the harm of its kind.
  claim result.invalid_views <= spending.logged - spending.valid
  claim result.inflated_prices <= spending.valid - spending.corrected

  billed = min(spending.logged, budget)
  for_valid_views = min(spending.valid, budget)
  corrected = min(spending.corrected, budget)
  Bill {
    billed,
    invalid_views: billed - for_valid_views,
    inflated_prices: for_valid_views - corrected,
    corrected,
  }
}

pub data TotalTooLarge {}

TotalTooLarge is Shown {
  fn text(self) -> Text {
    "the prices add up to more than {largest_amount.text().with_commas()}"
  }
}

pub spec fn Bill.is_sum_of(self, bills: [Bill]) -> Bool {
  @billed.units == bills.sum(bill => bill.billed.units)
    and @invalid_views.units == bills.sum(bill => bill.invalid_views.units)
    and @inflated_prices.units == bills.sum(bill => bill.inflated_prices.units)
    and @corrected.units == bills.sum(bill => bill.corrected.units)
}

pub fn Bill.total(bills: [Bill]) -> Bill fails TotalTooLarge {
  claim fails == (bills.sum(bill => bill.billed.units) > largest_amount.units)
  claim if succeeds { result.is_sum_of(bills) }

  var total = Bill { billed: 0, invalid_views: 0, inflated_prices: 0, corrected: 0 }
  for bill in bills {
    total = Bill {
      billed: total.billed.checked_add(bill.billed) else fail TotalTooLarge {},
      invalid_views: total.invalid_views + bill.invalid_views,
      inflated_prices: total.inflated_prices + bill.inflated_prices,
      corrected: total.corrected + bill.corrected,
    }
  }

  total
}
