// Sets an advertiser's credit against what it has already been paid.
pub module

import ./auction { Amount, Money, largest_amount }
import ./settlement { Account }

// The smallest amount that can be paid.
pub type Unit = millionth | cent

pub const one_cent: Amount = 0.01

fn Unit.round_down(self, amount: Amount) -> Amount {
  match self {
    :millionth => amount
    :cent => amount - Money.units(amount.units % one_cent.units)
  }
}

// The credit's two parts cover all of an advertiser's days, and `paid` is from before the round.
// Each is a whole number of the unit.
pub type Payment {
  pub readonly invalid_views: Amount,
  pub readonly inflated_prices: Amount,
  pub readonly paid: Amount,
  pub readonly unit: Unit,
  unpaid: Amount,  // What the exact credit exceeds the exact amount paid by.
}
  claim @invalid_views.units + @inflated_prices.units <= largest_amount.units
  claim if @unit is :millionth {
    @unpaid.units == max(@invalid_views.units + @inflated_prices.units - @paid.units, 0)
  }

pub fn Payment.credit(self) -> Amount { @invalid_views + @inflated_prices }

// This isn't `credit() - paid`, since `paid` may have lost a fraction of a cent that was really
// paid. That fraction would be paid again, and could take the total past the credit.
pub fn Payment.due(self) -> Amount {
  // In millionths, paying this brings the total paid up to the credit, and never past it.
  claim if @unit is :millionth {
    if @paid < @credit() { @paid + result == @credit() } else { result == 0 }
  }

  @unit.round_down(@unpaid)
}

// This isn't taken back, but later credits are set against it.
pub fn Payment.overpaid(self) -> Amount {
  claim if @paid > @credit() { @paid - result == @credit() } else { result == 0 }
  claim if @unit is :millionth { @paid + @due() - result == @credit() }

  max(@paid - @credit(), 0)
}

pub data CreditTooLarge { advertiser: Text }

CreditTooLarge is Shown {
  fn text(self) -> Text {
    "the credit of \"{@advertiser}\" adds up to more than {largest_amount.text().with_commas()}"
  }
}

// A cent, for claims. It isn't worked out from `one_cent`, so that a slip there fails a proof.
pub const millionths_per_cent = 10_000

// The most millionths that can be paid in this unit, out of so many.
pub spec fn Unit.floor(self, millionths: Int) -> Int {
  if self is :cent { millionths / millionths_per_cent * millionths_per_cent } else { millionths }
}

// The credit is rounded once, and its inflated prices are whatever isn't invalid views.
pub spec fn Payment.covers(self, account: Account) -> Bool {
  @invalid_views.units == @unit.floor(account.invalid_views())
    and @invalid_views.units + @inflated_prices.units == @unit.floor(account.credit())
}

// Whether this is the payment for an account's days, to an advertiser that has had `paid`.
pub spec fn Payment.settles(self, account: Account, paid: Amount) -> Bool {
  @covers(account)
    and @paid.units == @unit.floor(paid.units)
    and @due().units == @unit.floor(max(account.credit() - paid.units, 0))
}

pub fn payment_for(advertiser: Text, account: Account, unit: Unit = :millionth) -> Payment
    fails CreditTooLarge {
  claim fails == (account.credit() > largest_amount.units)
  claim if succeeds {
    result.unit == unit and result.settles(account, account.paid)
  }

  claim if fails CreditTooLarge(named) { named.advertiser == advertiser }

  // What's due is what the payment's own credit exceeds its `paid` by. It's a cent less only where
  // that cent would take the total paid past the exact credit.
  claim if succeeds {
    shown = max(result.credit().units - result.paid.units, 0)
    is_too_much = shown > 0 and account.paid.units + shown > account.credit()
    result.due().units == if is_too_much { shown - millionths_per_cent } else { shown }
  }

  // Unless a fraction of a cent was rounded off `paid`, the amounts balance.
  claim if succeeds and result.paid == account.paid {
    result.paid + result.due() - result.overpaid() == result.credit()
  }

  (invalid_views, inflated_prices) = exact_credit(advertiser, account)
  credit = invalid_views + inflated_prices
  Payment {
    invalid_views: unit.round_down(invalid_views),
    inflated_prices: unit.round_down(credit) - unit.round_down(invalid_views),
    paid: unit.round_down(account.paid),
    unit,
    unpaid: max(credit - account.paid, 0),
  }
}

// Adds up the invalid views and the inflated prices of all of the account's days.
fn exact_credit(advertiser: Text, account: Account) -> (Amount, Amount) fails CreditTooLarge {
  claim fails == (account.credit() > largest_amount.units)
  claim if fails CreditTooLarge(named) { named.advertiser == advertiser }
  claim if succeeds {
    result.0.units == account.invalid_views() and result.1.units == account.inflated_prices()
  }

  var invalid_views: Amount = 0, inflated_prices: Amount = 0
  for _, day in account.days {
    invariant invalid_views.units + inflated_prices.units <= largest_amount.units

    room = largest_amount - invalid_views - inflated_prices
    if day.invalid_views + day.inflated_prices > room { fail CreditTooLarge { advertiser } }

    invalid_views += day.invalid_views
    inflated_prices += day.inflated_prices
  }

  (invalid_views, inflated_prices)
}
