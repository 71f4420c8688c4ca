// Sets an advertiser's credit against what it has already been paid.
pub module

import ./auction { Amount, largest_amount }
import ./settlement { Account }

// The credit's two parts cover all of an advertiser's days, and `paid` is from before the round.
pub type Payment {
  pub readonly invalid_views: Amount,
  pub readonly inflated_prices: Amount,
  pub readonly paid: Amount,
}
  claim @invalid_views.units + @inflated_prices.units <= largest_amount.units

pub fn Payment.credit(self) -> Amount { @invalid_views + @inflated_prices }

pub fn Payment.due(self) -> Amount {
  // Paying this brings the total paid up to the credit, and never past it.
  claim if @paid < @credit() { @paid + result == @credit() } else { result == 0 }

  max(@credit() - @paid, 0)
}

// This isn't taken back, but later credits are set against it.
pub fn Payment.overpaid(self) -> Amount {
  claim @paid + @due() - result == @credit()

  max(@paid - @credit(), 0)
}

pub data CreditTooLarge { advertiser: Text }

CreditTooLarge is Shown {
  fn text(self) -> Text {
    "the credit of \"{@advertiser}\" adds up to more than {largest_amount.text().with_commas()}"
  }
}

pub spec fn Payment.covers(self, account: Account) -> Bool {
  @invalid_views.units == account.invalid_views()
    and @inflated_prices.units == account.inflated_prices()
}

pub fn payment_for(advertiser: Text, account: Account) -> Payment fails CreditTooLarge {
  claim fails == (account.credit() > largest_amount.units)
  claim if succeeds { result.covers(account) and result.paid == account.paid }
  claim if fails CreditTooLarge(named) { named.advertiser == advertiser }

  var payment = Payment { invalid_views: 0, inflated_prices: 0, paid: account.paid }
  for _, day in account.days {
    if day.invalid_views + day.inflated_prices > largest_amount - payment.credit() {
      fail CreditTooLarge { advertiser }
    }

    payment = Payment {
      invalid_views: payment.invalid_views + day.invalid_views,
      inflated_prices: payment.inflated_prices + day.inflated_prices,
      paid: account.paid,
    }
  }

  payment
}
