// What one round of rulings hands to the next: the rulings so far, the auctions that they applied
// to, each advertiser's corrected days and what it has been paid. Users may edit its file, so these
// types refuse what can't be right.
pub module

import json { Json }
import time
import ./auction { Amount }
import ./rulings { Rulings }

// `spent` is the day's logged prices before the cap. The last two fields are the day's credit.
pub data SettledDay {
  spent: Amount,
  budget: Amount,
  invalid_views: Amount,
  inflated_prices: Amount,
}
  where inflated_prices <= spent - invalid_views, "the credit is above what was spent",
    inflated_prices <= budget - invalid_views, "the credit is above the budget"

pub data Account { paid: Amount, days: Map<time.Date, SettledDay> }

// Only `auctions` has a default. A file that had lost any other field, here or in an account, would
// pay the same credit again.
pub data Settlement {
  rulings: Rulings,
  advertisers: Map<Text, Account>,
  // The day of each auction that had an invalid bid or view, by its id. Older files don't have it.
  auctions: Map<Text, time.Date> = Map(),
}

pub Settlement is Json { is_saved = true }

pub spec fn Account.invalid_views(self) -> Int {
  @days.values().sum(day => day.invalid_views.units)
}

pub spec fn Account.inflated_prices(self) -> Int {
  @days.values().sum(day => day.inflated_prices.units)
}

pub spec fn Account.credit(self) -> Int { @invalid_views() + @inflated_prices() }

pub spec fn Account.has_no_credit(self) -> Bool {
  every _, day in @days { day.invalid_views == 0 and day.inflated_prices == 0 }
}

pub spec fn Settlement.paid(self, advertiser: Text) -> Amount {
  @advertisers.get(advertiser)?.paid else 0
}

pub spec fn Settlement.day(self, advertiser: Text, day: time.Date) -> SettledDay? {
  (try @advertisers.get(advertiser)).days.get(day)
}

// The dates that any advertiser is settled for.
pub fn Settlement.days(self) -> Set<time.Date> {
  claim every day: time.Date {
    result.has(day) == any _, account in @advertisers { account.days.has(day) }
  }

  var days = Set<time.Date>()
  for _, account in @advertisers { days.extend(account.days.keys()) }
  days
}

// The settlement that a first round begins with.
pub fn Settlement.empty() -> Settlement { Settlement { rulings: Rulings {}, advertisers: Map() } }

// The settlement as one line of JSON. It's sorted, so equal settlements have the same text.
pub fn Settlement.to_json(self) -> Text {
  var advertisers = Map<Text, Account>()
  for name in @advertisers.keys().sorted() {
    account = @advertisers[name]
    days = Map.of(account.days.keys().sorted(), day => (day, account.days[day]))
    advertisers[name] = Account { paid: account.paid, days }
  }

  auctions = Map.of(@auctions.keys().sorted(), id => (id, @auctions[id]))
  json.encode(Settlement { rulings: @rulings.sorted(), advertisers, auctions })
}
