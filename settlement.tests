import ./auction { largest_amount }
import ./samples { january, rulings_of }

const example = `{"rulings": {"fraudulent_bidders": ["bot"]},`
  + `"advertisers": {"ann": {"paid": 1, "days": {"2027-01-04":`
  + `{"spent": 7, "budget": 6, "invalid_views": 0, "inflated_prices": 1}}}}}`

fn refusal(text: Str) -> Text {
  _ = json.decode_strict<Settlement>(text) catch e { return "{e}" }
  "accepted"
}

fn with_day(spent: Str, budget: Str, invalid_views: Str, inflated_prices: Str) -> Text {
  example.replace(
    `7, "budget": 6, "invalid_views": 0, "inflated_prices": 1`,
    "{spent}, \"budget\": {budget}, \"invalid_views\": {invalid_views}, "
      + "\"inflated_prices\": {inflated_prices}",
  )
}

test "a settlement is read with its exact amounts" {
  day = SettledDay { spent: 7, budget: 6, invalid_views: 0, inflated_prices: 1 }
  ann = Account { paid: 1, days: Map.of_pairs([(january(4), day)]) }
  expect json.decode_strict<Settlement>(example)
    == Settlement { rulings: rulings_of(["bot"]), advertisers: Map.of_pairs([("ann", ann)]) }
}

test "a day's credit may reach what was spent and the budget, and not pass either" {
  expect refusal(with_day("6", "6", "2", "4")) == "accepted"
  expect refusal(with_day("6", "7", "2", "4.000001")).contains("above what was spent")
  expect refusal(with_day("7", "6", "2.000001", "4")).contains("above the budget")
  expect refusal(with_day("7", "6", "6.000001", "0")).contains("above the budget")

  most = largest_amount.text()
  expect refusal(with_day(most, most, most, "0")) == "accepted"
  expect refusal(with_day(most, most, most, most)).contains("above what was spent")
}

test "an amount that's negative or too precise is refused" {
  expect refusal(example.replace(`"paid": 1`, `"paid": -1`)).contains("can't be negative")
  expect refusal(with_day("7", "6", "-1", "2")).contains("can't be negative")
  expect refusal(example.replace(`"paid": 1`, `"paid": 0.9999999`)).contains("paid")
}

test "a field that's left out is refused, and never guessed" {
  field = each(
    "rulings",
    "advertisers",
    "paid",
    "days",
    "spent",
    "budget",
    "invalid_views",
    "inflated_prices",
  )

  // Unlike the strict reader, this one skips the name that it doesn't know.
  expect json.decode<Settlement>(example.replace("\"{field}\"", `"unknown"`)) fails
}

test "any settlement reads back from its text" (settlement: Settlement) {
  expect json.decode_strict<Settlement>(settlement.to_json()) == settlement
}

test "a settlement's text doesn't depend on its order" (settlement: Settlement) {
  var backward = Settlement.empty()
  backward.rulings = Rulings {
    fraudulent_bidders: Set.of(settlement.rulings.fraudulent_bidders.keys().reversed()),
    invalid_bids: Set.of(settlement.rulings.invalid_bids.keys().reversed()),
    invalid_views: Set.of(settlement.rulings.invalid_views.keys().reversed()),
  }

  for name in settlement.advertisers.keys().reversed() {
    account = settlement.advertisers[name]
    days = Map.of(account.days.keys().reversed(), day => (day, account.days[day]))
    backward.advertisers[name] = Account { paid: account.paid, days }
  }

  backward.auctions =
    Map.of(settlement.auctions.keys().reversed(), id => (id, settlement.auctions[id]))
  expect backward.to_json() == settlement.to_json()
}
