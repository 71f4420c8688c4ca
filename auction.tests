import json

fn read_auction(bids: Str) -> Auction {
  json.decode_strict<Auction>(`{"id":"a1","day":"2027-01-04","bids":[` + bids + "]}")
}

fn refusal(bids: Str) -> Text {
  _ = read_auction(bids) catch e { return "{e}" }
  "accepted"
}

const winner = `{"ad":"boots","advertiser":"ann","amount":5,"quality":0.5,`
  + `"placement":{"slot":1,"minimum_price":1,"price":2.25}}`

test "an auction is read with its exact amounts" {
  auction = read_auction(winner + `,{"ad":"tea","advertiser":"bob","amount":0.000001,"quality":1}`)
  expect auction.bids[0].placement == Placement { slot: 1, minimum_price: 1, price: 2.25 }
  expect auction.bids[1] == Bid { ad: "tea", advertiser: "bob", amount: 0.000001, quality: 1 }
}

test "a log that contradicts itself is refused" {
  expect refusal(winner.replace("2.25", "0.99")).contains("the price is below the minimum price")
  expect refusal(winner.replace("2.25", "5.01")).contains("the price is above the bid")
  expect refusal(winner + "," + winner).contains("an ad bids twice")
  expect refusal(winner + "," + winner.replace("boots", "hats")).contains("in the same slot")
}

test "a number that's out of range is refused, and never rounded" {
  expect refusal(winner.replace("0.5", "0")).contains("must be above 0")
  expect refusal(winner.replace(`price":1`, `price":-1`)).contains("can't be negative")
  expect refusal(winner.replace(`slot":1`, `slot":0`)).contains("must be 1 or more")
  expect refusal(winner.replace("2.25", "2.2500001")).contains("placement.price")
}
