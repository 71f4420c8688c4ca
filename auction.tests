import json

fn read_auction(bids: Str) -> Auction {
  json.decode_strict<Auction>(`{"id":"a1","day":"2027-01-04","bids":[` + bids + "]}")
}

fn refusal(bids: Str) -> Text {
  _ = read_auction(bids) catch e { return "{e}" }
  "accepted"
}

const winner = `{"ad":"boots","advertiser":"ann","amount":5,"quality":0.5,`
  + `"placement":{"slot":1,"minimum_price":1,"price":2.25}}`

test "an auction is read with its exact amounts" {
  auction = read_auction(winner + `,{"ad":"tea","advertiser":"bob","amount":0.000001,"quality":1}`)
  expect auction.bids[0].placement == Placement { slot: 1, minimum_price: 1, price: 2.25 }
  expect auction.bids[1] == Bid { ad: "tea", advertiser: "bob", amount: 0.000001, quality: 1 }
}

test "a log that contradicts itself is refused" {
  expect refusal(winner.replace("2.25", "0.99")).contains("the price is below the minimum price")
  expect refusal(winner.replace("2.25", "5.01")).contains("the price is above the bid")
  expect refusal(winner + "," + winner).contains("an ad bids twice")
  expect refusal(winner + "," + winner.replace("boots", "hats")).contains("in the same slot")
}

test "a number that's out of range is refused, and never rounded" {
  expect refusal(winner.replace("0.5", "0")).contains("must be above 0")
  expect refusal(winner.replace(`price":1`, `price":-1`)).contains("can't be negative")
  expect refusal(winner.replace(`slot":1`, `slot":0`)).contains("must be 1 or more")
  expect refusal(winner.replace("2.25", "2.2500001")).contains("placement.price")
}

test "a price may equal its minimum or its bid, and not pass either by a millionth" {
  expect refusal(winner.replace("2.25", each("1", "5"))) == "accepted"
  expect refusal(winner.replace("2.25", "0.999999"))
    .contains("the price is below the minimum price")
  expect refusal(winner.replace("2.25", "5.000001")).contains("the price is above the bid")
}

test "a shared ad or slot is refused, even if all else differs" {
  other = `{"ad":"tea","advertiser":"bob","amount":3,"quality":1,`
    + `"placement":{"slot":2,"minimum_price":0,"price":0}}`
  bids = winner + `,{"ad":"maps","advertiser":"ann","amount":0,"quality":1},` + other
  expect refusal(bids) == "accepted"
  expect refusal(bids.replace("tea", "boots")).contains("an ad bids twice")
  expect refusal(bids.replace(`"slot":2`, `"slot":1`)).contains("in the same slot")
}

test "a losing bid can't be negative" {
  expect refusal(`{"ad":"tea","advertiser":"bob","amount":-0.000001,"quality":1}`)
    .contains("can't be negative")
}

test "a field that's left out is refused, and never guessed" {
  field = each(
    "id",
    "day",
    "bids",
    "ad",
    "advertiser",
    "amount",
    "quality",
    "slot",
    "minimum_price",
    "price",
  )
  line = `{"id":"a1","day":"2027-01-04","bids":[` + winner + "]}"
  expect json.decode<Auction>(line) succeeds

  // Unlike the strict reader, this one skips the name that it doesn't know.
  expect json.decode<Auction>(line.replace("\"{field}\"", `"unknown"`)) fails
}
