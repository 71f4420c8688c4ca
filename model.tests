// Compares the library with a slow, plain model on generated logs. Amounts are a few millionths and
// there are few names, so that ties, rounding and caps all come up often.
import ./auction { Auction, Bid, Money, Placement, Weight }
import ./billing { Budget }
import ./ledger { Statement }
import ./repricing { Correction }
import ./rulings { AdInAuction, Rulings }
import ./samples { auction_of, january }

type Name = ann | bob | cy | di
type Small = Int where 0 <= it <= 12
type Few = Int where 1 <= it <= 3
type Ruled = nothing | still_nothing | bid | view | both

data Entry { name: Name, amount: Small, quality: Few, minimum: Few, is_shown: Bool, ruled: Ruled }

data Round { day: Few, entries: List<Entry> }
data World { rounds: List<Round>, fraudster: Name?, budgets: [Small; 4], second_day_budget: Small }

fn Entry.ran(self) -> Bool { @is_shown and @amount >= @minimum }

fn World.is_invalid_bid(self, entry: Entry) -> Bool {
  @fraudster == entry.name or entry.ruled is :bid | :both
}

fn World.budget(self, name: Name, day: Int) -> Int {
  if day == 2 { @second_day_budget } else { @budgets[Int(name)] }
}

// Best first. Of two that tie, one that ran comes first.
fn Round.ranked(self) -> List<Entry> {
  @entries.sorted_by(entry => (-entry.amount * entry.quality, not entry.ran()))
}

// Goes up from the minimum, a millionth at a time, until the next bid down is beaten.
fn model_price(entry: Entry, below: [Entry]) -> Int {
  next = below.first_where(other => other.name != entry.name and other.amount >= entry.minimum)
    else return entry.minimum
  var price: Int = entry.minimum
  while price * entry.quality < next.amount * next.quality { price += 1 }
  price
}

// Charges each view in turn until the budget runs out.
fn World.model_bill(self, name: Name, day: Int, drops_views: Bool, drops_bids: Bool) -> Int {
  var left = @budget(name, day)
  for round in @rounds.filter(round => round.day == day) {
    ranked = round.ranked()
    for at, entry in ranked {
      if entry.name != name or not entry.ran() { continue }
      is_honest = not @is_invalid_bid(entry)
      if is_honest and drops_views and entry.ruled is :view { continue }
      below =
        ranked[at + 1..].filter(other => not (is_honest and drops_bids and @is_invalid_bid(other)))
      left -= min(left, model_price(entry, below))
    }
  }

  @budget(name, day) - left
}

// Writes the world as a log, with each auction's bids worst first, and the rulings on it.
fn World.inputs(self) -> (List<Auction>, Rulings) {
  var log = List<Auction>(), rulings = Rulings {}
  for number, round in @rounds {
    ranked = round.ranked()
    var bids = List<Bid>()
    for at, entry in reverse ranked {
      ad = AdInAuction { auction: "a{number}", ad: "ad{at}" }
      if @fraudster == entry.name { rulings.fraudulent_bidders.add(entry.name.name) }
      if entry.ruled is :bid | :both { rulings.invalid_bids.add(ad) }
      if entry.ruled is :view | :both and entry.ran() { rulings.invalid_views.add(ad) }

      placement = Placement {
        slot: at + 1,
        minimum_price: Money.units(entry.minimum),
        price: Money.units(model_price(entry, ranked[at + 1..])),
      }

      bids.push(Bid {
        ad: ad.ad,
        advertiser: entry.name.name,
        amount: Money.units(entry.amount),
        quality: Weight.units(entry.quality),
        placement: if entry.ran() { placement } else { none },
      })
    }

    log.push(auction_of("a{number}", bids, round.day))
  }

  (log, rulings)
}

fn World.correct(self, log: [Auction], rulings: Rulings) -> Map<Text, Statement> {
  var budgets = Map<Text, Budget>()
  for name in Name.all {
    budgets[name.name] = Budget {
      daily: Money.units(@budgets[Int(name)]),
      by_day: Map.of_pairs([(january(2), Money.units(@second_day_budget))]),
    }
  }

  var correction = Correction.new(budgets, rulings)
  for auction in log { _ = correction.add(auction) }
  correction.statements()
}

test "every day's bill matches the model's" (world: World) {
  (log, rulings) = world.inputs()
  statements = world.correct(log, rulings)
  for name in Name.all {
    for day in 1..=3 {
      has_placement = world.rounds.any(
        round => round.day == day and round.entries.any(entry => entry.name == name and entry.ran())
      )
      found = statements.get(name.name)?.days.get(january(day))
      expect (found is not none) == has_placement
      bill = found else continue

      billed = world.model_bill(name, day, drops_views: false, drops_bids: false)
      without_views = world.model_bill(name, day, drops_views: true, drops_bids: false)
      corrected = world.model_bill(name, day, drops_views: true, drops_bids: true)
      expect (bill.billed.units, bill.corrected.units) == (billed, corrected)
      expect bill.invalid_views.units == billed - without_views
      expect bill.inflated_prices.units == without_views - corrected
    }
  }
}

test "the order of the auctions and of their bids makes no difference" (world: World) {
  (log, rulings) = world.inputs()
  backward = log.reversed().map(auction => Auction { ..auction, bids: auction.bids.reversed() })
  expect world.correct(backward, rulings) == world.correct(log, rulings)
}

test "there's no credit without a ruling, and none for a fraudulent bidder" (world: World) {
  (log, rulings) = world.inputs()
  for _, statement in world.correct(log, Rulings {}) { expect statement.total.credit() == 0 }
  for name, statement in world.correct(log, rulings) {
    if rulings.fraudulent_bidders.has(name) { expect statement.total.credit() == 0 }
  }
}
