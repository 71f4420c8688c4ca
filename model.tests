// Compares the library's prices and bills with a slow, plain model, on generated logs. Amounts are
// a few millionths and there are few names, so that ties, rounding and caps all come up often.
// model_rounds.tests and model_cents.tests build on this model.
import random
import ./auction { Auction, Bid, Money, Placement, Weight }
import ./billing { Budget }
import ./ledger { Statement }
import ./repricing { Correction }
import ./rulings { AdInAuction, Rulings }
import ./samples { auction_of, january }

pub type Name = ann | bob | cy | di
pub type Small = Int where 0 <= it <= 12
pub type Few = Int where 1 <= it <= 3
pub type Minimum = Int where 0 <= it <= 3
pub type Ruled = nothing | still_nothing | bid | view | both

// How the logged price compares with the rule's.
pub type Charged = by_rule | rounded_down | discount(Few) | surcharge(Few)

pub data Entry {
  name: Name,
  amount: Small,
  quality: Few,
  minimum: Minimum,
  is_shown: Bool,
  page: Few,  // An earlier page has earlier slots, whatever the scores are.
  charged: Charged,
  ruled: Ruled,
}

pub data ModelAuction { day: Few, entries: List<Entry> }

pub data World {
  auctions: List<ModelAuction>,
  fraudster: Name?,
  budgets: [Small; 4],
  second_day_budget: Small,
}

pub fn Entry.ran(self) -> Bool { @is_shown and @amount >= @minimum }

pub fn World.is_invalid_bid(self, entry: Entry) -> Bool {
  @fraudster == entry.name or entry.ruled is :bid | :both
}

pub fn World.budget(self, name: Name, day: Int) -> Int {
  if day == 2 { @second_day_budget } else { @budgets[Int(name)] }
}

// Best first. Of two that tie, one that ran comes first, and then one on an earlier page.
pub fn ModelAuction.ranked(self) -> List<Entry> {
  @entries.sorted_by(entry => (-entry.amount * entry.quality, not entry.ran(), entry.page))
}

fn score_to_beat(entry: Entry, below: [Entry]) -> Int {
  next = below.first_where(other => other.name != entry.name and other.amount >= entry.minimum)
    else return 0
  next.amount * next.quality
}

// Goes up from the minimum, a millionth at a time, until the next bid down is beaten.
fn model_price(entry: Entry, below: [Entry]) -> Int {
  var price: Int = entry.minimum
  while price * entry.quality < score_to_beat(entry, below) { price += 1 }
  price
}

// A log that's accepted has every price between its minimum and its bid.
pub fn logged_price(entry: Entry, below: [Entry]) -> Int {
  price = match entry.charged {
    :by_rule => model_price(entry, below)
    :rounded_down => score_to_beat(entry, below) / entry.quality
    :discount(off) => model_price(entry, below) - off
    :surcharge(extra) => model_price(entry, below) + extra
  }

  max(entry.minimum, min(price, entry.amount))
}

fn model_surcharge(entry: Entry, below: [Entry]) -> Int {
  max(logged_price(entry, below) - model_price(entry, below), 0)
}

// What one view costs before the cap, with either kind of ruling applied or not.
fn World.model_cost(
  self,
  entry: Entry,
  below: [Entry],
  drops_views: Bool,
  drops_bids: Bool,
) -> Int {
  logged = logged_price(entry, below)
  if @is_invalid_bid(entry) { return logged }
  if drops_views and entry.ruled is :view { return 0 }

  if not drops_bids { return logged }

  honest_price = model_price(entry, below.filter(other => not @is_invalid_bid(other)))
  min(logged, honest_price + model_surcharge(entry, below))
}

// Charges each view in turn until the budget runs out.
pub fn World.model_bill(self, name: Name, day: Int, drops_views: Bool, drops_bids: Bool) -> Int {
  var left = @budget(name, day)
  for auction in @auctions.filter(auction => auction.day == day) {
    ranked = auction.ranked()
    for at, entry in ranked {
      if entry.name != name or not entry.ran() { continue }
      left -= min(left, @model_cost(entry, ranked[at + 1..], drops_views, drops_bids))
    }
  }

  @budget(name, day) - left
}

// Writes the world as a log, with each auction's bids worst first, and the rulings on it.
pub fn World.inputs(self) -> (List<Auction>, Rulings) {
  var log = List<Auction>(), rulings = Rulings {}
  for number, auction in @auctions {
    ranked = auction.ranked()
    var bids = List<Bid>()
    for at, entry in reverse ranked {
      ad = AdInAuction { auction: "a{number}", ad: "ad{at}" }
      if @fraudster == entry.name { rulings.fraudulent_bidders.add(entry.name.name) }
      if entry.ruled is :bid | :both { rulings.invalid_bids.add(ad) }
      if entry.ruled is :view | :both and entry.ran() { rulings.invalid_views.add(ad) }

      placement = Placement {
        slot: (entry.page - 1) * ranked.size + at + 1,
        minimum_price: Money.units(entry.minimum),
        price: Money.units(logged_price(entry, ranked[at + 1..])),
      }

      bids.push(Bid {
        ad: ad.ad,
        advertiser: entry.name.name,
        amount: Money.units(entry.amount),
        quality: Weight.units(entry.quality),
        placement: if entry.ran() { placement } else { none },
      })
    }

    log.push(auction_of("a{number}", bids, auction.day))
  }

  (log, rulings)
}

// Each placement's auction and surcharge, in the order of the log that `inputs` writes.
pub fn World.surcharges(self) -> List<(Text, Int)> {
  var surcharges = List<(Text, Int)>()
  for number, auction in @auctions {
    ranked = auction.ranked()
    for at, entry in reverse ranked {
      if entry.ran() {
        surcharges.push(("a{number}", model_surcharge(entry, ranked[at + 1..])))
      }
    }
  }

  surcharges
}

pub fn World.budgets_by_name(self) -> Map<Text, Budget> {
  var budgets = Map<Text, Budget>()
  for name in Name.all {
    budgets[name.name] = Budget {
      daily: Money.units(@budgets[Int(name)]),
      by_day: Map.of_pairs([(january(2), Money.units(@second_day_budget))]),
    }
  }

  budgets
}

pub fn World.correct(self, log: [Auction], rulings: Rulings) -> Map<Text, Statement> {
  var correction = Correction.new(@budgets_by_name(), rulings)
  for auction in log { _ = correction.add(auction) }
  correction.statements()
}

// A cap often hides a wrong price, so this compares the prices before it.
fn expect_model_prices(world: World) {
  (log, rulings) = world.inputs()
  var correction = Correction.new(Map(), rulings)
  for number, auction in world.auctions {
    ranked = auction.ranked()
    var expected = List<(Text, Int, Int)>()
    for at, entry in reverse ranked {
      cost = world.model_cost(entry, ranked[at + 1..], drops_views: true, drops_bids: true)
      if entry.ran() {
        expected.push(("ad{at}", cost, model_surcharge(entry, ranked[at + 1..])))
      }
    }

    charges = correction.add(log[number])
    expect charges.map(charge => (charge.ad, charge.corrected_price.units, charge.surcharge.units))
      == expected
  }
}

fn expect_model_bills(world: World) {
  (log, rulings) = world.inputs()
  statements = world.correct(log, rulings)
  for name in Name.all {
    for day in 1..=3 {
      has_placement = world.auctions.any(
        auction => auction.day == day
          and auction.entries.any(entry => entry.name == name and entry.ran())
      )
      found = statements.get(name.name)?.days.get(january(day))
      expect (found is not none) == has_placement
      bill = found else continue

      billed = world.model_bill(name, day, drops_views: false, drops_bids: false)
      without_views = world.model_bill(name, day, drops_views: true, drops_bids: false)
      corrected = world.model_bill(name, day, drops_views: true, drops_bids: true)
      expect (bill.billed.units, bill.corrected.units) == (billed, corrected)
      expect bill.invalid_views.units == billed - without_views
      expect bill.inflated_prices.units == without_views - corrected
    }
  }
}

test "every placement's price matches the model's" (world: World) { expect_model_prices(world) }

test "every day's bill matches the model's" (world: World) { expect_model_bills(world) }

// Generated worlds lean toward empty lists and the ends of ranges, so an unusual price seldom meets
// both a ruling and a cap in them. This draws each value evenly.
pub fn busy_world(seed: Int) -> World {
  var rng = random.new(seed), auctions = List<ModelAuction>()
  for _ in 0..4 {
    var entries = List<Entry>()
    for _ in 0..5 {
      step: Few = 1 + rng.below(3)
      ways: [Charged; 4] = [:by_rule, :rounded_down, :discount(step), :surcharge(step)]
      entries.push(Entry {
        name: Name.all[rng.below(4)],
        amount: rng.below(13),
        quality: 1 + rng.below(3),
        minimum: rng.below(4),
        is_shown: rng.below(3) > 0,
        page: 1 + rng.below(3),
        charged: ways[rng.below(4)],
        ruled: if rng.below(2) == 0 { :nothing } else { Ruled.all[rng.below(5)] },
      })
    }

    auctions.push(ModelAuction { day: 1 + rng.below(3), entries })
  }

  World {
    auctions,
    fraudster: Name.all.get(rng.below(6)),
    budgets: [rng.below(13), rng.below(13), rng.below(13), rng.below(13)],
    second_day_budget: rng.below(13),
  }
}

type Oddity = discounted | rounded_down | surcharged | out_of_order | no_minimum

// What's unusual about the placements that a ruling repriced, on a day that reached its cap and
// still earned a credit.
fn World.oddities(self) -> Set<Oddity> {
  var found = Set<Oddity>()
  for auction in @auctions {
    ranked = auction.ranked()
    for at, entry in ranked {
      below = ranked[at + 1..]
      logged = logged_price(entry, below)
      billed = @model_bill(entry.name, auction.day, drops_views: false, drops_bids: false)
      corrected = @model_bill(entry.name, auction.day, drops_views: true, drops_bids: true)
      if not entry.ran()
          or @model_cost(entry, below, drops_views: false, drops_bids: true) == logged {
        continue
      }

      if billed < @budget(entry.name, auction.day) or corrected == billed { continue }

      by_rule = model_price(entry, below)
      if logged < by_rule {
        found.add(if entry.charged is :rounded_down { :rounded_down } else { :discounted })
      }

      if logged > by_rule { found.add(:surcharged) }
      if below.any(other => other.ran() and other.page < entry.page) { found.add(:out_of_order) }
      if entry.minimum == 0 { found.add(:no_minimum) }
    }
  }

  found
}

test "busy logs match the model, with each unusual price under both a ruling and a cap" {
  var seen = List<Oddity>()
  for seed in 0..2_000 {
    world = busy_world(seed)
    expect_model_prices(world)
    expect_model_bills(world)
    seen.extend(world.oddities().keys())
  }

  for oddity in Oddity.all { expect seen.count(one => one == oddity) >= 10 }
}

test "the order of the auctions and of their bids makes no difference" (world: World) {
  (log, rulings) = world.inputs()
  backward = log.reversed().map(auction => Auction { ..auction, bids: auction.bids.reversed() })
  expect world.correct(backward, rulings) == world.correct(log, rulings)
}

test "there's no credit without a ruling, and none for a fraudulent bidder" (world: World) {
  (log, rulings) = world.inputs()
  for _, statement in world.correct(log, Rulings {}) { expect statement.total.credit() == 0 }
  for name, statement in world.correct(log, rulings) {
    if rulings.fraudulent_bidders.has(name) { expect statement.total.credit() == 0 }
  }
}

// This is when a later round on the same log can't leave an advertiser overpaid.
test "later rulings never lower a credit, unless they're against the advertiser's own bids" {
  var raised = 0
  for seed in 0..2_000 {
    world = busy_world(seed)
    (log, later) = world.inputs()
    var rng = random.new(seed + 2_000), earlier = Rulings {}
    for name in later.fraudulent_bidders {
      if rng.below(2) == 0 { earlier.fraudulent_bidders.add(name) }
    }

    for bid in later.invalid_bids {
      if rng.below(2) == 0 { earlier.invalid_bids.add(bid) }
    }

    for view in later.invalid_views {
      if rng.below(2) == 0 { earlier.invalid_views.add(view) }
    }

    paid = world.correct(log, earlier)
    for name, statement in world.correct(log, later) {
      loses_a_bid = log.any(auction => auction.bids.any(bid => {
        bid.advertiser == name
          and later.is_invalid_bid(auction.id, bid) != earlier.is_invalid_bid(auction.id, bid)
      }))

      if loses_a_bid { continue }

      expect statement.total.credit() >= paid[name].total.credit()
      if statement.total.credit() > paid[name].total.credit() { raised += 1 }
    }
  }

  expect raised >= 100
}
