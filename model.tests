// Compares the library with a slow, plain model on generated logs. Amounts are a few millionths and
// there are few names, so that ties, rounding and caps all come up often.
import random
import time
import ./auction { Auction, Bid, Money, Placement, Weight }
import ./billing { Budget }
import ./ledger { Statement }
import ./payments { Unit }
import ./repricing { Correction, UnmatchedRuling }
import ./rounds { AuctionConflict, DayConflict, Payout, Round }
import ./rulings { AdInAuction, Rulings }
import ./samples { auction_of, january }
import ./settlement { SettledDay, Settlement }

type Name = ann | bob | cy | di
type Small = Int where 0 <= it <= 12
type Few = Int where 1 <= it <= 3
type Minimum = Int where 0 <= it <= 3
type Ruled = nothing | still_nothing | bid | view | both

// How the logged price compares with the rule's.
type Charged = by_rule | rounded_down | discount(Few) | surcharge(Few)

data Entry {
  name: Name,
  amount: Small,
  quality: Few,
  minimum: Minimum,
  is_shown: Bool,
  page: Few,  // An earlier page has earlier slots, whatever the scores are.
  charged: Charged,
  ruled: Ruled,
}

data ModelAuction { day: Few, entries: List<Entry> }

pub data World {
  auctions: List<ModelAuction>,
  fraudster: Name?,
  budgets: [Small; 4],
  second_day_budget: Small,
}

fn Entry.ran(self) -> Bool { @is_shown and @amount >= @minimum }

fn World.is_invalid_bid(self, entry: Entry) -> Bool {
  @fraudster == entry.name or entry.ruled is :bid | :both
}

fn World.budget(self, name: Name, day: Int) -> Int {
  if day == 2 { @second_day_budget } else { @budgets[Int(name)] }
}

// Best first. Of two that tie, one that ran comes first, and then one on an earlier page.
fn ModelAuction.ranked(self) -> List<Entry> {
  @entries.sorted_by(entry => (-entry.amount * entry.quality, not entry.ran(), entry.page))
}

fn score_to_beat(entry: Entry, below: [Entry]) -> Int {
  next = below.first_where(other => other.name != entry.name and other.amount >= entry.minimum)
    else return 0
  next.amount * next.quality
}

// Goes up from the minimum, a millionth at a time, until the next bid down is beaten.
fn model_price(entry: Entry, below: [Entry]) -> Int {
  var price: Int = entry.minimum
  while price * entry.quality < score_to_beat(entry, below) { price += 1 }
  price
}

// A log that's accepted has every price between its minimum and its bid.
fn logged_price(entry: Entry, below: [Entry]) -> Int {
  price = match entry.charged {
    :by_rule => model_price(entry, below)
    :rounded_down => score_to_beat(entry, below) / entry.quality
    :discount(off) => model_price(entry, below) - off
    :surcharge(extra) => model_price(entry, below) + extra
  }

  max(entry.minimum, min(price, entry.amount))
}

fn model_surcharge(entry: Entry, below: [Entry]) -> Int {
  max(logged_price(entry, below) - model_price(entry, below), 0)
}

// What one view costs before the cap, with either kind of ruling applied or not.
fn World.model_cost(
  self,
  entry: Entry,
  below: [Entry],
  drops_views: Bool,
  drops_bids: Bool,
) -> Int {
  logged = logged_price(entry, below)
  if @is_invalid_bid(entry) { return logged }
  if drops_views and entry.ruled is :view { return 0 }

  if not drops_bids { return logged }

  honest_price = model_price(entry, below.filter(other => not @is_invalid_bid(other)))
  min(logged, honest_price + model_surcharge(entry, below))
}

// Charges each view in turn until the budget runs out.
fn World.model_bill(self, name: Name, day: Int, drops_views: Bool, drops_bids: Bool) -> Int {
  var left = @budget(name, day)
  for auction in @auctions.filter(auction => auction.day == day) {
    ranked = auction.ranked()
    for at, entry in ranked {
      if entry.name != name or not entry.ran() { continue }
      left -= min(left, @model_cost(entry, ranked[at + 1..], drops_views, drops_bids))
    }
  }

  @budget(name, day) - left
}

// Writes the world as a log, with each auction's bids worst first, and the rulings on it.
pub fn World.inputs(self) -> (List<Auction>, Rulings) {
  var log = List<Auction>(), rulings = Rulings {}
  for number, auction in @auctions {
    ranked = auction.ranked()
    var bids = List<Bid>()
    for at, entry in reverse ranked {
      ad = AdInAuction { auction: "a{number}", ad: "ad{at}" }
      if @fraudster == entry.name { rulings.fraudulent_bidders.add(entry.name.name) }
      if entry.ruled is :bid | :both { rulings.invalid_bids.add(ad) }
      if entry.ruled is :view | :both and entry.ran() { rulings.invalid_views.add(ad) }

      placement = Placement {
        slot: (entry.page - 1) * ranked.size + at + 1,
        minimum_price: Money.units(entry.minimum),
        price: Money.units(logged_price(entry, ranked[at + 1..])),
      }

      bids.push(Bid {
        ad: ad.ad,
        advertiser: entry.name.name,
        amount: Money.units(entry.amount),
        quality: Weight.units(entry.quality),
        placement: if entry.ran() { placement } else { none },
      })
    }

    log.push(auction_of("a{number}", bids, auction.day))
  }

  (log, rulings)
}

// Each placement's auction and surcharge, in the order of the log that `inputs` writes.
pub fn World.surcharges(self) -> List<(Text, Int)> {
  var surcharges = List<(Text, Int)>()
  for number, auction in @auctions {
    ranked = auction.ranked()
    for at, entry in reverse ranked {
      if entry.ran() {
        surcharges.push(("a{number}", model_surcharge(entry, ranked[at + 1..])))
      }
    }
  }

  surcharges
}

pub fn World.budgets_by_name(self) -> Map<Text, Budget> {
  var budgets = Map<Text, Budget>()
  for name in Name.all {
    budgets[name.name] = Budget {
      daily: Money.units(@budgets[Int(name)]),
      by_day: Map.of_pairs([(january(2), Money.units(@second_day_budget))]),
    }
  }

  budgets
}

fn World.correct(self, log: [Auction], rulings: Rulings) -> Map<Text, Statement> {
  var correction = Correction.new(@budgets_by_name(), rulings)
  for auction in log { _ = correction.add(auction) }
  correction.statements()
}

// A cap often hides a wrong price, so this compares the prices before it.
fn expect_model_prices(world: World) {
  (log, rulings) = world.inputs()
  var correction = Correction.new(Map(), rulings)
  for number, auction in world.auctions {
    ranked = auction.ranked()
    var expected = List<(Text, Int, Int)>()
    for at, entry in reverse ranked {
      cost = world.model_cost(entry, ranked[at + 1..], drops_views: true, drops_bids: true)
      if entry.ran() {
        expected.push(("ad{at}", cost, model_surcharge(entry, ranked[at + 1..])))
      }
    }

    charges = correction.add(log[number])
    expect charges.map(charge => (charge.ad, charge.corrected_price.units, charge.surcharge.units))
      == expected
  }
}

fn expect_model_bills(world: World) {
  (log, rulings) = world.inputs()
  statements = world.correct(log, rulings)
  for name in Name.all {
    for day in 1..=3 {
      has_placement = world.auctions.any(
        auction => auction.day == day
          and auction.entries.any(entry => entry.name == name and entry.ran())
      )
      found = statements.get(name.name)?.days.get(january(day))
      expect (found is not none) == has_placement
      bill = found else continue

      billed = world.model_bill(name, day, drops_views: false, drops_bids: false)
      without_views = world.model_bill(name, day, drops_views: true, drops_bids: false)
      corrected = world.model_bill(name, day, drops_views: true, drops_bids: true)
      expect (bill.billed.units, bill.corrected.units) == (billed, corrected)
      expect bill.invalid_views.units == billed - without_views
      expect bill.inflated_prices.units == without_views - corrected
    }
  }
}

test "every placement's price matches the model's" (world: World) { expect_model_prices(world) }

test "every day's bill matches the model's" (world: World) { expect_model_bills(world) }

// Generated worlds lean toward empty lists and the ends of ranges, so an unusual price seldom meets
// both a ruling and a cap in them. This draws each value evenly.
pub fn busy_world(seed: Int) -> World {
  var rng = random.new(seed), auctions = List<ModelAuction>()
  for _ in 0..4 {
    var entries = List<Entry>()
    for _ in 0..5 {
      step: Few = 1 + rng.below(3)
      ways: [Charged; 4] = [:by_rule, :rounded_down, :discount(step), :surcharge(step)]
      entries.push(Entry {
        name: Name.all[rng.below(4)],
        amount: rng.below(13),
        quality: 1 + rng.below(3),
        minimum: rng.below(4),
        is_shown: rng.below(3) > 0,
        page: 1 + rng.below(3),
        charged: ways[rng.below(4)],
        ruled: if rng.below(2) == 0 { :nothing } else { Ruled.all[rng.below(5)] },
      })
    }

    auctions.push(ModelAuction { day: 1 + rng.below(3), entries })
  }

  World {
    auctions,
    fraudster: Name.all.get(rng.below(6)),
    budgets: [rng.below(13), rng.below(13), rng.below(13), rng.below(13)],
    second_day_budget: rng.below(13),
  }
}

type Oddity = discounted | rounded_down | surcharged | out_of_order | no_minimum

// What's unusual about the placements that a ruling repriced, on a day that reached its cap and
// still earned a credit.
fn World.oddities(self) -> Set<Oddity> {
  var found = Set<Oddity>()
  for auction in @auctions {
    ranked = auction.ranked()
    for at, entry in ranked {
      below = ranked[at + 1..]
      logged = logged_price(entry, below)
      billed = @model_bill(entry.name, auction.day, drops_views: false, drops_bids: false)
      corrected = @model_bill(entry.name, auction.day, drops_views: true, drops_bids: true)
      if not entry.ran()
          or @model_cost(entry, below, drops_views: false, drops_bids: true) == logged {
        continue
      }

      if billed < @budget(entry.name, auction.day) or corrected == billed { continue }

      by_rule = model_price(entry, below)
      if logged < by_rule {
        found.add(if entry.charged is :rounded_down { :rounded_down } else { :discounted })
      }

      if logged > by_rule { found.add(:surcharged) }
      if below.any(other => other.ran() and other.page < entry.page) { found.add(:out_of_order) }
      if entry.minimum == 0 { found.add(:no_minimum) }
    }
  }

  found
}

test "busy logs match the model, with each unusual price under both a ruling and a cap" {
  var seen = List<Oddity>()
  for seed in 0..2_000 {
    world = busy_world(seed)
    expect_model_prices(world)
    expect_model_bills(world)
    seen.extend(world.oddities().keys())
  }

  for oddity in Oddity.all { expect seen.count(one => one == oddity) >= 10 }
}

test "the order of the auctions and of their bids makes no difference" (world: World) {
  (log, rulings) = world.inputs()
  backward = log.reversed().map(auction => Auction { ..auction, bids: auction.bids.reversed() })
  expect world.correct(backward, rulings) == world.correct(log, rulings)
}

test "there's no credit without a ruling, and none for a fraudulent bidder" (world: World) {
  (log, rulings) = world.inputs()
  for _, statement in world.correct(log, Rulings {}) { expect statement.total.credit() == 0 }
  for name, statement in world.correct(log, rulings) {
    if rulings.fraudulent_bidders.has(name) { expect statement.total.credit() == 0 }
  }
}

// This is when a later round on the same log can't leave an advertiser overpaid.
test "later rulings never lower a credit, unless they're against the advertiser's own bids" {
  var raised = 0
  for seed in 0..2_000 {
    world = busy_world(seed)
    (log, later) = world.inputs()
    var rng = random.new(seed + 2_000), earlier = Rulings {}
    for name in later.fraudulent_bidders {
      if rng.below(2) == 0 { earlier.fraudulent_bidders.add(name) }
    }

    for bid in later.invalid_bids {
      if rng.below(2) == 0 { earlier.invalid_bids.add(bid) }
    }

    for view in later.invalid_views {
      if rng.below(2) == 0 { earlier.invalid_views.add(view) }
    }

    paid = world.correct(log, earlier)
    for name, statement in world.correct(log, later) {
      loses_a_bid = log.any(auction => auction.bids.any(bid => {
        bid.advertiser == name
          and later.is_invalid_bid(auction.id, bid) != earlier.is_invalid_bid(auction.id, bid)
      }))

      if loses_a_bid { continue }

      expect statement.total.credit() >= paid[name].total.credit()
      if statement.total.credit() > paid[name].total.credit() { raised += 1 }
    }
  }

  expect raised >= 100
}

// One round of payments on a world of four auctions: those that its log has, those whose rulings
// come with it, whether the fraudster's does, and the day that the log gives each.
data Step {
  logged: [Bool; 4],
  ruled: [Bool; 4],
  names_fraudster: Bool,
  second_day_budget: Small,
  days: List<Few>,
}

fn Step.has_day(self, day: Int) -> Bool { [0, 1, 2, 3].any(at => @logged[at] and @days[at] == day) }

data ModelDay { spent: Int, budget: Int, invalid_views: Int, inflated_prices: Int }

data ModelSettlement {
  ruled: [Bool; 4] = [false; 4],
  fraudster: Name? = none,
  days: Map<(Name, Int), ModelDay> = Map(),
  paid: Map<Name, Int> = Map(),
  remembered: [Int?; 4] = [none; 4],  // Each auction's day.
}

// The world as a step sees it. An auction that isn't in its log has no bids.
fn World.seen_by(self, step: Step, ruled: [Bool; 4], fraudster: Name?) -> World {
  var seen = World { ..self, fraudster, second_day_budget: step.second_day_budget }
  for number, edit auction in seen.auctions {
    auction.day = step.days[number]
    if not step.logged[number] { auction.entries.clear() }
    if not ruled[number] {
      for edit entry in auction.entries { entry.ruled = :nothing }
    }
  }

  seen
}

// Returns none if the advertiser had no placement on that day.
fn World.model_day(self, name: Name, day: Int) -> ModelDay? {
  var prices = List<Int>()
  for auction in @auctions.filter(auction => auction.day == day) {
    ranked = auction.ranked()
    for at, entry in ranked {
      if entry.name == name and entry.ran() { prices.push(logged_price(entry, ranked[at + 1..])) }
    }
  }

  if prices.is_empty() { return none }
  billed = @model_bill(name, day, drops_views: false, drops_bids: false)
  without_views = @model_bill(name, day, drops_views: true, drops_bids: false)
  corrected = @model_bill(name, day, drops_views: true, drops_bids: true)
  ModelDay {
    spent: prices.sum(),
    budget: @budget(name, day),
    invalid_views: billed - without_views,
    inflated_prices: without_views - corrected,
  }
}

type ModelRefusal = day_conflict(Name, Int) | auction_conflict(auction: Int, day: Int)

// Returns each advertiser's invalid views, inflated prices, paid, due and overpaid.
fn ModelSettlement.run(edit self, world: World, step: Step) -> Map<Text, List<Int>> {
  var next = copy self
  for number, auction in world.auctions {
    if not step.logged[number] { continue }
    if step.ruled[number] { next.ruled[number] = true }
    if step.names_fraudster and auction.entries.any(entry => world.fraudster == entry.name) {
      next.fraudster = world.fraudster
    }
  }

  seen = world.seen_by(step, next.ruled, next.fraudster)
  var rows = Map<Text, List<Int>>()
  for name in Name.all {
    var views = 0, prices = 0, has_row = false
    for day in 1..=3 {
      fresh = seen.model_day(name, day)
      if step.has_day(day) and @days.get((name, day)) is some(settled) {
        agrees = fresh is some(now) and now.spent >= settled.spent and now.budget == settled.budget
        if not agrees { fail ModelRefusal.day_conflict(name, day) }
      }

      var latest = fresh else @days.get((name, day)) else continue
      if next.fraudster == name {
        latest = ModelDay { ..latest, invalid_views: 0, inflated_prices: 0 }
      }

      next.days[(name, day)] = latest
      views += latest.invalid_views
      prices += latest.inflated_prices
      has_row = true
    }

    if not has_row { continue }
    paid = @paid.get(name) else 0
    next.paid[name] = max(paid, views + prices)
    rows[name.name] = [
      views,
      prices,
      paid,
      next.paid[name] - paid,
      next.paid[name] - views - prices,
    ]
  }

  for number, auction in seen.auctions {
    if @remembered[number] is some(day) {
      is_conflict = if step.logged[number] { auction.day != day } else { step.has_day(day) }
      if is_conflict { fail ModelRefusal.auction_conflict(number, day) }
    }

    if auction.entries.any(
      entry => seen.is_invalid_bid(entry) or (entry.ruled is :view and entry.ran())
    ) {
      next.remembered[number] = auction.day
    }
  }

  self = next
  rows
}

// What the library is given for one round, apart from the settlement.
data RoundInput { log: List<Auction>, rulings: Rulings, budgets: Map<Text, Budget> }

// Returns the round once its log is in.
fn RoundInput.round_on(self, settled: Settlement) -> Round {
  var round = Round.new(settled, @budgets, @rulings)
  for auction in @log { _ = round.add(auction) }
  round
}

fn World.input_of(self, log: [Auction], rulings: Rulings = Rulings {}) -> RoundInput {
  RoundInput { log, rulings, budgets: @budgets_by_name() }
}

fn Step.input(self, world: World) -> RoundInput {
  seen = world.seen_by(self, @ruled, if @names_fraudster { world.fraudster } else { none })
  (all, rulings) = seen.inputs()
  seen.input_of([0, 1, 2, 3].filter(at => @logged[at]).map(at => all[at]), rulings)
}

fn some_auctions(edit rng: random.Rng, chances_in_three: Int) -> [Bool; 4] {
  var chosen = [false; 4]
  for edit is_chosen in chosen { is_chosen = rng.below(3) < chances_in_three }
  chosen
}

fn Step.random(world: World, edit rng: random.Rng) -> Step {
  Step {
    logged: some_auctions(edit rng, 2),
    ruled: some_auctions(edit rng, 1),
    names_fraudster: rng.below(4) == 0,
    second_day_budget: if rng.below(8) == 0 { rng.below(13) } else { world.second_day_budget },
    days: world.auctions.map(auction => if rng.below(12) == 0 {
      1 + rng.below(3)
    } else {
      auction.day
    }),
  }
}

fn expect_model_days(settlement: Settlement, model: ModelSettlement) {
  expect settlement.auctions.size == model.remembered.count(day => day is not none)
  for number, remembered in model.remembered {
    expect settlement.auctions.get("a{number}") == remembered.map(day => january(day))
  }

  expect settlement.advertisers.values().sum(account => account.days.size) == model.days.size
  for (name, day), expected in model.days {
    account = settlement.advertisers[name.name]
    found = account.days[january(day)]
    expect account.paid.units == model.paid[name]
    expect expected == ModelDay {
      spent: found.spent.units,
      budget: found.budget.units,
      invalid_views: found.invalid_views.units,
      inflated_prices: found.inflated_prices.units,
    }
  }
}

test "rounds on overlapping logs match the model, and have nothing due if they're run again" {
  var day_conflicts = 0, auction_conflicts = 0, topped_up = 0, overpaid = 0
  for seed in 0..4_000 {
    world = busy_world(seed)
    var rng = random.new(seed + 4_000), settled = Settlement.empty(), model = ModelSettlement {}
    for _ in 0..6 {
      step = Step.random(world, edit rng)
      input = step.input(world)
      rows = model.run(world, step) catch refusal {
        match refusal {
          :day_conflict(name, date) => {
            day_conflicts += 1
            expect input.round_on(settled).payout() fails DayConflict { advertiser, day, .. }
              and (advertiser, day) == (name.name, january(date))
          }
          :auction_conflict(number, date) => {
            auction_conflicts += 1
            expect input.round_on(settled).payout() fails AuctionConflict { auction, day, .. }
              and (auction, day) == ("a{number}", january(date))
          }
        }

        continue
      }

      payout = input.round_on(settled).payout()
      expect payout.payments.size == rows.size
      for name, payment in payout.payments {
        parts = [payment.invalid_views, payment.inflated_prices, payment.paid]
        expect parts.map(part => part.units) + [payment.due().units, payment.overpaid().units]
          == rows[name]
        if payment.paid > 0 and payment.due() > 0 { topped_up += 1 }
        if payment.overpaid() > 0 { overpaid += 1 }
      }

      settled = payout.next
      expect_model_days(settled, model)

      again = input.round_on(settled).payout()
      expect again.next == settled and again.payments.all((_, payment) => payment.due() == 0)
    }
  }

  expect day_conflicts >= 100 and auction_conflicts >= 100 and topped_up >= 100 and overpaid >= 100
}

test "however auctions move between logs, none earns a credit on two days" {
  var earned_again = 0
  for seed in 0..4_000 {
    world = busy_world(seed)
    var rng = random.new(seed + 8_000), settled = Settlement.empty()
    var earned_on = Map<Text, time.Date>()
    for _ in 0..6 {
      input = Step.random(world, edit rng).input(world)
      var round = Round.new(settled, input.budgets, input.rulings)
      charges = input.log.flat_map(auction => round.add(auction))
      payout = round.payout() catch _ { continue }
      settled = payout.next
      lowered = charges.filter(charge => charge.corrected_price < charge.placement.price)
      earned_again += lowered.count(charge => earned_on.has(charge.auction))
      for charge in lowered {
        expect earned_on.get_or_insert(charge.auction, charge.day) == charge.day
      }
    }
  }

  expect earned_again >= 1_000
}

test "giving the unrepriced days' logs again makes up all that a late fraud ruling underpaid" {
  var underpaid = 0
  for seed in 0..2_000 {
    world = busy_world(seed)
    (log, all) = world.inputs()
    nights = [1, 2, 3].map(day => log.filter(auction => auction.day == january(day)))
    fraud = Rulings { fraudulent_bidders: all.fraudulent_bidders }
    earlier = world.input_of(nights[0] + nights[1]).round_on(Settlement.empty()).payout()
    late = world.input_of(nights[2], fraud).round_on(earlier.next)
    paid = late.payout() catch UnmatchedRuling(_) { continue }

    missed = log.filter(auction => late.unrepriced_days().has(auction.day))
    payments = world.input_of(missed).round_on(paid.next).payout().payments
    for name, statement in world.correct(log, fraud) {
      expect payments[name].credit() == statement.total.credit()
      if payments[name].due() > 0 { underpaid += 1 }
    }
  }

  expect underpaid >= 50
}

test "a budget that's mended the safe way never pays too much, and ends with the right credit" {
  var changed = 0
  for seed in 0..1_000 {
    wrong = busy_world(seed)
    right = World { ..wrong, second_day_budget: seed % 13 }
    (log, rulings) = wrong.inputs()
    var settled = wrong.input_of(log, rulings).round_on(Settlement.empty()).payout().next
    for _, edit account in settled.advertisers {
      account.paid = 0
      edit day = account.days.get(january(2)) else continue
      budget = Money.units(right.second_day_budget)
      day = SettledDay { ..day, budget, invalid_views: 0, inflated_prices: 0 }
    }

    meanwhile = right.input_of([]).round_on(settled).payout()
    that_day = log.filter(auction => auction.day == january(2))
    mended = right.input_of(that_day).round_on(meanwhile.next).payout()
    at_first = wrong.correct(log, rulings)
    for name, statement in right.correct(log, rulings) {
      expect meanwhile.payments[name].due() + mended.payments[name].due()
        == statement.total.credit()
      if at_first[name].total.credit() != statement.total.credit() { changed += 1 }
    }
  }

  expect changed >= 100
}

test "rounds on one log end with the same credits as one run with all their rulings" (
  world: World,
  rounds_by_ruling: List<Few>,
) {
  expect_rounds_match_one_run(world, rounds_by_ruling)
}

test "so do rounds on a busy log" {
  for seed in 0..1_000 {
    var rng = random.new(seed + 2_000)
    expect_rounds_match_one_run(busy_world(seed), List.filled_by(30, _ => 1 + rng.below(3)))
  }
}

// Deals the rulings out to three rounds. Those that the list doesn't reach go to the first.
fn expect_rounds_match_one_run(world: World, rounds_by_ruling: [Few]) {
  (log, all) = world.inputs()
  var dealt = List.filled(3, Rulings {}), left = copy rounds_by_ruling
  for name in all.fraudulent_bidders { dealt[(left.pop() else 1) - 1].fraudulent_bidders.add(name) }
  for bid in all.invalid_bids { dealt[(left.pop() else 1) - 1].invalid_bids.add(bid) }
  for view in all.invalid_views { dealt[(left.pop() else 1) - 1].invalid_views.add(view) }

  var settled = Settlement.empty(), credits = Map<Text, (Money, Money)>()
  for rulings in dealt {
    payout = world.input_of(log, rulings).round_on(settled).payout()
    settled = payout.next
    for name, payment in payout.payments {
      credits[name] = (payment.invalid_views, payment.inflated_prices)
    }
  }

  statements = world.correct(log, all)
  expect settled.rulings == all and credits.size == statements.size
  for name, statement in statements {
    expect credits[name] == (statement.total.invalid_views, statement.total.inflated_prices)
  }
}

// The step's input on the daily budgets, with each of the world's amounts in quarters of a cent.
fn scaled_input(world: World, step: Step) -> RoundInput {
  scale = 2_500
  var input = step.input(world)
  for _, edit budget in input.budgets {
    budget = Budget { daily: budget.daily.map(daily => daily * scale) }
  }

  for edit auction in input.log {
    bids = auction.bids.map(bid => Bid {
      ..bid,
      amount: bid.amount * scale,
      placement: bid.placement.map(shown => Placement {
        ..shown,
        minimum_price: shown.minimum_price * scale,
        price: shown.price * scale,
      }),
    })

    auction = Auction { ..auction, bids }
  }

  input
}

const model_cent = 10_000

fn model_round_down(amount: Int) -> Int {
  var whole = 0
  while whole + model_cent <= amount { whole += model_cent }
  whole
}

// Returns the invalid views, inflated prices, paid, due and overpaid, as the rules for cents give
// them, but with nothing due that would take what was really sent past the exact credit.
fn model_row_in_cents(exact_views: Int, exact_credit: Int, sent: Int) -> List<Int> {
  views = model_round_down(exact_views)
  credit = model_round_down(exact_credit)
  paid = model_round_down(sent)
  var due = max(credit - paid, 0)
  while due > 0 and sent + due > exact_credit { due -= model_cent }
  [views, credit - views, paid, due, max(paid - credit, 0)]
}

// The exact credits come from the library, since the tests above compare those with the model.
test "any mix of exact rounds and rounds in cents matches the model, and records what was sent" {
  var waiting = 0, held_back = 0, overpaid = 0
  for seed in 0..4_000 {
    world = busy_world(seed)
    var rng = random.new(seed + 4_000), settled = Settlement.empty(), sent = Map<Text, Int>()
    for _ in 0..6 {
      input = scaled_input(world, Step.random(world, edit rng))
      round = input.round_on(settled)
      exact = round.payout() catch e {
        expect round.payout(:cent) fails refusal and "{refusal}" == "{e}"
        continue
      }

      in_cents = round.payout(:cent)
      expect in_cents.payments.keys() == exact.payments.keys()
      expect in_cents.next.rulings == exact.next.rulings
      for name, payment in in_cents.payments {
        whole = exact.payments[name]
        row = [payment.invalid_views, payment.inflated_prices, payment.paid]
        expect row.map(part => part.units) + [payment.due().units, payment.overpaid().units]
          == model_row_in_cents(
            whole.invalid_views.units,
            whole.credit().units,
            sent.get(name) else 0,
          )
        expect in_cents.next.advertisers[name].days == exact.next.advertisers[name].days
        if payment.due() < whole.due() { waiting += 1 }
        if payment.due() < payment.credit() - payment.paid { held_back += 1 }
        if payment.overpaid() > 0 { overpaid += 1 }
      }

      unit = Unit.all[rng.below(2)]
      payout = if unit is :cent { in_cents } else { exact }
      settled = payout.next
      for name, payment in payout.payments {
        sent.get_or_insert(name, 0) += payment.due().units
        expect settled.advertisers[name].paid.units == sent[name]
      }

      again = input.round_on(settled).payout(unit)
      expect again.next == settled and again.payments.all((_, payment) => payment.due() == 0)
    }
  }

  expect waiting >= 100 and held_back >= 20 and overpaid >= 100
}
