// Compares rounds of payment with a slow, plain model of a settlement, on the worlds of
// model.tests.
import random
import time
import ./auction { Auction, Money }
import ./billing { Budget }
import ./model { Few, Name, Small, World, busy_world, logged_price }
import ./repricing { UnmatchedRuling }
import ./rounds { AuctionConflict, DayConflict, Round }
import ./rulings { Rulings }
import ./samples { january }
import ./settlement { SettledDay, Settlement }

// One round of payments on a world of four auctions: those that its log has, those whose rulings
// come with it, whether the fraudster's does, and the day that the log gives each.
pub data Step {
  logged: [Bool; 4],
  ruled: [Bool; 4],
  names_fraudster: Bool,
  second_day_budget: Small,
  days: List<Few>,
}

fn Step.has_day(self, day: Int) -> Bool { [0, 1, 2, 3].any(at => @logged[at] and @days[at] == day) }

fn some_auctions(edit rng: random.Rng, chances_in_three: Int) -> [Bool; 4] {
  var chosen = [false; 4]
  for edit is_chosen in chosen { is_chosen = rng.below(3) < chances_in_three }
  chosen
}

pub fn Step.random(world: World, edit rng: random.Rng) -> Step {
  Step {
    logged: some_auctions(edit rng, 2),
    ruled: some_auctions(edit rng, 1),
    names_fraudster: rng.below(4) == 0,
    second_day_budget: if rng.below(8) == 0 { rng.below(13) } else { world.second_day_budget },
    days: world.auctions.map(auction => if rng.below(12) == 0 {
      1 + rng.below(3)
    } else {
      auction.day
    }),
  }
}

// The world as a step sees it. An auction that isn't in its log has no bids.
fn World.seen_by(self, step: Step, ruled: [Bool; 4], fraudster: Name?) -> World {
  var seen = World { ..self, fraudster, second_day_budget: step.second_day_budget }
  for number, edit auction in seen.auctions {
    auction.day = step.days[number]
    if not step.logged[number] { auction.entries.clear() }
    if not ruled[number] {
      for edit entry in auction.entries { entry.ruled = :nothing }
    }
  }

  seen
}

data ModelDay { spent: Int, budget: Int, invalid_views: Int, inflated_prices: Int }

// Returns none if the advertiser had no placement on that day.
fn World.model_day(self, name: Name, day: Int) -> ModelDay? {
  var prices = List<Int>()
  for auction in @auctions.filter(auction => auction.day == day) {
    ranked = auction.ranked()
    for at, entry in ranked {
      if entry.name == name and entry.ran() { prices.push(logged_price(entry, ranked[at + 1..])) }
    }
  }

  if prices.is_empty() { return none }
  billed = @model_bill(name, day, drops_views: false, drops_bids: false)
  without_views = @model_bill(name, day, drops_views: true, drops_bids: false)
  corrected = @model_bill(name, day, drops_views: true, drops_bids: true)
  ModelDay {
    spent: prices.sum(),
    budget: @budget(name, day),
    invalid_views: billed - without_views,
    inflated_prices: without_views - corrected,
  }
}

data ModelSettlement {
  ruled: [Bool; 4] = [false; 4],
  fraudster: Name? = none,
  days: Map<(Name, Int), ModelDay> = Map(),
  paid: Map<Name, Int> = Map(),
  remembered: [Int?; 4] = [none; 4],  // Each auction's day.
}

type ModelRefusal = day_conflict(Name, Int) | auction_conflict(auction: Int, day: Int)

// Returns each advertiser's invalid views, inflated prices, paid, due and overpaid.
fn ModelSettlement.run(edit self, world: World, step: Step) -> Map<Text, List<Int>> {
  var next = copy self
  for number, auction in world.auctions {
    if not step.logged[number] { continue }
    if step.ruled[number] { next.ruled[number] = true }
    if step.names_fraudster and auction.entries.any(entry => world.fraudster == entry.name) {
      next.fraudster = world.fraudster
    }
  }

  seen = world.seen_by(step, next.ruled, next.fraudster)
  var rows = Map<Text, List<Int>>()
  for name in Name.all {
    var views = 0, prices = 0, has_row = false
    for day in 1..=3 {
      fresh = seen.model_day(name, day)
      if step.has_day(day) and @days.get((name, day)) is some(settled) {
        agrees = fresh is some(now) and now.spent >= settled.spent and now.budget == settled.budget
        if not agrees { fail ModelRefusal.day_conflict(name, day) }
      }

      var latest = fresh else @days.get((name, day)) else continue
      if next.fraudster == name {
        latest = ModelDay { ..latest, invalid_views: 0, inflated_prices: 0 }
      }

      next.days[(name, day)] = latest
      views += latest.invalid_views
      prices += latest.inflated_prices
      has_row = true
    }

    if not has_row { continue }
    paid = @paid.get(name) else 0
    next.paid[name] = max(paid, views + prices)
    rows[name.name] = [
      views,
      prices,
      paid,
      next.paid[name] - paid,
      next.paid[name] - views - prices,
    ]
  }

  for number, auction in seen.auctions {
    if @remembered[number] is some(day) {
      is_conflict = if step.logged[number] { auction.day != day } else { step.has_day(day) }
      if is_conflict { fail ModelRefusal.auction_conflict(number, day) }
    }

    if auction.entries.any(
      entry => seen.is_invalid_bid(entry) or (entry.ruled is :view and entry.ran())
    ) {
      next.remembered[number] = auction.day
    }
  }

  self = next
  rows
}

// What the library is given for one round, apart from the settlement.
pub data RoundInput { log: List<Auction>, rulings: Rulings, budgets: Map<Text, Budget> }

// Returns the round once its log is in.
pub fn RoundInput.round_on(self, settled: Settlement) -> Round {
  var round = Round.new(settled, @budgets, @rulings)
  for auction in @log { _ = round.add(auction) }
  round
}

fn World.input_of(self, log: [Auction], rulings: Rulings = Rulings {}) -> RoundInput {
  RoundInput { log, rulings, budgets: @budgets_by_name() }
}

pub fn Step.input(self, world: World) -> RoundInput {
  seen = world.seen_by(self, @ruled, if @names_fraudster { world.fraudster } else { none })
  (all, rulings) = seen.inputs()
  seen.input_of([0, 1, 2, 3].filter(at => @logged[at]).map(at => all[at]), rulings)
}

fn expect_model_days(settlement: Settlement, model: ModelSettlement) {
  expect settlement.auctions.size == model.remembered.count(day => day is not none)
  for number, remembered in model.remembered {
    expect settlement.auctions.get("a{number}") == remembered.map(day => january(day))
  }

  expect settlement.advertisers.values().sum(account => account.days.size) == model.days.size
  for (name, day), expected in model.days {
    account = settlement.advertisers[name.name]
    found = account.days[january(day)]
    expect account.paid.units == model.paid[name]
    expect expected == ModelDay {
      spent: found.spent.units,
      budget: found.budget.units,
      invalid_views: found.invalid_views.units,
      inflated_prices: found.inflated_prices.units,
    }
  }
}

// Deals the rulings out to three rounds. Those that the list doesn't reach go to the first.
fn expect_rounds_match_one_run(world: World, rounds_by_ruling: [Few]) {
  (log, all) = world.inputs()
  var dealt = List.filled(3, Rulings {}), left = copy rounds_by_ruling
  for name in all.fraudulent_bidders { dealt[(left.pop() else 1) - 1].fraudulent_bidders.add(name) }
  for bid in all.invalid_bids { dealt[(left.pop() else 1) - 1].invalid_bids.add(bid) }
  for view in all.invalid_views { dealt[(left.pop() else 1) - 1].invalid_views.add(view) }

  var settled = Settlement.empty(), credits = Map<Text, (Money, Money)>()
  for rulings in dealt {
    payout = world.input_of(log, rulings).round_on(settled).payout()
    settled = payout.next
    for name, payment in payout.payments {
      credits[name] = (payment.invalid_views, payment.inflated_prices)
    }
  }

  statements = world.correct(log, all)
  expect settled.rulings == all and credits.size == statements.size
  for name, statement in statements {
    expect credits[name] == (statement.total.invalid_views, statement.total.inflated_prices)
  }
}

test "rounds on overlapping logs match the model, and have nothing due if they're run again" {
  var day_conflicts = 0, auction_conflicts = 0, topped_up = 0, overpaid = 0
  for seed in 0..4_000 {
    world = busy_world(seed)
    var rng = random.new(seed + 4_000), settled = Settlement.empty(), model = ModelSettlement {}
    for _ in 0..6 {
      step = Step.random(world, edit rng)
      input = step.input(world)
      rows = model.run(world, step) catch refusal {
        match refusal {
          :day_conflict(name, date) => {
            day_conflicts += 1
            expect input.round_on(settled).payout() fails DayConflict { advertiser, day, .. }
              and (advertiser, day) == (name.name, january(date))
          }
          :auction_conflict(number, date) => {
            auction_conflicts += 1
            expect input.round_on(settled).payout() fails AuctionConflict { auction, day, .. }
              and (auction, day) == ("a{number}", january(date))
          }
        }

        continue
      }

      payout = input.round_on(settled).payout()
      expect payout.payments.size == rows.size
      for name, payment in payout.payments {
        parts = [payment.invalid_views, payment.inflated_prices, payment.paid]
        expect parts.map(part => part.units) + [payment.due().units, payment.overpaid().units]
          == rows[name]
        if payment.paid > 0 and payment.due() > 0 { topped_up += 1 }
        if payment.overpaid() > 0 { overpaid += 1 }
      }

      settled = payout.next
      expect_model_days(settled, model)

      again = input.round_on(settled).payout()
      expect again.next == settled and again.payments.all((_, payment) => payment.due() == 0)
    }
  }

  expect day_conflicts >= 100 and auction_conflicts >= 100 and topped_up >= 100 and overpaid >= 100
}

test "however auctions move between logs, none earns a credit on two days" {
  var earned_again = 0
  for seed in 0..4_000 {
    world = busy_world(seed)
    var rng = random.new(seed + 8_000), settled = Settlement.empty()
    var earned_on = Map<Text, time.Date>()
    for _ in 0..6 {
      input = Step.random(world, edit rng).input(world)
      var round = Round.new(settled, input.budgets, input.rulings)
      charges = input.log.flat_map(auction => round.add(auction))
      payout = round.payout() catch _ { continue }
      settled = payout.next
      lowered = charges.filter(charge => charge.corrected_price < charge.placement.price)
      earned_again += lowered.count(charge => earned_on.has(charge.auction))
      for charge in lowered {
        expect earned_on.get_or_insert(charge.auction, charge.day) == charge.day
      }
    }
  }

  expect earned_again >= 1_000
}

test "giving the unrepriced days' logs again makes up all that a late fraud ruling underpaid" {
  var underpaid = 0
  for seed in 0..2_000 {
    world = busy_world(seed)
    (log, all) = world.inputs()
    nights = [1, 2, 3].map(day => log.filter(auction => auction.day == january(day)))
    fraud = Rulings { fraudulent_bidders: all.fraudulent_bidders }
    earlier = world.input_of(nights[0] + nights[1]).round_on(Settlement.empty()).payout()
    late = world.input_of(nights[2], fraud).round_on(earlier.next)
    paid = late.payout() catch UnmatchedRuling(_) { continue }

    missed = log.filter(auction => late.unrepriced_days().has(auction.day))
    payments = world.input_of(missed).round_on(paid.next).payout().payments
    for name, statement in world.correct(log, fraud) {
      expect payments[name].credit() == statement.total.credit()
      if payments[name].due() > 0 { underpaid += 1 }
    }
  }

  expect underpaid >= 50
}

test "a budget that's mended the safe way never pays too much, and ends with the right credit" {
  var changed = 0
  for seed in 0..1_000 {
    wrong = busy_world(seed)
    right = World { ..wrong, second_day_budget: seed % 13 }
    (log, rulings) = wrong.inputs()
    var settled = wrong.input_of(log, rulings).round_on(Settlement.empty()).payout().next
    for _, edit account in settled.advertisers {
      account.paid = 0
      edit day = account.days.get(january(2)) else continue
      budget = Money.units(right.second_day_budget)
      day = SettledDay { ..day, budget, invalid_views: 0, inflated_prices: 0 }
    }

    meanwhile = right.input_of([]).round_on(settled).payout()
    that_day = log.filter(auction => auction.day == january(2))
    mended = right.input_of(that_day).round_on(meanwhile.next).payout()
    at_first = wrong.correct(log, rulings)
    for name, statement in right.correct(log, rulings) {
      expect meanwhile.payments[name].due() + mended.payments[name].due()
        == statement.total.credit()
      if at_first[name].total.credit() != statement.total.credit() { changed += 1 }
    }
  }

  expect changed >= 100
}

test "rounds on one log end with the same credits as one run with all their rulings" (
  world: World,
  rounds_by_ruling: List<Few>,
) {
  expect_rounds_match_one_run(world, rounds_by_ruling)
}

test "so do rounds on a busy log" {
  for seed in 0..1_000 {
    var rng = random.new(seed + 2_000)
    expect_rounds_match_one_run(busy_world(seed), List.filled_by(30, _ => 1 + rng.below(3)))
  }
}
