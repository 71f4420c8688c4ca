// Compares payments in whole cents with a slow, plain model, on the steps of model_rounds.tests.
import random
import ./auction { Auction, Bid, Placement }
import ./billing { Budget }
import ./model { World, busy_world }
import ./model_rounds { RoundInput, Step }
import ./payments { Unit }
import ./settlement { Settlement }

const model_cent = 10_000

fn model_round_down(amount: Int) -> Int {
  var whole = 0
  while whole + model_cent <= amount { whole += model_cent }
  whole
}

// Returns the invalid views, inflated prices, paid, due and overpaid, as the rules for cents give
// them, but with nothing due that would take what was really sent past the exact credit.
fn model_row_in_cents(exact_views: Int, exact_credit: Int, sent: Int) -> List<Int> {
  views = model_round_down(exact_views)
  credit = model_round_down(exact_credit)
  paid = model_round_down(sent)
  var due = max(credit - paid, 0)
  while due > 0 and sent + due > exact_credit { due -= model_cent }
  [views, credit - views, paid, due, max(paid - credit, 0)]
}

// The step's input on the daily budgets, with each of the world's amounts in quarters of a cent.
fn scaled_input(world: World, step: Step) -> RoundInput {
  scale = 2_500
  var input = step.input(world)
  for _, edit budget in input.budgets {
    budget = Budget { daily: budget.daily.map(daily => daily * scale) }
  }

  for edit auction in input.log {
    bids = auction.bids.map(bid => Bid {
      ..bid,
      amount: bid.amount * scale,
      placement: bid.placement.map(shown => Placement {
        ..shown,
        minimum_price: shown.minimum_price * scale,
        price: shown.price * scale,
      }),
    })

    auction = Auction { ..auction, bids }
  }

  input
}

// The exact credits come from the library, since the tests above compare those with the model.
test "any mix of exact rounds and rounds in cents matches the model, and records what was sent" {
  var waiting = 0, held_back = 0, overpaid = 0
  for seed in 0..4_000 {
    world = busy_world(seed)
    var rng = random.new(seed + 4_000), settled = Settlement.empty(), sent = Map<Text, Int>()
    for _ in 0..6 {
      input = scaled_input(world, Step.random(world, edit rng))
      round = input.round_on(settled)
      exact = round.payout() catch e {
        expect round.payout(:cent) fails refusal and "{refusal}" == "{e}"
        continue
      }

      in_cents = round.payout(:cent)
      expect in_cents.payments.keys() == exact.payments.keys()
      expect in_cents.next.rulings == exact.next.rulings
      for name, payment in in_cents.payments {
        whole = exact.payments[name]
        row = [payment.invalid_views, payment.inflated_prices, payment.paid]
        expect row.map(part => part.units) + [payment.due().units, payment.overpaid().units]
          == model_row_in_cents(
            whole.invalid_views.units,
            whole.credit().units,
            sent.get(name) else 0,
          )
        expect in_cents.next.advertisers[name].days == exact.next.advertisers[name].days
        if payment.due() < whole.due() { waiting += 1 }
        if payment.due() < payment.credit() - payment.paid { held_back += 1 }
        if payment.overpaid() > 0 { overpaid += 1 }
      }

      unit = Unit.all[rng.below(2)]
      payout = if unit is :cent { in_cents } else { exact }
      settled = payout.next
      for name, payment in payout.payments {
        sent.get_or_insert(name, 0) += payment.due().units
        expect settled.advertisers[name].paid.units == sent[name]
      }

      again = input.round_on(settled).payout(unit)
      expect again.next == settled and again.payments.all((_, payment) => payment.due() == 0)
    }
  }

  expect waiting >= 100 and held_back >= 20 and overpaid >= 100
}
