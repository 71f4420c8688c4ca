// Paying in whole cents.
import server/scenarios { CommandResult, read_file, write_file }
import ../auction { largest_amount }
import ./harness {
  b1_is_invalid, bot_is_fraudulent, no_rulings, pay, payments, refused, saved, with_settlement,
  with_tool,
}
import ../samples { ann_wins, inflated, january, lost, odd_b1 }
import ../settlement { Account, SettledDay, Settlement }

// Runs a scene in which the file "one" holds what a round in cents settles for a credit of 1.007.
fn after_round_in_cents(scene: fn()) {
  with_settlement(() => {
    expect pay([inflated("a1", 4)], bot_is_fraudulent, "--cents --first --save one")
      == payments("ann,0.00,1.00,1.00,0.00,1.00,0.00")
    scene()
  })
}

test "--cents pays whole cents, saves the exact day, and has nothing due again" with scenarios {
  after_round_in_cents(() => {
    ann = saved("one").advertisers["ann"]
    expect (ann.paid, ann.days[january(4)].inflated_prices) == (1, 1.007)
    expect pay([inflated("a1", 4)], bot_is_fraudulent, "--cents --settled one")
      == payments("ann,0.00,1.00,1.00,1.00,0.00,0.00")
  })
}

test "in cents, the days' fractions add up, and an overpayment stays paid" with scenarios {
  own_bid = `{"invalid_bids":[{"auction":"a1","ad":"boots"}]}`
  after_round_in_cents(() => {
    expect pay([odd_b1()], b1_is_invalid, "--cents --settled one --save two")
      == payments("ann,2.00,1.01,3.01,1.00,2.01,0.00")
    expect saved("two").advertisers["ann"].paid == 3.01

    expect pay([inflated("a1", 4)], own_bid, "--cents --settled two --save three")
      == payments("ann,2.00,0.00,2.00,3.01,0.00,1.01")
    expect saved("three").advertisers["ann"].paid == 3.01
  })
}

test "a credit of less than a cent waits until it makes one" with scenarios {
  c1 = ann_wins("c1", 1, [lost("bot", 1), lost("cy", 0.996)], day: 6)
  after_round_in_cents(() => {
    expect pay([c1], bot_is_fraudulent, "--cents --first --save small")
      == payments("ann,0.00,0.00,0.00,0.00,0.00,0.00")
    ann = saved("small").advertisers["ann"]
    expect (ann.paid, ann.days[january(6)].inflated_prices) == (0, 0.004)

    expect pay([c1], bot_is_fraudulent, "--cents --settled one")
      == payments("ann,0.00,1.01,1.01,1.00,0.01,0.00")
  })
}

test "a credit is rounded after its cap" with scenarios {
  with_tool(() => {
    write_file("budgets", `{"ann":{"daily":3.50}}`)
    expect pay([inflated("a1", 4)], bot_is_fraudulent, "--cents --first")
      == payments("ann,0.00,0.50,0.50,0.00,0.50,0.00")
  })
}

test "the largest credit can be paid in cents, and a larger one is still refused" with scenarios {
  most = largest_amount
  day = SettledDay { spent: most, budget: most, invalid_views: most, inflated_prices: 0 }
  var large = Settlement.empty()
  large.advertisers["ann"] = Account { paid: 0, days: Map.of_pairs([(january(4), day)]) }
  tiny = ann_wins("c1", 1, [lost("bot", 1), lost("cy", 0.999999)], day: 6)
  with_settlement(() => {
    write_file("large", large.to_json())
    expect pay([], no_rulings, "--cents --settled large")
      == payments("ann,9223372036854.77,0.00,9223372036854.77,0.00,9223372036854.77,0.00")
    expect pay([tiny], bot_is_fraudulent, "--cents --settled large")
      == refused(`the credit of "ann" adds up to more than 9,223,372,036,854.775807`)
  })
}

test "a round in cents after an exact one neither lowers paid nor passes the credit"
    with scenarios {
  with_settlement(() => {
    expect pay([inflated("a1", 4)], bot_is_fraudulent, "--first --save exact")
      == payments("ann,0.000000,1.007000,1.007000,0.000000,1.007000,0.000000")
    expect pay([inflated("a1", 4)], no_rulings, "--cents --settled exact --save same")
      == payments("ann,0.00,1.00,1.00,1.00,0.00,0.00")
    expect read_file("same") == read_file("exact")

    expect pay([odd_b1()], b1_is_invalid, "--cents --settled exact --save two")
      == payments("ann,2.00,1.01,3.01,1.00,2.00,0.00")
    expect saved("two").advertisers["ann"].paid == 3.007
  })
}

test "in cents, the warning and the refusals keep their exact amounts" with scenarios {
  log = [ann_wins("a1", 2.000001, [lost("bob", 2)])]
  with_settlement(() => {
    expect pay(log, no_rulings, "--cents --first") == CommandResult {
      ..payments("ann,0.00,0.00,0.00,0.00,0.00,0.00"),
      stderr: "reprice: warning: surcharges on 1 of 1 placements, 0.000001 in all, "
        + "first in auction \"a1\"\n",
    }

    expect pay(log, no_rulings, "--cents --settled earlier") == refused(
      `"ann" was settled for 2027-01-04, with 7.000000 spent, but the log has only 2.000001`
    )
  })
}
