// Settlements that were edited by hand.
import server/scenarios { write_file }
import ./harness {
  after_exact_round, ann_is_paid, bot_is_fraudulent, earlier_settlement, no_rulings, pay, payments,
  saved, with_settlement,
}
import ../samples { a1, a2, honest, inflated, january }
import ../settlement { Account, SettledDay, Settlement }

test "a settlement may be edited, to lower what was paid or withdraw a ruling" with scenarios {
  options = "--settled edited"
  with_settlement(() => {
    write_file("edited", earlier_settlement.replace(`"paid": 1`, `"paid": 0.25`))
    expect pay([], no_rulings, options) == ann_is_paid([0, 1, 1, 0.25, 0.75, 0])

    write_file("edited", earlier_settlement.replace(`"bot"`, ""))
    expect pay([a1(), a2()], no_rulings, options) == ann_is_paid([0, 0, 0, 1, 0, 1])
  })
}

test "an advertiser that's cleared of fraud has no credit until its days' logs come again"
    with scenarios {
  options = "--settled cleared"
  after_exact_round(() => {
    expect pay(
      [honest("c1", 6)],
      `{"fraudulent_bidders":["ann"]}`,
      "--settled one --save two",
    ).exit_code == 0
    var cleared = saved("two")
    expect cleared.rulings.fraudulent_bidders.swap_remove("ann")
    write_file("cleared", cleared.to_json())

    expect pay([], no_rulings, options) == ann_is_paid([0, 0, 0, 1.007, 0, 1.007])
    expect pay([inflated("a1", 4)], no_rulings, options)
      == ann_is_paid([0, 1.007, 1.007, 1.007, 0, 0])
  })
}

test "a budget is mended by clearing its day's credit, and giving the day's log again"
    with scenarios {
  options = "--settled mended"
  with_settlement(() => {
    _ = pay([inflated("a1", 4)], bot_is_fraudulent, "--first --save one")
    var mended = saved("one")
    mended.advertisers["ann"].paid = 0
    edit day = mended.advertisers["ann"].days[january(4)]
    day = SettledDay { ..day, budget: 3, invalid_views: 0, inflated_prices: 0 }
    write_file("mended", mended.to_json())
    write_file("budgets", `{"ann":{"daily":3}}`)

    expect pay([], no_rulings, options) == ann_is_paid([0, 0, 0, 0, 0, 0])
    expect pay([inflated("a1", 4)], no_rulings, options)
      == ann_is_paid([0, 0.007, 0.007, 0, 0.007, 0])
  })
}

test "an auction that's taken out of the settlement can be paid again on another day"
    with scenarios {
  after_exact_round(() => {
    write_file("edited", Settlement { ..saved("one"), auctions: Map() }.to_json())
    expect pay([inflated("a1", 5)], no_rulings, "--settled edited --save two")
      == ann_is_paid([0, 2.014, 2.014, 1.007, 1.007, 0])
    expect saved("two").auctions == Map.of_pairs([("a1", january(5))])
  })
}

test "an advertiser that's added by hand needs no days or budget, and is kept" with scenarios {
  di = Account { paid: 2, days: Map() }
  after_exact_round(() => {
    var edited = saved("one")
    edited.advertisers["di"] = di
    write_file("edited", edited.to_json())

    expect pay([], no_rulings, "--settled edited --save two") == payments(
      "ann,0.000000,1.007000,1.007000,1.007000,0.000000,0.000000\n"
        + "di,0.000000,0.000000,0.000000,2.000000,0.000000,2.000000"
    )
    expect saved("two").advertisers["di"] == di
  })
}
