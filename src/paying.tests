// Paying in rounds, each on the settlement that the last one saved.
import server/scenarios { CommandResult, read_file, write_file }
import ../auction { largest_amount }
import ./harness {
  a2_is_invalid, ann_is_paid, b1_is_invalid, bot_is_fraudulent, earlier_settlement, header,
  no_rulings, pay, refused, run_round, saved, warning_of_kept_days, with_settlement,
}
import ./report { Rows }
import ../samples { a1, a2, b1, inflated, january, rulings_of }
import ../settlement { SettledDay }

test "with no settlement, all of a credit is due" with scenarios {
  with_settlement(() => {
    expect pay([a1(), a2()], bot_is_fraudulent, "--first") == ann_is_paid([0, 1, 1, 0, 1, 0])
  })
}

test "the settlement's rulings apply in every report" with scenarios {
  log = [a1(), a2()]
  with_settlement(() => {
    expect pay(log, a2_is_invalid, "--settled earlier") == ann_is_paid([2, 2, 4, 1, 3, 0])
    expect run_round(log, a2_is_invalid, "--settled earlier --by advertiser")
      == CommandResult { stdout: header + "ann,6.000000,2.000000,2.000000,4.000000,2.000000\n" }
    expect run_round(log, a2_is_invalid, "--settled earlier --by day").stdout.lines()[1..]
      == ["ann,2027-01-04,6.000000,2.000000,2.000000,4.000000,2.000000"]
    expect run_round(log, a2_is_invalid, "--settled earlier --by placement").stdout.lines()[1]
      == "a1,2027-01-04,1,ann,boots,4.000000,2.000000,repriced"
  })
}

test "a round that's run again on what it saved has nothing due" with scenarios {
  with_settlement(() => {
    expect pay([a1(), a2()], bot_is_fraudulent, "--first --save one")
      == ann_is_paid([0, 1, 1, 0, 1, 0])
    expect saved("one") == saved("earlier")
    expect pay([a2(), a1()], bot_is_fraudulent, "--settled one --save again")
      == ann_is_paid([0, 1, 1, 1, 0, 0])
    expect read_file("again") == read_file("one")
  })
}

test "a third round keeps the days and rulings of the first two" with scenarios {
  with_settlement(() => {
    expect pay([a1(), a2()], a2_is_invalid, "--settled earlier --save two")
      == ann_is_paid([2, 2, 4, 1, 3, 0])
    expect saved("two").advertisers["ann"].paid == 4

    expect pay([b1()], b1_is_invalid, "--settled two --save three")
      == ann_is_paid([4, 2, 6, 4, 2, 0])
    expect saved("three").advertisers["ann"].days.keys() == [january(4), january(5)]
    expect saved("three").rulings == rulings_of(["bot"], views: [("a2", "boots"), ("b1", "boots")])
    expect run_round([b1()], b1_is_invalid, "--settled two --by day").stdout.lines()[1..]
      == ["ann,2027-01-05,2.000000,2.000000,0.000000,2.000000,0.000000"]

    repeated = `{"fraudulent_bidders":["bot"],` + b1_is_invalid[1..]
    expect pay([b1()], repeated, "--settled two --save same") == ann_is_paid([4, 2, 6, 4, 2, 0])
    expect read_file("same") == read_file("three")
    expect pay([b1()], repeated.replace("bot", "bto"), "--settled two --save typo")
      == refused(`the fraudulent bidder "bto" has no bid in the log`)
    expect read_file("typo") is none
  })
}

test "an overpayment is saved as paid, and set against a later credit" with scenarios {
  own_bid = `{"invalid_bids":[{"auction":"a1","ad":"boots"}]}`
  with_settlement(() => {
    expect pay([a1(), a2()], own_bid, "--settled earlier --save over")
      == ann_is_paid([0, 0, 0, 1, 0, 1])
    expect saved("over").advertisers["ann"].paid == 1
    expect pay([b1()], b1_is_invalid, "--settled over --save next")
      == ann_is_paid([2, 0, 2, 1, 1, 0])
  })
}

test "a fraudulent bidder's kept day is saved with no credit" with scenarios {
  with_settlement(() => {
    _ = pay([a1(), a2()], a2_is_invalid, "--settled earlier --save two")
    expect pay([b1()], `{"fraudulent_bidders":["ann"]}`, "--settled two --save three")
      == CommandResult {
        ..ann_is_paid([0, 0, 0, 4, 0, 4]),
        stderr: warning_of_kept_days("1, from 2027-01-04 to 2027-01-04"),
      }

    expect saved("three").advertisers["ann"].days[january(4)]
      == SettledDay { spent: 7, budget: 6, invalid_views: 0, inflated_prices: 0 }
  })
}

test "every report is refused if a credit would pass the limit" with scenarios {
  most = largest_amount.text()
  with_settlement(() => {
    write_file(
      "large",
      earlier_settlement
        .replace(": 7", ": {most}")
        .replace(": 6", ": {most}")
        .replace("1}", "{most}}"),
    )
    expect run_round([b1()], b1_is_invalid, "--settled large --by {each(Rows.all).name}")
      == refused(`the credit of "ann" adds up to more than 9,223,372,036,854.775807`)
  })
}

test "a settlement without auctions opens, and remembers them from then on" with scenarios {
  older = `{"rulings": {"fraudulent_bidders": ["bot"], "invalid_bids": [], "invalid_views": []},`
    + `"advertisers": {"ann": {"paid": 1.007000, "days": {"2027-01-04": {"spent": 4.000000,`
    + `"budget": 6.000000, "invalid_views": 0.000000, "inflated_prices": 1.007000}}}}}`
  with_settlement(() => {
    write_file("older", older)
    _ = pay([], no_rulings, "--settled older --save same")
    expect read_file("same") is some(text) and text.contains(`"auctions": {}`)

    expect pay([inflated("a1", 4)], no_rulings, "--settled older --save next")
      == ann_is_paid([0, 1.007, 1.007, 1.007, 0, 0])
    expect saved("next").auctions == Map.of_pairs([("a1", january(4))])
  })
}
