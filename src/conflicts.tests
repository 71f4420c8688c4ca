// What a log may and may not change about a settled day or a remembered auction.
import server/scenarios { read_file, write_file }
import ./harness {
  a1_is_invalid, after_exact_round, ann_is_paid, bot_is_fraudulent, no_rulings, pay, refused,
  run_round, saved, with_settlement,
}
import ./report { Rows }
import ../samples { a1, a2, ann_wins, honest, inflated, january }

test "every report is refused if a settled day has less spent or another budget" with scenarios {
  options = "--settled earlier --by {each(Rows.all).name}"
  settled = `"ann" was settled for 2027-01-04`
  with_settlement(() => {
    expect run_round([a1()], no_rulings, options)
      == refused("{settled}, with 7.000000 spent, but the log has only 4.000000")

    write_file("budgets", `{"ann":{"daily":7}}`)
    expect run_round([a1(), a2()], no_rulings, options)
      == refused("{settled}, with a budget of 6.000000, which is now 7.000000")
  })
}

test "a settled day's budget is compared with that day's own, and not the daily one"
    with scenarios {
  options = "--settled one"
  after_exact_round(() => {
    write_file("budgets", `{"ann":{"daily":9,"by_day":{"2027-01-04":6}}}`)
    expect pay([inflated("a1", 4)], no_rulings, options)
      == ann_is_paid([0, 1.007, 1.007, 1.007, 0, 0])

    write_file("budgets", `{"ann":{"daily":6,"by_day":{"2027-01-04":9}}}`)
    expect pay([inflated("a1", 4)], no_rulings, options) == refused(
      `"ann" was settled for 2027-01-04, with a budget of 6.000000, which is now 9.000000`
    )
  })
}

test "a settled day may gain a late auction" with scenarios {
  with_settlement(() => {
    expect pay([a1(), a2(), ann_wins("a3", 0.5, [])], no_rulings, "--settled earlier")
      == ann_is_paid([0, 0.5, 0.5, 1, 0, 0.5])
  })
}

test "a missing budget or an unmatched ruling is reported before a day's conflict" with scenarios {
  options = "--settled one --by {each(Rows.all).name}"
  after_exact_round(() => {
    expect run_round([a2()], `{"fraudulent_bidders":["bto"]}`, options)
      == refused(`the fraudulent bidder "bto" has no bid in the log`)

    write_file("budgets", `{}`)
    expect run_round([a2()], no_rulings, options) == refused(`"ann" has no budget for 2027-01-04`)
  })
}

test "an auction that comes back on another day isn't paid again" with scenarios {
  with_settlement(() => {
    expect pay([inflated("a1", 4), honest("c1", 6)], bot_is_fraudulent, "--first --save one")
      == ann_is_paid([0, 1.007, 1.007, 0, 1.007, 0])
    for rows in Rows.all {
      expect run_round([inflated("a1", 5)], no_rulings, "--settled one --by {rows.name}")
        == refused(`auction "a1" was settled for 2027-01-04, but the log has it on 2027-01-05`)
    }
  })
}

test "an auction that reuses an id isn't refunded for the other's invalid view" with scenarios {
  with_settlement(() => {
    expect pay([inflated("a1", 4)], a1_is_invalid, "--first --save one")
      == ann_is_paid([4, 0, 4, 0, 4, 0])
    expect pay([honest("a1", 6)], no_rulings, "--settled one --save two")
      == refused(`auction "a1" was settled for 2027-01-04, but the log has it on 2027-01-06`)
    expect pay([honest("c1", 4)], no_rulings, "--settled one --save two") == refused(
      `"ann" was settled for 2027-01-04, with 4.000000 spent, but the log has only 3.000000`
    )
    expect read_file("two") is none
  })
}

test "another auction can't take the place of one that was settled" with scenarios {
  with_settlement(() => {
    _ = pay([inflated("a1", 4), honest("c1", 6)], bot_is_fraudulent, "--first --save one")
    for rows in Rows.all {
      expect run_round([inflated("a2", 4)], no_rulings, "--settled one --by {rows.name}")
        == refused(`auction "a1" was settled for 2027-01-04, but the log has that day without it`)
    }
  })
}

test "a remembered auction may come again on its day, and any other may move" with scenarios {
  log = [inflated("a1", 4), honest("c1", 6)]
  options = "--settled one"
  with_settlement(() => {
    _ = pay(log, bot_is_fraudulent, "--first --save one")
    expect saved("one").auctions == Map.of_pairs([("a1", january(4))])
    expect pay(log, no_rulings, options) == ann_is_paid([0, 1.007, 1.007, 1.007, 0, 0])
    expect pay([inflated("a1", 4), inflated("a2", 4)], no_rulings, options)
      == ann_is_paid([0, 0.014, 0.014, 1.007, 0, 0.993])
    expect pay([honest("c1", 7)], no_rulings, options)
      == ann_is_paid([0, 1.007, 1.007, 1.007, 0, 0])
  })
}
