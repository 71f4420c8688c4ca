// The warning of surcharges.
import json
import server/scenarios { CommandResult, run_command, start_command, write_file }
import ../auction { Amount, Bid, Money, largest_amount }
import ./harness { Trick, files, first_report, header, refused, with_fraud, with_tool }
import ../model { World, busy_world }
import ./report { Rows }
import ../samples { auction_of, lost, shown, won }

// An auction as a line of the log.
fn line_of(id: Str, bids: [Bid]) -> Text { "{json.encode(auction_of(id, bids))}\n" }

fn warned(rows: Str, details: Str) -> CommandResult {
  CommandResult {
    stdout: "{header}{rows}\n",
    stderr: "reprice: warning: surcharges on {details}\n",
  }
}

// Runs each report on the world's log, forward and backward.
fn expect_model_warning(world: World) {
  (log, rulings) = world.inputs()
  lines = log.map(auction => json.encode(auction))
  all = world.surcharges()
  above = all.filter(((_, units)) => units > 0)
  total = Money.units(above.sum(((_, units)) => units))
  write_file("budgets", json.encode(world.budgets_by_name()))
  write_file("rulings", json.encode(rulings))
  for (input, first) in [(lines, above.first()), (lines.reversed(), above.last())] {
    stderr = match first {
      none => ""
      some((id, _)) => "reprice: warning: surcharges on {above.size} of {all.size} placements, "
        + "{total.text()} in all, first in auction \"{id}\"\n"
    }

    for rows in Rows.all {
      ran = run_command("{files} {first_report(rows)}", input.join("\n"))
      expect (ran.exit_code, ran.stderr) == (0, stderr)
    }
  }
}

test "a surcharge is warned of, whether or not the fraud added to the price" with scenarios {
  ann = shown("ann", 9, 1, 9)
  with_fraud(() => {
    expect run_command(files, line_of("a1", [ann, lost("bot", 2.01), lost("cy", 2)])) == warned(
      "ann,9.000000,0.000000,0.010000,0.010000,8.990000",
      `1 of 1 placements, 6.990000 in all, first in auction "a1"`,
    )
    expect run_command(files, line_of("a1", [ann, lost("bot", 2), lost("cy", 2)])) == warned(
      "ann,9.000000,0.000000,0.000000,0.000000,9.000000",
      `1 of 1 placements, 7.000000 in all, first in auction "a1"`,
    )
  })
}

test "a cap applies after the surcharge, and doesn't change the warning" with scenarios {
  log = line_of("a1", [shown("ann", 5, 1, 4.01, quality: 2), lost("bot", 8), lost("bob", 3)])
  details = `1 of 1 placements, 0.010000 in all, first in auction "a1"`
  with_fraud(() => {
    expect run_command(files, log)
      == warned("ann,4.010000,0.000000,2.500000,2.500000,1.510000", details)

    write_file("budgets", `{"ann":{"daily":3}}`)
    expect run_command(files, log)
      == warned("ann,3.000000,0.000000,1.490000,1.490000,1.510000", details)
  })
}

test "a price below the rule's gets no warning" with scenarios {
  (price, row): (Amount, Text) = each(
    (3, "ann,3.000000,0.000000,1.500000,1.500000,1.500000\n"),
    (1, "ann,1.000000,0.000000,0.000000,0.000000,1.000000\n"),
  )
  log = line_of("a1", [shown("ann", 5, 1, price, quality: 2), lost("bot", 8), lost("bob", 3)])
  with_fraud(() => {
    expect run_command(files, log) == CommandResult { stdout: header + row }
  })
}

test "a surcharge is warned of even if it's refunded with an invalid view" with scenarios {
  log = line_of("a1", [shown("ann", 5, 1, 4.25), lost("bot", 4)])
  details = `1 of 1 placements, 0.250000 in all, first in auction "a1"`
  with_fraud(() => {
    expect run_command(files, log)
      == warned("ann,4.250000,0.000000,3.500000,3.500000,0.750000", details)

    write_file(
      "rulings",
      `{"fraudulent_bidders":["bot"],"invalid_views":[{"auction":"a1","ad":"ann"}]}`,
    )
    expect run_command(files, log)
      == warned("ann,4.250000,4.250000,0.000000,4.250000,0.000000", details)
  })
}

test "a price that the advertiser's own bid set is warned of" with scenarios {
  boots = Bid { ..shown("ann", 9, 1, 8), ad: "boots" }
  hats = Bid { ..shown("ann", 8, 2, 7), ad: "hats" }
  with_fraud(() => {
    expect run_command(files, line_of("a1", [boots, hats, lost("bot", 7), lost("cy", 2)]))
      == warned(
        "ann,15.000000,0.000000,10.000000,10.000000,5.000000",
        `1 of 2 placements, 1.000000 in all, first in auction "a1"`,
      )
  })
}

test "a price that a bid below the minimum set is warned of" with scenarios {
  bids = [won("ann", 5, 1, 4.5, minimum_price: 1), shown("bot", 0.9, 2, 0.5, quality: 5)]
  with_fraud(() => {
    expect run_command(files, line_of("a1", bids)) == warned(
      "ann,4.500000,0.000000,0.000000,0.000000,4.500000\n"
        + "bot,0.500000,0.000000,0.000000,0.000000,0.500000",
      `1 of 2 placements, 3.500000 in all, first in auction "a1"`,
    )
  })
}

test "every report has the warning, in the log's order, and a refusal has none" with scenarios {
  rows = each(Rows.all)
  log = line_of("m5", [shown("ann", 5, 1, 0.5)])
    + line_of("z9", [shown("bot", 5, 1, 2)])
    + line_of("a1", [shown("ann", 5, 1, 0.75)])
  stdout = match rows {
    :advertiser => """
      advertiser,billed,invalid_views,inflated_prices,credit,corrected
      ann,1.250000,0.000000,0.000000,0.000000,1.250000
      bot,2.000000,0.000000,0.000000,0.000000,2.000000

      """
    :day => """
      advertiser,day,billed,invalid_views,inflated_prices,credit,corrected
      ann,2027-01-04,1.250000,0.000000,0.000000,0.000000,1.250000
      bot,2027-01-04,2.000000,0.000000,0.000000,0.000000,2.000000

      """
    :placement => """
      auction,day,slot,advertiser,ad,logged_price,corrected_price,outcome
      m5,2027-01-04,1,ann,ann,0.500000,0.500000,unchanged
      z9,2027-01-04,1,bot,bot,2.000000,2.000000,invalid_bid
      a1,2027-01-04,1,ann,ann,0.750000,0.750000,unchanged

      """
    :payment => """
      advertiser,invalid_views,inflated_prices,credit,paid,due,overpaid
      ann,0.000000,0.000000,0.000000,0.000000,0.000000,0.000000
      bot,0.000000,0.000000,0.000000,0.000000,0.000000,0.000000

      """
  }

  stderr =
    `reprice: warning: surcharges on 2 of 3 placements, 1.750000 in all, first in auction "z9"`
      + "\n"
  command = "{files} {first_report(rows)}"
  with_fraud(() => {
    expect run_command(command, log) == CommandResult { stdout, stderr }
    expect run_command(command, log + log)
      == refused(`log line 4: auction "m5" is in the log twice`)

    write_file("budgets", `{"bot":{"daily":100}}`)
    expect run_command(command, log) == refused(`"ann" has no budget for 2027-01-04`)
  })
}

test "any log gets the model's warning, or none if it has no surcharge" (world: World)
    with scenarios {
  with_tool(() => expect_model_warning(world))
}

test "busy logs get the model's warning" with scenarios {
  with_tool(() => for seed in 0..50 { expect_model_warning(busy_world(seed)) })
}

test "the warning is one line, and shows an id just as a refusal does" with scenarios {
  id = each(Trick.all).text.repeat(each(1, 2_000))
  log = line_of(id, [shown("ann", 5, 1, 2), lost("bot", 0)])
  with_fraud(() => {
    quoted_id = run_command(files, log + log).stderr
      .trim_prefix("reprice: log line 2: auction ")
      .trim_suffix(" is in the log twice\n")
    expect not quoted_id.chars.any(char => char.is_unsafe_to_print())
    expect run_command(files, log).stderr
      == "reprice: warning: surcharges on 1 of 1 placements, 1.500000 in all, "
        + "first in auction {quoted_id}\n"
  })
}

test "surcharges may add up to the largest amount" with scenarios {
  most: Amount = largest_amount - 1
  log = line_of("a1", [won("ann", most, 1, most, minimum_price: 0)])
    + line_of("a2", [won("bot", 1, 1, 1, minimum_price: 0)])
  with_fraud(() => {
    expect run_command(files, log).stderr.contains(" 9223372036854.775807 in all,")
  })
}

test "a reader that takes only part of the report still gets the warning" with scenarios {
  with_fraud(() => {
    write_file("log", line_of("a1", [shown("bot", 5, 1, 2)]))
    process = start_command("log {files}")
    process.close_output()
    expect process.wait_for_exit(1m) == 141
    expect process.stderr().starts_with("reprice: warning: surcharges on 1 of 1 placements")
  })
}
