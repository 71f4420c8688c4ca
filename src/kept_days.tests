// The warning of the kept days that a late fraud ruling didn't reprice.
import json
import server/scenarios { CommandResult, read_file, start_command, write_file }
import ./harness {
  ann_is_paid, bot_is_fraudulent, files, no_rulings, pay, payments, refused, run_round, saved,
  warning_of_kept_days, with_settlement, with_tool,
}
import ./report { Rows }
import ../rulings { Rulings }
import ../samples { ann_wins, auction_of, honest, inflated, january, lost, rulings_of, shown }
import ../settlement { Account, SettledDay, Settlement }

// Runs a scene in which the file "one" settles January 3 and 4, with no rulings.
fn before_late_ruling(scene: fn()) {
  with_settlement(() => {
    expect pay([inflated("z1", 3), inflated("a1", 4)], no_rulings, "--first --save one")
      == ann_is_paid([0, 0, 0, 0, 0, 0])
    expect read_file("one") is some(text) and text.contains(`"auctions": {}`)
    scene()
  })
}

test "a late fraud ruling warns of the kept days that it didn't reprice" with scenarios {
  log = [inflated("z1", 3), inflated("a1", 4), inflated("b1", 5)]
  options = "--settled one"
  stderr = warning_of_kept_days("2, from 2027-01-03 to 2027-01-04")
  before_late_ruling(() => {
    expect pay(log[2..], bot_is_fraudulent, options)
      == CommandResult { ..ann_is_paid([0, 1.007, 1.007, 0, 1.007, 0]), stderr }
    expect pay(log[2..], bot_is_fraudulent, "--cents --settled one")
      == CommandResult { ..payments("ann,0.00,1.00,1.00,0.00,1.00,0.00"), stderr }
    expect run_round(log[2..], bot_is_fraudulent, "--settled one --by day").stderr == ""

    expect pay(log[1..], bot_is_fraudulent, options) == CommandResult {
      ..ann_is_paid([0, 2.014, 2.014, 0, 2.014, 0]),
      stderr: warning_of_kept_days("1, from 2027-01-03 to 2027-01-03"),
    }

    expect pay(log, bot_is_fraudulent, options) == ann_is_paid([0, 3.021, 3.021, 0, 3.021, 0])
  })
}

test "the next round pays for those days if it has their logs, with no warning" with scenarios {
  before_late_ruling(() => {
    _ = pay([inflated("b1", 5)], bot_is_fraudulent, "--settled one --save two")
    expect pay(
      [inflated("z1", 3), inflated("a1", 4)],
      bot_is_fraudulent,
      "--settled two --save three",
    ) == ann_is_paid([0, 3.021, 3.021, 1.007, 2.014, 0])
    expect saved("three").auctions.keys() == ["a1", "b1", "z1"]
  })
}

test "that warning comes before the report, and refused input gets none" with scenarios {
  before_late_ruling(() => {
    expect pay([inflated("b1", 5), honest("c1", 4)], bot_is_fraudulent, "--settled one --save two")
      == refused(
        `"ann" was settled for 2027-01-04, with 4.000000 spent, but the log has only 3.000000`
      )

    write_file("log", json.encode(inflated("b1", 5)))
    process = start_command("log {files} --settled one --by payment")
    process.close_output()
    expect process.wait_for_exit(1m) == 141
    expect process.stderr() == warning_of_kept_days("2, from 2027-01-03 to 2027-01-04")
  })
}

type Early = Int where 1 <= it <= 5

// Whether a bidder's fraud is in the settlement, in the rulings file, in both or in neither.
type Known = never_ruled | settled | repeated | new

// Ann and Bob are each settled for some days. The log has some, each with both of them shown.
data LateRound {
  settled_days: [List<Early>; 2],
  logged_days: List<Early>,
  bot: Known,
  bob: Known,
  has_surcharge: Bool,
  has_invalid_view: Bool,
}

test "any round's payments warn of just the settled dates that a new fraud didn't reach" (
  late: LateRound,
) with scenarios {
  var settled = Settlement.empty(), rulings = Rulings {}
  kept = SettledDay { spent: 0.5, budget: 6, invalid_views: 0, inflated_prices: 0 }
  for at, name in ["ann", "bob"] {
    days = Map.of(late.settled_days[at], day => (january(day), kept))
    settled.advertisers[name] = Account { paid: 0, days }
  }

  for (name, known) in [("bot", late.bot), ("bob", late.bob)] {
    if known is :settled | :repeated { settled.rulings.fraudulent_bidders.add(name) }
    if known is :repeated | :new { rulings.fraudulent_bidders.add(name) }
  }

  bids = [shown("ann", 5, 1, 4), shown("bob", 4, 2, 1), lost("bot", 1)]
  var log = Set.of(late.logged_days).keys().map(day => auction_of("a{day}", bids, day))
  log.push(
    ann_wins(
      "last",
      if late.has_surcharge { 5 } else { 4 },
      [lost("bob", 4), lost("bot", 1)],
      day: 9,
    )
  )
  if late.has_invalid_view { rulings.add_all(rulings_of(views: [("last", "boots")])) }

  missed = [1, 2, 3, 4, 5].filter(day => {
    late.settled_days.any(days => days.has(day)) and not late.logged_days.has(day)
  })

  with_tool(() => {
    write_file("budgets", `{"ann":{"daily":6},"bob":{"daily":6}}`)
    write_file("settled", settled.to_json())
    for rows in Rows.all {
      var stderr = ""
      if late.has_surcharge {
        stderr += "reprice: warning: surcharges on 1 of {2 * log.size - 1} placements, "
          + "1.000000 in all, first in auction \"last\"\n"
      }

      if rows == :payment and (late.bot is :new or late.bob is :new) and not missed.is_empty() {
        stderr += warning_of_kept_days(
          "{missed.size}, from 2027-01-0{missed[0]} to 2027-01-0{missed[missed.size - 1]}"
        )
      }

      ran = run_round(log, json.encode(rulings), "--settled settled --by {rows.name}")
      expect (ran.exit_code, ran.stderr) == (0, stderr)
    }
  })
}
