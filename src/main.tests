// These tests run the real main on a simulated machine that holds the demo's files.
import csv
import tasks
import server/scenarios {
  CommandResult, check_all_or_nothing, main_host, read_file, run_command, start_command, wait,
  write_file,
}
import ../auction { Amount, Bid, Money, Quality, Slot, largest_amount }
import ../model { World, busy_world }
import ../samples {
  a1, a2, ann_wins, auction_of, b1, january, lost, honest, inflated, odd_b1, rulings_of, won,
}
import ../settlement { Account, SettledDay }

const demo_log: Str = embed "../demo/log.jsonl"
const demo_budgets: Str = embed "../demo/budgets.json"
const demo_rulings: Str = embed "../demo/rulings.json"
const files = "--budgets budgets --rulings rulings"
const header = "advertiser,billed,invalid_views,inflated_prices,credit,corrected\n"

fn with_tool(scene: fn()) {
  scenarios.run(
    main,
    autostart: false,
    files: [("log", demo_log), ("budgets", demo_budgets), ("rulings", demo_rulings)],
    scene,
  )
}

// The options that ask for this report when there's no settlement.
fn first_report(rows: Rows) -> Text {
  if rows == :payment { "--by payment --first" } else { "--by {rows.name}" }
}

fn refused(message: Str) -> CommandResult {
  CommandResult { exit_code: 1, stderr: "reprice: {message}\n" }
}

test "the demo's credits, from a file or from standard input" with scenarios {
  stdout = header
    + "ann,5.000000,1.000000,2.500000,3.500000,1.500000\n"
    + "bob,2.300000,0.000000,0.600000,0.600000,1.700000\n"
    + "scam,1.200000,0.000000,0.000000,0.000000,1.200000\n"
  with_tool(() => {
    expect run_command("log {files}") == CommandResult { stdout }

    backward = demo_log.lines().reversed().join("\r\n\r\n")
    expect run_command(files, input: backward) == CommandResult { stdout }
  })
}

test "the demo's bills by day, in order however the log is sorted" with scenarios {
  stdout = """
    advertiser,day,billed,invalid_views,inflated_prices,credit,corrected
    ann,2027-01-04,5.000000,1.000000,2.500000,3.500000,1.500000
    bob,2027-01-04,0.500000,0.000000,0.000000,0.000000,0.500000
    bob,2027-01-05,1.800000,0.000000,0.600000,0.600000,1.200000
    scam,2027-01-05,1.200000,0.000000,0.000000,0.000000,1.200000

    """
  backward = demo_log.lines().reversed().join("\n")
  with_tool(() => {
    expect run_command("{files} --by day", input: backward) == CommandResult { stdout }
  })
}

test "the demo's placements, before caps" with scenarios {
  stdout = """
    auction,day,slot,advertiser,ad,logged_price,corrected_price,outcome
    a1,2027-01-04,1,ann,boots,4.000000,1.500000,repriced
    a2,2027-01-04,1,ann,boots,1.500000,0.000000,invalid_view
    a2,2027-01-04,2,bob,tea,0.500000,0.500000,unchanged
    a3,2027-01-05,1,bob,tea,2.000000,1.200000,repriced
    a3,2027-01-05,2,scam,pills,1.200000,1.200000,invalid_bid

    """
  with_tool(() => {
    expect run_command("log {files} --by placement") == CommandResult { stdout }
    expect run_command("{files} --by placement", input: demo_log + demo_log).stdout == ""
  })
}

test "an empty log has no credits" with scenarios {
  with_tool(() => {
    write_file("rulings", `{}`)
    expect run_command(files, input: "") == CommandResult { stdout: header }
  })
}

test "a bad log is refused with its line, and nothing is printed" with scenarios {
  with_tool(() => {
    expect run_command(files, input: demo_log + demo_log)
      == refused(`log line 4: auction "a1" is in the log twice`)
    expect run_command(files, input: demo_log.replace(`"price":1.2`, `"price":0.2`))
      == refused(`log line 3: "bids[1].placement": the price is below the minimum price`)
    expect run_command(files, input: demo_log.replace("bob", "rob"))
      == refused(`"rob" has no budget for 2027-01-04`)
  })
}

test "a misspelled field or ruling is refused" with scenarios {
  with_tool(() => {
    write_file("rulings", demo_rulings.replace("scam", "scan"))
    expect run_command("log {files}")
      == refused(`the fraudulent bidder "scan" has no bid in the log`)

    write_file("rulings", demo_rulings.replace("invalid_views", "views"))
    expect run_command("log {files}") == refused(
      "rulings at views: line 4: the name at column 3 isn't allowed here. Did you mean invalid_views?"
    )

    write_file("budgets", `{"ann":{"daily":5},"ann":{"daily":50}}`)
    expect run_command("log {files}") == refused("budgets at ann: appears twice")
  })
}

test "a misspelled field in the log or the budgets is refused" with scenarios {
  with_tool(() => {
    // Skipping this one would turn a view that was charged into a bid that lost.
    expect run_command(files, input: demo_log.replace("placement", "placment")) == refused(
      `log line 1: "bids[0].placment": line 1: placment isn't allowed here. Did you mean placement?`
    )

    write_file("budgets", demo_budgets.replace("by_day", "by_days"))
    expect run_command("log {files}")
      == refused("budgets at bob.by_days: line 3: by_days isn't allowed here. Did you mean by_day?")
  })
}

test "a ruling or a day's budget that's listed twice is refused" with scenarios {
  ad = `{"auction":"a2","ad":"boots"}`
  (file, contents, message) = each(
    (
      "rulings",
      `{"fraudulent_bidders":["scam","scam"]}`,
      "rulings at fraudulent_bidders[1]: appears twice",
    ),
    (
      "rulings",
      `{"invalid_bids":[` + "{ad},{ad}" + "]}",
      "rulings at invalid_bids[1]: appears twice",
    ),
    (
      "rulings",
      `{"invalid_views":[` + "{ad},{ad}" + "]}",
      "rulings at invalid_views[1]: appears twice",
    ),
    (
      "budgets",
      `{"ann":{"by_day":{"2027-01-04":5,"2027-01-04":50}}}`,
      "budgets at ann.by_day.2027-01-04: appears twice",
    ),
  )
  with_tool(() => {
    write_file(file, contents)
    expect run_command("log {files}") == refused(message)
  })
}

test "every report is refused for an unmatched ruling or a missing budget" with scenarios {
  command = "log {files} {first_report(each(Rows.all))}"
  with_tool(() => {
    write_file("budgets", `{"ann":{"daily":5},"bob":{"daily":5},"scam":{}}`)
    expect run_command(command) == refused(`"scam" has no budget for 2027-01-05`)

    write_file("rulings", `{"fraudulent_bidders":["scan"]}`)
    expect run_command(command) == refused(`the fraudulent bidder "scan" has no bid in the log`)
  })
}

test "rulings that are cut off are refused" with scenarios {
  with_tool(() => {
    write_file("rulings", "[")
    expect run_command("log {files}") == refused("rulings: must be JSON, but ends too soon")
  })
}

test "a line of spaces is skipped, and still counts as a line" with scenarios {
  with_tool(() => {
    expect run_command(files, input: demo_log + "\n \t\n" + demo_log)
      == refused(`log line 6: auction "a1" is in the log twice`)
  })
}

test "every report prints amounts to the millionth" with scenarios {
  input =
    demo_log.replace(`"price":4`, `"price":3.999999`).replace(`"amount":3,`, `"amount":3.000001,`)
  with_tool(() => {
    expect run_command(files, input).stdout.lines()[1]
      == "ann,5.000000,1.000001,2.499998,3.499999,1.500001"
    expect run_command("{files} --by day", input).stdout.lines()[1]
      == "ann,2027-01-04,5.000000,1.000001,2.499998,3.499999,1.500001"
    expect run_command("{files} --by placement", input).stdout.lines()[1]
      == "a1,2027-01-04,1,ann,boots,3.999999,1.500001,repriced"
  })
}

test "a spreadsheet can't run a name in the other reports" with scenarios {
  input = demo_log.replace("bob", "=bob").replace("tea", "@tea").replace("a3", "+a3")
  with_tool(() => {
    write_file("budgets", demo_budgets.replace("bob", "=bob"))
    expect run_command("{files} --by day", input).stdout.lines()[1]
      == `"'=bob","2027-01-04","0.500000","0.000000","0.000000","0.000000","0.500000"`
    expect run_command("{files} --by placement", input).stdout.lines()[4]
      == `"'+a3","2027-01-05","1","'=bob","'@tea","2.000000","1.200000","repriced"`
  })
}

test "a spreadsheet can't run an advertiser's name" with scenarios {
  with_tool(() => {
    write_file("budgets", demo_budgets.replace("bob", "=1,2"))
    expect run_command(files, input: demo_log.replace("bob", "=1,2")).stdout
      .contains(`"'=1,2","2.300000",`)
  })
}

test "a bidder's name can't erase the row above it from a terminal" with scenarios {
  name = `scam\u001b[1A\u001b[2K`  // Go up a line, and erase it.
  with_tool(() => {
    write_file("budgets", demo_budgets.replace("scam", name))
    write_file("rulings", demo_rulings.replace("scam", name))
    expect run_command(files, input: demo_log.replace("scam", name)).stdout.lines()[3]
      == `scam\u{1b}[1A\u{1b}[2K,1.200000,0.000000,0.000000,0.000000,1.200000`
  })
}

// Turns a report's cell back into the name, as a program that pays the credits would have to.
fn read_name(cell: Str) -> Text {
  parts = csv.unescape_formula(cell).split_text(`\u{`).map(part => "{part}")
  var name = copy parts[0]
  for part in parts[1..] {
    (digits, some(rest)) = part.cut('}') else panic("an escape is closed")
    code = digits.parse_digits(16) else panic("an escape is in hex")
    name.push_char(Char.of(u32(code)) else panic("an escape is a character"))
    name.add(rest)
  }

  name
}

// Runs each report on one placement, whose auction, advertiser and ad all have this name.
fn expect_safe_and_exact(name: Str) {
  quoted = json.quote(name)
  input = `{"id":NAME,"day":"2027-01-04","bids":[{"ad":NAME,"advertiser":NAME,"amount":1,`
    + `"quality":1,"placement":{"slot":1,"minimum_price":1,"price":1}}]}`
  with_tool(() => {
    write_file("budgets", `{NAME:{"daily":1}}`.replace("NAME", quoted))
    write_file("rulings", `{}`)
    for rows in Rows.all {
      stdout = run_command("{files} {first_report(rows)}", input.replace("NAME", quoted)).stdout
      expect stdout.chars.filter(char => char.is_unsafe_to_print()) == ['\n', '\n']

      cells = csv.rows(stdout, ',')[1]
      columns: List<Int> = if rows == :placement { [0, 3, 4] } else { [0] }
      for column in columns { expect read_name(cells[column]) == name }
    }
  })
}

// Pieces of a name that mean something to a terminal, a spreadsheet or the report's own escapes.
table Trick     | text: Str {
  terminal_code | "\u{1b}[2K"
  line_break    | "\n"
  right_to_left | "\u{202e}"
  backslash     | `\`
  escape_start  | `u{`
  escape        | `\u{1b}`
  formula       | "="
  apostrophe    | "'"
  quote         | `"`
  comma         | ","
}

type Piece = trick(Trick) | other(Char)

test "any name is safe to show in every report, and can be read back" (pieces: List<Piece>)
    with scenarios {
  var name = ""
  for piece in pieces {
    match piece {
      :trick(trick) => name.add(trick.text)
      :other(char) => name.push_char(char)
    }
  }

  expect_safe_and_exact(name)
}

test "a name with each of the first 65,536 characters is safe and exact" with scenarios {
  var name = ""
  for code in 0..65_536 { name.push_char(Char.of(u32(code)) else continue) }
  expect_safe_and_exact(name)
}

// An auction as a line of the log.
fn line_of(id: Str, bids: [Bid]) -> Text { "{json.encode(auction_of(id, bids))}\n" }

fn shown(advertiser: Str, amount: Amount, slot: Slot, price: Amount, quality: Quality = 1) -> Bid {
  won(advertiser, amount, slot, price, quality, minimum_price: 0.5)
}

// Runs a scene in which bot is fraudulent, and both it and Ann have a budget of 100.
fn with_fraud(scene: fn()) {
  with_tool(() => {
    write_file("budgets", `{"ann":{"daily":100},"bot":{"daily":100}}`)
    write_file("rulings", `{"fraudulent_bidders":["bot"]}`)
    scene()
  })
}

fn warned(rows: Str, details: Str) -> CommandResult {
  CommandResult {
    stdout: "{header}{rows}\n",
    stderr: "reprice: warning: surcharges on {details}\n",
  }
}

test "a surcharge is warned of, whether or not the fraud added to the price" with scenarios {
  ann = shown("ann", 9, 1, 9)
  with_fraud(() => {
    expect run_command(files, line_of("a1", [ann, lost("bot", 2.01), lost("cy", 2)])) == warned(
      "ann,9.000000,0.000000,0.010000,0.010000,8.990000",
      `1 of 1 placements, 6.990000 in all, first in auction "a1"`,
    )
    expect run_command(files, line_of("a1", [ann, lost("bot", 2), lost("cy", 2)])) == warned(
      "ann,9.000000,0.000000,0.000000,0.000000,9.000000",
      `1 of 1 placements, 7.000000 in all, first in auction "a1"`,
    )
  })
}

test "a cap applies after the surcharge, and doesn't change the warning" with scenarios {
  log = line_of("a1", [shown("ann", 5, 1, 4.01, quality: 2), lost("bot", 8), lost("bob", 3)])
  details = `1 of 1 placements, 0.010000 in all, first in auction "a1"`
  with_fraud(() => {
    expect run_command(files, log)
      == warned("ann,4.010000,0.000000,2.500000,2.500000,1.510000", details)

    write_file("budgets", `{"ann":{"daily":3}}`)
    expect run_command(files, log)
      == warned("ann,3.000000,0.000000,1.490000,1.490000,1.510000", details)
  })
}

test "a price below the rule's gets no warning" with scenarios {
  (price, row): (Amount, Text) = each(
    (3, "ann,3.000000,0.000000,1.500000,1.500000,1.500000\n"),
    (1, "ann,1.000000,0.000000,0.000000,0.000000,1.000000\n"),
  )
  log = line_of("a1", [shown("ann", 5, 1, price, quality: 2), lost("bot", 8), lost("bob", 3)])
  with_fraud(() => {
    expect run_command(files, log) == CommandResult { stdout: header + row }
  })
}

test "a surcharge is warned of even if it's refunded with an invalid view" with scenarios {
  log = line_of("a1", [shown("ann", 5, 1, 4.25), lost("bot", 4)])
  details = `1 of 1 placements, 0.250000 in all, first in auction "a1"`
  with_fraud(() => {
    expect run_command(files, log)
      == warned("ann,4.250000,0.000000,3.500000,3.500000,0.750000", details)

    write_file(
      "rulings",
      `{"fraudulent_bidders":["bot"],"invalid_views":[{"auction":"a1","ad":"ann"}]}`,
    )
    expect run_command(files, log)
      == warned("ann,4.250000,4.250000,0.000000,4.250000,0.000000", details)
  })
}

test "a price that the advertiser's own bid set is warned of" with scenarios {
  boots = Bid { ..shown("ann", 9, 1, 8), ad: "boots" }
  hats = Bid { ..shown("ann", 8, 2, 7), ad: "hats" }
  with_fraud(() => {
    expect run_command(files, line_of("a1", [boots, hats, lost("bot", 7), lost("cy", 2)]))
      == warned(
        "ann,15.000000,0.000000,10.000000,10.000000,5.000000",
        `1 of 2 placements, 1.000000 in all, first in auction "a1"`,
      )
  })
}

test "a price that a bid below the minimum set is warned of" with scenarios {
  bids = [won("ann", 5, 1, 4.5, minimum_price: 1), shown("bot", 0.9, 2, 0.5, quality: 5)]
  with_fraud(() => {
    expect run_command(files, line_of("a1", bids)) == warned(
      "ann,4.500000,0.000000,0.000000,0.000000,4.500000\n"
        + "bot,0.500000,0.000000,0.000000,0.000000,0.500000",
      `1 of 2 placements, 3.500000 in all, first in auction "a1"`,
    )
  })
}

test "every report has the warning, in the log's order, and a refusal has none" with scenarios {
  rows = each(Rows.all)
  log = line_of("m5", [shown("ann", 5, 1, 0.5)])
    + line_of("z9", [shown("bot", 5, 1, 2)])
    + line_of("a1", [shown("ann", 5, 1, 0.75)])
  stdout = match rows {
    :advertiser => """
      advertiser,billed,invalid_views,inflated_prices,credit,corrected
      ann,1.250000,0.000000,0.000000,0.000000,1.250000
      bot,2.000000,0.000000,0.000000,0.000000,2.000000

      """
    :day => """
      advertiser,day,billed,invalid_views,inflated_prices,credit,corrected
      ann,2027-01-04,1.250000,0.000000,0.000000,0.000000,1.250000
      bot,2027-01-04,2.000000,0.000000,0.000000,0.000000,2.000000

      """
    :placement => """
      auction,day,slot,advertiser,ad,logged_price,corrected_price,outcome
      m5,2027-01-04,1,ann,ann,0.500000,0.500000,unchanged
      z9,2027-01-04,1,bot,bot,2.000000,2.000000,invalid_bid
      a1,2027-01-04,1,ann,ann,0.750000,0.750000,unchanged

      """
    :payment => """
      advertiser,invalid_views,inflated_prices,credit,paid,due,overpaid
      ann,0.000000,0.000000,0.000000,0.000000,0.000000,0.000000
      bot,0.000000,0.000000,0.000000,0.000000,0.000000,0.000000

      """
  }

  stderr =
    `reprice: warning: surcharges on 2 of 3 placements, 1.750000 in all, first in auction "z9"`
      + "\n"
  command = "{files} {first_report(rows)}"
  with_fraud(() => {
    expect run_command(command, log) == CommandResult { stdout, stderr }
    expect run_command(command, log + log)
      == refused(`log line 4: auction "m5" is in the log twice`)

    write_file("budgets", `{"bot":{"daily":100}}`)
    expect run_command(command, log) == refused(`"ann" has no budget for 2027-01-04`)
  })
}

// Runs each report on the world's log, forward and backward.
fn expect_model_warning(world: World) {
  (log, rulings) = world.inputs()
  lines = log.map(auction => json.encode(auction))
  all = world.surcharges()
  above = all.filter(((_, units)) => units > 0)
  total = Money.units(above.sum(((_, units)) => units))
  write_file("budgets", json.encode(world.budgets_by_name()))
  write_file("rulings", json.encode(rulings))
  for (input, first) in [(lines, above.first()), (lines.reversed(), above.last())] {
    stderr = match first {
      none => ""
      some((id, _)) => "reprice: warning: surcharges on {above.size} of {all.size} placements, "
        + "{total.text()} in all, first in auction \"{id}\"\n"
    }

    for rows in Rows.all {
      ran = run_command("{files} {first_report(rows)}", input.join("\n"))
      expect (ran.exit_code, ran.stderr) == (0, stderr)
    }
  }
}

test "any log gets the model's warning, or none if it has no surcharge" (world: World)
    with scenarios {
  with_tool(() => expect_model_warning(world))
}

test "busy logs get the model's warning" with scenarios {
  with_tool(() => for seed in 0..50 { expect_model_warning(busy_world(seed)) })
}

test "the warning is one line, and shows an id just as a refusal does" with scenarios {
  id = each(Trick.all).text.repeat(each(1, 2_000))
  log = line_of(id, [shown("ann", 5, 1, 2), lost("bot", 0)])
  with_fraud(() => {
    quoted_id = run_command(files, log + log).stderr
      .trim_prefix("reprice: log line 2: auction ")
      .trim_suffix(" is in the log twice\n")
    expect not quoted_id.chars.any(char => char.is_unsafe_to_print())
    expect run_command(files, log).stderr
      == "reprice: warning: surcharges on 1 of 1 placements, 1.500000 in all, "
        + "first in auction {quoted_id}\n"
  })
}

test "surcharges may add up to the largest amount" with scenarios {
  most: Amount = largest_amount - 1
  log = line_of("a1", [won("ann", most, 1, most, minimum_price: 0)])
    + line_of("a2", [won("bot", 1, 1, 1, minimum_price: 0)])
  with_fraud(() => {
    expect run_command(files, log).stderr.contains(" 9223372036854.775807 in all,")
  })
}

test "a reader that takes only part of the report still gets the warning" with scenarios {
  with_fraud(() => {
    write_file("log", line_of("a1", [shown("bot", 5, 1, 2)]))
    process = start_command("log {files}")
    process.close_output()
    expect process.wait_for_exit(1m) == 141
    expect process.stderr().starts_with("reprice: warning: surcharges on 1 of 1 placements")
  })
}

test "a missing file or option exits with 2" with scenarios {
  with_tool(() => {
    expect run_command("x {files}")
      == CommandResult { exit_code: 2, stderr: "reprice: \"x\": no such file or folder\n" }
    expect run_command("log --rulings rulings").exit_code == 2
    expect run_command("--help").stdout.contains("usage")
  })
}

test "an option that's given twice is refused, so that no file is ignored" with scenarios {
  (option, value) = each(("--rulings", "empty"), ("--budgets", "empty"), ("--by", "placement"))
  with_tool(() => {
    write_file("empty", `{}`)
    expect run_command("log {files} --by day {option} {value}")
      == wrong_options("{option} was given twice")
  })
}

// Changes one byte of an auction, or cuts it off there.
test "a damaged line is refused or corrected, with no panic or hang" (
  position: u16,
  new_byte: u8?,
) {
  var line = copy demo_log.lines()[2].bytes
  index = Int(position) % line.size
  if new_byte is some(byte) { line[index] = byte } else { line.truncate(index) }
  tasks.isolated(limits: tasks.Limits { cpu: :total(1s), memory: 1 << 28 }, () => {
    var correction = Correction.new(Map(), json.decode<Rulings>(demo_rulings))
    auction = json.decode_strict<Auction>(line) catch _ { return }
    expect correction.add(auction).size == 2
  })
}

test "a reader that goes away ends the tool with 141" with scenarios {
  with_tool(() => {
    process = start_command("log {files}")
    process.close_output()
    expect process.wait_for_exit(1m) == 141
  })
}

const no_rulings = `{}`
const bot_is_fraudulent = `{"fraudulent_bidders":["bot"]}`
const a2_is_invalid = `{"invalid_views":[{"auction":"a2","ad":"boots"}]}`
const b1_is_invalid = `{"invalid_views":[{"auction":"b1","ad":"boots"}]}`

// What a first round on a1 and a2 settles, if bot is fraudulent.
const earlier_settlement = `{"rulings": {"fraudulent_bidders": ["bot"]},`
  + `"advertisers": {"ann": {"paid": 1, "days": {"2027-01-04":`
  + `{"spent": 7, "budget": 6, "invalid_views": 0, "inflated_prices": 1}}}},`
  + `"auctions": {"a1": "2027-01-04"}}`

// Runs a scene in which Ann's budget is 6, and that settlement is in the file "earlier".
fn with_settlement(scene: fn()) {
  with_tool(() => {
    write_file("budgets", `{"ann":{"daily":6}}`)
    write_file("earlier", earlier_settlement)
    scene()
  })
}

fn run_round(log: [Auction], rulings: Str, options: Str) -> CommandResult {
  write_file("rulings", rulings)
  run_command("{files} {options}", log.map(auction => json.encode(auction)).join("\n"))
}

fn pay(log: [Auction], rulings: Str, options: Str) -> CommandResult {
  run_round(log, rulings, "--by payment {options}")
}

// A report of payments with these rows, and no warning.
fn payments(rows: Str) -> CommandResult {
  CommandResult {
    stdout: "advertiser,invalid_views,inflated_prices,credit,paid,due,overpaid\n{rows}\n",
  }
}

// The amounts are Ann's invalid views, inflated prices, credit, paid, due and overpaid.
fn ann_is_paid(amounts: [Amount]) -> CommandResult {
  payments("ann,{amounts.map(amount => amount.text()).join(",")}")
}

test "with no settlement, all of a credit is due" with scenarios {
  with_settlement(() => {
    expect pay([a1(), a2()], bot_is_fraudulent, "--first") == ann_is_paid([0, 1, 1, 0, 1, 0])
  })
}

test "the settlement's rulings apply in every report" with scenarios {
  log = [a1(), a2()]
  with_settlement(() => {
    expect pay(log, a2_is_invalid, "--settled earlier") == ann_is_paid([2, 2, 4, 1, 3, 0])
    expect run_round(log, a2_is_invalid, "--settled earlier --by advertiser")
      == CommandResult { stdout: header + "ann,6.000000,2.000000,2.000000,4.000000,2.000000\n" }
    expect run_round(log, a2_is_invalid, "--settled earlier --by day").stdout.lines()[1..]
      == ["ann,2027-01-04,6.000000,2.000000,2.000000,4.000000,2.000000"]
    expect run_round(log, a2_is_invalid, "--settled earlier --by placement").stdout.lines()[1]
      == "a1,2027-01-04,1,ann,boots,4.000000,2.000000,repriced"
  })
}

test "every report is refused if a settled day has less spent or another budget" with scenarios {
  options = "--settled earlier --by {each(Rows.all).name}"
  settled = `"ann" was settled for 2027-01-04`
  with_settlement(() => {
    expect run_round([a1()], no_rulings, options)
      == refused("{settled}, with 7.000000 spent, but the log has only 4.000000")

    write_file("budgets", `{"ann":{"daily":7}}`)
    expect run_round([a1(), a2()], no_rulings, options)
      == refused("{settled}, with a budget of 6.000000, which is now 7.000000")
  })
}

test "a settled day may gain a late auction" with scenarios {
  with_settlement(() => {
    expect pay([a1(), a2(), ann_wins("a3", 0.5, [])], no_rulings, "--settled earlier")
      == ann_is_paid([0, 0.5, 0.5, 1, 0, 0.5])
  })
}

test "a settlement may be edited, to lower what was paid or withdraw a ruling" with scenarios {
  options = "--settled edited"
  with_settlement(() => {
    write_file("edited", earlier_settlement.replace(`"paid": 1`, `"paid": 0.25`))
    expect pay([], no_rulings, options) == ann_is_paid([0, 1, 1, 0.25, 0.75, 0])

    write_file("edited", earlier_settlement.replace(`"bot"`, ""))
    expect pay([a1(), a2()], no_rulings, options) == ann_is_paid([0, 0, 0, 1, 0, 1])
  })
}

test "a settlement is checked as strictly as the other input" with scenarios {
  (from, to, message) = each(
    (
      `prices": 1`,
      `prices": 6.01`,
      "advertisers.ann.days.2027-01-04: the credit is above the budget",
    ),
    (`"paid": 1`, `"paid": -1`, "advertisers.ann.paid: can't be negative"),
    (
      `"paid": 1`,
      `"paid": 1, "note": 0`,
      "advertisers.ann.note: line 1: the name at column 80 isn't allowed here",
    ),
    (`"paid": 1`, `"paid": 1, "paid": 0`, "advertisers.ann.paid: appears twice"),
    (`"paid": 1,`, "", "advertisers.ann.paid: is needed"),
    (`"ann": {`, `"ann": {"paid": 0, "days": {}}, "ann": {`, "advertisers.ann: appears twice"),
    (`"a1": "2027-01-04"`, `"a1": "2027-02-30"`, "auctions.a1: must be a date, such as 2026-01-02"),
    (`"a1": `, `"a1": "2027-01-05", "a1": `, "auctions.a1: appears twice"),
    (`["bot"]`, `["bot", "bot"]`, "rulings.fraudulent_bidders[1]: appears twice"),
  )
  with_settlement(() => {
    write_file("edited", earlier_settlement.replace(from, to))
    for rows in Rows.all {
      expect run_round([], no_rulings, "--settled edited --by {rows.name}")
        == refused("settlement at {message}")
    }
  })
}

test "a settlement that's missing or blank isn't taken to be empty" with scenarios {
  with_settlement(() => {
    expect pay([], no_rulings, "--settled x")
      == CommandResult { exit_code: 2, stderr: "reprice: \"x\": no such file or folder\n" }

    for text in ["", `{}`] {
      write_file("x", text)
      expect pay([], no_rulings, "--settled x").exit_code == 1
    }
  })
}

test "every report is refused if a credit would pass the limit" with scenarios {
  most = largest_amount.text()
  with_settlement(() => {
    write_file(
      "large",
      earlier_settlement
        .replace(": 7", ": {most}")
        .replace(": 6", ": {most}")
        .replace("1}", "{most}}"),
    )
    expect run_round([b1()], b1_is_invalid, "--settled large --by {each(Rows.all).name}")
      == refused(`the credit of "ann" adds up to more than 9,223,372,036,854.775807`)
  })
}

fn saved(path: Str) -> Settlement {
  json.decode_strict<Settlement>(read_file(path) else panic("it was saved"))
}

test "a round that's run again on what it saved has nothing due" with scenarios {
  with_settlement(() => {
    expect pay([a1(), a2()], bot_is_fraudulent, "--first --save one")
      == ann_is_paid([0, 1, 1, 0, 1, 0])
    expect saved("one") == saved("earlier")
    expect pay([a2(), a1()], bot_is_fraudulent, "--settled one --save again")
      == ann_is_paid([0, 1, 1, 1, 0, 0])
    expect read_file("again") == read_file("one")
  })
}

test "a third round keeps the days and rulings of the first two" with scenarios {
  with_settlement(() => {
    expect pay([a1(), a2()], a2_is_invalid, "--settled earlier --save two")
      == ann_is_paid([2, 2, 4, 1, 3, 0])
    expect saved("two").advertisers["ann"].paid == 4

    expect pay([b1()], b1_is_invalid, "--settled two --save three")
      == ann_is_paid([4, 2, 6, 4, 2, 0])
    expect saved("three").advertisers["ann"].days.keys() == [january(4), january(5)]
    expect saved("three").rulings == rulings_of(["bot"], views: [("a2", "boots"), ("b1", "boots")])
    expect run_round([b1()], b1_is_invalid, "--settled two --by day").stdout.lines()[1..]
      == ["ann,2027-01-05,2.000000,2.000000,0.000000,2.000000,0.000000"]

    repeated = `{"fraudulent_bidders":["bot"],` + b1_is_invalid[1..]
    expect pay([b1()], repeated, "--settled two --save same") == ann_is_paid([4, 2, 6, 4, 2, 0])
    expect read_file("same") == read_file("three")
    expect pay([b1()], repeated.replace("bot", "bto"), "--settled two --save typo")
      == refused(`the fraudulent bidder "bto" has no bid in the log`)
    expect read_file("typo") is none
  })
}

test "an overpayment is saved as paid, and set against a later credit" with scenarios {
  own_bid = `{"invalid_bids":[{"auction":"a1","ad":"boots"}]}`
  with_settlement(() => {
    expect pay([a1(), a2()], own_bid, "--settled earlier --save over")
      == ann_is_paid([0, 0, 0, 1, 0, 1])
    expect saved("over").advertisers["ann"].paid == 1
    expect pay([b1()], b1_is_invalid, "--settled over --save next")
      == ann_is_paid([2, 0, 2, 1, 1, 0])
  })
}

test "a fraudulent bidder's kept day is saved with no credit" with scenarios {
  with_settlement(() => {
    _ = pay([a1(), a2()], a2_is_invalid, "--settled earlier --save two")
    expect pay([b1()], `{"fraudulent_bidders":["ann"]}`, "--settled two --save three")
      == CommandResult {
        ..ann_is_paid([0, 0, 0, 4, 0, 4]),
        stderr: warning_of_kept_days("1, from 2027-01-04 to 2027-01-04"),
      }

    expect saved("three").advertisers["ann"].days[january(4)]
      == SettledDay { spent: 7, budget: 6, invalid_views: 0, inflated_prices: 0 }
  })
}

test "a name is saved exactly, and not as the report shows it" with scenarios {
  name = "=ann\n"
  log = [a1(), a2()].map(
    auction => json.decode<Auction>(json.encode(auction).replace(`"ann"`, json.quote(name)))
  )
  with_settlement(() => {
    write_file("budgets", `{"=ann\n":{"daily":6}}`)
    expect pay(log, bot_is_fraudulent, "--first --save one").stdout.lines()[1..]
      == [`"'=ann\u{a}","0.000000","1.000000","1.000000","0.000000","1.000000","0.000000"`]
    expect saved("one").advertisers.keys() == [name]
    expect pay(log, bot_is_fraudulent, "--settled one --save two").stdout.lines()[1..]
      == [`"'=ann\u{a}","0.000000","1.000000","1.000000","1.000000","0.000000","0.000000"`]
  })
}

test "--save never replaces a file, and needs --by payment" with scenarios {
  taken = CommandResult {
    exit_code: 2,
    stderr: "reprice: earlier is already there, and --save never replaces a file\n",
  }

  with_settlement(() => {
    expect pay([a1(), a2()], bot_is_fraudulent, "--first --save earlier") == taken
    expect pay([a1(), a2()], a2_is_invalid, "--settled earlier --save earlier") == taken
    expect read_file("earlier") == earlier_settlement

    for by in ["", "--by advertiser", "--by day", "--by placement"] {
      expect run_round([a1(), a2()], bot_is_fraudulent, "{by} --save one")
        == wrong_options("--save needs --by payment")
    }

    expect read_file("one") is none
  })
}

test "a missing folder exits with 3" with scenarios {
  with_settlement(() => {
    ran = pay([a1(), a2()], bot_is_fraudulent, "--first --save gone/one")
    expect (ran.exit_code, ran.stderr)
      == (3, "reprice: the settlement wasn't saved: \"gone/one\": no such file or folder\n")
    expect read_file("gone/one") is none
  })
}

test "nothing is saved if the report's reader has gone" with scenarios {
  with_tool(() => {
    process = start_command("log {files} --by payment --first --save one")
    process.close_output()
    expect process.wait_for_exit(1m) == 141
    expect read_file("one") is none
  })
}

test "a disk that fails at any step of the save leaves no file" with scenarios {
  with_settlement(() => {
    var failures = 0
    for step in 0..12 {
      main_host().edit_disk(disk => disk.failing_changes = [step])
      before = main_host().edit_disk(disk => disk.files.size)
      code = pay([a1(), a2()], bot_is_fraudulent, "--first --save s{step}").exit_code
      if code == 0 {
        expect saved("s{step}") == saved("earlier")
      } else {
        failures += 1
        expect code == 3
        expect main_host().edit_disk(disk => disk.files.size) == before
      }
    }

    expect 3 <= failures < 12
  })
}

test "a kill or a power cut leaves the whole settlement or none" with scenarios {
  with_tool(() => check_all_or_nothing("log {files} --by payment --first --save one"))
}

test "of two runs that save to one name at once, only one exits with 0" with scenarios {
  command = "{files} --by payment --first --save one"
  with_tool(() => {
    runs = [0, 1].map(_ => start_command(command))
    wait(1s)  // Both have now found that the name is free, and wait for the log.
    for process in runs {
      process.type_text(demo_log)
      process.close_input()
    }

    expect runs.map(process => process.wait_for_exit(1m) else -1).sorted() == [0, 3]
    expect saved("one").advertisers["ann"].paid == 3.5
  })
}

test "a run whose disk fails doesn't remove what another run has just saved" with scenarios {
  step = each(0..4)
  command = "{files} --by payment --first --save one"
  with_tool(() => {
    slow = start_command(command)
    wait(1s)
    expect run_command(command, demo_log).exit_code == 0
    main_host().edit_disk(disk => disk.failing_changes = [step])
    slow.type_text(demo_log)
    slow.close_input()
    expect slow.wait_for_exit(1m) == 3
    expect saved("one").advertisers["ann"].paid == 3.5
  })
}

// Runs a scene in which the file "one" holds what a round in cents settles for a credit of 1.007.
fn after_round_in_cents(scene: fn()) {
  with_settlement(() => {
    expect pay([inflated("a1", 4)], bot_is_fraudulent, "--cents --first --save one")
      == payments("ann,0.00,1.00,1.00,0.00,1.00,0.00")
    scene()
  })
}

test "--cents pays whole cents, saves the exact day, and has nothing due again" with scenarios {
  after_round_in_cents(() => {
    ann = saved("one").advertisers["ann"]
    expect (ann.paid, ann.days[january(4)].inflated_prices) == (1, 1.007)
    expect pay([inflated("a1", 4)], bot_is_fraudulent, "--cents --settled one")
      == payments("ann,0.00,1.00,1.00,1.00,0.00,0.00")
  })
}

test "in cents, the days' fractions add up, and an overpayment stays paid" with scenarios {
  own_bid = `{"invalid_bids":[{"auction":"a1","ad":"boots"}]}`
  after_round_in_cents(() => {
    expect pay([odd_b1()], b1_is_invalid, "--cents --settled one --save two")
      == payments("ann,2.00,1.01,3.01,1.00,2.01,0.00")
    expect saved("two").advertisers["ann"].paid == 3.01

    expect pay([inflated("a1", 4)], own_bid, "--cents --settled two --save three")
      == payments("ann,2.00,0.00,2.00,3.01,0.00,1.01")
    expect saved("three").advertisers["ann"].paid == 3.01
  })
}

test "a credit of less than a cent waits until it makes one" with scenarios {
  c1 = ann_wins("c1", 1, [lost("bot", 1), lost("cy", 0.996)], day: 6)
  after_round_in_cents(() => {
    expect pay([c1], bot_is_fraudulent, "--cents --first --save small")
      == payments("ann,0.00,0.00,0.00,0.00,0.00,0.00")
    ann = saved("small").advertisers["ann"]
    expect (ann.paid, ann.days[january(6)].inflated_prices) == (0, 0.004)

    expect pay([c1], bot_is_fraudulent, "--cents --settled one")
      == payments("ann,0.00,1.01,1.01,1.00,0.01,0.00")
  })
}

test "a credit is rounded after its cap" with scenarios {
  with_tool(() => {
    write_file("budgets", `{"ann":{"daily":3.50}}`)
    expect pay([inflated("a1", 4)], bot_is_fraudulent, "--cents --first")
      == payments("ann,0.00,0.50,0.50,0.00,0.50,0.00")
  })
}

test "the largest credit can be paid in cents, and a larger one is still refused" with scenarios {
  most = largest_amount
  day = SettledDay { spent: most, budget: most, invalid_views: most, inflated_prices: 0 }
  var large = Settlement.empty()
  large.advertisers["ann"] = Account { paid: 0, days: Map.of_pairs([(january(4), day)]) }
  tiny = ann_wins("c1", 1, [lost("bot", 1), lost("cy", 0.999999)], day: 6)
  with_settlement(() => {
    write_file("large", large.to_json())
    expect pay([], no_rulings, "--cents --settled large")
      == payments("ann,9223372036854.77,0.00,9223372036854.77,0.00,9223372036854.77,0.00")
    expect pay([tiny], bot_is_fraudulent, "--cents --settled large")
      == refused(`the credit of "ann" adds up to more than 9,223,372,036,854.775807`)
  })
}

test "a round in cents after an exact one neither lowers paid nor passes the credit"
    with scenarios {
  with_settlement(() => {
    expect pay([inflated("a1", 4)], bot_is_fraudulent, "--first --save exact")
      == payments("ann,0.000000,1.007000,1.007000,0.000000,1.007000,0.000000")
    expect pay([inflated("a1", 4)], no_rulings, "--cents --settled exact --save same")
      == payments("ann,0.00,1.00,1.00,1.00,0.00,0.00")
    expect read_file("same") == read_file("exact")

    expect pay([odd_b1()], b1_is_invalid, "--cents --settled exact --save two")
      == payments("ann,2.00,1.01,3.01,1.00,2.00,0.00")
    expect saved("two").advertisers["ann"].paid == 3.007
  })
}

test "--cents needs --by payment, takes no value and is given once" with scenarios {
  (options, message) = each(
    ("--cents", "--cents needs --by payment"),
    ("--cents --by advertiser", "--cents needs --by payment"),
    ("--cents --by day", "--cents needs --by payment"),
    ("--cents --by placement", "--cents needs --by payment"),
    ("--cents --by payment --first --cents", "--cents was given twice"),
    ("--cents=true --by payment --first", "--cents doesn't take a value"),
  )
  with_settlement(() => {
    expect run_round([inflated("a1", 4)], bot_is_fraudulent, options) == wrong_options(message)
  })
}

test "a log that's named --cents isn't taken for the option" with scenarios {
  with_settlement(() => {
    write_file("--cents", json.encode(inflated("a1", 4)))
    expect pay([], bot_is_fraudulent, "--cents --first -- --cents")
      == payments("ann,0.00,1.00,1.00,0.00,1.00,0.00")
  })
}

test "in cents, the warning and the refusals keep their exact amounts" with scenarios {
  log = [ann_wins("a1", 2.000001, [lost("bob", 2)])]
  with_settlement(() => {
    expect pay(log, no_rulings, "--cents --first") == CommandResult {
      ..payments("ann,0.00,0.00,0.00,0.00,0.00,0.00"),
      stderr: "reprice: warning: surcharges on 1 of 1 placements, 0.000001 in all, "
        + "first in auction \"a1\"\n",
    }

    expect pay(log, no_rulings, "--cents --settled earlier") == refused(
      `"ann" was settled for 2027-01-04, with 7.000000 spent, but the log has only 2.000001`
    )
  })
}

const needs_a_start = "--by payment needs exactly one of --first and --settled"

fn wrong_options(message: Str) -> CommandResult {
  CommandResult { exit_code: 2, stderr: "reprice: {message} (see --help)\n" }
}

test "a round that forgets --settled doesn't pay everything again" with scenarios {
  with_settlement(() => {
    expect pay([inflated("a1", 4)], bot_is_fraudulent, "--save again")
      == wrong_options(needs_a_start)
    expect read_file("again") is none
  })
}

test "--first needs --by payment and no settlement, takes no value and is given once"
    with scenarios {
  (options, message): (Text, Text) = each(
    ("--first", "--first needs --by payment"),
    ("--first --by day", "--first needs --by payment"),
    ("--first --by payment --settled earlier", needs_a_start),
    ("--first --by payment --first", "--first was given twice"),
    ("--first=true --by payment", "--first doesn't take a value"),
  )
  with_settlement(() => {
    expect run_round([inflated("a1", 4)], bot_is_fraudulent, options) == wrong_options(message)
  })
}

test "any mix of options pays only if it says where the round starts" with scenarios {
  by = each("", "--by advertiser", "--by day", "--by placement", "--by payment")
  first = each("", "--first", "--first --first", "--first=true")
  settled = each("", "--settled earlier")
  extras = each("", "--cents", "--save next", "--cents --save next")
  is_allowed = if by == "--by payment" {
    (first, settled) == ("--first", "") or (first, settled) == ("", "--settled earlier")
  } else {
    first == "" and extras == ""
  }

  with_settlement(() => {
    ran = run_round([a1(), a2()], bot_is_fraudulent, "{by} {first} {settled} {extras}")
    expect ran.exit_code == if is_allowed { 0 } else { 2 }
    expect ran.stdout.is_empty() == not is_allowed
    expect (read_file("next") is not none) == (is_allowed and extras.contains("--save"))
  })
}

const a1_is_invalid = `{"invalid_views":[{"auction":"a1","ad":"boots"}]}`

test "an auction that comes back on another day isn't paid again" with scenarios {
  with_settlement(() => {
    expect pay([inflated("a1", 4), honest("c1", 6)], bot_is_fraudulent, "--first --save one")
      == ann_is_paid([0, 1.007, 1.007, 0, 1.007, 0])
    for rows in Rows.all {
      expect run_round([inflated("a1", 5)], no_rulings, "--settled one --by {rows.name}")
        == refused(`auction "a1" was settled for 2027-01-04, but the log has it on 2027-01-05`)
    }
  })
}

test "an auction that reuses an id isn't refunded for the other's invalid view" with scenarios {
  with_settlement(() => {
    expect pay([inflated("a1", 4)], a1_is_invalid, "--first --save one")
      == ann_is_paid([4, 0, 4, 0, 4, 0])
    expect pay([honest("a1", 6)], no_rulings, "--settled one --save two")
      == refused(`auction "a1" was settled for 2027-01-04, but the log has it on 2027-01-06`)
    expect pay([honest("c1", 4)], no_rulings, "--settled one --save two") == refused(
      `"ann" was settled for 2027-01-04, with 4.000000 spent, but the log has only 3.000000`
    )
    expect read_file("two") is none
  })
}

test "another auction can't take the place of one that was settled" with scenarios {
  with_settlement(() => {
    _ = pay([inflated("a1", 4), honest("c1", 6)], bot_is_fraudulent, "--first --save one")
    for rows in Rows.all {
      expect run_round([inflated("a2", 4)], no_rulings, "--settled one --by {rows.name}")
        == refused(`auction "a1" was settled for 2027-01-04, but the log has that day without it`)
    }
  })
}

test "a remembered auction may come again on its day, and any other may move" with scenarios {
  log = [inflated("a1", 4), honest("c1", 6)]
  options = "--settled one"
  with_settlement(() => {
    _ = pay(log, bot_is_fraudulent, "--first --save one")
    expect saved("one").auctions == Map.of_pairs([("a1", january(4))])
    expect pay(log, no_rulings, options) == ann_is_paid([0, 1.007, 1.007, 1.007, 0, 0])
    expect pay([inflated("a1", 4), inflated("a2", 4)], no_rulings, options)
      == ann_is_paid([0, 0.014, 0.014, 1.007, 0, 0.993])
    expect pay([honest("c1", 7)], no_rulings, options)
      == ann_is_paid([0, 1.007, 1.007, 1.007, 0, 0])
  })
}

test "a settlement without auctions opens, and remembers them from then on" with scenarios {
  older = `{"rulings": {"fraudulent_bidders": ["bot"], "invalid_bids": [], "invalid_views": []},`
    + `"advertisers": {"ann": {"paid": 1.007000, "days": {"2027-01-04": {"spent": 4.000000,`
    + `"budget": 6.000000, "invalid_views": 0.000000, "inflated_prices": 1.007000}}}}}`
  with_settlement(() => {
    write_file("older", older)
    _ = pay([], no_rulings, "--settled older --save same")
    expect read_file("same") is some(text) and text.contains(`"auctions": {}`)

    expect pay([inflated("a1", 4)], no_rulings, "--settled older --save next")
      == ann_is_paid([0, 1.007, 1.007, 1.007, 0, 0])
    expect saved("next").auctions == Map.of_pairs([("a1", january(4))])
  })
}

fn warning_of_kept_days(details: Str) -> Text {
  "reprice: warning: kept days not repriced for a new fraudulent bidder: {details}\n"
}

// Runs a scene in which the file "one" settles January 3 and 4, with no rulings.
fn before_late_ruling(scene: fn()) {
  with_settlement(() => {
    expect pay([inflated("z1", 3), inflated("a1", 4)], no_rulings, "--first --save one")
      == ann_is_paid([0, 0, 0, 0, 0, 0])
    expect read_file("one") is some(text) and text.contains(`"auctions": {}`)
    scene()
  })
}

test "a late fraud ruling warns of the kept days that it didn't reprice" with scenarios {
  log = [inflated("z1", 3), inflated("a1", 4), inflated("b1", 5)]
  options = "--settled one"
  stderr = warning_of_kept_days("2, from 2027-01-03 to 2027-01-04")
  before_late_ruling(() => {
    expect pay(log[2..], bot_is_fraudulent, options)
      == CommandResult { ..ann_is_paid([0, 1.007, 1.007, 0, 1.007, 0]), stderr }
    expect pay(log[2..], bot_is_fraudulent, "--cents --settled one")
      == CommandResult { ..payments("ann,0.00,1.00,1.00,0.00,1.00,0.00"), stderr }
    expect run_round(log[2..], bot_is_fraudulent, "--settled one --by day").stderr == ""

    expect pay(log[1..], bot_is_fraudulent, options) == CommandResult {
      ..ann_is_paid([0, 2.014, 2.014, 0, 2.014, 0]),
      stderr: warning_of_kept_days("1, from 2027-01-03 to 2027-01-03"),
    }

    expect pay(log, bot_is_fraudulent, options) == ann_is_paid([0, 3.021, 3.021, 0, 3.021, 0])
  })
}

test "the next round pays for those days if it has their logs, with no warning" with scenarios {
  before_late_ruling(() => {
    _ = pay([inflated("b1", 5)], bot_is_fraudulent, "--settled one --save two")
    expect pay(
      [inflated("z1", 3), inflated("a1", 4)],
      bot_is_fraudulent,
      "--settled two --save three",
    ) == ann_is_paid([0, 3.021, 3.021, 1.007, 2.014, 0])
    expect saved("three").auctions.keys() == ["a1", "b1", "z1"]
  })
}

test "that warning comes before the report, and refused input gets none" with scenarios {
  before_late_ruling(() => {
    expect pay([inflated("b1", 5), honest("c1", 4)], bot_is_fraudulent, "--settled one --save two")
      == refused(
        `"ann" was settled for 2027-01-04, with 4.000000 spent, but the log has only 3.000000`
      )

    write_file("log", json.encode(inflated("b1", 5)))
    process = start_command("log {files} --settled one --by payment")
    process.close_output()
    expect process.wait_for_exit(1m) == 141
    expect process.stderr() == warning_of_kept_days("2, from 2027-01-03 to 2027-01-04")
  })
}

type Early = Int where 1 <= it <= 5

// Whether a bidder's fraud is in the settlement, in the rulings file, in both or in neither.
type Known = never_ruled | settled | repeated | new

// Ann and Bob are each settled for some days. The log has some, each with both of them shown.
data LateRound {
  settled_days: [List<Early>; 2],
  logged_days: List<Early>,
  bot: Known,
  bob: Known,
  has_surcharge: Bool,
  has_invalid_view: Bool,
}

test "any round's payments warn of just the settled dates that a new fraud didn't reach" (
  late: LateRound,
) with scenarios {
  var settled = Settlement.empty(), rulings = Rulings {}
  kept = SettledDay { spent: 0.5, budget: 6, invalid_views: 0, inflated_prices: 0 }
  for at, name in ["ann", "bob"] {
    days = Map.of(late.settled_days[at], day => (january(day), kept))
    settled.advertisers[name] = Account { paid: 0, days }
  }

  for (name, known) in [("bot", late.bot), ("bob", late.bob)] {
    if known is :settled | :repeated { settled.rulings.fraudulent_bidders.add(name) }
    if known is :repeated | :new { rulings.fraudulent_bidders.add(name) }
  }

  bids = [shown("ann", 5, 1, 4), shown("bob", 4, 2, 1), lost("bot", 1)]
  var log = Set.of(late.logged_days).keys().map(day => auction_of("a{day}", bids, day))
  log.push(
    ann_wins(
      "last",
      if late.has_surcharge { 5 } else { 4 },
      [lost("bob", 4), lost("bot", 1)],
      day: 9,
    )
  )
  if late.has_invalid_view { rulings.add_all(rulings_of(views: [("last", "boots")])) }

  missed = [1, 2, 3, 4, 5].filter(day => {
    late.settled_days.any(days => days.has(day)) and not late.logged_days.has(day)
  })

  with_tool(() => {
    write_file("budgets", `{"ann":{"daily":6},"bob":{"daily":6}}`)
    write_file("settled", settled.to_json())
    for rows in Rows.all {
      var stderr = ""
      if late.has_surcharge {
        stderr += "reprice: warning: surcharges on 1 of {2 * log.size - 1} placements, "
          + "1.000000 in all, first in auction \"last\"\n"
      }

      if rows == :payment and (late.bot is :new or late.bob is :new) and not missed.is_empty() {
        stderr += warning_of_kept_days(
          "{missed.size}, from 2027-01-0{missed[0]} to 2027-01-0{missed[missed.size - 1]}"
        )
      }

      ran = run_round(log, json.encode(rulings), "--settled settled --by {rows.name}")
      expect (ran.exit_code, ran.stderr) == (0, stderr)
    }
  })
}

test "a budget is mended by clearing its day's credit, and giving the day's log again"
    with scenarios {
  options = "--settled mended"
  with_settlement(() => {
    _ = pay([inflated("a1", 4)], bot_is_fraudulent, "--first --save one")
    var mended = saved("one")
    mended.advertisers["ann"].paid = 0
    edit day = mended.advertisers["ann"].days[january(4)]
    day = SettledDay { ..day, budget: 3, invalid_views: 0, inflated_prices: 0 }
    write_file("mended", mended.to_json())
    write_file("budgets", `{"ann":{"daily":3}}`)

    expect pay([], no_rulings, options) == ann_is_paid([0, 0, 0, 0, 0, 0])
    expect pay([inflated("a1", 4)], no_rulings, options)
      == ann_is_paid([0, 0.007, 0.007, 0, 0.007, 0])
  })
}

test "an unknown field in the log is named, with its line" with scenarios {
  (from, to, message) = each(
    (`"day"`, `"region":"eu","day"`, `"region": line 1: the name at column 12 isn't allowed here`),
    (
      `"slot"`,
      `"fee":1,"slot"`,
      `"bids[0].placement.fee": line 1: the name at column 108 isn't allowed here`,
    ),
    (
      `"day"`,
      `"\u001b[2K":1,"day"`,
      `"\u001b[2K": line 1: the name at column 12 isn't allowed here`,
    ),
  )
  lines = demo_log.lines()
  with_tool(() => {
    expect run_command(files, "{lines[0]}\n{lines[1].replace(from, to)}")
      == refused("log line 2: {message}")
  })
}

test "an unknown field is named safely, at any depth of any input" with scenarios {
  (file, neighbor) = each(
    ("log", "id"),
    ("log", "ad"),
    ("log", "slot"),
    ("budgets", "daily"),
    ("rulings", "invalid_bids"),
    ("rulings", "auction"),
    ("earlier", "advertisers"),
    ("earlier", "fraudulent_bidders"),
    ("earlier", "paid"),
    ("earlier", "spent"),
  )
  name = json.quote("extra{each(Trick.all).text}field")
  shown_name = name[1..name.size - 1].replace("\u{202e}", `\xe2\x80\xae`)
  with_tool(() => {
    write_file("earlier", earlier_settlement)
    contents = read_file(file) else panic("it's one of the inputs")
    write_file(file, contents.replace("\"{neighbor}\"", "{name}:1,\"{neighbor}\""))
    ran = run_command("log {files} --settled earlier")
    expect (ran.exit_code, ran.stdout) == (1, "")
    expect ran.stderr.contains(shown_name)
    expect ran.stderr.chars.filter(char => char.is_unsafe_to_print()) == ['\n']
  })
}

// Runs a scene in which the file "one" settles a1, whose credit of 1.007 has been paid.
fn after_exact_round(scene: fn()) {
  with_settlement(() => {
    expect pay([inflated("a1", 4)], bot_is_fraudulent, "--first --save one")
      == ann_is_paid([0, 1.007, 1.007, 0, 1.007, 0])
    scene()
  })
}

test "an advertiser that's cleared of fraud has no credit until its days' logs come again"
    with scenarios {
  options = "--settled cleared"
  after_exact_round(() => {
    expect pay(
      [honest("c1", 6)],
      `{"fraudulent_bidders":["ann"]}`,
      "--settled one --save two",
    ).exit_code == 0
    var cleared = saved("two")
    expect cleared.rulings.fraudulent_bidders.swap_remove("ann")
    write_file("cleared", cleared.to_json())

    expect pay([], no_rulings, options) == ann_is_paid([0, 0, 0, 1.007, 0, 1.007])
    expect pay([inflated("a1", 4)], no_rulings, options)
      == ann_is_paid([0, 1.007, 1.007, 1.007, 0, 0])
  })
}

test "an auction that's taken out of the settlement can be paid again on another day"
    with scenarios {
  after_exact_round(() => {
    write_file("edited", Settlement { ..saved("one"), auctions: Map() }.to_json())
    expect pay([inflated("a1", 5)], no_rulings, "--settled edited --save two")
      == ann_is_paid([0, 2.014, 2.014, 1.007, 1.007, 0])
    expect saved("two").auctions == Map.of_pairs([("a1", january(5))])
  })
}

test "a missing budget or an unmatched ruling is reported before a day's conflict" with scenarios {
  options = "--settled one --by {each(Rows.all).name}"
  after_exact_round(() => {
    expect run_round([a2()], `{"fraudulent_bidders":["bto"]}`, options)
      == refused(`the fraudulent bidder "bto" has no bid in the log`)

    write_file("budgets", `{}`)
    expect run_round([a2()], no_rulings, options) == refused(`"ann" has no budget for 2027-01-04`)
  })
}

test "a settled day's budget is compared with that day's own, and not the daily one"
    with scenarios {
  options = "--settled one"
  after_exact_round(() => {
    write_file("budgets", `{"ann":{"daily":9,"by_day":{"2027-01-04":6}}}`)
    expect pay([inflated("a1", 4)], no_rulings, options)
      == ann_is_paid([0, 1.007, 1.007, 1.007, 0, 0])

    write_file("budgets", `{"ann":{"daily":6,"by_day":{"2027-01-04":9}}}`)
    expect pay([inflated("a1", 4)], no_rulings, options) == refused(
      `"ann" was settled for 2027-01-04, with a budget of 6.000000, which is now 9.000000`
    )
  })
}

test "an advertiser that's added by hand needs no days or budget, and is kept" with scenarios {
  di = Account { paid: 2, days: Map() }
  after_exact_round(() => {
    var edited = saved("one")
    edited.advertisers["di"] = di
    write_file("edited", edited.to_json())

    expect pay([], no_rulings, "--settled edited --save two") == payments(
      "ann,0.000000,1.007000,1.007000,1.007000,0.000000,0.000000\n"
        + "di,0.000000,0.000000,0.000000,2.000000,0.000000,2.000000"
    )
    expect saved("two").advertisers["di"] == di
  })
}

test "a spreadsheet can't run a formula that starts inside a name" with scenarios {
  with_fraud(() => {
    write_file("budgets", `{"a,=b":{"daily":6}}`)
    expect run_command(files, json.encode(inflated("a1", 4)).replace("ann", "a,=b"))
      == CommandResult {
        stdout: header + `"a,'=b","4.000000","0.000000","1.007000","1.007000","2.993000"` + "\n",
      }
  })
}

// The log's one auction, with this field before its others.
fn line_with(field: Str) -> Text { "\{{field},{json.encode(inflated("a1", 4))[1..]}" }

test "an unknown field's name is cut after 100 bytes" with scenarios {
  with_fraud(() => {
    expect run_command(files, line_with("\"{"x".repeat(150)}\":1")) == refused(
      "log line 1: \"{"x".repeat(100)}...\": line 1: the name at column 2 isn't allowed here"
    )
  })
}

test "a stet_version of 1 is let through, and another is refused" with scenarios {
  with_fraud(() => {
    write_file("budgets", `{"ann":{"daily":6}}`)
    expect run_command(files, line_with(`"stet_version":1`))
      == CommandResult { stdout: header + "ann,4.000000,0.000000,1.007000,1.007000,2.993000\n" }
    expect run_command(files, line_with(`"stet_version":2`))
      == refused(`log line 1: "stet_version": isn't a version that can be read here`)
  })
}
