// These tests run the real main on a simulated machine that holds the demo's files.
import csv
import tasks
import server/scenarios { CommandResult, run_command, start_command, write_file }

const demo_log: Str = embed "../demo/log.jsonl"
const demo_budgets: Str = embed "../demo/budgets.json"
const demo_rulings: Str = embed "../demo/rulings.json"
const files = "--budgets budgets --rulings rulings"
const header = "advertiser,billed,invalid_views,inflated_prices,credit,corrected\n"

fn with_tool(scene: fn()) {
  scenarios.run(
    main,
    autostart: false,
    files: [("log", demo_log), ("budgets", demo_budgets), ("rulings", demo_rulings)],
    scene,
  )
}

fn refused(message: Str) -> CommandResult {
  CommandResult { exit_code: 1, stderr: "reprice: {message}\n" }
}

test "the demo's credits, from a file or from standard input" with scenarios {
  stdout = header
    + "ann,5.000000,1.000000,2.500000,3.500000,1.500000\n"
    + "bob,2.300000,0.000000,0.600000,0.600000,1.700000\n"
    + "scam,1.200000,0.000000,0.000000,0.000000,1.200000\n"
  with_tool(() => {
    expect run_command("log {files}") == CommandResult { stdout }

    backward = demo_log.lines().reversed().join("\r\n\r\n")
    expect run_command(files, input: backward) == CommandResult { stdout }
  })
}

test "the demo's bills by day, in order however the log is sorted" with scenarios {
  stdout = """
    advertiser,day,billed,invalid_views,inflated_prices,credit,corrected
    ann,2027-01-04,5.000000,1.000000,2.500000,3.500000,1.500000
    bob,2027-01-04,0.500000,0.000000,0.000000,0.000000,0.500000
    bob,2027-01-05,1.800000,0.000000,0.600000,0.600000,1.200000
    scam,2027-01-05,1.200000,0.000000,0.000000,0.000000,1.200000

    """
  backward = demo_log.lines().reversed().join("\n")
  with_tool(() => {
    expect run_command("{files} --by day", input: backward) == CommandResult { stdout }
  })
}

test "the demo's placements, before caps" with scenarios {
  stdout = """
    auction,day,slot,advertiser,ad,logged_price,corrected_price,outcome
    a1,2027-01-04,1,ann,boots,4.000000,1.500000,repriced
    a2,2027-01-04,1,ann,boots,1.500000,0.000000,invalid_view
    a2,2027-01-04,2,bob,tea,0.500000,0.500000,unchanged
    a3,2027-01-05,1,bob,tea,2.000000,1.200000,repriced
    a3,2027-01-05,2,scam,pills,1.200000,1.200000,invalid_bid

    """
  with_tool(() => {
    expect run_command("log {files} --by placement") == CommandResult { stdout }
    expect run_command("{files} --by placement", input: demo_log + demo_log).stdout == ""
  })
}

test "an empty log has no credits" with scenarios {
  with_tool(() => {
    write_file("rulings", `{}`)
    expect run_command(files, input: "") == CommandResult { stdout: header }
  })
}

test "a bad log is refused with its line, and nothing is printed" with scenarios {
  with_tool(() => {
    expect run_command(files, input: demo_log + demo_log)
      == refused(`log line 4: auction "a1" is in the log twice`)
    expect run_command(files, input: demo_log.replace(`"price":1.2`, `"price":0.2`))
      == refused(`log line 3: "bids[1].placement": the price is below the minimum price`)
    expect run_command(files, input: demo_log.replace("bob", "rob"))
      == refused(`"rob" has no budget for 2027-01-04`)
  })
}

test "a misspelled field or ruling is refused" with scenarios {
  with_tool(() => {
    write_file("rulings", demo_rulings.replace("scam", "scan"))
    expect run_command("log {files}")
      == refused(`the fraudulent bidder "scan" has no bid in the log`)

    write_file("rulings", demo_rulings.replace("invalid_views", "views"))
    expect run_command("log {files}") == refused(
      "rulings at views: line 4: the name at column 3 isn't allowed here. Did you mean invalid_views?"
    )

    write_file("budgets", `{"ann":{"daily":5},"ann":{"daily":50}}`)
    expect run_command("log {files}") == refused("budgets at ann: appears twice")
  })
}

test "a misspelled field in the log or the budgets is refused" with scenarios {
  with_tool(() => {
    // Skipping this one would turn a view that was charged into a bid that lost.
    expect run_command(files, input: demo_log.replace("placement", "placment")) == refused(
      `log line 1: "bids[0]": line 1: placment isn't allowed here. Did you mean placement?`
    )

    write_file("budgets", demo_budgets.replace("by_day", "by_days"))
    expect run_command("log {files}")
      == refused("budgets at bob.by_days: line 3: by_days isn't allowed here. Did you mean by_day?")
  })
}

test "a ruling or a day's budget that's listed twice is refused" with scenarios {
  ad = `{"auction":"a2","ad":"boots"}`
  (file, contents, message) = each(
    (
      "rulings",
      `{"fraudulent_bidders":["scam","scam"]}`,
      "rulings at fraudulent_bidders[1]: appears twice",
    ),
    (
      "rulings",
      `{"invalid_bids":[` + "{ad},{ad}" + "]}",
      "rulings at invalid_bids[1]: appears twice",
    ),
    (
      "rulings",
      `{"invalid_views":[` + "{ad},{ad}" + "]}",
      "rulings at invalid_views[1]: appears twice",
    ),
    (
      "budgets",
      `{"ann":{"by_day":{"2027-01-04":5,"2027-01-04":50}}}`,
      "budgets at ann.by_day.2027-01-04: appears twice",
    ),
  )
  with_tool(() => {
    write_file(file, contents)
    expect run_command("log {files}") == refused(message)
  })
}

test "every report is refused for an unmatched ruling or a missing budget" with scenarios {
  command = "log {files} --by {each(Rows.all).name}"
  with_tool(() => {
    write_file("budgets", `{"ann":{"daily":5},"bob":{"daily":5},"scam":{}}`)
    expect run_command(command) == refused(`"scam" has no budget for 2027-01-05`)

    write_file("rulings", `{"fraudulent_bidders":["scan"]}`)
    expect run_command(command) == refused(`the fraudulent bidder "scan" has no bid in the log`)
  })
}

test "rulings that are cut off are refused" with scenarios {
  with_tool(() => {
    write_file("rulings", "[")
    expect run_command("log {files}") == refused("rulings: must be JSON, but ends too soon")
  })
}

test "a line of spaces is skipped, and still counts as a line" with scenarios {
  with_tool(() => {
    expect run_command(files, input: demo_log + "\n \t\n" + demo_log)
      == refused(`log line 6: auction "a1" is in the log twice`)
  })
}

test "every report prints amounts to the millionth" with scenarios {
  input =
    demo_log.replace(`"price":4`, `"price":3.999999`).replace(`"amount":3,`, `"amount":3.000001,`)
  with_tool(() => {
    expect run_command(files, input).stdout.lines()[1]
      == "ann,5.000000,1.000001,2.499998,3.499999,1.500001"
    expect run_command("{files} --by day", input).stdout.lines()[1]
      == "ann,2027-01-04,5.000000,1.000001,2.499998,3.499999,1.500001"
    expect run_command("{files} --by placement", input).stdout.lines()[1]
      == "a1,2027-01-04,1,ann,boots,3.999999,1.500001,repriced"
  })
}

test "a spreadsheet can't run a name in the other reports" with scenarios {
  input = demo_log.replace("bob", "=bob").replace("tea", "@tea").replace("a3", "+a3")
  with_tool(() => {
    write_file("budgets", demo_budgets.replace("bob", "=bob"))
    expect run_command("{files} --by day", input).stdout.lines()[1]
      == `"'=bob","2027-01-04","0.500000","0.000000","0.000000","0.000000","0.500000"`
    expect run_command("{files} --by placement", input).stdout.lines()[4]
      == `"'+a3","2027-01-05","1","'=bob","'@tea","2.000000","1.200000","repriced"`
  })
}

test "a spreadsheet can't run an advertiser's name" with scenarios {
  with_tool(() => {
    write_file("budgets", demo_budgets.replace("bob", "=1,2"))
    expect run_command(files, input: demo_log.replace("bob", "=1,2")).stdout
      .contains(`"'=1,2","2.300000",`)
  })
}

test "a bidder's name can't erase the row above it from a terminal" with scenarios {
  name = `scam\u001b[1A\u001b[2K`  // Go up a line, and erase it.
  with_tool(() => {
    write_file("budgets", demo_budgets.replace("scam", name))
    write_file("rulings", demo_rulings.replace("scam", name))
    expect run_command(files, input: demo_log.replace("scam", name)).stdout.lines()[3]
      == `scam\u{1b}[1A\u{1b}[2K,1.200000,0.000000,0.000000,0.000000,1.200000`
  })
}

// Turns a report's cell back into the name, as a program that pays the credits would have to.
fn read_name(cell: Str) -> Text {
  parts = csv.unescape_formula(cell).split_text(`\u{`).map(part => "{part}")
  var name = copy parts[0]
  for part in parts[1..] {
    (digits, some(rest)) = part.cut('}') else panic("an escape is closed")
    code = digits.parse_digits(16) else panic("an escape is in hex")
    name.push_char(Char.of(u32(code)) else panic("an escape is a character"))
    name.add(rest)
  }

  name
}

// Runs each report on one placement, whose auction, advertiser and ad all have this name.
fn expect_safe_and_exact(name: Str) {
  quoted = json.quote(name)
  input = `{"id":NAME,"day":"2027-01-04","bids":[{"ad":NAME,"advertiser":NAME,"amount":1,`
    + `"quality":1,"placement":{"slot":1,"minimum_price":1,"price":1}}]}`
  with_tool(() => {
    write_file("budgets", `{NAME:{"daily":1}}`.replace("NAME", quoted))
    write_file("rulings", `{}`)
    for rows in Rows.all {
      stdout = run_command("{files} --by {rows.name}", input.replace("NAME", quoted)).stdout
      expect stdout.chars.filter(char => char.is_unsafe_to_print()) == ['\n', '\n']

      cells = csv.rows(stdout, ',')[1]
      columns: List<Int> = if rows == :placement { [0, 3, 4] } else { [0] }
      for column in columns { expect read_name(cells[column]) == name }
    }
  })
}

// Pieces of a name that mean something to a terminal, a spreadsheet or the report's own escapes.
table Trick     | text: Str {
  terminal_code | "\u{1b}[2K"
  line_break    | "\n"
  right_to_left | "\u{202e}"
  backslash     | `\`
  escape_start  | `u{`
  escape        | `\u{1b}`
  formula       | "="
  apostrophe    | "'"
  quote         | `"`
  comma         | ","
}

type Piece = trick(Trick) | other(Char)

test "any name is safe to show in every report, and can be read back" (pieces: List<Piece>)
    with scenarios {
  var name = ""
  for piece in pieces {
    match piece {
      :trick(trick) => name.add(trick.text)
      :other(char) => name.push_char(char)
    }
  }

  expect_safe_and_exact(name)
}

test "a name with each of the first 65,536 characters is safe and exact" with scenarios {
  var name = ""
  for code in 0..65_536 { name.push_char(Char.of(u32(code)) else continue) }
  expect_safe_and_exact(name)
}

test "a missing file or option exits with 2" with scenarios {
  with_tool(() => {
    expect run_command("x {files}")
      == CommandResult { exit_code: 2, stderr: "reprice: \"x\": no such file or folder\n" }
    expect run_command("log --rulings rulings").exit_code == 2
    expect run_command("--help").stdout.contains("usage")
  })
}

test "an option that's given twice is refused, so that no file is ignored" with scenarios {
  (option, value) = each(("--rulings", "empty"), ("--budgets", "empty"), ("--by", "placement"))
  with_tool(() => {
    write_file("empty", `{}`)
    expect run_command("log {files} --by day {option} {value}")
      == CommandResult { exit_code: 2, stderr: "reprice: {option} was given twice (see --help)\n" }
  })
}

// Changes one byte of an auction, or cuts it off there.
test "a damaged line is refused or corrected, with no panic or hang" (
  position: u16,
  new_byte: u8?,
) {
  var line = copy demo_log.lines()[2].bytes
  index = Int(position) % line.size
  if new_byte is some(byte) { line[index] = byte } else { line.truncate(index) }
  tasks.isolated(limits: tasks.Limits { cpu: :total(1s), memory: 1 << 28 }, () => {
    var correction = Correction.new(Map(), json.decode<Rulings>(demo_rulings))
    auction = json.decode_strict<Auction>(line) catch _ { return }
    expect correction.add(auction).size == 2
  })
}

test "a reader that goes away ends the tool with 141" with scenarios {
  with_tool(() => {
    process = start_command("log {files}")
    process.close_output()
    expect process.wait_for_exit(1m) == 141
  })
}
