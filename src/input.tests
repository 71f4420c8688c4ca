// Input that's refused, and what the message says.
import json
import tasks
import server/scenarios { CommandResult, read_file, run_command, write_file }
import ../auction { Auction }
import ./harness {
  Trick, demo_budgets, demo_log, demo_rulings, earlier_settlement, files, first_report, header,
  no_rulings, pay, refused, run_round, with_fraud, with_settlement, with_tool,
}
import ./report { Rows }
import ../repricing { Correction }
import ../rulings { Rulings }
import ../samples { inflated }

// The log's one auction, with this field before its others.
fn line_with(field: Str) -> Text { "\{{field},{json.encode(inflated("a1", 4))[1..]}" }

test "a bad log is refused with its line, and nothing is printed" with scenarios {
  with_tool(() => {
    expect run_command(files, input: demo_log + demo_log)
      == refused(`log line 4: auction "a1" is in the log twice`)
    expect run_command(files, input: demo_log.replace(`"price":1.2`, `"price":0.2`))
      == refused(`log line 3: "bids[1].placement": the price is below the minimum price`)
    expect run_command(files, input: demo_log.replace("bob", "rob"))
      == refused(`"rob" has no budget for 2027-01-04`)
  })
}

test "a line of spaces is skipped, and still counts as a line" with scenarios {
  with_tool(() => {
    expect run_command(files, input: demo_log + "\n \t\n" + demo_log)
      == refused(`log line 6: auction "a1" is in the log twice`)
  })
}

// Changes one byte of an auction, or cuts it off there.
test "a damaged line is refused or corrected, with no panic or hang" (
  position: u16,
  new_byte: u8?,
) {
  var line = copy demo_log.lines()[2].bytes
  index = Int(position) % line.size
  if new_byte is some(byte) { line[index] = byte } else { line.truncate(index) }
  tasks.isolated(limits: tasks.Limits { cpu: :total(1s), memory: 1 << 28 }, () => {
    var correction = Correction.new(Map(), json.decode<Rulings>(demo_rulings))
    auction = json.decode_strict<Auction>(line) catch _ { return }
    expect correction.add(auction).size == 2
  })
}

test "rulings that are cut off are refused" with scenarios {
  with_tool(() => {
    write_file("rulings", "[")
    expect run_command("log {files}") == refused("rulings: must be JSON, but ends too soon")
  })
}

test "a ruling or a day's budget that's listed twice is refused" with scenarios {
  ad = `{"auction":"a2","ad":"boots"}`
  (file, contents, message) = each(
    (
      "rulings",
      `{"fraudulent_bidders":["scam","scam"]}`,
      "rulings at fraudulent_bidders[1]: appears twice",
    ),
    (
      "rulings",
      `{"invalid_bids":[` + "{ad},{ad}" + "]}",
      "rulings at invalid_bids[1]: appears twice",
    ),
    (
      "rulings",
      `{"invalid_views":[` + "{ad},{ad}" + "]}",
      "rulings at invalid_views[1]: appears twice",
    ),
    (
      "budgets",
      `{"ann":{"by_day":{"2027-01-04":5,"2027-01-04":50}}}`,
      "budgets at ann.by_day.2027-01-04: appears twice",
    ),
  )
  with_tool(() => {
    write_file(file, contents)
    expect run_command("log {files}") == refused(message)
  })
}

test "every report is refused for an unmatched ruling or a missing budget" with scenarios {
  command = "log {files} {first_report(each(Rows.all))}"
  with_tool(() => {
    write_file("budgets", `{"ann":{"daily":5},"bob":{"daily":5},"scam":{}}`)
    expect run_command(command) == refused(`"scam" has no budget for 2027-01-05`)

    write_file("rulings", `{"fraudulent_bidders":["scan"]}`)
    expect run_command(command) == refused(`the fraudulent bidder "scan" has no bid in the log`)
  })
}

test "a misspelled field or ruling is refused" with scenarios {
  with_tool(() => {
    write_file("rulings", demo_rulings.replace("scam", "scan"))
    expect run_command("log {files}")
      == refused(`the fraudulent bidder "scan" has no bid in the log`)

    write_file("rulings", demo_rulings.replace("invalid_views", "views"))
    expect run_command("log {files}") == refused(
      "rulings at views: line 4: the name at column 3 isn't allowed here. Did you mean invalid_views?"
    )

    write_file("budgets", `{"ann":{"daily":5},"ann":{"daily":50}}`)
    expect run_command("log {files}") == refused("budgets at ann: appears twice")
  })
}

test "a misspelled field in the log or the budgets is refused" with scenarios {
  with_tool(() => {
    // Skipping this one would turn a view that was charged into a bid that lost.
    expect run_command(files, input: demo_log.replace("placement", "placment")) == refused(
      `log line 1: "bids[0].placment": line 1: placment isn't allowed here. Did you mean placement?`
    )

    write_file("budgets", demo_budgets.replace("by_day", "by_days"))
    expect run_command("log {files}")
      == refused("budgets at bob.by_days: line 3: by_days isn't allowed here. Did you mean by_day?")
  })
}

test "an unknown field in the log is named, with its line" with scenarios {
  (from, to, message) = each(
    (`"day"`, `"region":"eu","day"`, `"region": line 1: the name at column 12 isn't allowed here`),
    (
      `"slot"`,
      `"fee":1,"slot"`,
      `"bids[0].placement.fee": line 1: the name at column 108 isn't allowed here`,
    ),
    (
      `"day"`,
      `"\u001b[2K":1,"day"`,
      `"\u001b[2K": line 1: the name at column 12 isn't allowed here`,
    ),
  )
  lines = demo_log.lines()
  with_tool(() => {
    expect run_command(files, "{lines[0]}\n{lines[1].replace(from, to)}")
      == refused("log line 2: {message}")
  })
}

test "an unknown field is named safely, at any depth of any input" with scenarios {
  (file, neighbor) = each(
    ("log", "id"),
    ("log", "ad"),
    ("log", "slot"),
    ("budgets", "daily"),
    ("rulings", "invalid_bids"),
    ("rulings", "auction"),
    ("earlier", "advertisers"),
    ("earlier", "fraudulent_bidders"),
    ("earlier", "paid"),
    ("earlier", "spent"),
  )
  name = json.quote("extra{each(Trick.all).text}field")
  shown_name = name[1..name.size - 1].replace("\u{202e}", `\xe2\x80\xae`)
  with_tool(() => {
    write_file("earlier", earlier_settlement)
    contents = read_file(file) else panic("it's one of the inputs")
    write_file(file, contents.replace("\"{neighbor}\"", "{name}:1,\"{neighbor}\""))
    ran = run_command("log {files} --settled earlier")
    expect (ran.exit_code, ran.stdout) == (1, "")
    expect ran.stderr.contains(shown_name)
    expect ran.stderr.chars.filter(char => char.is_unsafe_to_print()) == ['\n']
  })
}

test "an unknown field's name is cut after 100 bytes" with scenarios {
  with_fraud(() => {
    expect run_command(files, line_with("\"{"x".repeat(150)}\":1")) == refused(
      "log line 1: \"{"x".repeat(100)}...\": line 1: the name at column 2 isn't allowed here"
    )
  })
}

test "a stet_version of 1 is let through, and another is refused" with scenarios {
  with_fraud(() => {
    write_file("budgets", `{"ann":{"daily":6}}`)
    expect run_command(files, line_with(`"stet_version":1`))
      == CommandResult { stdout: header + "ann,4.000000,0.000000,1.007000,1.007000,2.993000\n" }
    expect run_command(files, line_with(`"stet_version":2`))
      == refused(`log line 1: "stet_version": isn't a version that can be read here`)
  })
}

test "a settlement is checked as strictly as the other input" with scenarios {
  (from, to, message) = each(
    (
      `prices": 1`,
      `prices": 6.01`,
      "advertisers.ann.days.2027-01-04: the credit is above the budget",
    ),
    (`"paid": 1`, `"paid": -1`, "advertisers.ann.paid: can't be negative"),
    (
      `"paid": 1`,
      `"paid": 1, "note": 0`,
      "advertisers.ann.note: line 1: the name at column 80 isn't allowed here",
    ),
    (`"paid": 1`, `"paid": 1, "paid": 0`, "advertisers.ann.paid: appears twice"),
    (`"paid": 1,`, "", "advertisers.ann.paid: is needed"),
    (`"ann": {`, `"ann": {"paid": 0, "days": {}}, "ann": {`, "advertisers.ann: appears twice"),
    (`"a1": "2027-01-04"`, `"a1": "2027-02-30"`, "auctions.a1: must be a date, such as 2026-01-02"),
    (`"a1": `, `"a1": "2027-01-05", "a1": `, "auctions.a1: appears twice"),
    (`["bot"]`, `["bot", "bot"]`, "rulings.fraudulent_bidders[1]: appears twice"),
  )
  with_settlement(() => {
    write_file("edited", earlier_settlement.replace(from, to))
    for rows in Rows.all {
      expect run_round([], no_rulings, "--settled edited --by {rows.name}")
        == refused("settlement at {message}")
    }
  })
}

test "a settlement that's missing or blank isn't taken to be empty" with scenarios {
  with_settlement(() => {
    expect pay([], no_rulings, "--settled x")
      == CommandResult { exit_code: 2, stderr: "reprice: \"x\": no such file or folder\n" }

    for text in ["", `{}`] {
      write_file("x", text)
      expect pay([], no_rulings, "--settled x").exit_code == 1
    }
  })
}
