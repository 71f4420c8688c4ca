// The reports, and how they show names.
import json
import server/scenarios { CommandResult, run_command, write_file }
import ./harness {
  Trick, demo_budgets, demo_log, demo_rulings, files, first_report, header, with_fraud, with_tool,
}
import ../samples { inflated }

// Turns a report's cell back into the name, as a program that pays the credits would have to.
fn read_name(cell: Str) -> Text {
  parts = csv.unescape_formula(cell).split_text(`\u{`).map(part => "{part}")
  var name = copy parts[0]
  for part in parts[1..] {
    (digits, some(rest)) = part.cut('}') else panic("an escape is closed")
    code = digits.parse_digits(16) else panic("an escape is in hex")
    name.push_char(Char.of(u32(code)) else panic("an escape is a character"))
    name.add(rest)
  }

  name
}

// Runs each report on one placement, whose auction, advertiser and ad all have this name.
fn expect_safe_and_exact(name: Str) {
  quoted = json.quote(name)
  input = `{"id":NAME,"day":"2027-01-04","bids":[{"ad":NAME,"advertiser":NAME,"amount":1,`
    + `"quality":1,"placement":{"slot":1,"minimum_price":1,"price":1}}]}`
  with_tool(() => {
    write_file("budgets", `{NAME:{"daily":1}}`.replace("NAME", quoted))
    write_file("rulings", `{}`)
    for rows in Rows.all {
      stdout = run_command("{files} {first_report(rows)}", input.replace("NAME", quoted)).stdout
      expect stdout.chars.filter(char => char.is_unsafe_to_print()) == ['\n', '\n']

      cells = csv.rows(stdout, ',')[1]
      columns: List<Int> = if rows == :placement { [0, 3, 4] } else { [0] }
      for column in columns { expect read_name(cells[column]) == name }
    }
  })
}

type Piece = trick(Trick) | other(Char)

test "the demo's credits, from a file or from standard input" with scenarios {
  stdout = header
    + "ann,5.000000,1.000000,2.500000,3.500000,1.500000\n"
    + "bob,2.300000,0.000000,0.600000,0.600000,1.700000\n"
    + "scam,1.200000,0.000000,0.000000,0.000000,1.200000\n"
  with_tool(() => {
    expect run_command("log {files}") == CommandResult { stdout }

    backward = demo_log.lines().reversed().join("\r\n\r\n")
    expect run_command(files, input: backward) == CommandResult { stdout }
  })
}

test "the demo's bills by day, in order however the log is sorted" with scenarios {
  stdout = """
    advertiser,day,billed,invalid_views,inflated_prices,credit,corrected
    ann,2027-01-04,5.000000,1.000000,2.500000,3.500000,1.500000
    bob,2027-01-04,0.500000,0.000000,0.000000,0.000000,0.500000
    bob,2027-01-05,1.800000,0.000000,0.600000,0.600000,1.200000
    scam,2027-01-05,1.200000,0.000000,0.000000,0.000000,1.200000

    """
  backward = demo_log.lines().reversed().join("\n")
  with_tool(() => {
    expect run_command("{files} --by day", input: backward) == CommandResult { stdout }
  })
}

test "the demo's placements, before caps" with scenarios {
  stdout = """
    auction,day,slot,advertiser,ad,logged_price,corrected_price,outcome
    a1,2027-01-04,1,ann,boots,4.000000,1.500000,repriced
    a2,2027-01-04,1,ann,boots,1.500000,0.000000,invalid_view
    a2,2027-01-04,2,bob,tea,0.500000,0.500000,unchanged
    a3,2027-01-05,1,bob,tea,2.000000,1.200000,repriced
    a3,2027-01-05,2,scam,pills,1.200000,1.200000,invalid_bid

    """
  with_tool(() => {
    expect run_command("log {files} --by placement") == CommandResult { stdout }
    expect run_command("{files} --by placement", input: demo_log + demo_log).stdout == ""
  })
}

test "an empty log has no credits" with scenarios {
  with_tool(() => {
    write_file("rulings", `{}`)
    expect run_command(files, input: "") == CommandResult { stdout: header }
  })
}

test "every report prints amounts to the millionth" with scenarios {
  input =
    demo_log.replace(`"price":4`, `"price":3.999999`).replace(`"amount":3,`, `"amount":3.000001,`)
  with_tool(() => {
    expect run_command(files, input).stdout.lines()[1]
      == "ann,5.000000,1.000001,2.499998,3.499999,1.500001"
    expect run_command("{files} --by day", input).stdout.lines()[1]
      == "ann,2027-01-04,5.000000,1.000001,2.499998,3.499999,1.500001"
    expect run_command("{files} --by placement", input).stdout.lines()[1]
      == "a1,2027-01-04,1,ann,boots,3.999999,1.500001,repriced"
  })
}

test "a spreadsheet can't run an advertiser's name" with scenarios {
  with_tool(() => {
    write_file("budgets", demo_budgets.replace("bob", "=1,2"))
    expect run_command(files, input: demo_log.replace("bob", "=1,2")).stdout
      .contains(`"'=1,2","2.300000",`)
  })
}

test "a spreadsheet can't run a name in the other reports" with scenarios {
  input = demo_log.replace("bob", "=bob").replace("tea", "@tea").replace("a3", "+a3")
  with_tool(() => {
    write_file("budgets", demo_budgets.replace("bob", "=bob"))
    expect run_command("{files} --by day", input).stdout.lines()[1]
      == `"'=bob","2027-01-04","0.500000","0.000000","0.000000","0.000000","0.500000"`
    expect run_command("{files} --by placement", input).stdout.lines()[4]
      == `"'+a3","2027-01-05","1","'=bob","'@tea","2.000000","1.200000","repriced"`
  })
}

test "a spreadsheet can't run a formula that starts inside a name" with scenarios {
  with_fraud(() => {
    write_file("budgets", `{"a,=b":{"daily":6}}`)
    expect run_command(files, json.encode(inflated("a1", 4)).replace("ann", "a,=b"))
      == CommandResult {
        stdout: header + `"a,'=b","4.000000","0.000000","1.007000","1.007000","2.993000"` + "\n",
      }
  })
}

test "a bidder's name can't erase the row above it from a terminal" with scenarios {
  name = `scam\u001b[1A\u001b[2K`  // Go up a line, and erase it.
  with_tool(() => {
    write_file("budgets", demo_budgets.replace("scam", name))
    write_file("rulings", demo_rulings.replace("scam", name))
    expect run_command(files, input: demo_log.replace("scam", name)).stdout.lines()[3]
      == `scam\u{1b}[1A\u{1b}[2K,1.200000,0.000000,0.000000,0.000000,1.200000`
  })
}

test "any name is safe to show in every report, and can be read back" (pieces: List<Piece>)
    with scenarios {
  var name = ""
  for piece in pieces {
    match piece {
      :trick(trick) => name.add(trick.text)
      :other(char) => name.push_char(char)
    }
  }

  expect_safe_and_exact(name)
}

test "a name with each of the first 65,536 characters is safe and exact" with scenarios {
  var name = ""
  for code in 0..65_536 { name.push_char(Char.of(u32(code)) else continue) }
  expect_safe_and_exact(name)
}
