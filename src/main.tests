// The command's options and exit codes.
import server/scenarios { CommandResult, read_file, run_command, start_command, write_file }
import ./harness {
  bot_is_fraudulent, files, pay, payments, run_round, with_settlement, with_tool, wrong_options,
}
import ../samples { a1, a2, inflated }

const needs_a_start = "--by payment needs exactly one of --first and --settled"

test "a missing file or option exits with 2" with scenarios {
  with_tool(() => {
    expect run_command("x {files}")
      == CommandResult { exit_code: 2, stderr: "reprice: \"x\": no such file or folder\n" }
    expect run_command("log --rulings rulings").exit_code == 2
    expect run_command("--help").stdout.contains("usage")
  })
}

test "an option that's given twice is refused, so that no file is ignored" with scenarios {
  (option, value) = each(("--rulings", "empty"), ("--budgets", "empty"), ("--by", "placement"))
  with_tool(() => {
    write_file("empty", `{}`)
    expect run_command("log {files} --by day {option} {value}")
      == wrong_options("{option} was given twice")
  })
}

test "a round that forgets --settled doesn't pay everything again" with scenarios {
  with_settlement(() => {
    expect pay([inflated("a1", 4)], bot_is_fraudulent, "--save again")
      == wrong_options(needs_a_start)
    expect read_file("again") is none
  })
}

test "--first needs --by payment and no settlement, takes no value and is given once"
    with scenarios {
  (options, message): (Text, Text) = each(
    ("--first", "--first needs --by payment"),
    ("--first --by day", "--first needs --by payment"),
    ("--first --by payment --settled earlier", needs_a_start),
    ("--first --by payment --first", "--first was given twice"),
    ("--first=true --by payment", "--first doesn't take a value"),
  )
  with_settlement(() => {
    expect run_round([inflated("a1", 4)], bot_is_fraudulent, options) == wrong_options(message)
  })
}

test "any mix of options pays only if it says where the round starts" with scenarios {
  by = each("", "--by advertiser", "--by day", "--by placement", "--by payment")
  first = each("", "--first", "--first --first", "--first=true")
  settled = each("", "--settled earlier")
  extras = each("", "--cents", "--save next", "--cents --save next")
  is_allowed = if by == "--by payment" {
    (first, settled) == ("--first", "") or (first, settled) == ("", "--settled earlier")
  } else {
    first == "" and extras == ""
  }

  with_settlement(() => {
    ran = run_round([a1(), a2()], bot_is_fraudulent, "{by} {first} {settled} {extras}")
    expect ran.exit_code == if is_allowed { 0 } else { 2 }
    expect ran.stdout.is_empty() == not is_allowed
    expect (read_file("next") is not none) == (is_allowed and extras.contains("--save"))
  })
}

test "--cents needs --by payment, takes no value and is given once" with scenarios {
  (options, message) = each(
    ("--cents", "--cents needs --by payment"),
    ("--cents --by advertiser", "--cents needs --by payment"),
    ("--cents --by day", "--cents needs --by payment"),
    ("--cents --by placement", "--cents needs --by payment"),
    ("--cents --by payment --first --cents", "--cents was given twice"),
    ("--cents=true --by payment --first", "--cents doesn't take a value"),
  )
  with_settlement(() => {
    expect run_round([inflated("a1", 4)], bot_is_fraudulent, options) == wrong_options(message)
  })
}

test "a log that's named --cents isn't taken for the option" with scenarios {
  with_settlement(() => {
    write_file("--cents", json.encode(inflated("a1", 4)))
    expect pay([], bot_is_fraudulent, "--cents --first -- --cents")
      == payments("ann,0.00,1.00,1.00,0.00,1.00,0.00")
  })
}

test "a reader that goes away ends the tool with 141" with scenarios {
  with_tool(() => {
    process = start_command("log {files}")
    process.close_output()
    expect process.wait_for_exit(1m) == 141
  })
}
