// What --save writes, and what it leaves when something goes wrong.
import json
import server/scenarios {
  CommandResult, check_all_or_nothing, main_host, read_file, run_command, start_command, wait,
  write_file,
}
import ../auction { Auction }
import ./harness {
  a2_is_invalid, bot_is_fraudulent, demo_log, earlier_settlement, files, pay, run_round, saved,
  with_settlement, with_tool, wrong_options,
}
import ../samples { a1, a2 }

test "a name is saved exactly, and not as the report shows it" with scenarios {
  name = "=ann\n"
  log = [a1(), a2()].map(
    auction => json.decode<Auction>(json.encode(auction).replace(`"ann"`, json.quote(name)))
  )
  with_settlement(() => {
    write_file("budgets", `{"=ann\n":{"daily":6}}`)
    expect pay(log, bot_is_fraudulent, "--first --save one").stdout.lines()[1..]
      == [`"'=ann\u{a}","0.000000","1.000000","1.000000","0.000000","1.000000","0.000000"`]
    expect saved("one").advertisers.keys() == [name]
    expect pay(log, bot_is_fraudulent, "--settled one --save two").stdout.lines()[1..]
      == [`"'=ann\u{a}","0.000000","1.000000","1.000000","1.000000","0.000000","0.000000"`]
  })
}

test "--save never replaces a file, and needs --by payment" with scenarios {
  taken = CommandResult {
    exit_code: 2,
    stderr: "reprice: earlier is already there, and --save never replaces a file\n",
  }

  with_settlement(() => {
    expect pay([a1(), a2()], bot_is_fraudulent, "--first --save earlier") == taken
    expect pay([a1(), a2()], a2_is_invalid, "--settled earlier --save earlier") == taken
    expect read_file("earlier") == earlier_settlement

    for by in ["", "--by advertiser", "--by day", "--by placement"] {
      expect run_round([a1(), a2()], bot_is_fraudulent, "{by} --save one")
        == wrong_options("--save needs --by payment")
    }

    expect read_file("one") is none
  })
}

test "a missing folder exits with 3" with scenarios {
  with_settlement(() => {
    ran = pay([a1(), a2()], bot_is_fraudulent, "--first --save gone/one")
    expect (ran.exit_code, ran.stderr)
      == (3, "reprice: the settlement wasn't saved: \"gone/one\": no such file or folder\n")
    expect read_file("gone/one") is none
  })
}

test "nothing is saved if the report's reader has gone" with scenarios {
  with_tool(() => {
    process = start_command("log {files} --by payment --first --save one")
    process.close_output()
    expect process.wait_for_exit(1m) == 141
    expect read_file("one") is none
  })
}

test "a disk that fails at any step of the save leaves no file" with scenarios {
  with_settlement(() => {
    var failures = 0
    for step in 0..12 {
      main_host().edit_disk(disk => disk.failing_changes = [step])
      before = main_host().edit_disk(disk => disk.files.size)
      code = pay([a1(), a2()], bot_is_fraudulent, "--first --save s{step}").exit_code
      if code == 0 {
        expect saved("s{step}") == saved("earlier")
      } else {
        failures += 1
        expect code == 3
        expect main_host().edit_disk(disk => disk.files.size) == before
      }
    }

    expect 3 <= failures < 12
  })
}

test "a kill or a power cut leaves the whole settlement or none" with scenarios {
  with_tool(() => check_all_or_nothing("log {files} --by payment --first --save one"))
}

test "of two runs that save to one name at once, only one exits with 0" with scenarios {
  command = "{files} --by payment --first --save one"
  with_tool(() => {
    runs = [0, 1].map(_ => start_command(command))
    wait(1s)  // Both have now found that the name is free, and wait for the log.
    for process in runs {
      process.type_text(demo_log)
      process.close_input()
    }

    expect runs.map(process => process.wait_for_exit(1m) else -1).sorted() == [0, 3]
    expect saved("one").advertisers["ann"].paid == 3.5
  })
}

test "a run whose disk fails doesn't remove what another run has just saved" with scenarios {
  step = each(0..4)
  command = "{files} --by payment --first --save one"
  with_tool(() => {
    slow = start_command(command)
    wait(1s)
    expect run_command(command, demo_log).exit_code == 0
    main_host().edit_disk(disk => disk.failing_changes = [step])
    slow.type_text(demo_log)
    slow.close_input()
    expect slow.wait_for_exit(1m) == 3
    expect saved("one").advertisers["ann"].paid == 3.5
  })
}
