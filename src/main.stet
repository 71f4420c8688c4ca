// reprice [LOG] --budgets FILE --rulings FILE [--first | --settled FILE]
//     [--by advertiser|day|placement|payment] [--cents] [--save FILE]
//
// Drives the library from files. It prints nothing unless all of the input is accepted.
import cli
import file_changes
import io
import json
import system
import time
import ../billing { Budget }
import ./input { Refused, read_auction, read_json }
import ./report { Rows }
import ../repricing { Correction }
import ../rounds { Round }
import ../rulings { Rulings }
import ../settlement { Settlement }
import ./warnings { Surcharges, has_surcharge }

// Reprices past auctions, and prints each advertiser's credit as CSV.
data Options {
  log: cli.File?,            // one auction on each line, as JSON (default: standard input)
  budgets: cli.File,         // each advertiser's daily budget, as JSON
  rulings: cli.File,         // the bidders, bids and views that are ruled invalid, as JSON
  first: Bool,               // there's no settlement yet, so nothing has been paid
  settled: cli.File?,        // the settlement that the last round saved
  rows: Rows = :advertiser,  // what each row of the report is about
  cents: Bool,               // pay in whole cents, and leave what's over for a later round
  save: cli.File?,           // a new file for the next settlement, which counts what's due as paid
}
  where save is none or rows == :payment, "--save needs --by payment",
    not cents or rows == :payment, "--cents needs --by payment",
    not first or rows == :payment, "--first needs --by payment",
    rows != :payment or first == (settled is none),
    "--by payment needs exactly one of --first and --settled"

Options is cli.Cli { log as "LOG", rows as "--by" }

// What's left to do once the input is accepted. Only a report of payments has a warning about kept
// days, or anything to save.
data Output {
  report: Text,
  surcharge_warning: Text? = none,
  kept_days_warning: Text? = none,
  save: Save? = none,
}

data Save { path: Path, settlement: Settlement }

// A round whose log is all in, and what the round doesn't keep of it. `placements` only gets rows
// for --by placement.
data CorrectedLog { round: Round, surcharges: Surcharges, placements: report.ByPlacement }

fn run(options: Options) -> Output {
  // There's a warning of surcharges exactly if some placement has one.
  claim if succeeds {
    last Correction.statements(corrected) returned _
      and (result.surcharge_warning is not none) == has_surcharge(corrected.ledger.charges)
  }

  // Payments come with a warning of kept days exactly if a new fraud left one unrepriced.
  claim if succeeds and options.rows == :payment {
    last Round.payout(paid, _) returned _
      and (result.kept_days_warning is not none)
        == any day: time.Date { paid.leaves_unrepriced(day) }
  }

  // --save is never ignored.
  claim if succeeds { (result.save is none) == (options.save is none) }

  log = correct_log(options)
  surcharge_warning = warnings.about_surcharges(log.surcharges)
  output = output_for(log, options) catch e { fail Refused { message: "{e}" } }
  Output { ..output, surcharge_warning }
}

fn start_round(options: Options) -> Round {
  budgets = read_json<Map<Text, Budget>>("budgets", options.budgets)
  rulings = read_json<Rulings>("rulings", options.rulings)
  settled = match options.settled {
    some(file) => read_json<Settlement>("settlement", file)
    none => Settlement.empty()
  }

  Round.new(settled, budgets, rulings)
}

fn correct_log(options: Options) -> CorrectedLog {
  claim if succeeds {
    (result.surcharges.first_auction is not none)
      == has_surcharge(result.round.correction.ledger.charges)
  }

  var round = start_round(options), line_number = 0
  var surcharges = Surcharges(), placements = report.ByPlacement()
  io.reader_or_stdin(options.log?.path()).each_line(line => {
    line_number += 1
    if line.trim().is_empty() { return }
    auction = read_auction(line, line_number)
    charges = round.add(auction) catch e { fail Refused { message: "log line {line_number}: {e}" } }

    surcharges.add(charges)
    if options.rows == :placement {
      for charge in charges { placements.add(charge) }
    }
  })

  CorrectedLog { round, surcharges, placements }
}

// Fails if the round refuses its input, whichever report is asked for.
fn output_for(take log: CorrectedLog, options: Options) -> Output {
  match options.rows {
    :advertiser => Output { report: report.by_advertiser(log.round.statements()) }
    :day => Output { report: report.by_day(log.round.statements()) }
    :placement => {
      _ = log.round.statements()  // This is only for its refusals.
      Output { report: log.placements.take_text() }
    }
    :payment => payment_output(log.round, options)
  }
}

fn payment_output(round: Round, options: Options) -> Output {
  payout = round.payout(if options.cents { :cent } else { :millionth })
  kept_days = round.unrepriced_days()

  // This names the day that `run` claims there is, if there's a warning.
  prove kept_days.is_empty() or round.leaves_unrepriced(kept_days[0])

  Output {
    report: report.by_payment(payout.payments),
    kept_days_warning: warnings.about_kept_days(kept_days),
    save: match options.save {
      some(file) => Save { path: file.path(), settlement: payout.next }
      none => none
    },
  }
}

// Leaves no new file if it fails.
fn save_settlement(path: Path, settlement: Settlement) {
  text = "{json.pretty(settlement.to_json())}\n"
  io.save_new(path, text) catch e {
    // A disk can fail after the file has its name, and a later round would take it for a record of
    // payments. A file with other contents is someone else's.
    if e.reason is :other and file_changes.snapshot(path).bytes == text.bytes { io.remove(path) }
    fail e
  }
}

fn cannot_save(problem: io.Error) -> u8 {
  io.report(3, "reprice: the settlement wasn't saved: {problem}")
}

// `reject_repeats` only covers the options that take a value. What follows `--` isn't an option.
fn is_repeated(flag: Str) -> Bool {
  args = Env.args()
  end = args.find_where(arg => arg.text() == "--") else args.size
  args[..end].count(arg => arg.text() == flag) > 1
}

internal fn main() -> u8 {
  // No report is printed until its warnings have been written.
  claim before io.with_stdout(_) {
    last run returned output
      and warnings.write(output.surcharge_warning) returned true
      and warnings.write(output.kept_days_warning) returned true
  }

  claim never uses Stdout except [io.with_stdout, cli.read, cli.report]

  // Nothing is saved until the whole report has been printed, and then only what that round made.
  claim before save_settlement(_, next) {
    io.with_stdout returned _ and last run returned output and output.save?.settlement == next
  }

  claim never uses files except [files.read, save_settlement]

  // A second --rulings would otherwise replace the first, and its credits would be lost.
  options = cli.read<Options>("reprice", reject_repeats: true) catch e { return cli.report(e) }
  if ["--cents", "--first"].first_where(flag => is_repeated(flag)) is some(flag) {
    return cli.report(cli.invalid("reprice", system.unquoted_line("{flag} was given twice")))
  }

  if options.save is some(file) {
    is_taken = io.exists(file.path()) catch e { return cannot_save(e) }
    if is_taken {
      return io.report(2, "reprice: {file} is already there, and --save never replaces a file")
    }
  }

  output = run(options) catch e {
    return match e {
      Refused(refused) => io.report(1, "reprice: {system.unquoted_line(refused.message)}")
      io.Error(problem) => io.report(2, "reprice: {problem}")
    }
  }

  // Nobody may get the report without its warnings. So they go first, since a reader that stops
  // early ends the program.
  if not warnings.write(output.surcharge_warning) or not warnings.write(output.kept_days_warning) {
    return 3
  }

  io.with_stdout(add => add(output.report)) catch e {
    return io.report(3, "reprice: the output is incomplete: {e}")
  }

  if output.save is some(save) {
    save_settlement(save.path, save.settlement) catch e { return cannot_save(e) }
  }

  0
}
