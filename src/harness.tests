// What the command's tests share. They run the real main on a simulated machine that holds the
// demo's files. Each of the other .tests files here has one subject.
import json
import server/scenarios { CommandResult, read_file, run_command, write_file }
import ../auction { Amount, Auction }
import ./main
import ./report { Rows }
import ../samples { inflated }
import ../settlement { Settlement }

pub const demo_log: Str = embed "../demo/log.jsonl"
pub const demo_budgets: Str = embed "../demo/budgets.json"
pub const demo_rulings: Str = embed "../demo/rulings.json"
pub const files = "--budgets budgets --rulings rulings"
pub const no_rulings = `{}`
pub const bot_is_fraudulent = `{"fraudulent_bidders":["bot"]}`
pub const a1_is_invalid = `{"invalid_views":[{"auction":"a1","ad":"boots"}]}`
pub const a2_is_invalid = `{"invalid_views":[{"auction":"a2","ad":"boots"}]}`
pub const b1_is_invalid = `{"invalid_views":[{"auction":"b1","ad":"boots"}]}`

// What a first round on a1 and a2 settles, if bot is fraudulent.
pub const earlier_settlement = `{"rulings": {"fraudulent_bidders": ["bot"]},`
  + `"advertisers": {"ann": {"paid": 1, "days": {"2027-01-04":`
  + `{"spent": 7, "budget": 6, "invalid_views": 0, "inflated_prices": 1}}}},`
  + `"auctions": {"a1": "2027-01-04"}}`

pub fn with_tool(scene: fn()) {
  scenarios.run(
    main.main,
    autostart: false,
    files: [("log", demo_log), ("budgets", demo_budgets), ("rulings", demo_rulings)],
    scene,
  )
}

// Runs a scene in which bot is fraudulent, and both it and Ann have a budget of 100.
pub fn with_fraud(scene: fn()) {
  with_tool(() => {
    write_file("budgets", `{"ann":{"daily":100},"bot":{"daily":100}}`)
    write_file("rulings", `{"fraudulent_bidders":["bot"]}`)
    scene()
  })
}

// Runs a scene in which Ann's budget is 6, and that settlement is in the file "earlier".
pub fn with_settlement(scene: fn()) {
  with_tool(() => {
    write_file("budgets", `{"ann":{"daily":6}}`)
    write_file("earlier", earlier_settlement)
    scene()
  })
}

// Runs a scene in which the file "one" settles a1, whose credit of 1.007 has been paid.
pub fn after_exact_round(scene: fn()) {
  with_settlement(() => {
    expect pay([inflated("a1", 4)], bot_is_fraudulent, "--first --save one")
      == ann_is_paid([0, 1.007, 1.007, 0, 1.007, 0])
    scene()
  })
}

// The options that ask for this report when there's no settlement.
pub fn first_report(rows: Rows) -> Text {
  if rows == :payment { "--by payment --first" } else { "--by {rows.name}" }
}

pub fn run_round(log: [Auction], rulings: Str, options: Str) -> CommandResult {
  write_file("rulings", rulings)
  run_command("{files} {options}", log.map(auction => json.encode(auction)).join("\n"))
}

pub fn pay(log: [Auction], rulings: Str, options: Str) -> CommandResult {
  run_round(log, rulings, "--by payment {options}")
}

pub fn saved(path: Str) -> Settlement {
  json.decode_strict<Settlement>(read_file(path) else panic("it was saved"))
}

pub const header = "advertiser,billed,invalid_views,inflated_prices,credit,corrected\n"

pub fn refused(message: Str) -> CommandResult {
  CommandResult { exit_code: 1, stderr: "reprice: {message}\n" }
}

pub fn wrong_options(message: Str) -> CommandResult {
  CommandResult { exit_code: 2, stderr: "reprice: {message} (see --help)\n" }
}

// A report of payments with these rows, and no warning.
pub fn payments(rows: Str) -> CommandResult {
  CommandResult {
    stdout: "advertiser,invalid_views,inflated_prices,credit,paid,due,overpaid\n{rows}\n",
  }
}

// The amounts are Ann's invalid views, inflated prices, credit, paid, due and overpaid.
pub fn ann_is_paid(amounts: [Amount]) -> CommandResult {
  payments("ann,{amounts.map(amount => amount.text()).join(",")}")
}

pub fn warning_of_kept_days(details: Str) -> Text {
  "reprice: warning: kept days not repriced for a new fraudulent bidder: {details}\n"
}

// Pieces of a name that mean something to a terminal, a spreadsheet or the report's own escapes.
pub table Trick | text: Str {
  terminal_code | "\u{1b}[2K"
  line_break    | "\n"
  right_to_left | "\u{202e}"
  backslash     | `\`
  escape_start  | `u{`
  escape        | `\u{1b}`
  formula       | "="
  apostrophe    | "'"
  quote         | `"`
  comma         | ","
}
