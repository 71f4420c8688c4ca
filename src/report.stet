// Writes a correction's results as CSV.
import csv
import ../billing { Bill }
import ../charges { Charge }
import ../ledger { Statement }

const bill_columns: List<Text> = [
  "billed", "invalid_views", "inflated_prices", "credit", "corrected",
]

// One row for each advertiser, by name.
pub fn by_advertiser(statements: Map<Text, Statement>) -> Text {
  var table = new_table(["advertiser"] + bill_columns)
  for advertiser in statements.keys().sorted() {
    table.write_row([advertiser] + bill_cells(statements[advertiser].total))
  }

  table.take_text()
}

// One row for each day on which an advertiser had a placement, by name and then by day.
pub fn by_day(statements: Map<Text, Statement>) -> Text {
  var table = new_table(["advertiser", "day"] + bill_columns)
  for advertiser in statements.keys().sorted() {
    days = statements[advertiser].days
    for day in days.keys().sorted() {
      table.write_row([advertiser, "{day}"] + bill_cells(days[day]))
    }
  }

  table.take_text()
}

// One row for each placement, with its prices before budget caps.
pub type ByPlacement { table: csv.Writer }

pub fn ByPlacement.new() -> ByPlacement {
  ByPlacement {
    table: new_table([
      "auction", "day", "slot", "advertiser", "ad", "logged_price", "corrected_price", "outcome",
    ]),
  }
}

pub fn ByPlacement.add(edit self, charge: Charge) {
  @table.write_row([
    charge.auction,
    "{charge.day}",
    "{charge.placement.slot}",
    charge.advertiser,
    charge.ad,
    charge.placement.price.text(),
    charge.corrected_price.text(),
    charge.outcome.name,
  ])
}

pub fn ByPlacement.take_text(edit self) -> Text { @table.take_text() }

// Fraudulent bidders choose their own names, so a spreadsheet mustn't run one as a formula.
fn new_table(columns: [Text]) -> csv.Writer {
  var table = csv.Writer.for_people(',', line_ending: :lf)
  table.write_row(columns)
  table
}

fn bill_cells(bill: Bill) -> List<Text> {
  [bill.billed, bill.invalid_views, bill.inflated_prices, bill.credit(), bill.corrected].map(
    amount => amount.text()
  )
}
