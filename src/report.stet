// Writes a correction's results as CSV.
import csv
import ./billing { Bill }
import ./ledger { Statement }

const bill_columns: List<Text> = [
  "billed", "invalid_views", "inflated_prices", "credit", "corrected",
]

// One row for each advertiser, by name.
pub fn by_advertiser(statements: Map<Text, Statement>) -> Text {
  var table = new_table(["advertiser"] + bill_columns)
  for advertiser in statements.keys().sorted() {
    table.write_row([advertiser] + bill_cells(statements[advertiser].total))
  }

  table.take_text()
}

// Fraudulent bidders choose their own names, so a spreadsheet mustn't run one as a formula.
fn new_table(columns: [Text]) -> csv.Writer {
  var table = csv.Writer.for_people(',', line_ending: :lf)
  table.write_row(columns)
  table
}

fn bill_cells(bill: Bill) -> List<Text> {
  [bill.billed, bill.invalid_views, bill.inflated_prices, bill.credit(), bill.corrected].map(
    amount => amount.text()
  )
}
