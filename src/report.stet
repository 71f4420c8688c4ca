// Writes a correction's results as CSV.
import csv
import ../auction { Amount }
import ../billing { Bill }
import ../charges { Charge }
import ../ledger { Statement }
import ../payments { Payment, Unit, one_cent }

pub type Rows = advertiser | day | placement | payment

const bill_columns: List<Text> = [
  "billed", "invalid_views", "inflated_prices", "credit", "corrected",
]

// One row for each advertiser, by name.
pub fn by_advertiser(statements: Map<Text, Statement>) -> Text {
  var table = Table(["advertiser"] + bill_columns)
  for advertiser in statements.keys().sorted() {
    table.write_row([advertiser] + bill_cells(statements[advertiser].total))
  }

  table.take_text()
}

// One row for each day on which an advertiser had a placement, by name and then by day.
pub fn by_day(statements: Map<Text, Statement>) -> Text {
  var table = Table(["advertiser", "day"] + bill_columns)
  for advertiser in statements.keys().sorted() {
    days = statements[advertiser].days
    for day in days.keys().sorted() {
      table.write_row([advertiser, "{day}"] + bill_cells(days[day]))
    }
  }

  table.take_text()
}

// One row for each advertiser that's settled or had a placement, by name.
pub fn by_payment(payments: Map<Text, Payment>) -> Text {
  var table =
    Table(["advertiser", "invalid_views", "inflated_prices", "credit", "paid", "due", "overpaid"])
  for advertiser in payments.keys().sorted() {
    table.write_row([advertiser] + payment_cells(payments[advertiser]))
  }

  table.take_text()
}

// One row for each placement, with its prices before budget caps.
pub type ByPlacement { table: Table }

pub fn ByPlacement.new() -> ByPlacement {
  ByPlacement {
    table: Table([
      "auction", "day", "slot", "advertiser", "ad", "logged_price", "corrected_price", "outcome",
    ]),
  }
}

pub fn ByPlacement.add(edit self, charge: Charge) {
  @table.write_row([
    charge.auction,
    "{charge.day}",
    "{charge.placement.slot}",
    charge.advertiser,
    charge.ad,
    charge.placement.price.text(),
    charge.corrected_price.text(),
    charge.outcome.name,
  ])
}

pub fn ByPlacement.take_text(edit self) -> Text { @table.take_text() }

// Fraudulent bidders choose their own names, so a spreadsheet mustn't run a cell as a formula, and
// a terminal mustn't obey one.
type Table { writer: csv.Writer }

fn Table.new(columns: [Text]) -> Table {
  var writer = csv.Writer.for_people(',', line_ending: :lf)
  writer.write_row(columns)
  Table { writer }
}

fn Table.write_row(edit self, take cells: List<Text>) {
  for edit cell in cells { escape_controls(edit cell) }
  @writer.write_row(cells)
}

fn Table.take_text(edit self) -> Text { @writer.take_text() }

// Writes each character that's unsafe to print as an escape, such as \u{1b}. Text that already
// looks like one has its backslash escaped, so that two names never print alike.
fn escape_controls(edit cell: Text) {
  if not cell.chars.any(char => char == '\\' or char.is_unsafe_to_print()) { return }

  var escaped = ""
  for char in cell.replace(`\u{`, `\u{5c}u{`).chars {
    if char.is_unsafe_to_print() {
      escaped.add("\\u\{{Int(char).hex(1)}}")
    } else {
      escaped.push_char(char)
    }
  }

  cell = escaped
}

fn bill_cells(bill: Bill) -> List<Text> {
  [bill.billed, bill.invalid_views, bill.inflated_prices, bill.credit(), bill.corrected].map(
    amount => amount.text()
  )
}

fn payment_cells(payment: Payment) -> List<Text> {
  credit = [payment.invalid_views, payment.inflated_prices, payment.credit()]
  balance = [payment.paid, payment.due(), payment.overpaid()]
  credit.map(amount => text_in(payment.unit, amount))
    + balance.map(amount => text_in(payment.unit, amount))
}

type Cents = Decimal(2)

// A payment's amounts are already whole numbers of its unit, so this drops only zeros.
fn text_in(unit: Unit, amount: Amount) -> Text {
  match unit {
    :millionth => amount.text()
    :cent => Cents.units(amount.units / one_cent.units).text()
  }
}
