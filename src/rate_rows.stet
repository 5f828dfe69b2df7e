// The rate table's rows, as they're read from CSV.
import csv
import time
import ./change { Day }
import ./money { Dollars }

pub type Name = Text where not it.is_empty(), "can't be blank"
pub type Price = Dollars where it >= 0, "can't be negative"
pub type Multiplier = Decimal(4)
pub type Factor = Multiplier where it >= 0, "can't be negative"

// A factor of 1, in ten-thousandths.
pub const unit_factor = Multiplier(1).units

// In CSV, a plain time.Date would also accept other forms than YYYY-MM-DD.
pub data RowDate { day: Day }

pub RowDate is Shown {
  fn text(self) -> Text { "{time.Date.from_day_number(@day)}" }
}

pub RowDate is FromText {
  misfit = "must be a date such as 2026-03-01"

  fn read(text: Str) -> RowDate? { RowDate { day: (try time.Date.parse(text)).day_number() } }
}

pub data Row { field: Name, value: Name, charge: Price?, factor: Factor?, from: RowDate? }
pub Row is csv.Csv

// A row with no date is earlier than every day.
pub fn Row.first_day(self) -> Int { @from?.day else Int.min_value() }

type MiscasedHeading { heading: Text }

MiscasedHeading is Shown {
  fn text(self) -> Text { "the heading {@heading} has to be written as from" }
}

pub fn read_all(text: Str) -> List<Row> {
  check_headings(text)
  csv.decode<Row>(text, ',', csv.RecordOptions { trim_cells: true, allow_missing: ["from"] })
}

// Only `from` may be missing, so it would be ignored like an unknown column if it had a capital,
// and its rows would apply to every term.
fn check_headings(text: Str) {
  for name in csv.named_reader(text, ',').names {
    heading = name.trim()
    if heading != "from" and heading.equals_no_case_ascii("from") {
      fail MiscasedHeading { heading }
    }
  }
}
