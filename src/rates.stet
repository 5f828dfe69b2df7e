// The rate table, which prices a year of cover from a policy's fields.
import big { Integer }
import csv
import ./change { Fields }
import ./money { Annual, Dollars }

// A row with this value applies to any value of its field that has no row of its own.
const any_value = "*"

type Name = Text where not it.is_empty(), "can't be blank"
type Charge = Dollars where it >= 0, "can't be negative"
type Multiplier = Decimal(4)
type Factor = Multiplier where it >= 0, "can't be negative"

data Row { field: Name, value: Name, charge: Charge?, factor: Factor? }
Row is csv.Csv

pub type Rates { rows: Map<Text, Map<Text, Row>> }

type RepeatedRow { field: Text, value: Text }

RepeatedRow is Shown {
  fn text(self) -> Text { "{@field} has two rows for {@value}" }
}

pub type Unpriced = no_rate(field: Text, value: Text) | too_large

pub fn Rates.read(text: Str) -> Rates {
  var rows = Map<Text, Map<Text, Row>>()
  for row in csv.decode<Row>(text, ',', csv.RecordOptions { trim_cells: true }) {
    edit by_value = rows.get_or_insert(row.field, Map())
    if by_value.has(row.value) { fail RepeatedRow { field: row.field, value: row.value } }
    by_value[row.value] = row
  }

  Rates { rows }
}

fn Rates.row(self, field: Str, value: Str) -> read Row? {
  by_value = try @rows.get(field)
  by_value.get(value) else by_value.get(any_value)
}

// Returns the sum of the fields' charges, times all of their factors. It's rounded only once, so
// that the order in which the fields were added can't move it by a cent.
pub fn Rates.annual_premium(self, fields: Fields) -> Annual {
  var charges = Integer.from_int(0), product = Integer.from_int(1), scale = Integer.from_int(1)
  for field, value in fields {
    row = @row(field, value) else fail Unpriced.no_rate(field, value)
    if row.charge is some(charge) { charges = charges.add_int(charge.units) }
    if row.factor is some(factor) {
      product = product.mul_int(factor.units)
      scale = scale.mul_int(Multiplier(1).units)
    }
  }

  rounded = charges.mul(product).div_rounded(scale, :half_up) else panic("the scale isn't zero")
  cents = rounded.to_int() else fail Unpriced.too_large
  Annual.of(cents) else fail Unpriced.too_large
}
