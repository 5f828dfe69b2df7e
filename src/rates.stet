// The rate table, which prices a year of cover from a policy's fields.
import big { Integer }
import csv
import ./change { Fields }
import ./money { Annual, Dollars }

part proofs/rates

// A row with this value applies to any value of its field that has no row of its own.
const any_value = "*"

type Name = Text where not it.is_empty(), "can't be blank"
type Charge = Dollars where it >= 0, "can't be negative"
type Multiplier = Decimal(4)
type Factor = Multiplier where it >= 0, "can't be negative"

data Row { field: Name, value: Name, charge: Charge?, factor: Factor? }
Row is csv.Csv

pub type Rates { rows: Map<Text, Map<Text, Row>> }

type RepeatedRow { field: Text, value: Text }

RepeatedRow is Shown {
  fn text(self) -> Text { "{@field} has two rows for {@value}" }
}

pub type Unpriced = no_rate(field: Text, value: Text) | too_large

pub fn Rates.read(text: Str) -> Rates {
  var rows = Map<Text, Map<Text, Row>>()
  for row in csv.decode<Row>(text, ',', csv.RecordOptions { trim_cells: true }) {
    edit by_value = rows.get_or_insert(row.field, Map())
    if by_value.has(row.value) { fail RepeatedRow { field: row.field, value: row.value } }
    by_value[row.value] = row
  }

  Rates { rows }
}

fn Rates.row(self, field: Str, value: Str) -> read Row? {
  by_value = try @rows.get(field)
  by_value.get(value) else by_value.get(any_value)
}

spec fn Rates.row_for(self, field: Text, value: Text) -> Row? {
  by_value = try @rows.get(field)
  if by_value.has(value) { by_value[value] } else { by_value.get("*") }
}

pub spec fn Rates.has_rate(self, field: Text, value: Text) -> Bool {
  @row_for(field, value) is not none
}

type Entry = MapEntry<Text, Text>

spec fn Rates.cents(self, entry: Entry) -> Int {
  claim result >= 0

  @row_for(entry.key, entry.value)?.charge?.units else 0
}

// Returns a field's factor in ten-thousandths.
spec fn Rates.factor(self, entry: Entry) -> Int {
  claim result >= 0

  @row_for(entry.key, entry.value)?.factor?.units else 10_000
}

spec fn Rates.factors(self, entries: [Entry]) -> Int {
  claim result >= 0

  last = entries.last() else return 1
  @factors(entries[..entries.size - 1]) * @factor(last)
}

// What a year of cover costs: the charges times the factors, to the nearest cent.
pub spec fn Rates.cost(self, fields: Fields) -> Int {
  opaque
  entries = fields.entry_list()
  scale = 10_000.power(entries.size)
  (2 * entries.sum(entry => @cents(entry)) * @factors(entries) + scale) / (2 * scale)
}

// Returns the sum of the fields' charges, times all of their factors. It's rounded only once, so
// that the order in which the fields were added can't move it by a cent.
pub fn Rates.annual_premium(self, fields: Fields) -> Annual {
  claim if succeeds { result == @cost(fields) }
  claim succeeds
    == ((every field, value in fields { @has_rate(field, value) })
      and @cost(fields) <= money.max_annual)
  claim if fails Unpriced.no_rate(field, value) {
    fields.get(field) == value and not @has_rate(field, value)
  }

  claim if fails Unpriced.too_large { @cost(fields) > money.max_annual }

  spec entries = fields.entry_list()
  spec var done = 0, unscaled = 1
  var charges = Integer.from_int(0), product = Integer.from_int(1), scale = Integer.from_int(1)
  for field, value in fields {
    invariant 0 <= done <= entries.size and identical(_rest.entry_list(), entries[done..])
    invariant charges.value() == entries[..done].sum(entry => @cents(entry))
    invariant unscaled > 0 and scale.value() > 0 and product.value() >= 0
    invariant product.value() * unscaled == @factors(entries[..done])
    invariant scale.value() * unscaled == 10_000.power(done)

    row = @row(field, value) else fail Unpriced.no_rate(field, value)
    spec done += 1
    spec unscaled *= if row.factor is none { 10_000 } else { 1 }
    if row.charge is some(charge) { charges = charges.add_int(charge.units) }
    if row.factor is some(factor) {
      product = product.mul_int(factor.units)
      scale = scale.mul_int(Multiplier(1).units)
    }
  }

  rounded = charges.mul(product).div_rounded(scale, :half_up) else panic("the scale isn't zero")
  prove rounded.value() == @cost(fields) by {
    prove identical(entries[..done], entries)
    rounds_alike(rounded.value(), charges.value(), product.value(), scale.value(), unscaled)
    unfold @cost(fields)
  }

  cents = rounded.to_int() else fail Unpriced.too_large
  Annual.of(cents) else fail Unpriced.too_large
}
