// The rate table, which prices a year of cover from a policy's fields.
import big { Integer }
import ./change { Day, Edit, Edits, Fields }
import ./money { Annual }
import ./policy { edited }
import ./rate_rows { Row, unit_factor }

part spellings, proofs/rates

// A row with this value applies to any value of its field that has no row of its own yet.
const any_value = "*"

// The rows for one value of one field, earliest first.
type Series { rows: List<Row> = [] }
  claim every i in 0..@rows.size {
    every j in 0..i { @rows[j].first_day() < @rows[i].first_day() }
  }

// `rows` has them all again, earliest first, to show which fields a renewal has to price again.
// `spellings` has the first day of any row for each field and folded value.
pub type RateTable {
  series: Map<Text, Map<Text, Series>>,
  rows: List<Row>,
  spellings: Map<Spelling, Int>,
}
  claim every i in 0..@rows.size {
    every j in 0..i { @rows[j].first_day() <= @rows[i].first_day() }
  }

  claim are_listed(@series, @rows)
  claim are_first_days(@spellings, @rows)

spec fn are_listed(series: Map<Text, Map<Text, Series>>, rows: [Row]) -> Bool {
  every field: Text, value: Text {
    if series.get(field)?.get(value) is some(own) {
      every row in own.rows { row.field == field and row.value == value and rows.has(row) }
    }
  }
}

// The table as it stands on one day. Nothing can be priced until that day is chosen.
pub type Rates { source: read RateTable, day: Day }

type RepeatedRow { row: Row }

RepeatedRow is Shown {
  fn text(self) -> Text {
    dated: Text = if @row.from is some(date) { " from {date}" } else { "" }
    "{@row.field} has two rows for {@row.value}{dated}"
  }
}

pub type Unpriced = no_rate(field: Text, value: Text) | too_large

pub fn RateTable.read(text: Str) -> RateTable {
  var rows = rate_rows.read_all(text), series = Map<Text, Map<Text, Series>>()

  // This way each row goes at the end of its series, and moves no others.
  rows.sort_by_int(row => row.first_day())
  for row in rows {
    series.get_or_insert(row.field, Map()).get_or_insert(row.value, Series {}).add(row)
  }

  RateTable { series, spellings: first_days(rows), rows }
}

fn Series.add(edit self, row: Row) {
  at = @rows.partition_point(other => other.first_day() < row.first_day())
  if @rows.get(at)?.first_day() == row.first_day() { fail RepeatedRow { row } }
  @rows.insert(at, row)
}

fn Series.latest(self, day: Day) -> read Row? {
  claim result == @rows_by(day).last()

  @rows.get(@rows.partition_point(row => row.first_day() <= day) - 1)
}

spec fn Series.rows_by(self, day: Int) -> [Row] {
  @rows.filter(row => row.from is none or (row.from is some(date) and date.day <= day))
}

// Returns a value's own rows, earliest first, apart from those that are from after the day.
spec fn RateTable.rows_by(self, field: Text, value: Text, day: Int) -> [Row] {
  by_value = @series.get(field) else return []
  own = by_value.get(value) else return []
  own.rows_by(day)
}

// Whether two tables differ only in rows that are from after the day.
pub spec fn RateTable.agrees_until(self, other: RateTable, day: Int) -> Bool {
  every field: Text, value: Text {
    @rows_by(field, value, day) == other.rows_by(field, value, day)
  }
}

pub fn RateTable.as_of(self, day: Day) -> Rates {
  claim result.day == day and identical(result.source, self)

  Rates { source: self, day }
}

// Returns the rows that are from after one day, and on or before another.
fn RateTable.rows_between(self, after: Day, day: Day) -> [Row] {
  require after <= day
  claim every row in @rows {
    if after < row.first_day() <= day { result.has(row) }
  }

  first = @rows.partition_point(row => row.first_day() <= after)
  @rows[first..@rows.partition_point(row => row.first_day() <= day)]
}

// Returns a value's own latest row, or else its field's latest `*` row.
fn Rates.row(self, field: Str, value: Str) -> read Row? {
  by_value = try @source.series.get(field)
  by_value.get(value)?.latest(@day) else by_value.get(any_value)?.latest(@day)
}

spec fn Rates.row_for(self, field: Text, value: Text) -> Row? {
  @source.rows_by(field, value, @day).last() else @source.rows_by(field, "*", @day).last()
}

pub spec fn Rates.has_rate(self, field: Text, value: Text) -> Bool {
  @row_for(field, value) is not none
}

type FieldValue = MapEntry<Text, Text>

spec fn Rates.cents(self, entry: FieldValue) -> Int {
  claim result >= 0

  @row_for(entry.key, entry.value)?.charge?.units else 0
}

// Returns a field's factor in ten-thousandths.
spec fn Rates.factor(self, entry: FieldValue) -> Int {
  claim result >= 0

  @row_for(entry.key, entry.value)?.factor?.units else 10_000
}

spec fn Rates.factors(self, entries: [FieldValue]) -> Int {
  claim result >= 0

  last = entries.last() else return 1
  @factors(entries[..entries.size - 1]) * @factor(last)
}

// What a year of cover costs: the charges times the factors, to the nearest cent.
pub spec fn Rates.cost(self, fields: Fields) -> Int {
  opaque
  entries = fields.entry_list()
  scale = 10_000.power(entries.size)
  (2 * entries.sum(entry => @cents(entry)) * @factors(entries) + scale) / (2 * scale)
}

// Whether the table has a rate for each field, and gives this annual premium for them all.
pub spec fn Rates.prices(self, fields: Fields, annual: Int) -> Bool {
  (every field, value in fields { @has_rate(field, value) }) and annual == @cost(fields)
}

// A policy's fields, with running totals of their rates. So pricing a change takes time for the
// fields that it alters, and not for all those that the policy has.
pub type Tally { pub readonly fields: Fields, totals: Totals }

// `product / scale` is the product of the factors, apart from those that are 0, which are counted
// so that they can be taken out again. A factor of 1 is left out, to keep the numbers small.
type Totals { charges: Integer, product: Integer, scale: Integer, zeros: Int }

// Whether each field has a rate, and the totals are those of the fields' rates.
pub spec fn Tally.is_right(self, rates: Rates) -> Bool {
  (every field, value in @fields { rates.has_rate(field, value) })
    and @totals.are_of(@fields.entry_list(), rates)
}

spec fn Totals.are_of(self, entries: [FieldValue], rates: Rates) -> Bool {
  @charges.value() == entries.sum(entry => rates.cents(entry))
    and @product.value() == rates.weights(entries)
    and @scale.value() == 10_000.power(entries.count(entry => rates.is_weighted(entry)))
    and @zeros == entries.count(entry => rates.factor(entry) == 0)
}

spec fn Rates.is_weighted(self, entry: FieldValue) -> Bool { @factor(entry) is not 0 | 10_000 }

spec fn Rates.weight(self, entry: FieldValue) -> Int {
  if @is_weighted(entry) { @factor(entry) } else { 1 }
}

spec fn Rates.weights(self, entries: [FieldValue]) -> Int {
  claim result >= 1

  last = entries.last() else return 1
  @weights(entries[..entries.size - 1]) * @weight(last)
}

pub fn Tally.new() -> Tally {
  claim result.fields.is_empty()
  claim every rates: Rates { result.is_right(rates) }

  one = Integer.from_int(1)
  totals = Totals { charges: Integer.from_int(0), product: one, scale: one, zeros: 0 }
  Tally { fields: Fields(), totals }
}

// Moves the totals from one day's rates to a later day's. Only the fields that have gained a row
// are priced again, or a fleet would take minutes over its renewals.
pub fn Tally.reprice(edit self, rate_table: RateTable, from: Day, to: Day) {
  proved require from <= to and @is_right(rate_table.as_of(from))
  claim if succeeds {
    @is_right(rate_table.as_of(to))
      and every field: Text { @fields.get(field) == (old @fields).get(field) }
  }

  claim if fails reason {
    reason is :no_rate(field, value)
      and (old @fields).get(field) == value
      and not rate_table.as_of(to).has_rate(field, value)
  }

  var stale = Fields()
  newer = rate_table.rows_between(from, to)
  if newer.size < @fields.size {
    for at, row in newer {
      invariant @is_right(rate_table.as_of(from))
      invariant every done in newer[..at] { not @fields.has(done.field) }
      invariant every field: Text {
        (old @fields).get(field) == (@fields.get(field) else stale.get(field))
          and not (@fields.has(field) and stale.has(field))
      }

      stale[row.field] = @fields.get(row.field) else continue
      @remove(row.field, rate_table.as_of(from))
    }

    proof other_fields_keep_their_rates(self, rate_table, from, to)
  } else {
    stale = replace(edit self, Tally.new()).fields
  }

  for field, value in stale {
    invariant @is_right(rate_table.as_of(to))
    invariant every other: Text {
      @fields.get(other) == if _rest.has(other) { none } else { (old @fields).get(other) }
    }

    @add(field, value, rate_table.as_of(to))
  }
}

// Fails if the table has no rate for a new value.
pub fn Tally.apply(edit self, edits: Edits, rates: Rates) {
  proved require @is_right(rates)
  claim @is_right(rates)
  claim if succeeds {
    every field: Text {
      @fields.get(field)
        == if edits.get(field) is some(made) { edited(made) } else { (old @fields).get(field) }
    }
  }

  claim if fails reason {
    reason is :no_rate(field, value)
      and edits.get(field) == Edit.set(value)
      and not rates.has_rate(field, value)
  }

  for field, made in edits {
    @remove(field, rates)
    if made is :set(value) { @add(field, value, rates) }
  }
}

fn Tally.add(edit self, field: Text, value: Text, rates: Rates) {
  proved require @is_right(rates) and not @fields.has(field)
  claim @is_right(rates)
  claim succeeds == rates.has_rate(field, value)
  claim if fails reason { reason == Unpriced.no_rate(field, value) }
  claim if succeeds { @fields.get(field) == value }
  claim every other: Text {
    other == field or @fields.get(other) == (old @fields).get(other)
  }

  row = rates.row(field, value) else fail Unpriced.no_rate(field, value)
  @fields[field] = value
  @totals.add(row)
}

fn Tally.remove(edit self, field: Text, rates: Rates) {
  proved require @is_right(rates)
  claim @is_right(rates) and not @fields.has(field)
  claim every other: Text {
    other == field or @fields.get(other) == (old @fields).get(other)
  }

  proof field_comes_out(rates, @fields.entry_list(), field)
  value = @fields.swap_remove(field) else return
  @totals.remove(rates.row(field, value) else panic("it had a rate when it was added"))
}

fn Totals.add(edit self, row: Row) {
  if row.charge is some(charge) { @charges = @charges.add_int(charge.units) }
  factor = row.factor?.units else unit_factor
  if factor == 0 {
    @zeros += 1
  } else if factor != unit_factor {
    @product = @product.mul_int(factor)
    @scale = @scale.mul_int(unit_factor)
  }
}

fn Totals.remove(edit self, row: Row) {
  if row.charge is some(charge) { @charges = @charges.sub_int(charge.units) }
  factor = row.factor?.units else unit_factor
  if factor == 0 {
    @zeros -= 1
  } else if factor != unit_factor {
    @product = divided(@product, factor)
    @scale = divided(@scale, unit_factor)
  }
}

fn divided(number: Integer, divisor: Int) -> Integer {
  claim if divisor > 0 { result.value() == number.value().floor_div(divisor) }

  (number.div_rem_floor(Integer.from_int(divisor)) else panic("the divisor isn't zero")).quotient
}

// Returns the sum of the fields' charges, times all of their factors. It's rounded only once, so
// that the order in which the fields were added can't move it by a cent.
pub fn Tally.annual_premium(self) -> Annual {
  claim every rates: Rates {
    if @is_right(rates) {
      if succeeds { rates.prices(@fields, result) } else { rates.cost(@fields) > money.max_annual }
    }
  }

  claim if fails reason { reason is :too_large }

  Totals { charges, product, scale, zeros } = @totals
  rounded = if zeros > 0 {
    Integer.from_int(0)
  } else {
    charges.mul(product).div_rounded(scale, :half_up) else panic("the scale isn't zero")
  }

  prove every rates: Rates {
    if @is_right(rates) {
      rounded.value() == rates.cost(@fields) and rounded.value() >= 0
    }
  } by {
    totals_give_cost(@totals, @fields, rates, rounded.value())
  }

  cents = rounded.to_int() else fail Unpriced.too_large
  Annual.of(cents) else fail Unpriced.too_large
}
