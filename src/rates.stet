// The rate table: which row applies to a value on a day, and so what a year of cover should cost.
import ./change { Day, Edit, Edits, Fields }
import ./rate_rows { Row }

part spellings, proofs/rates

// A row with this value applies to any value of its field that has no row of its own yet.
const any_value = "*"

// The rows for one value of one field, earliest first.
type Series { rows: List<Row> = [] }
  claim every i in 0..@rows.size {
    every j in 0..i { @rows[j].first_day() < @rows[i].first_day() }
  }

// `rows` has them all again, earliest first, to show which fields a renewal has to price again.
// `spellings` has the first day of any row for each field and folded value.
pub type RateTable {
  series: Map<Text, Map<Text, Series>>,
  pub readonly rows: List<Row>,
  spellings: Map<Spelling, Int>,
}
  claim every i in 0..@rows.size {
    every j in 0..i { @rows[j].first_day() <= @rows[i].first_day() }
  }

  claim are_listed(@series, @rows)
  claim are_first_days(@spellings, @rows)

spec fn are_listed(series: Map<Text, Map<Text, Series>>, rows: [Row]) -> Bool {
  every field: Text, value: Text {
    if series.get(field)?.get(value) is some(own) {
      every row in own.rows { row.field == field and row.value == value and rows.has(row) }
    }
  }
}

// The table as it stands on one day. Nothing can be priced until that day is chosen.
pub type Rates { source: read RateTable, day: Day }

type RepeatedRow { row: Row }

RepeatedRow is Shown {
  fn text(self) -> Text {
    dated: Text = if @row.from is some(date) { " from {date}" } else { "" }
    "{@row.field} has two rows for {@row.value}{dated}"
  }
}

pub type Unpriced = no_rate(field: Text, value: Text) | too_large

pub fn RateTable.read(text: Str) -> RateTable {
  var rows = rate_rows.read_all(text), series = Map<Text, Map<Text, Series>>()

  // This way each row goes at the end of its series, and moves no others.
  rows.sort_by_int(row => row.first_day())
  for row in rows {
    series.get_or_insert(row.field, Map()).get_or_insert(row.value, Series {}).add(row)
  }

  RateTable { series, spellings: first_days(rows), rows }
}

fn Series.add(edit self, row: Row) {
  at = @rows.partition_point(other => other.first_day() < row.first_day())
  if @rows.get(at)?.first_day() == row.first_day() { fail RepeatedRow { row } }
  @rows.insert(at, row)
}

fn Series.latest(self, day: Day) -> read Row? {
  claim result == @rows_by(day).last()

  @rows.get(@rows.partition_point(row => row.first_day() <= day) - 1)
}

spec fn Series.rows_by(self, day: Int) -> [Row] {
  @rows.filter(row => row.from is none or (row.from is some(date) and date.day <= day))
}

// Returns a value's own rows, earliest first, apart from those that are from after the day.
pub spec fn RateTable.rows_by(self, field: Text, value: Text, day: Int) -> [Row] {
  by_value = @series.get(field) else return []
  own = by_value.get(value) else return []
  own.rows_by(day)
}

// Whether two tables differ only in rows that are from after the day.
pub spec fn RateTable.agrees_until(self, other: RateTable, day: Int) -> Bool {
  every field: Text, value: Text {
    @rows_by(field, value, day) == other.rows_by(field, value, day)
  }
}

pub fn RateTable.as_of(self, day: Day) -> Rates {
  claim result.day == day and identical(result.source, self)

  Rates { source: self, day }
}

// Returns the rows that are from after one day, and on or before another.
pub fn RateTable.rows_between(self, after: Day, day: Day) -> [Row] {
  require after <= day
  claim every row in @rows {
    if after < row.first_day() <= day { result.has(row) }
  }

  first = @rows.partition_point(row => row.first_day() <= after)
  @rows[first..@rows.partition_point(row => row.first_day() <= day)]
}

// Returns a value's own latest row, or else its field's latest `*` row.
pub fn Rates.row(self, field: Str, value: Str) -> read Row? {
  by_value = try @source.series.get(field)
  by_value.get(value)?.latest(@day) else by_value.get(any_value)?.latest(@day)
}

pub spec fn Rates.row_for(self, field: Text, value: Text) -> Row? {
  @source.rows_by(field, value, @day).last() else @source.rows_by(field, "*", @day).last()
}

pub spec fn Rates.has_rate(self, field: Text, value: Text) -> Bool {
  @row_for(field, value) is not none
}

pub type FieldValue = MapEntry<Text, Text>

pub spec fn Rates.cents(self, entry: FieldValue) -> Int {
  claim result >= 0

  @row_for(entry.key, entry.value)?.charge?.units else 0
}

// Returns a field's factor in ten-thousandths.
pub spec fn Rates.factor(self, entry: FieldValue) -> Int {
  claim result >= 0

  @row_for(entry.key, entry.value)?.factor?.units else 10_000
}

pub spec fn Rates.factors(self, entries: [FieldValue]) -> Int {
  claim result >= 0

  last = entries.last() else return 1
  @factors(entries[..entries.size - 1]) * @factor(last)
}

// What a year of cover costs: the charges times the factors, to the nearest cent.
pub spec fn Rates.cost(self, fields: Fields) -> Int {
  opaque
  entries = fields.entry_list()
  scale = 10_000.power(entries.size)
  (2 * entries.sum(entry => @cents(entry)) * @factors(entries) + scale) / (2 * scale)
}

// Whether the table has a rate for each field, and gives this annual premium for them all.
pub spec fn Rates.prices(self, fields: Fields, annual: Int) -> Bool {
  (every field, value in fields { @has_rate(field, value) }) and annual == @cost(fields)
}
