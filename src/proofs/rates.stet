// Lemmas about what a year of cover costs.
part of rates

// The order in which a policy gained its fields makes no difference.
pub proof fn cost_ignores_order(rates: Rates, first: Fields, second: Fields) {
  require first == second
  claim rates.cost(first) == rates.cost(second)

  permutation_of_equal_maps(first, second)
  factors_ignore_order(rates, first.entry_list(), second.entry_list())
}

proof fn factors_ignore_order(rates: Rates, first: [FieldValue], second: [FieldValue]) {
  require is_permutation(first, second)
  claim rates.factors(first) == rates.factors(second)

  if first.last() is some(last) {
    if second.find_where(entry => identical(entry, last)) is some(at) {
      factor_comes_out(rates, second, at)
      factors_ignore_order(rates, first[..first.size - 1], second.without(at))
    }
  }
}

proof fn factor_comes_out(rates: Rates, entries: [FieldValue], at: Int) {
  require 0 <= at < entries.size
  claim rates.factors(entries) == rates.factors(entries.without(at)) * rates.factor(entries[at])

  if at < entries.size - 1 { factor_comes_out(rates, entries[..entries.size - 1], at) }
}

pub proof fn later_rows_alter_no_price(
  first: RateTable,
  second: RateTable,
  day: Day,
  fields: Fields,
) {
  require first.agrees_until(second, day)
  claim every annual: Int {
    first.as_of(day).prices(fields, annual) == second.as_of(day).prices(fields, annual)
  }

  same_rows_give_same_cost(first.as_of(day), second.as_of(day), fields.entry_list())
}

proof fn same_rows_give_same_cost(first: Rates, second: Rates, entries: [FieldValue]) {
  require every entry in entries {
    first.row_for(entry.key, entry.value) == second.row_for(entry.key, entry.value)
  }

  claim entries.sum(entry => first.cents(entry)) == entries.sum(entry => second.cents(entry))
  claim first.factors(entries) == second.factors(entries)

  if not entries.is_empty() {
    same_rows_give_same_cost(first, second, entries[..entries.size - 1])
  }
}

pub proof fn gains_no_row(rate_table: RateTable, field: Text, value: Text, from: Day, to: Day) {
  require from <= to
  require every row in rate_table.rows {
    if from < row.first_day() <= to { row.field != field }
  }

  claim rate_table.rows_by(field, value, from) == rate_table.rows_by(field, value, to)

  if rate_table.series.get(field)?.get(value) is some(own) { keeps_its_rows(own, from, to) }
}

proof fn keeps_its_rows(own: Series, from: Day, to: Day) {
  require from <= to and every row in own.rows { not (from < row.first_day() <= to) }
  claim own.rows_by(from) == own.rows_by(to)
}
