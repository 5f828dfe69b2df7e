// Lemmas that tie a Tally's running totals to what a year of cover costs.
part of tally

// The code leaves a factor of 1 out of both the product and the scale, which can't alter the cent.
proof fn rounds_alike(cents: Int, charges: Int, product: Int, scale: Int, unscaled: Int) {
  require scale > 0 and unscaled > 0 and charges >= 0 and product >= 0
  require -scale < 2 * (cents * scale - charges * product) <= scale
  claim cents >= 0
  claim cents == (2 * charges * (product * unscaled) + scale * unscaled) / (2 * (scale * unscaled))
}

// The totals give the cost of the fields.
proof fn totals_give_cost(totals: Totals, fields: Fields, rates: Rates, cents: Int) {
  require totals.are_of(fields.entry_list(), rates)

  spec scale = totals.scale.value()

  require if totals.zeros > 0 {
    cents == 0
  } else {
    -scale < 2 * (cents * scale - totals.charges.value() * totals.product.value()) <= scale
  }

  claim cents == rates.cost(fields) and cents >= 0

  spec entries = fields.entry_list()
  spec unscaled = 10_000.power(entries.count(entry => not is_weighted(rates, entry)))
  weights_give_factors(rates, entries)
  if totals.zeros == 0 {
    rounds_alike(cents, totals.charges.value(), totals.product.value(), scale, unscaled)
  }

  prove cents == rates.cost(fields)
}

proof fn weights_give_factors(rates: Rates, entries: [FieldValue]) {
  spec unscaled = 10_000.power(entries.count(entry => not is_weighted(rates, entry)))
  claim 10_000.power(entries.count(entry => is_weighted(rates, entry))) * unscaled
    == 10_000.power(entries.size)
  claim rates.factors(entries)
    == if entries.count(entry => rates.factor(entry) == 0) > 0 {
      0
    } else {
      weights(rates, entries) * unscaled
    }

  if not entries.is_empty() { weights_give_factors(rates, entries[..entries.size - 1]) }
}

// Removing a field takes its rate out of each total, although the last field moves into its place.
proof fn field_comes_out(rates: Rates, entries: [FieldValue], field: Text) {
  spec at = map_index(entries, field)
  spec rest = map_without_key(entries, field)
  claim if at >= 0 {
    weights(rates, entries).floor_div(weight(rates, entries[at])) == weights(rates, rest)
  }

  claim if at >= 0 {
    scale = 10_000.power(entries.count(entry => is_weighted(rates, entry)))
    10_000.power(rest.count(entry => is_weighted(rates, entry)))
      == if is_weighted(rates, entries[at]) { scale.floor_div(10_000) } else { scale }
  }

  if at >= 0 {
    weight_comes_out(rates, entries, at)
    if at < rest.size { weight_comes_out(rates, rest, at) }
    prove weights(rates, entries) == weights(rates, rest) * weight(rates, entries[at])
    prove entries.count(entry => is_weighted(rates, entry))
      == rest.count(entry => is_weighted(rates, entry))
        + if is_weighted(rates, entries[at]) { 1 } else { 0 }
  }
}

proof fn weight_comes_out(rates: Rates, entries: [FieldValue], at: Int) {
  require 0 <= at < entries.size
  claim weights(rates, entries) == weights(rates, entries.without(at)) * weight(rates, entries[at])

  if at < entries.size - 1 { weight_comes_out(rates, entries[..entries.size - 1], at) }
}

proof fn same_rows_give_same_totals(first: Rates, second: Rates, entries: [FieldValue]) {
  require every entry in entries {
    first.row_for(entry.key, entry.value) == second.row_for(entry.key, entry.value)
  }

  claim entries.sum(entry => first.cents(entry)) == entries.sum(entry => second.cents(entry))
  claim weights(first, entries) == weights(second, entries)
  claim entries.count(entry => is_weighted(first, entry))
    == entries.count(entry => is_weighted(second, entry))
  claim entries.count(entry => first.factor(entry) == 0)
    == entries.count(entry => second.factor(entry) == 0)

  if not entries.is_empty() {
    same_rows_give_same_totals(first, second, entries[..entries.size - 1])
  }
}

// Fields that have gained no row between two days have the same totals on both.
proof fn other_fields_keep_their_rates(tally: Tally, rate_table: RateTable, from: Day, to: Day) {
  require from <= to and tally.is_right(rate_table.as_of(from))
  require every row in rate_table.rows {
    if from < row.first_day() <= to { not tally.fields.has(row.field) }
  }

  claim tally.is_right(rate_table.as_of(to))

  prove every field, value in tally.fields {
    rate_table.as_of(from).row_for(field, value) == rate_table.as_of(to).row_for(field, value)
  } by {
    gains_no_row(rate_table, field, value, from, to)
    gains_no_row(rate_table, field, "*", from, to)
  }

  same_rows_give_same_totals(
    rate_table.as_of(from),
    rate_table.as_of(to),
    tally.fields.entry_list(),
  )
}
