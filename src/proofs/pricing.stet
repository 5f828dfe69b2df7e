// Lemmas that add up a premium day by day, so that it doesn't depend on where the periods split.
part of pricing

// The exact cost of all the days before one.
spec fn sum_before(start: Day, periods: [Period], day: Int) -> Int {
  periods.sum(
    period => cost_of_days(
      start,
      period.annual,
      period.from,
      max(min(day, period.until), period.from),
    )
  )
}

spec fn annual_on(periods: [Period], day: Int) -> Int {
  periods.sum(period => if period.from <= day < period.until { period.annual } else { 0 })
}

pub proof fn same_cover_costs_the_same(
  first: Policy,
  first_periods: [Period],
  first_table: RateTable,
  one: Term,
  second: Policy,
  second_periods: [Period],
  second_table: RateTable,
  other: Term,
) {
  require policy.is_same_term(first, one, second, other)
  require first_table.agrees_until(second_table, one.start)
  require has_each_day_once(first_periods, first) and has_each_day_once(second_periods, second)
  require every period in first_periods { shows_cover(period, first) }
  require every period in second_periods { shows_cover(period, second) }
  require is_priced(one, first_periods) and is_rated(one, first_periods, first_table)
  require is_priced(other, second_periods) and is_rated(other, second_periods, second_table)
  claim premium_in(one, first_periods) == premium_in(other, second_periods)

  prove every day: Day {
    if one.has(day) {
      annual_on(first_periods, day) == annual_on(second_periods, day)
    }
  } by {
    one_period_sets_the_day(first_periods, day)
    one_period_sets_the_day(second_periods, day)
    if first_periods.first_where(period => period.from <= day < period.until) is some(ours)
        and second_periods.first_where(period => period.from <= day < period.until)
          is some(theirs) {
      same_fields(first, ours, second, theirs, day)
      cost_ignores_order(first_table.as_of(one.start), ours.fields, theirs.fields)
      rates.later_rows_alter_no_price(first_table, second_table, one.start, theirs.fields)
    }
  }

  sums_agree(one.start, first_periods, second_periods, one.expiry)
  prove sum_before(one.start, first_periods, one.expiry) == cost_of_periods(one, first_periods)
  prove sum_before(one.start, second_periods, one.expiry) == cost_of_periods(other, second_periods)
}

proof fn same_fields(first: Policy, one: Period, second: Policy, other: Period, day: Day) {
  require shows_cover(one, first) and shows_cover(other, second)
  require one.from <= day < one.until and other.from <= day < other.until
  require every field: Text {
    value_on(first.amendments, field, day) == value_on(second.amendments, field, day)
  }

  claim one.fields == other.fields
}

proof fn one_period_sets_the_day(periods: [Period], day: Int) {
  spec count = periods.count(period => period.from <= day < period.until)
  claim if count == 0 { annual_on(periods, day) == 0 }
  claim if count == 1 {
    every period in periods {
      if period.from <= day < period.until { annual_on(periods, day) == period.annual }
    }
  }

  if not periods.is_empty() { one_period_sets_the_day(periods[..periods.size - 1], day) }
}

proof fn sums_agree(start: Day, first: [Period], second: [Period], until: Day) {
  require every day: Day {
    if start <= day < until { annual_on(first, day) == annual_on(second, day) }
  }

  claim sum_before(start, first, until) == sum_before(start, second, until)
  decreases until - start

  if until > start {
    sums_agree(start, first, second, until - 1)

    // The last day adds the same to both sums.
    adds_one_day(start, first, until - 1)
    adds_one_day(start, second, until - 1)
  }
}

proof fn adds_one_day(start: Day, periods: [Period], day: Int) {
  spec parts = parts_before(start, day + 1) - parts_before(start, day)
  claim sum_before(start, periods, day + 1)
    == sum_before(start, periods, day) + annual_on(periods, day) * parts

  if not periods.is_empty() { adds_one_day(start, periods[..periods.size - 1], day) }
}

// Whole years cost a whole number of cents, so the totals on each side of them are rounded alike.
proof fn whole_years_round_away(period: Period, term: Term) {
  spec exact = cost_of_days(term.start, period.annual, period.from, period.until)

  require -parts_per_year < period.premium * parts_per_year - exact < parts_per_year

  claim prices_whole_years(period, term)

  prove every first: Size, last: Size {
    if period.from == anniversary(term.start, first)
        and period.until == anniversary(term.start, last) {
      period.premium == (last - first) * period.annual
    }
  } by {
    // Each end is a whole number of years from the start.
    years.years_are_whole(term.start, first)
    years.years_are_whole(term.start, last)
  }
}

// An amendment's annual premium is that of its fields, in whatever order they're listed.
proof fn prices_version(annual: Int, policy: Policy, at: Int, fields: Fields, rates: Rates) {
  require is_annual_premium(annual, policy, at, rates) and policy.is_left_by(at, fields)
  claim rates.prices(fields, annual)

  prove every other: Fields {
    if policy.is_left_by(at, other) and rates.prices(other, annual) { rates.prices(fields, annual) }
  } by {
    cost_ignores_order(rates, other, fields)
  }
}

proof fn stays_priced(periods: [Period], next: Period, term: Term, earned: Int) {
  require is_priced(term, periods) and term.has(next.from) and next.from < next.until <= term.expiry
  require is_nearest_cent(earned, cost_of_periods(term, periods))
  require is_nearest_cent(earned + next.premium, cost_of_periods(term, periods + [next]))
  claim is_priced(term, periods + [next])

  whole_years_round_away(next, term)
}

// Adds up an amount once for each term that has the day.
spec fn once_per_term(amendments: [Amendment], day: Int, amount: Int) -> Int {
  amendments.sum(amendment => if amendment.term() is some(term) and term.has(day) {
    amount
  } else {
    0
  })
}

// Terms share no day, which is why the totals by term add up to the whole.
proof fn is_counted_once(policy: Policy, day: Int, amount: Int) {
  require is_in_term(policy.amendments, day)
  claim once_per_term(policy.amendments, day, amount) == amount
}

spec fn premiums_by_term(amendments: [Amendment], periods: [Period]) -> Int {
  amendments.sum(amendment => if amendment.term() is some(term) {
    premium_in(term, periods)
  } else {
    0
  })
}

spec fn charges_by_term(amendments: [Amendment], charges: [Charge]) -> Int {
  amendments.sum(amendment => if amendment.term() is some(term) {
    charged_in(term, charges)
  } else {
    0
  })
}

proof fn periods_add_up(policy: Policy, periods: [Period]) {
  require every period in periods { is_in_term(policy.amendments, period.from) }
  claim premiums_by_term(policy.amendments, periods) == periods.sum(period => period.premium)

  if periods.last() is some(last) {
    spec rest = periods[..periods.size - 1]
    periods_add_up(policy, rest)

    // The last period adds its premium to just one term.
    is_counted_once(policy, last.from, last.premium)
    prove premiums_by_term(policy.amendments, periods)
      == premiums_by_term(policy.amendments, rest)
        + once_per_term(policy.amendments, last.from, last.premium)
  }
}

proof fn charges_add_up(policy: Policy, charges: [Charge]) {
  require every charge in charges { is_in_term(policy.amendments, charge.effective) }
  claim charges_by_term(policy.amendments, charges) == charges.sum(charge => charge.amount)

  if charges.last() is some(last) {
    spec rest = charges[..charges.size - 1]
    charges_add_up(policy, rest)

    // The last charge adds its amount to just one term.
    is_counted_once(policy, last.effective, last.amount)
    prove charges_by_term(policy.amendments, charges)
      == charges_by_term(policy.amendments, rest)
        + once_per_term(policy.amendments, last.effective, last.amount)
  }
}

// Periods and charges that agree in every term agree in all.
proof fn terms_add_up(policy: Policy, periods: [Period], charges: [Charge]) {
  require every period in periods { is_in_term(policy.amendments, period.from) }
  require every charge in charges { is_in_term(policy.amendments, charge.effective) }
  require every term: Term {
    if policy.has_term(term) { premium_in(term, periods) == charged_in(term, charges) }
  }

  claim periods.sum(period => period.premium) == charges.sum(charge => charge.amount)

  periods_add_up(policy, periods)
  charges_add_up(policy, charges)
}

proof fn charges_match_periods(
  priced: Quote,
  policy: Policy,
  rate_table: RateTable,
  periods: [Period],
) {
  require is_quote_for(priced, policy, rate_table)
  require every period in periods { is_in_term(policy.amendments, period.from) }
  require every term: Term {
    if policy.has_term(term) {
      is_nearest_cent(
        premium_in(term, periods),
        sum_of_days(policy, priced.annuals, term, priced.annuals.size),
      )
    }
  }

  claim every term: Term {
    if policy.has_term(term) {
      premium_in(term, periods) == charged_in(term, priced.charges)
    }
  }

  claim periods.sum(period => period.premium) == priced.charges.sum(charge => charge.amount)

  terms_add_up(policy, periods, priced.charges)
}

pub proof fn same_terms_cost_the_same(policy: Policy, first: [Charge], second: [Charge]) {
  require every charge in first { is_in_term(policy.amendments, charge.effective) }
  require every charge in second { is_in_term(policy.amendments, charge.effective) }
  require every term: Term {
    if policy.has_term(term) { charged_in(term, first) == charged_in(term, second) }
  }

  claim first.sum(charge => charge.amount) == second.sum(charge => charge.amount)

  charges_add_up(policy, first)
  charges_add_up(policy, second)
}
