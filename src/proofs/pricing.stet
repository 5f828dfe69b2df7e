// Lemmas that add up a premium day by day, so that it doesn't depend on where the periods split.
part of pricing

// The range of a Day.
const first_day = -719_528
const last_day = 2_932_896

// The exact cost of all the days before one.
spec fn sum_before(start: Day, periods: [Period], day: Int) -> Int {
  periods.sum(
    period => cost_of_days(
      start,
      period.annual,
      period.from,
      max(min(day, period.until), period.from),
    )
  )
}

spec fn annual_on(periods: [Period], day: Int) -> Int {
  periods.sum(period => if period.from <= day < period.until { period.annual } else { 0 })
}

pub proof fn same_cover_costs_the_same(
  first: Policy,
  first_periods: [Period],
  second: Policy,
  second_periods: [Period],
  rates: Rates,
) {
  require has_same_cover(first, second)
  require has_each_day_once(first_periods, first) and has_each_day_once(second_periods, second)
  require every period in first_periods {
    period.from < period.until and shows_cover(period, first) and is_rated(period, rates)
  }

  require every period in second_periods {
    period.from < period.until and shows_cover(period, second) and is_rated(period, rates)
  }

  claim cost_of_periods(first.start(), first_periods)
    == cost_of_periods(second.start(), second_periods)

  prove every day: Day {
    annual_on(first_periods, day) == annual_on(second_periods, day)
  } by {
    one_period_sets_the_day(first_periods, day)
    one_period_sets_the_day(second_periods, day)
    if first_periods.first_where(period => period.from <= day < period.until) is some(one)
        and second_periods.first_where(period => period.from <= day < period.until) is some(other) {
      same_fields(first, one, second, other, day)
      cost_ignores_order(rates, one.fields, other.fields)
    }
  }

  sums_agree(first.start(), first_periods, second_periods, last_day)
  prove sum_before(first.start(), first_periods, last_day)
    == cost_of_periods(first.start(), first_periods)
}

proof fn same_fields(first: Policy, one: Period, second: Policy, other: Period, day: Day) {
  require has_same_cover(first, second) and shows_cover(one, first) and shows_cover(other, second)
  require one.from <= day < one.until and other.from <= day < other.until
  claim one.fields == other.fields

  prove every field: Text {
    one.fields.get(field) == value_on(first.amendments, field, day)
  }
}

proof fn one_period_sets_the_day(periods: [Period], day: Int) {
  spec count = periods.count(period => period.from <= day < period.until)
  claim if count == 0 { annual_on(periods, day) == 0 }
  claim if count == 1 {
    every period in periods {
      if period.from <= day < period.until { annual_on(periods, day) == period.annual }
    }
  }

  if not periods.is_empty() { one_period_sets_the_day(periods[..periods.size - 1], day) }
}

proof fn sums_agree(start: Day, first: [Period], second: [Period], until: Day) {
  require every day: Day { annual_on(first, day) == annual_on(second, day) }
  claim sum_before(start, first, until) == sum_before(start, second, until)
  decreases until - first_day

  if until > first_day {
    sums_agree(start, first, second, until - 1)

    // The last day adds the same to both sums.
    adds_one_day(start, first, until - 1)
    adds_one_day(start, second, until - 1)
  }
}

proof fn adds_one_day(start: Day, periods: [Period], day: Int) {
  spec parts = parts_before(start, day + 1) - parts_before(start, day)
  claim sum_before(start, periods, day + 1)
    == sum_before(start, periods, day) + annual_on(periods, day) * parts

  if not periods.is_empty() { adds_one_day(start, periods[..periods.size - 1], day) }
}

// Whole years cost a whole number of cents, so the totals on each side of them are rounded alike.
proof fn whole_years_round_away(period: Period, policy: Policy) {
  spec exact = cost_of_days(policy.start(), period.annual, period.from, period.until)

  require -parts_per_year < period.premium * parts_per_year - exact < parts_per_year

  claim prices_whole_years(period, policy)

  prove every first: Size, last: Size {
    if period.from == anniversary(policy.start(), first)
        and period.until == anniversary(policy.start(), last) {
      period.premium == (last - first) * period.annual
    }
  } by {
    // Each end is a whole number of years from the start.
    years.years_are_whole(policy.start(), first)
    years.years_are_whole(policy.start(), last)
  }
}

// An amendment's annual premium is that of its fields, in whatever order they're listed.
proof fn prices_version(annual: Int, policy: Policy, at: Int, fields: Fields, rates: Rates) {
  require is_annual_premium(annual, policy, at, rates) and policy.is_left_by(at, fields)
  claim rates.prices(fields, annual)

  prove every other: Fields {
    if policy.is_left_by(at, other) and rates.prices(other, annual) { rates.prices(fields, annual) }
  } by {
    cost_ignores_order(rates, other, fields)
  }
}
