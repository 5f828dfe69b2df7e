// Prices a policy in two ways that have to agree: by its periods of cover, and by its changes.
import time
import ./change { Cancellation, Day, Fields, Number }
import ./money { Annual }
import ./policy { Policy, Version, has_same_cover, is_given, value_on }
import ./rates { RateTable, Rates, Tally, Unpriced, cost_ignores_order }
import ./years { anniversary }

part proofs/pricing

pub data Period { from: Day, until: Day, fields: Fields, annual: Annual, premium: Int }

// How much one change adds to the term's premium, given those that take effect before it.
pub data Charge { number: Number, effective: Day, amount: Int }

// `annuals` has the annual premium of the cover as each amendment left it.
pub data Quote { annuals: List<Annual>, charges: List<Charge> }

type YearLength = Int where 365 <= it <= 366

spec fn is_leap(year: Int) -> Bool { year % 4 == 0 and (year % 100 != 0 or year % 400 == 0) }

// Whether a February 29 is on or after the date, and before the same date a year later.
spec fn has_leap_day(from: time.Date) -> Bool {
  if (from.month, from.day) <= (2, 29) { is_leap(from.year) } else { is_leap(from.year + 1) }
}

// Returns the number of days that an annual premium pays for, which is 366 if the year from `start`
// has a leap day.
fn year_length(start: Day) -> YearLength {
  claim (result == 366) == has_leap_day(time.Date.from_day_number(start))

  date = time.Date.from_day_number(start)
  year: Int = if date.month <= 2 { date.year } else { date.year + 1 }

  // The calendar repeats every 400 years, and a Date can't be in the year after 9999.
  if time.Date.of(year % 400, 2, 29) is none { 365 } else { 366 }
}

// Turns a sum of annual premiums, one for each day, into cents. Half a cent is rounded up.
fn prorate(daily_sum: Int, year: YearLength) -> Int { (2 * daily_sum + year) / (2 * year) }

// Whether `cents` is `daily_sum / year` to the nearest cent.
spec fn is_nearest_cent(cents: Int, daily_sum: Int, year: Int) -> Bool {
  -year < 2 * (cents * year - daily_sum) <= year
}

pub spec fn has_each_day_once(periods: [Period], policy: Policy) -> Bool {
  every day: Day {
    periods.count(period => period.from <= day < period.until)
      == if policy.covers(day) { 1 } else { 0 }
  }
}

// Whether a period has just the fields that the policy's changes give it, on each of its days.
pub spec fn shows_cover(period: Period, policy: Policy) -> Bool {
  every field: Text, day: Int {
    if period.from <= day < period.until {
      period.fields.get(field) == value_on(policy.amendments, field, day)
    }
  }
}

// Whether a period's annual premium is what the table says for its fields.
pub spec fn is_rated(period: Period, rates: Rates) -> Bool {
  rates.prices(period.fields, period.annual)
}

// Whether `cents` is what the periods' days cost at their annual premiums.
pub spec fn is_premium(cents: Int, periods: [Period], policy: Policy) -> Bool {
  is_nearest_cent(
    cents,
    periods.sum(period => period.annual * (period.until - period.from)),
    year_length(policy.start()),
  )
}

// Whether a period costs exactly as many annual premiums as it has policy years, if those are
// whole.
pub spec fn prices_whole_years(period: Period, policy: Policy) -> Bool {
  every first: Size, last: Size {
    if period.from == anniversary(policy.start(), first)
        and period.until == anniversary(policy.start(), last) {
      period.premium == (last - first) * period.annual
    }
  }
}

// Whether the table has no row for one of the policy's values, or prices some over the limit.
pub spec fn cannot_price(policy: Policy, rates: Rates, reason: Unpriced) -> Bool {
  match reason {
    :no_rate(field, value) =>
      is_given(policy.amendments, field, value) and not rates.has_rate(field, value)
    :too_large => any fields: Fields {
      rates.cost(fields) > money.max_annual
        and every field, value in fields { is_given(policy.amendments, field, value) }
    }
  }
}

// Whether these are the annual premiums of the cover as each amendment left it.
spec fn are_annual_premiums(annuals: [Annual], policy: Policy, rates: Rates) -> Bool {
  annuals.size == policy.amendments.size
    and every at in 0..annuals.size { is_annual_premium(annuals[at], policy, at, rates) }
}

spec fn is_annual_premium(annual: Int, policy: Policy, at: Int, rates: Rates) -> Bool {
  opaque
  any fields: Fields {
    policy.is_left_by(at, fields) and rates.prices(fields, annual)
  }
}

// The sum of the annual premiums of all the days that the first amendments decide.
spec fn sum_of_days(policy: Policy, annuals: [Annual], count: Int) -> Int {
  claim result >= 0

  at = count - 1
  if not (0 <= at < min(annuals.size, policy.amendments.size)) { return 0 }
  sum_of_days(policy, annuals, at)
    + annuals[at] * (policy.until(at) - policy.amendments[at].effective)
}

// Whether the annual premiums are the table's, and the charges add up to what their days cost.
pub spec fn is_quote_for(quote: Quote, policy: Policy, rates: Rates) -> Bool {
  opaque
  are_annual_premiums(quote.annuals, policy, rates)
    and is_nearest_cent(
      quote.charges.sum(charge => charge.amount),
      sum_of_days(policy, quote.annuals, quote.annuals.size),
      year_length(policy.start()),
    )
}

// The whole term is priced as of its start, whatever the date of a change.
// This runs for every change that arrives, so it lists no period's fields.
pub fn quote(policy: Policy, rate_table: RateTable) -> Quote {
  claim if succeeds {
    is_quote_for(result, policy, rate_table.as_of(policy.start()))
  }

  claim if fails reason {
    cannot_price(policy, rate_table.as_of(policy.start()), reason)
  }

  annuals = annual_premiums(policy, rate_table.as_of(policy.start()))
  Quote { charges: charges_of(policy, annuals), annuals }
}

fn annual_premiums(policy: Policy, rates: Rates) -> List<Annual> {
  claim if succeeds { are_annual_premiums(result, policy, rates) }
  claim if fails reason { cannot_price(policy, rates, reason) }

  var annuals = List<Annual>(), tally = Tally.new()
  for at, amendment in policy.amendments {
    invariant tally.is_right(rates) and annuals.size == at
    invariant every i in 0..at { is_annual_premium(annuals[i], policy, i, rates) }
    invariant every field: Text, day: Int {
      if at == 0 or policy.amendments[at - 1].effective <= day {
        tally.fields.get(field) == value_on(policy.amendments[..at], field, day)
      }
    }

    invariant every field, value in tally.fields { is_given(policy.amendments, field, value) }

    tally.apply(amendment.edits, rates)
    annuals.push(tally.annual_premium())
  }

  annuals
}

// Only running totals are rounded, and each amount is the difference between two of them. So
// splitting a period never adds or loses a cent, here or in `Quote.periods`.
fn charges_of(policy: Policy, annuals: [Annual]) -> List<Charge> {
  require annuals.size == policy.amendments.size
  claim is_nearest_cent(
    result.sum(charge => charge.amount),
    sum_of_days(policy, annuals, annuals.size),
    year_length(policy.start()),
  )

  year = year_length(policy.start())
  var charges = List<Charge>(), daily_sum = 0, charged = 0
  for at, amendment in policy.amendments {
    invariant daily_sum == sum_of_days(policy, annuals, at)
    invariant charges.sum(charge => charge.amount) == charged
    invariant if at == annuals.size and policy.cancellation is none {
      charged == prorate(daily_sum, year)
    }

    // A change is charged as if it were the last, and so would run until the policy expires.
    from = amendment.effective
    total = prorate(daily_sum + annuals[at] * (policy.expiry - from), year)
    charges.push(Charge { number: amendment.number, effective: from, amount: total - charged })
    charged = total
    daily_sum += annuals[at] * (policy.until(at) - from)
  }

  if policy.cancellation is some(Cancellation { number, effective }) {
    charges.push(Charge { number, effective, amount: prorate(daily_sum, year) - charged })
  }

  charges
}

// Takes the policy that was quoted for.
pub fn Quote.periods(self, policy: Policy) -> List<Period> {
  require @annuals.size == policy.amendments.size
  claim has_each_day_once(result, policy)
    and result.all(period => shows_cover(period, policy))
    and result.all(period => period.from < period.until and period.premium >= 0)
    and is_premium(result.sum(period => period.premium), result, policy)
  claim result.all(period => prices_whole_years(period, policy))
  claim every rates: Rates {
    if is_quote_for(self, policy, rates) {
      result.all(period => is_rated(period, rates))
        and result.sum(period => period.premium) == @charges.sum(charge => charge.amount)
    }
  }

  year = year_length(policy.start())
  var periods = List<Period>(), daily_sum = 0
  versions = policy.versions()
  for at, version in versions {
    invariant daily_sum == sum_of_days(policy, @annuals, at)
      and daily_sum == periods.sum(period => period.annual * (period.until - period.from))
    invariant periods.sum(period => period.premium) == prorate(daily_sum, year)
    invariant every day: Day {
      periods.count(period => period.from <= day < period.until)
        == versions[..at].count(done => done.from <= day < done.until)
    }

    invariant every rates: Rates {
      if is_quote_for(self, policy, rates) { periods.all(period => is_rated(period, rates)) }
    }

    Version { from, until, fields } = version
    if from < until {
      annual = @annuals[at]
      prove every rates: Rates {
        if is_quote_for(self, policy, rates) { rates.prices(fields, annual) }
      } by {
        prices_version(annual, policy, at, fields, rates)
      }

      earned = prorate(daily_sum, year)
      daily_sum += annual * (until - from)
      premium = prorate(daily_sum, year) - earned
      periods.push(Period { from, until, fields, annual, premium })
    }
  }

  periods
}
