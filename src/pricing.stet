// Prices a policy in two ways that have to agree: by its periods of cover, and by its changes.
import time
import ./change { Cancellation, Day, Fields, Number }
import ./money { Annual }
import ./policy { Policy, Version, has_same_cover, is_given, value_on }
import ./rates { Rates, Unpriced, cost_ignores_order }

part proofs/pricing

pub data Period { from: Day, until: Day, fields: Fields, annual: Annual, premium: Int }

// How much one change adds to the term's premium, given those that take effect before it.
pub data Charge { number: Number, effective: Day, amount: Int }

pub data Quote { periods: List<Period>, charges: List<Charge> }

type YearLength = Int where 365 <= it <= 366

spec fn is_leap(year: Int) -> Bool { year % 4 == 0 and (year % 100 != 0 or year % 400 == 0) }

// Whether a February 29 is on or after the date, and before the same date a year later.
spec fn has_leap_day(from: time.Date) -> Bool {
  if (from.month, from.day) <= (2, 29) { is_leap(from.year) } else { is_leap(from.year + 1) }
}

// Returns the number of days that an annual premium pays for, which is 366 if the year from `start`
// has a leap day.
fn year_length(start: Day) -> YearLength {
  claim (result == 366) == has_leap_day(time.Date.from_day_number(start))

  date = time.Date.from_day_number(start)
  year: Int = if date.month <= 2 { date.year } else { date.year + 1 }

  // The calendar repeats every 400 years, and a Date can't be in the year after 9999.
  if time.Date.of(year % 400, 2, 29) is none { 365 } else { 366 }
}

// Turns a sum of annual premiums, one for each day, into cents. Half a cent is rounded up.
fn prorate(daily_sum: Int, year: YearLength) -> Int { (2 * daily_sum + year) / (2 * year) }

// Whether `cents` is `daily_sum / year` to the nearest cent.
spec fn is_nearest_cent(cents: Int, daily_sum: Int, year: Int) -> Bool {
  -year < 2 * (cents * year - daily_sum) <= year
}

pub spec fn has_each_day_once(periods: [Period], policy: Policy) -> Bool {
  every day: Day {
    periods.count(period => period.from <= day < period.until)
      == if policy.covers(day) { 1 } else { 0 }
  }
}

// Whether a period has just the fields that the policy's changes give it, on each of its days.
pub spec fn shows_cover(period: Period, policy: Policy) -> Bool {
  every field: Text, day: Int {
    if period.from <= day < period.until {
      period.fields.get(field) == value_on(policy.amendments, field, day)
    }
  }
}

// Whether a period's annual premium is what the table says for its fields.
pub spec fn is_rated(period: Period, rates: Rates) -> Bool {
  (every field, value in period.fields { rates.has_rate(field, value) })
    and period.annual == rates.cost(period.fields)
}

// Whether `cents` is what the periods' days cost at their annual premiums.
pub spec fn is_premium(cents: Int, periods: [Period], policy: Policy) -> Bool {
  is_nearest_cent(
    cents,
    periods.sum(period => period.annual * (period.until - period.from)),
    year_length(policy.start()),
  )
}

// Whether the table has no row for one of the policy's values, or prices some over the limit.
pub spec fn cannot_price(policy: Policy, rates: Rates, reason: Unpriced) -> Bool {
  match reason {
    :no_rate(field, value) =>
      is_given(policy.amendments, field, value) and not rates.has_rate(field, value)
    :too_large => any fields: Fields {
      rates.cost(fields) > money.max_annual
        and every field, value in fields { is_given(policy.amendments, field, value) }
    }
  }
}

// Only running totals are rounded, and each amount is the difference between two of them. So
// splitting a period never adds or loses a cent.
pub fn quote(policy: Policy, rates: Rates) -> Quote {
  claim if succeeds {
    has_each_day_once(result.periods, policy)
      and result.periods.all(period => shows_cover(period, policy))
      and result.periods.all(period => period.from < period.until and period.premium >= 0)
      and is_premium(result.periods.sum(period => period.premium), result.periods, policy)
      and result.charges.sum(charge => charge.amount)
        == result.periods.sum(period => period.premium)
  }

  claim if succeeds { result.periods.all(period => is_rated(period, rates)) }
  claim if fails reason { cannot_price(policy, rates, reason) }

  year = year_length(policy.start())
  var periods = List<Period>(), charges = List<Charge>(), daily_sum = 0, charged = 0
  versions = policy.versions()
  for at, version in versions {
    invariant daily_sum >= 0
      and daily_sum == periods.sum(period => period.annual * (period.until - period.from))
    invariant periods.sum(period => period.premium) == prorate(daily_sum, year)
    invariant charges.sum(charge => charge.amount) == charged
    invariant every day: Day {
      periods.count(period => period.from <= day < period.until)
        == versions[..at].count(done => done.from <= day < done.until)
    }

    invariant if at == versions.size and policy.cancellation is none {
      charged == prorate(daily_sum, year)
    }

    Version { number, from, until, fields } = version
    annual = rates.annual_premium(fields)

    // A change is charged as if it were the last, and so would run until the policy expires.
    total = prorate(daily_sum + annual * (policy.expiry - from), year)
    charges.push(Charge { number, effective: from, amount: total - charged })
    charged = total

    if from < until {
      earned = prorate(daily_sum, year)
      daily_sum += annual * (until - from)
      premium = prorate(daily_sum, year) - earned
      periods.push(Period { from, until, fields, annual, premium })
    }
  }

  if policy.cancellation is some(Cancellation { number, effective }) {
    charges.push(Charge { number, effective, amount: prorate(daily_sum, year) - charged })
  }

  Quote { periods, charges }
}
