// Prices a policy in two ways that have to agree: by its periods of cover, and by its changes.
import ./change { Cancellation, Day, Fields, Number }
import ./money { Annual }
import ./policy { Policy, Version, has_same_cover, is_given, value_on }
import ./rates { RateTable, Rates, Tally, Unpriced, cost_ignores_order }
import ./years { anniversary, elapsed, parts_before, parts_per_year }

part proofs/pricing

pub data Period { from: Day, until: Day, fields: Fields, annual: Annual, premium: Int }

// How much one change adds to the term's premium, given those that take effect before it.
pub data Charge { number: Number, effective: Day, amount: Int }

// `annuals` has the annual premium of the cover as each amendment left it.
pub data Quote { annuals: List<Annual>, charges: List<Charge> }

// An exact cost is an annual premium times some parts of a year. For the largest premium and the
// longest term, that's too much for an Int. Half a cent is rounded up.
fn to_cents(exact: i128) -> Int { Int((2 * exact + parts_per_year) / (2 * parts_per_year)) }

// Each day costs the annual premium, divided by the length of its own policy year.
spec fn cost_of_days(start: Day, annual: Int, from: Int, until: Int) -> Int {
  annual * (parts_before(start, until) - parts_before(start, from))
}

spec fn cost_of_periods(start: Day, periods: [Period]) -> Int {
  periods.sum(period => cost_of_days(start, period.annual, period.from, period.until))
}

// Whether `cents` is an exact cost to the nearest cent.
spec fn is_nearest_cent(cents: Int, exact: Int) -> Bool {
  -parts_per_year < 2 * (cents * parts_per_year - exact) <= parts_per_year
}

pub spec fn has_each_day_once(periods: [Period], policy: Policy) -> Bool {
  every day: Day {
    periods.count(period => period.from <= day < period.until)
      == if policy.covers(day) { 1 } else { 0 }
  }
}

// Whether a period has just the fields that the policy's changes give it, on each of its days.
pub spec fn shows_cover(period: Period, policy: Policy) -> Bool {
  every field: Text, day: Int {
    if period.from <= day < period.until {
      period.fields.get(field) == value_on(policy.amendments, field, day)
    }
  }
}

// Whether a period's annual premium is what the table says for its fields.
pub spec fn is_rated(period: Period, rates: Rates) -> Bool {
  rates.prices(period.fields, period.annual)
}

// Whether `cents` is what the periods' days cost at their annual premiums.
pub spec fn is_premium(cents: Int, periods: [Period], policy: Policy) -> Bool {
  is_nearest_cent(cents, cost_of_periods(policy.start(), periods))
}

// Whether a period costs exactly as many annual premiums as it has policy years, if those are
// whole.
pub spec fn prices_whole_years(period: Period, policy: Policy) -> Bool {
  every first: Size, last: Size {
    if period.from == anniversary(policy.start(), first)
        and period.until == anniversary(policy.start(), last) {
      period.premium == (last - first) * period.annual
    }
  }
}

// Whether the table has no row for one of the policy's values, or prices some over the limit.
pub spec fn cannot_price(policy: Policy, rates: Rates, reason: Unpriced) -> Bool {
  match reason {
    :no_rate(field, value) =>
      is_given(policy.amendments, field, value) and not rates.has_rate(field, value)
    :too_large => any fields: Fields {
      rates.cost(fields) > money.max_annual
        and every field, value in fields { is_given(policy.amendments, field, value) }
    }
  }
}

// Whether these are the annual premiums of the cover as each amendment left it.
spec fn are_annual_premiums(annuals: [Annual], policy: Policy, rates: Rates) -> Bool {
  annuals.size == policy.amendments.size
    and every at in 0..annuals.size { is_annual_premium(annuals[at], policy, at, rates) }
}

spec fn is_annual_premium(annual: Int, policy: Policy, at: Int, rates: Rates) -> Bool {
  opaque
  any fields: Fields {
    policy.is_left_by(at, fields) and rates.prices(fields, annual)
  }
}

// The exact cost of all the days that the first amendments decide.
spec fn sum_of_days(policy: Policy, annuals: [Annual], count: Int) -> Int {
  claim result >= 0

  at = count - 1
  if not (0 <= at < min(annuals.size, policy.amendments.size)) { return 0 }
  sum_of_days(policy, annuals, at)
    + cost_of_days(policy.start(), annuals[at], policy.amendments[at].effective, policy.until(at))
}

// Whether the annual premiums are the table's, and the charges add up to what their days cost.
pub spec fn is_quote_for(quote: Quote, policy: Policy, rates: Rates) -> Bool {
  opaque
  are_annual_premiums(quote.annuals, policy, rates)
    and is_nearest_cent(
      quote.charges.sum(charge => charge.amount),
      sum_of_days(policy, quote.annuals, quote.annuals.size),
    )
}

// The whole term is priced as of its start, whatever the date of a change.
// This runs for every change that arrives, so it lists no period's fields.
pub fn quote(policy: Policy, rate_table: RateTable) -> Quote {
  claim if succeeds {
    is_quote_for(result, policy, rate_table.as_of(policy.start()))
  }

  claim if fails reason {
    cannot_price(policy, rate_table.as_of(policy.start()), reason)
  }

  annuals = annual_premiums(policy, rate_table.as_of(policy.start()))
  Quote { charges: charges_of(policy, annuals), annuals }
}

fn annual_premiums(policy: Policy, rates: Rates) -> List<Annual> {
  claim if succeeds { are_annual_premiums(result, policy, rates) }
  claim if fails reason { cannot_price(policy, rates, reason) }

  var annuals = List<Annual>(), tally = Tally.new()
  for at, amendment in policy.amendments {
    invariant tally.is_right(rates) and annuals.size == at
    invariant every i in 0..at { is_annual_premium(annuals[i], policy, i, rates) }
    invariant every field: Text, day: Int {
      if at == 0 or policy.amendments[at - 1].effective <= day {
        tally.fields.get(field) == value_on(policy.amendments[..at], field, day)
      }
    }

    invariant every field, value in tally.fields { is_given(policy.amendments, field, value) }

    tally.apply(amendment.edits, rates)
    annuals.push(tally.annual_premium())
  }

  annuals
}

// Only running totals are rounded, and each amount is the difference between two of them. So
// splitting a period never adds or loses a cent, here or in `Quote.periods`.
fn charges_of(policy: Policy, annuals: [Annual]) -> List<Charge> {
  require annuals.size == policy.amendments.size
  claim is_nearest_cent(
    result.sum(charge => charge.amount),
    sum_of_days(policy, annuals, annuals.size),
  )

  term = elapsed(policy.start(), policy.expiry)
  var charges = List<Charge>(), exact: i128 = 0, charged = 0, passed = 0
  for at, amendment in policy.amendments {
    invariant passed
      == parts_before(policy.start(), policy.amendments.get(at)?.effective else policy.end())
    invariant exact == sum_of_days(policy, annuals, at)
    invariant charges.sum(charge => charge.amount) == charged
    invariant if at == annuals.size and policy.cancellation is none { charged == to_cents(exact) }

    // A change is charged as if it were the last, and so would run until the policy expires.
    annual = i128(annuals[at])
    total = to_cents(exact + annual * (term - passed))
    amount = total - charged
    charges.push(Charge { number: amendment.number, effective: amendment.effective, amount })
    charged = total

    until = elapsed(policy.start(), policy.until(at))
    exact += annual * (until - passed)
    passed = until
  }

  if policy.cancellation is some(Cancellation { number, effective }) {
    charges.push(Charge { number, effective, amount: to_cents(exact) - charged })
  }

  charges
}

// Takes the policy that was quoted for.
pub fn Quote.periods(self, policy: Policy) -> List<Period> {
  require @annuals.size == policy.amendments.size
  claim has_each_day_once(result, policy)
    and result.all(period => shows_cover(period, policy))
    and result.all(period => period.from < period.until and period.premium >= 0)
    and is_premium(result.sum(period => period.premium), result, policy)
  claim result.all(period => prices_whole_years(period, policy))
  claim every rates: Rates {
    if is_quote_for(self, policy, rates) {
      result.all(period => is_rated(period, rates))
        and result.sum(period => period.premium) == @charges.sum(charge => charge.amount)
    }
  }

  var periods = List<Period>(), exact: i128 = 0
  versions = policy.versions()
  for at, version in versions {
    invariant exact == sum_of_days(policy, @annuals, at)
      and exact == cost_of_periods(policy.start(), periods)
    invariant periods.sum(period => period.premium) == to_cents(exact)
    invariant every day: Day {
      periods.count(period => period.from <= day < period.until)
        == versions[..at].count(done => done.from <= day < done.until)
    }

    Version { from, until, fields } = version
    if from < until {
      annual = @annuals[at]
      prove every rates: Rates {
        if is_quote_for(self, policy, rates) { rates.prices(fields, annual) }
      } by {
        prices_version(annual, policy, at, fields, rates)
      }

      earned = to_cents(exact)
      exact += i128(annual) * (elapsed(policy.start(), until) - elapsed(policy.start(), from))
      premium = to_cents(exact) - earned
      period = Period { from, until, fields, annual, premium }
      proof whole_years_round_away(period, policy)
      periods.push(period)
    }
  }

  periods
}
