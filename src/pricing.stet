// Prices a policy in two ways that have to agree: by its periods of cover, and by its changes.
import ./change { Amendment, Cancellation, Day, Fields, Number, Term }
import ./money { Annual }
import ./policy {
  Policy, Version, is_given, is_in_term, leads_to_next, terms_share_no_day, value_on,
}
import ./rates { RateTable, Rates, Unpriced, cost_ignores_order }
import ./tally { Tally }
import ./years { anniversary, elapsed, parts_before, parts_per_year }

part proofs/pricing

pub data Period { from: Day, until: Day, fields: Fields, annual: Annual, premium: Int }

// How much one change adds to its own term's premium, given those that take effect before it.
pub data Charge { number: Number, effective: Day, amount: Int }

// `annuals` has the annual premium of the cover as each amendment left it.
pub data Quote { annuals: List<Annual>, charges: List<Charge> }

// An exact cost is an annual premium times some parts of a year. For the largest premium and the
// longest term, that's too much for an Int. Half a cent is rounded up.
fn to_cents(exact: i128) -> Int { Int((2 * exact + parts_per_year) / (2 * parts_per_year)) }

// Each day costs the annual premium, divided by the length of its own policy year.
spec fn cost_of_days(start: Day, annual: Int, from: Int, until: Int) -> Int {
  annual * (parts_before(start, until) - parts_before(start, from))
}

spec fn cost_of_periods(term: Term, periods: [Period]) -> Int {
  periods.sum(period => if term.has(period.from) {
    cost_of_days(term.start, period.annual, period.from, period.until)
  } else {
    0
  })
}

pub spec fn premium_in(term: Term, periods: [Period]) -> Int {
  periods.sum(period => if term.has(period.from) { period.premium } else { 0 })
}

pub spec fn charged_in(term: Term, charges: [Charge]) -> Int {
  charges.sum(charge => if term.has(charge.effective) { charge.amount } else { 0 })
}

// Whether `cents` is an exact cost to the nearest cent.
spec fn is_nearest_cent(cents: Int, exact: Int) -> Bool {
  -parts_per_year < 2 * (cents * parts_per_year - exact) <= parts_per_year
}

pub spec fn has_each_day_once(periods: [Period], policy: Policy) -> Bool {
  every day: Day {
    periods.count(period => period.from <= day < period.until)
      == if policy.covers(day) { 1 } else { 0 }
  }
}

// Whether a period has just the fields that the policy's changes give it, on each of its days.
pub spec fn shows_cover(period: Period, policy: Policy) -> Bool {
  every field: Text, day: Int {
    if period.from <= day < period.until {
      period.fields.get(field) == value_on(policy.amendments, field, day)
    }
  }
}

// Whether a period has days, and is either wholly in the term or wholly outside it.
spec fn respects(period: Period, term: Term) -> Bool {
  period.from < period.until
    and if term.has(period.from) {
      period.until <= term.expiry
    } else {
      period.until <= term.start or term.expiry <= period.from
    }
}

// Whether each of a term's periods has the annual premium that the table gives on the term's start.
pub spec fn is_rated(term: Term, periods: [Period], rate_table: RateTable) -> Bool {
  every period in periods {
    if term.has(period.from) {
      rate_table.as_of(term.start).prices(period.fields, period.annual)
    }
  }
}

// Whether a term has its own periods, and their premiums add up to what their days cost.
pub spec fn is_priced(term: Term, periods: [Period]) -> Bool {
  (every period in periods { respects(period, term) })
    and (every period in periods {
      if term.has(period.from) { prices_whole_years(period, term) }
    })
    and is_nearest_cent(premium_in(term, periods), cost_of_periods(term, periods))
}

// Whether a period costs exactly as many annual premiums as it has policy years, if those are
// whole.
spec fn prices_whole_years(period: Period, term: Term) -> Bool {
  every first: Size, last: Size {
    if period.from == anniversary(term.start, first)
        and period.until == anniversary(term.start, last) {
      period.premium == (last - first) * period.annual
    }
  }
}

// Whether the table, as of a term's start, has no row for one of the values that the policy has had
// by that term's end, or prices some of them over the limit.
pub spec fn cannot_price(policy: Policy, term: Term, rates: Rates, reason: Unpriced) -> Bool {
  match reason {
    :no_rate(field, value) =>
      is_given(policy.amendments, field, value, term.expiry) and not rates.has_rate(field, value)
    :too_large => any fields: Fields {
      rates.cost(fields) > money.max_annual
        and every field, value in fields { is_given(policy.amendments, field, value, term.expiry) }
    }
  }
}

pub spec fn has_unpriced_term(policy: Policy, rate_table: RateTable, reason: Unpriced) -> Bool {
  any term: Term {
    policy.has_term(term) and cannot_price(policy, term, rate_table.as_of(term.start), reason)
  }
}

// Whether these are the annual premiums of the cover as each amendment left it.
spec fn are_annual_premiums(annuals: [Annual], policy: Policy, rate_table: RateTable) -> Bool {
  annuals.size <= policy.amendments.size and every at in 0..annuals.size {
    every term: Term {
      if policy.is_term_at(at, term) {
        is_annual_premium(annuals[at], policy, at, rate_table.as_of(term.start))
      }
    }
  }
}

spec fn is_annual_premium(annual: Int, policy: Policy, at: Int, rates: Rates) -> Bool {
  opaque
  any fields: Fields {
    policy.is_left_by(at, fields) and rates.prices(fields, annual)
  }
}

// The exact cost of all the days of a term that the first amendments decide.
spec fn sum_of_days(policy: Policy, annuals: [Annual], term: Term, count: Int) -> Int {
  claim result >= 0
  claim if 0 < count <= policy.amendments.size
      and policy.amendments[count - 1].effective < term.start {
    result == 0
  }

  at = count - 1
  if not (0 <= at < min(annuals.size, policy.amendments.size)) { return 0 }
  from = policy.amendments[at].effective
  sum_of_days(policy, annuals, term, at)
    + if term.has(from) {
      cost_of_days(term.start, annuals[at], from, policy.until(at, term))
    } else {
      0
    }
}

// Whether each charge is in a term, and each term's charges add up to what its days cost.
spec fn are_charges_for(charges: [Charge], policy: Policy, annuals: [Annual]) -> Bool {
  (every charge in charges { is_in_term(policy.amendments, charge.effective) })
    and every term: Term {
      if policy.has_term(term) {
        is_nearest_cent(charged_in(term, charges), sum_of_days(policy, annuals, term, annuals.size))
      }
    }
}

pub spec fn is_quote_for(quote: Quote, policy: Policy, rate_table: RateTable) -> Bool {
  opaque
  quote.annuals.size == policy.amendments.size
    and are_annual_premiums(quote.annuals, policy, rate_table)
    and are_charges_for(quote.charges, policy, quote.annuals)
}

// This runs for every change that arrives, so it lists no period's fields.
pub fn quote(policy: Policy, rate_table: RateTable) -> Quote {
  claim if succeeds { is_quote_for(result, policy, rate_table) }
  claim if fails reason { has_unpriced_term(policy, rate_table, reason) }

  annuals = annual_premiums(policy, rate_table)
  Quote { charges: charges_of(policy, annuals), annuals }
}

// Each whole term is priced as of its start, whatever the date of a change.
fn annual_premiums(policy: Policy, rate_table: RateTable) -> List<Annual> {
  claim if succeeds {
    result.size == policy.amendments.size and are_annual_premiums(result, policy, rate_table)
  }

  claim if fails reason { has_unpriced_term(policy, rate_table, reason) }

  var annuals = List<Annual>(), tally = Tally.new(), term = policy.first_term()
  for at, amendment in policy.amendments {
    invariant tally.is_right(rate_table.as_of(term.start)) and annuals.size == at
    invariant policy.is_term_at(max(at - 1, 0), term)
    invariant are_annual_premiums(annuals, policy, rate_table)
    invariant every field: Text, day: Int {
      if at == 0 or policy.amendments[at - 1].effective <= day {
        tally.fields.get(field) == value_on(policy.amendments[..at], field, day)
      }
    }

    invariant every field, value in tally.fields {
      is_given(policy.amendments, field, value, term.expiry)
    }

    proof leads_to_next(policy, max(at - 1, 0), term)
    if at > 0 and amendment.term() is some(next) {
      tally.reprice(rate_table, term.start, next.start)
      term = next
    }

    prove policy.is_term_at(at, term)
    tally.apply(amendment.edits, rate_table.as_of(term.start))
    prove policy.is_left_by(at, tally.fields)
    prove every field, value in tally.fields {
      is_given(policy.amendments, field, value, term.expiry)
    }

    annuals.push(tally.annual_premium())
    prove is_annual_premium(annuals[at], policy, at, rate_table.as_of(term.start))
    proof terms_share_no_day(policy, term)
  }

  annuals
}

// Only a term's running totals are rounded, and each amount is the difference between two of them.
// So splitting a period never adds or loses a cent, here or in `Quote.periods`.
fn charges_of(policy: Policy, annuals: [Annual]) -> List<Charge> {
  require annuals.size == policy.amendments.size
  claim are_charges_for(result, policy, annuals)

  var charges = List<Charge>(), term = policy.first_term(), length = 0
  var exact: i128 = 0, charged = 0, passed = 0
  for at, amendment in policy.amendments {
    invariant exact == sum_of_days(policy, annuals, term, at)
      and charged == charged_in(term, charges)
    invariant if at > 0 {
      length == parts_before(term.start, term.expiry)
        and passed == parts_before(term.start, policy.until(at - 1, term))
        and (passed != length or is_nearest_cent(charged, exact))
    } else {
      charges.is_empty()
    }

    invariant every other: Term {
      if policy.has_term(other) and other != term {
        is_nearest_cent(charged_in(other, charges), sum_of_days(policy, annuals, other, at))
      }
    }

    proof leads_to_next(policy, max(at - 1, 0), term)
    if amendment.term() is some(next) {
      prove sum_of_days(policy, annuals, next, at) == 0
      term = next
      length = elapsed(term.start, term.expiry)
      exact = 0
      charged = 0
      passed = 0
    }

    prove policy.is_term_at(at, term) and passed == parts_before(term.start, amendment.effective)

    proof terms_share_no_day(policy, term)
    proof leads_to_next(policy, at, term)

    // A change is charged as if it were the last, and so would run until its term expires.
    annual = i128(annuals[at])
    total = to_cents(exact + annual * (length - passed))
    amount = total - charged
    charges.push(Charge { number: amendment.number, effective: amendment.effective, amount })
    charged = total

    until = elapsed(term.start, policy.until(at, term))
    exact += annual * (until - passed)
    passed = until
  }

  if policy.cancellation is some(Cancellation { number, effective }) {
    charges.push(Charge { number, effective, amount: to_cents(exact) - charged })
  }

  charges
}

// Takes the policy that was quoted for.
pub fn Quote.periods(self, policy: Policy) -> List<Period> {
  require @annuals.size == policy.amendments.size
  claim has_each_day_once(result, policy)
    and result.all(period => shows_cover(period, policy))
    and result.all(period => period.from < period.until and period.premium >= 0)
  claim every term: Term {
    if policy.has_term(term) { is_priced(term, result) }
  }

  claim every rate_table: RateTable {
    if is_quote_for(self, policy, rate_table) {
      result.sum(period => period.premium) == @charges.sum(charge => charge.amount)
        and @charges.all(charge => is_in_term(policy.amendments, charge.effective))
        and every term: Term {
          if policy.has_term(term) {
            is_rated(term, result, rate_table)
              and premium_in(term, result) == charged_in(term, @charges)
          }
        }
    }
  }

  var periods = List<Period>(), exact: i128 = 0
  versions = policy.versions()
  for at, version in versions {
    invariant every day: Day {
      periods.count(period => period.from <= day < period.until)
        == versions[..at].count(done => done.from <= day < done.until)
    }

    invariant every period in periods {
      shows_cover(period, policy)
        and period.from < period.until
        and period.premium >= 0
        and is_in_term(policy.amendments, period.from)
    }

    invariant if at > 0 {
      exact == sum_of_days(policy, @annuals, versions[at - 1].term, at)
    }

    invariant every term: Term {
      if policy.has_term(term) {
        is_priced(term, periods)
          and cost_of_periods(term, periods) == sum_of_days(policy, @annuals, term, at)
      }
    }

    invariant every rate_table: RateTable, term: Term {
      if is_quote_for(self, policy, rate_table) and policy.has_term(term) {
        is_rated(term, periods, rate_table)
      }
    }

    Version { term, from, until, fields } = version
    proof terms_share_no_day(policy, term)
    proof leads_to_next(policy, at, term)
    if at == 0 or term != versions[at - 1].term { exact = 0 }
    prove exact == sum_of_days(policy, @annuals, term, at)

    if from < until {
      annual = @annuals[at]
      prove every rate_table: RateTable {
        if is_quote_for(self, policy, rate_table) {
          rate_table.as_of(term.start).prices(fields, annual)
        }
      } by {
        prices_version(annual, policy, at, fields, rate_table.as_of(term.start))
      }

      earned = to_cents(exact)
      exact += i128(annual) * (elapsed(term.start, until) - elapsed(term.start, from))
      premium = to_cents(exact) - earned
      period = Period { from, until, fields, annual, premium }
      prove is_nearest_cent(earned + premium, cost_of_periods(term, periods + [period]))
      proof stays_priced(periods, period, term, earned)

      periods.push(period)
    }
  }

  prove every rate_table: RateTable {
    if is_quote_for(self, policy, rate_table) {
      periods.sum(period => period.premium) == @charges.sum(charge => charge.amount)
        and every term: Term {
          if policy.has_term(term) { premium_in(term, periods) == charged_in(term, @charges) }
        }
    }
  } by {
    charges_match_periods(self, policy, rate_table, periods)
  }

  periods
}
