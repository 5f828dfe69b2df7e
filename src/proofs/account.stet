// Theorems that compare what two accounts have been charged.
part of account

// A term costs what any other would that has its dates and its cover, even as a separate policy.
// The two tables may differ in the rows that are from after its start.
pub proof fn each_term_stands_alone(
  first: Account,
  first_periods: [Period],
  first_table: RateTable,
  one: Term,
  second: Account,
  second_periods: [Period],
  second_table: RateTable,
  other: Term,
) {
  require first.is_settled(first_periods, first_table) and first.has_term(one)
  require second.is_settled(second_periods, second_table) and second.has_term(other)
  require first.policy is some(ours)
    and second.policy is some(theirs)
    and is_same_term(ours, one, theirs, other)
  require first_table.agrees_until(second_table, one.start)
  claim charged_in(one, first.standing) == charged_in(other, second.standing)

  if first.policy is some(ours) and second.policy is some(theirs) {
    pricing.same_cover_costs_the_same(
      ours, first_periods, first_table, one, theirs, second_periods, second_table, other,
    )
  }
}

proof fn same_cover_same_total(
  first: Account,
  first_periods: [Period],
  first_table: RateTable,
  second: Account,
  second_periods: [Period],
  second_table: RateTable,
) {
  require first.is_settled(first_periods, first_table)
  require second.is_settled(second_periods, second_table)
  require first.policy is some(one) and second.policy is some(other) and has_same_cover(one, other)
  require every term: Term {
    if first.has_term(term) { first_table.agrees_until(second_table, term.start) }
  }

  claim total(first.standing) == total(second.standing)

  if first.policy is some(one) and second.policy is some(other) {
    prove every term: Term {
      if one.has_term(term) {
        charged_in(term, first.standing) == charged_in(term, second.standing)
      }
    } by {
      each_term_stands_alone(
        first, first_periods, first_table, term, second, second_periods, second_table, term,
      )
    }

    prove every charge in second.standing { is_in_term(one.amendments, charge.effective) } by {
      policy.has_same_days(one, other, charge.effective)
    }

    pricing.same_terms_cost_the_same(one, first.standing, second.standing)
  }
}

// What a customer pays in all doesn't depend on the order in which her accepted changes arrived, on
// how they were split among runs, or on rows of the table that are from after her terms' starts.
// `post` leaves an account settled whenever it accepts a change.
pub proof fn order_and_later_rates_make_no_difference(
  first: Account,
  first_periods: [Period],
  first_table: RateTable,
  second: Account,
  second_periods: [Period],
  second_table: RateTable,
) {
  require first.is_settled(first_periods, first_table)
  require second.is_settled(second_periods, second_table)
  require is_permutation(changes_in(first.accepted), changes_in(second.accepted))
  require every term: Term {
    if has_term(changes_in(first.accepted), term) {
      first_table.agrees_until(second_table, term.start)
    }
  }

  claim total(first.standing) == total(second.standing)

  if first.policy is some(one) and second.policy is some(other) {
    history.cover_ignores_order(one, changes_in(first.accepted), other, changes_in(second.accepted))
    history.has_terms_as_sent(one, changes_in(first.accepted))
    same_cover_same_total(first, first_periods, first_table, second, second_periods, second_table)
  }
}

// A CANCEL leaves the same total whether or not the later RENEWs were voided before it.
pub proof fn voiding_first_makes_no_difference(
  at_once: Account,
  at_once_periods: [Period],
  by_hand: Account,
  by_hand_periods: [Period],
  rate_table: RateTable,
  earlier: [Change],
  voids: [Change],
  cancel: Change,
) {
  require at_once.is_settled(at_once_periods, rate_table)
    and by_hand.is_settled(by_hand_periods, rate_table)
  require identical(changes_in(at_once.accepted), earlier + [cancel])
  require identical(changes_in(by_hand.accepted), earlier + voids + [cancel])
  require cancel.action is :cancel(date)
    and not is_voided(earlier, cancel.number)
    and every void in voids { voids_later_renewal(void, earlier, date) }
  claim total(at_once.standing) == total(by_hand.standing)

  if at_once.policy is some(one) and by_hand.policy is some(other) {
    history.cover_ignores_withdrawn_voids(one, other, earlier, voids, cancel)
    same_cover_same_total(
      at_once, at_once_periods, rate_table, by_hand, by_hand_periods, rate_table,
    )
  }
}
