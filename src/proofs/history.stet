// Lemmas that tie a policy to its accepted changes.
part of history

pub proof fn stays_in_step(before: Policy?, after: Policy, accepted: [Change], change: Change) {
  require is_policy_of(before, accepted) and not has_number(accepted, change.number)
  require is_result_of(after, before, change)
  claim is_policy_of(after, accepted + [change])
}

pub proof fn covers_as_sent(policy: Policy, accepted: [Change], day: Day) {
  require is_policy_of(policy, accepted)
  claim policy.covers(day) == is_covered(accepted, day)
}

pub proof fn has_terms_as_sent(current: Policy?, accepted: [Change]) {
  require is_policy_of(current, accepted)
  claim every term: Term {
    (current is some(policy) and policy.has_term(term)) == has_term(accepted, term)
  }
}

pub proof fn has_values_as_sent(policy: Policy, accepted: [Change], field: Text, day: Int) {
  require is_policy_of(policy, accepted)
  claim (value_on(policy.amendments, field, day) is not none) == has_field(accepted, field, day)
  claim every change in accepted {
    if decides(change, accepted, field, day) and edit_of(change, field) is some(made) {
      value_on(policy.amendments, field, day) == edited(made)
    }
  }

  claim every value: Text {
    (value_on(policy.amendments, field, day) == value) == has_value(accepted, field, day, value)
  }

  spec at = last_edit(policy.amendments, field, day)
  if at >= 0 {
    spec made = policy.amendments[at].edits[field]
    prove every change in accepted {
      if decides(change, accepted, field, day) { edit_of(change, field) == made }
    }

    prove every change in accepted {
      if (at == 0 and opens(change, policy)) or (at > 0 and amends(change, policy.amendments[at])) {
        edit_of(change, field) == made and decides(change, accepted, field, day)
      }
    }
  }
}

// Returns the position of the amendment that gives a field its value on a day, or -1 if none does.
spec fn last_edit(amendments: [Amendment], field: Text, day: Int) -> Int {
  claim -1 <= result < amendments.size
  claim every i in result + 1..amendments.size {
    day < amendments[i].effective or not amendments[i].edits.has(field)
  }

  claim if result < 0 {
    value_on(amendments, field, day) is none
  } else {
    amendments[result].effective <= day
      and amendments[result].edits.get(field) is some(made)
      and value_on(amendments, field, day) == edited(made)
  }

  last = amendments.last() else return -1
  if last.effective <= day and last.edits.has(field) { return amendments.size - 1 }
  last_edit(amendments[..amendments.size - 1], field, day)
}

pub proof fn periods_are_as_sent(periods: [Period], policy: Policy, accepted: [Change]) {
  require is_policy_of(policy, accepted) and has_each_day_once(periods, policy)
  require every period in periods { shows_cover(period, policy) }
  claim is_cover_of(periods, accepted)

  prove every field: Text, day: Int, value: Text {
    (value_on(policy.amendments, field, day) == value) == has_value(accepted, field, day, value)
  } by {
    has_values_as_sent(policy, accepted, field, day)
  }
}

pub proof fn conflicts_as_sent(current: Policy?, accepted: [Change], change: Change) {
  require is_policy_of(current, accepted)
  claim conflicts_with(current, change) == contradicts(change, accepted)

  if current is some(policy) {
    prove every other in accepted { is_applied(other, policy, accepted) }
    prove has_nothing_else(policy, accepted)
    match change.action {
      :open(_, _, _) | :renew(_, _) => {}
      :amend(day, edits) => {
        covers_as_sent(policy, accepted, day)
        prove every field: Text {
          (value_on(policy.amendments, field, day) is not none) == has_field(accepted, field, day)
        } by {
          has_values_as_sent(policy, accepted, field, day)
        }
      }
      :cancel(day) => covers_as_sent(policy, accepted, day)
      :void(_) => {}
    }
  }
}

pub proof fn is_stale_as_sent(
  policy: Policy,
  accepted: [Change],
  change: Change,
  stale: StaleRemoval,
) {
  require is_policy_of(policy, accepted)
  require change.action is :amend(day, edits)
    and edits.get(stale.field) is some(:set(_))
    and policy.is_stale_after(day, stale.field, stale.number)
  claim meets_stale_removal(change, accepted, stale.field, stale.number)

  if change.action is :amend(day, _) { has_values_as_sent(policy, accepted, stale.field, day) }
}

// A value can only reach a DEL that removes nothing if that's the next change to a missing field.
pub proof fn is_not_cut_short(policy: Policy, accepted: [Change], change: Change) {
  require is_policy_of(policy, accepted)
  require change.action is :amend(day, edits)
    and policy.start() <= day
    and every field: Text, number: Int {
      if edits.get(field) is some(:set(_)) { not policy.is_stale_after(day, field, number) }
    }

  claim not is_cut_short(change, accepted)

  if change.action is :amend(day, _) {
    prove every field: Text, last_day: Int {
      if decides(change, accepted, field, last_day) and not has_field(accepted, field, last_day) {
        value_on(policy.amendments, field, day) is none
          and not is_altered_between(policy.amendments, field, day, last_day)
      }
    } by {
      has_values_as_sent(policy, accepted, field, day)
    }

    prove every removal in accepted {
      every field: Text, last_day: Int {
        if decides(change, accepted, field, last_day)
            and not has_field(accepted, field, last_day)
            and removes_on(removal, accepted, field, last_day + 1) {
          policy.is_stale_after(day, field, removal.number)
        }
      }
    }
  }
}

// Takes the start of the term that a NEW begins, or that a CHANGE is dated in.
pub proof fn misspells_as_sent(
  current: Policy?,
  accepted: [Change],
  change: Change,
  rate_table: RateTable,
  start: Day,
) {
  require is_policy_of(current, accepted) and not contradicts(change, accepted)
  require date_of(change) is some(day)
    and if current is some(policy) {
      any term: Term {
        policy.has_term(term) and term.has(day) and term.start == start
      }
    } else {
      day == start
    }

  claim every field: Text {
    misspells(change, accepted + [change], rate_table, field)
      == (edit_of(change, field) is some(:set(value))
        and rate_table.as_of(start).is_misspelled(field, value))
  }

  has_terms_as_sent(current, accepted)
  if change.action is :open(day, _, _) | :amend(day, _) {
    // Neither puts a term out of force, so just one term has its date.
    prove every term: Term {
      has_term(accepted + [change], term) == (has_term(accepted, term) or term_of(change) == term)
    }

    prove any term: Term { has_term(accepted + [change], term) and term.has(day) }
    prove every term: Term {
      if has_term(accepted + [change], term) and term.has(day) { term.start == start }
    }
  }
}

pub proof fn is_unpriced_as_sent(
  policy: Policy,
  accepted: [Change],
  rate_table: RateTable,
  reason: Unpriced,
) {
  require is_policy_of(policy, accepted) and has_unpriced_term(policy, rate_table, reason)
  claim is_unpriced(accepted, rate_table, reason)

  prove every term: Term, field: Text, value: Text {
    if is_given(policy.amendments, field, value, term.expiry) {
      is_in_use(accepted, term, field, value)
    }
  }
}

pub proof fn cover_ignores_order(
  first: Policy,
  in_order: [Change],
  second: Policy,
  reordered: [Change],
) {
  require is_policy_of(first, in_order) and is_policy_of(second, reordered)
  require is_permutation(in_order, reordered)
  claim has_same_cover(first, second)

  prove every change in in_order {
    any other in reordered { identical(change, other) }
  }

  prove every change in reordered {
    any other in in_order { identical(change, other) }
  }

  prove every number: Int { is_voided(in_order, number) == is_voided(reordered, number) }

  // Each policy is what its changes say, and both have the same changes.
  prove every day: Int { is_canceled(in_order, day) == is_canceled(reordered, day) }

  has_terms_as_sent(first, in_order)
  has_terms_as_sent(second, reordered)
  prove every day: Day { first.covers(day) == second.covers(day) } by {
    // A day is covered in either just if the changes cover it.
    covers_as_sent(first, in_order, day)
    covers_as_sent(second, reordered, day)
  }

  prove every field: Text, day: Int {
    value_on(first.amendments, field, day) == value_on(second.amendments, field, day)
  } by {
    has_values_as_sent(first, in_order, field, day)
    has_values_as_sent(second, reordered, field, day)
    prove every change in in_order + reordered {
      decides(change, in_order, field, day) == decides(change, reordered, field, day)
    }
  }
}

pub proof fn ends_when_canceled(periods: [Period], policy: Policy, accepted: [Change], day: Day) {
  require is_policy_of(policy, accepted) and is_canceled(accepted, day)
  require has_each_day_once(periods, policy)
  require every period in periods { period.from < period.until }
  claim every period in periods { period.until <= day }

  // A period's last day is covered, so it comes before the CANCEL.
  prove every period in periods { policy.covers(period.until - 1) }
}

pub proof fn cover_ignores_withdrawn_voids(
  first: Policy,
  second: Policy,
  earlier: [Change],
  voids: [Change],
  cancel: Change,
) {
  spec at_once = earlier + [cancel]
  spec by_hand = earlier + voids + [cancel]

  require is_policy_of(first, at_once) and is_policy_of(second, by_hand)
  require cancel.action is :cancel(date)
    and not is_voided(earlier, cancel.number)
    and every void in voids { voids_later_renewal(void, earlier, date) }

  claim has_same_cover(first, second)

  // The VOIDs reach only the RENEWs that the CANCEL withdraws anyway.
  prove every change in at_once {
    is_voided(at_once, change.number) == is_voided(by_hand, change.number)
      or is_withdrawn(change, at_once)
  }

  prove every day: Int { is_canceled(at_once, day) == is_canceled(by_hand, day) }
  has_terms_as_sent(first, at_once)
  has_terms_as_sent(second, by_hand)
  prove every day: Day { first.covers(day) == second.covers(day) } by {
    covers_as_sent(first, at_once, day)
    covers_as_sent(second, by_hand, day)
  }

  prove every field: Text, day: Int {
    value_on(first.amendments, field, day) == value_on(second.amendments, field, day)
  } by {
    has_values_as_sent(first, at_once, field, day)
    has_values_as_sent(second, by_hand, field, day)
    prove every change in at_once {
      decides(change, at_once, field, day) == decides(change, by_hand, field, day)
    }
  }
}
