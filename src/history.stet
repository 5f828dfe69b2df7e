// What a policy's accepted changes mean, for claims. None of this runs. It's stated of the changes
// as they were sent, and never asks in which order they arrived.
import ./change { Amendment, Cancellation, Change, Day, Edit, Edits, Fields, Term }
import ./money
import ./policy {
  Policy, StaleRemoval, conflicts_with, edited, has_same_cover, is_altered_between, is_given,
  is_result_of, value_on,
}
import ./pricing { Period, cannot_price, has_each_day_once, has_unpriced_term, shows_cover }
import ./rates { RateTable, Rates, Unpriced }

part proofs/history

pub spec fn has_number(accepted: [Change], number: Int) -> Bool {
  any change in accepted { change.number == number }
}

pub spec fn is_voided(accepted: [Change], number: Int) -> Bool {
  any change in accepted { change.action is :void(voided) and voided == number }
}

// Whether a change is a RENEW that starts after the date of a CANCEL that hasn't been voided.
spec fn is_withdrawn(change: Change, accepted: [Change]) -> Bool {
  change.action is :renew(start, _) and is_canceled(accepted, start - 1)
}

spec fn is_in_force(change: Change, accepted: [Change]) -> Bool {
  not is_voided(accepted, change.number) and not is_withdrawn(change, accepted)
}

// Whether an accepted change is dated by the day, and hasn't been voided.
spec fn applies_on(change: Change, accepted: [Change], day: Int) -> Bool {
  date_of(change) is some(date) and date <= day and not is_voided(accepted, change.number)
}

spec fn date_of(change: Change) -> Int? {
  match change.action {
    :open(effective, _, _) | :renew(effective, _) | :amend(effective, _) | :cancel(effective) =>
      effective
    :void(_) => none
  }
}

spec fn edit_of(change: Change, field: Text) -> Edit? {
  match change.action {
    :open(_, _, edits) | :amend(_, edits) => edits.get(field)
    :renew(_, _) | :cancel(_) | :void(_) => none
  }
}

spec fn term_of(change: Change) -> Term? {
  match change.action {
    :open(start, expiry, _) | :renew(start, expiry) => Term { number: change.number, start, expiry }
    :amend(_, _) | :cancel(_) | :void(_) => none
  }
}

pub spec fn has_term(accepted: [Change], term: Term) -> Bool {
  any change in accepted { term_of(change) == term and is_in_force(change, accepted) }
}

// A day is covered if it's in a term that's in force, and no CANCEL applies by then.
pub spec fn is_covered(accepted: [Change], day: Int) -> Bool {
  (any change in accepted {
    term_of(change) is some(term)
      and term.start <= day < term.expiry
      and not is_voided(accepted, change.number)
  }) and not is_canceled(accepted, day)
}

pub spec fn is_canceled(accepted: [Change], day: Int) -> Bool {
  any change in accepted {
    change.action is :cancel(_) and applies_on(change, accepted, day)
  }
}

// Whether a change is the VOID of an accepted RENEW that starts after the day.
pub spec fn voids_later_renewal(change: Change, accepted: [Change], day: Int) -> Bool {
  change.action is :void(voided) and any later in accepted {
    later.number == voided and later.action is :renew(start, _) and day < start
  }
}

// Any CHANGE overrides the NEW, and one with a later date overrides another.
spec fn overrides(later: Change, earlier: Change) -> Bool {
  later.action is :amend(effective, _)
    and (earlier.action is :open(_, _, _)
      or (earlier.action is :amend(from, _) and from < effective))
}

// Whether a change has the last word on a field, on some day.
spec fn decides(change: Change, accepted: [Change], field: Text, day: Int) -> Bool {
  edit_of(change, field) is not none
    and applies_on(change, accepted, day)
    and not any later in accepted {
      edit_of(later, field) is not none
        and applies_on(later, accepted, day)
        and overrides(later, change)
    }
}

pub spec fn has_value(accepted: [Change], field: Text, day: Int, value: Text) -> Bool {
  any change in accepted {
    edit_of(change, field) == Edit.set(value) and decides(change, accepted, field, day)
  }
}

spec fn has_field(accepted: [Change], field: Text, day: Int) -> Bool {
  any change in accepted {
    edit_of(change, field) is some(:set(_)) and decides(change, accepted, field, day)
  }
}

// Whether an accepted change is a RENEW, a CHANGE or a CANCEL that's in force.
spec fn is_voidable(change: Change, accepted: [Change]) -> Bool {
  change.action is :renew(_, _) | :amend(_, _) | :cancel(_) and is_in_force(change, accepted)
}

spec fn clashes(edits: Edits, day: Int, accepted: [Change]) -> Bool {
  any rival in accepted {
    is_voidable(rival, accepted)
      and date_of(rival) == day
      and any field, made in edits { edit_of(rival, field) is some(other) and other != made }
  }
}

spec fn removes_nothing(edits: Edits, day: Int, accepted: [Change]) -> Bool {
  any field, made in edits { made is :remove and not has_field(accepted, field, day) }
}

// Whether a term that's in force has any of the days from `start` until `expiry`.
spec fn is_taken(accepted: [Change], start: Int, expiry: Int) -> Bool {
  any change in accepted {
    term_of(change) is some(term)
      and max(start, term.start) < min(expiry, term.expiry)
      and is_in_force(change, accepted)
  }
}

// Whether a CHANGE or a CANCEL that hasn't been voided is dated in the term.
spec fn is_changed(accepted: [Change], term: Term) -> Bool {
  any change in accepted {
    change.action is :amend(day, _) | :cancel(day)
      and term.start <= day < term.expiry
      and not is_voided(accepted, change.number)
  }
}

// Whether a new change can't be true together with the accepted ones.
pub spec fn contradicts(change: Change, accepted: [Change]) -> Bool {
  opaque
  match change.action {
    :open(start, expiry, edits) =>
      not accepted.is_empty() or expiry <= start or removes_nothing(edits, start, accepted)
    :renew(start, expiry) => expiry <= start
      or not (any first in accepted { first.action is :open(opened, _, _) and opened <= start })
      or is_canceled(accepted, start)
      or is_taken(accepted, start, expiry)
    :amend(day, edits) => not is_covered(accepted, day)
      or clashes(edits, day, accepted)
      or removes_nothing(edits, day, accepted)
    :cancel(day) => not is_covered(accepted, day) or any later in accepted {
      later.action is :amend(date, _) | :cancel(date)
        and day <= date
        and is_in_force(later, accepted)
    }
    :void(voided) => not any other in accepted {
      other.number == voided
        and is_voidable(other, accepted)
        and if term_of(other) is some(term) { not is_changed(accepted, term) }
    }
  }
}

// Whether a change removes the field on a date, and hasn't been voided.
spec fn removes_on(change: Change, accepted: [Change], field: Text, date: Int) -> Bool {
  edit_of(change, field) == Edit.remove
    and date_of(change) == date
    and not is_voided(accepted, change.number)
}

// Whether a new CHANGE sets a field that the policy lacks on its date, and the next change in force
// to that field is the one with this number, which removes it.
pub spec fn meets_stale_removal(
  change: Change,
  accepted: [Change],
  field: Text,
  number: Int,
) -> Bool {
  opaque
  change.action is :amend(day, edits)
    and edits.get(field) is some(:set(_))
    and not has_field(accepted, field, day)
    and any next in accepted {
      next.number == number
        and date_of(next) is some(date)
        and day < date
        and removes_on(next, accepted, field, date)
        and not any other in accepted {
          edit_of(other, field) is not none
            and applies_on(other, accepted, date - 1)
            and not applies_on(other, accepted, day)
        }
    }
}

// Whether one of a new CHANGE's values would last until a DEL that has been removing nothing.
pub spec fn is_cut_short(change: Change, accepted: [Change]) -> Bool {
  opaque
  change.action is :amend(_, _) and any field: Text, last_day: Int {
    edit_of(change, field) is some(:set(_))
      and decides(change, accepted, field, last_day)
      and not has_field(accepted, field, last_day)
      and any removal in accepted { removes_on(removal, accepted, field, last_day + 1) }
  }
}

// Whether a change gives the field a misspelled value, going by the rows for its own term.
pub spec fn misspells(
  change: Change,
  accepted: [Change],
  rate_table: RateTable,
  field: Text,
) -> Bool {
  opaque
  edit_of(change, field) is some(:set(value)) and date_of(change) is some(day) and any term: Term {
    has_term(accepted, term)
      and term.has(day)
      and rate_table.as_of(term.start).is_misspelled(field, value)
  }
}

// Whether a change that hasn't been voided gives the field this value, before the term expires.
spec fn is_in_use(accepted: [Change], term: Term, field: Text, value: Text) -> Bool {
  any change in accepted {
    edit_of(change, field) == Edit.set(value) and applies_on(change, accepted, term.expiry - 1)
  }
}

// Whether the table, as of some term's start, really has no row for a value in use, or prices some
// of them over the limit.
pub spec fn is_unpriced(accepted: [Change], rate_table: RateTable, reason: Unpriced) -> Bool {
  opaque
  any term: Term {
    has_term(accepted, term)
      and is_unpriced_by(accepted, term, rate_table.as_of(term.start), reason)
  }
}

spec fn is_unpriced_by(accepted: [Change], term: Term, rates: Rates, reason: Unpriced) -> Bool {
  match reason {
    :no_rate(field, value) =>
      is_in_use(accepted, term, field, value) and not rates.has_rate(field, value)
    :too_large => any fields: Fields {
      rates.cost(fields) > money.max_annual
        and every field, value in fields { is_in_use(accepted, term, field, value) }
    }
  }
}

spec fn opens(change: Change, policy: Policy) -> Bool {
  change.action is :open(effective, expiry, edits) and identical(policy.amendments[0], Amendment {
    number: change.number,
    effective,
    edits,
    kind: :begins_term(expiry),
  })
}

spec fn amends(change: Change, amendment: Amendment) -> Bool {
  number = change.number
  match change.action {
    :renew(effective, expiry) => identical(amendment, Amendment {
      number,
      effective,
      edits: Edits(),
      kind: :begins_term(expiry),
    })
    :amend(effective, edits) =>
      identical(amendment, Amendment { number, effective, edits, kind: :change })
    :open(_, _, _) | :cancel(_) | :void(_) => false
  }
}

spec fn cancels(change: Change, cancellation: Cancellation?) -> Bool {
  change.action is :cancel(effective)
    and cancellation == Cancellation { number: change.number, effective }
}

// Whether an accepted change has its effect on the policy.
spec fn is_applied(change: Change, policy: Policy, accepted: [Change]) -> Bool {
  match change.action {
    :open(_, _, _) => opens(change, policy) and not is_voided(accepted, change.number)
    :renew(_, _) | :amend(_, _) => is_voided(accepted, change.number)
      or (any i in 1..policy.amendments.size { amends(change, policy.amendments[i]) })
      or any later in policy.withdrawn { amends(change, later) }
    :cancel(_) => is_voided(accepted, change.number) or cancels(change, policy.cancellation)
    :void(voided) => has_number(accepted, voided)
  }
}

// Whether each part of the policy comes from an accepted change that hasn't been voided.
spec fn has_nothing_else(policy: Policy, accepted: [Change]) -> Bool {
  (any change in accepted { opens(change, policy) })
    and (every i in 1..policy.amendments.size {
      not is_voided(accepted, policy.amendments[i].number)
        and any change in accepted { amends(change, policy.amendments[i]) }
    })
    and (every later in policy.withdrawn {
      not is_voided(accepted, later.number) and any change in accepted { amends(change, later) }
    })
    and if policy.cancellation is some(cancellation) {
      not is_voided(accepted, cancellation.number)
        and any change in accepted { cancels(change, cancellation) }
    }
}

spec fn has_no_number_twice(accepted: [Change]) -> Bool {
  every i in 0..accepted.size {
    every j in 0..i { accepted[i].number != accepted[j].number }
  }
}

spec fn has_no_amendment_twice(amendments: [Amendment]) -> Bool {
  every i in 0..amendments.size {
    every j in 0..i { amendments[i].number != amendments[j].number }
  }
}

// Whether the policy is made of just the accepted changes that haven't been voided, each once.
pub spec fn is_policy_of(current: Policy?, accepted: [Change]) -> Bool {
  opaque
  policy = current else return accepted.is_empty()
  (every change in accepted { is_applied(change, policy, accepted) })
    and has_nothing_else(policy, accepted)
    and has_no_number_twice(accepted)
    and has_no_amendment_twice(policy.amendments)
}

// Whether the periods have each covered day once, and on it just the values that the changes give.
pub spec fn is_cover_of(periods: [Period], accepted: [Change]) -> Bool {
  opaque
  (every day: Day {
    periods.count(period => period.from <= day < period.until)
      == if is_covered(accepted, day) { 1 } else { 0 }
  })
    and every period in periods {
      every field: Text, day: Int, value: Text {
        if period.from <= day < period.until {
          (period.fields.get(field) == value) == has_value(accepted, field, day, value)
        }
      }
    }
}
