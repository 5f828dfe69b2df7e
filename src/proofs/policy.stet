// Lemmas about `value_on`, and about which term each amendment is in.
part of policy

proof fn ignores_other_edits(
  amendments: [Amendment],
  extra: Amendment,
  at: Int,
  field: Text,
  day: Int,
) {
  require 0 <= at <= amendments.size
  require not extra.edits.has(field) or day < extra.effective
  claim value_on(amendments[..at] + [extra] + amendments[at..], field, day)
    == value_on(amendments, field, day)

  if at < amendments.size {
    spec rest = amendments[..amendments.size - 1]
    ignores_other_edits(rest, extra, at, field, day)
  }
}

proof fn ignores_later_days(amendments: [Amendment], count: Int, field: Text, day: Int) {
  require 0 <= count <= amendments.size
  require every i in count..amendments.size { day < amendments[i].effective }
  claim value_on(amendments, field, day) == value_on(amendments[..count], field, day)

  if count < amendments.size {
    ignores_later_days(amendments[..amendments.size - 1], count, field, day)
  }
}

proof fn ignores_renewals(amendments: [Amendment], renewals: [Amendment], field: Text, day: Int) {
  require every later in renewals { later.edits.is_empty() }
  claim value_on(amendments + renewals, field, day) == value_on(amendments, field, day)

  if not renewals.is_empty() {
    ignores_renewals(amendments, renewals[..renewals.size - 1], field, day)
  }
}

proof fn lasts_until_next_edit(
  amendments: [Amendment],
  extra: Amendment,
  at: Int,
  field: Text,
  day: Int,
) {
  require 0 <= at <= amendments.size
  require extra.edits.has(field) and extra.effective <= day
  claim value_on(amendments[..at] + [extra] + amendments[at..], field, day)
    == if (any i in at..amendments.size {
      amendments[i].effective <= day and amendments[i].edits.has(field)
    }) {
      value_on(amendments, field, day)
    } else {
      edited(extra.edits[field])
    }

  if at < amendments.size {
    spec rest = amendments[..amendments.size - 1]
    lasts_until_next_edit(rest, extra, at, field, day)
  }
}

pub proof fn terms_share_no_day(policy: Policy, term: Term) {
  require policy.has_term(term)
  claim term.start < term.expiry
  claim every other: Term {
    if policy.has_term(other) {
      other == term or other.expiry <= term.start or term.expiry <= other.start
    }
  }
}

// An amendment's days end where the next change to its term begins, or else at the term's expiry.
pub proof fn leads_to_next(policy: Policy, at: Size, term: Term) {
  require policy.is_term_at(at, term)

  spec until = policy.until(at, term)
  claim policy.amendments[at].effective <= until <= term.expiry
  claim if policy.amendments.get(at + 1) is some(next) {
    if next.term() is some(renewed) {
      until == term.expiry and until <= renewed.start and policy.is_term_at(at + 1, renewed)
    } else {
      until == next.effective and policy.is_term_at(at + 1, term)
    }
  } else if policy.cancellation is some(cancellation) {
    until == cancellation.effective and term.has(until)
  } else {
    until == term.expiry
  }
}

proof fn covers_until(policy: Policy, at: Size, term: Term) {
  require policy.is_term_at(at, term)
  claim every day: Day {
    if policy.amendments[at].effective <= day
        and (at + 1 == policy.amendments.size or day < policy.amendments[at + 1].effective) {
      policy.covers(day) == (day < policy.until(at, term))
    }
  }
}

pub proof fn has_same_days(first: Policy, second: Policy, day: Day) {
  require has_same_cover(first, second) and is_in_term(second.amendments, day)
  claim is_in_term(first.amendments, day)

  prove every amendment in second.amendments {
    if amendment.term() is some(term) { second.has_term(term) and first.has_term(term) }
  }
}
