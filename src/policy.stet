// A policy's changes in effective order, and the cover that they add up to.
import ./change { Amendment, Cancellation, Change, Day, Edit, Edits, Fields, Number, Term }

part proofs/policy

// The first amendment is the one that opened the policy, and gives all of its fields. Each later
// term begins with an amendment that alters none, so that they carry on.
pub type Policy {
  pub readonly amendments: List<Amendment>,
  pub readonly cancellation: Cancellation? = none,

  // The renewals that start after the cancellation. They come back if it's voided.
  pub readonly withdrawn: List<Amendment> = [],
}
  claim not @amendments.is_empty() and @amendments[0].kind is :begins_term(_)
  claim in_effective_order(@amendments)
  claim has_terms_apart(@amendments)
  claim every amendment in @amendments {
    if amendment.kind is :change { is_in_term(@amendments, amendment.effective) }
  }

  claim every i in 1..@amendments.size {
    if @amendments[i].kind is :begins_term(_) { @amendments[i].edits.is_empty() }
  }

  // A cancellation is in the last term, and leaves every other change on a covered day.
  claim if @cancellation is some(cancellation) {
    is_in_term(@amendments, cancellation.effective) and every amendment in @amendments {
      amendment.effective <= cancellation.effective
        and not is_erased_by(amendment, cancellation.effective)
    }
  }

  // The withdrawn terms still fit after those that are in force.
  claim has_terms_apart(@withdrawn)
  claim every later in @withdrawn {
    later.kind is :begins_term(_)
      and later.edits.is_empty()
      and @cancellation is some(cancellation)
      and cancellation.effective < later.effective
      and every amendment in @amendments {
        if amendment.kind is :begins_term(expiry) { expiry <= later.effective }
      }
  }

  // No field is changed in two different ways on one day.
  claim every i in 1..@amendments.size {
    every j in 1..@amendments.size { not disagree(@amendments[i], @amendments[j]) }
  }

// Why a change can't be true together with those that are in force. A Number names one of those.
pub type Contradiction =
  | no_policy
  | already_open(Number)
  | empty_term
  | outside_term
  | canceled(Number)
  | erases(Number)
  | overlaps(Number)
  | same_day(Number, field: Text)
  | nothing_to_remove(field: Text)
  | nothing_to_void(Number)

// A DEL that's in force but has nothing to remove, with the number of its change.
pub data StaleRemoval { number: Number, field: Text }

// The cover as one amendment left it. It has no days if the next takes effect on the same date.
pub data Version { term: Term, from: Day, until: Day, fields: Fields }

spec fn in_effective_order(amendments: [Amendment]) -> Bool {
  every i in 0..amendments.size {
    every j in i..amendments.size { amendments[i].effective <= amendments[j].effective }
  }
}

// Whether each term has a day, and begins after all the amendments and terms that are before it.
spec fn has_terms_apart(amendments: [Amendment]) -> Bool {
  every i in 0..amendments.size {
    if amendments[i].kind is :begins_term(expiry) {
      amendments[i].effective < expiry and every j in 0..i {
        amendments[j].effective < amendments[i].effective
          and if amendments[j].kind is :begins_term(earlier) { earlier <= amendments[i].effective }
      }
    }
  }
}

pub spec fn is_in_term(amendments: [Amendment], day: Int) -> Bool {
  any amendment in amendments {
    amendment.kind is :begins_term(expiry) and amendment.effective <= day < expiry
  }
}

pub spec fn Policy.has_term(self, term: Term) -> Bool {
  any amendment in @amendments { amendment.term() == term }
}

// Whether this is the term that an amendment is in, given its position.
pub spec fn Policy.is_term_at(self, at: Int, term: Term) -> Bool {
  0 <= at < @amendments.size and @has_term(term) and term.has(@amendments[at].effective)
}

pub spec fn Policy.covers(self, day: Int) -> Bool {
  is_in_term(@amendments, day)
    and if @cancellation is some(cancellation) { day < cancellation.effective }
}

// A term may be canceled on its first day, or withdrawn, but any other change needs a day of cover.
fn is_erased_by(amendment: Amendment, canceled: Day) -> Bool {
  amendment.kind is :change and canceled <= amendment.effective
}

fn beginning(term: Term, take edits: Edits) -> Amendment {
  Amendment { number: term.number, effective: term.start, edits, kind: :begins_term(term.expiry) }
}

fn renewal(term: Term) -> Amendment { beginning(term, Edits()) }

fn overlaps(amendment: Amendment, term: Term) -> Bool {
  amendment.kind is :begins_term(expiry)
    and amendment.effective < term.expiry
    and term.start < expiry
}

spec fn Policy.refuses(self, term: Term) -> Bool {
  term.expiry <= term.start
    or term.start < @start()
    or (@cancellation is some(cancellation) and cancellation.effective <= term.start)
    or @amendments.any(other => overlaps(other, term))
}

// Whether a change other than the one that begins the term is in force in it.
spec fn Policy.has_change_in(self, term: Term) -> Bool {
  (@cancellation is some(cancellation) and term.has(cancellation.effective))
    or @amendments.any(other => other.kind is :change and term.has(other.effective))
}

spec fn Policy.can_void(self, number: Int) -> Bool {
  if @cancellation?.number == number { return true }
  voided = @amendments[1..].first_where(amendment => amendment.number == number) else return false
  if voided.term() is some(term) { not @has_change_in(term) } else { true }
}

pub spec fn edited(edit_made: Edit) -> Text? {
  match edit_made {
    :set(value) => value
    :remove => none
  }
}

// A field has the value that it was last given, on or before the day.
pub spec fn value_on(amendments: [Amendment], field: Text, day: Int) -> Text? {
  last = amendments.last() else return none
  if last.effective <= day and last.edits.get(field) is some(made) { return edited(made) }
  value_on(amendments[..amendments.size - 1], field, day)
}

// Whether an amendment alters the field after one date, and on or before another.
pub spec fn is_altered_between(amendments: [Amendment], field: Text, after: Int, day: Int) -> Bool {
  any later in amendments { after < later.effective <= day and later.edits.has(field) }
}

pub spec fn is_given(amendments: [Amendment], field: Text, value: Text, before: Int) -> Bool {
  any amendment in amendments {
    amendment.effective < before and amendment.edits.get(field) == Edit.set(value)
  }
}

pub spec fn has_same_cover(first: Policy, second: Policy) -> Bool {
  (every term: Term { first.has_term(term) == second.has_term(term) })
    and (every day: Day { first.covers(day) == second.covers(day) })
    and every field: Text, day: Int {
      value_on(first.amendments, field, day) == value_on(second.amendments, field, day)
    }
}

// Whether two terms have the same dates, and their policies give the same cover on those days.
pub spec fn is_same_term(first: Policy, one: Term, second: Policy, other: Term) -> Bool {
  one.start == other.start and one.expiry == other.expiry and every day: Day {
    if one.has(day) {
      first.covers(day) == second.covers(day) and every field: Text {
        value_on(first.amendments, field, day) == value_on(second.amendments, field, day)
      }
    }
  }
}

spec fn disagree(first: Amendment, second: Amendment) -> Bool {
  first.effective == second.effective
    and any field, made in first.edits { second.edits.get(field) is some(other) and other != made }
}

spec fn removes_missing_field(amendments: [Amendment], day: Day, edits: Edits) -> Bool {
  any field, made in edits { made is :remove and value_on(amendments, field, day) is none }
}

fn has_field(amendments: [Amendment], field: Text, day: Day) -> Bool {
  claim result == (value_on(amendments, field, day) is not none)

  for amendment in reverse amendments {
    if amendment.effective <= day and amendment.edits.get(field) is some(made) {
      return made is :set(_)
    }
  }

  false
}

fn check_removals(amendments: [Amendment], day: Day, edits: Edits) {
  claim fails == removes_missing_field(amendments, day, edits)

  for field, made in edits {
    if made is :remove and not has_field(amendments, field, day) {
      fail Contradiction.nothing_to_remove(field)
    }
  }
}

fn check_agreement(amendment: Amendment, rival: Amendment) {
  claim fails == disagree(amendment, rival)

  if amendment.effective != rival.effective { return }
  for field, made in amendment.edits {
    if rival.edits.get(field) is some(other) and other != made {
      fail Contradiction.same_day(rival.number, field)
    }
  }
}

pub fn Policy.open(term: Term, edits: Edits) -> Policy {
  claim fails == (term.expiry <= term.start or removes_missing_field([], term.start, edits))

  if term.expiry <= term.start { fail Contradiction.empty_term }
  check_removals([], term.start, edits)
  Policy { amendments: [beginning(term, edits)] }
}

pub fn Policy.start(self) -> Day { @amendments[0].effective }

pub fn Policy.first_term(self) -> Term { @amendments[0].term() else panic("a NEW has a term") }

// Returns none for a day that's in a lapse, or before or after every term.
pub fn Policy.term_on(self, day: Day) -> Term? {
  claim if result is some(term) {
    @has_term(term) and term.has(day)
  } else {
    not is_in_term(@amendments, day)
  }

  for amendment in @amendments {
    if amendment.term() is some(term) and term.has(day) { return term }
  }

  none
}

// Returns the first day after those that an amendment decides, given its position and its term.
pub fn Policy.until(self, at: Size, term: Term) -> Day {
  next = @amendments.get(at + 1)?.effective else @cancellation?.effective else term.expiry
  min(next, term.expiry)
}

fn Policy.check_date(self, day: Day) {
  if @term_on(day) is none { fail Contradiction.outside_term }
  @check_not_canceled(day)
}

fn Policy.check_not_canceled(self, day: Day) {
  if @cancellation is some(cancellation) and cancellation.effective <= day {
    fail Contradiction.canceled(cancellation.number)
  }
}

// Puts a CHANGE in its place, which is after any others of the same date.
pub fn Policy.amend(edit self, amendment: Amendment) {
  require amendment.kind is :change
  claim fails
    == (not (old self).covers(amendment.effective)
      or (old @amendments)[1..].any(rival => disagree(amendment, rival))
      or removes_missing_field(old @amendments, amendment.effective, amendment.edits))
  claim every term: Term { @has_term(term) == (old self).has_term(term) }
  claim every day: Day { @covers(day) == (old self).covers(day) }
  claim if fails { identical(self, old self) }

  // It takes effect on its date.
  claim if succeeds {
    every field, made in amendment.edits {
      value_on(@amendments, field, amendment.effective) == edited(made)
    }
  }

  // Each of its values lasts until the next change to that field, and leaves that change's alone.
  claim if succeeds {
    every field: Text, day: Int {
      if amendment.effective <= day and amendment.edits.get(field) is some(made) {
        value_on(@amendments, field, day)
          == if is_altered_between(old @amendments, field, amendment.effective, day) {
            value_on(old @amendments, field, day)
          } else {
            edited(made)
          }
      }
    }
  }

  // It erases nothing: other fields, and earlier days, keep the values that they had.
  claim every field: Text, day: Int {
    if not amendment.edits.has(field) or day < amendment.effective {
      value_on(@amendments, field, day) == value_on(old @amendments, field, day)
    }
  }

  @check_date(amendment.effective)
  for rival in @amendments[1..] { check_agreement(amendment, rival) }
  check_removals(@amendments, amendment.effective, amendment.edits)

  at = @amendments.partition_point(other => other.effective <= amendment.effective)
  spec before = @amendments
  @amendments.insert(at, amendment)

  prove identical(@amendments[..], before[..at] + [amendment] + before[at..])
  prove every field: Text, day: Int {
    if not amendment.edits.has(field) or day < amendment.effective {
      value_on(@amendments, field, day) == value_on(before, field, day)
    }
  } by {
    ignores_other_edits(before, amendment, at, field, day)
  }

  prove every field, made in amendment.edits {
    value_on(@amendments, field, amendment.effective) == edited(made)
  } by {
    ignores_later_days(@amendments, at + 1, field, amendment.effective)
  }

  prove every field: Text, day: Int {
    if amendment.effective <= day and amendment.edits.get(field) is some(made) {
      value_on(@amendments, field, day)
        == if is_altered_between(before, field, amendment.effective, day) {
          value_on(before, field, day)
        } else {
          edited(made)
        }
    }
  } by {
    lasts_until_next_edit(before, amendment, at, field, day)
  }
}

// Whether the policy lacks the field on the day, and the next amendment to it is this removal.
pub spec fn Policy.is_stale_after(self, day: Int, field: Text, number: Int) -> Bool {
  value_on(@amendments, field, day) is none and any next in @amendments {
    next.number == number
      and day < next.effective
      and next.edits.get(field) == Edit.remove
      and not is_altered_between(@amendments, field, day, next.effective - 1)
  }
}

// Finds the first of these edits whose value would be ended by a DEL that now removes nothing.
// This isn't a Contradiction, since a ledger may have such a change from an earlier version.
pub fn Policy.stale_removal(self, day: Day, edits: Edits) -> StaleRemoval? {
  proved require @start() <= day
  claim if result is some(stale) {
    edits.get(stale.field) is some(:set(_)) and @is_stale_after(day, stale.field, stale.number)
  } else {
    every field: Text, number: Int {
      if edits.get(field) is some(:set(_)) { not @is_stale_after(day, field, number) }
    }
  }

  later = @amendments[@amendments.partition_point(other => other.effective <= day)..]
  for field, made in edits {
    if made is :remove { continue }
    next = later.first_where(amendment => amendment.edits.has(field)) else continue
    if next.edits[field] is :remove and not has_field(@amendments, field, day) {
      return StaleRemoval { number: next.number, field }
    }
  }

  none
}

// Adds a term, which the fields are carried into.
pub fn Policy.renew(edit self, term: Term) {
  claim fails == (old self).refuses(term)
  claim if fails { identical(self, old self) }

  // It adds just this term, and alters no value on any day.
  claim if succeeds {
    every other: Term {
      @has_term(other) == (other == term or (old self).has_term(other))
    }
  }

  claim every field: Text, day: Int {
    value_on(@amendments, field, day) == value_on(old @amendments, field, day)
  }

  if term.expiry <= term.start { fail Contradiction.empty_term }
  if term.start < @start() { fail Contradiction.outside_term }
  @check_not_canceled(term.start)
  if @amendments.first_where(other => overlaps(other, term)) is some(other) {
    fail Contradiction.overlaps(other.number)
  }

  at = @amendments.partition_point(other => other.effective < term.start)
  spec before = @amendments
  @amendments.insert(at, renewal(term))

  prove every field: Text, day: Int {
    value_on(@amendments, field, day) == value_on(before, field, day)
  } by {
    ignores_other_edits(before, renewal(term), at, field, day)
  }
}

// Ends the cover, and withdraws the terms that start after that date.
pub fn Policy.cancel(edit self, cancellation: Cancellation) {
  claim fails
    == (old @cancellation is not none
      or not (old self).covers(cancellation.effective)
      or (old @amendments).any(amendment => is_erased_by(amendment, cancellation.effective)))
  claim if fails { identical(self, old self) } else { @cancellation == cancellation }
  claim if succeeds { identical(@amendments + @withdrawn, old @amendments) }

  // It alters no value on any day.
  claim every field: Text, day: Int {
    value_on(@amendments, field, day) == value_on(old @amendments, field, day)
  }

  @check_date(cancellation.effective)
  if @cancellation is some(later) { fail Contradiction.erases(later.number) }
  if @amendments.first_where(amendment => is_erased_by(amendment, cancellation.effective))
      is some(later) {
    fail Contradiction.erases(later.number)
  }

  at = @amendments.partition_point(other => other.effective <= cancellation.effective)
  @withdrawn = @amendments.split_off(at)
  @cancellation = cancellation

  prove every field: Text, day: Int {
    value_on(@amendments + @withdrawn, field, day) == value_on(@amendments, field, day)
  } by {
    ignores_renewals(@amendments, @withdrawn, field, day)
  }
}

fn Policy.check_unchanged(self, term: Term) {
  claim fails == @has_change_in(term)

  if @cancellation is some(cancellation) and term.has(cancellation.effective) {
    fail Contradiction.erases(cancellation.number)
  }

  if @amendments.first_where(other => other.kind is :change and term.has(other.effective))
      is some(other) {
    fail Contradiction.erases(other.number)
  }
}

pub fn Policy.void(edit self, number: Number) {
  claim succeeds == (old self).can_void(number)
  claim if fails { identical(self, old self) }

  // Only the fields that the voided change altered can have other values now.
  claim every field: Text, day: Int {
    if not (old @amendments).any(voided => voided.number == number and voided.edits.has(field)) {
      value_on(@amendments, field, day) == value_on(old @amendments, field, day)
    }
  }

  if @cancellation?.number == number {
    prove every field: Text, day: Int {
      value_on(@amendments + @withdrawn, field, day) == value_on(@amendments, field, day)
    } by {
      ignores_renewals(@amendments, @withdrawn, field, day)
    }

    @cancellation = none
    @amendments.append(replace(edit @withdrawn, []))
    return
  }

  after_opening = @amendments[1..].find_where(amendment => amendment.number == number)
    else fail Contradiction.nothing_to_void(number)
  at = after_opening + 1
  if @amendments[at].term() is some(term) { @check_unchanged(term) }
  spec before = @amendments
  _ = @amendments.remove(at)

  prove every field: Text, day: Int {
    if not before[at].edits.has(field) {
      value_on(@amendments, field, day) == value_on(before, field, day)
    }
  } by {
    ignores_other_edits(@amendments, before[at], at, field, day)
  }
}

spec fn keeps_cancellation(before: Policy, after: Policy) -> Bool {
  after.cancellation == before.cancellation and identical(after.withdrawn, before.withdrawn)
}

spec fn is_added(amendment: Amendment, before: Policy, after: Policy) -> Bool {
  had = before.amendments[..]
  keeps_cancellation(before, after) and any at in 1..=had.size {
    identical(after.amendments[..], had[..at] + [amendment] + had[at..])
  }
}

// Whether `after` is `current` with this change made, and nothing else altered.
pub spec fn is_result_of(after: Policy, current: Policy?, change: Change) -> Bool {
  number = change.number
  before = current
    else return change.action is :open(effective, expiry, edits)
      and identical(after.amendments[..], [
        Amendment { number, effective, edits, kind: :begins_term(expiry) },
      ])
      and after.cancellation is none

  had = before.amendments[..]
  match change.action {
    :open(_, _, _) => false
    :renew(start, expiry) => is_added(renewal(Term { number, start, expiry }), before, after)
    :amend(effective, edits) =>
      is_added(Amendment { number, effective, edits, kind: :change }, before, after)
    :cancel(effective) => identical(after.amendments[..] + after.withdrawn[..], had)
      and before.cancellation is none
      and after.cancellation == Cancellation { number, effective }
    :void(voided) => if before.cancellation?.number == voided {
      identical(after.amendments[..], had + before.withdrawn[..]) and after.cancellation is none
    } else {
      keeps_cancellation(before, after) and any at in 1..had.size {
        had[at].number == voided and identical(after.amendments[..], had.without(at))
      }
    }
  }
}

// Whether a change can't be true together with those in force.
pub spec fn conflicts_with(current: Policy?, change: Change) -> Bool {
  number = change.number
  policy = current else {
    :open(effective, expiry, edits) = change.action else return true
    return expiry <= effective or removes_missing_field([], effective, edits)
  }

  others = policy.amendments[1..]
  match change.action {
    :open(_, _, _) => true
    :renew(start, expiry) => policy.refuses(Term { number, start, expiry })
    :amend(effective, edits) => not policy.covers(effective)
      or others.any(rival => disagree(Amendment { number, effective, edits, kind: :change }, rival))
      or removes_missing_field(policy.amendments, effective, edits)
    :cancel(effective) => not policy.covers(effective)
      or policy.cancellation is not none
      or others.any(later => is_erased_by(later, effective))
    :void(voided) => not policy.can_void(voided)
  }
}

// Returns the policy as it is with one more change. `current` is none until a change opens it.
pub fn changed(take current: Policy?, change: Change) -> Policy {
  claim fails == conflicts_with(old current, change)
  claim if succeeds { is_result_of(result, old current, change) }

  number = change.number
  var policy = current else {
    :open(start, expiry, edits) = change.action else fail Contradiction.no_policy
    return Policy.open(Term { number, start, expiry }, edits)
  }

  match change.action {
    :open(_, _, _) => fail Contradiction.already_open(policy.amendments[0].number)
    :renew(start, expiry) => policy.renew(Term { number, start, expiry })
    :amend(effective, edits) => policy.amend(Amendment { number, effective, edits, kind: :change })
    :cancel(effective) => policy.cancel(Cancellation { number, effective })
    :void(voided) => policy.void(voided)
  }

  policy
}

fn apply(edit fields: Fields, edits: Edits) {
  claim every field: Text {
    fields.get(field)
      == if edits.get(field) is some(made) { edited(made) } else { (old fields).get(field) }
  }

  for field, made in edits {
    match made {
      :set(value) => fields[field] = value
      :remove => _ = fields.swap_remove(field)
    }
  }
}

// Whether these are the fields as an amendment left them, given its position.
pub spec fn Policy.is_left_by(self, at: Int, fields: Fields) -> Bool {
  0 <= at < @amendments.size and every field: Text {
    fields.get(field) == value_on(@amendments[..at + 1], field, @amendments[at].effective)
  }
}

// Replays the amendments, and returns a version for each.
pub fn Policy.versions(self) -> List<Version> {
  claim result.last() is some(last)
    and last.from <= last.until
    and last.until == (@cancellation?.effective else last.term.expiry)
  claim result.size == @amendments.size
  claim every at, version in result {
    version.from == @amendments[at].effective
      and @is_term_at(at, version.term)
      and version.until == @until(at, version.term)
      and @is_left_by(at, version.fields)
  }

  // Every covered day is in exactly one version, and no other day is in any.
  claim every day: Day {
    result.count(version => version.from <= day < version.until) == if @covers(day) { 1 } else { 0 }
  }

  claim every version in result {
    every field: Text, day: Int {
      if version.from <= day < version.until {
        version.fields.get(field) == value_on(@amendments, field, day)
      }
    }
  }

  claim every version in result {
    every field, value in version.fields {
      is_given(@amendments, field, value, version.term.expiry)
    }
  }

  var versions = List<Version>(), fields = Fields(), term = @first_term()
  for at, amendment in @amendments {
    invariant versions.size == at and @is_term_at(max(at - 1, 0), term)
    invariant every i, version in versions {
      version.from == @amendments[i].effective
        and @is_term_at(i, version.term)
        and version.until == @until(i, version.term)
        and @is_left_by(i, version.fields)
    }

    invariant every version in versions { version.from <= version.until }
    invariant if at == @amendments.size {
      versions[at - 1].until == (@cancellation?.effective else versions[at - 1].term.expiry)
    }

    invariant every field, value in fields { is_given(@amendments, field, value, term.expiry) }
    invariant every version in versions {
      every field, value in version.fields {
        is_given(@amendments, field, value, version.term.expiry)
      }
    }

    invariant every day: Day {
      versions.count(version => version.from <= day < version.until)
        == if @covers(day) and (at == @amendments.size or day < @amendments[at].effective) {
          1
        } else {
          0
        }
    }

    invariant every field: Text, day: Int {
      if at == 0 or @amendments[at - 1].effective <= day {
        fields.get(field) == value_on(@amendments[..at], field, day)
      }
    }

    apply(edit fields, amendment.edits)
    proof leads_to_next(self, max(at - 1, 0), term)
    if amendment.term() is some(next) { term = next }
    prove @is_term_at(at, term)
    proof leads_to_next(self, at, term)
    proof covers_until(self, at, term)
    until = @until(at, term)
    prove every field: Text, day: Int {
      if amendment.effective <= day < until {
        fields.get(field) == value_on(@amendments, field, day)
      }
    } by {
      ignores_later_days(@amendments, at + 1, field, day)
    }

    versions.push(Version { term, from: amendment.effective, until, fields })
  }

  versions
}
