// One policy's account: the changes that were accepted, and what has been charged for them.
import ./billing { Posting, TermTotal, net, total }
import ./change { Change, Day, Number, Term }
import ./history {
  contradicts, has_number, has_term, is_canceled, is_cover_of, is_cut_short, is_policy_of,
  is_unpriced, is_voided, meets_stale_removal, misspells, voids_later_renewal,
}
import ./policy {
  Contradiction, Policy, StaleRemoval, has_same_cover, is_in_term, is_same_term, value_on,
}
import ./pricing {
  Charge, Period, Quote, charged_in, has_each_day_once, is_priced, is_quote_for, is_rated,
  premium_in, shows_cover,
}
import ./rates { RateTable, Unpriced }

part restore, proofs/account

pub type Account {
  policy: Policy? = none,
  accepted: Map<Number, Change> = Map(),
  standing: List<Charge> = [],  // These are the charges that haven't been reversed.
}
  claim every number, change in @accepted { change.number == number }

  // Every accepted change has taken effect, unless it was voided, and no other has.
  claim is_policy_of(@policy, changes_in(@accepted))

// Why a change is left for a person to look at.
pub type Hold =
  | number_reused
  | contradicts(Contradiction)
  | stale_removal(StaleRemoval)
  | misspelled(field: Text)
  | unpriced(Unpriced)

pub type Outcome = posted(List<Posting>) | repeat | held(Hold)

pub data Entry { change: Change, outcome: Outcome }

// `terms` is empty for a policy that has never been renewed.
pub data Balance {
  periods: List<Period>,
  terms: List<TermTotal>,
  earlier: Int,
  owed: Int,
  premium: Int,
}

// What one run did to a policy. It has a balance if any change was accepted.
pub data Statement { entries: List<Entry>, balance: Balance? }

data Rebilled { postings: List<Posting>, quote: Quote }

spec fn changes_in(accepted: Map<Number, Change>) -> [Change] {
  accepted.entry_list().map(entry => entry.value)
}

// Returns the accepted changes, followed by those that the entries report as posted.
spec fn with_posted(accepted: [Change], entries: [Entry]) -> [Change] {
  accepted + entries.filter(entry => entry.outcome is :posted(_)).map(entry => entry.change)
}

spec fn is_acceptable(change: Change, accepted: [Change]) -> Bool {
  not has_number(accepted, change.number) and not contradicts(change, accepted)
}

// STALE-DEL and SPELLING stop a change from being billed, but not from being read back from an
// older ledger, so they're no part of `is_acceptable`.
spec fn is_cut_short_or_misspelled(
  change: Change,
  accepted: [Change],
  rate_table: RateTable,
) -> Bool {
  is_cut_short(change, accepted)
    or any field: Text { misspells(change, accepted + [change], rate_table, field) }
}

spec fn is_true_reason(
  hold: Hold,
  change: Change,
  accepted: [Change],
  rate_table: RateTable,
) -> Bool {
  match hold {
    :number_reused => has_number(accepted, change.number)
    :contradicts(_) => not has_number(accepted, change.number) and contradicts(change, accepted)
    :stale_removal(stale) => is_acceptable(change, accepted)
      and meets_stale_removal(change, accepted, stale.field, stale.number)
    :misspelled(field) =>
      is_acceptable(change, accepted) and misspells(change, accepted + [change], rate_table, field)
    :unpriced(reason) =>
      is_acceptable(change, accepted) and is_unpriced(accepted + [change], rate_table, reason)
  }
}

// Whether a change got the right outcome, given those that were accepted before it. One that isn't
// a repeat, and gives no true reason for a hold, can only be posted.
spec fn is_right(entry: Entry, accepted: [Change], rate_table: RateTable) -> Bool {
  is_repeat = any earlier in accepted { earlier == entry.change }
  match entry.outcome {
    :repeat => is_repeat
    :held(hold) => not is_repeat and is_true_reason(hold, entry.change, accepted, rate_table)
    :posted(_) => is_acceptable(entry.change, accepted)
      and not is_cut_short_or_misspelled(entry.change, accepted, rate_table)
  }
}

// Whether a change could alter a field's value. A VOID alters those of the change that it voids.
spec fn may_alter(change: Change, field: Text) -> Bool {
  match change.action {
    :open(_, _, edits) | :amend(_, edits) => edits.has(field)
    :renew(_, _) | :cancel(_) => false
    :void(_) => true
  }
}

spec fn Account.value(self, field: Text, day: Int) -> Text? {
  value_on((try @policy).amendments, field, day)
}

spec fn Account.has_term(self, term: Term) -> Bool {
  @policy is some(current) and current.has_term(term)
}

spec fn posted_total(entries: [Entry]) -> Int {
  entries.sum(entry => if entry.outcome is :posted(postings) { net(postings) } else { 0 })
}

spec fn has_each_term_once(shares: [TermTotal], before: [Change], after: [Change]) -> Bool {
  every term: Term {
    shares.count(share => share.term == term)
      == if has_term(before, term) or has_term(after, term) { 1 } else { 0 }
  }
}

// Whether the periods are the policy's cover, and the charges that stand are their premium.
spec fn Account.is_settled(self, periods: [Period], rate_table: RateTable) -> Bool {
  @policy is some(current)
    and has_each_day_once(periods, current)
    and periods.all(period => shows_cover(period, current))
    and periods.all(period => period.from < period.until and period.premium >= 0)
    and total(@standing) == periods.sum(period => period.premium)
    and @standing.all(charge => is_in_term(current.amendments, charge.effective))
    and every term: Term {
      if current.has_term(term) {
        is_rated(term, periods, rate_table)
          and is_priced(term, periods)
          and charged_in(term, @standing) == premium_in(term, periods)
      }
    }
}

// Whether the quote is for the policy as it is, and its charges are the ones that stand.
spec fn Account.is_billed_by(self, quote: Quote, rate_table: RateTable) -> Bool {
  @policy is some(current)
    and is_quote_for(quote, current, rate_table)
    and @standing == quote.charges
}

pub fn Account.new() -> Account { Account {} }

pub fn Account.billed(self) -> Int { @standing.sum(charge => charge.amount) }

pub spec fn Account.charged(self) -> Int { total(@standing) }

pub fn Account.billed_by_term(self) -> Map<Term, Int> {
  claim every term: Term {
    result.get(term) == if @has_term(term) { charged_in(term, @standing) } else { none }
  }

  claim result.values().sum() == total(@standing)

  var billed = Map<Term, Int>()
  if @policy is some(current) {
    for at, amendment in current.amendments {
      invariant every term: Term {
        billed.get(term)
          == if (any i in 0..at { current.amendments[i].term() == term }) { 0 } else { none }
      }

      invariant billed.values().sum() == 0

      if amendment.term() is some(term) { billed[term] = 0 }
    }
  }

  for at, charge in @standing {
    invariant every term: Term {
      billed.get(term) == if @has_term(term) { charged_in(term, @standing[..at]) } else { none }
    }

    invariant billed.values().sum() == total(@standing[..at])

    term = @policy?.term_on(charge.effective) else panic("each charge is dated in a term")
    prove if @policy is some(current) {
      every other: Term {
        if current.has_term(other) and other != term { not other.has(charge.effective) }
      }
    } by {
      if @policy is some(current) { policy.terms_share_no_day(current, term) }
    }

    billed[term] += charge.amount
  }

  billed
}

// Takes what `billed_by_term` gave when the run began.
pub fn Account.term_totals(self, earlier: Map<Term, Int>) -> List<TermTotal> {
  spec accepted = changes_in(@accepted)
  claim if accepted.any(change => change.action is :renew(_, _)) {
    (every term: Term {
      result.count(share => share.term == term)
        == if earlier.has(term) or has_term(accepted, term) { 1 } else { 0 }
    })
      and (every share in result {
        share.earlier == (earlier.get(share.term) else 0)
          and share.premium
            == if has_term(accepted, share.term) { charged_in(share.term, @standing) } else { 0 }
          and share.earlier + share.owed == share.premium
      })
      and result.sum(share => share.earlier) == earlier.values().sum()
      and result.sum(share => share.owed) == total(@standing) - earlier.values().sum()
      and result.sum(share => share.premium) == total(@standing)
  } else {
    result.is_empty()
  }

  proof history.has_terms_as_sent(@policy, accepted)
  if not @accepted.any((_, change) => change.action is :renew(_, _)) { return [] }
  billing.term_totals(earlier, @billed_by_term())
}

fn Account.record(edit self, change: Change, take next: Policy) {
  proved require not @accepted.has(change.number) and policy.is_result_of(next, @policy, change)
  claim identical(changes_in(@accepted), changes_in(old @accepted) + [change])

  spec before = changes_in(@accepted)
  proof history.stays_in_step(@policy, next, before, change)
  @policy = next
  @accepted[change.number] = change
}

// Finds the DEL, if there's one, that would hold the change as STALE-DEL.
fn Account.stale_removal(self, change: Change) -> StaleRemoval? {
  spec accepted = changes_in(@accepted)
  proved require is_acceptable(change, accepted)
  claim if result is some(stale) {
    meets_stale_removal(change, accepted, stale.field, stale.number)
  } else {
    not is_cut_short(change, accepted)
  }

  :amend(day, edits) = change.action else return none
  current = @policy else panic("a CHANGE needs a policy")
  if current.stale_removal(day, edits) is some(stale) {
    proof history.is_stale_as_sent(current, accepted, change, stale)
    return stale
  }

  proof history.is_not_cut_short(current, accepted, change)
  none
}

// Finds the field, if there's one, that would hold the change as SPELLING.
fn Account.misspelled_field(self, change: Change, rate_table: RateTable) -> Text? {
  spec accepted = changes_in(@accepted)
  proved require is_acceptable(change, accepted)
  claim if result is some(field) {
    misspells(change, accepted + [change], rate_table, field)
  } else {
    every field: Text {
      not misspells(change, accepted + [change], rate_table, field)
    }
  }

  :open(day, _, edits) | :amend(day, edits) = change.action else return none

  // Only a NEW finds no policy, and it begins its own term.
  term_start = if @policy is some(current) {
    (current.term_on(day) else panic("it would have been held as TERM")).start
  } else {
    day
  }

  proof history.misspells_as_sent(@policy, accepted, change, rate_table, term_start)
  rate_table.as_of(term_start).misspelled_field(edits)
}

fn Account.accept(edit self, change: Change, rate_table: RateTable) -> Rebilled {
  // A change that's held alters nothing.
  claim if fails { identical(self, old self) }

  // Any other is added to the accepted changes, under a number that none of them has.
  claim if succeeds {
    identical(changes_in(@accepted), changes_in(old @accepted) + [change])
  }

  claim if succeeds { is_acceptable(change, changes_in(old @accepted)) }
  claim if succeeds {
    not is_cut_short_or_misspelled(change, changes_in(old @accepted), rate_table)
  }

  claim if fails hold {
    is_true_reason(hold, change, changes_in(old @accepted), rate_table)
  }

  claim every field: Text, day: Int {
    may_alter(change, field) or @value(field, day) == (old self).value(field, day)
  }

  claim if succeeds {
    total(old @standing) + net(result.postings) == total(@standing)
      and @is_billed_by(result.quote, rate_table)
  }

  // An amendment leaves every other field as it was, on every day, and the same days covered.
  claim if change.action is :amend(_, edits) and old @policy is some(before) {
    @policy is some(after)
      and (every term: Term { after.has_term(term) == before.has_term(term) })
      and (every day: Day { after.covers(day) == before.covers(day) })
      and every field: Text, day: Int {
        edits.has(field)
          or value_on(after.amendments, field, day) == value_on(before.amendments, field, day)
      }
  }

  if @accepted.has(change.number) { fail Hold.number_reused }
  spec earlier = changes_in(@accepted)
  proof history.conflicts_as_sent(@policy, earlier, change)
  next = policy.changed(@policy, change) catch reason { fail Hold.contradicts(reason) }

  // So a reason that `next` can't be priced is also true of the changes as they were sent.
  proof history.stays_in_step(@policy, next, earlier, change)

  if @stale_removal(change) is some(stale) { fail Hold.stale_removal(stale) }
  if @misspelled_field(change, rate_table) is some(field) { fail Hold.misspelled(field) }
  quote = pricing.quote(next, rate_table) catch reason {
    proof history.is_unpriced_as_sent(next, earlier + [change], rate_table, reason)
    fail Hold.unpriced(reason)
  }

  postings = billing.rebill(@standing, quote.charges, change.number)

  @record(change, next)
  @standing = quote.charges
  Rebilled { postings, quote }
}

// Takes one policy's changes in the order that they arrived.
pub fn Account.post(edit self, changes: [Change], rate_table: RateTable) -> Statement {
  spec before = changes_in(old @accepted)

  // Each change is reported once, in its turn, and with the right outcome.
  claim identical(result.entries.map(entry => entry.change), changes)
  claim every i, entry in result.entries {
    is_right(entry, with_posted(before, result.entries[..i]), rate_table)
  }

  // The account gains just the changes that are reported as posted, and none that's held or a
  // repeat. By Account's claim, the policy is then made of those and the earlier ones.
  claim identical(changes_in(@accepted), with_posted(before, result.entries))

  // The periods show what all the accepted changes say, in whatever order those arrived.
  claim if result.balance is some(balance) {
    is_cover_of(balance.periods, with_posted(before, result.entries))
  }

  // A field that no posted change names keeps its value on every day.
  claim every field: Text, day: Int {
    @value(field, day) == (old self).value(field, day)
      or result.entries.any(entry => entry.outcome is :posted(_) and may_alter(entry.change, field))
  }

  // Earlier charges plus the new postings equal the recomputed premium.
  claim if result.balance is some(balance) {
    balance.earlier == total(old @standing)
      and balance.owed == posted_total(result.entries)
      and balance.earlier + balance.owed == balance.premium
      and balance.premium == total(@standing)
      and @is_settled(balance.periods, rate_table)
  } else {
    identical(self, old self) and result.entries.all(entry => entry.outcome is not :posted(_))
  }

  // Once a RENEW has been accepted, each term that's in force or was has its own total, and those
  // add up to the policy's.
  claim if result.balance is some(balance) {
    after = with_posted(before, result.entries)
    if after.any(change => change.action is :renew(_, _)) {
      has_each_term_once(balance.terms, before, after)
        and (every share in balance.terms {
          share.earlier
              == if has_term(before, share.term) {
                charged_in(share.term, old @standing)
              } else {
                0
              }
            and share.premium
              == if has_term(after, share.term) {
                premium_in(share.term, balance.periods)
              } else {
                0
              }
            and share.earlier + share.owed == share.premium
        })
        and balance.terms.sum(share => share.earlier) == balance.earlier
        and balance.terms.sum(share => share.owed) == balance.owed
        and balance.terms.sum(share => share.premium) == balance.premium
    } else {
      balance.terms.is_empty()
    }
  }

  // While a CANCEL is in force, no day from its date onward is covered or charged, in any term.
  claim if result.balance is some(balance) {
    every day: Day {
      if is_canceled(with_posted(before, result.entries), day) {
        (every period in balance.periods { period.until <= day })
          and every share in balance.terms { share.term.start < day or share.premium == 0 }
      }
    }
  }

  earlier = @billed()
  earlier_by_term = @billed_by_term()
  proof history.has_terms_as_sent(@policy, before)
  prove every term: Term {
    earlier_by_term.get(term)
      == if has_term(before, term) { charged_in(term, old @standing) } else { none }
  }

  var entries = List<Entry>(), latest: Quote? = none
  for at, change in changes {
    invariant identical(entries.map(entry => entry.change), changes[..at])
    invariant every i, entry in entries {
      is_right(entry, with_posted(before, entries[..i]), rate_table)
    }

    invariant identical(changes_in(@accepted), with_posted(before, entries))
    invariant every field: Text, day: Int {
      @value(field, day) == (old self).value(field, day)
        or entries.any(entry => entry.outcome is :posted(_) and may_alter(entry.change, field))
    }

    invariant earlier + posted_total(entries) == total(@standing)
    invariant if latest is some(quote) {
      @is_billed_by(quote, rate_table)
    } else {
      identical(self, old self) and entries.all(entry => entry.outcome is not :posted(_))
    }

    if @accepted.get(change.number) == change {
      entries.push(Entry { change, outcome: :repeat })
      continue
    }

    rebilled = @accept(change, rate_table) catch hold {
      entries.push(Entry { change, outcome: :held(hold) })
      continue
    }

    entries.push(Entry { change, outcome: :posted(rebilled.postings) })
    latest = rebilled.quote
  }

  quote = latest else return Statement { entries, balance: none }
  current = @policy else panic("a change was accepted")
  periods = quote.periods(current)
  proof history.periods_are_as_sent(periods, current, changes_in(@accepted))

  prove every day: Day {
    if is_canceled(changes_in(@accepted), day) {
      every period in periods { period.until <= day }
    }
  } by {
    history.ends_when_canceled(periods, current, changes_in(@accepted), day)
  }

  premium = @billed()
  proof history.has_terms_as_sent(@policy, changes_in(@accepted))
  prove every term: Term {
    if has_term(changes_in(@accepted), term) {
      charged_in(term, @standing) == premium_in(term, periods)
    }
  }

  terms = @term_totals(earlier_by_term)
  Statement {
    entries,
    balance: Balance { periods, terms, earlier, owed: premium - earlier, premium },
  }
}
