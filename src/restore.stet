// Rebuilds an account from the ledger's records, and checks that they agree with each other.
part of account

// Enters a change that an earlier run accepted. Its charges come from that run's postings, and not
// from today's rates. Returns false if no run could have accepted it.
pub fn Account.restore_change(edit self, change: Change) -> Bool {
  claim result == is_acceptable(change, changes_in(old @accepted))
  claim identical(
    changes_in(@accepted),
    changes_in(old @accepted) + if result { [change] } else { [] },
  )
  claim identical(@standing, old @standing)

  if @accepted.has(change.number) { return false }
  proof history.conflicts_as_sent(@policy, changes_in(@accepted), change)
  next = policy.changed(@policy, change) catch _ { return false }
  @record(change, next)
  true
}

// Enters a posting that an earlier run wrote. Returns false if no run could have written it.
pub fn Account.restore_posting(edit self, posting: Posting) -> Bool {
  claim if result { total(@standing) == total(old @standing) + net([posting]) }

  if posting.kind is :reversal { return @standing.pop() == posting.charge }
  if not @accepted.has(posting.charge.number) or @standing.size == @accepted.size { return false }
  @standing.push(posting.charge)
  true
}

// Whether just one charge stands for each change in force, with its number and its date.
pub fn Account.has_charge_for_each_change(self) -> Bool {
  current = @policy else return false
  var due = current.amendments.map(amendment => (amendment.number, amendment.effective))
  if current.cancellation is some(last) { due.push((last.number, last.effective)) }
  @standing.map(charge => (charge.number, charge.effective)) == due
}

// Whether these periods, which an earlier run wrote, have the policy's dates and values, and add up
// to what it has been charged, in each term and in all.
pub fn Account.has_periods(self, periods: [Period]) -> Bool {
  claim if result {
    is_cover_of(periods, changes_in(@accepted))
      and periods.sum(period => period.premium) == total(@standing)
      and every term: Term {
        if @has_term(term) { premium_in(term, periods) == charged_in(term, @standing) }
      }
  }

  current = @policy else return false
  versions = current.versions()
  var found = 0
  for at, version in versions {
    invariant 0 <= found <= periods.size
      and periods[..found].all(period => shows_cover(period, current))
    invariant every day: Day {
      periods[..found].count(period => period.from <= day < period.until)
        == versions[..at].count(done => done.from <= day < done.until)
    }

    if version.from == version.until { continue }
    period = periods.get(found) else return false
    if period.from != version.from or period.until != version.until { return false }
    if period.fields != version.fields { return false }
    found += 1
  }

  if found != periods.size { return false }
  proof history.periods_are_as_sent(periods, current, changes_in(@accepted))
  periods.sum(period => i128(period.premium)) == @billed()
    and @billed_by_term().all((term, billed) => {
      periods.sum(period => i128(if term.has(period.from) { period.premium } else { 0 })) == billed
    })
}
