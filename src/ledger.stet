// The output of earlier runs, read back into each policy's account.
import ./account { Account, Statement }
import ./billing { Kind, Posting, TermTotal }
import ./change { Change, Fields, Term }
import ./checksum { Checksum, Digest }
import ./forms
import ./money { Annual }
import ./pricing { Charge, Period }
import ./rates { RateTable }
import ./records { BadRecord, Reader }

pub type Ledger {
  accounts: Map<Text, Account>,
  runs: Size,
  pub readonly digest: Digest,  // This has every record, so the next run carries it on.
  pub readonly last_checksum: Checksum? = none,  // This is what the last END gives.
}

pub fn Ledger.new() -> Ledger { Ledger { accounts: Map(), runs: 0, digest: Digest.new() } }

pub fn Ledger.next_run(self) -> Int { @runs + 1 }

pub fn Ledger.post(edit self, policy: Str, changes: [Change], rate_table: RateTable) -> Statement {
  // It bills from this policy's own account, and keeps the result there.
  claim if result.balance is some(balance) {
    balance.earlier == ((old @accounts).get(policy)?.charged() else 0)
      and @accounts.get(policy)?.charged() == balance.premium
  }

  // No other policy is touched.
  claim every other: Text {
    other == policy or identical(@accounts.get(other), (old @accounts).get(other))
  }

  @accounts.get_or_insert(policy, Account.new()).post(changes, rate_table)
}

pub fn Ledger.read(text: Str) -> Ledger {
  var ledger = Ledger.new(), reader = Reader.new(text)
  while reader.tag is not none { ledger.read_run(edit reader) }
  ledger
}

fn Ledger.read_run(edit self, edit reader: Reader) {
  start = reader.records_passed
  loop {
    match reader.tag {
      :header => @read_statement(edit reader)
      :repeat | :held => reader.skip()
      :end => break
      else => fail out_of_place(reader)
    }
  }

  run = reader.digits(:count)
  if run != @next_run() {
    fail reader.error("expected run {@next_run()}, but this is run {run}")
  }

  written = reader.digits(:count)
  found = reader.records_passed - start
  if found != written {
    fail reader.error("run {run} wrote {written} records, but has {found}")
  }

  // Earlier versions wrote no checksum. Their runs are covered by the next one that has it.
  @last_checksum = if reader.has_more_cells() { reader.checksum() } else { none }
  if @last_checksum is some(checksum) and checksum != reader.digest.checksum() {
    fail reader.error("the records above this one don't match its checksum")
  }

  reader.advance()
  @runs += 1
  @digest = reader.digest
}

// Reads from a policy's first accepted change to its NET record.
fn Ledger.read_statement(edit self, edit reader: Reader) {
  first_line = reader.line
  first = forms.read(edit reader)
  policy = first.policy
  edit account = @accounts.get_or_insert(policy, Account.new())
  earlier = account.billed()
  earlier_by_term = account.billed_by_term()
  if not account.restore_change(first) { fail does_not_follow(first_line) }

  while reader.tag is not :period | :term | :net {
    line = reader.line
    follows = match reader.tag {
      :header => {
        change = forms.read(edit reader)
        change.policy == policy and account.restore_change(change)
      }
      :issue => account.restore_posting(read_posting(edit reader, policy, :issue))
      :reversal => account.restore_posting(read_posting(edit reader, policy, :reversal))
      :reissue => account.restore_posting(read_posting(edit reader, policy, :reissue))
      :repeat | :held => {
        reader.skip()
        continue
      }
      else => fail out_of_place(reader)
    }

    if not follows { fail does_not_follow(line) }
  }

  // The periods say again what the changes said, so an edit of either shows up here.
  periods_line = reader.line
  var periods = List<Period>()
  while reader.tag is :period { periods.push(read_period(edit reader, policy)) }

  terms_line = reader.line
  var terms = List<TermTotal>()
  while reader.tag is :term { terms.push(read_term(edit reader, policy)) }
  if reader.tag is not :net { fail out_of_place(reader) }
  read_net(edit reader, policy, earlier, account.billed())

  if not account.has_charge_for_each_change() {
    fail BadRecord { line: first_line, problem: "this policy's postings don't match its changes" }
  }

  if terms != account.term_totals(earlier_by_term) {
    fail BadRecord {
      line: terms_line,
      problem: "this policy's TRM records are missing, or don't match its changes and postings",
    }
  }

  if not account.has_periods(periods) {
    fail BadRecord {
      line: periods_line,
      problem: "these periods don't match the policy's changes and postings",
    }
  }
}

fn read_policy(edit reader: Reader, policy: Str) {
  if reader.name(:policy) != policy { fail reader.error("expected a record of policy {policy}") }
}

fn read_posting(edit reader: Reader, policy: Str, kind: Kind) -> Posting {
  read_policy(edit reader, policy)
  var charge = Charge { number: reader.number(), effective: reader.day(), amount: reader.amount() }
  reader.advance()

  if kind is :reversal { charge.amount = -charge.amount }
  Posting { kind, charge }
}

// Reads a PER record, and the VAL records below it.
fn read_period(edit reader: Reader, policy: Str) -> Period {
  read_policy(edit reader, policy)
  from = reader.day()
  until = reader.day()
  annual = Annual.of(reader.amount()) else fail reader.expected(:amount)
  premium = reader.amount()
  reader.advance()

  var fields = Fields()
  while reader.tag is :value {
    field = reader.name(:field)
    if fields.has(field) { fail reader.error("{field} is given twice in one period") }
    fields[field] = reader.text(:value)
    reader.advance()
  }

  Period { from, until, fields, annual, premium }
}

fn read_term(edit reader: Reader, policy: Str) -> TermTotal {
  read_policy(edit reader, policy)
  term = Term { number: reader.number(), start: reader.day(), expiry: reader.day() }
  total = TermTotal {
    term,
    earlier: reader.amount(),
    owed: reader.amount(),
    premium: reader.amount(),
  }

  if total.premium < 0 { fail reader.expected(:amount) }
  reader.advance()
  total
}

fn read_net(edit reader: Reader, policy: Str, earlier: Int, premium: Int) {
  read_policy(edit reader, policy)
  written = [reader.amount(), reader.amount(), reader.amount()]
  if written != [earlier, premium - earlier, premium] or premium < 0 {
    fail reader.error("these amounts don't match the policy's postings")
  }

  reader.advance()
}

fn out_of_place(reader: Reader) -> BadRecord {
  tag = reader.tag else return reader.error("the last run is cut short: it has no END record")
  reader.error("this {tag.code} record is out of place")
}

fn does_not_follow(line: Int) -> BadRecord {
  BadRecord { line, problem: "this doesn't follow from the records before it" }
}
