// The output of earlier runs, read back into each policy's account.
import ./account { Account, Statement }
import ./billing { Kind, Posting }
import ./change { Change }
import ./forms
import ./pricing { Charge }
import ./rates { Rates }
import ./records { BadRecord, Reader }

pub type Ledger { accounts: Map<Text, Account>, runs: Size }

pub fn Ledger.new() -> Ledger { Ledger { accounts: Map(), runs: 0 } }

pub fn Ledger.next_run(self) -> Int { @runs + 1 }

pub fn Ledger.post(edit self, policy: Str, changes: [Change], rates: Rates) -> Statement {
  @accounts.get_or_insert(policy, Account.new()).post(changes, rates)
}

pub fn Ledger.read(text: Str) -> Ledger {
  var ledger = Ledger.new(), reader = Reader.new(text)
  while reader.tag is not none { ledger.read_run(edit reader) }
  ledger
}

fn Ledger.read_run(edit self, edit reader: Reader) {
  start = reader.records_passed
  loop {
    match reader.tag {
      :header => @read_statement(edit reader)
      :repeat | :held => reader.skip()
      :end => break
      else => fail out_of_place(reader)
    }
  }

  run = reader.digits(:count)
  if run != @next_run() {
    fail reader.error("expected run {@next_run()}, but this is run {run}")
  }

  written = reader.digits(:count)
  found = reader.records_passed - start
  if found != written {
    fail reader.error("run {run} wrote {written} records, but has {found}")
  }

  reader.advance()
  @runs += 1
}

// Reads from a policy's first accepted change to its NET record.
fn Ledger.read_statement(edit self, edit reader: Reader) {
  first_line = reader.line
  first = forms.read(edit reader)
  policy = first.policy
  edit account = @accounts.get_or_insert(policy, Account.new())
  earlier = account.billed()
  if not account.restore_change(first) { fail does_not_follow(first_line) }

  while reader.tag is not :net {
    line = reader.line
    follows = match reader.tag {
      :header => {
        change = forms.read(edit reader)
        change.policy == policy and account.restore_change(change)
      }
      :issue => account.restore_posting(read_posting(edit reader, policy, :issue))
      :reversal => account.restore_posting(read_posting(edit reader, policy, :reversal))
      :reissue => account.restore_posting(read_posting(edit reader, policy, :reissue))
      :repeat | :held | :period | :value => {
        reader.skip()
        continue
      }
      else => fail out_of_place(reader)
    }

    if not follows { fail does_not_follow(line) }
  }

  read_net(edit reader, policy, earlier, account.billed())
}

fn read_policy(edit reader: Reader, policy: Str) {
  if reader.name(:policy) != policy { fail reader.error("expected a record of policy {policy}") }
}

fn read_posting(edit reader: Reader, policy: Str, kind: Kind) -> Posting {
  read_policy(edit reader, policy)
  var charge = Charge { number: reader.number(), effective: reader.day(), amount: reader.amount() }
  reader.advance()

  if kind is :reversal { charge.amount = -charge.amount }
  Posting { kind, charge }
}

fn read_net(edit reader: Reader, policy: Str, earlier: Int, premium: Int) {
  read_policy(edit reader, policy)
  written = [reader.amount(), reader.amount(), reader.amount()]
  if written != [earlier, premium - earlier, premium] or premium < 0 {
    fail reader.error("these amounts don't match the policy's postings")
  }

  reader.advance()
}

fn out_of_place(reader: Reader) -> BadRecord {
  tag = reader.tag else return reader.error("the last run is cut short: it has no END record")
  reader.error("this {tag.code} record is out of place")
}

fn does_not_follow(line: Int) -> BadRecord {
  BadRecord { line, problem: "this doesn't follow from the records before it" }
}
