// Writes a run's output: a statement for each policy, and then an END record.
import ./account { Balance, Hold, Statement }
import ./billing { Kind, Posting }
import ./change { Change, Number }
import ./checksum { Digest }
import ./forms
import ./money
import ./policy { Contradiction }
import ./records { Record, Tag }

table posting_tag(kind: Kind) -> Tag {
  :issue    => :issue
  :reversal => :reversal
  :reissue  => :reissue
}

// A run's output so far, as its END will sum it up.
pub type Report { run: Int, records: Int, digest: Digest }

// Takes the digest of the ledger that this run will be added to.
pub fn Report.new(run: Int, digest: Digest) -> Report { Report { run, records: 0, digest } }

// Returns the statement's records.
pub fn Report.add(edit self, policy: Str, statement: Statement) -> Text {
  var out = ""
  write_statement(edit out, policy, statement)
  @records += out.count("\n")
  @digest.add(out)
  out
}

// Closes a run, so that a ledger shows whether it has each run once, whole and unaltered.
pub fn Report.end(self) -> Text {
  var out = ""
  counts = Record(:end).digits(:count, @run).digits(:count, @records)
  counts.text(:checksum, "{@digest.checksum()}").add_to(edit out)
  out
}

fn write_statement(edit out: Text, policy: Str, statement: Statement) {
  for entry in statement.entries {
    match entry.outcome {
      :posted(postings) => {
        forms.write(edit out, entry.change)
        for posting in postings { posting_record(policy, posting).add_to(edit out) }
      }
      :repeat => about(:repeat, policy, entry.change.number).add_to(edit out)
      :held(hold) => {
        (code, words) = explain(hold)
        about(:held, policy, entry.change.number)
          .text(:code, code)
          .text(:words, words)
          .add_to(edit out)
      }
    }
  }

  if statement.balance is some(balance) { write_balance(edit out, policy, balance) }
}

fn about(tag: Tag, policy: Str, number: Number) -> Record {
  Record(tag).text(:policy, policy).digits(:number, number)
}

fn posting_record(policy: Str, posting: Posting) -> Record {
  about(posting_tag(posting.kind), policy, posting.charge.number)
    .day(posting.charge.effective)
    .amount(posting.amount())
}

fn write_balance(edit out: Text, policy: Str, balance: Balance) {
  for period in balance.periods {
    dates = Record(:period).text(:policy, policy).day(period.from).day(period.until)
    dates.amount(period.annual).amount(period.premium).add_to(edit out)
    for field in period.fields.keys().sorted() {
      Record(:value).text(:field, field).text(:value, period.fields[field]).add_to(edit out)
    }
  }

  for total in balance.terms {
    dates = about(:term, policy, total.term.number).day(total.term.start).day(total.term.expiry)
    dates.amount(total.earlier).amount(total.owed).amount(total.premium).add_to(edit out)
  }

  net = Record(:net).text(:policy, policy)
  net.amount(balance.earlier).amount(balance.owed).amount(balance.premium).add_to(edit out)
}

// Returns a code for programs, and words for the clerk.
fn explain(hold: Hold) -> (Text, Text) {
  match hold {
    :number_reused => ("REUSED", "a different change already has this number")
    :contradicts(reason) => explain_contradiction(reason)
    :stale_removal(stale) => ("STALE-DEL", "{named(stale.number)} would then remove {stale.field}")
    :misspelled(field) => ("SPELLING", "the rate table spells this {field} differently")
    :unpriced(:no_rate(field, value)) =>
      ("NO-RATE", "the rate table has no row for {field} {value}")
    :unpriced(:too_large) =>
      ("TOO-LARGE", "the annual premium would be over {money.dollars(money.max_annual)}")
  }
}

fn explain_contradiction(reason: Contradiction) -> (Text, Text) {
  match reason {
    :no_policy => ("NO-POLICY", "no NEW has opened this policy")
    :already_open(other) => ("OPEN", "{named(other)} has already opened this policy")
    :empty_term => ("TERM", "the policy has to expire after it starts")
    :outside_term => ("TERM", "its date is outside the policy's term")
    :canceled(other) => ("CANCELED", "{named(other)} has canceled the policy by that date")
    :erases(other) => ("ERASES", "it would erase {named(other)}")
    :overlaps(other) => ("OVERLAP", "it overlaps the term of {named(other)}")
    :same_day(other, field) =>
      ("SAME-DAY", "{named(other)} alters {field} differently on that date")
    :nothing_to_remove(field) => ("NO-FIELD", "the policy has no {field} to remove on that date")
    :nothing_to_void(other) =>
      ("NO-CHANGE", "{named(other)} isn't a CHANGE or a CANCEL that's in force")
  }
}

fn named(number: Number) -> Text { "change {number.zero_pad(3)}" }
