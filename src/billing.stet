// The postings that take a customer's bill from the charges that stand to the ones that are due.
import ./change { Number, Term }
import ./pricing { Charge }

part proofs/billing

// An issue charges for a change for the first time. A reversal undoes a charge, and a reissue
// charges for that change again.
pub type Kind = issue | reversal | reissue

// A reversal's charge is the one that it undoes.
pub data Posting { kind: Kind, charge: Charge }

// What a term had been charged when a run began, what the run adds, and what it comes to.
pub data TermTotal { term: Term, earlier: Int, owed: Int, premium: Int }

// Returns what the posting adds to the bill.
pub fn Posting.amount(self) -> Int {
  if @kind is :reversal { -@charge.amount } else { @charge.amount }
}

pub spec fn total(charges: [Charge]) -> Int { charges.sum(charge => charge.amount) }

pub spec fn net(postings: [Posting]) -> Int {
  postings.sum(posting => if posting.kind is :reversal {
    -posting.charge.amount
  } else {
    posting.charge.amount
  })
}

// Both lists are in effective order. From the first place where they differ, this reverses what
// stands, latest first, and then posts what's due. Every change but `new` has been charged before.
pub fn rebill(standing: [Charge], due: [Charge], new: Number) -> List<Posting> {
  claim total(standing) + net(result) == total(due)

  // Nothing is reversed that wasn't charged, and nothing is charged that isn't due.
  claim every posting in result {
    if posting.kind is :reversal { standing.has(posting.charge) } else { due.has(posting.charge) }
  }

  // A change that's later than all the others disturbs none of them.
  claim if standing.is_prefix_of(due) { result.all(posting => posting.kind is not :reversal) }

  var kept = 0
  while kept < standing.size and kept < due.size and standing[kept] == due[kept] {
    // The charges that are kept are the same in both lists, so they need no postings.
    invariant standing[..kept] == due[..kept]

    kept += 1
  }

  reversals = standing[kept..].reversed().map(charge => Posting { kind: :reversal, charge })
  reversals + due[kept..].map(charge => {
    Posting { kind: if charge.number == new { :issue } else { :reissue }, charge }
  })
}

// Takes what's charged for each term that's in force, at the start of a run and at its end.
pub fn term_totals(before: Map<Term, Int>, after: Map<Term, Int>) -> List<TermTotal> {
  claim every term: Term {
    result.count(total => total.term == term)
      == if before.has(term) or after.has(term) { 1 } else { 0 }
  }

  claim every total in result {
    total.earlier == (before.get(total.term) else 0)
      and total.premium == (after.get(total.term) else 0)
      and total.earlier + total.owed == total.premium
  }

  claim result.sum(total => total.earlier) == before.values().sum()
    and result.sum(total => total.premium) == after.values().sum()
    and result.sum(total => total.owed) == after.values().sum() - before.values().sum()

  var totals = Map<Term, TermTotal>()
  for term, earlier in before {
    invariant every other: Term {
      totals.has(other) == (before.has(other) and not _rest.has(other))
    }

    invariant every other, total in totals {
      total.term == other
        and total.earlier == before[other]
        and total.premium == 0
        and total.owed == -total.earlier
    }

    invariant totals.values().sum(total => total.earlier)
        + _rest.entry_list().sum(entry => entry.value)
      == before.values().sum()
    invariant totals.values().sum(total => total.premium) == 0

    totals[term] = TermTotal { term, earlier, owed: -earlier, premium: 0 }
  }

  for term, premium in after {
    invariant every other: Term {
      totals.has(other) == (before.has(other) or (after.has(other) and not _rest.has(other)))
    }

    invariant every other, total in totals {
      total.term == other
        and total.earlier == (before.get(other) else 0)
        and total.premium == if _rest.has(other) { 0 } else { after.get(other) else 0 }
        and total.earlier + total.owed == total.premium
    }

    invariant totals.values().sum(total => total.earlier) == before.values().sum()
    invariant totals.values().sum(total => total.premium)
        + _rest.entry_list().sum(entry => entry.value)
      == after.values().sum()

    earlier = before.get(term) else 0
    totals[term] = TermTotal { term, earlier, owed: premium - earlier, premium }
  }

  proof has_each_key_once(totals.entry_list())
  prove every term: Term {
    totals.values().count(total => total.term == term) == if totals.has(term) { 1 } else { 0 }
  }

  prove totals.values().sum(total => total.owed)
    == totals.values().sum(total => total.premium) - totals.values().sum(total => total.earlier)
  totals.values().sorted_by(total => (total.term.start, total.term.number))
}
