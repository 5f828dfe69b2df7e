// The postings that take a customer's bill from the charges that stand to the ones that are due.
import ./pricing { Charge }

// An issue charges for a change for the first time. A reversal undoes a charge, and a reissue
// charges for that change again.
pub type Kind = issue | reversal | reissue

// A reversal's charge is the one that it undoes.
pub data Posting { kind: Kind, charge: Charge }

// Returns what the posting adds to the bill.
pub fn Posting.amount(self) -> Int {
  if @kind is :reversal { -@charge.amount } else { @charge.amount }
}

pub spec fn total(charges: [Charge]) -> Int { charges.sum(charge => charge.amount) }

pub spec fn net(postings: [Posting]) -> Int {
  postings.sum(posting => if posting.kind is :reversal {
    -posting.charge.amount
  } else {
    posting.charge.amount
  })
}

// Both lists are in effective order. From the first place where they differ, this reverses what
// stands, latest first, and then posts what's due.
pub fn rebill(standing: [Charge], due: [Charge]) -> List<Posting> {
  claim total(standing) + net(result) == total(due)

  // Nothing is reversed that wasn't charged, and nothing is charged that isn't due.
  claim every posting in result {
    if posting.kind is :reversal { standing.has(posting.charge) } else { due.has(posting.charge) }
  }

  // A change that's later than all the others disturbs none of them.
  claim if standing.is_prefix_of(due) { result.all(posting => posting.kind is not :reversal) }

  var kept = 0
  while kept < standing.size and kept < due.size and standing[kept] == due[kept] {
    invariant standing[..kept] == due[..kept]

    kept += 1
  }

  undone = standing[kept..]
  undone_numbers = Set.of(undone.map(charge => charge.number))
  reversals = undone.reversed().map(charge => Posting { kind: :reversal, charge })
  reversals + due[kept..].map(charge => {
    Posting { kind: if undone_numbers.has(charge.number) { :reissue } else { :issue }, charge }
  })
}
