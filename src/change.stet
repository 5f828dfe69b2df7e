// A change to a policy, as an insurer's form reports it.
import time

// A change takes effect at the start of its day, and cover ends at the start of its last date.
pub type Day = time.DayNumber

// Identifies a change within its policy. The records have three columns for it. Only a CANCEL may
// have 0, so that a policy that has used all the others can still be canceled.
pub type Number = Int where 0 <= it <= 999

pub type Edit = set(Text) | remove

// Only the fields that a change alters, by name.
pub type Edits = Map<Text, Edit>

// What a policy covers on some day: the value of each field that it has, by name.
pub type Fields = Map<Text, Text>

// The days that a NEW or a RENEW adds to a policy, under that change's number.
pub data Term { number: Number, start: Day, expiry: Day }

pub fn Term.has(self, day: Int) -> Bool { @start <= day < @expiry }

// A NEW or a RENEW begins a term on its date. A CHANGE falls within one.
pub type AmendmentKind = begins_term(expiry: Day) | change

pub data Amendment { number: Number, effective: Day, edits: Edits, kind: AmendmentKind }

pub fn Amendment.term(self) -> Term? {
  :begins_term(expiry) = @kind else return none
  Term { number: @number, start: @effective, expiry }
}

pub data Cancellation { number: Number, effective: Day }

pub type Action =
  | open(effective: Day, expiry: Day, edits: Edits)
  | renew(start: Day, expiry: Day)
  | amend(effective: Day, edits: Edits)
  | cancel(effective: Day)
  | void(Number)  // This undoes a RENEW, a CHANGE or a CANCEL, as if it had never been made.

pub data Change { policy: Text, number: Number, action: Action }
