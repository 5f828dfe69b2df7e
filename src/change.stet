// A change to a policy, as an insurer's form reports it.
import time

// A change takes effect at the start of its day, and cover ends at the start of its last date.
pub type Day = time.DayNumber

// Identifies a change within its policy. The records have three columns for it. Only a CANCEL may
// have 0, so that a policy that has used all the others can still be canceled.
pub type Number = Int where 0 <= it <= 999

pub type Edit = set(Text) | remove

// Only the fields that a change alters, by name.
pub type Edits = Map<Text, Edit>

// What a policy covers on some day: the value of each field that it has, by name.
pub type Fields = Map<Text, Text>

// The days that a NEW or a RENEW adds to a policy, under that change's number.
pub data Term { number: Number, start: Day, expiry: Day }

pub fn Term.has(self, day: Int) -> Bool { @start <= day < @expiry }

// An amendment that has an expiry begins a term.
pub data Amendment { number: Number, effective: Day, edits: Edits, expiry: Day? = none }

pub fn Amendment.term(self) -> Term? {
  Term { number: @number, start: @effective, expiry: try @expiry }
}

pub data Cancellation { number: Number, effective: Day }

pub type Action =
  | open(effective: Day, expiry: Day, edits: Edits)
  | renew(start: Day, expiry: Day)
  | amend(effective: Day, edits: Edits)
  | cancel(effective: Day)
  | void(Number)  // This withdraws any of the three above, as if it had never been made.

pub data Change { policy: Text, number: Number, action: Action }
