// Short ways to write the values that tests need.
import time
import ./change { Amendment, Day, Edits, Number, Term }

// Takes a date in 2026, such as "03-15", or a whole date.
pub fn day(date: Str) -> Day {
  whole: Text = if date.size == 5 { "2026-{date}" } else { date }
  (time.Date.parse(whole) else panic("not a date: {date}")).day_number()
}

// Takes edits such as "AREA=CITY CAR2=", where an empty value removes the field.
pub fn edits_of(words: Str) -> Edits {
  var parsed = Edits()
  for word in words.words() {
    (field, some(value)) = word.cut('=') else panic("not an edit: {word}")
    parsed[field] = if value.is_empty() { :remove } else { :set(value) }
  }

  parsed
}

pub fn amendment(number: Number, effective: Str, edits: Str) -> Amendment {
  Amendment { number, effective: day(effective), edits: edits_of(edits), kind: :change }
}

pub fn term(number: Number, start: Str, expiry: Str) -> Term {
  Term { number, start: day(start), expiry: day(expiry) }
}

// A sedan costs a dollar a day in the country, and an SUV two.
pub const rate_table = """
  field,value,charge,factor
  AREA,RURAL,,1
  AREA,TOWN,,1.1337
  AREA,CITY,,1.5
  CAR1,SEDAN,365.00,
  CAR1,SUV,730.00,
  CAR2,SEDAN,365.00,
  CAR2,SUV,730.00,
  CAR2,MOPED,100.00,
  ADDRESS,*,,

  """
