// Policy years, which run from one anniversary of a term's start to the next.
import time
import ./change { Day }

part proofs/years

// Time is counted in these parts of a year, so that a day is a whole number of them in any year.
pub const parts_per_year = 365 * 366

// A day that its month lacks runs on into the next, so February 29 may become March 1. The count
// is from 1970, which is 719,468 days after `time.day_number` begins.
pub spec fn anniversary(start: Day, years: Int) -> Int {
  date = time.Date.from_day_number(start)
  time.day_number(date.year + years, date.month, date.day) - 719_468
}

// How many anniversaries have come by a day.
spec fn years_by(start: Day, day: Int) -> Int {
  claim result >= 0
  decreases day - start

  if day <= start { return 0 }
  earlier = years_by(start, day - 1)
  if day == anniversary(start, earlier + 1) { earlier + 1 } else { earlier }
}

spec fn year_length(start: Day, years: Int) -> Int {
  claim if years >= 0 { 365 <= result <= 366 }

  anniversary(start, years + 1) - anniversary(start, years)
}

// A day is one year divided by the length of its own policy year.
spec fn parts_in_day(start: Day, day: Int) -> Int {
  claim result > 0

  parts_per_year / year_length(start, years_by(start, day))
}

// Adds up the days from the start until the beginning of a day.
pub spec fn parts_before(start: Day, day: Int) -> Int {
  claim result >= 0
  decreases day - start

  if day <= start { 0 } else { parts_before(start, day - 1) + parts_in_day(start, day - 1) }
}

// Returns the time from a term's start until the beginning of a day, in parts of a year.
pub fn elapsed(start: Day, day: Day) -> Int {
  require start <= day
  claim result == parts_before(start, day)

  first = time.Date.from_day_number(start)
  date = time.Date.from_day_number(day)
  year: Int = if (date.month, date.day) < (first.month, first.day) {
    date.year - 1
  } else {
    date.year
  }

  month_start = time.Date.of(year, first.month, 1) else panic("the day isn't before the start")
  days = day - (month_start.day_number() + first.day - 1)

  // The calendar repeats every 400 years, and a Date can't be in the year after 9999.
  february_year = if first.month <= 2 { year } else { year + 1 }
  length = if time.Date.of(february_year % 400, 2, 29) is none { 365 } else { 366 }

  spec years = year - first.year
  prove years >= 0
  prove day - days == anniversary(start, years)
  prove length == year_length(start, years)
  proof days_add_up(start, years, day)
  (year - first.year) * parts_per_year + days * (parts_per_year / length)
}
