// Policy years, which run from one anniversary of a policy's start to the next.
import time
import ./change { Day }

// A day that its month lacks runs on into the next, so February 29 may become March 1. The count
// is from 1970, which is 719,468 days after `time.day_number` begins.
pub spec fn anniversary(start: Day, years: Int) -> Int {
  date = time.Date.from_day_number(start)
  time.day_number(date.year + years, date.month, date.day) - 719_468
}
