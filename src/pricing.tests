import time
import ./samples { amendment, day, edits_of, rate_table, term }

// Returns the premium of each period, and the amount of each charge.
fn amounts(policy: Policy, csv: Str = rate_table) -> (List<Int>, List<Int>) {
  priced = quote(policy, RateTable.read(csv))
  (
    priced.periods(policy).map(period => period.premium),
    priced.charges.map(charge => charge.amount),
  )
}

fn opened(edits: Str, start: Str = "01-01", expiry: Str = "2027-01-01") -> Policy {
  Policy.open(term(1, start, expiry), edits_of(edits))
}

test "a period is priced by its days, and a change by the days that are left" {
  var policy = opened("AREA=RURAL CAR1=SEDAN")
  policy.amend(amendment(2, "05-01", "CAR2=SUV"))
  expect amounts(policy) == ([120_00, 735_00], [365_00, 490_00])

  policy.amend(amendment(3, "03-01", "AREA=CITY"))
  expect amounts(policy) == ([59_00, 91_50, 1102_50], [365_00, 153_00, 735_00])
}

test "a cancellation refunds the days that are left" {
  var policy = opened("CAR1=SEDAN")
  policy.cancel(Cancellation { number: 2, effective: day("02-01") })
  expect amounts(policy) == ([31_00], [365_00, -334_00])
}

test "a cancellation on the first day refunds everything" {
  var policy = opened("CAR2=MOPED")
  policy.cancel(Cancellation { number: 2, effective: day("01-01") })
  expect amounts(policy) == ([], [100_00, -100_00])
}

test "changes that don't alter the price cost nothing, however they split the term" {
  var policy = opened("CAR2=MOPED")
  policy.amend(amendment(2, "01-02", "ADDRESS=A"))
  policy.amend(amendment(3, "01-03", "ADDRESS=B"))
  expect amounts(policy) == ([27, 28, 99_45], [100_00, 0, 0])
}

test "a whole year costs the annual premium, with or without a leap day" {
  (start, expiry) = each(
    ("2027-02-28", "2028-02-28"),
    ("2027-03-01", "2028-03-01"),
    ("2028-02-28", "2029-02-28"),
    ("2028-02-29", "2029-03-01"),
    ("2028-03-01", "2029-03-01"),
    ("2099-06-01", "2100-06-01"),
  )
  expect amounts(opened("CAR1=SEDAN", start, expiry)) == ([365_00], [365_00])
}

test "a term in the last year of the calendar is priced" {
  expect amounts(opened("CAR1=SEDAN", "9999-12-01", "9999-12-31")).0 == [29_92]
}

test "whole policy years cost just that many annual premiums, however a free change splits them" (
  start: time.Date,
  years: u16,
  split: u32,
) {
  // The day after February 28 is February 29's anniversary in any year.
  (day_of_month, extra) = if (start.month, start.day) == (2, 29) { (28, 1) } else { (start.day, 0) }
  count = 1 + Int(years) % 400
  last = time.Date.of(start.year + count, start.month, day_of_month) else return
  expiry = last.day_number() + extra

  var policy =
    Policy.open(Term { number: 1, start: start.day_number(), expiry }, edits_of("CAR2=MOPED"))
  moved = time.Date.from_day_number(policy.start() + Int(split) % (expiry - policy.start()))
  policy.amend(amendment(2, "{moved}", "ADDRESS=A"))
  (premiums, charges) = amounts(policy)
  expect premiums.sum() == count * 100_00 and charges == [count * 100_00, 0]
}

test "a change is charged for its own term, and a renewal for the cover that's carried into it" {
  var policy = opened("AREA=RURAL CAR1=SEDAN")
  policy.renew(term(2, "2027-02-01", "2028-02-01"))
  policy.amend(amendment(3, "11-01", "AREA=CITY"))
  expect amounts(policy) == ([304_00, 91_50, 547_50], [365_00, 30_50, 547_50])

  policy.cancel(Cancellation { number: 4, effective: day("2027-02-01") })
  expect amounts(policy) == ([304_00, 91_50], [365_00, 30_50, 547_50, -547_50])
}

test "each term is priced as of its own start, and rounds its own totals" {
  csv = "field,value,charge,factor,from\nCAR1,*,100.00,,\nCAR1,*,200.00,,2026-01-04\n"
  var policy = opened("CAR1=SEDAN", "01-01", "01-02")
  policy.renew(term(2, "01-02", "01-03"))
  policy.renew(term(3, "01-03", "01-05"))
  policy.renew(term(4, "01-05", "01-06"))
  expect amounts(policy, csv) == ([27, 27, 55, 55], [27, 27, 55, 55])
}

test "a value needs no rate in the terms before it's set" {
  csv = "field,value,charge,factor,from\nCAR1,SEDAN,365,,\nCAR1,VAN,730,,2027-01-01\n"
  var policy = opened("CAR1=SEDAN")
  policy.renew(term(2, "2027-01-01", "2028-01-01"))
  policy.amend(amendment(3, "2027-01-01", "CAR1=VAN"))
  expect amounts(policy, csv) == ([365_00, 730_00], [365_00, 365_00, 365_00])

  policy.amend(amendment(4, "12-31", "CAR1=VAN"))
  expect amounts(policy, csv) fails :no_rate("CAR1", "VAN")
}

test "a renewal picks up each row since the last term, whether they're few or many" {
  csv = """
    field,value,charge,factor,from
    CAR1,*,100,,
    CAR2,*,200,,
    CAR3,*,400,,
    CAR4,*,800,,
    AREA,*,,2,
    CAR1,A,101,,2026-01-02
    CAR1,A,102,,2027-01-01
    AREA,*,,3,2026-06-01
    CAR2,*,220,,2027-01-02

    """
  others = List.filled_by(each(0..4), i => "OTHER{i},*,1,,2026-06-01\n").join("")
  var policy = opened("CAR1=A CAR2=A CAR3=A CAR4=A AREA=A")
  policy.renew(term(2, "2027-01-01", "2028-01-01"))
  policy.renew(term(3, "2028-01-01", "2029-01-01"))
  expect amounts(policy, csv + others).0 == [3000_00, 4506_00, 4566_00]
}
