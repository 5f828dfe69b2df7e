import time
import ./samples { amendment, day, edits_of, term }

fn opened() -> Policy {
  Policy.open(term(1, "01-01", "2027-01-01"), edits_of("AREA=RURAL CAR1=SEDAN"))
}

fn Policy.described(self) -> List<Text> {
  @versions().map(version => {
    from = time.Date.from_day_number(version.from)
    until = time.Date.from_day_number(version.until)
    fields = version.fields.map((field, value) => "{field}={value}").sorted()
    "{from} {until} {fields.join(" ")}"
  })
}

test "a move in March that's reported late keeps the car that was added in May" {
  var policy = opened()
  policy.amend(amendment(2, "05-01", "CAR2=SUV"))
  policy.amend(amendment(3, "03-01", "AREA=CITY"))
  expect policy.described() == [
    "2026-01-01 2026-03-01 AREA=RURAL CAR1=SEDAN",
    "2026-03-01 2026-05-01 AREA=CITY CAR1=SEDAN",
    "2026-05-01 2027-01-01 AREA=CITY CAR1=SEDAN CAR2=SUV",
  ]
}

test "a backdated value lasts until the next change to that field" {
  var policy = opened()
  policy.amend(amendment(2, "05-01", "AREA=TOWN CAR1="))
  policy.amend(amendment(3, "03-01", "AREA=CITY CAR1=SUV"))
  expect policy.described()[1..]
    == ["2026-03-01 2026-05-01 AREA=CITY CAR1=SUV", "2026-05-01 2027-01-01 AREA=TOWN"]
}

test "a change on the first day overrides the opening values" {
  var policy = opened()
  policy.amend(amendment(2, "01-01", "AREA=CITY"))
  expect policy.described()
    == ["2026-01-01 2026-01-01 AREA=RURAL CAR1=SEDAN", "2026-01-01 2027-01-01 AREA=CITY CAR1=SEDAN"]
}

test "a term has at least one day, and a change has to be in it" {
  expect Policy.open(term(1, "01-01", "01-01"), edits_of("")) fails :empty_term

  var policy = opened()
  expect policy.amend(amendment(2, "2025-12-31", "CAR2=SUV")) fails :outside_term
  expect policy.amend(amendment(2, "2027-01-01", "CAR2=SUV")) fails :outside_term
  policy.amend(amendment(2, "12-31", "CAR2=SUV"))
}

test "two changes on one day may not give a field different values" {
  var policy = opened()
  policy.amend(amendment(2, "05-01", "AREA=TOWN"))
  expect policy.amend(amendment(3, "05-01", "CAR2=SUV AREA=CITY")) fails :same_day(2, "AREA")
  expect policy.amend(amendment(3, "05-01", "AREA=")) fails :same_day(2, "AREA")

  policy.amend(amendment(3, "05-01", "CAR2=SUV AREA=TOWN"))
  expect policy.described().last() == "2026-05-01 2027-01-01 AREA=TOWN CAR1=SEDAN CAR2=SUV"
}

test "a field can only be removed on a day when the policy has it" {
  expect Policy.open(term(1, "01-01", "02-01"), edits_of("CAR1=")) fails :nothing_to_remove("CAR1")

  var policy = opened()
  policy.amend(amendment(2, "05-01", "CAR2=SUV"))
  expect policy.amend(amendment(3, "04-30", "CAR2=")) fails :nothing_to_remove("CAR2")
  policy.amend(amendment(3, "06-01", "CAR2="))
  expect policy.amend(amendment(4, "07-01", "CAR2=")) fails :nothing_to_remove("CAR2")
}

test "a cancellation ends the cover, and only earlier days can still be changed" {
  var policy = opened()
  policy.cancel(Cancellation { number: 2, effective: day("06-01") })
  expect policy.amend(amendment(3, "06-01", "CAR2=SUV")) fails :canceled(2)
  expect policy.cancel(Cancellation { number: 3, effective: day("07-01") }) fails :canceled(2)
  expect policy.cancel(Cancellation { number: 3, effective: day("04-01") }) fails :erases(2)

  policy.amend(amendment(3, "05-31", "CAR2=SUV"))
  expect policy.described().last() == "2026-05-31 2026-06-01 AREA=RURAL CAR1=SEDAN CAR2=SUV"
}

test "a backdated cancellation may not erase a later change" {
  var policy = opened()
  policy.amend(amendment(2, "05-01", "CAR2=SUV"))
  effective = day(each("01-01", "03-01", "05-01"))
  expect policy.cancel(Cancellation { number: 3, effective }) fails :erases(2)
}

test "a policy that's canceled on its first day covers nothing" {
  var policy = opened()
  policy.cancel(Cancellation { number: 2, effective: day("01-01") })
  claim not policy.covers(day("01-01"))
}

test "voiding a change keeps the later ones" {
  var policy = opened()
  policy.amend(amendment(2, "03-01", "AREA=CITY"))
  policy.amend(amendment(3, "05-01", "CAR2=SUV"))
  policy.void(2)
  expect policy.described() == [
    "2026-01-01 2026-05-01 AREA=RURAL CAR1=SEDAN",
    "2026-05-01 2027-01-01 AREA=RURAL CAR1=SEDAN CAR2=SUV",
  ]

  // The opening can't be voided, and nor can a change that's already void or was never made.
  number: Number = each(1, 2, 4)
  expect policy.void(number) fails :nothing_to_void(number)
}

test "voiding a cancellation restores the cover with no gap" {
  var policy = opened()
  policy.cancel(Cancellation { number: 2, effective: day("06-01") })
  policy.void(2)
  expect policy == opened()
}

// It covers 2026 and 2028, with a lapse between them.
fn renewed() -> Policy {
  var policy = opened()
  policy.renew(term(2, "2028-01-01", "2029-01-01"))
  policy
}

test "a late value is carried across a lapse, until the next change to that field" {
  var policy = renewed()
  policy.amend(amendment(3, "2028-05-01", "AREA=TOWN"))
  policy.amend(amendment(4, "11-01", "AREA=CITY CAR2=SUV"))
  expect policy.described() == [
    "2026-01-01 2026-11-01 AREA=RURAL CAR1=SEDAN",
    "2026-11-01 2027-01-01 AREA=CITY CAR1=SEDAN CAR2=SUV",
    "2028-01-01 2028-05-01 AREA=CITY CAR1=SEDAN CAR2=SUV",
    "2028-05-01 2029-01-01 AREA=TOWN CAR1=SEDAN CAR2=SUV",
  ]
}

test "nothing may be dated in a lapse until a late renewal fills it" {
  var policy = renewed()
  date = each("2027-01-01", "2027-12-31")
  expect policy.amend(amendment(3, date, "AREA=CITY")) fails :outside_term
  expect policy.cancel(Cancellation { number: 3, effective: day(date) }) fails :outside_term

  policy.renew(term(4, "2027-01-01", "2028-01-01"))
  policy.amend(amendment(3, date, "AREA=CITY"))
  expect policy.described().last() == "2028-01-01 2029-01-01 AREA=CITY CAR1=SEDAN"
}

test "a renewal is held for the first reason that applies" {
  (start, expiry, reason) = each(
    ("2025-01-01", "2025-01-01", Contradiction.empty_term),
    ("2028-06-01", "2028-05-01", Contradiction.empty_term),
    ("2025-01-01", "2025-06-01", Contradiction.outside_term),
    ("2025-12-31", "2030-01-01", Contradiction.outside_term),
    ("2028-01-01", "2028-02-01", Contradiction.canceled(3)),
    ("2029-01-01", "2030-01-01", Contradiction.canceled(3)),
    ("2026-01-01", "2026-01-02", Contradiction.overlaps(1)),
    ("2026-12-31", "2030-01-01", Contradiction.overlaps(1)),
    ("2027-01-01", "2028-01-02", Contradiction.overlaps(2)),
  )
  var policy = renewed()
  policy.cancel(Cancellation { number: 3, effective: day("2028-01-01") })
  expect policy.renew(term(4, start, expiry)) fails reason
  policy.renew(term(4, "2027-01-01", "2028-01-01"))
}

test "a cancellation names the CANCEL that it would erase, or else the first CHANGE" {
  var policy = renewed()
  policy.amend(amendment(3, "11-01", "AREA=CITY"))
  policy.amend(amendment(4, "2028-01-01", "AREA=TOWN"))
  (date, erased) = each(("11-01", 3), ("12-31", 4), ("2028-01-01", 4))
  cancellation = Cancellation { number: 6, effective: day(date) }
  expect policy.cancel(cancellation) fails e and e is :erases(named) and named == erased

  policy.cancel(Cancellation { number: 5, effective: day("2028-06-01") })
  expect policy.cancel(cancellation) fails :erases(5)
}

test "a renewal can be voided, even between two others, once its own term has no changes" {
  var policy = renewed()
  policy.renew(term(3, "2027-01-01", "2028-01-01"))
  policy.amend(amendment(4, "2027-06-01", "AREA=CITY"))
  policy.amend(amendment(5, "2027-01-01", "AREA=TOWN"))
  policy.amend(amendment(6, "2028-01-01", "CAR2=SUV"))
  policy.cancel(Cancellation { number: 7, effective: day("2028-06-01") })
  expect policy.void(2) fails :erases(7)
  expect policy.void(3) fails :erases(5)

  for number in [4, 5, 3] { policy.void(Number(number)) }
  expect policy.described() == [
    "2026-01-01 2027-01-01 AREA=RURAL CAR1=SEDAN",
    "2028-01-01 2028-01-01 AREA=RURAL CAR1=SEDAN",
    "2028-01-01 2028-06-01 AREA=RURAL CAR1=SEDAN CAR2=SUV",
  ]
}

test "a cancellation withdraws the terms that start after its date, across a lapse" {
  var policy = renewed()
  policy.renew(term(3, "2029-01-01", "2030-01-01"))
  policy.cancel(Cancellation { number: 4, effective: day("12-31") })
  expect policy.described() == ["2026-01-01 2026-12-31 AREA=RURAL CAR1=SEDAN"]

  expect policy.void(2) fails :nothing_to_void(2)
  expect policy.amend(amendment(5, "2029-06-01", "AREA=CITY")) fails :outside_term
  expect policy.renew(term(5, "2028-01-01", "2029-01-01")) fails :canceled(4)
}

test "voiding a cancellation brings back the terms that it withdrew, but not a voided one" {
  var policy = renewed()
  policy.renew(term(3, "2027-01-01", "2028-01-01"))
  policy.void(3)
  policy.cancel(Cancellation { number: 4, effective: day(each("01-01", "12-31", "2028-01-01")) })
  policy.void(4)
  expect policy == renewed()
}
