import time
import ./samples { amendment, day }

fn opened() -> Policy {
  Policy.open(amendment(1, "01-01", "AREA=RURAL CAR1=SEDAN"), day("2027-01-01"))
}

fn Policy.described(self) -> List<Text> {
  @versions().map(version => {
    from = time.Date.from_day_number(version.from)
    until = time.Date.from_day_number(version.until)
    fields = version.fields.map((field, value) => "{field}={value}").sorted()
    "{from} {until} {fields.join(" ")}"
  })
}

test "a move in March that's reported late keeps the car that was added in May" {
  var policy = opened()
  policy.amend(amendment(2, "05-01", "CAR2=SUV"))
  policy.amend(amendment(3, "03-01", "AREA=CITY"))
  expect policy.described() == [
    "2026-01-01 2026-03-01 AREA=RURAL CAR1=SEDAN",
    "2026-03-01 2026-05-01 AREA=CITY CAR1=SEDAN",
    "2026-05-01 2027-01-01 AREA=CITY CAR1=SEDAN CAR2=SUV",
  ]
}

test "a backdated value lasts until the next change to that field" {
  var policy = opened()
  policy.amend(amendment(2, "05-01", "AREA=TOWN CAR1="))
  policy.amend(amendment(3, "03-01", "AREA=CITY CAR1=SUV"))
  expect policy.described()[1..]
    == ["2026-03-01 2026-05-01 AREA=CITY CAR1=SUV", "2026-05-01 2027-01-01 AREA=TOWN"]
}

test "a change on the first day overrides the opening values" {
  var policy = opened()
  policy.amend(amendment(2, "01-01", "AREA=CITY"))
  expect policy.described()
    == ["2026-01-01 2026-01-01 AREA=RURAL CAR1=SEDAN", "2026-01-01 2027-01-01 AREA=CITY CAR1=SEDAN"]
}

test "a term has at least one day, and a change has to be in it" {
  expect Policy.open(amendment(1, "01-01", ""), day("01-01")) fails :empty_term

  var policy = opened()
  expect policy.amend(amendment(2, "2025-12-31", "CAR2=SUV")) fails :outside_term
  expect policy.amend(amendment(2, "2027-01-01", "CAR2=SUV")) fails :outside_term
  policy.amend(amendment(2, "12-31", "CAR2=SUV"))
}
