import ./samples { day, edits_of, rate_table }

fn opening(number: Number) -> Change {
  edits = edits_of("AREA=RURAL CAR1=SEDAN")
  Change { policy: "P", number, action: :open(day("01-01"), day("2027-01-01"), edits) }
}

fn amending(number: Number, effective: Str, edits: Str) -> Change {
  Change { policy: "P", number, action: :amend(day(effective), edits_of(edits)) }
}

fn with_second_car() -> Account {
  var account = Account.new()
  _ = account.post([opening(1), amending(2, "05-01", "CAR2=SUV")], RateTable.read(rate_table))
  account
}

test "a late change reprices the later one, and the customer owes the difference" {
  var account = with_second_car()
  statement = account.post([amending(3, "03-01", "AREA=CITY")], RateTable.read(rate_table))
  expect statement.entries[0].outcome is :posted(postings)
    and postings.map(posting => posting.amount()) == [-490_00, 153_00, 735_00]
  expect statement.balance is some(Balance { earlier: 855_00, owed: 398_00, premium: 1253_00, .. })
}

test "a late change reverses and reissues a later RENEW" {
  var account = with_second_car()
  renewal = Change { policy: "P", number: 3, action: :renew(day("2027-01-01"), day("2028-01-01")) }
  changes = [renewal, amending(4, "11-01", "AREA=CITY"), renewal]
  statement = account.post(changes, RateTable.read(rate_table))
  expect statement.entries[1].outcome is :posted(postings)
    and postings.map(posting => posting.amount()) == [-1095_00, 91_50, 1642_50]
  expect statement.entries[2].outcome == :repeat
}

test "a change that's sent again isn't charged again" {
  var account = with_second_car()
  statement =
    account.post([opening(1), amending(2, "05-01", "CAR2=SUV")], RateTable.read(rate_table))
  expect statement.entries.map(entry => entry.outcome) == [:repeat, :repeat]
  expect statement.balance is none
}

test "a held change leaves the account as it was" {
  (change, hold) = each(
    (amending(2, "05-01", "CAR2=SEDAN"), Hold.number_reused),
    (opening(3), Hold.contradicts(:already_open(1))),
    (amending(3, "05-01", "CAR2=SEDAN"), Hold.contradicts(:same_day(2, "CAR2"))),
    (amending(3, "03-01", "AREA=MOON"), Hold.unpriced(:no_rate("AREA", "MOON"))),
  )
  var account = with_second_car()
  expect account.post([change], RateTable.read(rate_table)).entries[0].outcome == :held(hold)
  expect account == with_second_car()
}

test "a change that comes before its policy is held, and can be sent again" {
  var account = Account.new()
  early = amending(2, "05-01", "CAR2=SUV")
  statement = account.post([early, opening(1), early], RateTable.read(rate_table))
  expect statement.entries[0].outcome == :held(:contradicts(:no_policy))
  expect account == with_second_car()
}

test "a change is a repeat whatever order its fields are sent in" {
  var account = with_second_car()
  changes = [amending(3, "03-01", "AREA=CITY CAR1="), amending(3, "03-01", "CAR1= AREA=CITY")]
  expect account.post(changes, RateTable.read(rate_table)).entries[1].outcome == :repeat
}

test "a removal stays in force when the change that added its field is voided" {
  var account = with_second_car()
  changes = [amending(3, "06-01", "CAR2="), Change { policy: "P", number: 4, action: :void(2) }]
  expect account.post(changes, RateTable.read(rate_table)).balance is some(balance)
    and balance.periods.map(period => period.premium) == [151_00, 214_00]
}

test "STALE-DEL names the first such field on the form, and not the earliest DEL" {
  var account = with_second_car()
  removals = [
    amending(3, "09-01", "CAR1="),
    amending(4, "10-01", "CAR2="),
    amending(5, "06-01", "CAR1= CAR2="),
  ]
  _ = account.post(removals, RateTable.read(rate_table))
  (edits, number, field) =
    each(("AREA=CITY CAR2=SUV CAR1=SUV", 4, "CAR2"), ("CAR1=SUV CAR2=SUV", 3, "CAR1"))
  expect account.post([amending(6, "07-01", edits)], RateTable.read(rate_table)).entries[0].outcome
    == :held(:stale_removal(StaleRemoval { number, field }))
}

// This is a limit that README.md gives.
test "a new car that's sent before the DEL's correction is still ended by that DEL" {
  var account = with_second_car()
  changes = [
    amending(3, "09-01", "CAR2="),
    amending(4, "07-01", "CAR2=SEDAN"),
    amending(5, "06-01", "CAR2="),
  ]
  expect account.post(changes, RateTable.read(rate_table)).balance is some(balance)
    and balance.periods.map(period => period.fields.get("CAR2") else "")
      == ["", "SUV", "", "SEDAN", ""]
}
