// Lemmas that add up the days of policy years.
part of years

proof fn starts_at_start(start: Day) {
  claim anniversary(start, 0) == start

  time.day_number_matches_epoch_day(time.Date.from_day_number(start))
  time.date_round_trip_from_day(start)
}

proof fn comes_later(start: Day, years: Int) {
  require years >= 0
  claim anniversary(start, years) >= start + years
  decreases years

  if years == 0 {
    starts_at_start(start)
  } else {
    comes_later(start, years - 1)
    prove year_length(start, years - 1) >= 365
  }
}

proof fn days_add_up(start: Day, years: Int, day: Int) {
  require years >= 0 and anniversary(start, years) <= day <= anniversary(start, years + 1)
  claim years_by(start, day) == if day == anniversary(start, years + 1) { years + 1 } else { years }
  claim parts_before(start, day)
    == years * parts_per_year
      + (day - anniversary(start, years)) * (parts_per_year / year_length(start, years))
  decreases day - start + years

  comes_later(start, years)
  prove 365 <= year_length(start, years) <= 366
  if day > anniversary(start, years) {
    days_add_up(start, years, day - 1)
  } else if years > 0 {
    prove 365 <= year_length(start, years - 1) <= 366
    days_add_up(start, years - 1, day)
  } else {
    starts_at_start(start)
  }
}

pub proof fn years_are_whole(start: Day, years: Int) {
  require years >= 0
  claim parts_before(start, anniversary(start, years)) == years * parts_per_year

  prove year_length(start, years) >= 365

  days_add_up(start, years, anniversary(start, years))
}

pub proof fn never_goes_back(start: Day, from: Int, until: Int) {
  require from <= until
  claim parts_before(start, from) <= parts_before(start, until)
  decreases until - from

  if from < until { never_goes_back(start, from, until - 1) }
}
