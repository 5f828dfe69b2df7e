// Lemmas that add up the days of policy years.
part of years

proof fn starts_at_start(start: Day) { claim anniversary(start, 0) == start }

proof fn comes_later(start: Day, years: Int) {
  require years >= 0
  claim anniversary(start, years) >= start + years
  decreases years

  if years > 0 { comes_later(start, years - 1) }
}

proof fn days_add_up(start: Day, years: Int, day: Int) {
  require years >= 0 and anniversary(start, years) <= day <= anniversary(start, years + 1)
  claim years_by(start, day) == if day == anniversary(start, years + 1) { years + 1 } else { years }
  claim parts_before(start, day)
    == years * parts_per_year
      + (day - anniversary(start, years)) * (parts_per_year / year_length(start, years))
  decreases day - start + years

  comes_later(start, years)
  if day > anniversary(start, years) {
    days_add_up(start, years, day - 1)
  } else if years > 0 {
    days_add_up(start, years - 1, day)
  } else {
    starts_at_start(start)
  }
}

pub proof fn years_are_whole(start: Day, years: Int) {
  require years >= 0
  claim parts_before(start, anniversary(start, years)) == years * parts_per_year

  days_add_up(start, years, anniversary(start, years))
}
