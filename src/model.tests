// A slow, plain version of the rules for one policy. It looks up and prices each stretch of the
// term by itself, has its own calendar, and calls none of the program's code.

// Terms begin on each side of a leap day, and in centuries with and without one.
pub table Start | year: Int | month: Int | day: Int {
  plain         | 2026      | 1          | 2
  year_before   | 2027      | 2          | 28
  under_a_year  | 2027      | 3          | 1
  year_end      | 2027      | 12         | 29
  week_before   | 2028      | 2          | 26
  leap_day      | 2028      | 2          | 29
  day_after     | 2028      | 3          | 1
  plain_century | 2100      | 2          | 26
  leap_century  | 2000      | 2          | 26
}

// A term is six stretches of this many days.
pub table Stretch | days: Int {
  day             | 1
  two_months      | 61
  five_months     | 150
  ten_months      | 300
}

pub data Term { start: Start, stretch: Stretch }

// Dates are numbered by stretches. The first is the day before the term, and the last is its
// expiry.
pub type Date = Int where 1 <= it <= 8
const start = 2
const expiry = 8

type CalendarDay = (Int, Int, Int)

fn month_size(year: Int, month: Int) -> Int {
  is_leap = year % 4 == 0 and (year % 100 != 0 or year % 400 == 0)
  [31, if is_leap { 29 } else { 28 }, 31, 30, 31, 30, 31, 31, 30, 31, 30, 31][month - 1]
}

fn Term.after(self, days: Int) -> CalendarDay {
  var year = @start.year, month = @start.month, day = @start.day + days
  if day == 0 { return (year, month - 1, month_size(year, month - 1)) }
  while day > month_size(year, month) {
    day -= month_size(year, month)
    year += month / 12
    month = month % 12 + 1
  }

  (year, month, day)
}

fn written(date: CalendarDay) -> Text { "{date.0}-{date.1.zero_pad(2)}-{date.2.zero_pad(2)}" }

fn Term.written(self, date: Int) -> Text {
  written(@after(if date < start { -1 } else { (date - start) * @stretch.days }))
}

// Returns the length of each policy year, for as many as the longest term touches.
fn Term.year_sizes(self) -> List<Int> {
  var sizes = List<Int>()
  for years in 1..=5 {
    is_early = @after(sizes.sum() + 365) < (@start.year + years, @start.month, @start.day)
    sizes.push(if is_early { 366 } else { 365 })
  }

  sizes
}

// Charges are in cents, and factors in ten-thousandths. An empty value removes the field.
pub table Choice | field: Str | value: Str | charge: Int | factor: Int {
  rural          | "AREA"     | "RURAL"    | 0           | 10_000
  town           | "AREA"     | "TOWN"     | 0           | 11_337
  city           | "AREA"     | "CITY"     | 0           | 15_000
  sedan          | "CAR1"     | "SEDAN"    | 365_00      | 10_000
  suv            | "CAR1"     | "SUV"      | 730_00      | 10_000
  no_car         | "CAR1"     | ""         | 0           | 10_000
  moped          | "CAR2"     | "MOPED"    | 100_00      | 10_000
  no_moped       | "CAR2"     | ""         | 0           | 10_000
}

// The undated rows that a run may be given.
pub type Prices = usual | dearer_sedan | dearer_suv | no_town | no_sedan | huge_moped

// Returns a choice's charge, or none if the table has no row for it.
table charge_for(prices: Prices, choice: Choice) -> Int? {
  :dearer_sedan | :sedan => 400_01
  :dearer_suv   | :suv   => 999_99
  :no_town      | :town  => none
  :no_sedan     | :sedan => none
  :huge_moped   | :moped => 99_999_634_99  // With a sedan in the country, this is the most that fits.
  _             | _      => choice.charge
}

// A row for a choice, or for any value of its field, that's dated around the start of some term.
pub data Dated { choice: Choice, is_for_any: Bool, charge: u16, start: Start, days_later: Offset }
pub type Offset = Int where -1 <= it <= 400

pub data Sheet { prices: Prices = :usual, dated: List<Dated> = [] }

// Dates sort as they're written, and an empty one comes first.
data Row { field: Text, value: Text, charge: Int, factor: Int, from: Text }

fn Sheet.rows(self) -> List<Row> {
  var rows = List<Row>()
  for choice in Choice.all.filter(choice => choice.value != "") {
    charge = charge_for(@prices, choice) else continue
    rows.push(Row {
      field: choice.field,
      value: choice.value,
      charge,
      factor: choice.factor,
      from: "",
    })
  }

  for Dated { choice, is_for_any, charge, start: near, days_later } in @dated {
    field: Text = choice.field
    value: Text = if is_for_any or choice.value == "" { "*" } else { choice.value }
    from = written(Term { start: near, stretch: :day }.after(days_later))
    if rows.any(row => row.field == field and row.value == value and row.from == from) { continue }
    rows.insert(Int(charge) % rows.size, Row { field, value, charge, factor: choice.factor, from })
  }

  rows
}

pub fn Sheet.csv(self) -> Text {
  var text = "field,value,charge,factor,from\n"
  for row in @rows() {
    factor = "{row.factor / 10_000}.{(row.factor % 10_000).zero_pad(4)}"
    text += "{row.field},{row.value},{dollars(row.charge)},{factor},{row.from}\n"
  }

  text
}

// Takes the rows that aren't from after the policy's start, earliest first.
fn row_for(rows: [Row], choice: Choice) -> Row? {
  rows.last_where(row => row.field == choice.field and row.value == choice.value)
    else rows.last_where(row => row.field == choice.field and row.value == "*")
}

// `open_empty` is a NEW whose term has no days.
pub type Request = open | open_empty | amend(Date, Choice, Choice) | cancel(Date) | void(Target)
pub type Target = Int where 1 <= it <= 6

pub data Form { number: Int, request: Request }

fn Form.date(self) -> Int {
  match @request {
    :amend(date, _, _) | :cancel(date) => date
    :open | :open_empty | :void(_) => start
  }
}

fn Form.choices(self) -> List<Choice> {
  match @request {
    :open | :open_empty => [:rural, :sedan]
    :amend(_, first, second) => if first.field == second.field { [first] } else { [first, second] }
    :cancel(_) | :void(_) => []
  }
}

fn Form.name(self) -> Text { "change {@number.zero_pad(3)}" }

// Returns the choices that the forms have made by a date.
fn cover(forms: [Form], date: Int) -> List<Choice> {
  made = forms
    .filter(form => form.date() <= date)
    .sorted_by(form => form.date())
    .flat_map(form => form.choices())
  Choice.all.filter(
    choice => choice.value != "" and made.last_where(other => other.field == choice.field) == choice
  )
}

fn is_covered(forms: [Form], date: Int) -> Bool {
  start <= date < expiry
    and not forms.is_empty()
    and not forms.any(form => form.request is :cancel(from) and from <= date)
}

fn annual(choices: [Choice], rows: [Row]) -> Int {
  used = choices.map(choice => row_for(rows, choice) else panic("it would have been held"))
  factor = used.first_where(row => row.field == "AREA")?.factor else 10_000
  (used.sum(row => row.charge) * factor + 5_000) / 10_000
}

// Returns the code and the explanation, if a new form contradicts those in force.
fn contradiction(forms: [Form], new: Form) -> Text? {
  if new.request is :open | :open_empty {
    if forms.first() is some(first) { return "OPEN {first.name()} has already opened this policy" }
    if new.request is :open { return none }
    return "TERM the policy has to expire after it starts"
  }

  if forms.is_empty() { return "NO-POLICY no NEW has opened this policy" }
  others = forms[1..]
  if new.request is :void(target) {
    if others.any(form => form.number == target) { return none }
    return "NO-CHANGE change 00{target} isn't a CHANGE or a CANCEL that's in force"
  }

  date = new.date()
  if date < start or date >= expiry { return "TERM its date is outside the policy's term" }
  cancel = others.first_where(form => form.request is :cancel(_))
  if cancel is some(form) and form.date() <= date {
    return "CANCELED {form.name()} has canceled the policy by that date"
  }

  if new.request is :cancel(_) {
    erased = try (cancel else others.first_where(form => form.date() >= date))
    return "ERASES it would erase {erased.name()}"
  }

  for rival in others.filter(form => form.date() == date) {
    for choice in new.choices() {
      if rival.choices().any(other => other.field == choice.field and other != choice) {
        return "SAME-DAY {rival.name()} alters {choice.field} differently on that date"
      }
    }
  }

  had = cover(forms, date).map(choice => choice.field)
  missing =
    try new.choices().first_where(choice => choice.value == "" and not had.has(choice.field))
  "NO-FIELD the policy has no {missing.field} to remove on that date"
}

// Each change is charged for the cover as it left it, so each of those covers needs a price.
fn price_problem(forms: [Form], rows: [Row]) -> Text? {
  for at, form in forms {
    choices = cover(forms[..at + 1], form.date())
    if choices.first_where(choice => row_for(rows, choice) is none) is some(unrated) {
      return "NO-RATE the rate table has no row for {unrated.field} {unrated.value}"
    }

    if annual(choices, rows) > 99_999_999_99 {
      return "TOO-LARGE the annual premium would be over 99999999.99"
    }
  }

  none
}

// Returns the forms that are in force after a new one, in effective order.
fn with_form(forms: [Form], new: Form) -> List<Form> {
  if new.request is :void(target) { return forms.filter(form => form.number != target) }
  (forms + [new]).sorted_by(form => form.date())
}

fn dollars(cents: Int) -> Text {
  "{if cents < 0 { "-" } else { "" }}{cents.abs() / 100}.{(cents.abs() % 100).zero_pad(2)}"
}

pub data Billed { form: Form, amount: Int }

// `billed` has the forms in force, in effective order, with what was last charged for each.
pub data Model { policy: Text, term: Term, accepted: List<Form> = [], billed: List<Billed> = [] }

pub fn Model.records(self, form: Form) -> Text {
  date = @term.written(form.date())
  action = match form.request {
    :open => "NEW    {date} {@term.written(expiry)}"
    :open_empty => "NEW    {date} {date}"
    :amend(_, _, _) => "CHANGE {date}"
    :cancel(_) => "CANCEL {date}"
    :void(target) => "VOID   00{target}"
  }

  var text = "HDR {@policy.pad_end(12)} {form.number.zero_pad(3)} {action}\n"
  for choice in form.choices() {
    text += if choice.value == "" {
      "DEL {choice.field}\n"
    } else {
      "FLD {choice.field.pad_end(12)} {choice.value}\n"
    }
  }

  text
}

fn Model.in_force(self) -> List<Form> { @billed.map(charge => charge.form) }

fn Model.premium_before(self, forms: [Form], until: Int, rows: [Row]) -> Int {
  // This is in parts of a cent that both lengths of year divide.
  parts = 365 * 366
  var sum = 0, year_start = 0
  for size in @term.year_sizes() {
    for date in 1..until {
      from = (date - start) * @term.stretch.days
      days = min(from + @term.stretch.days, year_start + size) - max(from, year_start)
      if days > 0 and is_covered(forms, date) {
        sum += annual(cover(forms, date), rows) * days * (parts / size)
      }
    }

    year_start += size
  }

  sum / parts + if 2 * (sum % parts) >= parts { 1 } else { 0 }
}

fn Model.posting(self, tag: Str, form: Form, amount: Int) -> Text {
  "{tag} {@policy} {form.number.zero_pad(3)} {@term.written(form.date())} {dollars(amount)}"
}

// Reverses and reissues every change after the new one, and from any whose price has changed.
fn Model.accept(edit self, new: Form, rows: [Row]) -> List<Text> {
  forms = with_form(@in_force(), new)
  var due = List<Billed>()
  for at, form in forms {
    premium = @premium_before(forms[..at + 1], expiry, rows)
    due.push(Billed { form, amount: premium - due.sum(charge => charge.amount) })
  }

  var reversals = List<Text>()
  while @billed.last() is some(last) and @billed != due.first_items(@billed.size) {
    reversals.push(@posting("REV", last.form, -last.amount))
    _ = @billed.pop()
  }

  issues = due[@billed.size..].map(charge => {
    @posting(if charge.form == new { "ISS" } else { "REI" }, charge.form, charge.amount)
  })

  @accepted.push(new)
  @billed = due
  reversals + issues
}

fn Model.periods(self, rows: [Row]) -> List<Text> {
  forms = @in_force()
  var records = List<Text>(), from = start
  for until in start + 1..=expiry {
    if until < expiry and not forms.any(form => form.date() == until) { continue }
    if not is_covered(forms, from) { break }
    choices = cover(forms, from)
    dates = "{@term.written(from)} {@term.written(until)}"
    premium = @premium_before(forms, until, rows) - @premium_before(forms, from, rows)
    records.push("PER {@policy} {dates} {dollars(annual(choices, rows))} {dollars(premium)}")
    for choice in choices { records.push("VAL {choice.field} {choice.value}") }
    from = until
  }

  records
}

// Returns the policy's records for one run, without their padding.
pub fn Model.run(edit self, forms: [Form], sheet: Sheet) -> List<Text> {
  rows = sheet.rows().filter(row => row.from <= @term.written(start)).sorted_by(row => row.from[..])
  earlier = @billed.sum(charge => charge.amount)
  accepted_before = @accepted.size
  var records = List<Text>()
  for form in forms {
    about = "{@policy} {form.number.zero_pad(3)}"
    if @accepted.first_where(other => other.number == form.number) is some(known) {
      records.push(
        if @records(known).lines().sorted() == @records(form).lines().sorted() {
          "DUP {about}"
        } else {
          "HLD {about} REUSED a different change already has this number"
        }
      )
    } else if contradiction(@in_force(), form) is some(reason) {
      records.push("HLD {about} {reason}")
    } else if price_problem(with_form(@in_force(), form), rows) is some(reason) {
      records.push("HLD {about} {reason}")
    } else {
      records += @records(form).lines().map(line => line.words().list().join(" "))
      records += @accept(form, rows)
    }
  }

  if @accepted.size == accepted_before { return records }
  premium = @premium_before(@in_force(), expiry, rows)
  records
    + @periods(rows)
    + ["NET {@policy} {dollars(earlier)} {dollars(premium - earlier)} {dollars(premium)}"]
}
