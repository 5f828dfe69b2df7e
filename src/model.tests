// A slow, plain version of the rules for one policy. It looks up and prices each stretch of a
// term by itself, has its own calendar, and calls none of the program's code.

// Terms begin on each side of a leap day, and in centuries with and without one.
pub table Start | year: Int | month: Int | day: Int {
  plain         | 2026      | 1          | 2
  year_before   | 2027      | 2          | 28
  under_a_year  | 2027      | 3          | 1
  year_end      | 2027      | 12         | 29
  week_before   | 2028      | 2          | 26
  leap_day      | 2028      | 2          | 29
  day_after     | 2028      | 3          | 1
  plain_century | 2100      | 2          | 26
  leap_century  | 2000      | 2          | 26
}

// The NEW's term is six stretches of this many days.
pub table Stretch | days: Int {
  day             | 1
  two_months      | 61
  five_months     | 150
  ten_months      | 300
}

pub data Term { start: Start, stretch: Stretch }

// Dates are numbered by stretches. The first is the day before the NEW's term, and the last is its
// expiry. Renewals can use the later ones.
pub type Date = Int where 1 <= it <= 8
pub type LaterDate = Int where 8 <= it <= 14
pub type AnyDate = Int where 1 <= it <= 14
const start = 2
const expiry = 8

type CalendarDay = (Int, Int, Int)

fn month_size(year: Int, month: Int) -> Int {
  is_leap = year % 4 == 0 and (year % 100 != 0 or year % 400 == 0)
  [31, if is_leap { 29 } else { 28 }, 31, 30, 31, 30, 31, 31, 30, 31, 30, 31][month - 1]
}

fn Term.after(self, days: Int) -> CalendarDay {
  var year = @start.year, month = @start.month, day = @start.day + days
  if day == 0 { return (year, month - 1, month_size(year, month - 1)) }
  while day > month_size(year, month) {
    day -= month_size(year, month)
    year += month / 12
    month = month % 12 + 1
  }

  (year, month, day)
}

fn written(date: CalendarDay) -> Text { "{date.0}-{date.1.zero_pad(2)}-{date.2.zero_pad(2)}" }

fn Term.days_to(self, date: Int) -> Int {
  if date < start { -1 } else { (date - start) * @stretch.days }
}

fn Term.written(self, date: Int) -> Text { written(@after(@days_to(date))) }

// Returns the length of each policy year from a date, for as many as the longest term touches.
fn Term.year_sizes(self, from: Int) -> List<Int> {
  (year, month, day) = @after(@days_to(from))
  var sizes = List<Int>()
  for years in 1..=5 {
    is_early = @after(@days_to(from) + sizes.sum() + 365) < (year + years, month, day)
    sizes.push(if is_early { 366 } else { 365 })
  }

  sizes
}

// Charges are in cents, and factors in ten-thousandths. An empty value removes the field.
pub table Choice | field: Str | value: Str | charge: Int | factor: Int {
  rural          | "AREA"     | "RURAL"    | 0           | 10_000
  town           | "AREA"     | "TOWN"     | 0           | 11_337
  city           | "AREA"     | "CITY"     | 0           | 15_000
  sedan          | "CAR1"     | "SEDAN"    | 365_00      | 10_000
  misspelled     | "CAR1"     | "Sedan"    | 365_00      | 10_000
  suv            | "CAR1"     | "SUV"      | 730_00      | 10_000
  no_car         | "CAR1"     | ""         | 0           | 10_000
  moped          | "CAR2"     | "MOPED"    | 100_00      | 10_000
  no_moped       | "CAR2"     | ""         | 0           | 10_000
}

// The undated rows that a run may be given.
pub type Prices = usual | dearer_sedan | dearer_suv | no_town | no_sedan | huge_moped | any_car

// Returns a choice's charge, or none if the table has no row for it.
table charge_for(prices: Prices, choice: Choice) -> Int? {
  :dearer_sedan | :sedan      => 400_01
  :dearer_suv   | :suv        => 999_99
  :no_town      | :town       => none
  :no_sedan     | :sedan      => none
  _             | :misspelled => none
  :huge_moped   | :moped      => 99_999_634_99  // With a sedan in the country, this is the most that fits.
  _             | _           => choice.charge
}

// A row for a choice, or for any value of its field, that's dated around the start of some term.
// With `renewal`, that's a later term's.
pub data Dated {
  choice: Choice,
  is_for_any: Bool,
  charge: u16,
  start: Start,
  days_later: Offset,
  renewal: (Stretch, AnyDate)? = none,
}

pub type Offset = Int where -1 <= it <= 400

pub data Sheet { prices: Prices = :usual, dated: List<Dated> = [] }

// Dates sort as they're written, and an empty one comes first.
data Row { field: Text, value: Text, charge: Int, factor: Int, from: Text }

fn Sheet.rows(self) -> List<Row> {
  var rows = List<Row>()
  for choice in Choice.all.filter(choice => choice.value != "") {
    charge = charge_for(@prices, choice) else continue
    rows.push(Row {
      field: choice.field,
      value: choice.value,
      charge,
      factor: choice.factor,
      from: "",
    })
  }

  if @prices is :any_car {
    rows.push(Row { field: "CAR1", value: "*", charge: 1000_00, factor: 10_000, from: "" })
  }

  for Dated { choice, is_for_any, charge, start: near, days_later, renewal } in @dated {
    field: Text = choice.field
    value: Text = if is_for_any or choice.value == "" { "*" } else { choice.value }
    term = Term { start: near, stretch: renewal?.0 else :day }
    from = written(term.after(max(term.days_to(renewal?.1 else start), 0) + days_later))
    if rows.any(row => row.field == field and row.value == value and row.from == from) { continue }
    rows.insert(Int(charge) % rows.size, Row { field, value, charge, factor: choice.factor, from })
  }

  rows
}

pub fn Sheet.csv(self) -> Text {
  var text = "field,value,charge,factor,from\n"
  for row in @rows() {
    factor = "{row.factor / 10_000}.{(row.factor % 10_000).zero_pad(4)}"
    text += "{row.field},{row.value},{dollars(row.charge)},{factor},{row.from}\n"
  }

  text
}

// Takes the rows that aren't from after a term's start, earliest first.
fn row_for(rows: [Row], choice: Choice) -> Row? {
  rows.last_where(row => row.field == choice.field and row.value == choice.value)
    else rows.last_where(row => row.field == choice.field and row.value == "*")
}

// `open_empty` is a NEW whose term has no days.
pub type Request =
  | open
  | open_empty
  | renew(AnyDate, AnyDate)
  | amend(AnyDate, Choice, Choice)
  | cancel(AnyDate)
  | void(Target)

pub type Target = Int where 0 <= it <= 6

pub data Form { number: Int, request: Request }

fn Form.date(self) -> Int {
  match @request {
    :renew(date, _) | :amend(date, _, _) | :cancel(date) => date
    :open | :open_empty | :void(_) => start
  }
}

// Returns the expiry of the term that a form begins, or else its own date.
fn Form.expiry(self) -> Int {
  match @request {
    :open => expiry
    :renew(_, until) => until
    else => @date()
  }
}

fn Form.begins_term(self) -> Bool { @request is :open | :renew(_, _) }

fn Form.has(self, date: Int) -> Bool { @date() <= date < @expiry() }

fn Form.choices(self) -> List<Choice> {
  match @request {
    :open | :open_empty => [:rural, :sedan]
    :amend(_, first, second) => if first.field == second.field { [first] } else { [first, second] }
    :renew(_, _) | :cancel(_) | :void(_) => []
  }
}

fn Form.name(self) -> Text { "change {@number.zero_pad(3)}" }

// Returns the choices that the forms have made by a date.
fn cover(forms: [Form], date: Int) -> List<Choice> {
  made = forms
    .filter(form => form.date() <= date)
    .sorted_by(form => form.date())
    .flat_map(form => form.choices())
  Choice.all.filter(
    choice => choice.value != "" and made.last_where(other => other.field == choice.field) == choice
  )
}

// Returns the NEW or the RENEW whose term a form is in.
fn term_of(forms: [Form], form: Form) -> Form {
  forms.first_where(term => term.has(form.date())) else panic("it would have been held")
}

fn is_canceled(forms: [Form], date: Int) -> Bool {
  forms.any(form => form.request is :cancel(from) and from <= date)
}

fn is_covered(forms: [Form], date: Int) -> Bool {
  forms.any(term => term.has(date)) and not is_canceled(forms, date)
}

fn annual(choices: [Choice], rows: [Row]) -> Int {
  used = choices.map(choice => row_for(rows, choice) else panic("it would have been held"))
  factor = used.first_where(row => row.field == "AREA")?.factor else 10_000
  (used.sum(row => row.charge) * factor + 5_000) / 10_000
}

fn erasure(erased: [Form]) -> Text? {
  named = try (erased.first_where(form => form.request is :cancel(_)) else erased.first())
  "ERASES it would erase {named.name()}"
}

// Returns the code and the explanation, if a new form contradicts those in force.
fn contradiction(forms: [Form], new: Form) -> Text? {
  if new.request is :open | :open_empty {
    if forms.first() is some(first) { return "OPEN {first.name()} has already opened this policy" }
    if new.request is :open { return none }
    return "TERM the policy has to expire after it starts"
  }

  if forms.is_empty() { return "NO-POLICY no NEW has opened this policy" }
  others = forms[1..]
  if new.request is :void(target) {
    voided = others.first_where(form => form.number == target)
      else return "NO-CHANGE change 00{target} isn't a CHANGE or a CANCEL that's in force"
    return erasure(others.filter(form => form != voided and voided.has(form.date())))
  }

  date = new.date()
  if new.begins_term() and new.expiry() <= date {
    return "TERM the policy has to expire after it starts"
  }

  if date < start or not (new.begins_term() or forms.any(term => term.has(date))) {
    return "TERM its date is outside the policy's term"
  }

  cancel = others.first_where(form => form.request is :cancel(_))
  if cancel is some(form) and form.date() <= date {
    return "CANCELED {form.name()} has canceled the policy by that date"
  }

  if new.begins_term() {
    for shared in date..new.expiry() {
      term = forms.first_where(form => form.has(shared)) else continue
      return "OVERLAP it overlaps the term of {term.name()}"
    }
  }

  if new.request is :cancel(_) {
    return erasure(others.filter(form => form.date() >= date and not form.begins_term()))
  }

  for rival in others.filter(form => form.date() == date) {
    for choice in new.choices() {
      if rival.choices().any(other => other.field == choice.field and other != choice) {
        return "SAME-DAY {rival.name()} alters {choice.field} differently on that date"
      }
    }
  }

  had = cover(forms, date).map(choice => choice.field)
  missing =
    try new.choices().first_where(choice => choice.value == "" and not had.has(choice.field))
  "NO-FIELD the policy has no {missing.field} to remove on that date"
}

// Returns the code and the explanation, if a CHANGE sets a field that the policy lacks on its date,
// and the next change to that field removes it.
fn stale_removal(forms: [Form], new: Form) -> Text? {
  had = cover(forms, new.date()).map(choice => choice.field)
  for choice in new.choices().filter(choice => choice.value != "" and not had.has(choice.field)) {
    next = forms.first_where(form => {
      form.date() > new.date() and form.choices().any(other => other.field == choice.field)
    }) else continue

    if next.choices().any(other => other.field == choice.field and other.value == "") {
      return "STALE-DEL {next.name()} would then remove {choice.field}"
    }
  }

  none
}

fn plain(value: Str) -> Text {
  value.upper_ascii().replace(" ", "").replace("\u{A0}", "").replace("\u{200B}", "")
}

// Returns the code and the explanation, if `*` would price a value that looks like another row's.
fn Model.misspelling(self, new: Form, all_rows: [Row]) -> Text? {
  for choice in new.choices().filter(choice => choice.value != "") {
    rows = @rows_for(term_of(in_force(@accepted + [new]), new), all_rows)
    if row_for(rows, choice)?.value == "*"
        and rows.any(row => row.field == choice.field and plain(row.value) == plain(choice.value)) {
      return "SPELLING the rate table spells this {choice.field} differently"
    }
  }

  none
}

// Each change is charged for the cover as it left it, so each of those covers needs a price.
fn Model.price_problem(self, forms: [Form], all_rows: [Row]) -> Text? {
  for at, form in forms {
    rows = @rows_for(term_of(forms, form), all_rows)
    choices = cover(forms[..at + 1], form.date())
    in_form_order = form.choices().filter(choice => choices.has(choice)) + choices
    if in_form_order.first_where(choice => row_for(rows, choice) is none) is some(unrated) {
      return "NO-RATE the rate table has no row for {unrated.field} {unrated.value}"
    }

    if annual(choices, rows) > 99_999_999_99 {
      return "TOO-LARGE the annual premium would be over 99999999.99"
    }
  }

  none
}

// Returns the accepted forms that are in force, in effective order. A voided form is as if it had
// never been made, and a CANCEL withdraws every term that starts after its date.
fn in_force(accepted: [Form]) -> List<Form> {
  made = accepted.filter(form => {
    form.request is not :void(_)
      and not accepted.any(other => other.request is :void(target) and target == form.number)
  })

  made
    .filter(form => not (form.begins_term() and is_canceled(made, form.date() - 1)))
    .sorted_by(form => (form.date(), not form.begins_term()))
}

fn dollars(cents: Int) -> Text {
  "{if cents < 0 { "-" } else { "" }}{cents.abs() / 100}.{(cents.abs() % 100).zero_pad(2)}"
}

pub data Billed { form: Form, amount: Int }

// `billed` has the forms in force, in effective order, with what was last charged for each.
pub data Model { policy: Text, term: Term, accepted: List<Form> = [], billed: List<Billed> = [] }

pub fn Model.records(self, form: Form) -> Text {
  date = @term.written(form.date())
  action = match form.request {
    :open => "NEW    {date} {@term.written(expiry)}"
    :open_empty => "NEW    {date} {date}"
    :renew(_, until) => "RENEW  {date} {@term.written(until)}"
    :amend(_, _, _) => "CHANGE {date}"
    :cancel(_) => "CANCEL {date}"
    :void(target) => "VOID   00{target}"
  }

  var text = "HDR {@policy.pad_end(12)} {form.number.zero_pad(3)} {action}\n"
  for choice in form.choices() {
    text += if choice.value == "" {
      "DEL {choice.field}\n"
    } else {
      "FLD {choice.field.pad_end(12)} {choice.value}\n"
    }
  }

  text
}

fn Model.in_force(self) -> List<Form> { @billed.map(charge => charge.form) }

fn Model.rows_for(self, term: Form, all_rows: [Row]) -> List<Row> {
  from = @term.written(term.date())
  all_rows.filter(row => row.from <= from)
}

fn billed_in(term: Form, billed: [Billed]) -> Int {
  billed.filter(charge => term.has(charge.form.date())).sum(charge => charge.amount)
}

// Returns what a term's days cost, up to a date.
fn Model.premium_before(self, forms: [Form], term: Form, until: Int, all_rows: [Row]) -> Int {
  rows = @rows_for(term, all_rows)

  // This is in parts of a cent that both lengths of year divide.
  parts = 365 * 366
  var sum = 0, year_start = 0
  for size in @term.year_sizes(term.date()) {
    for date in term.date()..until {
      from = (date - term.date()) * @term.stretch.days
      days = min(from + @term.stretch.days, year_start + size) - max(from, year_start)
      if days > 0 and is_covered(forms, date) {
        sum += annual(cover(forms, date), rows) * days * (parts / size)
      }
    }

    year_start += size
  }

  sum / parts + if 2 * (sum % parts) >= parts { 1 } else { 0 }
}

fn Model.posting(self, tag: Str, form: Form, amount: Int) -> Text {
  "{tag} {@policy} {form.number.zero_pad(3)} {@term.written(form.date())} {dollars(amount)}"
}

// Reverses and reissues every change after the new one, and from any whose price has changed.
fn Model.accept(edit self, new: Form, rows: [Row]) -> List<Text> {
  forms = in_force(@accepted + [new])
  var due = List<Billed>()
  for at, form in forms {
    term = term_of(forms, form)
    premium = @premium_before(forms[..at + 1], term, term.expiry(), rows)
    due.push(Billed { form, amount: premium - billed_in(term, due) })
  }

  var reversals = List<Text>()
  while @billed.last() is some(last) and @billed != due.first_items(@billed.size) {
    reversals.push(@posting("REV", last.form, -last.amount))
    _ = @billed.pop()
  }

  issues = due[@billed.size..].map(charge => {
    @posting(if charge.form == new { "ISS" } else { "REI" }, charge.form, charge.amount)
  })

  @accepted.push(new)
  @billed = due
  reversals + issues
}

fn Model.periods(self, term: Form, all_rows: [Row]) -> List<Text> {
  forms = @in_force()
  rows = @rows_for(term, all_rows)
  var records = List<Text>(), from = term.date()
  for until in term.date() + 1..=term.expiry() {
    if until < term.expiry() and not forms.any(form => form.date() == until) { continue }
    if not is_covered(forms, from) { break }
    choices = cover(forms, from)
    dates = "{@term.written(from)} {@term.written(until)}"
    premium = @premium_before(forms, term, until, rows) - @premium_before(forms, term, from, rows)
    records.push("PER {@policy} {dates} {dollars(annual(choices, rows))} {dollars(premium)}")
    for choice in choices { records.push("VAL {choice.field} {choice.value}") }
    from = until
  }

  records
}

// Takes what was billed when the run began.
fn Model.term_totals(self, before: [Billed], rows: [Row]) -> List<Text> {
  if not @accepted.any(form => form.request is :renew(_, _)) { return [] }
  var records = List<Text>()
  for term in @accepted
      .filter(form => form.begins_term())
      .sorted_by(form => (form.date(), form.number)) {
    was_in_force = before.any(charge => charge.form == term)
    is_in_force = @in_force().has(term)
    if not (was_in_force or is_in_force) { continue }
    earlier = if was_in_force { billed_in(term, before) } else { 0 }
    premium = if is_in_force { @premium_before(@in_force(), term, term.expiry(), rows) } else { 0 }
    dates = "{@term.written(term.date())} {@term.written(term.expiry())}"
    records.push("TRM {@policy} {term.number.zero_pad(3)} {dates} {amounts(earlier, premium)}")
  }

  records
}

fn amounts(earlier: Int, premium: Int) -> Text {
  "{dollars(earlier)} {dollars(premium - earlier)} {dollars(premium)}"
}

// Returns the policy's records for one run, without their padding.
pub fn Model.run(edit self, forms: [Form], sheet: Sheet) -> List<Text> {
  rows = sheet.rows().sorted_by(row => row.from[..])
  before = copy @billed
  accepted_before = @accepted.size
  var records = List<Text>()
  for form in forms {
    about = "{@policy} {form.number.zero_pad(3)}"
    if @accepted.first_where(other => other.number == form.number) is some(known) {
      records.push(
        if @records(known).lines().sorted() == @records(form).lines().sorted() {
          "DUP {about}"
        } else {
          "HLD {about} REUSED a different change already has this number"
        }
      )
    } else if contradiction(@in_force(), form) is some(reason) {
      records.push("HLD {about} {reason}")
    } else if stale_removal(@in_force(), form) is some(reason) {
      records.push("HLD {about} {reason}")
    } else if @misspelling(form, rows) is some(reason) {
      records.push("HLD {about} {reason}")
    } else if @price_problem(in_force(@accepted + [form]), rows) is some(reason) {
      records.push("HLD {about} {reason}")
    } else {
      records += @records(form).lines().map(line => line.words().list().join(" "))
      records += @accept(form, rows)
    }
  }

  if @accepted.size == accepted_before { return records }
  terms = @in_force().filter(form => form.begins_term())
  premium = terms.sum(term => @premium_before(@in_force(), term, term.expiry(), rows))
  records
    + terms.flat_map(term => @periods(term, rows))
    + @term_totals(before, rows)
    + ["NET {@policy} {amounts(before.sum(charge => charge.amount), premium)}"]
}
