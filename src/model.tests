// A slow, plain version of the rules, for one policy that runs from January 2 to January 8, 2026.
// It looks up and prices each day by itself, and calls none of the program's code.

// A day in January. The first and the last are outside the term.
pub type Date = Int where 1 <= it <= 8
const start = 2
const expiry = 8

// These match samples.rate_table, in cents and ten-thousandths. An empty value removes the field.
pub table Choice | field: Str | value: Str | charge: Int | factor: Int {
  rural          | "AREA"     | "RURAL"    | 0           | 10_000
  town           | "AREA"     | "TOWN"     | 0           | 11_337
  city           | "AREA"     | "CITY"     | 0           | 15_000
  sedan          | "CAR1"     | "SEDAN"    | 365_00      | 10_000
  suv            | "CAR1"     | "SUV"      | 730_00      | 10_000
  no_car         | "CAR1"     | ""         | 0           | 10_000
  moped          | "CAR2"     | "MOPED"    | 100_00      | 10_000
  no_moped       | "CAR2"     | ""         | 0           | 10_000
}

pub type Request = open | amend(Date, Choice, Choice) | cancel(Date) | void(Target)
pub type Target = Int where 1 <= it <= 6

pub data Form { number: Int, request: Request }

fn Form.date(self) -> Int {
  match @request {
    :amend(date, _, _) | :cancel(date) => date
    :open | :void(_) => start
  }
}

fn Form.choices(self) -> List<Choice> {
  match @request {
    :open => [:rural, :sedan]
    :amend(_, first, second) => if first.field == second.field { [first] } else { [first, second] }
    :cancel(_) | :void(_) => []
  }
}

pub fn Form.records(self, policy: Str) -> Text {
  action = match @request {
    :open => "NEW    2026-01-02 2026-01-08"
    :amend(date, _, _) => "CHANGE 2026-01-0{date}"
    :cancel(date) => "CANCEL 2026-01-0{date}"
    :void(target) => "VOID   00{target}"
  }

  var text = "HDR {policy.pad_end(12)} {@number.zero_pad(3)} {action}\n"
  for choice in @choices() {
    text += if choice.value == "" {
      "DEL {choice.field}\n"
    } else {
      "FLD {choice.field.pad_end(12)} {choice.value}\n"
    }
  }

  text
}

// Returns the choices that apply on a day, or none if it isn't covered.
fn cover(forms: [Form], day: Int) -> List<Choice>? {
  if forms.is_empty() or day < start or day >= expiry { return none }
  if forms.any(form => form.request is :cancel(date) and date <= day) { return none }

  made = forms
    .filter(form => form.date() <= day)
    .sorted_by(form => form.date())
    .flat_map(form => form.choices())
  Choice.all.filter(
    choice => choice.value != "" and made.last_where(other => other.field == choice.field) == choice
  )
}

fn annual(choices: [Choice]) -> Int {
  factor = choices.first_where(choice => choice.field == "AREA")?.factor else 10_000
  (choices.sum(choice => choice.charge) * factor + 5_000) / 10_000
}

fn premium_before(forms: [Form], until: Int) -> Int {
  var sum = 0
  for day in 1..until {
    if cover(forms, day) is some(choices) { sum += annual(choices) }
  }

  (sum + 182) / 365
}

fn contradicts(forms: [Form], new: Form) -> Bool {
  match new.request {
    :open => not forms.is_empty()
    :void(target) => not forms.any(form => form.number == target and form.request is not :open)
    :cancel(date) => cover(forms, date) is none
      or forms.any(form => form.request is not :open and form.date() >= date)
    :amend(date, _, _) => {
      had = cover(forms, date) else return true
      rivals = forms
        .filter(form => form.request is not :open and form.date() == date)
        .flat_map(form => form.choices())
      new.choices().any(choice => {
        rivals.any(rival => rival.field == choice.field and rival != choice)
          or (choice.value == "" and not had.any(present => present.field == choice.field))
      })
    }
  }
}

fn dollars(cents: Int) -> Text {
  "{if cents < 0 { "-" } else { "" }}{cents.abs() / 100}.{(cents.abs() % 100).zero_pad(2)}"
}

pub data Model { policy: Text, accepted: List<Form> = [], in_force: List<Form> = [] }

// Returns a record for the charge of each change in force, from the one at `first` on.
fn Model.postings(self, tag: Str, first: Int) -> List<Text> {
  var records = List<Text>()
  for at in first..@in_force.size {
    form = @in_force[at]
    added = premium_before(@in_force[..at + 1], expiry) - premium_before(@in_force[..at], expiry)
    amount = dollars(if tag == "REV" { -added } else { added })
    records.push("{tag} {@policy} {form.number.zero_pad(3)} 2026-01-0{form.date()} {amount}")
  }

  records
}

fn Model.accept(edit self, new: Form) -> List<Text> {
  @accepted.push(new)
  if new.request is :void(target) {
    at = @in_force.find_where(form => form.number == target) else panic("it would have been held")
    reversals = @postings("REV", at).reversed()
    _ = @in_force.remove(at)
    return reversals + @postings("REI", at)
  }

  at = @in_force.count(form => form.date() <= new.date())
  reversals = @postings("REV", at).reversed()
  @in_force.insert(at, new)
  reversals + [@postings("ISS", at)[0]] + @postings("REI", at + 1)
}

fn Model.periods(self) -> List<Text> {
  var records = List<Text>(), from = start
  for until in start + 1..=expiry {
    if until < expiry and not @in_force.any(form => form.date() == until) { continue }
    choices = cover(@in_force, from) else break
    premium = premium_before(@in_force, until) - premium_before(@in_force, from)
    records.push(
      "PER {@policy} 2026-01-0{from} 2026-01-0{until} {dollars(annual(choices))} {dollars(premium)}"
    )
    for choice in choices { records.push("VAL {choice.field} {choice.value}") }
    from = until
  }

  records
}

// Returns the policy's records for one run, without their padding or the reason for a hold.
pub fn Model.run(edit self, forms: [Form]) -> List<Text> {
  earlier = premium_before(@in_force, expiry)
  accepted_before = @accepted.size
  var records = List<Text>()
  for form in forms {
    known = @accepted.filter(other => other.number == form.number)
    if known.any(other => other.records("P") == form.records("P")) {
      records.push("DUP {@policy} {form.number.zero_pad(3)}")
    } else if not known.is_empty() or contradicts(@in_force, form) {
      records.push("HLD {@policy} {form.number.zero_pad(3)}")
    } else {
      records += form.records(@policy).lines().map(line => line.words().list().join(" "))
      records += @accept(form)
    }
  }

  if @accepted.size == accepted_before { return records }
  premium = premium_before(@in_force, expiry)
  records
    + @periods()
    + ["NET {@policy} {dollars(earlier)} {dollars(premium - earlier)} {dollars(premium)}"]
}
