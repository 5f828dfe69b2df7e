// Finds a value that `*` would price only because the table spells it differently.
part of rates

// A field, and what's left of a value without its case and its spaces.
data Spelling { field: Text, folded: Text }

fn Spelling.new(field: Str, value: Str) -> Spelling {
  folded = value.lower_ascii().replace(" ", "").replace("\u{A0}", "").replace("\u{200B}", "")
  Spelling { field, folded }
}

spec fn are_first_days(spellings: Map<Spelling, Int>, rows: [Row]) -> Bool {
  every spelling: Spelling, day: Int {
    (spellings.get(spelling) is some(first) and first <= day) == any row in rows {
      Spelling(row.field, row.value) == spelling and row.first_day() <= day
    }
  }
}

fn first_days(rows: [Row]) -> Map<Spelling, Int> {
  claim are_first_days(result, rows)

  var spellings = Map<Spelling, Int>()
  for at, row in rows {
    invariant are_first_days(spellings, rows[..at])

    edit first = spellings.get_or_insert(Spelling(row.field, row.value), row.first_day())
    first = min(first, row.first_day())
  }

  spellings
}

// Whether `*` would price a value, though a row of its field that applies has a lookalike.
pub spec fn Rates.is_misspelled(self, field: Text, value: Text) -> Bool {
  @has_rate(field, value)
    and @source.rows_by(field, value, @day).is_empty()
    and any row in @source.rows {
      Spelling(row.field, row.value) == Spelling(field, value) and row.first_day() <= @day
    }
}

// Returns the first field that these edits give a misspelled value.
pub fn Rates.misspelled_field(self, edits: Edits) -> Text? {
  claim if result is some(field) {
    edits.get(field) is some(:set(value)) and @is_misspelled(field, value)
  } else {
    every field, made in edits {
      if made is :set(value) { not @is_misspelled(field, value) }
    }
  }

  for field, made in edits {
    :set(value) = made else continue
    row = @row(field, value) else continue
    if row.value != value
        and @source.spellings.get(Spelling(field, value)) is some(first)
        and first <= @day {
      return field
    }
  }

  none
}
