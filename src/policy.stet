// A policy's changes in effective order, and the cover that they add up to.
import ./change { Amendment, Day, Edit, Edits, Fields, Number }

part proofs/policy

// The first amendment is the one that opened the policy, and gives all of its fields.
pub type Policy { pub readonly amendments: List<Amendment>, pub readonly expiry: Day }
  claim not @amendments.is_empty()
  claim in_effective_order(@amendments)
  claim every amendment in @amendments { amendment.effective < @expiry }

pub type Contradiction = empty_term | outside_term

// The cover as one amendment left it. It has no days if the next takes effect on the same date.
pub data Version { number: Number, from: Day, until: Day, fields: Fields }

spec fn in_effective_order(amendments: [Amendment]) -> Bool {
  every i in 0..amendments.size {
    every j in i..amendments.size { amendments[i].effective <= amendments[j].effective }
  }
}

spec fn edited(edit_made: Edit) -> Text? {
  match edit_made {
    :set(value) => value
    :remove => none
  }
}

// A field has the value that it was last given, on or before the day.
pub spec fn value_on(amendments: [Amendment], field: Text, day: Int) -> Text? {
  last = amendments.last() else return none
  if last.effective <= day and last.edits.get(field) is some(made) { return edited(made) }
  value_on(amendments[..amendments.size - 1], field, day)
}

pub fn Policy.open(take opening: Amendment, expiry: Day) -> Policy {
  claim fails == (expiry <= opening.effective)

  if expiry <= opening.effective { fail Contradiction.empty_term }
  Policy { amendments: [opening], expiry }
}

pub fn Policy.start(self) -> Day { @amendments[0].effective }

pub fn Policy.covers(self, day: Day) -> Bool { @start() <= day < @expiry }

// Puts an amendment in its place, which is after any others of the same date.
pub fn Policy.amend(edit self, amendment: Amendment) {
  claim fails == not (old self).covers(amendment.effective)
  claim if fails { identical(self, old self) }

  // It takes effect on its date.
  claim if succeeds {
    every field, made in amendment.edits {
      value_on(@amendments, field, amendment.effective) == edited(made)
    }
  }

  // It erases nothing: other fields, and earlier days, keep the values that they had.
  claim every field: Text, day: Int {
    if not amendment.edits.has(field) or day < amendment.effective {
      value_on(@amendments, field, day) == value_on(old @amendments, field, day)
    }
  }

  if not @covers(amendment.effective) { fail Contradiction.outside_term }
  at = @amendments.partition_point(other => other.effective <= amendment.effective)
  spec before = @amendments
  @amendments.insert(at, amendment)

  prove identical(@amendments[..], before[..at] + [amendment] + before[at..])
  prove every field: Text, day: Int {
    if not amendment.edits.has(field) or day < amendment.effective {
      value_on(@amendments, field, day) == value_on(before, field, day)
    }
  } by {
    ignores_other_edits(before, amendment, at, field, day)
  }

  prove every field, made in amendment.edits {
    value_on(@amendments, field, amendment.effective) == edited(made)
  } by {
    ignores_later_days(@amendments, at + 1, field, amendment.effective)
  }
}

fn apply(edit fields: Fields, edits: Edits) {
  claim every field: Text {
    fields.get(field)
      == if edits.get(field) is some(made) { edited(made) } else { (old fields).get(field) }
  }

  for field, made in edits {
    match made {
      :set(value) => fields[field] = value
      :remove => _ = fields.swap_remove(field)
    }
  }
}

// Replays the amendments, and returns a version for each.
pub fn Policy.versions(self) -> List<Version> {
  // Every covered day is in exactly one version, and no other day is in any.
  claim every day: Day {
    result.count(version => version.from <= day < version.until) == if @covers(day) { 1 } else { 0 }
  }

  claim every version in result {
    every field: Text, day: Int {
      if version.from <= day < version.until {
        version.fields.get(field) == value_on(@amendments, field, day)
      }
    }
  }

  var versions = List<Version>(), fields = Fields()
  for at, amendment in @amendments {
    spec reached = if at < @amendments.size { @amendments[at].effective } else { @expiry }

    invariant every day: Day {
      versions.count(version => version.from <= day < version.until)
        == if @start() <= day < reached { 1 } else { 0 }
    }

    invariant every field: Text, day: Int {
      if at == 0 or @amendments[at - 1].effective <= day {
        fields.get(field) == value_on(@amendments[..at], field, day)
      }
    }

    invariant every version in versions {
      every field: Text, day: Int {
        if version.from <= day < version.until {
          version.fields.get(field) == value_on(@amendments, field, day)
        }
      }
    }

    apply(edit fields, amendment.edits)
    until = @amendments.get(at + 1)?.effective else @expiry
    prove every field: Text, day: Int {
      if amendment.effective <= day < until {
        fields.get(field) == value_on(@amendments, field, day)
      }
    } by {
      ignores_later_days(@amendments, at + 1, field, day)
    }

    versions.push(Version { number: amendment.number, from: amendment.effective, until, fields })
  }

  versions
}
