// Lemmas about `value_on`.
part of policy

proof fn ignores_other_edits(
  amendments: [Amendment],
  extra: Amendment,
  at: Int,
  field: Text,
  day: Int,
) {
  require 0 <= at <= amendments.size
  require not extra.edits.has(field) or day < extra.effective
  claim value_on(amendments[..at] + [extra] + amendments[at..], field, day)
    == value_on(amendments, field, day)

  if at < amendments.size {
    spec rest = amendments[..amendments.size - 1]
    ignores_other_edits(rest, extra, at, field, day)
  }
}

proof fn ignores_later_days(amendments: [Amendment], count: Int, field: Text, day: Int) {
  require 0 <= count <= amendments.size
  require every i in count..amendments.size { day < amendments[i].effective }
  claim value_on(amendments, field, day) == value_on(amendments[..count], field, day)

  if count < amendments.size {
    ignores_later_days(amendments[..amendments.size - 1], count, field, day)
  }
}

proof fn lasts_until_next_edit(
  amendments: [Amendment],
  extra: Amendment,
  at: Int,
  field: Text,
  day: Int,
) {
  require 0 <= at <= amendments.size
  require extra.edits.has(field) and extra.effective <= day
  claim value_on(amendments[..at] + [extra] + amendments[at..], field, day)
    == if (any i in at..amendments.size {
      amendments[i].effective <= day and amendments[i].edits.has(field)
    }) {
      value_on(amendments, field, day)
    } else {
      edited(extra.edits[field])
    }

  if at < amendments.size {
    spec rest = amendments[..amendments.size - 1]
    lasts_until_next_edit(rest, extra, at, field, day)
  }
}
