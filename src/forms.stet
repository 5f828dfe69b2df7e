// The records of a change: a header, followed by a record for each field that it alters.
import ./change { Action, Change, Edit, Edits }
import ./records { BadRecord, Reader, Record }

pub fn read_all(text: Str) -> List<Change> {
  var reader = Reader.new(text), changes = List<Change>()
  while reader.tag is not none { changes.push(read(edit reader)) }
  changes
}

pub fn read(edit reader: Reader) -> Change {
  header_line = reader.line
  var change = read_header(edit reader)
  reader.advance()

  if edit change.action is :open(_, _, edits) | :amend(_, edits) {
    edits = read_edits(edit reader)
    if edits.is_empty() {
      fail BadRecord { line: header_line, problem: "no field follows this header" }
    }
  }

  change
}

// Reads a header's cells. A NEW or a CHANGE comes back with no edits.
fn read_header(edit reader: Reader) -> Change {
  if reader.tag is not :header { fail reader.error("expected a HDR record") }

  policy = reader.name(:policy)
  number = reader.number()
  verb = reader.verb()

  // Only a CANCEL may be 000.
  if number == 0 and verb != :cancel { fail reader.expected_previous(:number) }

  action: Action = match verb {
    some(:open) => :open(reader.day(), reader.day(), Edits())
    some(:renew) => :renew(reader.day(), reader.day())
    some(:amend) => :amend(reader.day(), Edits())
    some(:cancel) => :cancel(reader.day())
    some(:void) => :void(reader.number())
    none => fail reader.expected(:action)
  }

  Change { policy, number, action }
}

fn read_edits(edit reader: Reader) -> Edits {
  var edits = Edits()
  while reader.tag is :field | :removal {
    field = reader.name(:field)
    if edits.has(field) { fail reader.error("{field} is given twice under one header") }
    edits[field] = if reader.tag is :field { Edit.set(reader.text(:value)) } else { Edit.remove }
    reader.advance()
  }

  edits
}

pub fn write(edit out: Text, change: Change) {
  start = Record(:header).text(:policy, change.policy).digits(:number, change.number)
  header = match change.action {
    :open(effective, expiry, _) => start.verb(:open).day(effective).day(expiry)
    :renew(effective, expiry) => start.verb(:renew).day(effective).day(expiry)
    :amend(effective, _) => start.verb(:amend).day(effective)
    :cancel(effective) => start.verb(:cancel).day(effective)
    :void(voided) => start.verb(:void).digits(:number, voided)
  }

  header.add_to(edit out)
  if change.action is :open(_, _, edits) | :amend(_, edits) { write_edits(edit out, edits) }
}

fn write_edits(edit out: Text, edits: Edits) {
  for field, made in edits {
    match made {
      :set(value) => Record(:field).text(:field, field).text(:value, value).add_to(edit out)
      :remove => Record(:removal).text(:field, field).add_to(edit out)
    }
  }
}
