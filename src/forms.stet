// The records of a change: a header, followed by a record for each field that it alters.
import ./change { Action, Change, Edit, Edits }
import ./records { BadRecord, Reader, Record }

pub fn read_all(text: Str) -> List<Change> {
  var reader = Reader.new(text), changes = List<Change>()
  while reader.tag is not none { changes.push(read(edit reader)) }
  changes
}

pub fn read(edit reader: Reader) -> Change {
  if reader.tag is not :header { fail reader.error("expected a HDR record") }

  policy = reader.name(:policy)
  number = reader.number()

  // Only a CANCEL may be 000. The error is made here, so that it gives the number's columns.
  zero_error = if number == 0 { reader.expected(:number) } else { none }
  word = reader.text(:action)
  if word != "CANCEL" and zero_error is some(error) { fail error }

  action: Action = match word {
    "NEW" => :open(reader.day(), reader.day(), read_edits(edit reader))
    "RENEW" => {
      renewal = Action.renew(reader.day(), reader.day())
      reader.advance()
      renewal
    }
    "CHANGE" => :amend(reader.day(), read_edits(edit reader))
    "CANCEL" => {
      effective = reader.day()
      reader.advance()
      :cancel(effective)
    }
    "VOID" => {
      voided = reader.number()
      reader.advance()
      :void(voided)
    }
    else => fail reader.expected(:action)
  }

  Change { policy, number, action }
}

// Moves past a header, and reads the records below it.
fn read_edits(edit reader: Reader) -> Edits {
  header_line = reader.line
  reader.advance()

  var edits = Edits()
  while reader.tag is :field | :removal {
    field = reader.name(:field)
    if edits.has(field) { fail reader.error("{field} is given twice under one header") }
    edits[field] = if reader.tag is :field { Edit.set(reader.text(:value)) } else { Edit.remove }
    reader.advance()
  }

  if edits.is_empty() {
    fail BadRecord { line: header_line, problem: "no field follows this header" }
  }

  edits
}

pub fn write(edit out: Text, change: Change) {
  header = Record(:header).text(:policy, change.policy).digits(:number, change.number)
  match change.action {
    :open(effective, expiry, edits) => {
      header.text(:action, "NEW").day(effective).day(expiry).add_to(edit out)
      write_edits(edit out, edits)
    }
    :renew(start, expiry) => header.text(:action, "RENEW").day(start).day(expiry).add_to(edit out)
    :amend(effective, edits) => {
      header.text(:action, "CHANGE").day(effective).add_to(edit out)
      write_edits(edit out, edits)
    }
    :cancel(effective) => header.text(:action, "CANCEL").day(effective).add_to(edit out)
    :void(voided) => header.text(:action, "VOID").digits(:number, voided).add_to(edit out)
  }
}

fn write_edits(edit out: Text, edits: Edits) {
  for field, made in edits {
    match made {
      :set(value) => Record(:field).text(:field, field).text(:value, value).add_to(edit out)
      :remove => Record(:removal).text(:field, field).add_to(edit out)
    }
  }
}
