// Fixed-width records. A record is a line of cells with one space between them, and its first cell
// is a tag that says which others follow. Widths are in bytes.
import time
import ./change { Day, Number }
import ./checksum { Checksum, Digest, checksum_width }
import ./money { Dollars }

pub table Tag | code: Str {
  header      | "HDR"
  field       | "FLD"
  removal     | "DEL"
  issue       | "ISS"
  reversal    | "REV"
  reissue     | "REI"
  repeat      | "DUP"
  held        | "HLD"
  period      | "PER"
  value       | "VAL"
  term        | "TRM"
  net         | "NET"
  end         | "END"
}

// What a header may have as its action.
pub table Verb | code: Str {
  open         | "NEW"
  renew        | "RENEW"
  amend        | "CHANGE"
  cancel       | "CANCEL"
  void         | "VOID"
}

pub table Column | width: Size    | title: Str {
  tag            | 3              | "a record type"
  policy         | 12             | "a policy number"
  number         | 3              | "a change number from 001 to 999"
  action         | 6              | "NEW, RENEW, CHANGE, CANCEL or VOID"
  date           | 10             | "a date such as 2026-03-01"
  field          | 12             | "a field name"
  value          | 40             | "a value"
  amount         | 17             | "an amount"  // The largest annual premium for 10,000 years fits, with a sign.
  code           | 9              | "a reason"
  words          | 90             | "an explanation"
  count          | 10             | "a count"
  checksum       | checksum_width | "a checksum"
}

pub data BadRecord { line: Int, problem: Text }

BadRecord is Shown {
  fn text(self) -> Text { "line {@line}: {@problem}" }
}

// Reads a file's records in order, and each record's cells from left to right.
pub type Reader {
  lines: List<Str>,
  pub readonly line: Size = 0,
  pub readonly tag: Tag? = none,  // This is none at the end of the file.
  pub readonly records_passed: Size = 0,
  pub readonly digest: Digest = Digest.new(),  // This has those records, as Record writes them.
  rest: Str = "",
  cell_start: Size = 0,
  next_start: Size = 0,
}

pub fn Reader.new(text: Str) -> Reader {
  var reader = Reader { lines: text.trim_prefix("\u{FEFF}").lines() }
  reader.advance()
  reader
}

pub fn Reader.error(self, problem: Str) -> BadRecord { BadRecord { line: @line, problem } }

// Returns the error for the cell that was just read.
pub fn Reader.expected(self, column: Column) -> BadRecord { @expected_at(@cell_start, column) }

// Returns the error for the cell before the one that was just read.
pub fn Reader.expected_previous(self, column: Column) -> BadRecord {
  @expected_at(@cell_start - (column.width + 1), column)
}

fn Reader.expected_at(self, start: Int, column: Column) -> BadRecord {
  @error("expected {column.title} in columns {start + 1}-{start + column.width}")
}

pub fn Reader.has_more_cells(self) -> Bool { not @rest.is_blank() }

// Moves to the next record, if all of this one has been read. Blank lines are skipped.
pub fn Reader.advance(edit self) {
  if @has_more_cells() {
    fail @error("expected nothing after column {@next_start - 1}")
  }

  if @tag is not none {
    @records_passed += 1
    @digest.add(@lines[@line - 1].trim_end())
    @digest.add("\n")
  }

  @tag = none
  while @line < @lines.size and @tag is none {
    @rest = @lines[@line]
    @line += 1
    @next_start = 0
    if @rest.is_blank() { continue }
    if @rest.chars.any(c => c.is_unsafe_to_print()) {
      fail @error("has a tab or a control character")
    }

    code = @text(:tag)
    @tag = Tag.all.first_where(tag => tag.code == code) else fail @expected(:tag)
  }
}

// Moves to the next record, without reading the rest of this one.
pub fn Reader.skip(edit self) {
  @rest = ""
  @advance()
}

fn Reader.cell(edit self, column: Column) -> Text {
  cell = @rest.first_bytes(column.width)
  after = @rest[cell.size..]
  @cell_start = @next_start
  @next_start += column.width + 1

  if not (after.is_empty() or after.starts_with(" ")) { fail @expected(column) }
  @rest = after.trim_prefix(" ")
  cell
}

// Reads a cell that starts in its first column, and returns it without its padding.
pub fn Reader.text(edit self, column: Column) -> Text {
  cell = @cell(column)
  if cell.is_empty() or cell.starts_with(" ") { fail @expected(column) }
  cell.trim_end()
}

// Reads a cell that holds one word of ASCII.
pub fn Reader.name(edit self, column: Column) -> Text {
  name = @text(column)
  if name.has(' ') or not name.is_ascii() { fail @expected(column) }
  name
}

// Reads a cell that's filled with digits.
pub fn Reader.digits(edit self, column: Column) -> Int {
  digits = @text(column)
  if digits.size != column.width { fail @expected(column) }
  digits.parse_digits(10) else fail @expected(column)
}

pub fn Reader.number(edit self) -> Number {
  Number.of(@digits(:number)) else fail @expected(:number)
}

// Reads a header's action, and returns none for any other word.
pub fn Reader.verb(edit self) -> Verb? {
  code = @text(:action)
  Verb.all.first_where(verb => verb.code == code)
}

pub fn Reader.day(edit self) -> Day {
  date = time.Date.parse(@text(:date)) else fail @expected(:date)
  date.day_number()
}

pub fn Reader.checksum(edit self) -> Checksum { Checksum { number: @digits(:checksum) } }

// Reads an amount that could be written again with either sign, and returns it in cents.
pub fn Reader.amount(edit self) -> Int {
  cell = @cell(:amount)
  amount = Dollars.read(cell.trim_start()) else fail @expected(:amount)
  if cell != amount_cell(amount.units) or cell[0] is not ' ' | '-' { fail @expected(:amount) }
  amount.units
}

fn amount_cell(cents: Int) -> Text { money.dollars(cents).pad_start(Column.amount.width) }

// Builds one record from left to right.
pub type Record { line: Text }

pub fn Record.new(tag: Tag) -> Record { Record { line: tag.code } }

pub fn Record.text(take self, column: Column, text: Str) -> Record {
  require text.size <= column.width

  Record { line: "{@line} {text}{" ".repeat(column.width - text.size)}" }
}

pub fn Record.digits(take self, column: Column, number: Int) -> Record {
  @text(column, number.zero_pad(column.width))
}

pub fn Record.verb(take self, verb: Verb) -> Record { @text(:action, verb.code) }

pub fn Record.day(take self, day: Day) -> Record {
  @text(:date, "{time.Date.from_day_number(day)}")
}

pub fn Record.amount(take self, cents: Int) -> Record { @text(:amount, amount_cell(cents)) }

pub fn Record.add_to(self, edit out: Text) { out.add("{@line.trim_end()}\n") }
