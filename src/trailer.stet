// The line that may end the changes or the rate table. It counts all the lines above it, so that a
// file that has lost its end can't pass for a shorter one.
import ./records { BadRecord, Column }

const tag = "TRL"

// What's above the trailer.
pub type Format = records | csv

type NoTrailer {}

NoTrailer is Shown {
  fn text(self) -> Text { "it has no trailer, so it may be cut short" }
}

// Checks a file's trailer, and returns the text above it, which is all of it if there's none.
pub fn strip(text: Str, format: Format, is_required: Bool) -> Str {
  var rest = text.trim_prefix("\u{FEFF}"), lines_above = 0, is_in_quotes = false
  while not rest.is_empty() {
    (line, after) = rest.cut('\n')
    below = after else ""

    // In CSV, a line is part of a row if it has a comma, or if a quoted cell goes on below it.
    is_in_row = format is :csv and (line.has(',') or (is_in_quotes and not below.is_blank()))
    if line.starts_with(tag) and not is_in_row {
      check(line, lines_above, below)
      return text[..text.size - rest.size]
    }

    if format is :csv and line.count("\"") % 2 == 1 { is_in_quotes = not is_in_quotes }
    lines_above += 1
    rest = below
  }

  if is_required { fail NoTrailer {} }
  text
}

fn check(trailer: Str, lines_above: Int, below: Str) {
  line = lines_above + 1
  count = count_in(trailer)
    else fail BadRecord { line, problem: "expected a trailer: {tag}, a space and ten digits" }
  if count != lines_above {
    fail BadRecord { line, problem: "the trailer's count is {count}, but should be {lines_above}" }
  }

  if not below.is_blank() {
    fail BadRecord { line, problem: "only blank lines may follow the trailer" }
  }
}

fn count_in(trailer: Str) -> Int? {
  digits = try trailer.trim_end().strip_prefix("{tag} ")
  if digits.size == Column.count.width { digits.parse_digits(10) } else { none }
}
