// Nobody is billed from a file that has lost its end. Only a trailer shows a cut between lines.
import server/scenarios { CommandResult }
import ../main { with_tool }
import ../model { Sheet }
import ../samples { rate_table }
import ./book { opening, risen_rates, sold, until_may }
import ./plans { Plan }
import ./tool { is_refused, printed, refused, run, run_file, tagged }

with scenarios

// The inputs that may have a trailer, by the names that `run_file` gives them.
type InputFile = changes | rates

data Inputs { changes: Text, rates: Text }

fn Inputs.text(self, file: InputFile) -> Text {
  if file is :changes { @changes } else { @rates }
}

// Runs the command with other text in place of one of the files.
fn Inputs.run_with(self, file: InputFile, text: Str, options: Str = "") -> CommandResult {
  match file {
    :changes => run_file(text, @rates, options)
    :rates => run_file(@changes, text, options)
  }
}

fn trailer_for(text: Str) -> Text { "TRL {text.count("\n").zero_pad(10)}" }

fn with_trailer(text: Str) -> Text { "{text}{trailer_for(text)}\n" }

fn first_lines(text: Str, count: Size) -> Text { text.lines()[..count].join("\n") + "\n" }

test "nothing is billed from a file that's cut inside a line" {
  changes = "{until_may}FLD ADDRESS      7 Mill Road, Flat 2\n"
  with_tool(() => {
    expect run(changes.trim_suffix(", Flat 2\n"))
      == refused("standard input: its last line has no line ending, so it may be cut short")

    inputs = Inputs { changes, rates: rate_table }
    file = each(InputFile.all)
    whole = inputs.text(file)
    for size in 1..whole.size {
      if whole[size - 1] != '\n' { expect is_refused(inputs.run_with(file, whole[..size])) }
    }
  })
}

test "a NEW whose last value is cut short isn't billed" {
  with_tool(() => {
    expect run("{opening("PD-7")}FLD ADDRESS      2 Low")
      == refused("standard input: its last line has no line ending, so it may be cut short")
  })
}

// Without a trailer, nothing marks the end of a file, so this is a limit that README.md gives.
test "a change that's cut between its fields is billed, and held when it's sent in full" {
  with_tool(() => {
    cut = run(first_lines(until_may, 2))
    expect cut.exit_code == 0
    expect tagged(run(until_may, ledger: cut.stdout).stdout, "HLD")
      == ["HLD PA-1001      001 REUSED    a different change already has this number"]
  })
}

test "a NEW that has lost its last line isn't billed under --trailers" {
  rates = with_trailer(rate_table)
  with_tool(() => {
    expect run(each(opening(), ""), rates, options: "--trailers")
      == refused("standard input: it has no trailer, so it may be cut short")

    whole = "{opening()}FLD AREA         CITY\nTRL 0000000003\n"
    expect tagged(run(whole, rates, options: "--trailers").stdout, "NET")
      == ["NET PA-1                      0.00            547.50            547.50"]
  })
}

test "trailers are checked and left out of the output" {
  input = """
    HDR PA-1         001 NEW    2026-01-01 2027-01-01
    FLD CAR1         SEDAN
    HDR PA-1         002 CHANGE 2026-03-01
    FLD AREA         CITY
    TRL 0000000004

    """
  expected = """
    DUP PA-1         001
    HDR PA-1         002 CHANGE 2026-03-01
    FLD AREA         CITY
    ISS PA-1         002 2026-03-01            153.00
    PER PA-1         2026-01-01 2026-03-01            365.00             59.00
    VAL CAR1         SEDAN
    PER PA-1         2026-03-01 2027-01-01            547.50            459.00
    VAL AREA         CITY
    VAL CAR1         SEDAN
    NET PA-1                    365.00            153.00            518.00
    END 0000000002 0000000010 0539267481

    """
  with_tool(() => {
    expect run(input, with_trailer(risen_rates), sold(), "--run 2 --trailers") == printed(expected)
  })
}

test "a bad trailer is refused, with or without --trailers" {
  malformed = "line 5: expected a trailer: TRL, a space and ten digits"
  (ending, problem) = each(
    ("TRL 0000000005\n", "line 5: the trailer's count is 5, but should be 4"),
    ("\nTRL 0000000004\n", "line 6: the trailer's count is 4, but should be 5"),
    ("TRL 0000000004\n\nx\n", "line 5: only blank lines may follow the trailer"),
    ("TRL 0000000004\nTRL 0000000005\n", "line 5: only blank lines may follow the trailer"),
    ("TRL 4\n", malformed),
    ("TRL +000000004\n", malformed),
    ("TRL 0000000004 x\n", malformed),
    ("TRL\n", malformed),
    ("TRL 0000000004", "its last line has no line ending, so it may be cut short"),
  )
  changes = "{first_lines(until_may, 3)}FLD ADDRESS      The 5\" Nail, Low Rd\n"
  above = Inputs { changes, rates: first_lines(rate_table, 4) }
  sound = Inputs { changes: with_trailer(above.changes), rates: with_trailer(above.rates) }
  file = each(InputFile.all)
  with_tool(() => {
    expect sound.run_with(file, above.text(file) + ending, each("", "--trailers"))
      == refused("{file.name}: {problem}")
  })
}

test "a row for a field called TRL, or a line of a quoted cell, isn't a trailer" {
  (row, count) = each(
    ("TRL,x,365,,", 2),
    ("TRL , x, 365,,", 2),
    ("TRL,x,365,,\"see\nTRL 0000000002\nabove\"", 4),
  )
  input = opening("P", "FLD TRL          x\n")
  rates = "field,value,charge,factor,note\n{row}\n{each("", "TRL 000000000{count}\n")}"
  with_tool(() => {
    expect tagged(run(input, rates).stdout, "ISS")
      == ["ISS P            001 2026-01-01            365.00"]
  })
}

test "a run with no changes has just a trailer, and a ledger has none" {
  rates = with_trailer(rate_table)
  with_tool(() => {
    expect run("{each("", "\u{FEFF}")}TRL 0000000000\n", rates, options: "--trailers")
      == printed("END 0000000001 0000000000 0000000000\n")
    expect run("", rates, with_trailer(sold()))
      == refused("ledger: line 8: expected a record type in columns 1-3")
  })
}

test "under --trailers, a whole file is billed as usual, and one that has lost its end isn't" (
  plan: Plan,
  sheet: Sheet,
  is_spaced: Bool,
  is_crlf: Bool,
  column: u8,
) {
  changes = plan.records().first_items(min(plan.runs()[0].size, 4)).join("")
  with_tool(() => {
    usual = run(changes, sheet.csv())

    line_end = if is_crlf { "\r\n" } else { "\n" }
    gap = line_end.repeat(if is_spaced { 2 } else { 1 })
    padding = gap.replace(line_end, "  {line_end}")
    bodies = Inputs { changes: changes.replace("\n", gap), rates: sheet.csv().replace("\n", gap) }
    whole = Inputs {
      changes: bodies.changes + trailer_for(bodies.changes) + padding,
      rates: bodies.rates + trailer_for(bodies.rates) + padding,
    }

    expect run_file(whole.changes, whole.rates) == usual
    expect run_file(whole.changes, whole.rates, "--trailers") == usual
    for file in InputFile.all {
      body = bodies.text(file)
      trailer = trailer_for(body) + padding

      // It's cut after a line, or inside one, or has lost its last records but kept its trailer.
      for size in 0..=body.size {
        if size > 0 and body[size - 1] != '\n' { continue }
        var damaged: List<Text> = [
          body[..size],
          (body + trailer).first_bytes(size + Int(column) % 14),
        ]
        if size < body.size { damaged.push(body[..size] + trailer) }
        for text in damaged {
          ran = whole.run_with(file, text, "--trailers")
          expect is_refused(ran)
          expect ran.stderr.starts_with("sequencer: {file.name}: ")
            and ran.stderr.contains("trailer")
        }
      }
    }
  })
}
