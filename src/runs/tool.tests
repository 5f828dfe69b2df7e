// Runs the command, and reads what it printed. Each run has to be inside `with_tool`.
import crc
import server/scenarios { CommandResult, run_command, write_file }
import ../samples { rate_table }

// Writes the files, and then runs the command.
pub fn run_main(arguments: Str, files: [(Str, [u8])], input: Str = "") -> CommandResult {
  for (path, contents) in files { write_file(path, contents) }
  run_command(arguments, input: input)
}

// Sends changes on standard input. With no ledger, it leaves out `--ledger`.
pub fn run(
  input: Str,
  rates: Str = rate_table,
  ledger: Str? = none,
  options: Str = "",
) -> CommandResult {
  text = ledger else return run_main("--rates rates {options}", [("rates", rates)], input)
  run_main("--rates rates --ledger ledger {options}", [("rates", rates), ("ledger", text)], input)
}

// Sends changes in a file that's called "changes".
pub fn run_file(changes: Str, rates: Str = rate_table, options: Str = "") -> CommandResult {
  run_main("changes --rates rates {options}", [("rates", rates), ("changes", changes)])
}

// How a run ends if it holds no change.
pub fn printed(output: Str) -> CommandResult { CommandResult { stdout: output } }

// How a run ends if its output has HLD records.
pub fn printed_with_holds(output: Str) -> CommandResult {
  held = tagged(output, "HLD").size.with_noun("change", "changes")
  CommandResult {
    exit_code: 1,
    stdout: output,
    stderr: "sequencer: held {held}; see the HLD records\n",
  }
}

pub fn refused(message: Str) -> CommandResult {
  CommandResult { exit_code: 2, stderr: "sequencer: {message}\n" }
}

pub fn is_refused(ran: CommandResult) -> Bool { ran.exit_code == 2 and ran.stdout == "" }

pub fn tagged(output: Str, tag: Str) -> List<Text> {
  output.lines().filter(line => line.starts_with(tag)).map(line => "{line}")
}

// The cells that tests read, with the columns that README.md gives them.
pub table Cell   | first: Size | last: Size {
  field          | 5           | 16
  change_date    | 29          | 38
  posting_amount | 33          | 49
  hold_reason    | 22          | 30
  hold_words     | 32          | 121
  period_start   | 18          | 27
  period_end     | 29          | 38
  term_start     | 22          | 31
  term_expiry    | 33          | 42
  term_premium   | 80          | 96
  net_premium    | 54          | 70
  end_count      | 16          | 25
  end_checksum   | 27          | 36
}

// Returns a cell without its padding.
pub fn cell(record: Str, which: Cell) -> Text {
  record.first_bytes(which.last)[which.first - 1..].trim()
}

// Returns the code of each HLD record, with spaces between them.
pub fn hold_reasons(output: Str) -> Text {
  tagged(output, "HLD").map(record => cell(record, :hold_reason)).join(" ")
}

// Returns a run's END. Takes how many records the run has, and all of the ledger that's above it.
pub fn end_record(number: Int, records: Int, above: Str) -> Text {
  "END {number.zero_pad(10)} {records.zero_pad(10)} {Int(crc.crc32(0, above)).zero_pad(10)}"
}
