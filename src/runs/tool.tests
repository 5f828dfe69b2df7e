// Runs the command, and reads what it printed. The tests in this folder do that, by subject.
import server/scenarios { CommandResult }
import ../main { run_main }
import ../samples { rate_table }

// Sends changes on standard input. With no ledger, it leaves out `--ledger`.
pub fn run(
  input: Str,
  rates: Str = rate_table,
  ledger: Str? = none,
  options: Str = "",
) -> CommandResult {
  text = ledger else return run_main("--rates rates {options}", [("rates", rates)], input)
  run_main("--rates rates --ledger ledger {options}", [("rates", rates), ("ledger", text)], input)
}

// Sends changes in a file that's called "changes".
pub fn run_file(changes: Str, rates: Str = rate_table, options: Str = "") -> CommandResult {
  run_main("changes --rates rates {options}", [("rates", rates), ("changes", changes)])
}

// How a run ends if it holds no change.
pub fn printed(output: Str) -> CommandResult { CommandResult { stdout: output } }

// How a run ends if its output has HLD records.
pub fn printed_with_holds(output: Str) -> CommandResult {
  held = tagged(output, "HLD").size.with_noun("change", "changes")
  CommandResult {
    exit_code: 1,
    stdout: output,
    stderr: "sequencer: held {held}; see the HLD records\n",
  }
}

pub fn refused(message: Str) -> CommandResult {
  CommandResult { exit_code: 2, stderr: "sequencer: {message}\n" }
}

pub fn is_refused(ran: CommandResult) -> Bool { ran.exit_code == 2 and ran.stdout == "" }

pub fn tagged(output: Str, tag: Str) -> List<Text> {
  output.lines().filter(line => line.starts_with(tag)).map(line => "{line}")
}
