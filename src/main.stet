// The command. It reads all of its input before it writes anything, so a damaged file bills nobody.
import cli
import io
import system
import ./change { Change }
import ./checksum { Checksum }
import ./forms
import ./ledger { Ledger }
import ./rates { RateTable }
import ./report { Report }
import ./trailer

type RunNumber = Int where it >= 1, "has to be a positive whole number"

// Replays policy changes in effective order, and prints the records that bill them.
data Options {
  changes: cli.File?,  // the changes, in the order they arrived (default: standard input)
  rates: cli.File,     // the rate table, as CSV
  ledger: cli.File?,   // the output of all earlier runs, joined in order
  run: RunNumber?,     // the number that this run's END should have
  after: Checksum?,    // the checksum that the ledger's last END should have
  trailers: Bool,      // require a trailer at the end of the changes and of the rate table
}

Options is cli.Cli {
  changes as "CHANGES",
  rates as "--rates FILE",
  ledger as "--ledger FILE",
  run as "--run N",
  after as "--after CHECKSUM"
}

data Input { changes: List<Change>, rate_table: RateTable, ledger: Ledger }

type BadInput { message: Text }

// Parses a file, or standard input if there's none, and puts its name in any failure.
fn load<T: Owned, E: Shown>(file: cli.File?, parse: fn(Str) -> T fails E) -> T {
  name: Text = if file is some(named) { "{named.path()}" } else { "standard input" }
  bytes = io.reader_or_stdin(file?.path()).read_all() catch e {
    fail BadInput { message: e.unquoted() }
  }

  text = bytes.utf8() else fail BadInput { message: "{name}: it isn't UTF-8 text" }
  parsed = parse(text) catch e { fail BadInput { message: "{name}: {e}" } }

  // What's left of a value or a factor that was cut still parses, so this may be the only sign.
  if not (text.is_empty() or text.ends_with("\n")) {
    fail BadInput { message: "{name}: its last line has no line ending, so it may be cut short" }
  }

  parsed
}

fn read_input(options: Options) -> Input {
  rate_table =
    load(options.rates, text => RateTable.read(trailer.strip(text, :csv, options.trailers)))
  ledger = read_ledger(options.ledger) catch e { fail options.unread_ledger(e) }

  // A wrong --after is reported without waiting for the changes, and a wrong --run only if they can
  // be read. So moving either check would alter which message a user gets.
  options.check_after(ledger)
  changes =
    load(options.changes, text => forms.read_all(trailer.strip(text, :records, options.trailers)))
  options.check_run(ledger)

  Input { changes, rate_table, ledger }
}

fn read_ledger(file: cli.File?) -> Ledger {
  if file is none { Ledger.new() } else { load(file, text => Ledger.read(text)) }
}

// Another book's ledger is a valid one, and so is one that has lost its last runs. Only the caller
// can tell whether this is the right one, which is what --after and --run are for.
fn Options.check_after(self, ledger: Ledger) {
  given = @after else return
  if ledger.last_checksum == given { return }
  reason: Text = if ledger.last_checksum is some(last) {
    "the ledger's last run has the checksum {last}"
  } else {
    "no ledger that ends with a checksum was given"
  }

  fail BadInput { message: "--after is {given}, but {reason}" }
}

fn Options.check_run(self, ledger: Ledger) {
  given = @run else return
  if ledger.next_run() == given { return }
  reason = if @ledger is none { "with no --ledger this is" } else { "the ledger makes this" }
  fail BadInput { message: "--run is {given}, but {reason} run {ledger.next_run()}" }
}

// Takes the reason that the ledger couldn't be read, and adds what that means for --after.
fn Options.unread_ledger(self, problem: BadInput) -> BadInput {
  if @after is none { return problem }
  BadInput { message: "{problem.message}, so --after can't check its checksum" }
}

// Bills each policy, and returns how many changes were held. It passes on each statement as soon as
// that's made, so that a large book's output needn't fit in memory.
fn bill(edit input: Input, emit: fn([u8]) fails io.Error) -> Int {
  var report = Report.new(input.ledger.next_run(), input.ledger.digest), held = 0
  for policy, changes in input.changes.group_by(change => change.policy) {
    statement = input.ledger.post(policy, changes, input.rate_table)
    held += statement.entries.count(entry => entry.outcome is :held(_))
    emit(report.add(policy, statement))
  }

  emit(report.end())
  held
}

fn exit_with(exit_code: u8, message: Str) -> u8 {
  io.report(exit_code, "sequencer: {system.unquoted_line(message)}")
}

fn main() -> u8 {
  // Nobody is billed unless the ledger leads up to the run that was asked for, and ends with the
  // checksum that was given.
  claim before bill(billed, _) {
    any cli.read<Options>(_, _, _, _, _) returned asked {
      (asked.run is none or asked.run == billed.ledger.next_run())
        and if asked.after is some(given) { billed.ledger.last_checksum == given }
    }
  }

  options = cli.read<Options>("sequencer", reject_repeats: true) catch e { return cli.report(e) }

  // reject_repeats only covers the options that take a value.
  if Env.args().count(arg => arg == "--trailers") > 1 {
    return cli.report(cli.invalid("sequencer", "--trailers was given twice"))
  }

  var input = read_input(options) catch e { return exit_with(2, e.message) }
  var held = 0
  io.with_stdout(print => { held = bill(edit input, print) }) catch e {
    return exit_with(101, "the output is incomplete: {e}")
  }

  if held > 0 {
    exit_with(1, "held {held.with_noun("change", "changes")}; see the HLD records")
  } else {
    0
  }
}
