// `--run` and `--after` refuse a ledger that's sound, but isn't the one that the caller meant.
import server/scenarios
import ../main { with_tool }
import ../model { Form, Model }
import ./book { opening, sold, sold_rural, until_may }
import ./comparison { compare_with_model }
import ./plans { Plan }
import ./tool { cell, is_refused, printed, refused, run, tagged }

with scenarios

// Returns the NEW that `compare_with_model` sends for a plan.
fn opening_of(plan: Plan) -> Text {
  Model { policy: "P0", term: plan.term }.records(Form { number: 1, request: :open })
}

test "a NEW isn't charged again from a ledger that was emptied, if the run is numbered" {
  with_tool(() => {
    expect run(opening(), options: "--run 1") == printed(sold())
    expect run(opening(), ledger: "", options: "--run 2")
      == refused("--run is 2, but the ledger makes this run 1")
  })
}

test "a run's number has to be one positive whole number" {
  (option, problem) = each(
    ("--run 0", "--run: has to be a positive whole number"),
    ("--run -1", "--run: has to be a positive whole number"),
    ("--run 1.0", "--run has to be an integer"),
    ("--run one", "--run has to be an integer"),
    ("--run 99999999999999999999", "--run is out of range"),
    ("--run 2 --run 1", "--run was given twice"),
  )
  with_tool(() => {
    expect run(until_may, options: option) == refused("{problem} (see --help)")
  })
}

test "whichever runs a ledger has lost, only the number that END would have is accepted" (
  plan: Plan,
) {
  var cuts: List<Text> = [""], kept = ""
  with_tool(() => {
    for line in compare_with_model([plan]).lines() {
      kept += "{line}\n"
      if line.starts_with("END") { cuts.push(kept) }
    }

    input = opening_of(plan)
    for runs, ledger in cuts {
      unnumbered = run(input, ledger: ledger)
      for number in Set.of([1, max(runs, 1), runs + 1, runs + 2, cuts.size]) {
        expect run(input, ledger: ledger, options: "--run {number.zero_pad(10)}")
          == if number == runs + 1 {
            unnumbered
          } else {
            refused("--run is {number}, but the ledger makes this run {runs + 1}")
          }
      }
    }

    expect run(input, options: "--run {cuts.size}")
      == refused("--run is {cuts.size}, but with no --ledger this is run 1")
  })
}

test "a NEW isn't charged again from another book's ledger, under --after" {
  options = "--run 2 --after 1703049368"
  with_tool(() => {
    expect run(opening(), ledger: sold("QD-1"), options: options)
      == refused("--after is 1703049368, but the ledger's last run has the checksum 2911026592")
    expect run(opening(), ledger: sold(), options: options)
      == printed("DUP PA-1         001\nEND 0000000002 0000000001 3571606303\n")
  })
}

test "--after needs a ledger whose last run has an END" {
  with_tool(() => {
    expect run(until_may, options: "--after 0000000000")
      == refused("--after is 0000000000, but no ledger that ends with a checksum was given")

    ledger = sold()
    cut = ledger.cut_text("END").0
    problem = "ledger: line 6: the last run is cut short: it has no END record"
    expect run(until_may, ledger: cut) == refused(problem)
    expect run(until_may, ledger: cut, options: "--after 1703049368")
      == refused("{problem}, so --after can't check its checksum")
  })
}

test "a ledger that's altered or has lost its END is refused, though its policy adds up" {
  records = """
    HDR PD-6         001 NEW    2026-01-01 2027-01-01
    FLD CAR1         SEDAN
    ISS PD-6         001 2026-01-01            365.00
    HDR PD-6         002 CANCEL 2026-09-01
    ISS PD-6         002 2026-09-01           -122.00
    PER PD-6         2026-01-01 2026-09-01            365.00            243.00
    VAL CAR1         SEDAN
    NET PD-6                      0.00            243.00            243.00

    """
  void = "HDR PD-6         003 VOID   002\n"
  altered = records.replace("2027-01-01", "2028-01-01") + "END 0000000001 0000000008 3482182802\n"
  with_tool(() => {
    expect run(void, ledger: altered)
      == refused("ledger: line 9: the records above this one don't match its checksum")

    cut = "ledger: line 8: the last run is cut short: it has no END record"
    expect run(void, ledger: records, options: "--after 3482182802")
      == refused("{cut}, so --after can't check its checksum")
  })
}

test "--after has to be one checksum of ten digits" {
  malformed = "--after has to be a checksum of ten digits"
  (option, problem) = each(
    ("--after 655761040", malformed),
    ("--after 00655761040", malformed),
    ("--after +655761040", malformed),
    ("--after=", malformed),
    ("--after 0000000000 --after 0655761040", "--after was given twice"),
  )
  with_tool(() => {
    expect run(until_may, ledger: sold_rural, options: option) == refused("{problem} (see --help)")
  })
}

test "of two books' ledgers, whole or not, --after accepts only one that ends with its checksum" (
  ours: Plan,
  theirs: Plan,
) {
  // Each ledger is given with the checksum on its last line, if there's one.
  var ledgers: List<(Text, Text?)> = [("", none)]
  var checksums: Set<Text> = Set.of(["0000000000", "9999999999"])
  with_tool(() => {
    for plan in [ours, theirs] {
      whole = compare_with_model([plan])
      for end in tagged(whole, "END").last_items(2) {
        above = whole.cut_text(end).0
        checksum = cell(end, :end_checksum)
        checksums.add(checksum)
        ledgers += [("{above}{end}\n", checksum), ("{above}{end.cut_last(' ').0}\n", none)]
        if cell(end, :end_count) != "0000000000" { ledgers.push((above, none)) }
      }
    }

    input = opening_of(ours)
    for (ledger, last) in ledgers {
      usual = run(input, ledger: ledger)
      for checksum in checksums {
        ran = run(input, ledger: ledger, options: "--after {checksum}")
        if last == checksum {
          expect ran == usual and ran.exit_code <= 1
        } else {
          expect is_refused(ran) and ran.stderr.contains("checksum")
        }
      }
    }
  })
}

test "--after and --run both have to be right" {
  (options, problem) = each(
    ("--run 3 --after 1703049368", "--run is 3, but the ledger makes this run 2"),
    (
      "--run 3 --after 1703049369",
      "--after is 1703049369, but the ledger's last run has the checksum 1703049368",
    ),
  )
  with_tool(() => {
    expect run(until_may, ledger: sold(), options: options) == refused(problem)
  })
}

test "a wrong --after is reported before bad changes, and a wrong --run after them" {
  with_tool(() => {
    expect run("x\n", ledger: sold(), options: "--after 1703049369")
      == refused("--after is 1703049369, but the ledger's last run has the checksum 1703049368")
    expect run("x\n", ledger: sold(), options: "--run 3")
      == refused("standard input: line 1: expected a record type in columns 1-3")
  })
}
