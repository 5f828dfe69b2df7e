// These tests run the real main on a simulated machine.
import random
import server/scenarios { CommandResult, run_command, write_file }
import ./model {
  AnyDate, Choice, Date, Dated, Form, LaterDate, Model, Prices, Request, Sheet, Start, Stretch,
  Target, Term,
}
import ./runs/book { move, until_may }
import ./runs/plans { Plan, Step, Steps }
import ./runs/tool { refused, tagged }
import ./samples { rate_table }

// Runs the command once, on a new machine that has just these files.
pub fn run_main(arguments: Str, files: [(Str, [u8])] = [], input: Str = "") -> CommandResult {
  var ran = CommandResult {}
  scenarios.run(main, autostart: false, () => {
    for (path, contents) in files { write_file(path, contents) }
    ran = run_command(arguments, input: input)
  })

  ran
}

fn with_tool(scene: fn()) {
  scenarios.run(main, autostart: false, files: [("rates", rate_table)], scene)
}

test "nothing is billed without a rate table" with scenarios {
  with_tool(() => {
    ran = run_command("", input: until_may)
    expect ran.exit_code == 2 and ran.stdout == ""
  })
}

test "nothing is billed if an input can't be read in full" with scenarios {
  with_tool(() => {
    expect run_command("x --rates rates") == refused("x: no such file or folder")
    expect run_command("--rates rates", input: "{until_may}HDR PA-1") == refused(
      "standard input: line 6: expected a change number from 001 to 999 in columns 18-20"
    )

    expect run_command("--rates rates --ledger x", input: until_may)
      == refused("x: no such file or folder")

    write_file("latin1", [0xFC])
    expect run_command("latin1 --rates rates") == refused("latin1: it isn't UTF-8 text")

    write_file("rates", "{rate_table}AREA,CITY,,2\n")
    expect run_command("--rates rates", input: until_may)
      == refused("rates: AREA has two rows for CITY")
  })
}

test "nothing is billed if a second ledger or rate table would be ignored" with scenarios {
  with_tool(() => {
    write_file("north", run_command("--rates rates", input: until_may).stdout)
    write_file("south", run_command("--rates rates", input: "").stdout)
    expect run_command("--rates rates --ledger north --ledger south", input: until_may)
      == refused("--ledger was given twice (see --help)")
    expect run_command("--rates north --rates rates", input: until_may)
      == refused("--rates was given twice (see --help)")
  })
}

test "--trailers is refused if it's given twice, like any other option" with scenarios {
  with_tool(() => {
    expect run_command("--rates rates --trailers --trailers")
      == refused("--trailers was given twice (see --help)")
  })
}

test "the cover and the premium are the same in whatever order the changes arrive" with scenarios {
  late: List<Text> = [
    "HDR PA-1001      003 CHANGE 2026-03-01\nFLD AREA         TOWN\n",
    "HDR PA-1001      004 CHANGE 2026-03-01\nFLD CAR2         MOPED\n",
    "HDR PA-1001      005 CHANGE 2026-07-13\nDEL CAR1\n",
    "HDR PA-1001      006 CANCEL 2026-11-02\n",
  ]
  var left = copy late, shuffled = ""
  while not left.is_empty() { shuffled += left.remove(each(0..left.size)) }

  with_tool(() => {
    in_order = run_command("--rates rates", input: until_may + late.join(""))
    reordered = run_command("--rates rates", input: until_may + shuffled)
    expect reordered.exit_code == 0
    for tag in ["PER", "VAL", "NET"] {
      expect tagged(reordered.stdout, tag) == tagged(in_order.stdout, tag)
    }
  })
}

// Where a policy ends up: the changes that were accepted, the sum of all its postings, and its last
// periods.
data Ending { accepted: List<Text>, paid: Int, cover: List<Text> }

// Sends one policy's changes, `per_run` at a time. As a clerk would, it sends those that were held
// again, for as long as that gets any accepted.
fn deliver(changes: [Text], per_run: Int) -> Ending {
  var ledger = "", accepted = List<Text>(), cover = List<Text>()
  loop {
    accepted_before = accepted.size
    for batch in changes.filter(change => not accepted.has(change)).chunks(per_run) {
      write_file("ledger", ledger)
      ran = run_command("--rates rates --ledger ledger", input: batch.join(""))
      expect ran.exit_code <= 1
      ledger += ran.stdout
      accepted += batch.filter(change => ran.stdout.contains(change))
      if ran.stdout.contains("NET") {
        cover = tagged(ran.stdout, "PER") + tagged(ran.stdout, "VAL")
      }
    }

    if accepted.size == accepted_before { break }
  }

  postings = tagged(ledger, "ISS") + tagged(ledger, "REV") + tagged(ledger, "REI")
  paid = postings.sum(line => line[32..].trim().replace(".", "").to_int() else panic("no amount"))
  Ending { accepted: accepted.sorted(), paid, cover }
}

test "she pays the same in every order, with VOIDs, in one run or in many" with scenarios {
  var left: List<Text> = [
    "HDR PA-1001      003 CHANGE 2026-03-01\nFLD AREA         TOWN\n",
    "HDR PA-1001      004 VOID   002\n",
    "HDR PA-1001      005 CANCEL 2026-04-02\n",
    "HDR PA-1001      006 VOID   005\n",
    "HDR PA-1001      007 CHANGE 2026-05-01\nFLD CAR2         MOPED\n",
  ]
  var arrivals: List<Text> = [until_may]
  while not left.is_empty() { arrivals.push(left.remove(each(0..left.size))) }

  with_tool(() => {
    ending = deliver(arrivals, each(1, 6))

    // That's 59 days at 365.00 a year, 61 at 413.80 and 245 at 527.17.
    expect ending.paid == 482_01
    expect ending.cover.count(line => line.starts_with("PER")) == 3
  })
}

test "she pays the same whether a RENEW arrives before a CANCEL and its VOID, or after"
    with scenarios {
  var left: List<Text> = [
    "HDR PA-1001      003 RENEW  2027-01-01 2028-01-01\n",
    "HDR PA-1001      004 CANCEL 2026-12-01\n",
    "HDR PA-1001      005 VOID   004\n",
    "HDR PA-1001      006 CHANGE 2026-11-01\nFLD AREA         CITY\n",
  ]
  var arrivals: List<Text> = [until_may]
  while not left.is_empty() { arrivals.push(left.remove(each(0..left.size))) }

  with_tool(() => {
    // That's 946.50 for 2026, and 1642.50 for 2027.
    expect deliver(arrivals, each(1, 5)).paid == 2589_00
  })
}

type BatchSize = Int where 1 <= it <= 8

test "the same accepted changes cost the same, however they're shuffled and split among runs" (
  plan: Plan,
  seed: u64,
  per_run: BatchSize,
) with scenarios {
  model = Model { policy: "P", term: plan.term }
  sent = plan.runs().flat_map(run => run.map(form => model.records(form)))
  with_tool(() => {
    first = deliver(Set.of(sent).keys(), sent.size)
    var shuffled = copy first.accepted, rng = random.new(seed)
    rng.shuffle(edit shuffled)

    // In another order, a change may stay held. The rule is about those that were accepted.
    second = deliver(shuffled, per_run)
    if second.accepted == first.accepted { expect second == first }
  })
}
