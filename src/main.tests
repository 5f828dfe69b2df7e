// These tests run the real main on a simulated machine.
import crc
import random
import server/scenarios { CommandResult, run_command, write_file }
import ./model {
  AnyDate, Choice, Date, Dated, Form, LaterDate, Model, Prices, Request, Sheet, Start, Stretch,
  Target, Term,
}
import ./runs/book { move, until_may }
import ./runs/plans { Plan, Step, Steps }
import ./runs/tool { refused, tagged }
import ./samples { rate_table }

// Runs the command once, on a new machine that has just these files.
pub fn run_main(arguments: Str, files: [(Str, [u8])] = [], input: Str = "") -> CommandResult {
  var ran = CommandResult {}
  scenarios.run(main, autostart: false, () => {
    for (path, contents) in files { write_file(path, contents) }
    ran = run_command(arguments, input: input)
  })

  ran
}

fn with_tool(scene: fn()) {
  scenarios.run(main, autostart: false, files: [("rates", rate_table)], scene)
}

test "nothing is billed without a rate table" with scenarios {
  with_tool(() => {
    ran = run_command("", input: until_may)
    expect ran.exit_code == 2 and ran.stdout == ""
  })
}

test "nothing is billed if an input can't be read in full" with scenarios {
  with_tool(() => {
    expect run_command("x --rates rates") == refused("x: no such file or folder")
    expect run_command("--rates rates", input: "{until_may}HDR PA-1") == refused(
      "standard input: line 6: expected a change number from 001 to 999 in columns 18-20"
    )

    expect run_command("--rates rates --ledger x", input: until_may)
      == refused("x: no such file or folder")

    write_file("latin1", [0xFC])
    expect run_command("latin1 --rates rates") == refused("latin1: it isn't UTF-8 text")

    write_file("rates", "{rate_table}AREA,CITY,,2\n")
    expect run_command("--rates rates", input: until_may)
      == refused("rates: AREA has two rows for CITY")
  })
}

test "nothing is billed if a second ledger or rate table would be ignored" with scenarios {
  with_tool(() => {
    write_file("north", run_command("--rates rates", input: until_may).stdout)
    write_file("south", run_command("--rates rates", input: "").stdout)
    expect run_command("--rates rates --ledger north --ledger south", input: until_may)
      == refused("--ledger was given twice (see --help)")
    expect run_command("--rates north --rates rates", input: until_may)
      == refused("--rates was given twice (see --help)")
  })
}

test "--trailers is refused if it's given twice, like any other option" with scenarios {
  with_tool(() => {
    expect run_command("--rates rates --trailers --trailers")
      == refused("--trailers was given twice (see --help)")
  })
}

const two_car_rates = """
  field,value,charge,factor
  CAR1,SEDAN,365.00,
  CAR2,SUV,730.00,
  CAR2,VAN,365.00,
  ADDRESS,*,,

  """

test "a new car is held until the DEL that would end its cover is voided" with scenarios {
  ledger = """
    HDR PC-1         001 NEW    2026-01-01 2027-01-01
    FLD CAR1         SEDAN
    FLD CAR2         SUV
    ISS PC-1         001 2026-01-01           1095.00
    HDR PC-1         002 CHANGE 2026-09-01
    DEL CAR2
    ISS PC-1         002 2026-09-01           -244.00
    HDR PC-1         003 CHANGE 2026-06-01
    DEL CAR2
    REV PC-1         002 2026-09-01            244.00
    ISS PC-1         003 2026-06-01           -428.00
    REI PC-1         002 2026-09-01              0.00
    PER PC-1         2026-01-01 2026-06-01           1095.00            453.00
    VAL CAR1         SEDAN
    VAL CAR2         SUV
    PER PC-1         2026-06-01 2026-09-01            365.00             92.00
    VAL CAR1         SEDAN
    PER PC-1         2026-09-01 2027-01-01            365.00            122.00
    VAL CAR1         SEDAN
    NET PC-1                      0.00            667.00            667.00
    END 0000000001 0000000020 0936532767

    """
  input = """
    HDR PC-1         004 CHANGE 2026-07-01
    FLD CAR2         SUV
    HDR PC-1         005 VOID   002
    HDR PC-1         004 CHANGE 2026-07-01
    FLD CAR2         SUV

    """
  expected = """
    HLD PC-1         004 STALE-DEL change 002 would then remove CAR2
    HDR PC-1         005 VOID   002
    REV PC-1         002 2026-09-01              0.00
    HDR PC-1         004 CHANGE 2026-07-01
    FLD CAR2         SUV
    ISS PC-1         004 2026-07-01            368.00
    PER PC-1         2026-01-01 2026-06-01           1095.00            453.00
    VAL CAR1         SEDAN
    VAL CAR2         SUV
    PER PC-1         2026-06-01 2026-07-01            365.00             30.00
    VAL CAR1         SEDAN
    PER PC-1         2026-07-01 2027-01-01           1095.00            552.00
    VAL CAR1         SEDAN
    VAL CAR2         SUV
    NET PC-1                    667.00            368.00           1035.00
    END 0000000002 0000000015 1741820010

    """
  with_tool(() => {
    write_file("rates", two_car_rates)
    write_file("ledger", ledger)
    ran = run_command("--rates rates --ledger ledger", input: input)
    expect ran.exit_code == 1 and ran.stdout == expected
  })
}

test "a DEL in a later term holds a new car too, but only while it removes nothing" with scenarios {
  ledger = """
    HDR PC-2         001 NEW    2026-01-01 2027-01-01
    FLD CAR1         SEDAN
    ISS PC-2         001 2026-01-01            365.00
    HDR PC-2         002 RENEW  2027-01-01 2028-01-01
    ISS PC-2         002 2027-01-01            365.00
    HDR PC-2         003 CHANGE 2026-10-01
    FLD CAR2         SUV
    REV PC-2         002 2027-01-01           -365.00
    ISS PC-2         003 2026-10-01            184.00
    REI PC-2         002 2027-01-01           1095.00
    HDR PC-2         004 CHANGE 2027-02-01
    DEL CAR2
    ISS PC-2         004 2027-02-01           -668.00
    PER PC-2         2026-01-01 2026-10-01            365.00            273.00
    VAL CAR1         SEDAN
    PER PC-2         2026-10-01 2027-01-01           1095.00            276.00
    VAL CAR1         SEDAN
    VAL CAR2         SUV
    PER PC-2         2027-01-01 2027-02-01           1095.00             93.00
    VAL CAR1         SEDAN
    VAL CAR2         SUV
    PER PC-2         2027-02-01 2028-01-01            365.00            334.00
    VAL CAR1         SEDAN
    TRM PC-2         001 2026-01-01 2027-01-01              0.00            549.00            549.00
    TRM PC-2         002 2027-01-01 2028-01-01              0.00            427.00            427.00
    NET PC-2                      0.00            976.00            976.00
    END 0000000001 0000000026 0096638937

    """
  input = """
    HDR PC-2         005 CHANGE 2026-09-01
    FLD CAR2         VAN
    HDR PC-2         006 CHANGE 2026-12-01
    FLD CAR2         VAN
    HDR PC-2         007 VOID   006
    HDR PC-2         008 VOID   005
    HDR PC-2         009 VOID   003
    HDR PC-2         010 CHANGE 2026-11-01
    FLD CAR1         JET
    FLD CAR2         SUV
    HDR PC-2         010 CHANGE 2027-02-01
    FLD CAR2         SUV
    HDR PC-2         010 CHANGE 2027-02-02
    FLD CAR2         SUV

    """
  expected = """
    HDR PC-2         005 CHANGE 2026-09-01
    FLD CAR2         VAN
    REV PC-2         004 2027-02-01            668.00
    REV PC-2         002 2027-01-01          -1095.00
    REV PC-2         003 2026-10-01           -184.00
    ISS PC-2         005 2026-09-01            122.00
    REI PC-2         003 2026-10-01             92.00
    REI PC-2         002 2027-01-01           1095.00
    REI PC-2         004 2027-02-01           -668.00
    HDR PC-2         006 CHANGE 2026-12-01
    FLD CAR2         VAN
    REV PC-2         004 2027-02-01            668.00
    REV PC-2         002 2027-01-01          -1095.00
    ISS PC-2         006 2026-12-01            -31.00
    REI PC-2         002 2027-01-01            730.00
    REI PC-2         004 2027-02-01           -334.00
    HDR PC-2         007 VOID   006
    REV PC-2         004 2027-02-01            334.00
    REV PC-2         002 2027-01-01           -730.00
    REV PC-2         006 2026-12-01             31.00
    REI PC-2         002 2027-01-01           1095.00
    REI PC-2         004 2027-02-01           -668.00
    HDR PC-2         008 VOID   005
    REV PC-2         004 2027-02-01            668.00
    REV PC-2         002 2027-01-01          -1095.00
    REV PC-2         003 2026-10-01            -92.00
    REV PC-2         005 2026-09-01           -122.00
    REI PC-2         003 2026-10-01            184.00
    REI PC-2         002 2027-01-01           1095.00
    REI PC-2         004 2027-02-01           -668.00
    HDR PC-2         009 VOID   003
    REV PC-2         004 2027-02-01            668.00
    REV PC-2         002 2027-01-01          -1095.00
    REV PC-2         003 2026-10-01           -184.00
    REI PC-2         002 2027-01-01            365.00
    REI PC-2         004 2027-02-01              0.00
    HLD PC-2         010 STALE-DEL change 004 would then remove CAR2
    HLD PC-2         010 SAME-DAY  change 004 alters CAR2 differently on that date
    HDR PC-2         010 CHANGE 2027-02-02
    FLD CAR2         SUV
    ISS PC-2         010 2027-02-02            666.00
    PER PC-2         2026-01-01 2027-01-01            365.00            365.00
    VAL CAR1         SEDAN
    PER PC-2         2027-01-01 2027-02-01            365.00             31.00
    VAL CAR1         SEDAN
    PER PC-2         2027-02-01 2027-02-02            365.00              1.00
    VAL CAR1         SEDAN
    PER PC-2         2027-02-02 2028-01-01           1095.00            999.00
    VAL CAR1         SEDAN
    VAL CAR2         SUV
    TRM PC-2         001 2026-01-01 2027-01-01            549.00           -184.00            365.00
    TRM PC-2         002 2027-01-01 2028-01-01            427.00            604.00           1031.00
    NET PC-2                    976.00            420.00           1396.00
    END 0000000002 0000000053 2166921473

    """
  with_tool(() => {
    write_file("rates", two_car_rates)
    write_file("ledger", ledger)
    ran = run_command("--rates rates --ledger ledger", input: input)
    expect ran.exit_code == 1 and ran.stdout == expected
  })
}

// Any other CAR1 costs 1000.00, and the coupe's row has a no-break space after its name.
const any_car_rates = """
  field,value,charge,factor,from
  CAR1,SEDAN,365.00,,
  CAR1,*,1000.00,,
  CAR1,PICK UP,500.00,,
  CAR1,COUPE\u{A0},600.00,,
  CAR1,VAN,730.00,,2026-07-01
  CAR2,SUV,730.00,,
  ADDRESS,*,,,

  """

test "a value that's spelled differently from its row is held, and not priced by *" with scenarios {
  input = """
    HDR PC-4         001 NEW    2026-01-01 2027-01-01
    FLD CAR1         Sedan
    HDR PC-4         001 NEW    2026-01-01 2027-01-01
    FLD CAR1         SEDAN\u{A0}
    HDR PC-4         001 NEW    2026-01-01 2027-01-01
    FLD CAR1         COUPE
    HDR PC-4         001 NEW    2026-01-01 2027-01-01
    FLD CAR2         Suv
    FLD CAR1         pick\u{200B}up
    HDR PC-4         001 NEW    2026-01-01 2027-01-01
    FLD CAR2         Suv
    HDR PC-4         001 NEW    2026-01-01 2027-01-01
    FLD CAR1         Van
    HDR PC-4         002 RENEW  2027-01-01 2028-01-01
    HDR PC-4         003 CHANGE 2027-03-01
    FLD CAR1         van
    HDR PC-4         003 CHANGE 2027-03-01
    FLD CAR1         SEDANS

    """
  expected = """
    HLD PC-4         001 SPELLING  the rate table spells this CAR1 differently
    HLD PC-4         001 SPELLING  the rate table spells this CAR1 differently
    HLD PC-4         001 SPELLING  the rate table spells this CAR1 differently
    HLD PC-4         001 SPELLING  the rate table spells this CAR1 differently
    HLD PC-4         001 NO-RATE   the rate table has no row for CAR2 Suv
    HDR PC-4         001 NEW    2026-01-01 2027-01-01
    FLD CAR1         Van
    ISS PC-4         001 2026-01-01           1000.00
    HDR PC-4         002 RENEW  2027-01-01 2028-01-01
    ISS PC-4         002 2027-01-01           1000.00
    HLD PC-4         003 SPELLING  the rate table spells this CAR1 differently
    HDR PC-4         003 CHANGE 2027-03-01
    FLD CAR1         SEDANS
    ISS PC-4         003 2027-03-01              0.00
    PER PC-4         2026-01-01 2027-01-01           1000.00           1000.00
    VAL CAR1         Van
    PER PC-4         2027-01-01 2027-03-01           1000.00            161.64
    VAL CAR1         Van
    PER PC-4         2027-03-01 2028-01-01           1000.00            838.36
    VAL CAR1         SEDANS
    TRM PC-4         001 2026-01-01 2027-01-01              0.00           1000.00           1000.00
    TRM PC-4         002 2027-01-01 2028-01-01              0.00           1000.00           1000.00
    NET PC-4                      0.00           2000.00           2000.00
    END 0000000001 0000000023 2522774710

    """
  with_tool(() => {
    write_file("rates", any_car_rates)
    ran = run_command("--rates rates", input: input)
    expect ran.exit_code == 1 and ran.stdout == expected
  })
}

// Parts of a value, each with what it counts as when spellings are compared.
table Letter     | text: Str | plain: Str {
  a              | "a"       | "a"
  capital_a      | "A"       | "a"
  z              | "z"       | "z"
  capital_z      | "Z"       | "z"
  umlaut         | "ü"       | "ü"
  capital_umlaut | "Ü"       | "Ü"
}

table Gap    | text: Str         | plain: Str {
  nothing    | ""                | ""
  spaces     | "  "              | ""
  no_break   | "\u{A0}"          | ""
  zero_width | "\u{200B}"        | ""
  mixed      | "\u{200B} \u{A0}" | ""
  thin       | "\u{2009}"        | "thin"
}

data Spelling { before: Gap, letter: Letter, between: Gap, after: Gap }

fn Spelling.text(self) -> Text {
  "{@before.text}{@letter.text}{@between.text}n{@after.text}".trim()
}

fn Spelling.plain(self) -> Text {
  "{@before.plain}{@letter.plain}{@between.plain}n{@after.plain}"
}

table RowStart   | date: Str {
  undated        | ""
  first_term     | "2026-01-01"
  in_first_term  | "2026-01-02"
  second_term    | "2027-01-01"
  in_second_term | "2027-01-02"
}

type RowValue = given | anything | other(Spelling) | other_field(Spelling)

test "* prices a value just if no row of its field and term has it or a lookalike" (
  given: Spelling,
  drawn: List<(RowValue, RowStart)>,
) with scenarios {
  var rows = Set<Text>()
  for (value, start) in drawn {
    cells: Text = match value {
      :given => "CAR1,{given.text()}"
      :anything => "CAR1,*"
      :other(spelling) => "CAR1,{spelling.text()}"
      :other_field(spelling) => "CAR2,{spelling.text()}"
    }

    rows.add("{cells},365,,{start.date}\n")
  }

  opening = "HDR P            001 NEW    2026-01-01 2027-01-01\nFLD ADDRESS      2 Low Rd\n"
  renewed = "{opening}HDR P            002 RENEW  2027-01-01 2028-01-01\n"
  sent: List<(Text, Text)> = [
    (opening, "2026-01-01"),
    ("{renewed}HDR P            003 CHANGE 2026-12-31\n", "2026-01-01"),
    ("{renewed}HDR P            003 CHANGE 2027-06-01\n", "2027-01-01"),
  ]
  with_tool(() => {
    write_file("rates", "field,value,charge,factor,from\nADDRESS,*,,,\n{rows.keys().join("")}")
    for (above, term_start) in sent {
      values = drawn.filter(((_, start)) => start.date <= term_start).map(((value, _)) => value)
      others = values.filter_map(value => if value is :other(spelling) { spelling } else { none })
      expected: List<Text> = if values.has(:given)
          or others.any(other => other.text() == given.text()) {
        []
      } else if not values.has(:anything) {
        ["NO-RATE   the rate table has no row for CAR1 {given.text()}"]
      } else if others.any(other => other.plain() == given.plain()) {
        ["SPELLING  the rate table spells this CAR1 differently"]
      } else {
        []
      }

      ran = run_command("--rates rates", input: "{above}FLD CAR1         {given.text()}\n")
      expect tagged(ran.stdout, "HLD").map(line => "{line[21..]}") == expected
      expect ran.exit_code == expected.size
    }
  })
}

// Sends the policies' forms by turns, with the next of `tables` in each run. It expects each run to
// print just what the model does, and returns the ledger.
fn compare_with_model(plans: [Plan], tables: [Sheet]) -> Text {
  var models = List<Model>(), ledger = ""
  for at, plan in plans { models.push(Model { policy: "P{at}", term: plan.term }) }
  for run in 0..(plans.map(plan => plan.runs().size).max() else 0) {
    sheet = tables.get(run) else Sheet {}
    var turns = List<(Int, Text)>(), expected = List<Text>()
    for at, plan in plans {
      sent = plan.runs().get(run) else continue
      for turn, form in sent { turns.push((turn, models[at].records(form))) }
      expected += models[at].run(sent, sheet)
    }

    write_file("rates", sheet.csv())
    write_file("ledger", ledger)
    input = turns.sorted().map(((_, records)) => records).join("")
    ran = run_command("--rates rates --ledger ledger", input: input)
    above_end = ran.stdout.lines().filter(line => not line.starts_with("END"))
    checksum = Int(crc.crc32(0, ledger + above_end.map(line => "{line}\n").join("")))
    expected.push(
      "END {(run + 1).zero_pad(10)} {expected.size.zero_pad(10)} {checksum.zero_pad(10)}"
    )
    expect ran.stdout.lines().map(line => line.words().list().join(" ")) == expected
    expect ran.exit_code == if expected.any(line => line.starts_with("HLD")) { 1 } else { 0 }
    ledger += ran.stdout
  }

  ledger
}

// The third run accepts a Sedan, since SEDAN has no row then. In the fourth, it holds only another.
test "the model agrees that STALE-DEL comes before SPELLING, and that before the price"
    with scenarios {
  term = Term { start: each(Start.all), stretch: each(Stretch.all) }
  steps: Steps = [
    :amend(7, :no_car, :no_car),
    :amend(3, :no_car, :no_car),
    :amend(5, :misspelled, :no_moped),
    :amend(5, :misspelled, :town),
    :send(:void(2)),
    :amend(5, :town, :misspelled),
    :end_run,
    :amend(5, :town, :misspelled),
    :end_run,
    :amend(5, :town, :misspelled),
    :end_run,
    :amend(6, :city, :city),
    :amend(6, :misspelled, :misspelled),
  ]
  any_car = Dated {
    choice: :sedan,
    is_for_any: true,
    charge: 500_00,
    start: term.start,
    days_later: 0,
  }

  tables = [
    Sheet { prices: :no_town, dated: [any_car] },
    Sheet {},
    Sheet { prices: :no_sedan, dated: [any_car] },
    Sheet { prices: :any_car },
  ]
  with_tool(() => {
    ledger = compare_with_model([Plan { term, steps }], tables)
    expect tagged(ledger, "HLD").map(line => "{line[21..30].trim()}").join(" ")
      == "NO-FIELD STALE-DEL SPELLING NO-RATE SPELLING"
  })
}

type CarChoice = Choice where it.field != "AREA"
type CarStep = amend(AnyDate, CarChoice, CarChoice) | void(Target) | end_run
type CarSteps = List<CarStep> where it.size <= 12

// Generated steps seldom leave a DEL with nothing to remove, so these begin with one for each car.
test "the model agrees on adding and removing cars around leftover DELs, across a lapse too" (
  term: Term,
  first_removal: LaterDate,
  second_removal: Date,
  more: CarSteps,
) with scenarios {
  var steps: List<Step> = [
    :amend(2, :moped, :moped),
    :send(:renew(9, 14)),
    :amend_later(first_removal, :no_car, :no_car),
    :amend(second_removal, :no_moped, :no_moped),
    :amend(3, :no_moped, :no_car),
  ]
  for step in more {
    steps.push(match step {
      :amend(date, first, second) => :send(:amend(date, first, second))
      :void(target) => :send(:void(target))
      :end_run => :end_run
    })
  }

  with_tool(() => _ = compare_with_model([Plan { term, steps }], []))
}

test "the cover and the premium are the same in whatever order the changes arrive" with scenarios {
  late: List<Text> = [
    "HDR PA-1001      003 CHANGE 2026-03-01\nFLD AREA         TOWN\n",
    "HDR PA-1001      004 CHANGE 2026-03-01\nFLD CAR2         MOPED\n",
    "HDR PA-1001      005 CHANGE 2026-07-13\nDEL CAR1\n",
    "HDR PA-1001      006 CANCEL 2026-11-02\n",
  ]
  var left = copy late, shuffled = ""
  while not left.is_empty() { shuffled += left.remove(each(0..left.size)) }

  with_tool(() => {
    in_order = run_command("--rates rates", input: until_may + late.join(""))
    reordered = run_command("--rates rates", input: until_may + shuffled)
    expect reordered.exit_code == 0
    for tag in ["PER", "VAL", "NET"] {
      expect tagged(reordered.stdout, tag) == tagged(in_order.stdout, tag)
    }
  })
}

// Where a policy ends up: the changes that were accepted, the sum of all its postings, and its last
// periods.
data Ending { accepted: List<Text>, paid: Int, cover: List<Text> }

// Sends one policy's changes, `per_run` at a time. As a clerk would, it sends those that were held
// again, for as long as that gets any accepted.
fn deliver(changes: [Text], per_run: Int) -> Ending {
  var ledger = "", accepted = List<Text>(), cover = List<Text>()
  loop {
    accepted_before = accepted.size
    for batch in changes.filter(change => not accepted.has(change)).chunks(per_run) {
      write_file("ledger", ledger)
      ran = run_command("--rates rates --ledger ledger", input: batch.join(""))
      expect ran.exit_code <= 1
      ledger += ran.stdout
      accepted += batch.filter(change => ran.stdout.contains(change))
      if ran.stdout.contains("NET") {
        cover = tagged(ran.stdout, "PER") + tagged(ran.stdout, "VAL")
      }
    }

    if accepted.size == accepted_before { break }
  }

  postings = tagged(ledger, "ISS") + tagged(ledger, "REV") + tagged(ledger, "REI")
  paid = postings.sum(line => line[32..].trim().replace(".", "").to_int() else panic("no amount"))
  Ending { accepted: accepted.sorted(), paid, cover }
}

test "she pays the same in every order, with VOIDs, in one run or in many" with scenarios {
  var left: List<Text> = [
    "HDR PA-1001      003 CHANGE 2026-03-01\nFLD AREA         TOWN\n",
    "HDR PA-1001      004 VOID   002\n",
    "HDR PA-1001      005 CANCEL 2026-04-02\n",
    "HDR PA-1001      006 VOID   005\n",
    "HDR PA-1001      007 CHANGE 2026-05-01\nFLD CAR2         MOPED\n",
  ]
  var arrivals: List<Text> = [until_may]
  while not left.is_empty() { arrivals.push(left.remove(each(0..left.size))) }

  with_tool(() => {
    ending = deliver(arrivals, each(1, 6))

    // That's 59 days at 365.00 a year, 61 at 413.80 and 245 at 527.17.
    expect ending.paid == 482_01
    expect ending.cover.count(line => line.starts_with("PER")) == 3
  })
}

test "she pays the same whether a RENEW arrives before a CANCEL and its VOID, or after"
    with scenarios {
  var left: List<Text> = [
    "HDR PA-1001      003 RENEW  2027-01-01 2028-01-01\n",
    "HDR PA-1001      004 CANCEL 2026-12-01\n",
    "HDR PA-1001      005 VOID   004\n",
    "HDR PA-1001      006 CHANGE 2026-11-01\nFLD AREA         CITY\n",
  ]
  var arrivals: List<Text> = [until_may]
  while not left.is_empty() { arrivals.push(left.remove(each(0..left.size))) }

  with_tool(() => {
    // That's 946.50 for 2026, and 1642.50 for 2027.
    expect deliver(arrivals, each(1, 5)).paid == 2589_00
  })
}

type BatchSize = Int where 1 <= it <= 8

test "the same accepted changes cost the same, however they're shuffled and split among runs" (
  plan: Plan,
  seed: u64,
  per_run: BatchSize,
) with scenarios {
  model = Model { policy: "P", term: plan.term }
  sent = plan.runs().flat_map(run => run.map(form => model.records(form)))
  with_tool(() => {
    first = deliver(Set.of(sent).keys(), sent.size)
    var shuffled = copy first.accepted, rng = random.new(seed)
    rng.shuffle(edit shuffled)

    // In another order, a change may stay held. The rule is about those that were accepted.
    second = deliver(shuffled, per_run)
    if second.accepted == first.accepted { expect second == first }
  })
}
