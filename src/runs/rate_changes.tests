// A dated row prices only the terms that start on or after its date. Any other edit to the table is
// a correction.
import server/scenarios
import ../main { with_tool }
import ../model { Dated, Sheet }
import ../samples { rate_table }
import ./book { move, opening, risen_rates, sold, until_may }
import ./comparison { compare_with_model }
import ./plans { Plan }
import ./tool { printed, printed_with_holds, refused, run }

with scenarios

const corrected_rates = rate_table.replace("CAR1,SEDAN,365.00", "CAR1,SEDAN,730.00")

test "after the rates change, reversals are still for the amounts that were charged" {
  with_tool(() => {
    expect run(move, corrected_rates, ledger: run(until_may).stdout).stdout.lines()[2..7] == [
      "REV PA-1001      002 2026-05-01           -490.00",
      "REV PA-1001      001 2026-01-01           -365.00",
      "REI PA-1001      001 2026-01-01            730.00",
      "ISS PA-1001      003 2026-03-01            306.00",
      "REI PA-1001      002 2026-05-01            735.00",
    ]
  })
}

test "a correction reaches a policy with its next accepted change, and not with a DUP" {
  ledger = """
    HDR PD-3         001 NEW    2026-01-01 2027-01-01
    FLD CAR1         SEDAN
    ISS PD-3         001 2026-01-01            365.00
    PER PD-3         2026-01-01 2027-01-01            365.00            365.00
    VAL CAR1         SEDAN
    NET PD-3                      0.00            365.00            365.00
    HDR PD-4         001 NEW    2026-01-01 2027-01-01
    FLD CAR1         SEDAN
    ISS PD-4         001 2026-01-01            365.00
    PER PD-4         2026-01-01 2027-01-01            365.00            365.00
    VAL CAR1         SEDAN
    NET PD-4                      0.00            365.00            365.00
    END 0000000001 0000000012 3723710451

    """
  input = """
    HDR PD-4         001 NEW    2026-01-01 2027-01-01
    FLD CAR1         SEDAN
    HDR PD-3         002 CHANGE 2026-12-15
    FLD ADDRESS      2 Low Rd

    """
  expected = """
    DUP PD-4         001
    HDR PD-3         002 CHANGE 2026-12-15
    FLD ADDRESS      2 Low Rd
    REV PD-3         001 2026-01-01           -365.00
    REI PD-3         001 2026-01-01            730.00
    ISS PD-3         002 2026-12-15              0.00
    PER PD-3         2026-01-01 2026-12-15            730.00            696.00
    VAL CAR1         SEDAN
    PER PD-3         2026-12-15 2027-01-01            730.00             34.00
    VAL ADDRESS      2 Low Rd
    VAL CAR1         SEDAN
    NET PD-3                    365.00            365.00            730.00
    END 0000000002 0000000012 4173086409

    """
  with_tool(() => {
    expect run(input, corrected_rates, ledger) == printed(expected)
  })
}

test "a rate rise reaches only the policies that start on or after its date" {
  input = """
    HDR PA-1         002 CHANGE 2026-12-31
    FLD ADDRESS      2 Low Rd
    HDR PA-2         001 NEW    2026-07-01 2027-07-01
    FLD CAR1         SEDAN
    HDR PA-3         001 NEW    2026-06-30 2027-06-30
    FLD CAR1         SEDAN

    """
  expected = """
    HDR PA-1         002 CHANGE 2026-12-31
    FLD ADDRESS      2 Low Rd
    ISS PA-1         002 2026-12-31              0.00
    PER PA-1         2026-01-01 2026-12-31            365.00            364.00
    VAL CAR1         SEDAN
    PER PA-1         2026-12-31 2027-01-01            365.00              1.00
    VAL ADDRESS      2 Low Rd
    VAL CAR1         SEDAN
    NET PA-1                    365.00              0.00            365.00
    HDR PA-2         001 NEW    2026-07-01 2027-07-01
    FLD CAR1         SEDAN
    ISS PA-2         001 2026-07-01            730.00
    PER PA-2         2026-07-01 2027-07-01            730.00            730.00
    VAL CAR1         SEDAN
    NET PA-2                      0.00            730.00            730.00
    HDR PA-3         001 NEW    2026-06-30 2027-06-30
    FLD CAR1         SEDAN
    ISS PA-3         001 2026-06-30            365.00
    PER PA-3         2026-06-30 2027-06-30            365.00            365.00
    VAL CAR1         SEDAN
    NET PA-3                      0.00            365.00            365.00
    END 0000000002 0000000021 3014220956

    """
  with_tool(() => { expect run(input, risen_rates, sold()) == printed(expected) })
}

test "a value whose rows are all from after the start gets the * row, or is held" {
  dated = """
    field,value,charge,factor,from
    CAR1,*,365.00,,2025-01-01
    CAR1,*,500.00,,2026-09-01
    CAR1,VAN,730.00,,2026-07-01
    AREA,CITY,,1.5,2026-07-01

    """
  input = """
    HDR PA-1         001 NEW    2026-01-01 2027-01-01
    FLD CAR1         VAN
    HDR PA-1         002 CHANGE 2026-08-01
    FLD AREA         CITY
    HDR PA-2         001 NEW    2026-10-01 2027-10-01
    FLD CAR1         VAN

    """
  expected = """
    HDR PA-1         001 NEW    2026-01-01 2027-01-01
    FLD CAR1         VAN
    ISS PA-1         001 2026-01-01            365.00
    HLD PA-1         002 NO-RATE   the rate table has no row for AREA CITY
    PER PA-1         2026-01-01 2027-01-01            365.00            365.00
    VAL CAR1         VAN
    NET PA-1                      0.00            365.00            365.00
    HDR PA-2         001 NEW    2026-10-01 2027-10-01
    FLD CAR1         VAN
    ISS PA-2         001 2026-10-01            730.00
    PER PA-2         2026-10-01 2027-10-01            730.00            730.00
    VAL CAR1         VAN
    NET PA-2                      0.00            730.00            730.00
    END 0000000001 0000000013 1801871484

    """
  with_tool(() => { expect run(input, dated) == printed_with_holds(expected) })
}

test "rows from after a policy's last start alter none of its records, whenever they're added" (
  plan: Plan,
  additions: List<List<Dated>>,
) {
  renewal = plan.runs()
    .flat_map(run => run.filter_map(form => if form.request is :renew(date, _) {
      date
    } else {
      none
    }))
    .max()
    .map(date => (plan.term.stretch, date))
  tables = additions.map(rows => Sheet {
    dated: rows.map(row => {
      Dated { ..row, start: plan.term.start, days_later: max(row.days_later, 1), renewal }
    }),
  })

  with_tool(() => {
    expect compare_with_model([plan], tables) == compare_with_model([plan])
  })
}

test "nothing is billed from a table with a bad date, or two rows from one date" {
  bad_date = "from: must be a date such as 2026-03-01, on line 12"
  (row, problem) = each(
    ("CAR1,SUV,730.00,,2026-02-30", bad_date),
    ("CAR1,SUV,730.00,,2026-7-1", bad_date),
    ("CAR1,SUV,730.00,,2026-07-01 00:00:00", bad_date),
    ("CAR1,SEDAN,730.00,,2026-07-01", "CAR1 has two rows for SEDAN from 2026-07-01"),
    ("CAR1,SEDAN,365.00,,", "CAR1 has two rows for SEDAN"),
  )
  with_tool(() => {
    expect run(until_may, "{risen_rates}{row}\n") == refused("rates: {problem}")
  })
}

test "a 2027 rate under the heading From isn't billed for 2026" {
  rates = """
    field,value,charge,factor,From
    CAR1,*,365.00,,
    CAR1,SEDAN,730.00,,2027-01-01
    ADDRESS,*,,,

    """
  input = "HDR PA-1         002 CHANGE 2026-12-15\nFLD ADDRESS      2 Low Rd\n"
  with_tool(() => {
    expect run(input, rates, sold()) == refused("rates: the heading From has to be written as from")
  })
}

// How a spreadsheet or a person might write a table's first line.
data Layout { is_first: Bool, is_quoted: Bool, padding: Padding, has_mark: Bool }

table Padding | text: Str {
  nothing     | ""
  spaces      | "  "
  tab         | "\t"
}

// Returns a table whose sedan costs more from 2027, with that date under each of the headings.
fn Layout.dated_table(self, headings: [Text]) -> Text {
  quote = if @is_quoted { "\"" } else { "" }
  rows: List<(Text, List<Text>)> = [
    (
      "field,value,charge,factor",
      headings.map(heading => "{quote}{@padding.text}{heading}{@padding.text}{quote}"),
    ),
    ("CAR1,*,365.00,", headings.map(_ => "")),
    ("CAR1,SEDAN,730.00,", headings.map(_ => "2027-01-01")),
  ]
  lines = rows.map(((usual, dates)) => {
    if @is_first { "{dates.join(",")},{usual}\n" } else { "{usual},{dates.join(",")}\n" }
  })

  "{if @has_mark { "\u{FEFF}\n" } else { "" }}{lines.join("")}"
}

test "however from is capitalized and laid out, its dates are obeyed or the table is refused" (
  layout: Layout,
  capitals: [Bool; 4],
  has_proper_heading: Bool,
) {
  var heading = ""
  for at, is_capital in capitals {
    heading += (if is_capital { "FROM" } else { "from" })[at..at + 1]
  }

  other: Text = if has_proper_heading and heading != "from" { "from" } else { "From Agent" }
  with_tool(() => {
    expect run(opening(), layout.dated_table([other, heading]))
      == if heading == "from" {
        printed(sold())
      } else {
        refused("rates: the heading {heading} has to be written as from")
      }
  })
}
