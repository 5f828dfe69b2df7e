// A form is held as SPELLING if `*` would price a value that looks like another row's.
import server/scenarios
import ../main { with_tool }
import ../model { Dated, Sheet }
import ./book { opening, rates_with }
import ./comparison { compare_with_model }
import ./plans { Plan, Steps, each_term }
import ./tool { cell, hold_reasons, printed_with_holds, run, tagged }

with scenarios

test "a value that's spelled differently from its row is held, and not priced by *" {
  input = """
    HDR PC-4         001 NEW    2026-01-01 2027-01-01
    FLD CAR1         Sedan
    HDR PC-4         001 NEW    2026-01-01 2027-01-01
    FLD CAR1         SEDAN\u{A0}
    HDR PC-4         001 NEW    2026-01-01 2027-01-01
    FLD CAR1         COUPE
    HDR PC-4         001 NEW    2026-01-01 2027-01-01
    FLD CAR2         Suv
    FLD CAR1         pick\u{200B}up
    HDR PC-4         001 NEW    2026-01-01 2027-01-01
    FLD CAR2         Suv
    HDR PC-4         001 NEW    2026-01-01 2027-01-01
    FLD CAR1         Van
    HDR PC-4         002 RENEW  2027-01-01 2028-01-01
    HDR PC-4         003 CHANGE 2027-03-01
    FLD CAR1         van
    HDR PC-4         003 CHANGE 2027-03-01
    FLD CAR1         SEDANS

    """
  expected = """
    HLD PC-4         001 SPELLING  the rate table spells this CAR1 differently
    HLD PC-4         001 SPELLING  the rate table spells this CAR1 differently
    HLD PC-4         001 SPELLING  the rate table spells this CAR1 differently
    HLD PC-4         001 SPELLING  the rate table spells this CAR1 differently
    HLD PC-4         001 NO-RATE   the rate table has no row for CAR2 Suv
    HDR PC-4         001 NEW    2026-01-01 2027-01-01
    FLD CAR1         Van
    ISS PC-4         001 2026-01-01           1000.00
    HDR PC-4         002 RENEW  2027-01-01 2028-01-01
    ISS PC-4         002 2027-01-01           1000.00
    HLD PC-4         003 SPELLING  the rate table spells this CAR1 differently
    HDR PC-4         003 CHANGE 2027-03-01
    FLD CAR1         SEDANS
    ISS PC-4         003 2027-03-01              0.00
    PER PC-4         2026-01-01 2027-01-01           1000.00           1000.00
    VAL CAR1         Van
    PER PC-4         2027-01-01 2027-03-01           1000.00            161.64
    VAL CAR1         Van
    PER PC-4         2027-03-01 2028-01-01           1000.00            838.36
    VAL CAR1         SEDANS
    TRM PC-4         001 2026-01-01 2027-01-01              0.00           1000.00           1000.00
    TRM PC-4         002 2027-01-01 2028-01-01              0.00           1000.00           1000.00
    NET PC-4                      0.00           2000.00           2000.00
    END 0000000001 0000000023 2522774710

    """
  rates = rates_with([
    "CAR1,*,1000.00,,",
    "CAR1,PICK UP,500.00,,",
    "CAR1,COUPE\u{A0},600.00,,",
    "CAR1,VAN,730.00,,2026-07-01",
  ])
  with_tool(() => { expect run(input, rates) == printed_with_holds(expected) })
}

test "a form that repeats a misspelled value is held, though the policy already has that value" {
  ledger = """
    HDR PD-5         001 NEW    2026-01-01 2027-01-01
    FLD CAR1         Sedan
    ISS PD-5         001 2026-01-01           1095.00
    PER PD-5         2026-01-01 2027-01-01           1095.00           1095.00
    VAL CAR1         Sedan
    NET PD-5                      0.00           1095.00           1095.00
    END 0000000001 0000000006

    """
  input = """
    HDR PD-5         002 CHANGE 2026-07-01
    FLD CAR1         Sedan
    FLD CAR2         SUV
    HDR PD-5         002 CHANGE 2026-07-01
    FLD CAR2         SUV

    """
  expected = """
    HLD PD-5         002 SPELLING  the rate table spells this CAR1 differently
    HDR PD-5         002 CHANGE 2026-07-01
    FLD CAR2         SUV
    ISS PD-5         002 2026-07-01            368.00
    PER PD-5         2026-01-01 2026-07-01           1095.00            543.00
    VAL CAR1         Sedan
    PER PD-5         2026-07-01 2027-01-01           1825.00            920.00
    VAL CAR1         Sedan
    VAL CAR2         SUV
    NET PD-5                   1095.00            368.00           1463.00
    END 0000000002 0000000010 2639889960

    """
  with_tool(() => {
    expect run(input, rates_with(["CAR1,*,1095.00,,"]), ledger) == printed_with_holds(expected)
  })
}

// Parts of a value, each with what it counts as when spellings are compared.
table Letter     | text: Str | plain: Str {
  a              | "a"       | "a"
  capital_a      | "A"       | "a"
  z              | "z"       | "z"
  capital_z      | "Z"       | "z"
  umlaut         | "ü"       | "ü"
  capital_umlaut | "Ü"       | "Ü"
}

table Gap    | text: Str         | plain: Str {
  nothing    | ""                | ""
  spaces     | "  "              | ""
  no_break   | "\u{A0}"          | ""
  zero_width | "\u{200B}"        | ""
  mixed      | "\u{200B} \u{A0}" | ""
  thin       | "\u{2009}"        | "thin"
}

data Spelling { before: Gap, letter: Letter, between: Gap, after: Gap }

fn Spelling.text(self) -> Text {
  "{@before.text}{@letter.text}{@between.text}n{@after.text}".trim()
}

fn Spelling.plain(self) -> Text {
  "{@before.plain}{@letter.plain}{@between.plain}n{@after.plain}"
}

table RowStart   | date: Str {
  undated        | ""
  first_term     | "2026-01-01"
  in_first_term  | "2026-01-02"
  second_term    | "2027-01-01"
  in_second_term | "2027-01-02"
}

type RowValue = given | anything | other(Spelling) | other_field(Spelling)

test "* prices a value just if no row of its field and term has it or a lookalike" (
  given: Spelling,
  drawn: List<(RowValue, RowStart)>,
) {
  var rows = Set<Text>()
  for (value, start) in drawn {
    cells: Text = match value {
      :given => "CAR1,{given.text()}"
      :anything => "CAR1,*"
      :other(spelling) => "CAR1,{spelling.text()}"
      :other_field(spelling) => "CAR2,{spelling.text()}"
    }

    rows.add("{cells},365,,{start.date}\n")
  }

  opened = opening("P", "FLD ADDRESS      2 Low Rd\n")
  renewed = "{opened}HDR P            002 RENEW  2027-01-01 2028-01-01\n"
  sent: List<(Text, Text)> = [
    (opened, "2026-01-01"),
    ("{renewed}HDR P            003 CHANGE 2026-12-31\n", "2026-01-01"),
    ("{renewed}HDR P            003 CHANGE 2027-06-01\n", "2027-01-01"),
  ]
  rates = "field,value,charge,factor,from\nADDRESS,*,,,\n{rows.keys().join("")}"
  with_tool(() => {
    for (above, term_start) in sent {
      values = drawn.filter(((_, start)) => start.date <= term_start).map(((value, _)) => value)
      others = values.filter_map(value => if value is :other(spelling) { spelling } else { none })
      expected: List<(Text, Text)> = if values.has(:given)
          or others.any(other => other.text() == given.text()) {
        []
      } else if not values.has(:anything) {
        [("NO-RATE", "the rate table has no row for CAR1 {given.text()}")]
      } else if others.any(other => other.plain() == given.plain()) {
        [("SPELLING", "the rate table spells this CAR1 differently")]
      } else {
        []
      }

      ran = run("{above}FLD CAR1         {given.text()}\n", rates)
      holds = tagged(ran.stdout, "HLD")
      expect holds.map(record => (cell(record, :hold_reason), cell(record, :hold_words)))
        == expected
      expect ran.exit_code == expected.size
    }
  })
}

// The third run accepts a Sedan, since SEDAN has no row then. In the fourth, it holds only another.
test "the model agrees that STALE-DEL comes before SPELLING, and that before the price" {
  term = each_term()
  steps: Steps = [
    :amend(7, :no_car, :no_car),
    :amend(3, :no_car, :no_car),
    :amend(5, :misspelled, :no_moped),
    :amend(5, :misspelled, :town),
    :send(:void(2)),
    :amend(5, :town, :misspelled),
    :end_run,
    :amend(5, :town, :misspelled),
    :end_run,
    :amend(5, :town, :misspelled),
    :end_run,
    :amend(6, :city, :city),
    :amend(6, :misspelled, :misspelled),
  ]
  any_car = Dated {
    choice: :sedan,
    is_for_any: true,
    charge: 500_00,
    start: term.start,
    days_later: 0,
  }

  tables = [
    Sheet { prices: :no_town, dated: [any_car] },
    Sheet {},
    Sheet { prices: :no_sedan, dated: [any_car] },
    Sheet { prices: :any_car },
  ]
  with_tool(() => {
    expect hold_reasons(compare_with_model([Plan { term, steps }], tables))
      == "NO-FIELD STALE-DEL SPELLING NO-RATE SPELLING"
  })
}
