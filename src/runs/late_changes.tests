// A late change reverses and reissues the later ones, in the same run or from the ledger.
import server/scenarios
import ../main { with_tool }
import ./book { move, until_may }
import ./tool { printed, run, run_file, tagged }

with scenarios

test "she reports in June that she moved in March, after adding a car in May" {
  expected = """
    HDR PA-1001      001 NEW    2026-01-01 2027-01-01
    FLD CAR1         SEDAN
    FLD AREA         RURAL
    ISS PA-1001      001 2026-01-01            365.00
    HDR PA-1001      002 CHANGE 2026-05-01
    FLD CAR2         SUV
    ISS PA-1001      002 2026-05-01            490.00
    HDR PA-1001      003 CHANGE 2026-03-01
    FLD AREA         CITY
    REV PA-1001      002 2026-05-01           -490.00
    ISS PA-1001      003 2026-03-01            153.00
    REI PA-1001      002 2026-05-01            735.00
    PER PA-1001      2026-01-01 2026-03-01            365.00             59.00
    VAL AREA         RURAL
    VAL CAR1         SEDAN
    PER PA-1001      2026-03-01 2026-05-01            547.50             91.50
    VAL AREA         CITY
    VAL CAR1         SEDAN
    PER PA-1001      2026-05-01 2027-01-01           1642.50           1102.50
    VAL AREA         CITY
    VAL CAR1         SEDAN
    VAL CAR2         SUV
    NET PA-1001                   0.00           1253.00           1253.00
    END 0000000001 0000000023 0004638125

    """
  with_tool(() => { expect run_file(until_may + move) == printed(expected) })
}

test "a later run bills the difference from what the ledger says was charged" {
  with_tool(() => {
    may = run(until_may).stdout
    june = run(move, ledger: may).stdout
    expect june.lines()[2..5] == [
      "REV PA-1001      002 2026-05-01           -490.00",
      "ISS PA-1001      003 2026-03-01            153.00",
      "REI PA-1001      002 2026-05-01            735.00",
    ]
    expect tagged(june, "NET")
      == ["NET PA-1001                 855.00            398.00           1253.00"]

    expect run(until_may + move, ledger: may + june) == printed("""
      DUP PA-1001      001
      DUP PA-1001      002
      DUP PA-1001      003
      END 0000000003 0000000003 0553288554

      """)
  })
}
