// A ledger that an earlier version wrote still opens, with the same cover and charges.
import server/scenarios
import ../ledger { Ledger }
import ../main { with_tool }
import ./book { move, rates_with, until_may }
import ./tool { printed, refused, run, tagged }

with scenarios

test "two years that an earlier version billed at 731.00 are corrected by the next change" {
  ledger = """
    HDR PA-1         001 NEW    2027-01-01 2029-01-01
    FLD CAR1         SEDAN
    ISS PA-1         001 2027-01-01            731.00
    PER PA-1         2027-01-01 2029-01-01            365.00            731.00
    VAL CAR1         SEDAN
    NET PA-1                      0.00            731.00            731.00
    END 0000000001 0000000006 4088679273

    """
  input = "HDR PA-1         002 CHANGE 2028-06-01\nFLD ADDRESS      2 Low Rd\n"
  with_tool(() => {
    output = run(input, ledger: ledger).stdout
    expect output.lines()[2..5] == [
      "REV PA-1         001 2027-01-01           -731.00",
      "REI PA-1         001 2027-01-01            730.00",
      "ISS PA-1         002 2028-06-01              0.00",
    ]
    expect tagged(output, "NET")
      == ["NET PA-1                    731.00             -1.00            730.00"]
    expect Ledger.read(ledger + output).next_run() == 3
  })
}

test "a run with no checksum is accepted, and the next run's checksum covers it" {
  with_tool(() => {
    unchecked = "{run(until_may).stdout.cut_last(' ').0}\n"
    june = run(move, ledger: unchecked).stdout
    expect tagged(june, "NET")
      == ["NET PA-1001                 855.00            398.00           1253.00"]
    expect Ledger.read(unchecked + june).next_run() == 3

    expect run(move, ledger: unchecked.replace("1095.00", "1095.01") + june)
      == refused("ledger: line 33: the records above this one don't match its checksum")
  })
}

test "a ledger keeps the cover and charges of changes that would now be held" {
  ledger = """
    HDR PC-5         001 NEW    2026-01-01 2027-01-01
    FLD CAR1         SEDAN
    FLD CAR2         SUV
    ISS PC-5         001 2026-01-01           1095.00
    HDR PC-5         002 CHANGE 2026-09-01
    DEL CAR2
    ISS PC-5         002 2026-09-01           -244.00
    HDR PC-5         003 CHANGE 2026-06-01
    DEL CAR2
    REV PC-5         002 2026-09-01            244.00
    ISS PC-5         003 2026-06-01           -428.00
    REI PC-5         002 2026-09-01              0.00
    HDR PC-5         004 CHANGE 2026-07-01
    FLD CAR2         SUV
    REV PC-5         002 2026-09-01              0.00
    ISS PC-5         004 2026-07-01            368.00
    REI PC-5         002 2026-09-01           -244.00
    PER PC-5         2026-01-01 2026-06-01           1095.00            453.00
    VAL CAR1         SEDAN
    VAL CAR2         SUV
    PER PC-5         2026-06-01 2026-07-01            365.00             30.00
    VAL CAR1         SEDAN
    PER PC-5         2026-07-01 2026-09-01           1095.00            186.00
    VAL CAR1         SEDAN
    VAL CAR2         SUV
    PER PC-5         2026-09-01 2027-01-01            365.00            122.00
    VAL CAR1         SEDAN
    NET PC-5                      0.00            791.00            791.00
    HDR PC-6         001 NEW    2026-01-01 2027-01-01
    FLD CAR1         Sedan
    ISS PC-6         001 2026-01-01           1000.00
    PER PC-6         2026-01-01 2027-01-01           1000.00           1000.00
    VAL CAR1         Sedan
    NET PC-6                      0.00           1000.00           1000.00
    END 0000000001 0000000034 2246524418

    """
  input = """
    HDR PC-5         004 CHANGE 2026-07-01
    FLD CAR2         SUV
    HDR PC-5         005 CHANGE 2026-12-15
    FLD ADDRESS      2 Low Rd
    HDR PC-6         001 NEW    2026-01-01 2027-01-01
    FLD CAR1         Sedan
    HDR PC-6         002 CHANGE 2026-12-15
    FLD ADDRESS      2 Low Rd

    """
  expected = """
    DUP PC-5         004
    HDR PC-5         005 CHANGE 2026-12-15
    FLD ADDRESS      2 Low Rd
    ISS PC-5         005 2026-12-15              0.00
    PER PC-5         2026-01-01 2026-06-01           1095.00            453.00
    VAL CAR1         SEDAN
    VAL CAR2         SUV
    PER PC-5         2026-06-01 2026-07-01            365.00             30.00
    VAL CAR1         SEDAN
    PER PC-5         2026-07-01 2026-09-01           1095.00            186.00
    VAL CAR1         SEDAN
    VAL CAR2         SUV
    PER PC-5         2026-09-01 2026-12-15            365.00            105.00
    VAL CAR1         SEDAN
    PER PC-5         2026-12-15 2027-01-01            365.00             17.00
    VAL ADDRESS      2 Low Rd
    VAL CAR1         SEDAN
    NET PC-5                    791.00              0.00            791.00
    DUP PC-6         001
    HDR PC-6         002 CHANGE 2026-12-15
    FLD ADDRESS      2 Low Rd
    ISS PC-6         002 2026-12-15              0.00
    PER PC-6         2026-01-01 2026-12-15           1000.00            953.42
    VAL CAR1         Sedan
    PER PC-6         2026-12-15 2027-01-01           1000.00             46.58
    VAL ADDRESS      2 Low Rd
    VAL CAR1         Sedan
    NET PC-6                   1000.00              0.00           1000.00
    END 0000000002 0000000028 2315651688

    """
  with_tool(() => {
    expect run(input, rates_with(["CAR1,*,1000.00,,"]), ledger) == printed(expected)
  })
}
