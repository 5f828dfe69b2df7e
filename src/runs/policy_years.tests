// A day is priced by the length of its own policy year, counted from its own term's start.
import server/scenarios
import ../main { with_tool }
import ./tool { printed, run }

with scenarios

test "each policy year is priced by its own length" {
  input = """
    HDR PA-1         001 NEW    2027-01-01 2029-01-01
    FLD CAR1         SEDAN
    HDR PA-1         002 CHANGE 2027-12-01
    FLD AREA         CITY
    HDR PA-2         001 NEW    2028-02-29 2030-03-01
    FLD CAR1         SEDAN
    HDR PA-2         002 CANCEL 2029-03-11

    """
  expected = """
    HDR PA-1         001 NEW    2027-01-01 2029-01-01
    FLD CAR1         SEDAN
    ISS PA-1         001 2027-01-01            730.00
    HDR PA-1         002 CHANGE 2027-12-01
    FLD AREA         CITY
    ISS PA-1         002 2027-12-01            198.00
    PER PA-1         2027-01-01 2027-12-01            365.00            334.00
    VAL CAR1         SEDAN
    PER PA-1         2027-12-01 2029-01-01            547.50            594.00
    VAL AREA         CITY
    VAL CAR1         SEDAN
    NET PA-1                      0.00            928.00            928.00
    HDR PA-2         001 NEW    2028-02-29 2030-03-01
    FLD CAR1         SEDAN
    ISS PA-2         001 2028-02-29            730.00
    HDR PA-2         002 CANCEL 2029-03-11
    ISS PA-2         002 2029-03-11           -355.00
    PER PA-2         2028-02-29 2029-03-11            365.00            375.00
    VAL CAR1         SEDAN
    NET PA-2                      0.00            375.00            375.00
    END 0000000001 0000000020 0379447406

    """
  with_tool(() => { expect run(input) == printed(expected) })
}

test "each term counts its own policy years, and rounds its own totals" {
  input = """
    HDR PA-5         001 NEW    2026-07-01 2027-01-01
    FLD CAR1         SEDAN
    HDR PA-5         002 RENEW  2027-01-01 2027-07-01
    HDR PA-5         003 RENEW  2027-07-01 2028-01-01
    HDR PA-5         004 RENEW  2028-01-01 2028-03-01

    """
  expected = """
    HDR PA-5         001 NEW    2026-07-01 2027-01-01
    FLD CAR1         SEDAN
    ISS PA-5         001 2026-07-01             50.42
    HDR PA-5         002 RENEW  2027-01-01 2027-07-01
    ISS PA-5         002 2027-01-01             49.59
    HDR PA-5         003 RENEW  2027-07-01 2028-01-01
    ISS PA-5         003 2027-07-01             50.28
    HDR PA-5         004 RENEW  2028-01-01 2028-03-01
    ISS PA-5         004 2028-01-01             16.40
    PER PA-5         2026-07-01 2027-01-01            100.01             50.42
    VAL CAR1         SEDAN
    PER PA-5         2027-01-01 2027-07-01            100.01             49.59
    VAL CAR1         SEDAN
    PER PA-5         2027-07-01 2028-01-01            100.01             50.28
    VAL CAR1         SEDAN
    PER PA-5         2028-01-01 2028-03-01            100.01             16.40
    VAL CAR1         SEDAN
    TRM PA-5         001 2026-07-01 2027-01-01              0.00             50.42             50.42
    TRM PA-5         002 2027-01-01 2027-07-01              0.00             49.59             49.59
    TRM PA-5         003 2027-07-01 2028-01-01              0.00             50.28             50.28
    TRM PA-5         004 2028-01-01 2028-03-01              0.00             16.40             16.40
    NET PA-5                      0.00            166.69            166.69
    END 0000000001 0000000022 2657901468

    """
  with_tool(() => {
    expect run(input, "field,value,charge,factor\nCAR1,SEDAN,100.01,\n") == printed(expected)
  })
}
