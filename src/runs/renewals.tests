// A RENEW adds a term. With `risen_rates`, a sedan costs twice as much there as in the first.
import server/scenarios
import ../main { with_tool }
import ../model { Prices }
import ./book { risen_rates, sold_rural }
import ./comparison { compare_with_model }
import ./plans { Plan, Steps, each_term, risen_sheet }
import ./tool { hold_reasons, printed, printed_with_holds, refused, run }

with scenarios

// These three runs follow `sold_rural`, and each is in the next one's ledger.
pub const renewed_run = """
  HDR PA-1         002 RENEW  2027-01-01 2028-01-01
  ISS PA-1         002 2027-01-01            730.00
  HDR PA-1         003 CHANGE 2027-02-01
  FLD CAR2         SUV
  ISS PA-1         003 2027-02-01            668.00
  PER PA-1         2026-01-01 2027-01-01            365.00            365.00
  VAL AREA         RURAL
  VAL CAR1         SEDAN
  PER PA-1         2027-01-01 2027-02-01            730.00             62.00
  VAL AREA         RURAL
  VAL CAR1         SEDAN
  PER PA-1         2027-02-01 2028-01-01           1460.00           1336.00
  VAL AREA         RURAL
  VAL CAR1         SEDAN
  VAL CAR2         SUV
  TRM PA-1         001 2026-01-01 2027-01-01            365.00              0.00            365.00
  TRM PA-1         002 2027-01-01 2028-01-01              0.00           1398.00           1398.00
  NET PA-1                    365.00           1398.00           1763.00
  END 0000000002 0000000018 4286682308

  """

const moved_run = """
  HDR PA-1         004 CHANGE 2026-11-01
  FLD AREA         CITY
  REV PA-1         003 2027-02-01           -668.00
  REV PA-1         002 2027-01-01           -730.00
  ISS PA-1         004 2026-11-01             30.50
  REI PA-1         002 2027-01-01           1095.00
  REI PA-1         003 2027-02-01           1002.00
  PER PA-1         2026-01-01 2026-11-01            365.00            304.00
  VAL AREA         RURAL
  VAL CAR1         SEDAN
  PER PA-1         2026-11-01 2027-01-01            547.50             91.50
  VAL AREA         CITY
  VAL CAR1         SEDAN
  PER PA-1         2027-01-01 2027-02-01           1095.00             93.00
  VAL AREA         CITY
  VAL CAR1         SEDAN
  PER PA-1         2027-02-01 2028-01-01           2190.00           2004.00
  VAL AREA         CITY
  VAL CAR1         SEDAN
  VAL CAR2         SUV
  TRM PA-1         001 2026-01-01 2027-01-01            365.00             30.50            395.50
  TRM PA-1         002 2027-01-01 2028-01-01           1398.00            699.00           2097.00
  NET PA-1                   1763.00            729.50           2492.50
  END 0000000003 0000000023 1480019919

  """

const voided_run = """
  HLD PA-1         005 ERASES    it would erase change 003
  HDR PA-1         006 VOID   003
  REV PA-1         003 2027-02-01          -1002.00
  HDR PA-1         007 VOID   002
  REV PA-1         002 2027-01-01          -1095.00
  DUP PA-1         002
  HDR PA-1         008 RENEW  2027-01-01 2027-07-01
  ISS PA-1         008 2027-01-01            543.00
  PER PA-1         2026-01-01 2026-11-01            365.00            304.00
  VAL AREA         RURAL
  VAL CAR1         SEDAN
  PER PA-1         2026-11-01 2027-01-01            547.50             91.50
  VAL AREA         CITY
  VAL CAR1         SEDAN
  PER PA-1         2027-01-01 2027-07-01           1095.00            543.00
  VAL AREA         CITY
  VAL CAR1         SEDAN
  TRM PA-1         001 2026-01-01 2027-01-01            395.50              0.00            395.50
  TRM PA-1         002 2027-01-01 2028-01-01           2097.00          -2097.00              0.00
  TRM PA-1         008 2027-01-01 2027-07-01              0.00            543.00            543.00
  NET PA-1                   2492.50          -1554.00            938.50
  END 0000000004 0000000021 3235219834

  """

test "a renewal is priced as of its own start, for the cover that's carried into it" {
  input = """
    HDR PA-1         002 RENEW  2027-01-01 2028-01-01
    HDR PA-1         003 CHANGE 2027-02-01
    FLD CAR2         SUV

    """
  with_tool(() => {
    expect run(input, risen_rates, sold_rural, "--run 2") == printed(renewed_run)
  })
}

test "a November move that's reported after the renewal reaches the new term too" {
  input = """
    HDR PA-1         004 CHANGE 2026-11-01
    FLD AREA         CITY

    """
  with_tool(() => {
    expect run(input, risen_rates, sold_rural + renewed_run, "--run 3") == printed(moved_run)
  })
}

test "a RENEW is voided once its term has no changes, and another takes its days" {
  input = """
    HDR PA-1         005 VOID   002
    HDR PA-1         006 VOID   003
    HDR PA-1         007 VOID   002
    HDR PA-1         002 RENEW  2027-01-01 2028-01-01
    HDR PA-1         008 RENEW  2027-01-01 2027-07-01

    """
  with_tool(() => {
    expect run(input, risen_rates, sold_rural + renewed_run + moved_run, "--run 4")
      == printed_with_holds(voided_run)
  })
}

test "a change in a lapse is held, until a late RENEW fills it" {
  input = """
    HDR PA-2         001 NEW    2026-01-01 2027-01-01
    FLD CAR1         SEDAN
    FLD AREA         RURAL
    HDR PA-2         002 RENEW  2028-01-01 2029-01-01
    HDR PA-2         003 CHANGE 2028-01-01
    FLD AREA         TOWN
    HDR PA-2         004 CHANGE 2027-06-01
    FLD AREA         CITY
    HDR PA-2         005 RENEW  2027-01-11 2028-01-01
    HDR PA-2         004 CHANGE 2027-06-01
    FLD AREA         CITY

    """
  expected = """
    HDR PA-2         001 NEW    2026-01-01 2027-01-01
    FLD CAR1         SEDAN
    FLD AREA         RURAL
    ISS PA-2         001 2026-01-01            365.00
    HDR PA-2         002 RENEW  2028-01-01 2029-01-01
    ISS PA-2         002 2028-01-01            730.00
    HDR PA-2         003 CHANGE 2028-01-01
    FLD AREA         TOWN
    ISS PA-2         003 2028-01-01            146.00
    HLD PA-2         004 TERM      its date is outside the policy's term
    HDR PA-2         005 RENEW  2027-01-11 2028-01-01
    REV PA-2         003 2028-01-01           -146.00
    REV PA-2         002 2028-01-01           -730.00
    ISS PA-2         005 2027-01-11            710.00
    REI PA-2         002 2028-01-01            730.00
    REI PA-2         003 2028-01-01            146.00
    HDR PA-2         004 CHANGE 2027-06-01
    FLD AREA         CITY
    REV PA-2         003 2028-01-01           -146.00
    REV PA-2         002 2028-01-01           -730.00
    ISS PA-2         004 2027-06-01            214.00
    REI PA-2         002 2028-01-01           1095.00
    REI PA-2         003 2028-01-01           -219.00
    PER PA-2         2026-01-01 2027-01-01            365.00            365.00
    VAL AREA         RURAL
    VAL CAR1         SEDAN
    PER PA-2         2027-01-11 2027-06-01            730.00            282.00
    VAL AREA         RURAL
    VAL CAR1         SEDAN
    PER PA-2         2027-06-01 2028-01-01           1095.00            642.00
    VAL AREA         CITY
    VAL CAR1         SEDAN
    PER PA-2         2028-01-01 2029-01-01            876.00            876.00
    VAL AREA         TOWN
    VAL CAR1         SEDAN
    TRM PA-2         001 2026-01-01 2027-01-01              0.00            365.00            365.00
    TRM PA-2         005 2027-01-11 2028-01-01              0.00            924.00            924.00
    TRM PA-2         002 2028-01-01 2029-01-01              0.00            876.00            876.00
    NET PA-2                      0.00           2165.00           2165.00
    END 0000000001 0000000039 1996830044

    """
  with_tool(() => {
    expect run(input, risen_rates.replace("TOWN,,1.1337", "TOWN,,1.2"))
      == printed_with_holds(expected)
  })
}

test "a RENEW is held for each of its reasons, and a change for the price of any term" {
  input = """
    HDR PA-4         002 RENEW  2027-01-01 2028-01-01
    HDR PA-4         001 NEW    2026-01-01 2027-01-01
    FLD CAR1         SEDAN
    FLD AREA         RURAL
    HDR PA-4         002 RENEW  2027-01-01 2027-01-01
    HDR PA-4         002 RENEW  2025-06-01 2026-06-01
    HDR PA-4         002 RENEW  2027-01-01 2028-01-01
    HDR PA-4         003 RENEW  2026-12-31 2029-01-01
    HDR PA-4         003 CHANGE 2026-03-01
    FLD CAR2         JET
    HDR PA-4         003 CHANGE 2026-03-01
    FLD CAR2         VAN

    """
  expected = """
    HLD PA-4         002 NO-POLICY no NEW has opened this policy
    HDR PA-4         001 NEW    2026-01-01 2027-01-01
    FLD CAR1         SEDAN
    FLD AREA         RURAL
    ISS PA-4         001 2026-01-01            365.00
    HLD PA-4         002 TERM      the policy has to expire after it starts
    HLD PA-4         002 TERM      its date is outside the policy's term
    HDR PA-4         002 RENEW  2027-01-01 2028-01-01
    ISS PA-4         002 2027-01-01            730.00
    HLD PA-4         003 OVERLAP   it overlaps the term of change 001
    HLD PA-4         003 TOO-LARGE the annual premium would be over 99999999.99
    HLD PA-4         003 NO-RATE   the rate table has no row for CAR2 VAN
    PER PA-4         2026-01-01 2027-01-01            365.00            365.00
    VAL AREA         RURAL
    VAL CAR1         SEDAN
    PER PA-4         2027-01-01 2028-01-01            730.00            730.00
    VAL AREA         RURAL
    VAL CAR1         SEDAN
    TRM PA-4         001 2026-01-01 2027-01-01              0.00            365.00            365.00
    TRM PA-4         002 2027-01-01 2028-01-01              0.00            730.00            730.00
    NET PA-4                      0.00           1095.00           1095.00
    END 0000000001 0000000021 3154793917

    """
  more_rates = """
    CAR2,JET,1000.00,,
    CAR2,JET,99999999.99,,2027-01-01
    CAR2,VAN,500.00,,2027-01-01

    """
  with_tool(() => {
    expect run(input, risen_rates + more_rates) == printed_with_holds(expected)
  })
}

test "nothing is billed if a RENEW has a field" {
  input = """
    HDR PA-6         001 NEW    2026-01-01 2027-01-01
    FLD CAR1         SEDAN
    FLD AREA         RURAL
    HDR PA-6         002 RENEW  2027-01-01 2028-01-01
    FLD AREA         CITY

    """
  with_tool(() => {
    expect run(input) == refused("standard input: line 5: expected a HDR record")
  })
}

pub const renewal_steps: Steps = [
  :renew(11, 3),
  :amend_later(11, :moped, :town),
  :amend_later(9, :city, :city),
  :end_run,
  :renew(9, 2),
  :amend(5, :city, :city),
  :renew(8, 4),
  :send(:cancel(10)),
  :send(:void(2)),
  :end_run,
  :amend_later(12, :suv, :no_moped),
  :end_run,
  :send(:void(5)),
  :renew(8, 3),
  :amend_later(12, :suv, :no_moped),
  :send(:cancel(13)),
  :send(:renew(13, 14)),
]

test "the model agrees on every kind of renewal, lapse and hold" {
  term = each_term()
  tables: List<Prices> = [:usual, :dearer_sedan, :huge_moped, :dearer_suv]
  with_tool(() => {
    ledger = compare_with_model(
      [Plan { term, early: :renew(8, 9), steps: renewal_steps }],
      tables.map(prices => risen_sheet(term, prices)),
    )
    expect hold_reasons(ledger) == "NO-POLICY TERM OVERLAP ERASES ERASES TOO-LARGE CANCELED"
  })
}
