// A CHANGE is held as STALE-DEL if a DEL that removes nothing would then end one of its values.
import server/scenarios
import ../main { with_tool }
import ../model { AnyDate, Choice, Date, LaterDate, Target, Term }
import ./book { rates_with }
import ./comparison { compare_with_model }
import ./plans { Plan, Step }
import ./tool { printed_with_holds, run }

with scenarios

test "a new car is held until the DEL that would end its cover is voided" {
  ledger = """
    HDR PC-1         001 NEW    2026-01-01 2027-01-01
    FLD CAR1         SEDAN
    FLD CAR2         SUV
    ISS PC-1         001 2026-01-01           1095.00
    HDR PC-1         002 CHANGE 2026-09-01
    DEL CAR2
    ISS PC-1         002 2026-09-01           -244.00
    HDR PC-1         003 CHANGE 2026-06-01
    DEL CAR2
    REV PC-1         002 2026-09-01            244.00
    ISS PC-1         003 2026-06-01           -428.00
    REI PC-1         002 2026-09-01              0.00
    PER PC-1         2026-01-01 2026-06-01           1095.00            453.00
    VAL CAR1         SEDAN
    VAL CAR2         SUV
    PER PC-1         2026-06-01 2026-09-01            365.00             92.00
    VAL CAR1         SEDAN
    PER PC-1         2026-09-01 2027-01-01            365.00            122.00
    VAL CAR1         SEDAN
    NET PC-1                      0.00            667.00            667.00
    END 0000000001 0000000020 0936532767

    """
  input = """
    HDR PC-1         004 CHANGE 2026-07-01
    FLD CAR2         SUV
    HDR PC-1         005 VOID   002
    HDR PC-1         004 CHANGE 2026-07-01
    FLD CAR2         SUV

    """
  expected = """
    HLD PC-1         004 STALE-DEL change 002 would then remove CAR2
    HDR PC-1         005 VOID   002
    REV PC-1         002 2026-09-01              0.00
    HDR PC-1         004 CHANGE 2026-07-01
    FLD CAR2         SUV
    ISS PC-1         004 2026-07-01            368.00
    PER PC-1         2026-01-01 2026-06-01           1095.00            453.00
    VAL CAR1         SEDAN
    VAL CAR2         SUV
    PER PC-1         2026-06-01 2026-07-01            365.00             30.00
    VAL CAR1         SEDAN
    PER PC-1         2026-07-01 2027-01-01           1095.00            552.00
    VAL CAR1         SEDAN
    VAL CAR2         SUV
    NET PC-1                    667.00            368.00           1035.00
    END 0000000002 0000000015 1741820010

    """
  with_tool(() => {
    expect run(input, ledger: ledger) == printed_with_holds(expected)
  })
}

test "a DEL in a later term holds a new car too, but only while it removes nothing" {
  ledger = """
    HDR PC-2         001 NEW    2026-01-01 2027-01-01
    FLD CAR1         SEDAN
    ISS PC-2         001 2026-01-01            365.00
    HDR PC-2         002 RENEW  2027-01-01 2028-01-01
    ISS PC-2         002 2027-01-01            365.00
    HDR PC-2         003 CHANGE 2026-10-01
    FLD CAR2         SUV
    REV PC-2         002 2027-01-01           -365.00
    ISS PC-2         003 2026-10-01            184.00
    REI PC-2         002 2027-01-01           1095.00
    HDR PC-2         004 CHANGE 2027-02-01
    DEL CAR2
    ISS PC-2         004 2027-02-01           -668.00
    PER PC-2         2026-01-01 2026-10-01            365.00            273.00
    VAL CAR1         SEDAN
    PER PC-2         2026-10-01 2027-01-01           1095.00            276.00
    VAL CAR1         SEDAN
    VAL CAR2         SUV
    PER PC-2         2027-01-01 2027-02-01           1095.00             93.00
    VAL CAR1         SEDAN
    VAL CAR2         SUV
    PER PC-2         2027-02-01 2028-01-01            365.00            334.00
    VAL CAR1         SEDAN
    TRM PC-2         001 2026-01-01 2027-01-01              0.00            549.00            549.00
    TRM PC-2         002 2027-01-01 2028-01-01              0.00            427.00            427.00
    NET PC-2                      0.00            976.00            976.00
    END 0000000001 0000000026 0096638937

    """
  input = """
    HDR PC-2         005 CHANGE 2026-09-01
    FLD CAR2         VAN
    HDR PC-2         006 CHANGE 2026-12-01
    FLD CAR2         VAN
    HDR PC-2         007 VOID   006
    HDR PC-2         008 VOID   005
    HDR PC-2         009 VOID   003
    HDR PC-2         010 CHANGE 2026-11-01
    FLD CAR1         JET
    FLD CAR2         SUV
    HDR PC-2         010 CHANGE 2027-02-01
    FLD CAR2         SUV
    HDR PC-2         010 CHANGE 2027-02-02
    FLD CAR2         SUV

    """
  expected = """
    HDR PC-2         005 CHANGE 2026-09-01
    FLD CAR2         VAN
    REV PC-2         004 2027-02-01            668.00
    REV PC-2         002 2027-01-01          -1095.00
    REV PC-2         003 2026-10-01           -184.00
    ISS PC-2         005 2026-09-01            122.00
    REI PC-2         003 2026-10-01             92.00
    REI PC-2         002 2027-01-01           1095.00
    REI PC-2         004 2027-02-01           -668.00
    HDR PC-2         006 CHANGE 2026-12-01
    FLD CAR2         VAN
    REV PC-2         004 2027-02-01            668.00
    REV PC-2         002 2027-01-01          -1095.00
    ISS PC-2         006 2026-12-01            -31.00
    REI PC-2         002 2027-01-01            730.00
    REI PC-2         004 2027-02-01           -334.00
    HDR PC-2         007 VOID   006
    REV PC-2         004 2027-02-01            334.00
    REV PC-2         002 2027-01-01           -730.00
    REV PC-2         006 2026-12-01             31.00
    REI PC-2         002 2027-01-01           1095.00
    REI PC-2         004 2027-02-01           -668.00
    HDR PC-2         008 VOID   005
    REV PC-2         004 2027-02-01            668.00
    REV PC-2         002 2027-01-01          -1095.00
    REV PC-2         003 2026-10-01            -92.00
    REV PC-2         005 2026-09-01           -122.00
    REI PC-2         003 2026-10-01            184.00
    REI PC-2         002 2027-01-01           1095.00
    REI PC-2         004 2027-02-01           -668.00
    HDR PC-2         009 VOID   003
    REV PC-2         004 2027-02-01            668.00
    REV PC-2         002 2027-01-01          -1095.00
    REV PC-2         003 2026-10-01           -184.00
    REI PC-2         002 2027-01-01            365.00
    REI PC-2         004 2027-02-01              0.00
    HLD PC-2         010 STALE-DEL change 004 would then remove CAR2
    HLD PC-2         010 SAME-DAY  change 004 alters CAR2 differently on that date
    HDR PC-2         010 CHANGE 2027-02-02
    FLD CAR2         SUV
    ISS PC-2         010 2027-02-02            666.00
    PER PC-2         2026-01-01 2027-01-01            365.00            365.00
    VAL CAR1         SEDAN
    PER PC-2         2027-01-01 2027-02-01            365.00             31.00
    VAL CAR1         SEDAN
    PER PC-2         2027-02-01 2027-02-02            365.00              1.00
    VAL CAR1         SEDAN
    PER PC-2         2027-02-02 2028-01-01           1095.00            999.00
    VAL CAR1         SEDAN
    VAL CAR2         SUV
    TRM PC-2         001 2026-01-01 2027-01-01            549.00           -184.00            365.00
    TRM PC-2         002 2027-01-01 2028-01-01            427.00            604.00           1031.00
    NET PC-2                    976.00            420.00           1396.00
    END 0000000002 0000000053 2166921473

    """
  with_tool(() => {
    expect run(input, rates_with(["CAR2,VAN,365.00,,"]), ledger) == printed_with_holds(expected)
  })
}

type CarChoice = Choice where it.field != "AREA"
type CarStep = amend(AnyDate, CarChoice, CarChoice) | void(Target) | end_run
type CarSteps = List<CarStep> where it.size <= 12

// Generated steps seldom leave a DEL with nothing to remove, so these begin with one for each car.
test "the model agrees on adding and removing cars around leftover DELs, across a lapse too" (
  term: Term,
  first_removal: LaterDate,
  second_removal: Date,
  more: CarSteps,
) {
  var steps: List<Step> = [
    :amend(2, :moped, :moped),
    :send(:renew(9, 14)),
    :amend_later(first_removal, :no_car, :no_car),
    :amend(second_removal, :no_moped, :no_moped),
    :amend(3, :no_moped, :no_car),
  ]
  for step in more {
    steps.push(match step {
      :amend(date, first, second) => :send(:amend(date, first, second))
      :void(target) => :send(:void(target))
      :end_run => :end_run
    })
  }

  with_tool(() => { _ = compare_with_model([Plan { term, steps }]) })
}
