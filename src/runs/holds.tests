// A change that can't be billed is held with its reason. STALE-DEL, SPELLING and the holds of a
// RENEW have their own files.
import server/scenarios
import ../main { with_tool }
import ./book { until_may }
import ./tool { run, tagged }

with scenarios

test "each held change gets its reason, and the others are still billed" {
  input = until_may + """
    HDR PA-2002      002 CANCEL 2026-02-01
    HDR PA-1001      002 CANCEL 2026-02-01
    HDR PA-1001      003 CANCEL 2026-02-01
    HDR PA-1001      004 CANCEL 2027-01-01
    HDR PA-1001      005 CHANGE 2026-05-01
    FLD CAR2         MOPED
    HDR PA-1001      006 CHANGE 2026-04-01
    DEL CAR2
    HDR PA-1001      007 CHANGE 2026-04-01
    FLD AREA         MOON
    HDR PA-1001      008 NEW    2026-04-01 2026-10-01
    FLD AREA         CITY
    HDR PA-1001      009 CANCEL 2026-12-31
    HDR PA-1001      010 CANCEL 2026-12-31
    HDR PA-2002      001 NEW    2026-04-01 2026-03-01
    FLD AREA         CITY

    """
  with_tool(() => {
    ran = run(input)
    expect ran.exit_code == 1 and ran.stderr == "sequencer: held 10 changes; see the HLD records\n"
    expect tagged(ran.stdout, "HLD") == [
      "HLD PA-1001      002 REUSED    a different change already has this number",
      "HLD PA-1001      003 ERASES    it would erase change 002",
      "HLD PA-1001      004 TERM      its date is outside the policy's term",
      "HLD PA-1001      005 SAME-DAY  change 002 alters CAR2 differently on that date",
      "HLD PA-1001      006 NO-FIELD  the policy has no CAR2 to remove on that date",
      "HLD PA-1001      007 NO-RATE   the rate table has no row for AREA MOON",
      "HLD PA-1001      008 OPEN      change 001 has already opened this policy",
      "HLD PA-1001      010 CANCELED  change 009 has canceled the policy by that date",
      "HLD PA-2002      002 NO-POLICY no NEW has opened this policy",
      "HLD PA-2002      001 TERM      the policy has to expire after it starts",
    ]
    expect tagged(ran.stdout, "NET")
      == ["NET PA-1001                   0.00            852.00            852.00"]
  })
}

test "the largest premium fits its columns, and a larger one is held" {
  input = """
    HDR P            001 NEW    0001-01-01 9999-12-31
    FLD A            x
    HDR P            002 CHANGE 2026-01-01
    FLD B            x
    HDR P            003 CANCEL 0001-01-01

    """
  rates = "field,value,charge,factor\nA,*,99999999.99,\nB,*,0.01,\n"
  with_tool(() => {
    expect run(input, rates).stdout.lines()[2..6] == [
      "ISS P            001 0001-01-01   999899725927.41",
      "HLD P            002 TOO-LARGE the annual premium would be over 99999999.99",
      "HDR P            003 CANCEL 0001-01-01",
      "ISS P            003 0001-01-01  -999899725927.41",
    ]
  })
}

test "names and values that fill their columns survive a hold and the ledger" {
  value = "ü".repeat(20)
  input = """
    HDR 123456789012 001 NEW    2026-01-01 2027-01-01
    FLD ABCDEFGHIJKL {value}
    HDR 123456789012 002 CHANGE 2026-02-01
    FLD abcdefghijkl {value}

    """
  held = "HLD 123456789012 002 NO-RATE   the rate table has no row for abcdefghijkl {value}"
  rates = "field,value,charge,factor\nABCDEFGHIJKL,{value},365,\n"
  with_tool(() => {
    expect run(input, rates, ledger: run(input, rates).stdout).stdout
      == "DUP 123456789012 001\n{held}\nEND 0000000002 0000000002 3734449990\n"
  })
}

test "a held cancellation goes through once the later change is voided" {
  cancel = "HDR PA-1001      003 CANCEL 2026-03-01\n"
  void = "HDR PA-1001      004 VOID   002\n"
  with_tool(() => {
    ledger = run(until_may + cancel).stdout
    expect run("{void}{cancel}HDR PA-1001      005 VOID   002\n", ledger: ledger).stdout == """
      HDR PA-1001      004 VOID   002
      REV PA-1001      002 2026-05-01           -490.00
      HDR PA-1001      003 CANCEL 2026-03-01
      ISS PA-1001      003 2026-03-01           -306.00
      HLD PA-1001      005 NO-CHANGE change 002 isn't a CHANGE or a CANCEL that's in force
      PER PA-1001      2026-01-01 2026-03-01            365.00             59.00
      VAL AREA         RURAL
      VAL CAR1         SEDAN
      NET PA-1001                 855.00           -796.00             59.00
      END 0000000002 0000000009 0818082690

      """
  })
}
