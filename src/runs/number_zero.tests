// A CANCEL may have the number 000, and no other action may.
import server/scenarios
import ../main { with_tool }
import ../samples { rate_table }
import ./book { opening, sold }
import ./comparison { compare_with_model }
import ./plans { Plan, Steps, each_term }
import ./tool { hold_reasons, printed, printed_with_holds, refused, run }

with scenarios

test "a CANCEL may have the number 000, and is then repeated, voided and reused like any other" {
  cancel = """
    HDR PC-7         001 NEW    2026-01-01 2027-01-01
    FLD CAR1         SEDAN
    HDR PC-7         000 CANCEL 2026-12-01

    """
  canceled = """
    DUP PC-7         001
    HDR PC-7         000 CANCEL 2026-12-01
    ISS PC-7         000 2026-12-01            -31.00
    PER PC-7         2026-01-01 2026-12-01            365.00            334.00
    VAL CAR1         SEDAN
    NET PC-7                    365.00            -31.00            334.00
    END 0000000002 0000000006 3723300677

    """
  void = """
    HDR PC-7         000 CANCEL 2026-12-01
    HDR PC-7         002 VOID   000
    HDR PC-7         000 CANCEL 2026-11-01

    """
  voided = """
    DUP PC-7         000
    HDR PC-7         002 VOID   000
    REV PC-7         000 2026-12-01             31.00
    HLD PC-7         000 REUSED    a different change already has this number
    PER PC-7         2026-01-01 2027-01-01            365.00            365.00
    VAL CAR1         SEDAN
    NET PC-7                    334.00             31.00            365.00
    END 0000000003 0000000007 0386169147

    """
  ledger = sold("PC-7")
  with_tool(() => {
    expect run(cancel, rate_table, ledger, "--run 2 --after 0380369135") == printed(canceled)
    expect run(void, rate_table, ledger + canceled, "--after 3723300677")
      == printed_with_holds(voided)
  })
}

test "nothing is billed if a CHANGE has the number 000" {
  with_tool(() => {
    expect run("{opening("PD-8")}HDR PD-8         000 CHANGE 2026-03-01\nFLD AREA         CITY\n")
      == refused(
        "standard input: line 3: expected a change number from 001 to 999 in columns 18-20"
      )
  })
}

test "the model agrees on a CANCEL that's numbered 000, its holds and its VOID" {
  steps: Steps = [
    :renew(8, 2),
    :send(:void(0)),
    :cancel(12),
    :cancel(6),
    :end_run,
    :send(:cancel(4)),
    :amend(7, :city, :city),
    :amend(4, :city, :city),
    :cancel(6),
    :end_run,
    :send(:void(0)),
    :cancel(7),
    :end_run,
  ]
  with_tool(() => {
    ledger = compare_with_model([Plan { term: each_term(), steps }])
    expect hold_reasons(ledger) == "NO-CHANGE TERM ERASES CANCELED REUSED"
  })
}
