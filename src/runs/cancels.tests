// A CANCEL ends the cover and withdraws the later terms, and its VOID brings them back.
import server/scenarios
import ../ledger { Ledger }
import ../main { with_tool }
import ../model { Dated, Form, Model, Prices, Sheet }
import ./book { risen_rates, sold_rural }
import ./comparison { compare_with_model }
import ./plans { Plan, Steps, each_term, risen_sheet }
import ./renewals { renewed_run }
import ./tool { cell, hold_reasons, printed, printed_with_holds, run, tagged }

with scenarios

test "a CANCEL withdraws a RENEW from the same run, which then has no TRM" {
  input = """
    HDR PA-3         001 NEW    2026-01-01 2027-01-01
    FLD CAR1         SEDAN
    FLD AREA         RURAL
    HDR PA-3         002 RENEW  2027-01-01 2028-01-01
    HDR PA-3         003 CANCEL 2026-12-01
    HDR PA-3         004 CANCEL 2027-01-01
    HDR PA-3         005 RENEW  2028-01-01 2029-01-01

    """
  expected = """
    HDR PA-3         001 NEW    2026-01-01 2027-01-01
    FLD CAR1         SEDAN
    FLD AREA         RURAL
    ISS PA-3         001 2026-01-01            365.00
    HDR PA-3         002 RENEW  2027-01-01 2028-01-01
    ISS PA-3         002 2027-01-01            730.00
    HDR PA-3         003 CANCEL 2026-12-01
    REV PA-3         002 2027-01-01           -730.00
    ISS PA-3         003 2026-12-01            -31.00
    HLD PA-3         004 TERM      its date is outside the policy's term
    HLD PA-3         005 CANCELED  change 003 has canceled the policy by that date
    PER PA-3         2026-01-01 2026-12-01            365.00            334.00
    VAL AREA         RURAL
    VAL CAR1         SEDAN
    TRM PA-3         001 2026-01-01 2027-01-01              0.00            334.00            334.00
    NET PA-3                      0.00            334.00            334.00
    END 0000000001 0000000016 1915763074

    """
  with_tool(() => {
    expect run(input, risen_rates) == printed_with_holds(expected)
  })
}

// A policy is renewed early, and in the next run it's canceled in its first term.
const early_renewal_run = """
  HDR PB-1         001 NEW    2026-01-01 2027-01-01
  FLD CAR1         SEDAN
  FLD AREA         RURAL
  ISS PB-1         001 2026-01-01            365.00
  HDR PB-1         002 RENEW  2027-01-01 2028-01-01
  ISS PB-1         002 2027-01-01            730.00
  PER PB-1         2026-01-01 2027-01-01            365.00            365.00
  VAL AREA         RURAL
  VAL CAR1         SEDAN
  PER PB-1         2027-01-01 2028-01-01            730.00            730.00
  VAL AREA         RURAL
  VAL CAR1         SEDAN
  TRM PB-1         001 2026-01-01 2027-01-01              0.00            365.00            365.00
  TRM PB-1         002 2027-01-01 2028-01-01              0.00            730.00            730.00
  NET PB-1                      0.00           1095.00           1095.00
  END 0000000001 0000000015 0415448981

  """

const canceled_run = """
  HDR PB-1         003 CANCEL 2026-12-01
  REV PB-1         002 2027-01-01           -730.00
  ISS PB-1         003 2026-12-01            -31.00
  PER PB-1         2026-01-01 2026-12-01            365.00            334.00
  VAL AREA         RURAL
  VAL CAR1         SEDAN
  TRM PB-1         001 2026-01-01 2027-01-01            365.00            -31.00            334.00
  TRM PB-1         002 2027-01-01 2028-01-01            730.00           -730.00              0.00
  NET PB-1                   1095.00           -761.00            334.00
  END 0000000002 0000000009 0410609999

  """

test "a December CANCEL reverses the renewal that was sent out early" {
  input = "HDR PB-1         003 CANCEL 2026-12-01\n"
  with_tool(() => {
    expect run(input, risen_rates, early_renewal_run, "--run 2") == printed(canceled_run)
  })
}

test "a withdrawn RENEW is treated like a voided one" {
  input = """
    HDR PB-1         003 CANCEL 2026-12-01
    HDR PB-1         002 RENEW  2027-01-01 2028-01-01
    HDR PB-1         004 RENEW  2027-01-01 2028-01-01
    HDR PB-1         005 CHANGE 2027-02-01
    FLD AREA         CITY
    HDR PB-1         006 VOID   002

    """
  expected = """
    DUP PB-1         003
    DUP PB-1         002
    HLD PB-1         004 CANCELED  change 003 has canceled the policy by that date
    HLD PB-1         005 TERM      its date is outside the policy's term
    HLD PB-1         006 NO-CHANGE change 002 isn't a CHANGE or a CANCEL that's in force
    END 0000000003 0000000005 3591389436

    """
  with_tool(() => {
    expect run(input, risen_rates, early_renewal_run + canceled_run, "--run 3")
      == printed_with_holds(expected)
  })
}

test "a late change doesn't reverse or reissue a withdrawn RENEW" {
  input = """
    HDR PB-1         004 CHANGE 2026-11-01
    FLD AREA         CITY

    """
  expected = """
    HDR PB-1         004 CHANGE 2026-11-01
    FLD AREA         CITY
    REV PB-1         003 2026-12-01             31.00
    ISS PB-1         004 2026-11-01             30.50
    REI PB-1         003 2026-12-01            -46.50
    PER PB-1         2026-01-01 2026-11-01            365.00            304.00
    VAL AREA         RURAL
    VAL CAR1         SEDAN
    PER PB-1         2026-11-01 2026-12-01            547.50             45.00
    VAL AREA         CITY
    VAL CAR1         SEDAN
    TRM PB-1         001 2026-01-01 2027-01-01            334.00             15.00            349.00
    NET PB-1                    334.00             15.00            349.00
    END 0000000003 0000000013 3101006623

    """
  with_tool(() => {
    expect run(input, risen_rates, early_renewal_run + canceled_run, "--run 3") == printed(expected)
  })
}

test "voiding a CANCEL reissues the RENEW that it withdrew" {
  ledger = early_renewal_run + canceled_run
  with_tool(() => {
    output = run("HDR PB-1         004 VOID   003\n", risen_rates, ledger).stdout
    expect output.lines()[1..3] == [
      "REV PB-1         003 2026-12-01             31.00",
      "REI PB-1         002 2027-01-01            730.00",
    ]
    expect tagged(output, "TRM") == [
      "TRM PB-1         001 2026-01-01 2027-01-01            334.00             31.00            365.00",
      "TRM PB-1         002 2027-01-01 2028-01-01              0.00            730.00            730.00",
    ]
    expect Ledger.read(ledger + output).next_run() == 4
  })
}

test "a RENEW that comes back is priced for the cover as a later change left it" {
  ledger = """
    HDR PD-1         001 NEW    2026-01-01 2027-01-01
    FLD CAR1         SEDAN
    ISS PD-1         001 2026-01-01            365.00
    HDR PD-1         002 RENEW  2027-01-01 2028-01-01
    ISS PD-1         002 2027-01-01            365.00
    HDR PD-1         003 CANCEL 2026-12-01
    REV PD-1         002 2027-01-01           -365.00
    ISS PD-1         003 2026-12-01            -31.00
    HDR PD-1         004 CHANGE 2026-11-01
    FLD AREA         CITY
    REV PD-1         003 2026-12-01             31.00
    ISS PD-1         004 2026-11-01             30.50
    REI PD-1         003 2026-12-01            -46.50
    PER PD-1         2026-01-01 2026-11-01            365.00            304.00
    VAL CAR1         SEDAN
    PER PD-1         2026-11-01 2026-12-01            547.50             45.00
    VAL AREA         CITY
    VAL CAR1         SEDAN
    TRM PD-1         001 2026-01-01 2027-01-01              0.00            349.00            349.00
    NET PD-1                      0.00            349.00            349.00
    END 0000000001 0000000020 3211371967

    """
  expected = """
    HDR PD-1         005 VOID   003
    REV PD-1         003 2026-12-01             46.50
    REI PD-1         002 2027-01-01            547.50
    PER PD-1         2026-01-01 2026-11-01            365.00            304.00
    VAL CAR1         SEDAN
    PER PD-1         2026-11-01 2027-01-01            547.50             91.50
    VAL AREA         CITY
    VAL CAR1         SEDAN
    PER PD-1         2027-01-01 2028-01-01            547.50            547.50
    VAL AREA         CITY
    VAL CAR1         SEDAN
    TRM PD-1         001 2026-01-01 2027-01-01            349.00             46.50            395.50
    TRM PD-1         002 2027-01-01 2028-01-01              0.00            547.50            547.50
    NET PD-1                    349.00            594.00            943.00
    END 0000000002 0000000014 0612338535

    """
  with_tool(() => {
    expect run("HDR PD-1         005 VOID   003\n", ledger: ledger) == printed(expected)
  })
}

// This policy has three terms, and a lapse in July 2027.
const three_terms_run = """
  HDR PB-2         001 NEW    2026-01-01 2027-01-01
  FLD CAR1         SEDAN
  FLD AREA         RURAL
  ISS PB-2         001 2026-01-01            365.00
  HDR PB-2         002 CHANGE 2026-05-01
  FLD CAR2         SUV
  ISS PB-2         002 2026-05-01            490.00
  HDR PB-2         003 RENEW  2027-08-01 2028-08-01
  ISS PB-2         003 2027-08-01           1460.00
  HDR PB-2         004 RENEW  2027-01-01 2027-07-01
  REV PB-2         003 2027-08-01          -1460.00
  ISS PB-2         004 2027-01-01            724.00
  REI PB-2         003 2027-08-01           1460.00
  PER PB-2         2026-01-01 2026-05-01            365.00            120.00
  VAL AREA         RURAL
  VAL CAR1         SEDAN
  PER PB-2         2026-05-01 2027-01-01           1095.00            735.00
  VAL AREA         RURAL
  VAL CAR1         SEDAN
  VAL CAR2         SUV
  PER PB-2         2027-01-01 2027-07-01           1460.00            724.00
  VAL AREA         RURAL
  VAL CAR1         SEDAN
  VAL CAR2         SUV
  PER PB-2         2027-08-01 2028-08-01           1460.00           1460.00
  VAL AREA         RURAL
  VAL CAR1         SEDAN
  VAL CAR2         SUV
  TRM PB-2         001 2026-01-01 2027-01-01              0.00            855.00            855.00
  TRM PB-2         004 2027-01-01 2027-07-01              0.00            724.00            724.00
  TRM PB-2         003 2027-08-01 2028-08-01              0.00           1460.00           1460.00
  NET PB-2                      0.00           3039.00           3039.00
  END 0000000001 0000000032 0293192636

  """

test "a CANCEL reverses every later RENEW, latest first and across a lapse" {
  input = "HDR PB-2         005 CANCEL 2026-12-31\n"
  expected = """
    HDR PB-2         005 CANCEL 2026-12-31
    REV PB-2         003 2027-08-01          -1460.00
    REV PB-2         004 2027-01-01           -724.00
    ISS PB-2         005 2026-12-31             -3.00
    PER PB-2         2026-01-01 2026-05-01            365.00            120.00
    VAL AREA         RURAL
    VAL CAR1         SEDAN
    PER PB-2         2026-05-01 2026-12-31           1095.00            732.00
    VAL AREA         RURAL
    VAL CAR1         SEDAN
    VAL CAR2         SUV
    TRM PB-2         001 2026-01-01 2027-01-01            855.00             -3.00            852.00
    TRM PB-2         004 2027-01-01 2027-07-01            724.00           -724.00              0.00
    TRM PB-2         003 2027-08-01 2028-08-01           1460.00          -1460.00              0.00
    NET PB-2                   3039.00          -2187.00            852.00
    END 0000000002 0000000015 3259716309

    """
  with_tool(() => {
    expect run(input, risen_rates, three_terms_run, "--run 2") == printed(expected)
  })
}

test "a CANCEL on a term's first day keeps that term, and withdraws the next" {
  input = "HDR PB-2         005 CANCEL 2027-01-01\n"
  expected = """
    HDR PB-2         005 CANCEL 2027-01-01
    REV PB-2         003 2027-08-01          -1460.00
    ISS PB-2         005 2027-01-01           -724.00
    PER PB-2         2026-01-01 2026-05-01            365.00            120.00
    VAL AREA         RURAL
    VAL CAR1         SEDAN
    PER PB-2         2026-05-01 2027-01-01           1095.00            735.00
    VAL AREA         RURAL
    VAL CAR1         SEDAN
    VAL CAR2         SUV
    TRM PB-2         001 2026-01-01 2027-01-01            855.00              0.00            855.00
    TRM PB-2         004 2027-01-01 2027-07-01            724.00           -724.00              0.00
    TRM PB-2         003 2027-08-01 2028-08-01           1460.00          -1460.00              0.00
    NET PB-2                   3039.00          -2184.00            855.00
    END 0000000002 0000000014 2288164929

    """
  with_tool(() => {
    expect run(input, risen_rates, three_terms_run, "--run 2") == printed(expected)
  })
}

test "a CANCEL in a lapse is held, and withdraws nothing" {
  input = "HDR PB-2         005 CANCEL 2027-07-15\n"
  expected = """
    HLD PB-2         005 TERM      its date is outside the policy's term
    END 0000000002 0000000001 3720987409

    """
  with_tool(() => {
    expect run(input, risen_rates, three_terms_run, "--run 2") == printed_with_holds(expected)
  })
}

test "a CANCEL is held until a CHANGE in the term that it would withdraw is voided" {
  cancel = "HDR PA-1         004 CANCEL 2026-12-01\n"
  input = "{cancel}HDR PA-1         005 VOID   003\n{cancel}"
  with_tool(() => {
    expect run(input, risen_rates, sold_rural + renewed_run).stdout.lines()[..6] == [
      "HLD PA-1         004 ERASES    it would erase change 003",
      "HDR PA-1         005 VOID   003",
      "REV PA-1         003 2027-02-01           -668.00",
      "HDR PA-1         004 CANCEL 2026-12-01",
      "REV PA-1         002 2027-01-01           -730.00",
      "ISS PA-1         004 2026-12-01            -31.00",
    ]
  })
}

test "even a free CHANGE on a renewal's first day holds an earlier CANCEL, until it's voided" {
  ledger = """
    HDR PD-2         001 NEW    2026-01-01 2027-01-01
    FLD CAR1         SEDAN
    ISS PD-2         001 2026-01-01            365.00
    HDR PD-2         002 RENEW  2027-01-01 2028-01-01
    ISS PD-2         002 2027-01-01            365.00
    HDR PD-2         003 CHANGE 2027-01-01
    FLD ADDRESS      2 Low Rd
    ISS PD-2         003 2027-01-01              0.00
    PER PD-2         2026-01-01 2027-01-01            365.00            365.00
    VAL CAR1         SEDAN
    PER PD-2         2027-01-01 2028-01-01            365.00            365.00
    VAL ADDRESS      2 Low Rd
    VAL CAR1         SEDAN
    TRM PD-2         001 2026-01-01 2027-01-01              0.00            365.00            365.00
    TRM PD-2         002 2027-01-01 2028-01-01              0.00            365.00            365.00
    NET PD-2                      0.00            730.00            730.00
    END 0000000001 0000000016 2529157771

    """
  input = """
    HDR PD-2         004 NEW    2026-01-01 2027-01-01
    FLD CAR1         SEDAN
    HDR PD-2         004 CHANGE 2026-06-01
    DEL CAR2
    HDR PD-2         004 CANCEL 2026-12-01
    HDR PD-2         005 VOID   003
    HDR PD-2         004 CANCEL 2026-12-01

    """
  expected = """
    HLD PD-2         004 OPEN      change 001 has already opened this policy
    HLD PD-2         004 NO-FIELD  the policy has no CAR2 to remove on that date
    HLD PD-2         004 ERASES    it would erase change 003
    HDR PD-2         005 VOID   003
    REV PD-2         003 2027-01-01              0.00
    HDR PD-2         004 CANCEL 2026-12-01
    REV PD-2         002 2027-01-01           -365.00
    ISS PD-2         004 2026-12-01            -31.00
    PER PD-2         2026-01-01 2026-12-01            365.00            334.00
    VAL CAR1         SEDAN
    TRM PD-2         001 2026-01-01 2027-01-01            365.00            -31.00            334.00
    TRM PD-2         002 2027-01-01 2028-01-01            365.00           -365.00              0.00
    NET PD-2                    730.00           -396.00            334.00
    END 0000000002 0000000013 3785542800

    """
  with_tool(() => {
    expect run(input, ledger: ledger) == printed_with_holds(expected)
  })
}

// The moped is added while the renewals are withdrawn, and is carried into them when they return.
const withdrawal_steps: Steps = [
  :renew(11, 3),
  :renew(8, 2),
  :end_run,
  :send(:cancel(6)),
  :send(:void(2)),
  :resend(1),
  :amend_later(12, :city, :city),
  :renew(10, 1),
  :amend(4, :moped, :moped),
  :end_run,
  :send(:void(4)),
  :end_run,
  :send(:void(4)),
  :end_run,
  :send(:cancel(10)),
]

test "the model agrees on withdrawing renewals, and on bringing them back" {
  term = each_term()
  tables: List<Prices> = [:usual, :dearer_sedan, :huge_moped]
  with_tool(() => {
    ledger = compare_with_model(
      [Plan { term, steps: withdrawal_steps }],
      tables.map(prices => risen_sheet(term, prices)),
    )
    expect hold_reasons(ledger) == "NO-CHANGE TERM CANCELED TOO-LARGE TERM"
  })
}

// Sends a plan, and then a CANCEL on each date: by itself, and after a VOID of each later RENEW.
fn compare_with_voiding_first(plan: Plan, sheet: Sheet) {
  model = Model { policy: "P0", term: plan.term }
  ledger = compare_with_model([plan])
  accepted = plan.runs().flat_map(sent => sent.filter(form => ledger.contains(model.records(form))))
  rates = sheet.csv()

  for date in 2..14 {
    cancel = model.records(Form { number: 500, request: :cancel(date) })
    var voids = ""
    for at, form in accepted {
      if form.request is :renew(start, _) and date < start {
        voids += "HDR P0           {100 + at} VOID   {form.number.zero_pad(3)}\n"
      }
    }

    at_once = run(cancel, rates, ledger).stdout
    by_hand = run(voids + cancel, rates, ledger).stdout
    if not by_hand.contains(cancel) {
      expect at_once.starts_with("HLD")
      continue
    }

    for tag in ["PER", "VAL", "TRM", "NET"] { expect tagged(at_once, tag) == tagged(by_hand, tag) }
    canceled = cell(cancel, :change_date)
    expect tagged(at_once, "PER").all(period => cell(period, :period_end) <= canceled)
    expect tagged(at_once, "TRM")
      .all(term => cell(term, :term_start) < canceled or cell(term, :term_premium) == "0.00")
  }
}

test "a CANCEL costs what it would after voiding each later RENEW, and no later day is charged" (
  plan: Plan,
  dated: List<Dated>,
) {
  with_tool(() => { compare_with_voiding_first(plan, Sheet { dated }) })
}

// Generated steps often leave a CHANGE in the last term, which holds most of those CANCELs.
test "a CANCEL in any of three terms costs what voiding first does, at corrected rates too" {
  plan = Plan { term: each_term(), steps: withdrawal_steps }
  with_tool(() => {
    compare_with_voiding_first(plan, risen_sheet(plan.term, :dearer_sedan))
  })
}
