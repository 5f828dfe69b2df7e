const first_run = """
  HDR P            001 NEW    2026-01-01 2027-01-01
  FLD CAR1         SEDAN
  ISS P            001 2026-01-01            365.00
  HDR P            002 CANCEL 2026-02-01
  ISS P            002 2026-02-01           -334.00
  PER P            2026-01-01 2026-02-01            365.00             31.00
  VAL CAR1         SEDAN
  NET P                         0.00             31.00             31.00
  END 0000000001 0000000008

  """

const second_run = """
  DUP P            001
  HDR P            003 CHANGE 2026-01-01
  FLD CAR1         SUV
  REV P            002 2026-02-01            334.00
  ISS P            003 2026-01-01            365.00
  REI P            002 2026-02-01           -668.00
  HLD P            004 TERM      its date is outside the policy's term
  PER P            2026-01-01 2026-02-01            730.00             62.00
  VAL CAR1         SUV
  NET P                        31.00             31.00             62.00
  END 0000000002 0000000010

  """

const both_runs = first_run + second_run

fn refusal(text: Str) -> Text {
  _ = Ledger.read(text) catch e { return "{e}" }
  "accepted"
}

test "a ledger gives what each policy has been charged, and the next run's number" {
  ledger = Ledger.read(both_runs)
  expect ledger.accounts["P"].billed() == 62_00 and ledger.next_run() == 3
  expect Ledger.read("").next_run() == 1
}

test "a run that's cut short anywhere is refused" {
  for size in 1..second_run.size - 1 { expect Ledger.read(first_run + second_run[..size]) fails _ }
}

test "a ledger that has lost or doubled any record is refused" {
  for at, line in both_runs.lines() {
    var shorter = both_runs.lines(), longer = both_runs.lines()
    _ = shorter.remove(at)
    longer.insert(at, line)
    expect Ledger.read(shorter.join("\n")) fails _
    expect Ledger.read(longer.join("\n")) fails _
  }
}

test "a run that's missing or there twice is refused" {
  expect refusal(second_run) == "line 2: this doesn't follow from the records before it"
  expect refusal(first_run + first_run) == "line 10: this doesn't follow from the records before it"
  expect refusal("END 0000000002 0000000000") == "line 1: expected run 1, but this is run 2"
}

test "an amount that was altered is refused" {
  (was, now, problem) = each(
    ("-668.00", "-668.01", "line 19: these amounts don't match the policy's postings"),
    (" 334.00", " 334.01", "line 13: this doesn't follow from the records before it"),
    ("-668.00", "   -668", "line 15: expected an amount in columns 33-49"),
    ("          -668.00", "99999999999999.99", "line 15: expected an amount in columns 33-49"),
  )
  expect refusal(both_runs.replace(was, now)) == problem
}

const periods_differ = "these periods don't match the policy's changes and postings"

test "a change or a period that was altered is refused" {
  (was, now, problem) = each(
    ("FLD CAR1         SUV", "FLD CAR1         SEDAN", "line 17: {periods_differ}"),
    ("VAL CAR1         SUV", "VAL CAR1         SEDAN", "line 17: {periods_differ}"),
    ("FLD CAR1         SUV", "FLD CAR2         SUV", "line 17: {periods_differ}"),
    ("FLD CAR1         SUV", "DEL CAR1", "line 17: {periods_differ}"),
    ("2026-01-01 2026-02-01", "2026-01-01 2026-02-02", "line 6: {periods_differ}"),
    ("730.00             62.00", "730.00             62.01", "line 17: {periods_differ}"),
    ("            730.00", "           -730.00", "line 17: expected an amount in columns 40-56"),
    ("PER P", "PER Q", "line 6: expected a record of policy P"),
    (
      "CHANGE 2026-01-01",
      "CHANGE 2026-01-02",
      "line 11: this policy's postings don't match its changes",
    ),
    (
      "REI P            002",
      "REI P            001",
      "line 11: this policy's postings don't match its changes",
    ),
  )
  expect refusal(both_runs.replace(was, now)) == problem
}

test "a policy that's canceled on its first day has no periods" {
  run = """
    HDR P            001 NEW    2026-01-01 2027-01-01
    FLD CAR1         SEDAN
    ISS P            001 2026-01-01            365.00
    HDR P            002 CANCEL 2026-01-01
    ISS P            002 2026-01-01           -365.00
    NET P                         0.00              0.00              0.00
    END 0000000001 0000000006
    """
  expect refusal(run) == "accepted"

  period = "PER P            2026-01-01 2026-01-01            365.00              0.00"
  expect refusal(run.replace("NET", "{period}\nNET")) == "line 6: {periods_differ}"
}

test "a period or a value that's lost or doubled is refused, even if the END record agrees" {
  period = "PER P            2026-01-01 2026-02-01            365.00             31.00\n"
  value = "VAL CAR1         SEDAN\n"
  (was, now, count, problem) = each(
    ("{period}{value}", "", 6, "line 6: {periods_differ}"),
    ("{value}", "", 7, "line 6: {periods_differ}"),
    ("{value}", "{value}{value}", 9, "line 8: CAR1 is given twice in one period"),
  )
  expect refusal(first_run.replace(was, now).replace("0008", "000{count}")) == problem
}

// 2027 is renewed, and then that's voided for a shorter term.
const renewed_runs = """
  HDR P            001 NEW    2026-01-01 2027-01-01
  FLD CAR1         SEDAN
  ISS P            001 2026-01-01            365.00
  HDR P            002 RENEW  2027-01-01 2028-01-01
  ISS P            002 2027-01-01            730.00
  PER P            2026-01-01 2027-01-01            365.00            365.00
  VAL CAR1         SEDAN
  PER P            2027-01-01 2028-01-01            730.00            730.00
  VAL CAR1         SEDAN
  TRM P            001 2026-01-01 2027-01-01              0.00            365.00            365.00
  TRM P            002 2027-01-01 2028-01-01              0.00            730.00            730.00
  NET P                         0.00           1095.00           1095.00
  END 0000000001 0000000012
  HDR P            003 VOID   002
  REV P            002 2027-01-01           -730.00
  HDR P            004 RENEW  2027-01-01 2027-02-01
  ISS P            004 2027-01-01             62.00
  PER P            2026-01-01 2027-01-01            365.00            365.00
  VAL CAR1         SEDAN
  PER P            2027-01-01 2027-02-01            730.00             62.00
  VAL CAR1         SEDAN
  TRM P            001 2026-01-01 2027-01-01            365.00              0.00            365.00
  TRM P            002 2027-01-01 2028-01-01            730.00           -730.00              0.00
  TRM P            004 2027-01-01 2027-02-01              0.00             62.00             62.00
  NET P                      1095.00           -668.00            427.00
  END 0000000002 0000000012

  """

const terms_differ =
  "this policy's TRM records are missing, or don't match its changes and postings"

test "a TRM record that's lost, doubled or out of order is refused" {
  expect refusal(renewed_runs) == "accepted"

  var lines = renewed_runs.lines()
  at = each(21..24)
  match each(0..4) {
    0 => _ = lines.remove(at)
    1 => lines.insert(at, lines[at])
    2 => lines.swap(at, if at == 21 { 23 } else { at - 1 })
    else => lines.remove_range(21, 24)
  }

  expect refusal(lines.join("\n")) == "line 22: {terms_differ}"
}

test "a TRM record that was altered is refused" {
  (was, now, problem) = each(
    ("TRM P            004", "TRM P            003", "line 22: {terms_differ}"),
    ("TRM P            004", "TRM Q            004", "line 24: expected a record of policy P"),
    ("004 2027-01-01 2027-02-01", "004 2027-01-02 2027-02-01", "line 22: {terms_differ}"),
    ("004 2027-01-01 2027-02-01", "004 2027-01-01 2027-02-02", "line 22: {terms_differ}"),
    ("730.00           -730.00", "731.00           -731.00", "line 22: {terms_differ}"),
    (" 0.00             62.00", " 0.00             62.01", "line 22: {terms_differ}"),
    ("62.00             62.00", "62.00             62.01", "line 22: {terms_differ}"),
    (
      "62.00             62.00",
      "62.00            -62.00",
      "line 24: expected an amount in columns 80-96",
    ),
  )
  expect refusal(renewed_runs.replace(was, now)) == problem
}

test "a cent that's moved to another term is refused, though the NET still agrees" {
  (lines, problem) = each(([2, 4], "line 10: {terms_differ}"), ([5, 7], "line 6: {periods_differ}"))
  var moved = renewed_runs.lines().map(line => "{line}")
  moved[lines[0]] = "{moved[lines[0]].trim_suffix("365.00")}365.01"
  moved[lines[1]] = "{moved[lines[1]].trim_suffix("730.00")}729.99"
  expect refusal(moved.join("\n")) == problem
}

test "a policy that was never renewed may have no TRM record" {
  term = "TRM P            001 2026-01-01 2027-01-01              0.00             31.00             31.00"
  expect refusal(first_run.replace("NET", "{term}\nNET")) == "line 8: {terms_differ}"
}
