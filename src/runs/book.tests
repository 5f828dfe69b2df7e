// The changes, ledgers and rates that the tests of several subjects start from.
import ../samples { rate_table }
import ./tool { end_record }

pub const until_may = """
  HDR PA-1001      001 NEW    2026-01-01 2027-01-01
  FLD CAR1         SEDAN
  FLD AREA         RURAL
  HDR PA-1001      002 CHANGE 2026-05-01
  FLD CAR2         SUV

  """

pub const move = """
  HDR PA-1001      003 CHANGE 2026-03-01
  FLD AREA         CITY

  """

const sedan = "FLD CAR1         SEDAN\n"

// Returns the NEW of a policy for 2026.
pub fn opening(policy: Str = "PA-1", fields: Str = sedan) -> Text {
  "HDR {policy.pad_end(12)} 001 NEW    2026-01-01 2027-01-01\n{fields}"
}

// Returns a ledger of one run, which billed that NEW at 365.00.
pub fn sold(policy: Str = "PA-1", fields: Str = sedan) -> Text {
  name = policy.pad_end(12)
  records = opening(policy, fields)
    + "ISS {name} 001 2026-01-01            365.00\n"
    + "PER {name} 2026-01-01 2027-01-01            365.00            365.00\n"
    + fields.replace("FLD", "VAL").lines().sorted().join("\n")
    + "\nNET {name}              0.00            365.00            365.00\n"
  "{records}{end_record(1, records.count("\n"), records)}\n"
}

// The same, in the country. Its checksum is 0655761040.
pub const sold_rural = sold(fields: "{sedan}FLD AREA         RURAL\n")

// Returns the usual table with a column `from`, and with these rows above its own.
pub fn rates_with(rows: [Str]) -> Text {
  undated = rate_table.lines()[1..].map(row => "{row},\n").join("")
  "field,value,charge,factor,from\n{rows.join("\n")}\n{undated}"
}

// A sedan's rate doubles in July 2026.
pub const risen_rates = rates_with(["CAR1,SEDAN,730.00,,2026-07-01"])
