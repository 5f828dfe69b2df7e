// The changes, ledgers and rates that the tests of several subjects start from.

pub const until_may = """
  HDR PA-1001      001 NEW    2026-01-01 2027-01-01
  FLD CAR1         SEDAN
  FLD AREA         RURAL
  HDR PA-1001      002 CHANGE 2026-05-01
  FLD CAR2         SUV

  """

pub const move = """
  HDR PA-1001      003 CHANGE 2026-03-01
  FLD AREA         CITY

  """
