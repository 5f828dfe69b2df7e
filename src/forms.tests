import ./samples { day, edits_of }

const sample = """
  HDR PA-1001      001 NEW    2026-01-01 2027-01-01
  FLD AREA         RURAL
  FLD ADDRESS      7 Mühlenweg, Flat 2
  HDR PA-1001      002 CHANGE 2026-05-01
  FLD CAR2         SUV
  DEL CAR1
  HDR 123456789012 999 CANCEL 2026-06-01
  HDR PA-1001      003 VOID   002
  HDR PA-1001      004 RENEW  2027-01-01 2028-01-01

  """

const header = "HDR PA-1001      002 CHANGE 2026-05-01"

fn refusal(text: Str) -> Text {
  _ = read_all(text) catch e { return "{e}" }
  "accepted"
}

test "a header takes the fields that follow it" {
  expect read_all(sample)[1..] == [
    Change {
      policy: "PA-1001",
      number: 2,
      action: :amend(day("05-01"), edits_of("CAR2=SUV CAR1=")),
    },
    Change { policy: "123456789012", number: 999, action: :cancel(day("06-01")) },
    Change { policy: "PA-1001", number: 3, action: :void(2) },
    Change { policy: "PA-1001", number: 4, action: :renew(day("2027-01-01"), day("2028-01-01")) },
  ]
}

test "changes are written as they were read" {
  var out = ""
  for change in read_all(sample) { write(edit out, change) }
  expect out == sample
}

test "padding, CR LF, blank lines and a byte-order mark make no difference" {
  padded = sample.lines().map(line => line.pad_end(80)).join("\r\n\r\n")
  expect read_all("\u{FEFF}{padded}") == read_all(sample)
  expect read_all("").is_empty()
}

test "a bad header is refused with its columns" {
  (line, problem) = each(
    ("HDX PA-1001      002 CANCEL 2026-05-01", "a record type in columns 1-3"),
    ("HDR PA-1001 002 CANCEL 2026-05-01", "a policy number in columns 5-16"),
    ("HDR  PA-1001     002 CANCEL 2026-05-01", "a policy number in columns 5-16"),
    ("HDR PA-1001      2   CANCEL 2026-05-01", "a change number from 001 to 999 in columns 18-20"),
    ("HDR PA-1001      +02 CANCEL 2026-05-01", "a change number from 001 to 999 in columns 18-20"),
    ("HDR PA 1001      002 CANCEL 2026-05-01", "a policy number in columns 5-16"),
    ("HDR PÄ-1001     002 CANCEL 2026-05-01", "a policy number in columns 5-16"),
    (
      "HDR PA-1001      002 EXTEND 2026-05-01",
      "NEW, RENEW, CHANGE, CANCEL or VOID in columns 22-27",
    ),
    ("HDR PA-1001      002 RENEW  2026-05-01", "a date such as 2026-03-01 in columns 40-49"),
    ("HDR PA-1001      002 CANCEL 2026-02-29", "a date such as 2026-03-01 in columns 29-38"),
    ("HDR PA-1001      001 NEW    2026-05-01", "a date such as 2026-03-01 in columns 40-49"),
    ("HDR PA-1001      002 CANCEL 2026-05-01 2027-01-01", "nothing after column 38"),
    ("FLD CAR2         SUV", "a HDR record"),
  )
  expect refusal(line) == "line 1: expected {problem}"
}

test "only a CANCEL may have the number 000" {
  expect refusal("HDR PA-1001      000 CANCEL 2026-05-01") == "accepted"
  action = each(
    "NEW    2026-01-01 2027-01-01\nFLD CAR1         SEDAN",
    "RENEW  2027-01-01 2028-01-01",
    "CHANGE 2026-05-01\nDEL CAR1",
    "VOID   002",
    "VOID   000",
  )
  expect refusal("HDR PA-1001      001 {action}") == "accepted"
  expect refusal("HDR PA-1001      000 {action}")
    == "line 1: expected a change number from 001 to 999 in columns 18-20"
}

test "000 is reported before an unknown action, but after one that can't be read" {
  (action, problem) = each(
    ("EXTEND 2026-05-01", "a change number from 001 to 999 in columns 18-20"),
    ("CHANGE 2026-02-29", "a change number from 001 to 999 in columns 18-20"),
    ("", "NEW, RENEW, CHANGE, CANCEL or VOID in columns 22-27"),
    ("CHANGED 2026-05-01", "NEW, RENEW, CHANGE, CANCEL or VOID in columns 22-27"),
  )
  expect refusal("HDR PA-1001      000 {action}") == "line 1: expected {problem}"
}

test "a bad field is refused with its line" {
  expect refusal("{header}\n\n{header}") == "line 1: no field follows this header"
  expect refusal("{header}\nFLD CAR2") == "line 2: expected a value in columns 18-57"
  expect refusal("{header}\nFLD CAR2\tSUV") == "line 2: has a tab or a control character"
  expect refusal("{header}\nDEL CAR2\nDEL CAR2") == "line 3: CAR2 is given twice under one header"
}

test "a RENEW takes no fields" {
  renewal = "HDR PA-1001      002 RENEW  2027-01-01 2028-01-01"
  expect refusal("{renewal}\n{each("FLD AREA         CITY", "DEL AREA")}")
    == "line 2: expected a HDR record"
}

test "a value may fill its 40 bytes, and is never cut short" {
  start = "{header}\nFLD ADDRESS      {"x".repeat(39)}"
  expect refusal("{start}x") == "accepted"
  expect refusal("{start}{each("xx", "ü")}") == "line 2: expected a value in columns 18-57"
  expect refusal("{start}x x") == "line 2: expected nothing after column 57"
}
