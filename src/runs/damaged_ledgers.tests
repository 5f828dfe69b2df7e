// Nobody is billed from a ledger that was altered. ledger.tests has the checks record by record.
import server/scenarios
import ../ledger { Ledger }
import ../main { with_tool }
import ./book { move, until_may }
import ./comparison { compare_with_model }
import ./plans { Plan }
import ./tool { is_refused, refused, run }

with scenarios

test "nothing is billed from a ledger whose change disagrees with its periods" {
  with_tool(() => {
    altered = run(until_may).stdout.replace("FLD CAR2         SUV", "FLD CAR2         SEDAN")
    expect run(move, ledger: altered)
      == refused("ledger: line 8: these periods don't match the policy's changes and postings")
  })
}

test "a wrong digit in a canceled policy's expiry isn't billed when the cover is restored" {
  cancel = "HDR PA-1001      003 CANCEL 2026-09-01\n"
  void = "HDR PA-1001      004 VOID   003\n"
  with_tool(() => {
    altered = run(until_may + cancel).stdout.replace("2027-01-01", "8027-01-01")
    expect run(void, ledger: altered)
      == refused("ledger: line 18: the records above this one don't match its checksum")
  })
}

test "padding, CR LF and blank lines don't upset a ledger's checksum" {
  with_tool(() => {
    may = run(until_may).stdout
    padded = may.lines().map(line => "{line.pad_end(132)}\r\n\r\n").join("")
    expect run(move, ledger: padded) == run(move, ledger: may)
  })
}

test "no one wrong character in May's ledger alters June's bill" {
  with_tool(() => {
    may = run(until_may).stdout
    june = run(move, ledger: may)
    for at, byte in may.bytes {
      wrong = if byte == '1' { "2" } else { "1" }
      ran = run(move, ledger: "{may[..at]}{wrong}{may[at + 1..]}")
      expect ran == june or is_refused(ran)
    }
  })
}

type Printable = u8 where ' ' <= it <= '~'

// Returns the ledger with one character of one record replaced.
fn mistyped(ledger: Str, line: Int, column: Int, wrong: Printable) -> Text {
  var lines = ledger.lines().map(record => "{record}")
  lines[line] = "{lines[line][..column]}{Char(wrong)}{lines[line][column + 1..]}"
  lines.join("\n") + "\n"
}

test "a ledger is refused if a character is wrong in any of its records" (
  plan: Plan,
  column: u8,
  wrong: Printable,
) {
  with_tool(() => {
    ledger = compare_with_model([plan])
    for line, record in ledger.lines() {
      damaged = mistyped(ledger, line, Int(column) % record.size, wrong)
      if damaged != ledger { expect Ledger.read(damaged) fails _ }
    }
  })
}
