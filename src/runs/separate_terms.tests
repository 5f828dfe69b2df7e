// Each term costs what a policy of its own would.
import server/scenarios
import ../main { with_tool }
import ../model { Sheet }
import ./plans { Plan, risen_sheet }
import ./renewals { renewal_steps }
import ./tool { cell, run, tagged }

with scenarios

// A PER record, and the VAL records below it.
data Period { record: Text, values: List<Text> }

fn periods_in(output: Str) -> List<Period> {
  var periods = List<Period>()
  for record in output.lines() {
    if record.starts_with("PER") { periods.push(Period { record, values: [] }) }
    if record.starts_with("VAL") { periods[periods.size - 1].values.push(record) }
  }

  periods
}

// Takes the periods of one term, and returns the changes that give another policy the same cover.
fn as_separate_policy(periods: [Period], expiry: Str) -> Text {
  var input = "", had = List<Text>()
  for at, period in periods {
    from = cell(period.record, :period_start)
    action = if at == 0 { "NEW    {from} {expiry}" } else { "CHANGE {from}" }
    input += "HDR ALONE        {(at + 1).zero_pad(3)} {action}\n"
    fields = period.values.map(record => cell(record, :field))
    for record in period.values { input += "FLD{record.trim_prefix("VAL")}\n" }
    for field in had.filter(field => not fields.has(field)) { input += "DEL {field}\n" }
    had = fields
  }

  end = cell(periods[periods.size - 1].record, :period_end)
  if end != expiry { input += "HDR ALONE        999 CANCEL {end}\n" }
  input
}

// Sends a plan in one run, and then each of its terms as a policy of its own.
fn compare_with_separate_policies(plan: Plan, sheet: Sheet) {
  output = run(plan.records().join(""), sheet.csv()).stdout
  periods = periods_in(output)
  for total in tagged(output, "TRM") {
    (start, expiry) = (cell(total, :term_start), cell(total, :term_expiry))
    own = periods.filter(period => start <= cell(period.record, :period_start) < expiry)
    if own.is_empty() {
      expect cell(total, :term_premium) == "0.00"
      continue
    }

    // The separate policy isn't even shown the rows from after its start.
    rows = sheet.csv().lines().filter(row => (row.cut_last(',').1 else "") <= start)
    rates = "field,value,charge,factor,from\n{rows.join("\n")}\n"

    // A value may be carried into a term where it would be held as SPELLING, so one is renamed.
    input = as_separate_policy(own, expiry)
    alone = run(input.replace("Sedan", "SALOON"), rates.replace("Sedan", "SALOON")).stdout
    expect tagged(alone, "PER")
      == own.map(period => period.record.replace("PER P    ", "PER ALONE"))
    expect cell(tagged(alone, "NET")[0], :net_premium) == cell(total, :term_premium)
  }
}

test "each term costs what a separate policy would, whatever rows come after its start" (
  plan: Plan,
  sheet: Sheet,
) {
  with_tool(() => {
    compare_with_separate_policies(plan, sheet)
    compare_with_separate_policies(
      Plan { ..plan, steps: renewal_steps },
      risen_sheet(plan.term, sheet.prices),
    )
  })
}
