// Compares whole runs with the slow model. A plan that's about one subject is in that one's file.
import server/scenarios
import ../main { with_tool }
import ../model { Model, Prices, Sheet, Term }
import ./plans { Plan, Steps, each_term }
import ./tool { cell, end_record, hold_reasons, run, tagged }

with scenarios

// Sends the policies' forms by turns, with the next of `tables` in each run. It expects each run to
// print just what the model does, and returns the ledger.
pub fn compare_with_model(plans: [Plan], tables: [Sheet] = []) -> Text {
  var models = List<Model>(), ledger = ""
  for at, plan in plans { models.push(Model { policy: "P{at}", term: plan.term }) }
  for done in 0..(plans.map(plan => plan.runs().size).max() else 0) {
    sheet = tables.get(done) else Sheet {}
    var turns = List<(Int, Text)>(), expected = List<Text>()
    for at, plan in plans {
      sent = plan.runs().get(done) else continue
      for turn, form in sent { turns.push((turn, models[at].records(form))) }
      expected += models[at].run(sent, sheet)
    }

    ran = run(turns.sorted().map(((_, records)) => records).join(""), sheet.csv(), ledger)
    above_end = ran.stdout.lines().filter(line => not line.starts_with("END"))
    above = ledger + above_end.map(line => "{line}\n").join("")
    expected.push(end_record(done + 1, expected.size, above))
    expect ran.stdout.lines().map(line => line.words().list().join(" ")) == expected
    expect ran.exit_code == if expected.any(line => line.starts_with("HLD")) { 1 } else { 0 }
    ledger += ran.stdout
  }

  ledger
}

test "run after run, two policies' records match a plain model" (
  first: Plan,
  second: Plan,
  tables: List<Sheet>,
) {
  with_tool(() => { _ = compare_with_model([first, second], tables) })
}

// Generated steps can't be relied on to reach all of these.
test "the model agrees on every kind of term, change of rates and hold" {
  steps: Steps = [
    :amend(6, :suv, :town),
    :amend(6, :city, :city),
    :amend(4, :no_moped, :no_moped),
    :send(:cancel(5)),
    :end_run,
    :amend(4, :moped, :moped),
    :send(:open),
    :reuse(1, :cancel(7)),
    :end_run,
    :amend(3, :city, :city),
    :end_run,
    :send(:cancel(7)),
    :send(:void(2)),
    :send(:void(2)),
    :end_run,
    :send(:cancel(7)),
    :amend(7, :suv, :suv),
    :amend(1, :suv, :suv),
  ]
  tables: List<Prices> = [:usual, :dearer_sedan, :no_town, :huge_moped, :dearer_suv]
  with_tool(() => {
    ledger = compare_with_model(
      [Plan { term: each_term(), early: :cancel(3), steps }],
      tables.map(prices => Sheet { prices }),
    )
    expect hold_reasons(ledger)
      == "NO-POLICY SAME-DAY NO-FIELD ERASES OPEN REUSED NO-RATE TOO-LARGE NO-CHANGE CANCELED TERM"
  })
}

test "the model agrees that NO-RATE names the first of a form's two unrated values" {
  steps: Steps = [:amend(2, :misspelled, :town), :amend(2, :town, :misspelled)]
  plan = Plan { term: Term { start: :plain, stretch: :day }, steps }
  with_tool(() => {
    ledger = compare_with_model([plan], [Sheet { prices: :no_town }])
    expect tagged(ledger, "HLD").map(record => cell(record, :hold_words))
      == ["the rate table has no row for CAR1 Sedan", "the rate table has no row for AREA TOWN"]
  })
}
