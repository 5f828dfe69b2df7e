// What's sent for one policy over several runs, in a form that tests can draw or write by hand.
import ../model {
  AnyDate, Choice, Date, Dated, Form, LaterDate, Model, Prices, Request, Sheet, Start, Stretch,
  Target, Term,
}

// `send` can make any form, but a drawn one is often held for its dates. So CHANGEs and RENEWs are
// also drawn from likelier ranges. `amend` and `amend_later` make the same form, and are two cases
// so that each has its own range: one draws around the NEW's term, and one around the renewals.
pub type Step =
  | send(Request)
  | amend(Date, Choice, Choice)
  | amend_later(LaterDate, Choice, Choice)
  | renew(LaterDate, Stretches)
  | cancel(AnyDate)         // This sends a CANCEL under the number 000.
  | reuse(Target, Request)  // This sends a request under an earlier form's number.
  | resend(Target)          // This sends an earlier form again.
  | end_run                 // This leaves the later forms for the next run.

pub type Stretches = Int where 1 <= it <= 4
pub type Steps = List<Step> where it.size <= 24

// `early` comes before the NEW.
pub data Plan { term: Term, early: Request? = none, steps: Steps }

pub fn Plan.runs(self) -> List<List<Form>> {
  var sent: List<Form> = [Form { number: 1, request: :open }], runs: List<List<Form>> = [sent]
  if @early is some(request) { runs[0].insert(0, Form { number: 999, request }) }
  for step in @steps {
    number = sent.size + 1
    form = match step {
      :send(request) => Form { number, request }
      :amend(date, first, second) => Form { number, request: :amend(date, first, second) }
      :amend_later(date, first, second) => Form { number, request: :amend(date, first, second) }
      :renew(date, length) => Form { number, request: :renew(date, min(date + length, 14)) }
      :cancel(date) => Form { number: 0, request: :cancel(date) }
      :reuse(target, request) => {
        numbered = sent.filter(earlier => earlier.number > 0)
        Form { number: numbered[target % numbered.size].number, request }
      }
      :resend(target) => sent[target % sent.size]
      :end_run => {
        runs.push([])
        continue
      }
    }

    sent.push(form)
    runs[runs.size - 1].push(form)
  }

  runs
}

// Returns each form's records, in the order that they're sent.
pub fn Plan.records(self) -> List<Text> {
  model = Model { policy: "P", term: @term }
  @runs().flat_map(run => run.map(form => model.records(form)))
}

// The test is run once for each start and each length.
pub fn each_term() -> Term { Term { start: each(Start.all), stretch: each(Stretch.all) } }

// The rates rise on the second term's first day, and on the day after the third's.
pub fn risen_sheet(term: Term, prices: Prices) -> Sheet {
  rise = Dated {
    choice: :sedan,
    is_for_any: false,
    charge: 500_01,
    start: term.start,
    days_later: 0,
  }

  Sheet {
    prices,
    dated: [
      Dated { ..rise, renewal: (term.stretch, 9) },
      Dated { ..rise, charge: 600_00, days_later: 1, renewal: (term.stretch, 11) },
    ],
  }
}
