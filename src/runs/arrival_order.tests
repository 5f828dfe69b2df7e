// The same accepted changes cost the same, in whatever order and in however many runs they arrive.
import random
import server/scenarios
import ../main { with_tool }
import ./book { until_may }
import ./plans { Plan }
import ./tool { cell, run, tagged }

with scenarios

// The test is run once for each order.
fn each_order(changes: [Text]) -> List<Text> {
  var left = copy changes, order = List<Text>()
  while not left.is_empty() { order.push(left.remove(each(0..left.size))) }
  order
}

test "the cover and the premium are the same in whatever order the changes arrive" {
  late: List<Text> = [
    "HDR PA-1001      003 CHANGE 2026-03-01\nFLD AREA         TOWN\n",
    "HDR PA-1001      004 CHANGE 2026-03-01\nFLD CAR2         MOPED\n",
    "HDR PA-1001      005 CHANGE 2026-07-13\nDEL CAR1\n",
    "HDR PA-1001      006 CANCEL 2026-11-02\n",
  ]
  with_tool(() => {
    reordered = run(until_may + each_order(late).join(""))
    in_order = run(until_may + late.join(""))
    expect reordered.exit_code == 0
    for tag in ["PER", "VAL", "NET"] {
      expect tagged(reordered.stdout, tag) == tagged(in_order.stdout, tag)
    }
  })
}

// Where a policy ends up: the changes that were accepted, the sum of all its postings, and its last
// periods.
data Ending { accepted: List<Text>, paid: Int, cover: List<Text> }

// Sends one policy's changes, `per_run` at a time. As a clerk would, it sends those that were held
// again, for as long as that gets any accepted.
fn deliver(changes: [Text], per_run: Int) -> Ending {
  var ledger = "", accepted = List<Text>(), cover = List<Text>()
  loop {
    accepted_before = accepted.size
    for batch in changes.filter(change => not accepted.has(change)).chunks(per_run) {
      ran = run(batch.join(""), ledger: ledger)
      expect ran.exit_code <= 1
      ledger += ran.stdout
      accepted += batch.filter(change => ran.stdout.contains(change))
      if ran.stdout.contains("NET") {
        cover = tagged(ran.stdout, "PER") + tagged(ran.stdout, "VAL")
      }
    }

    if accepted.size == accepted_before { break }
  }

  postings = tagged(ledger, "ISS") + tagged(ledger, "REV") + tagged(ledger, "REI")
  paid = postings.sum(record => {
    cell(record, :posting_amount).replace(".", "").to_int() else panic("no amount")
  })

  Ending { accepted: accepted.sorted(), paid, cover }
}

test "she pays the same in every order, with VOIDs, in one run or in many" {
  late = each_order([
    "HDR PA-1001      003 CHANGE 2026-03-01\nFLD AREA         TOWN\n",
    "HDR PA-1001      004 VOID   002\n",
    "HDR PA-1001      005 CANCEL 2026-04-02\n",
    "HDR PA-1001      006 VOID   005\n",
    "HDR PA-1001      007 CHANGE 2026-05-01\nFLD CAR2         MOPED\n",
  ])
  with_tool(() => {
    ending = deliver([until_may] + late, each(1, 6))

    // That's 59 days at 365.00 a year, 61 at 413.80 and 245 at 527.17.
    expect ending.paid == 482_01
    expect ending.cover.count(line => line.starts_with("PER")) == 3
  })
}

test "she pays the same whether a RENEW arrives before a CANCEL and its VOID, or after" {
  late = each_order([
    "HDR PA-1001      003 RENEW  2027-01-01 2028-01-01\n",
    "HDR PA-1001      004 CANCEL 2026-12-01\n",
    "HDR PA-1001      005 VOID   004\n",
    "HDR PA-1001      006 CHANGE 2026-11-01\nFLD AREA         CITY\n",
  ])

  with_tool(() => {
    // That's 946.50 for 2026, and 1642.50 for 2027.
    expect deliver([until_may] + late, each(1, 5)).paid == 2589_00
  })
}

type BatchSize = Int where 1 <= it <= 8

test "the same accepted changes cost the same, however they're shuffled and split among runs" (
  plan: Plan,
  seed: u64,
  per_run: BatchSize,
) {
  sent = plan.records()
  with_tool(() => {
    first = deliver(Set.of(sent).keys(), sent.size)
    var shuffled = copy first.accepted, rng = random.new(seed)
    rng.shuffle(edit shuffled)

    // In another order, a change may stay held. The rule is about those that were accepted.
    second = deliver(shuffled, per_run)
    if second.accepted == first.accepted { expect second == first }
  })
}
