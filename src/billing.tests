fn charges(amounts: List<(Number, Int)>) -> List<Charge> {
  amounts.map(((number, amount)) => Charge { number, effective: 0, amount })
}

fn rebilled(standing: List<(Number, Int)>, due: List<(Number, Int)>, new: Number) -> List<Text> {
  rebill(charges(standing), charges(due), new)
    .map(posting => "{posting.kind.name} {posting.charge.number} {posting.amount()}")
}

test "a change that arrives in order is just issued" {
  expect rebilled([(1, 500)], [(1, 500), (2, 70)], new: 2) == ["issue 2 70"]
}

test "later changes are reversed from the last one back, and reissued after the late one" {
  expect rebilled([(1, 500), (2, 70), (3, -9)], [(1, 500), (4, 30), (2, 80), (3, -9)], new: 4)
    == ["reversal 3 9", "reversal 2 -70", "issue 4 30", "reissue 2 80", "reissue 3 -9"]
}

test "a charge whose price has changed is reissued" {
  expect rebilled([(1, 500)], [(1, 600)], new: 2) == ["reversal 1 -500", "reissue 1 600"]
}

test "a charge that comes back after an earlier reversal is reissued" {
  expect rebilled([(1, 500), (3, -9)], [(1, 500), (2, 70)], new: 4)
    == ["reversal 3 9", "reissue 2 70"]
}

test "a bill that's right needs no postings" {
  expect rebilled([(1, 500), (2, 70)], [(1, 500), (2, 70)], new: 3).is_empty()
}
