fn members_of(group: Group) -> List<Int> {
  List.filled_by(10, visitor => visitor).filter(visitor => group.has(visitor))
}

fn sample_tally() -> Tally {
  outcomes: List<(Size, DropReason?)> = [
    (0, none),
    (1, :late),
    (3, none),
    (2, :late),
    (1, :skipped),
    (0, none),
  ]
  var tally = Tally(3)
  for visitor, (depth, reason) in outcomes { tally.add(visitor, depth, reason) }
  tally
}

test "each visitor is counted as far as they got, and grouped by where they stopped" {
  tally = sample_tally()
  dropouts = tally.dropouts([])
  expect tally.reached == [4, 2, 1]
  expect dropouts.stopped_before.map(members_of) == [[0, 5], [1, 4], [3]]
  expect members_of(dropouts.dropped_out) == [1, 3, 4]
  expect dropouts.by_reason.map(members_of) == [[1, 3], [], [4], []]
}

test "each dropout is counted under their reason, at the step that they didn't reach" {
  expect sample_tally().lost[1..]
    == [Lost { ..reasons.nobody, late: 1, skipped: 1 }, Lost { ..reasons.nobody, late: 1 }]
}

test "nobody drops out of a funnel with one step" {
  var tally = Tally(1)
  for visitor, depth in [0, 1] { tally.add(visitor, depth, none) }
  expect tally.dropouts([]).dropped_out.size == 0
}
