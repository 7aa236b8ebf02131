fn members_of(group: Group) -> List<Int> {
  List.filled_by(10, visitor => visitor).filter(visitor => group.has(visitor))
}

test "each visitor is counted as far as they got, and grouped by where they stopped" {
  var tally = Tally(3)
  for visitor, depth in [0, 1, 3, 2, 1, 0] { tally.add(visitor, depth) }

  dropouts = tally.dropouts()
  expect tally.reached == [4, 2, 1]
  expect dropouts.stopped_before.map(members_of) == [[0, 5], [1, 4], [3]]
  expect members_of(dropouts.dropped_out) == [1, 3, 4]
}

test "nobody drops out of a funnel with one step" {
  var tally = Tally(1)
  for visitor, depth in [0, 1] { tally.add(visitor, depth) }
  expect tally.dropouts().dropped_out.size == 0
}
