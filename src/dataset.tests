const sample = Dataset { seed: 1, visitors: 500 }

test "each stage's chances add up to 100" {
  stage = each(Stage.all)
  expect EventKind.all.sum(kind => percent_chance(stage, kind)) == 100
}

test "a history depends on the seed, and not on how many visitors there are" {
  expect sample.history(7).events == Dataset { seed: 1, visitors: 8 }.history(7).events
  expect sample.history(7).events != Dataset { seed: 2, visitors: 500 }.history(7).events
}

test "every kind of event happens" {
  kind = each(EventKind.all)
  histories = List.filled_by(sample.visitors, visitor => sample.history(visitor))
  expect histories.any(history => history.events.any(event => event.kind == kind))
}

test "nobody pays before they start a trial" (seed: Int, visitor: u16) {
  kinds = Dataset { seed, visitors: 100_000 }.history(visitor).events.map(event => event.kind)
  if kinds.find(:pay) is some(paid) { expect kinds[..paid].has(:start_trial) }
}
