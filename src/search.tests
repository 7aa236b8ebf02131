import ./funnel { Step }

const signup = Funnel {
  steps: [Step { event: :start_trial }, Step { event: :create_project }, Step { event: :pay }],
  within_seconds: 604_800,
}

test "after each portion, the totals are those of the visitors searched so far" {
  source = Dataset { seed: 3, visitors: 200 }
  attempts = List.filled_by(source.visitors, visitor => step_times(signup, source.history(visitor)))
  portion_size = each(7, 200, 1000)
  var search = Search(source, signup, Group.everyone(source.visitors)), searched = 0
  while not search.scan.is_finished() {
    search.advance(portion_size)
    searched = min(searched + portion_size, source.visitors)
    for step, total in search.totals() {
      reached = attempts[..searched].filter(times => times.size > step)
      var expected = Delays()
      if step > 0 {
        for times in reached { expected.add(times[step] - times[step - 1]) }
      }

      expect total.visitors == reached.size
      expect total.median_delay_seconds == expected.median()
    }
  }

  expect searched == source.visitors and search.tally.reached[2] > 0
}
